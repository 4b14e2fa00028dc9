# timeline
This Stet package keeps the parts of an animation in step, even while someone drags its playhead. You compose keyframed tracks, labels, cues, loops and nested timelines into one animation, and can then play, reverse, scrub or retime it at any moment.

It reads no clock and draws nothing. You give it each frame's time and a function that blends two values, and it returns the current values and the cues that were just crossed.

## A first animation
Add the package with `stet add PATH_TO_THIS_FOLDER local/timeline`. Then write a `Timeline`, build it into an `Animation`, and give that to a `Player`:
```stet
import local/timeline { Player, Timeline, Timing, Track, lerp }

fn main() {
  // These are the types of your properties, values and cues, and any of them can be your own.
  var bounce = Timeline<Text, F64, Text>.new()
  bounce.add(Track.new("y", 0.0).to(10.0, 500ms, :ease_out).to(0.0, 500ms, :ease_in))
  bounce.cue("thud")

  // The scene fades in. Half a second before that's over, x starts to slide and y to bounce.
  var scene = Timeline<Text, F64, Text>.new()
  scene.add(Track.new("opacity", 0.0).to(1.0, 1s), name: "fade")
  scene.label("go", at: :end_of("fade"), offset: -500ms)
  scene.add(Track.new("x", 0.0).to(300.0, 3s), at: :start_of("go"))
  scene.nest(bounce.build(), at: :with_previous, timing: Timing { passes: :times(3) })

  // Play a frame of 3s, and then drag the playhead back to 2s.
  var player = Player.new(scene.build())
  frame = player.advance(3s, lerp)
  Console.print("x is {frame.values["x"]}")  // x is 250
  for crossing in frame.cues {
    Console.print("{crossing.cue} at {crossing.at}")  // thud at 1.5s, and thud at 2.5s
  }

  dragged = player.scrub(2s, lerp)
  Console.print("{dragged.cues[0].cue} {dragged.cues[0].direction}")  // thud backward
}
```
[demo/main.stet](demo/main.stet) is a longer example, with value and cue types of its own. To see it, run `stet build demo/main.stet -o tmp/demo && tmp/demo`.

## Composing
A `Track` has the keyframes of one property. Begin it with `Track.new(property, value)`, and then call `.to(value, length, easing)` and `.hold(length)` as often as you like. The easings are `:linear`, `:ease_in`, `:ease_out`, `:ease_in_out`, `:steps(n)` and `:custom(f)`.

A `Timeline` is a list of *entries*. An entry is a label, a cue or a *clip*, and a clip is a track, a nested animation or a wait.

| `Timeline` | What it does |
|-|-|
| `add(track)`, `nest(animation)`, `wait(length)` | Adds a clip. |
| `label(name)`, `cue(cue)` | Adds a named moment, or a moment that playback reports. |
| `move(name, at, offset)`, `retime(name, timing)` | Changes an entry. Whatever is placed by it moves too. |
| `build()` | Works out where every entry goes, and returns an `Animation`. It fails with the entry and the reason if a name is unknown or taken, placements form a circle, or a time is impossible. |

Each entry takes `at:`, `offset:` and `name:`. You can use a name before you add its entry, and `"title"` inside a nested timeline named `"intro"` is called `"intro/title"`.

| `at:` | The entry starts |
|-|-|
| `:after_previous` (the default), `:with_previous` | When the last clip to be added ends, or starts |
| `:after_all` | When everything added so far has ended |
| `:start_of(name)`, `:end_of(name)` | At a label, or at an edge of a named entry |
| `:time(2s)` | That long after the timeline's start |

To repeat, reverse or stretch a clip, give `add` or `nest` a `timing: Timing { … }`. Each time through the clip is a *pass*. `animation.with_timing(…)` does the same to a whole animation.

| `Timing` | Choices |
|-|-|
| `passes` | `:times(n)`, `:forever`, `:until(:start_of(name))` or `:until(:end_of(name))` |
| `course` | `:forward`, `:backward`, `:alternate` or `:alternate_from_end` |
| `pass_length` | A Duration to stretch or squeeze each pass to |

To skip a nested timeline, give it a `pass_length` of 0s. It then shows what it ends on, or what it begins with if its last pass runs backward.

### When tracks overlap
**Where tracks for a property overlap, the one that starts later wins.** On a tie, the one that was added later wins. When the winner stops, an earlier track that's still running takes the property back. A track's start is the first time that it plays, so a loop doesn't start again when it comes around.

When no track is running, the value stays where the last to stop left it. Before any has started, it's the first track's first value.

A nested timeline picks its own winner first, in its own time, so reversing or squeezing it never changes who wins inside. That track then competes outside by its own start. A track that's squeezed onto an instant counts as running there, so its timeline competes at that instant.

## Playing
| `Player` | What it does |
|-|-|
| `advance(elapsed, interpolate)` | Plays one frame, and returns its `values` and `cues`. |
| `scrub(position, interpolate)` | Drags the playhead, and returns the same. |
| `seek(position)` | Jumps, without reporting the cues on the way. |
| `play()`, `pause()`, `reverse()`, `set_direction(d)`, `set_speed(1.5)` | Changes how it plays from here on. |
| `switch_to(animation)` | Carries on from the same position in a timeline that you changed and built again. Use it to keep time with a soundtrack. |
| `switch_following(animation, name)` | Carries on from the same place in the story, by [following an entry](#following-an-entry). |
| `position()`, `direction()`, `is_finished()`, `values(interpolate)` | Says where it is. |

`interpolate(from, to, progress)` gives the value between two keyframes, and the package's `lerp` does that for numbers. A speed is an exact decimal, which you can make from a float with `Multiple.from_float(x, :half_even)`. Neither way of switching reports any cues, and both keep the speed, the pause and the direction.

You can also read an `Animation` with no player, by `values_at`, `value_at`, `cues_between`, `length`, `labels` and `mark(name)`.

That's all that most animations need. The next three sections each add one feature, and the rare corners and the costs are under [Limits](#limits).

## Repeating until a moment
A spinner that repeats forever leaves the animation with no length. One that repeats *until* a label, or an edge of a named entry, lasts as long as the story does:
```stet
import local/timeline { Timeline, Timing, Track }

fn main() {
  var scene = Timeline<Text, F64, Text>.new()
  scene.add(Track.new("x", 0.0).to(100.0, 2.5s), name: "story")
  scene.label("done")
  spinner = Track<Text, F64>.new("spin", 0.0).to(360.0, 1s)
  scene.add(spinner, at: :time(0s), timing: Timing { passes: :until(:start_of("done")) })
  Console.print("{scene.build().length() else 0s}")  // 3s, which is three whole turns

  scene.retime("story", Timing { pass_length: 4.5s })
  Console.print("{scene.build().length() else 0s}")  // 5s
}
```
The clip gets the fewest whole passes that end at or after the moment, and at least one. They're counted afresh at each build, and from then on it's just like a clip that was given that count. It takes any name that `at:` can, with any course and pass length, in `add`, `nest` or `retime`.

The moment may be placed by the clip's start, or by a name inside it, but not by its end. A label that's added after the clip is placed at that end by default, and `:after_all` depends on it too. So add the label first, as above, or give it a place of its own.

| `build()` names the clip, and gives the reason | If |
|-|-|
| `:until_unknown(name)` | Nothing has that name. |
| `:until_endless` | The moment is the end of something that never ends. |
| `:until_circular` | The moment depends on the clip's own end. |
| `:until_empty_pass`, `:endless_content` | A pass takes no time, or never ends. |
| `:too_long` | The last pass would end later than a Duration can hold. |

A whole animation can't be repeated this way, so `with_timing` fails with `:until_whole_animation`.

## Open keyframes
An *open* keyframe stands for the value that's beneath its track at the moment being shown, so it moves when that does. `Track.open(property, written)` begins a track with one, and `.to_open(length, easing)` adds one. Both take `adjust:`, a function to apply to that value. It has to be a named function, and `times(_, 2.0)` shows how to give it more arguments. So one pulse works anywhere:
```stet
import local/timeline { Timeline, Track, lerp }

fn times(value: F64, factor: F64) -> F64 { value * factor }

fn main() {
  var pulse = Timeline<Text, F64, Text>.new()
  pulse.add(Track.open("size", 1.0).to_open(1s, adjust: times(_, 2.0)).to_open(1s))

  var scene = Timeline<Text, F64, Text>.new()
  scene.add(Track.new("size", 10.0).to(50.0, 4s))
  scene.nest(pulse.build(), at: :time(1s))
  scene.nest(pulse.build(), at: :time(5s))
  animation = scene.build()
  for position in [2s, 3s, 6s, 7s] {
    Console.print("{animation.values_at(position, lerp)["size"]}")  // 60, 40, 100 and 50
  }
}
```
Open and fixed keyframes mix freely, for any value type. A hold after an open keyframe keeps following what's beneath, and so does a track that has stopped on one. An open keyframe with no function shows just what's beneath it, so a track can take over and hand back without a jump.

These rules say what's beneath a track:
- **Beneath the winner is the track that would win without it,** and so on down. Running tracks come first, and then stopped ones, with the last to stop on top.
- **A track that hasn't started is beneath nothing, unless it ties to start first.** While a timeline is before all of a property's tracks, in its own time, those that tie are already stacked, with the one added last on top. Each is as it looks before it starts. So a reversed timeline doesn't jump as it ends, except to undo a jump that a track begins with.
- **If nothing is beneath, the written first value of the property's first track stands in,** without that keyframe's function. That's the only use of `written`. The first track is the one that starts first, or on a tie the one added first. If it's in a nested timeline, it's that timeline's first by its own time.
- **A nested timeline's tracks stay together,** in the order that its own time gives them, at the place that its winner earns outside. Beneath the lowest is whatever is beneath that timeline.
- **Repeating, reversing or stretching a clip does nothing to what's beneath it,** and a pass doesn't build on the pass before.

## Following an entry
To retime a clip while it plays and keep the viewer's place, follow the entry that you changed:
```stet
import local/timeline { Player, Timeline, Timing, Track, lerp }

fn main() {
  var scene = Timeline<Text, F64, Text>.new()
  scene.add(Track.new("opacity", 0.0).to(1.0, 2s), name: "fade")
  var player = Player.new(scene.build())
  player.seek(1s)

  scene.retime("fade", Timing { pass_length: 4s })
  player.switch_following(scene.build(), "fade")
  Console.print("{player.values(lerp)["opacity"]} at {player.position()}")  // 0.5 at 2s
}
```

| If the playhead was | It goes |
|-|-|
| Before the entry's start | As far before its new start. |
| From its start until its end | To the same share of the same pass, or to the entry's new end if that pass is gone. In a nested timeline that never ends, it keeps its distance from the start. |
| From its end on | As far after its new end. If the entry is now endless, it keeps its time. |

An entry that took no time is ahead of the playhead or behind it just as a cue there would be, and a position past either end of the animation means that end.

**The cues that go with the entry are still reported once for each pass, in order.** Those are the cues that keep their distance before its start or after its end. If its content and course are unchanged, its own cues go with it too, in the passes that both timings have. The playhead is nudged as little as it takes for each to stay behind it or ahead of it. That's usually just rounding, but it can be further, as when a loop that's over is slowed and made endless.

The name has to be one of the timeline's own entries in both animations. If it isn't, the call fails with `EditError.no_entry(name)`, and the player is left as it was. A name inside a nested timeline doesn't count, and an animation from `with_timing` has no entries of its own.

## Limits
A negative length or speed, or a count of passes or steps below 1, is a caller's mistake, and panics.

### Rounding
Times are whole microseconds, and speeds are whole millionths. A stretch or a squeeze rounds its content's time down.
- **Rounding in a stretch can move a start by microseconds, and so decide a tie.** If a timeline of 3s is squeezed to 1s and then stretched back, its track at 1s starts at 1.000002s. From then on, it beats a track that starts at 1s.
- **Rounding can keep a track running just past its mark.** If a timeline is stretched to four times its length, a track in it can run for three microseconds after its mark ends. So it can show again, after a single keyframe that you placed at that end.
- **Where several stretches are nested, a step may be late,** and at a fixed frame rate that can skip a picture. One stretch or squeeze, of the track or of a timeline around it, never makes a step late going forward. That's because a step that falls between two microseconds of its track comes at the earlier one, though a keyframe still shows its own value at its own time.

### Overlaps and open keyframes
- **A track with one keyframe shows over a running track for just a microsecond.** Give it a hold to make it last.
- **A nested timeline's open keyframe can take over with a jump.** Once that timeline has set a fixed value, its later tracks carry on from there, even if an outside track has shown since. To start from the outside track's value, nest the later tracks in the scene separately.
- **An open track with no function can change the picture if it's the property's first track,** since it then supplies the written first value at every position.

### Cues, when you follow an entry
- **Following can lose a cue that's placed part of the way through the entry.** Say that a cue is 1.5s after the start of a fade of 4s. If you play 1s, stretch the fade to 8s and follow it, the playhead goes to 2s, past the cue. To keep the cue, nest it in one timeline with the track, and follow that.
- **Any other cue that doesn't go with the entry can be skipped or repeated too,** as with `switch_to`. That includes one at a fixed time, one in a pass that was added or removed, and the entry's own if its content or course changed.
- If the change puts a reported cue and an unreported one on the same microsecond, both come.
- Cues right under a playhead that has just jumped are due either way. If the change spreads them out, they all stay due only in the direction that it's playing.
- Cues are never compared, but are recognized by their entries and times. If one change also adds, removes or retimes other entries, or alters the count of one that repeats until a moment, an unrelated cue can be taken for one that goes with the entry. That can nudge the playhead, or repeat a cue on that microsecond.
- If you write the timeline afresh, keep its unnamed entries in the same order, and their content the same. Otherwise a cue at the followed entry's edge can be lost or repeated when another lands on the same microsecond.

### Depth of nesting
**Applying `with_timing` to its own result ends up stopping the program, far sooner in JavaScript and Wasm than natively.** Each call adds a level of nesting, and too many levels overflow the stack. At 60 calls a second, that takes about half a minute in Wasm. So to follow a slider, apply it to the original animation, and not to the last result.

| About how many levels work for | Native | JavaScript | Wasm |
|-|-|-|-|
| A frame with fixed keyframes | 320,000 | 3,600 | 2,100 |
| A frame with open keyframes | 240,000 | 3,500 | 1,800 |
| A frame that crosses a cue | 210,000 | 2,100 | 1,300 |
| Following an entry, with cues | 260,000 | 1,600 | 1,100 |

The native depths are from `stet build`, and a development build can stop at 150,000 with open keyframes. The others are from `stet run --js` and `stet run --wasm`, so a browser's may differ.

### Speed
- **A frame's cost grows with the number of tracks and cues,** and with the crossings that it reports, but not with the position. With 10,000 tracks and as many cues, a frame took about 1.3 ms. A nested timeline's tracks count each time that it's nested.
- **Joining animations one at a time, by nesting the last result, costs the square of their number in each frame.** That's because each property is read through every level around its track. With a new property in each, a frame took about 40 ms for 500, and nearly 4 s for 4,000. Nest them side by side in one timeline instead.
- While a property's winner depends on what's beneath it, that property's tracks are also sorted, and those that show through are read once each. With 100,000 of them stacked, a frame took under 0.1 s, and with a million about 1 s.
- A frame's cues come as one list, so use `seek` to skip hours of a fast loop.
- `move` and `retime` search the entries for their name, so moving every one of 20,000 took about a second.
- Following takes time in proportion to the number of entries, and not of passes. It took about 2 ms with 10,000 tracks and as many cues.
- When an entry that's over is both moved later and made endless, following may also look at each cue that it moved past. With 100,000 of those, that took under 0.1 s. Such a cue counts once for each pass, and for each repeated, reversed or stretched timeline around it. So thousands of those timelines, each nested in the next and each with a cue, cost the square of their number.

## What's proved
`stet prove` checks the statements below for every input. The proofs say what a call does if it returns, and not that it can't panic. They're for `Int` and the demo's types (a few for `Int` alone), and for this project's interpolation functions. Your own types run the same code.

### About playing
These hold for any animation once it's built. That it's built as you described is only tested.
- **The picture depends only on the position.** `advance` and `scrub` give the values that `values_at` does for where the playhead ends up.
- **Each crossed cue is reported once for each pass, and in order.** A frame, a scrub and `cues_between` report just the cues on their way, with the right time and direction. That holds through any nesting, repeats, reversal and stretch.
- **It doesn't matter how time is cut into frames.** Cutting a frame in two gives the same cues, and leaves the player in the same state. If a frame moves the playhead, scrubbing there instead gives the same cues.
- **The later start wins.** While any of a property's tracks is running, the value comes from the one that started last, with each nested timeline picking its own winner first. The value that this track then gives is only tested, and so is a squeezed timeline that's between tracks.
- **Playback doesn't drift.** Unless the player is paused, a frame moves the playhead by exactly its time times the speed, until an end stops it. Turning around drops less than a microsecond.
- **A seek, or a scrub to another position, lands exactly there,** or at the nearest end.
- **Each control changes just its own setting.** `play`, `pause`, `set_speed`, `set_direction` and `reverse` leave the position alone, and don't change which cues have been passed.
- **Switching animations keeps the speed, the pause and the direction.** `switch_to` leaves the playhead alone, unless it's past the new end. `switch_following` drops a carried part of a microsecond only if the playhead moves.
- **Following an entry in an unchanged animation changes nothing.**
- **Following is refused just when either animation lacks the entry,** and then the player is left as it was.

### About single steps inside the package
Each of these is proved of one step, for whatever that step is given. That your calls give the step the right input, and use its answer, is only tested.

When a timeline is built:
- Each entry starts just where its `at:` and `offset:` say.
- A clip that repeats until a moment never ends before it. It lasts a whole number of passes, at least one, and unless it has just one, it has none to spare.
- A place, or a moment to repeat until, is refused only for a reason that's true of the entry that the error names. Otherwise `build` refuses only a clip that's too long, or whose timing has no meaning.

When a clip is repeated, reversed or stretched:
- It has the timing that was asked for, and its values keep in step with its cues. A track that fills its clip starts and ends with it.
- A loop is at the same moment of its content any even number of passes later.
- A single backward pass that takes some time mirrors the forward one.
- A step of `:steps` is counted at the last whole microsecond that isn't after its moment. In a forward pass, one stretch or squeeze reaches that microsecond by the step's exact moment. Steps that share a microsecond with their keyframe are only tested.

When a timeline's clips are stacked for an open keyframe:
- Their order is the one in [Open keyframes](#open-keyframes), given when each starts and stops. The winner is on top, and each is read over the next one down.
- A track that's on an open keyframe with no function lets what's beneath show through unchanged, once another of its timeline's tracks for that property has started.

When an entry is followed:
- A playhead that's before the entry keeps its distance from it, unless an end of the animation stops it. So does one that's past the entry's end, if the entry still ends. A cue that moves as far stays on its side of the playhead.
- Inside the entry, the playhead's share of a pass is exact, rounded down.
- A nudge loses none of the cues that were found for it, in the direction of play, and repeats one only to wait for another. Finding those cues is only tested.

`stet prove` lists a few proof steps as not proved "since this program doesn't build their code". They're checked through the other programs here, such as the demo, and a false one fails the proof.

## What's only tested
Most of these tests draw random animations, and compare the package with a slow, plain model. `stet test --scripts` runs them all.
- **Building is tested** from `Timeline`'s methods to the animation, including the names and times inside nested timelines. Random timelines are compared with a model of placement, and each refusal has to name an entry that's at fault. A clip that repeats until a moment is also compared with one that was given its count.
- **Nesting, repeats and `with_timing` are tested** against a frame-by-frame model, even a trillion passes into an endless loop. So is the value that stays while no track is running. A reversed animation has to mirror the original, and overlaps are also checked against the plain times at which clips start and end.
- **A squeezed timeline that's between tracks is tested** against that model, and against cues that mark each track's first and last instant. The proof of who wins takes the package's word for when its nearest tracks start and stop, and for which one it shows. A timeline with no time left is compared with how it ends.
- **A track's value between keyframes is tested** against a model, with fixed and open keyframes, and the easings are also tested by examples. Every small count of steps, length and stretch is compared with the steps' exact moments.
- **What's beneath an open keyframe is tested** against the frame-by-frame model. That covers when each clip counts as starting and stopping, and which written first value stands in. Reversed timelines are checked for a jump as they end, and others are read with and without a track that should change nothing.
- **Following an entry after a change is tested** from your call to where the playhead ends up. A model lists every cue that goes with the entry, and finds the nearest place that keeps them on their sides. Nested timelines that never end, and changes of content, are tested by examples.
- **Long runs of calls are tested** against a model of the player, at whole and fractional speeds. They mix playing, pausing, turning, scrubbing, seeking and `switch_to`.
- **`lerp` is tested to be finite** between two finite numbers, for a progress from 0 to 1.
- **Times at the edge of a Duration's range are tested** to play without a panic, or to be refused for a true reason. Some indexes and sums are only checked at run time.
- **Speed is tested** by two scripts. test/stacked.stet times 100,000 stacked tracks, and test/following.stet times following past 100,000 cues.
- `labels`, the marks inside a reversed or stretched timeline, duplicate names and the wording of errors are tested by examples.
