# timeline
A seekable animation timeline for Stet. It composes keyframed tracks, labels, cues, loops and nested timelines into one animation that can be played, reversed, scrubbed or retimed at any moment. It reads no clock and draws nothing: you give it each frame's time and an interpolation function, and it returns the current values and the cues just crossed.

Add it with `stet add PATH_TO_THIS_FOLDER local/timeline`.

```stet
import local/timeline { Player, Timeline, Timing, Track, lerp }

fn main() {
  // The types of your properties, values and cues. Any of them can be a type of your own.
  var bounce = Timeline<Text, F64, Text>.new()
  bounce.add(Track.new("y", 0.0).to(10.0, 500ms, :ease_out).to(0.0, 500ms, :ease_in))
  bounce.cue("thud")

  var scene = Timeline<Text, F64, Text>.new()
  scene.add(Track.new("opacity", 0.0).to(1.0, 1s), name: "fade")
  scene.label("go", at: :end_of("fade"), offset: -500ms)
  scene.add(Track.new("x", 0.0).to(300.0, 3s), at: :start_of("go"))
  scene.nest(bounce.build(), at: :with_previous, timing: Timing { passes: :times(3) })

  var player = Player.new(scene.build())
  frame = player.advance(3s, lerp)
  Console.print("x is {frame.values["x"]}")  // x is 250
  for crossing in frame.cues {
    Console.print("{crossing.cue} at {crossing.at}")  // thud at 1.5s, and thud at 2.5s
  }

  dragged = player.scrub(2s, lerp)
  Console.print("{dragged.cues[0].cue} {dragged.cues[0].direction}")  // thud backward
}
```
[demo/main.stet](demo/main.stet) is a longer example, with value and cue types of its own. To see it, run `stet build demo/main.stet -o tmp/demo && tmp/demo`.

## Composing
A `Track` has the keyframes of one property: `Track.new(property, value)`, and then any number of `.to(value, length, easing)` and `.hold(length)`. The easings are `:linear`, `:ease_in`, `:ease_out`, `:ease_in_out`, `:steps(n)` and `:custom(f)`.

A step whose moment falls between two microseconds of its track comes at the earlier one, though a keyframe still shows its own value at its own time. So one stretch or squeeze, of the track or of a timeline around it, never makes a step late going forward. **Where several stretches are nested, a step may still be late by rounding,** since each rounds its content's time down to a microsecond. At a fixed frame rate, that can skip a picture.

| `Timeline` | What it does |
|-|-|
| `add(track)`, `nest(animation)`, `wait(length)` | Adds a *clip*. |
| `label(name)`, `cue(cue)` | Adds a named moment, or one that playback reports. |
| `move(name, at, offset)`, `retime(name, timing)` | Changes an entry. What's placed by it follows. |
| `build()` | Resolves the placements and returns an `Animation`. It fails with the entry and the reason if a name is unknown or taken, placements form a circle, or a time is impossible. |

Each entry takes `at:`, `offset:` and `name:`. A name may be used before it's added, and `"title"` inside a nested timeline named `"intro"` is `"intro/title"`.

| `at:` | The entry starts |
|-|-|
| `:after_previous` (the default), `:with_previous` | When the last clip to be added ends, or starts |
| `:after_all` | When everything added so far has ended |
| `:start_of(name)`, `:end_of(name)` | At a label, or at an edge of a named entry |
| `:time(2s)` | That long after the timeline's start |

`add` and `nest` also take `timing: Timing { … }`, and `animation.with_timing(…)` applies one to a whole animation.

| `Timing` | Choices |
|-|-|
| `passes` | `:times(n)`, `:forever`, `:until(:start_of(name))` or `:until(:end_of(name))` |
| `course` | `:forward`, `:backward`, `:alternate` or `:alternate_from_end` |
| `pass_length` | A Duration to stretch or squeeze each pass to |

**Where tracks for a property overlap, the one that starts later wins,** or on a tie the one added later. A nested timeline settles its own overlaps first, in its own time, and its winner then competes by its own start. When none is running, the value stays where the last to stop left it, and before any has started, it's the first one's first value.

**A squeezed track runs at the instant that it's squeezed onto,** and competes by those rules. So to skip a nested timeline, give it a `pass_length` of 0s. It then shows what it ends on, or what it begins with if its last pass runs backward.

## Repeating until a moment
A spinner that repeats forever leaves the animation with no length. One that repeats *until* a label, or an edge of a named entry, lasts as long as the story does:
```stet
import local/timeline { Timeline, Timing, Track }

fn main() {
  var scene = Timeline<Text, F64, Text>.new()
  scene.add(Track.new("x", 0.0).to(100.0, 2.5s), name: "story")
  scene.label("done")
  spinner = Track<Text, F64>.new("spin", 0.0).to(360.0, 1s)
  scene.add(spinner, at: :time(0s), timing: Timing { passes: :until(:start_of("done")) })
  Console.print("{scene.build().length() else 0s}")  // 3s, which is three whole turns

  scene.retime("story", Timing { pass_length: 4.5s })
  Console.print("{scene.build().length() else 0s}")  // 5s
}
```
The clip gets the fewest whole passes that end at or after the moment, and at least one. They're counted afresh at each build, and from then on it's just like a clip that was given that count. It takes any name that `at:` can, with any course and pass length, in `add`, `nest` or `retime`.

The moment may be placed by the clip's start, or by a name inside it, but not by its end. A label that's added after the clip follows that end by default, and so does `:after_all`. So add the label first, as above, or give it a place of its own.

| `build()` names the clip, and gives the reason | If |
|-|-|
| `:until_unknown(name)` | Nothing has that name. |
| `:until_endless` | The moment is the end of something that never ends. |
| `:until_circular` | The moment depends on the clip's own end. |
| `:until_empty_pass`, `:endless_content` | A pass takes no time, or never ends. |
| `:too_long` | The last pass would end later than a Duration can hold. |

A whole animation can't be repeated this way, so `with_timing` fails with `:until_whole_animation`.

## Open keyframes
An *open* keyframe stands for the value that's beneath its track at the moment being shown, so it moves when that does. `Track.open(property, written)` begins a track with one, and `.to_open(length, easing)` adds one. Both take `adjust:`, a function to apply to that value. It has to be a named one, and `times(_, 2.0)` gives it more arguments. So one pulse works anywhere:
```stet
import local/timeline { Timeline, Track, lerp }

fn times(value: F64, factor: F64) -> F64 { value * factor }

fn main() {
  var pulse = Timeline<Text, F64, Text>.new()
  pulse.add(Track.open("size", 1.0).to_open(1s, adjust: times(_, 2.0)).to_open(1s))

  var scene = Timeline<Text, F64, Text>.new()
  scene.add(Track.new("size", 10.0).to(50.0, 4s))
  scene.nest(pulse.build(), at: :time(1s))
  scene.nest(pulse.build(), at: :time(5s))
  animation = scene.build()
  for position in [2s, 3s, 6s, 7s] {
    Console.print("{animation.values_at(position, lerp)["size"]}")  // 60, 40, 100 and 50
  }
}
```
Open and fixed keyframes mix freely, for any value type. A hold after an open keyframe keeps following what's beneath, and so does a track that has stopped on one. One with no function shows just what's beneath it, so a track can take over and hand back without a jump.

- **Beneath the winner is the track that would win without it,** and so on down: running tracks first, then stopped ones, the last to stop on top. A track that hasn't started is beneath nothing, with one exception.
- **While a timeline is before all of a property's tracks, in its own time, those that tie to start first are already stacked,** with the one added last on top. Each is as it looks before it starts, over the one beneath. So a reversed timeline doesn't jump as it ends, except to undo a jump that a track begins with.
- **If nothing is beneath, the written first value of the property's first track stands in.** That's the only use of `written`. The first track is the one that starts first, or on a tie the one added first. If it's in a nested timeline, it's that timeline's first by its own time.
- Repeating, reversing or stretching a clip does nothing to what's beneath it, and a pass doesn't build on the pass before.
- A nested timeline's tracks stay together, in the order that its own time gives them, at the place that its winner earns outside. Beneath the lowest is whatever is beneath that timeline.

That last rule has a limit: **once a nested timeline has set a fixed value, its later tracks carry on from that, even if an outside track has shown since.** So they can take over with a jump. To start from the outside track's value, nest the later tracks in the scene separately.

## Playing
| `Player` | What it does |
|-|-|
| `advance(elapsed, interpolate)` | Plays one frame, and returns its `values` and `cues`. |
| `scrub(position, interpolate)` | Drags the playhead, and returns the same. |
| `seek(position)` | Jumps, without reporting the cues on the way. |
| `play()`, `pause()`, `reverse()`, `set_direction(d)`, `set_speed(1.5)` | Changes how it plays from here on. |
| `switch_to(animation)` | Carries on from the same position in a timeline that you changed and built again. Use it to keep time with a soundtrack. |
| `switch_following(animation, name)` | Carries on from the same place in the story, by following the entry with that name. |
| `position()`, `direction()`, `is_finished()`, `values(interpolate)` | Says where it is. |

A speed is an exact decimal. To make one from a float, use `Multiple.from_float(x, :half_even)`.

An `Animation` can also be read with no player, by `values_at`, `value_at`, `cues_between`, `length`, `labels` and `mark(name)`.

A frame's cost grows with the number of tracks and cues, and with the crossings that it reports, but not with the position. With 10,000 tracks and as many cues, a frame took about 1.3 ms. A nested timeline's tracks count each time that it's nested. While a property's winner depends on what's beneath it, that property's tracks are also sorted, and those that show through are read once each. With 100,000 of them stacked, a frame took under 0.1 s, and with a million about 1 s. A frame's cues come as one list, so use `seek` to skip hours of a fast loop.

Each `with_timing` adds a level of nesting, and a few hundred thousand levels overflow a native stack, or as few as 150,000 with open keyframes. So to follow a slider, apply it to the original animation, and not to the last result. `move` and `retime` search the entries for their name, so moving every one of 20,000 took about a second.

## Following an entry
To retime a clip while it plays and keep the viewer's place, follow the entry that you changed:
```stet
scene.retime("fade", Timing { pass_length: 4s })
player.switch_following(scene.build(), "fade")
```

| If the playhead was | It goes |
|-|-|
| Before the entry's start | As far before its new start. |
| From its start until its end | To the same share of the same pass, or to the entry's new end if that pass is gone. In a nested timeline that never ends, it keeps its distance from the start. |
| From its end on | As far after its new end. If the entry is now endless, it keeps its time. |

An entry that took no time is ahead of the playhead or behind it just as a cue there would be, and a position past either end of the animation means that end. The switch reports no cues, and keeps the speed, the pause and the direction. The name has to be one of the timeline's own entries in both animations, so not one inside a nested timeline, and an animation from `with_timing` has none. Otherwise the call fails with `EditError.no_entry(name)`, and the player is left as it was.

**The cues that go with the entry are still reported once for each pass, in order.** They're those that keep their distance before its start or after its end, and, if its content and course are unchanged, its own, in the passes that both timings have. The playhead is nudged as little as it takes for each to stay behind it or ahead of it. That's usually just rounding, but it can be further, as when a loop that's over is slowed and made endless.

The limits are these:
- **Other cues can be skipped or repeated,** as with `switch_to`. That includes one at a fixed time, one in a pass that was added or removed, and the entry's own if its content or course changed.
- If the change puts a reported cue and an unreported one on the same microsecond, both come.
- Cues right under a playhead that has just jumped are due either way. If the change spreads them out, they all stay due only in the direction that it's playing.
- Cues are never compared, but are recognized by their entries and times. If one change also adds, removes or retimes other entries, or alters the count of one that repeats until a moment, an unrelated cue can be taken for one that goes with the entry, which can nudge the playhead or repeat a cue on that microsecond. If you write the timeline afresh, keep its unnamed entries in the same order, and their content the same. Otherwise a cue at the followed entry's edge can be lost or repeated when another lands on the same microsecond.

Following takes time in proportion to the number of entries: about 2 ms with 10,000 tracks and as many cues. It doesn't grow with the number of passes, except that when an entry that's over is both moved later and made endless, it may look once at each of the other cues that it moved past, in each of their passes. With 100,000 of those, that took under 0.1 s. Such a cue costs a step for each repeated, reversed or stretched timeline around it.

## What's proved
These hold of any animation once it's built. That it's built as you described is only tested.
- **A frame shows its position.** `advance` and `scrub` give the values that `values_at` does for where the playhead ends up, however it got there.
- **A frame reports just the cues that it newly passed,** once for each pass and in order, with the right time and direction, through any nesting, repeats, reversal and stretch. So does a scrub, and so does `cues_between` for its two positions.
- **It doesn't matter how time is cut into frames.** Cutting a frame in two gives the same cues, and leaves the player in the same state. If a frame moves the playhead, scrubbing there instead gives the same cues.
- **The later start wins.** While any of a property's tracks is running, the value comes from the one that started last. A loop started with its first pass. A nested timeline picks its own winner first, so in a reversed one that's the track that starts last going forward. Where a squeezed timeline is between tracks, the proof takes the package's word for when its nearest tracks start and stop, and for which one it shows, so those are only tested. What the winner's keyframes then give, and what's beneath an open one, is only tested.
- **Playback doesn't drift.** Unless the player is paused, a frame moves the playhead by exactly its time times the speed, until an end stops it. Turning around drops less than a microsecond. A seek, or a scrub to another position, puts it exactly there, or at the nearest end.
- **Each control changes just its own setting.** `play`, `pause`, `set_speed`, `set_direction` and `reverse` leave the position alone, and don't change which cues have been passed.
- **Switching animations keeps the speed, the pause and the direction.** `switch_to` leaves the playhead alone, unless it's past the new end. `switch_following` drops the carried part of a microsecond only if the playhead moves.
- **Following an entry in an unchanged animation changes nothing.** Following is refused just when either animation has no entry with the name, and then the player is left as it was.

The rest are proved of one step inside the package, for whatever that step is given. **That your calls give each step the right input, and use its answer, is only tested.** That includes finding the entry that you follow, passing on your `at:` and `:until`, and working out the names and times inside a nested timeline.
- **Each entry starts just where its `at:` and `offset:` say.**
- **A clip that repeats until a moment never ends before it.** It lasts a whole number of passes, at least one, and unless it has just one, it has none to spare.
- **A place, or a moment to repeat until, is refused only for a reason that's true** of the entry that the error names, however large the timeline. It really is in a circle, its name really is unknown or taken, and so on. Otherwise `build` refuses only a clip that's too long, or whose timing has no meaning.
- **A clip has the timing that was asked for,** and its values keep in step with its cues. A track that fills its clip starts and ends with it.
- **Steps are counted on time.** Each comes at the last whole microsecond that isn't after its moment, and one stretch or squeeze has reached that microsecond by the step's exact moment in a forward pass. Steps that share a microsecond with their keyframe are only tested.
- **Loops and reversals are exact.** A loop is at the same moment of its content any even number of passes later. A single backward pass that takes some time mirrors the forward one.
- **A timeline's clips are stacked as "Open keyframes" says,** given when each starts and stops. The winner is on top, and each clip that has started is read over the next one down. If none has started, the stack is those that tie to start first, with the last to be added on top.
- **A track that's on an open keyframe with no function lets what's beneath show through unchanged,** once another of its timeline's tracks for that property has started. It can still change the picture if it's the property's first track, since it then supplies the written first value.
- **A playhead that's before a followed entry keeps its distance from it,** unless an end of the animation stops it. So does one that's past the entry's end, if the entry still ends. A cue that moves as far stays behind or ahead of the playhead, as it was.
- **Inside a followed entry, the playhead's share of a pass is exact,** rounded down. A nudge loses none of the cues that were found for it, in the direction of play, and repeats one only to wait for another. Finding those cues is only tested.

The proofs are for `Int` and the demo's types (a few for `Int` alone), and for this project's interpolation functions. Your own types run the same code. The proofs say what a call does if it returns, and not that it can't panic.

`stet prove` lists seven steps as not proved "since this program doesn't build their code". They're checked through the other programs here, such as the demo, and a false one fails the proof.

## What's only tested
- **Building,** by `Timeline`'s methods, `build` and `with_timing`. Random timelines, with moves, retimings and clips that repeat until a moment, are compared with a plain model of placement, and each refusal has to name an entry that's at fault. Such clips are also compared with ones that were given their count, in values, cues and following. With times at the edge of a Duration's range, it has to give a true reason. Random nested animations are compared with a frame-by-frame model, as are endless loops a trillion passes in.
- **The value that stays while no track is running,** and that a whole reversed animation mirrors the original. These are tested on the same random animations. Overlaps of tracks are also checked against the plain times at which their clips start and end.
- **That a squeezed track runs at its instant.** Random squeezed animations are compared with the frame-by-frame model, and with cues that mark each track's first and last instant. Those with no time left are compared with how they end.
- **What's beneath an open keyframe,** from your calls to the value: when each clip counts as starting and stopping, and which written first value stands in. Random nested animations with open keyframes are compared with the frame-by-frame model, played, reversed, and with and without a track that should change nothing. Random reversed timelines are checked for a jump as they end. test/stacked.stet times 100,000 stacked tracks.
- **A track's value between keyframes.** The proofs don't cover finding the two keyframes, or the easing, apart from counting its steps. Random tracks, with fixed and open keyframes, are compared with a plain model, and the easings are also tested by examples. Every small count of steps, length and stretch is compared with the steps' exact moments.
- **That `lerp` is finite** between two finite numbers, for a progress from 0 to 1. It's tried on extreme numbers and on random huge ones.
- **Where `switch_following` puts the playhead after a change,** from your call to the result. Random moves and retimings are compared with a plain model, which lists every cue that goes with the entry and finds the nearest place that keeps them on their sides, in both directions. Nested timelines that never end, and changes of content, are tested by examples. test/following.stet times following past 100,000 cues, in several layouts.
- **Long runs of calls.** Random playing, pausing, turning, scrubbing, seeking and `switch_to`, at whole and fractional speeds, are compared with a model of the player.
- `labels`, the marks inside a reversed or stretched timeline, duplicate names and the wording of errors are tested by examples.

A negative length or speed, or a count of passes or steps below 1, is a caller's mistake. It's checked at run time, and panics. Some indexes and sums are also checked at run time, and a test of times at the edge of a Duration's range looks for a panic there.
