# Reviews

## 2027-01-07, at eed30a6
I read all of the code that runs, and called the library from a separate package. I tried README.md's three programs, odd names, 30,000 years of 1us passes, 400,000 clips that repeat until labels, 800,000 keyframes, alternating loops 25 deep, and the limits below. I compared random animations with the tests' film, nested one level deeper than the tests go, and with themselves reversed twice or stretched. I also looked for a jump at the end of random reversed timelines with others nested in them. I found two bugs, and both need unusual input.

### Bug 1: following an entry can take the square of the number of cues
```stet
n = 100_000
var scene = Timeline<Text, F64, Text>.new()
scene.add(Track.new("x", 0.0).to(1.0, 1s), at: :time(n * 50ms), name: "late")
for i in 0..n { scene.cue("beat", at: :time(i * 100ms)) }
var player = Player.new(scene.build())
player.seek(n * 50ms + 2s)
scene.move("late", :time(n * 100ms + 50ms))
scene.retime("late", Timing { passes: :forever })
scene.label("new", at: :time(0s))
player.switch_following(scene.build(), "late")
```
- **Right answer:** a switch in well under a second. README.md says that following "takes time in proportion to the number of entries", and here may also look at each cue that the entry moved past. Without the label, this switch takes 5 ms.
- **What it did:** the switch alone took 73 s. With n = 10,000 it took 0.65 s, with 20,000 3 s, and with 40,000 11.5 s.

### Bug 2: a reversed timeline can still jump as it ends
```stet
var bar = Timeline<Text, F64, Text>.new()
bar.wait(1s)
beat = Track<Text, F64>.new("x", 100.0).to(200.0, 333_333us)
bar.add(beat, at: :time(0s), timing: Timing { passes: :times(3) })

var inner = Timeline<Text, F64, Text>.new()
inner.add(Track.new("x", 10.0).to(20.0, 1s), at: :time(0s))
inner.nest(bar.build(), at: :with_previous, timing: Timing { course: :backward, pass_length: 0.5s })

var scene = Timeline<Text, F64, Text>.new()
scene.nest(inner.build(), timing: Timing { course: :backward })
scene.wait(1s)
```
- **Right answer:** x is the same at 1s, where the reversed timeline ends, as it is afterward. The ticket and NOTES.md say that it doesn't jump, except to undo a jump that a track begins with, and no track here has one.
- **What it did:** x is 199.9997 at 0.999999s, **10 at 1s**, and 200 from 1.000001s on. With beats of 333ms, or with `pass_length: 1s`, it's 10 at 1s and stays there.
- It shows going forward too. Place `inner`'s first track at 1s, and `inner` gives 200 before 1s, 10 at 1s, and 199.9997 a microsecond later. The odd value lasts one microsecond, but it's the one that a seek to that start lands on.

### For the owner to decide
README.md or NOTES.md already names each of these, but each could hurt a user.
1. **With a spinner, one retiming can repeat the followed entry's own cue.** "story" has three passes of 1s, with "thud" at the end of each. A spinner of 1s, with "tick" at its end, repeats until the story's end. Play 1.75s, which reports both cues at 1s. Retime the story to one pass, and follow it: both are reported at 1s again. With a spinner of `:times(3)`, neither is. The author changed just one entry, and rule 7 of NOTES.md says once for each pass.
2. **Following can lose a cue that's placed by the followed entry.** "fade" lasts 4s, and a cue is 1.5s after its start. Play 1s, stretch the fade to 8s, and follow it. The playhead goes to 2s, and the cue is never reported.
3. **A nested timeline's open keyframe can take over with a jump.** It takes x from 0 to 100 in 1s, and has a track that starts open at 3s. An outside track leaves x at 700 at 2.5s. x is 700 at 2.9s, and 100 at 3s.
4. **An open track with no function can change the picture.** A track at 1s, open (10), goes to "plus 4" in 4s, so x is 11 at 2s. Add one at 0s that's open (99) and just holds for 5s, and x is 100 at 2s.
5. **A track with one keyframe is all but lost over a running one.** Setting x to 500 at 1s, over a slide from 0 to 100 in 4s, gives 500 at 1s and 25 a microsecond later. Playback will hardly ever show it.
6. **Applying `with_timing` to its own result ends the program in time.** 300,000 levels worked, and 400,000 overflowed the stack. That's under two hours at one call for each of 60 frames a second.

## 2027-01-07, second review, at feaa09a
I looked where the first review didn't, and called the library from a separate package. I found one more bug, and didn't try the two above again.
- **Nothing was wrong** with other types for properties, values and cues (optionals, tuples, lists, Bools, empty records, trees and stored functions). The same program gave the same answers in JavaScript, in Wasm and in a development build, and its release passed.
- **No cue of a story was lost, repeated or out of order** in 80,000 random stories whose clips were stretched and followed again and again as they played, in both directions, with and without a spinner.
- I checked the winner in random nested animations against their own marks, at each track's edges and at the animation's ends. I also compared animations with copies scaled so that no stretch rounds. Neither check uses the tests' film, which rounds as the code does. They show the bug, and items 2 and 3 below.

### Bug 3: skipping a nested timeline can leave the wrong final picture
```stet
var outro = Timeline<Text, F64, Text>.new()
outro.add(Track.new("x", 100.0).to(500.0, 1s), name: "slide")
outro.add(Track.new("opacity", 1.0).to(0.0, 1s))

var scene = Timeline<Text, F64, Text>.new()
scene.add(Track.new("x", 0.0).to(100.0, 1s), name: "intro")
scene.nest(outro.build(), name: "outro")
scene.retime("outro", Timing { pass_length: 0s })  // As for "skip", or reduced motion.
var player = Player.new(scene.build())
frame = player.advance(9s, lerp)
```
- **Right answer:** x is 500 and opacity is 0. "outro/slide" starts and ends at 1s, as its mark says, and NOTES.md says that a track is running at its first and last instant. It starts later than "intro", so by SPEC.md it wins.
- **What it did:** **x is 100** and opacity is 0, so half of the outro is applied. The player is finished, so that picture stays. With "intro" retimed to 0s too, it's the only picture that the animation has.
- x is 500 with a `pass_length` of 1us, and with the whole scene squeezed to 0s by `with_timing`. It's also 500 at the end if a wait is added after the outro.

### For the owner to decide
README.md or NOTES.md allows for each of these, but each could hurt a user. The first three come from "Stretching rounds a content's time down".
1. **A stretched `:steps` track can skip steps at a fixed frame rate.** Take a sprite from 0 to 12 in 1s with `:steps(12)`, stretch it to 1.2s, and read it every 100ms. It gives 0, 0, 1, 3, 3, 4, 6, 6, 7, 9, 9, 10, 12, so 2, 5, 8 and 11 never show. Written with a length of 1.2s, it gives each of 0 to 12.
2. **Stretching twice can change who wins a whole overlap.** A timeline of 3s holds x at 100 from 1s on. A scene nests it at 0s, and then adds a track that holds x at 500 from 1s to 3s, which wins the tie. Squeeze the timeline to 1s by `with_timing`, and nest that with a `pass_length` of 3s. Its track now starts at 1.000002s, and x is 100 from then until 3s.
3. **A stretched timeline's track can come back after its end.** "fade" takes x from 0 to 100 in the first half of a 2s timeline, which is nested as "intro" and stretched to 8s. Set x to 500 at the end of "intro/fade". x is 500 at 4s, 100 for the next three microseconds, and then 500.
4. **Joining animations one at a time costs the square of their number, in every frame.** Start with an empty one, and each time nest the last result and add a track for a new property. With 500 tracks a frame took 24 ms, and with 4,000 it took 3 s, against 0.2 ms for those tracks in one timeline. README.md says only that a nested timeline's tracks count each time that it's nested.
5. **In JavaScript and Wasm, the limit on `with_timing` comes about a hundred times sooner** than the native one that README.md gives. Applied to its own result, it worked for 2,000 levels in JavaScript and stopped the program at 5,000. In Wasm it worked for 1,000 and stopped at 2,000, which is 33 s at one call for each of 60 frames a second. I ran these by `stet run`, and not in a browser.
