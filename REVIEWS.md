# Reviews

## 2027-01-07, at eed30a6
I read all of the code that runs, and called the library from a separate package. I tried README.md's three programs, odd names, 30,000 years of 1us passes, 400,000 clips that repeat until labels, 800,000 keyframes, alternating loops 25 deep, and the limits below. I compared random animations with the tests' film, nested one level deeper than the tests go, and with themselves reversed twice or stretched. I also looked for a jump at the end of random reversed timelines with others nested in them. I found two bugs, and both need unusual input.

### Bug 1: following an entry can take the square of the number of cues
```stet
n = 100_000
var scene = Timeline<Text, F64, Text>.new()
scene.add(Track.new("x", 0.0).to(1.0, 1s), at: :time(n * 50ms), name: "late")
for i in 0..n { scene.cue("beat", at: :time(i * 100ms)) }
var player = Player.new(scene.build())
player.seek(n * 50ms + 2s)
scene.move("late", :time(n * 100ms + 50ms))
scene.retime("late", Timing { passes: :forever })
scene.label("new", at: :time(0s))
player.switch_following(scene.build(), "late")
```
- **Right answer:** a switch in well under a second. README.md says that following "takes time in proportion to the number of entries", and here may also look at each cue that the entry moved past. Without the label, this switch takes 5 ms.
- **What it did:** the switch alone took 73 s. With n = 10,000 it took 0.65 s, with 20,000 3 s, and with 40,000 11.5 s.

### Bug 2: a reversed timeline can still jump as it ends
```stet
var bar = Timeline<Text, F64, Text>.new()
bar.wait(1s)
beat = Track<Text, F64>.new("x", 100.0).to(200.0, 333_333us)
bar.add(beat, at: :time(0s), timing: Timing { passes: :times(3) })

var inner = Timeline<Text, F64, Text>.new()
inner.add(Track.new("x", 10.0).to(20.0, 1s), at: :time(0s))
inner.nest(bar.build(), at: :with_previous, timing: Timing { course: :backward, pass_length: 0.5s })

var scene = Timeline<Text, F64, Text>.new()
scene.nest(inner.build(), timing: Timing { course: :backward })
scene.wait(1s)
```
- **Right answer:** x is the same at 1s, where the reversed timeline ends, as it is afterward. The ticket and NOTES.md say that it doesn't jump, except to undo a jump that a track begins with, and no track here has one.
- **What it did:** x is 199.9997 at 0.999999s, **10 at 1s**, and 200 from 1.000001s on. With beats of 333ms, or with `pass_length: 1s`, it's 10 at 1s and stays there.
- It shows going forward too. Place `inner`'s first track at 1s, and `inner` gives 200 before 1s, 10 at 1s, and 199.9997 a microsecond later. The odd value lasts one microsecond, but it's the one that a seek to that start lands on.

### For the owner to decide
README.md or NOTES.md already names each of these, but each could hurt a user.
1. **With a spinner, one retiming can repeat the followed entry's own cue.** "story" has three passes of 1s, with "thud" at the end of each. A spinner of 1s, with "tick" at its end, repeats until the story's end. Play 1.75s, which reports both cues at 1s. Retime the story to one pass, and follow it: both are reported at 1s again. With a spinner of `:times(3)`, neither is. The author changed just one entry, and rule 7 of NOTES.md says once for each pass.
2. **Following can lose a cue that's placed by the followed entry.** "fade" lasts 4s, and a cue is 1.5s after its start. Play 1s, stretch the fade to 8s, and follow it. The playhead goes to 2s, and the cue is never reported.
3. **A nested timeline's open keyframe can take over with a jump.** It takes x from 0 to 100 in 1s, and has a track that starts open at 3s. An outside track leaves x at 700 at 2.5s. x is 700 at 2.9s, and 100 at 3s.
4. **An open track with no function can change the picture.** A track at 1s, open (10), goes to "plus 4" in 4s, so x is 11 at 2s. Add one at 0s that's open (99) and just holds for 5s, and x is 100 at 2s.
5. **A track with one keyframe is all but lost over a running one.** Setting x to 500 at 1s, over a slide from 0 to 100 in 4s, gives 500 at 1s and 25 a microsecond later. Playback will hardly ever show it.
6. **Applying `with_timing` to its own result ends the program in time.** 300,000 levels worked, and 400,000 overflowed the stack. That's under two hours at one call for each of 60 frames a second.
