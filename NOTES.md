# Notes

## Rules that must always hold
1. The picture at a playhead position is the same however I got there.
2. Each cue that the playhead crosses is reported once for each pass, and in order, however the time was cut into frames.
3. Where tracks for one property overlap, the one that starts later wins.
4. Every clip starts where I placed it, or I'm told truly why it can't. A placement is refused only for a reason that's true.
5. A clip that's reversed shows just what it would if I played it backward, except in what it takes from outside itself.
6. Parts never drift apart, however long they loop and at whatever speed.
7. When I follow an entry, the cues that go with it are still reported once for each pass, in order. If the change puts a reported cue and an unreported one on the same microsecond, the unreported one still comes, even if the other repeats.
8. Following an entry that hasn't changed, in the same animation, changes nothing.
9. Once a track that it would beat has started in its own timeline, a track that's on an open keyframe with no function changes nothing that this timeline shows. So it takes over and hands back without a jump.
10. A clip that repeats until a moment never ends before it, and unless it has just one pass, it has none to spare.
11. However a timeline is squeezed, even to nothing, a track in it is running at both its first and last instant in the pass that's shown.
12. One stretch or squeeze, of a track or of a timeline around it, never makes a step late going forward.
13. The time that following takes never grows with the square of the number of entries or cues. A cue counts once for each pass, and for each repeated, reversed or stretched timeline around it.

## Other rules
- A later track wins only while it runs. Then the earlier one, if it's still running, takes the property back, so a track with one keyframe shows over it for just a microsecond.
- A loop's pass isn't a new start. A track's start is the first time that it plays.
- Reversing never changes who wins. Inside a reversed timeline, the later track is the one that starts later when it runs forward.
- An open keyframe stands for what's beneath its track at the moment being shown, with its function applied. A hold after it goes on doing so, as does a track that has stopped on it. It changes no winner, placement, length or cue.
- Beneath a track is the one that would win without it: running tracks first, then stopped ones, the last to stop on top. One that hasn't started is beneath nothing, except in a tie to start first. A nested timeline's tracks stay together, in the order of its own time, at its winner's place. A pass doesn't build on the pass before.
- While a timeline is before all of its tracks for a property, in its own time, those that tie to start first are already stacked, with the one added last on top. Each is as it looks before it starts, over the one beneath. So a reversed timeline doesn't jump as it ends, except to undo a jump that a track begins with.
- With nothing beneath, the written first value of the property's first track stands in, without that keyframe's function. That's the track that starts first, or on a tie the one added first. If it's in a nested timeline, it's that timeline's first by its own time. A first track supplies this value at every position, even while rule 9 says that its keyframe changes nothing.
- A nested timeline has started once one of its tracks has played. If its own time is then before all of its tracks, in a later pass or after running backward, it still shows those that tie to start first, over what's beneath the timeline, and that's beneath whatever beats it.
- Before any track has started, a reversed timeline that shows is at its own end, so its tracks are stacked as they are there.
- With open keyframes, a frame's cost may grow a little faster than the number of tracks, but not with its square. An animation without them is no slower for their sake.
- "Retimed" covers the player's speed, stretching a clip, and both ways to switch animations.
- Times are whole microseconds, and speeds are whole millionths. Stretching rounds a content's time down.
- Frames carry any part of a microsecond over to the next. That part is dropped when the playhead turns around, is put somewhere by a seek or a scrub, is moved by a switch, or is stopped by an end. A scrub to where it already is changes nothing.
- Labels and cues count toward a timeline's length.
- A position past either end means that end, though `cues_between` finds nothing in a range that's wholly outside the animation. A scrub past an end counts as a move, even from that end. A player that has reached an end stays unpaused, so reversing it plays on.
- A track is running at both its first and last instant. Where two passes meet, the later one is shown, and the cues of both are reported.
- A track that's squeezed onto an instant makes its timeline compete there as running. That timeline still picks its own winner in its own time, so what it shows, and the start that it competes by, are those of its winner at the one time of its own that's shown.
- A jump at a track's first instant is made when the track starts, and not before. A pass that runs backward undoes it just after its last instant.
- Stretching something that takes no time holds it: its tracks run for the whole of each pass, and its cues and marks are where a forward pass starts, or a backward one ends.
- Each pass of a nested timeline looks the same, so its values go back to their first ones when it comes around.
- Cues at one instant come in the order that they were added, and in the opposite order backward.
- A cue that a frame lands on is reported in that frame. Turning around there crosses it again, the other way.
- A cue at the very position of a seek is reported by the next move, in either direction. A new player's first frame forward reports the cues at 0.
- A speed of 0 acts as a pause.
- With more steps than microseconds, some steps share a microsecond with the keyframe before them. If that's stretched, the keyframe shows at just the instant that a cue beside it would have, and the steps show for the rest.
- A custom easing may overshoot, and the interpolation function then gets a progress below 0 or above 1.
- `lerp` is finite between two finite numbers, for a progress from 0 to 1. An overshoot can still overflow.
- Either way of switching animations keeps the speed, the pause and the direction, and crosses no cues. Unless it goes with a followed entry, a cue that the change moved behind the playhead isn't reported, and one that it moved ahead is reported when it's reached, even if it was before.
- Following an entry rounds the playhead's share of a pass down, before any nudge. A nudge is as long as the cues need: if passes are added while the entry's last cue is still due under the playhead, it stays with that cue.
- When a followed entry that's over becomes endless, not repeating its cues comes before keeping the time. The playhead goes just past the last cue that would repeat.
- Following matches cues by entry and time, so they needn't be comparable. If both timelines have the same names in the same order, their entries are paired off. Otherwise cues are matched by time alone.
- Cues under a playhead that has just jumped are due in either direction. If following an entry spreads them out, they all stay due in the direction that it's playing, and an entry that took no time is ahead in that direction.
- If a followed timeline never ends in just one of the two animations, the playhead keeps its distance from the start, but goes no further than the entry's new end.
- A clip that repeats until a named moment gets the fewest whole passes that end at or after it, and at least one. They're counted afresh at each build, and from then on it's in every way a clip that was given that count. So following takes a new count for a retiming.
- That moment may depend on the clip's start, or on a name inside it, since neither depends on the count. If it depends on the clip's end, by whatever offset, the refusal names the clip, and not another entry on the way.
- Repeating until a moment is refused if the name is unknown, if the moment never comes, if a pass takes no time or never ends, and for a whole animation. A pass that takes no time is refused even if the moment has already come.
- Nothing can be placed after an endless clip, and an endless timeline can't be repeated, reversed or stretched. Something that takes no time can't repeat forever.
- A name inside an endless nested timeline can be later than a Duration can hold. What's placed by it is refused as too long, whatever its offset.
- Names inside a nested timeline refer to its first pass, and are hidden if it has no name. Only a timeline's own entries can be moved, retimed or followed.
