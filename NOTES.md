# Notes

## Rules that must always hold
1. The picture at a playhead position is the same however I got there.
2. Each cue that the playhead crosses is reported once for each pass, and in order, however the time was cut into frames.
3. Where tracks for one property overlap, the one that starts later wins.
4. Every clip starts where I placed it, or I'm told truly why it can't. A placement is refused only for a reason that's true.
5. A clip that's reversed shows just what it would if I played it backward, except in what it takes from outside itself.
6. Parts never drift apart, however long they loop and at whatever speed.
7. When I follow an entry, the cues that go with it are still reported once for each pass, in order. If the change puts a reported cue and an unreported one on the same microsecond, the unreported one still comes, even if the other repeats.
8. Following an entry that hasn't changed, in the same animation, changes nothing.
9. Once a track that it would beat has started in its own timeline, a track that's on an open keyframe with no function changes nothing that this timeline shows. So it takes over and hands back without a jump.
10. A clip that repeats until a moment never ends before it, and unless it has just one pass, it has none to spare.
11. However a timeline is squeezed, even to nothing, a track in it is running at both its first and last instant in the pass that's shown. The timeline still picks its own winner in its own time.
12. One stretch or squeeze, of a track or of a timeline around it, never makes a step late going forward.
13. The time that following takes never grows with the square of the number of entries or cues. A cue counts once for each pass, and for each repeated, reversed or stretched timeline around it.

## Other rules
These are the ones that neither SPEC.md nor README.md gives.

### Building
- Labels and cues count toward a timeline's length.
- Names inside a nested timeline refer to its first pass, and are hidden if it has no name. Only a timeline's own entries can be moved or retimed.
- Nothing can be placed after an endless clip, and an endless timeline can't be repeated, reversed or stretched. A name inside one can be later than a Duration can hold, and what's placed by that name is refused as too long, whatever its offset.
- Something that takes no time can't repeat forever, or until a moment, even one that has already come.
- A moment to repeat until can't depend on the clip's end, by whatever offset.

### Values
- A track is running at both its first and last instant. A jump at its first instant is made when it starts, and not before, and a pass that runs backward undoes it just after its last instant.
- Each pass of a nested timeline looks the same, so its values go back to their first ones when it comes around. Where two passes meet, the later one is shown, and the cues of both are reported.
- Stretching something that takes no time holds it: its tracks run for the whole of each pass, and its cues and marks are where a forward pass starts, or a backward one ends.
- With more steps than microseconds, some steps share a microsecond with the keyframe before them. If that's stretched, the keyframe shows at just the instant that a cue beside it would have, and the steps show for the rest.
- A custom easing may overshoot. The interpolation function then gets a progress below 0 or above 1, and `lerp` can overflow.

### Open keyframes
- Whether a keyframe is open makes no difference to any winner, placement, length or cue.
- A nested timeline has started once one of its tracks has played. If its own time is then before all of its tracks, in a later pass or after running backward, it still shows those that tie to start first, over what's beneath the timeline, and that's beneath whatever beats it.
- Before any track has started, a reversed timeline that shows is at its own end, so its tracks are stacked as they are there.
- With open keyframes, a frame's cost may grow a little faster than the number of tracks, but not with its square.

### Playing
- "Retimed", in SPEC.md, covers the player's speed, stretching a clip, and both ways to switch animations.
- A speed of 0 acts as a pause. A player that has reached an end stays unpaused, so reversing it plays on.
- A position past either end means that end, though `cues_between` finds nothing in a range that's wholly outside the animation.
- A scrub to where the playhead already is changes nothing, but one past an end counts as a move, even from that end.
- Frames carry any part of a microsecond over to the next. That part is dropped when the playhead turns around, is put somewhere by a seek or a scrub, is moved by a switch, or is stopped by an end.
- Cues at one instant come in the order that they were added, and in the opposite order backward.
- A cue that a frame lands on is reported in that frame, and turning around there crosses it again, the other way. One at the very position of a seek is reported by the next move, in either direction, and a new player's first frame forward reports those at 0.

### Switching and following
- Unless it goes with a followed entry, a cue that a switch moves behind the playhead isn't reported, and one that it moves ahead is reported when it's reached, even if it was before.
- The cues come before the playhead's place. If passes are added while the followed entry's last cue is still due under the playhead, it stays with that cue. If an entry that's over becomes endless, it goes just past the last cue that would repeat.
- If both timelines have the same names in the same order, following pairs their entries off. Otherwise it matches cues by time alone.
- Under a playhead that has just jumped, a followed entry that took no time is ahead, in the direction that it's playing.
- If a followed timeline never ends in just one of the two animations, the playhead keeps its distance from the start, but goes no further than the entry's new end.
- Following takes a new count, for a clip that repeats until a moment, as a retiming.
