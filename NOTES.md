# Notes

## Open questions about the spec
- **Does a later track keep a property once it has ended?** Here it doesn't: it wins only while the two overlap, and then the earlier track, if it's still running, takes the property back. So a track with one keyframe, laid over a running one, shows for just a microsecond.
- **Does each pass of a loop count as a new start?** Here it doesn't, since a looping background would then snatch its property from every track laid over it. A track's start is the first time that it plays.
- **Which track "starts later" inside a reversed timeline?** Here it's the one that does when that timeline runs forward, so that reversing never changes who wins (rule 5).
- **What does "retimed" cover?** Here it's the player's speed, stretching a clip, and moving or retiming a clip while its animation plays.
- **Should retiming during playback keep each cue to one report?** Here the playhead keeps its time, and not its place in the story. So lengthening a clip that has played reports the cues after it a second time, and shortening it can skip some, even one at the very end. The alternative is for `switch_to` to move the playhead along with the clip that it's in.

## Rules that must always hold
1. The picture at a playhead position is the same however I got there.
2. Each cue that the playhead crosses is reported once for each pass, and in order, however the time was cut into frames.
3. Where tracks for one property overlap, the one that starts later wins.
4. Every clip starts where I placed it, or I'm told why it can't.
5. A clip that's reversed shows just what it would if I played it backward.
6. Parts never drift apart, however long they loop and at whatever speed.

## Other rules
- Times are whole microseconds, and speeds are whole millionths. Stretching rounds a content's time down.
- Frames carry any part of a microsecond over to the next. That part is dropped when the playhead turns around, is put somewhere by a seek or a scrub, or is stopped by an end. A scrub to where it already is changes nothing.
- Labels and cues count toward a timeline's length.
- A position past either end means that end, though `cues_between` finds nothing in a range that's wholly outside the animation. A scrub past an end counts as a move, even from that end. A player that has reached an end stays unpaused, so reversing it plays on.
- A track is running at both its first and last instant. Where two passes meet, the later one is shown, and the cues of both are reported.
- A jump at a track's first instant is made when the track starts, and not before. A pass that runs backward undoes it just after its last instant.
- Stretching something that takes no time holds it: a track that runs at that instant runs for the whole of each pass, and its cues and marks are where a forward pass starts, or a backward one ends.
- Each pass of a nested timeline looks the same, so its values go back to their first ones when it comes around.
- Cues at one instant come in the order that they were added, and in the opposite order backward.
- A cue that a frame lands on is reported in that frame. Turning around there crosses it again, the other way.
- A cue at the very position of a seek is reported by the next move, in either direction. A new player's first frame forward reports the cues at 0.
- A speed of 0 acts as a pause.
- A custom easing may overshoot, and the interpolation function then gets a progress below 0 or above 1.
- Switching animations keeps the speed, the pause and the direction, and crosses no cues. One that the change moved behind the playhead isn't reported, and one that it moved ahead is reported when it's reached, even if it was before.
- Nothing can be placed after an endless clip, and an endless timeline can't be repeated, reversed or stretched. Something that takes no time can't repeat forever.
- Names inside a nested timeline refer to its first pass, and are hidden if it has no name. Only a timeline's own entries can be moved or retimed.
