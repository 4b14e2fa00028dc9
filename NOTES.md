# Notes

## Open questions about the spec
- **When an entry that's over becomes endless, does the playhead keep its time even if that repeats a cue?** The ticket says that it keeps its time, and also that the entry's cues stay behind it. Those clash if the loop was also slowed or moved later: at 4s, after three passes of 1s with a cue at 0.5s, endless passes of 2s put the third cue at 5s. Here rule 7 wins, so the playhead goes to 5s, just past that cue. With no such cue, it keeps its time.
- **Which cue of the new animation is the same one as in the old?** A cue can be of any type, so cues aren't compared. If both timelines have the same names in the same order, their entries are paired off. Otherwise cues are matched by time alone. So rule 7 is exact when just the followed entry, and what's placed by it, has changed. README.md gives the limits for larger changes. The alternative is to require cues that have `==`.

## Rules that must always hold
1. The picture at a playhead position is the same however I got there.
2. Each cue that the playhead crosses is reported once for each pass, and in order, however the time was cut into frames.
3. Where tracks for one property overlap, the one that starts later wins.
4. Every clip starts where I placed it, or I'm told truly why it can't. A placement is refused only for a reason that's true.
5. A clip that's reversed shows just what it would if I played it backward.
6. Parts never drift apart, however long they loop and at whatever speed.
7. When I follow an entry, the cues that go with it are still reported once for each pass, in order. If the change puts a reported cue and an unreported one on the same microsecond, the unreported one still comes, even if the other repeats.
8. Following an entry that hasn't changed, in the same animation, changes nothing.

## Other rules
- A later track wins only while it runs. Then the earlier one, if it's still running, takes the property back, so a track with one keyframe shows over it for just a microsecond.
- A loop's pass isn't a new start. A track's start is the first time that it plays.
- Reversing never changes who wins. Inside a reversed timeline, the later track is the one that starts later when it runs forward.
- "Retimed" covers the player's speed, stretching a clip, and both ways to switch animations.
- Times are whole microseconds, and speeds are whole millionths. Stretching rounds a content's time down.
- Frames carry any part of a microsecond over to the next. That part is dropped when the playhead turns around, is put somewhere by a seek or a scrub, is moved by a switch, or is stopped by an end. A scrub to where it already is changes nothing.
- Labels and cues count toward a timeline's length.
- A position past either end means that end, though `cues_between` finds nothing in a range that's wholly outside the animation. A scrub past an end counts as a move, even from that end. A player that has reached an end stays unpaused, so reversing it plays on.
- A track is running at both its first and last instant. Where two passes meet, the later one is shown, and the cues of both are reported.
- A jump at a track's first instant is made when the track starts, and not before. A pass that runs backward undoes it just after its last instant.
- Stretching something that takes no time holds it: a track that runs at that instant runs for the whole of each pass, and its cues and marks are where a forward pass starts, or a backward one ends.
- Each pass of a nested timeline looks the same, so its values go back to their first ones when it comes around.
- Cues at one instant come in the order that they were added, and in the opposite order backward.
- A cue that a frame lands on is reported in that frame. Turning around there crosses it again, the other way.
- A cue at the very position of a seek is reported by the next move, in either direction. A new player's first frame forward reports the cues at 0.
- A speed of 0 acts as a pause.
- A custom easing may overshoot, and the interpolation function then gets a progress below 0 or above 1.
- Either way of switching animations keeps the speed, the pause and the direction, and crosses no cues. Unless it goes with a followed entry, a cue that the change moved behind the playhead isn't reported, and one that it moved ahead is reported when it's reached, even if it was before.
- Following an entry rounds the playhead's share of a pass down, before any nudge. A nudge is as long as the cues need: if passes are added while the entry's last cue is still due under the playhead, it stays with that cue.
- Cues under a playhead that has just jumped are due in either direction. If following an entry spreads them out, they all stay due in the direction that it's playing, and an entry that took no time is ahead in that direction.
- If a followed timeline never ends in just one of the two animations, the playhead keeps its distance from the start, but goes no further than the entry's new end.
- Nothing can be placed after an endless clip, and an endless timeline can't be repeated, reversed or stretched. Something that takes no time can't repeat forever.
- A name inside an endless nested timeline can be later than a Duration can hold. What's placed by it is refused as too long, whatever its offset.
- Names inside a nested timeline refer to its first pass, and are hidden if it has no name. Only a timeline's own entries can be moved, retimed or followed.
