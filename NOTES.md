# Notes

## Open questions about the spec
- **Does a later track keep a property once it has ended?** Here it doesn't: it wins only while the two overlap, and then the earlier track, if it's still running, takes the property back.
- **Does each pass of a loop count as a new start?** Here it doesn't, since a looping background would then snatch its property from every track laid over it. A track's start is the first time that it plays.
- **What does "retimed" cover?** Here it's the player's speed, stretching a clip, and moving or retiming a clip while its animation plays.

## Rules that must always hold
1. The picture at a playhead position is the same however I got there.
2. Each cue that the playhead crosses is reported once for each pass, and in order, however the time was cut into frames.
3. Where tracks for one property overlap, the one that starts later wins.
4. Every clip starts where I placed it, or I'm told why it can't.
5. A clip that's reversed shows just what it would if I played it backward.
6. Parts never drift apart, however long they loop and at whatever speed.
