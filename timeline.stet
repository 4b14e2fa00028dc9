// Composes keyframed tracks, labels, cues, loops and nested timelines into one animation that can
// be played, reversed, scrubbed or retimed at any moment.

pub module

import ./src/easing
import ./src/ticks
import ./src/track

pub type StepCount = easing.StepCount

pub type Easing = easing.Easing
pub type Length = ticks.Length
pub type Track<Property: Owned, Value: Owned> = track.Track<Property, Value>
