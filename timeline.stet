// Composes keyframed tracks, labels, cues, loops and nested timelines into one animation that can
// be played, reversed, scrubbed or retimed at any moment.

pub module

import ./src/animation
import ./src/builder
import ./src/easing
import ./src/mark
import ./src/placement
import ./src/player
import ./src/playhead
import ./src/problem
import ./src/ticks
import ./src/time_map
import ./src/track

// What changes, and how.
pub type Track<Property: Owned, Value: Owned> = track.Track<Property, Value>
pub type Adjust<Value: Owned> = track.Adjust<Value>
pub type Easing = easing.Easing
pub type StepCount = easing.StepCount
pub type Length = ticks.Length

// When it happens.
pub type Timeline<Property: Key + Owned, Value: Owned, Cue: Owned> =
  builder.Timeline<Property, Value, Cue>

pub type Place = placement.Place
pub type Timing = time_map.Timing
pub type Passes = time_map.Passes
pub type Edge = time_map.Edge
pub type PassCount = time_map.PassCount
pub type Course = time_map.Course
pub type BuildError = problem.BuildError
pub type Reason = problem.Reason
pub type EditError = problem.EditError

// Showing it.
pub type Animation<Property: Key + Owned, Value: Owned, Cue: Owned> =
  animation.Animation<Property, Value, Cue>

pub type Player<Property: Key + Owned, Value: Owned, Cue: Owned> =
  player.Player<Property, Value, Cue>

pub type Frame<Property: Key + Owned, Value: Owned, Cue: Owned> = player.Frame<Property, Value, Cue>
pub type Multiple = playhead.Multiple
pub type Speed = playhead.Speed
pub type Crossing<Cue: Owned> = animation.Crossing<Cue>
pub type Direction = playhead.Direction
pub type Mark = mark.Mark

// The interpolation function for plain numbers. Between two finite numbers, with a progress from 0
// to 1, the value is finite.
pub fn lerp(from: F64, to: F64, progress: F64) -> F64 {
  value = from + (to - from) * progress
  has_overflowed = not value.is_finite() and from.is_finite() and to.is_finite()

  // This form needs no distance between the two, but it rounds differently.
  if has_overflowed and 0.0 <= progress <= 1.0 {
    from * (1.0 - progress) + to * progress
  } else {
    value
  }
}
