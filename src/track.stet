// A track says how one property changes over time.

import ./easing { Easing }
import ./ticks { Instant, Length, Ticks, endless }

// The easing is for the way to this keyframe from the one before.
type Keyframe<Value: Owned> { time: Ticks, value: Value, easing: Easing }

// Keyframes in order of time. The first is at 0.
pub type Curve<Value: Owned> { keyframes: List<Keyframe<Value>> } where keyframes.size >= 1

pub type Track<Property: Owned, Value: Owned> {
  internal property: Property,
  internal curve: Curve<Value>,
}

// Begins a track with its first keyframe. With no more, it sets the property at an instant.
pub fn Track.new(take property: Property, take value: Value) -> Track<Property, Value> {
  Track { property, curve: Curve { keyframes: [Keyframe { time: 0, value, easing: :linear }] } }
}

// Adds a keyframe that comes `length` after the last one. With a length of 0s, the value jumps.
pub fn Track.to(
  take self,
  take value: Value,
  length: Length,
  take easing: Easing = :linear,
) -> Track<Property, Value> {
  var track = take self
  time = min(track.curve.length() + ticks.of(length), endless)
  track.curve.keyframes.push(Keyframe { time, value, easing })
  track
}

// Keeps the last value for a while. The track is still running, and so it can win its property.
pub fn Track.hold<Property: Owned, Value: Owned + Copy>(
  take self,
  length: Length,
) -> Track<Property, Value> {
  value = copy @curve.keyframes[@curve.keyframes.size - 1].value
  @to(value, length, :steps(1))
}

pub fn Curve.length(self) -> Ticks { @keyframes[@keyframes.size - 1].time }

// Where a track is at one moment. It's on `from` if `progress` is 0, and then `to` is the same.
pub type Sample<Value: Owned> { from: read Value, to: read Value, progress: F64 }

pub fn Curve.sample(self, time: Instant) -> Sample<Value> {
  if time < 0 { return @keyframes[0].sample() }
  reached = @keyframes.partition_point(keyframe => keyframe.time <= time)
  from = @keyframes[reached - 1]
  to = @keyframes.get(reached) else return from.sample()
  if time == from.time { return from.sample() }

  progress = to.easing.progress(time - from.time, to.time - from.time)
  if progress == 0.0 { from.sample() } else { Sample { from: from.value, to: to.value, progress } }
}

fn Keyframe.sample(self) -> Sample<Value> { Sample { from: @value, to: @value, progress: 0.0 } }

// Where the answer is a keyframe's own value, `interpolate` isn't called, so it can't round it.
pub fn Sample.value<Value: Owned + Copy>(
  self,
  interpolate: fn(Value, Value, F64) -> Value,
) -> Value {
  if @progress == 0.0 { @from } else { interpolate(@from, @to, @progress) }
}
