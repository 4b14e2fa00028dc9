// A track says how one property changes over time.

import ./crowded_steps { Lean, are_crowded }
import ./easing { Easing }
import ./ticks { Instant, Length, Ticks, endless }

// Makes an open keyframe's value from the one that's beneath its track.
pub type Adjust<Value: Owned> = fn(Value) -> Value

type Target<Value: Owned> = fixed(Value) | open(Adjust<Value>?)

// The easing is for the way to this keyframe from the one before.
type Keyframe<Value: Owned> { time: Ticks, target: Target<Value>, easing: Easing }

// Keyframes in order of time. The first is at 0, and if it's open, `written` has its first value.
pub type Curve<Value: Owned> { keyframes: List<Keyframe<Value>>, written: Value? }
  where keyframes.size >= 1 and (keyframes[0].target is :open(_)) == (written is not none)

pub type Track<Property: Owned, Value: Owned> {
  internal property: Property,
  internal curve: Curve<Value>,
}

// Begins a track with its first keyframe. With no more, it sets the property at an instant.
pub fn Track.new(take property: Property, take value: Value) -> Track<Property, Value> {
  first = Keyframe<Value> { time: 0, target: :fixed(value), easing: :linear }
  Track { property, curve: Curve { keyframes: [first], written: none } }
}

// Begins a track with an open keyframe, as `to_open` describes. `written` is used only if this is
// the property's first track, and then it stands in wherever nothing is beneath an open keyframe.
pub fn Track.open(
  take property: Property,
  take written: Value,
  take adjust: Adjust<Value>? = none,
) -> Track<Property, Value> {
  first = Keyframe<Value> { time: 0, target: :open(adjust), easing: :linear }
  Track { property, curve: Curve { keyframes: [first], written } }
}

// Adds a keyframe that comes `length` after the last one. With a length of 0s, the value jumps.
pub fn Track.to(
  take self,
  take value: Value,
  length: Length,
  take easing: Easing = :linear,
) -> Track<Property, Value> {
  @then(:fixed(value), length, easing)
}

// Adds an open keyframe. It stands for the value that's beneath this track at the moment being
// shown, or for what `adjust` makes of that value.
pub fn Track.to_open(
  take self,
  length: Length,
  take easing: Easing = :linear,
  take adjust: Adjust<Value>? = none,
) -> Track<Property, Value> {
  @then(:open(adjust), length, easing)
}

// Keeps the last keyframe for a while, so an open one goes on following what's beneath. The track
// is still running, and so it can win its property.
pub fn Track.hold<Property: Owned, Value: Owned + Copy>(
  take self,
  length: Length,
) -> Track<Property, Value> {
  target = copy @curve.keyframes[@curve.keyframes.size - 1].target
  @then(target, length, :steps(1))
}

fn Track.then(
  take self,
  take target: Target<Value>,
  length: Length,
  take easing: Easing,
) -> Track<Property, Value> {
  var track = take self
  time = min(track.curve.length() + ticks.of(length), endless)
  track.curve.keyframes.push(Keyframe { time, target, easing })
  track
}

pub fn Curve.length(self) -> Ticks { @keyframes[@keyframes.size - 1].time }

pub fn Curve.has_crowded_steps(self) -> Bool {
  for index in 1..@keyframes.size {
    length = @keyframes[index].time - @keyframes[index - 1].time
    if are_crowded(@keyframes[index].easing, length) { return true }
  }

  false
}

// Returns the first value as it was written, even if the first keyframe is open.
pub fn Curve.first_value(self) -> read Value {
  match @keyframes[0].target {
    :fixed(value) => value
    :open(_) => @written else never
  }
}

// Where a track is at one moment. It's on `from` if `progress` is 0, and then `to` is the same.
pub type Sample<Value: Owned> { from: read Target<Value>, to: read Target<Value>, progress: F64 }

pub fn Curve.sample(self, time: Instant, lean: Lean) -> Sample<Value> {
  if time < 0 { return @keyframes[0].sample() }
  reached = @keyframes.partition_point(keyframe => keyframe.time <= time)
  from = @keyframes[reached - 1]
  to = @keyframes.get(reached) else return from.sample()
  if time == from.time and not lean.shows_steps(to.easing) { return from.sample() }

  progress = to.easing.progress(time - from.time, to.time - from.time)
  if progress == 0.0 { return from.sample() }
  Sample { from: from.target, to: to.target, progress }
}

fn Keyframe.sample(self) -> Sample<Value> { Sample { from: @target, to: @target, progress: 0.0 } }

// Says whether the value depends on what's beneath the track.
pub fn Sample.is_open(self) -> Bool { @from is :open(_) or @to is :open(_) }

// The value over `beneath`, for claims. Both keyframes see the same value beneath them.
pub spec fn Sample.shown(
  self,
  beneath: Value,
  interpolate: fn(Value, Value, F64) -> Value,
) -> Value {
  opaque

  if @progress == 0.0 { return @from.shown(beneath) }
  interpolate(@from.shown(beneath), @to.shown(beneath), @progress)
}

spec fn Target.shown(self, beneath: Value) -> Value {
  if self is :fixed(value) { return value }
  if self is :open(some(adjust)) { adjust(beneath) } else { beneath }
}

// Says that the track is on an open keyframe with no function, or in a hold after one.
pub spec fn Sample.is_clear(self) -> Bool { @progress == 0.0 and @from is :open(none) }

// Where the answer is a keyframe's own value, `interpolate` isn't called, so it can't round it.
pub fn Sample.value_over<Value: Owned + Copy>(
  self,
  beneath: Value,
  interpolate: fn(Value, Value, F64) -> Value,
) -> Value {
  claim identical(result, @shown(beneath, interpolate))

  from = @from.over(beneath)
  if @progress == 0.0 { from } else { interpolate(from, @to.over(beneath), @progress) }
}

// Returns the value if it doesn't depend on what's beneath. Unlike `value_over`, it blends the
// keyframes' values without copying them.
pub fn Sample.fixed_value<Value: Owned + Copy>(
  self,
  interpolate: fn(Value, Value, F64) -> Value,
) -> Value? {
  claim (result is none) == @is_open()
  claim every beneath: Value {
    if result is some(value) { identical(value, @shown(beneath, interpolate)) }
  }

  :fixed(from) = @from else return none
  :fixed(to) = @to else return none
  if @progress == 0.0 { from } else { interpolate(from, to, @progress) }
}

fn Target.over<Value: Owned + Copy>(self, beneath: Value) -> Value {
  match self {
    :fixed(value) => value
    :open(some(adjust)) => adjust(beneath)
    :open(none) => beneath
  }
}
