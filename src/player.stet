// Plays an animation. It reads no clock: the caller says how much time each frame took.

import ./animation { Animation, Crossing }
import ./playhead { Direction, Playhead, Speed }
import ./ticks { Length }

pub type Player<Property: Key + Owned, Value: Owned, Cue: Owned> {
  pub readonly animation: Frozen<Animation<Property, Value, Cue>>,
  playhead: Playhead,
  pub readonly speed: Speed,
  pub readonly is_paused: Bool,
}

// What to show, and the cues that were crossed on the way there, in order.
pub data Frame<Property: Key + Owned, Value: Owned, Cue: Owned> {
  values: Map<Property, Value>,
  cues: List<Crossing<Cue>>,
}

// The player is at the start, and is playing forward at normal speed.
pub fn Player.new(take animation: Animation<Property, Value, Cue>) -> Player<Property, Value, Cue> {
  Player { animation: Frozen.of(animation), playhead: Playhead.new(), speed: 1, is_paused: false }
}

pub fn Player.position(self) -> Duration { ticks.duration(@playhead.position) }

pub fn Player.direction(self) -> Direction { @playhead.direction }

// Says whether playing on would show nothing new and report no more cues.
pub fn Player.is_finished(self) -> Bool {
  @playhead.has_passed(if @direction() is :forward { @animation.end } else { 0 }, @direction())
}

// Plays one frame. `interpolate(from, to, progress)` gives the value between two keyframes.
pub fn Player.advance<Property: Key + Owned + Copy, Value: Owned + Copy, Cue: Owned + Copy>(
  edit self,
  elapsed: Length,
  interpolate: fn(Value, Value, F64) -> Value,
) -> Frame<Property, Value, Cue> {
  if @is_paused or @speed == 0 { return Frame { values: @values(interpolate), cues: [] } }
  window = @playhead.advance(ticks.of(elapsed), @speed, @animation.end)
  Frame { values: @values(interpolate), cues: @animation.crossings(window, @direction()) }
}

// Drags the playhead to a position, even while it's paused, and reports the cues on the way.
pub fn Player.scrub<Property: Key + Owned + Copy, Value: Owned + Copy, Cue: Owned + Copy>(
  edit self,
  position: Duration,
  interpolate: fn(Value, Value, F64) -> Value,
) -> Frame<Property, Value, Cue> {
  if position == @position() { return Frame { values: @values(interpolate), cues: [] } }
  direction: Direction = if position > @position() { :forward } else { :backward }
  window = @playhead.sweep(@animation.nearest_time(position), direction)
  Frame { values: @values(interpolate), cues: @animation.crossings(window, direction) }
}

// Jumps to a position without crossing the cues on the way. Those at the position itself are
// reported by the next move, so jumping to a chapter doesn't lose its first cue.
pub fn Player.seek(edit self, position: Duration) {
  @playhead.jump(@animation.nearest_time(position))
}

pub fn Player.values<Property: Key + Owned + Copy, Value: Owned + Copy, Cue: Owned>(
  self,
  interpolate: fn(Value, Value, F64) -> Value,
) -> Map<Property, Value> {
  @animation.values_at(@position(), interpolate)
}

// Carries on with another animation, such as a timeline that was retimed and built again. The
// playhead stays where it is, or at the new end, and so it crosses no cues.
pub fn Player.switch_to(edit self, take animation: Animation<Property, Value, Cue>) {
  @playhead.limit(animation.end)
  @animation = Frozen.of(animation)
}

pub fn Player.play(edit self) { @is_paused = false }

pub fn Player.pause(edit self) { @is_paused = true }

pub fn Player.set_speed(edit self, speed: Speed) { @speed = speed }

pub fn Player.set_direction(edit self, direction: Direction) { @playhead.face(direction) }

pub fn Player.reverse(edit self) {
  @set_direction(if @direction() is :forward { :backward } else { :forward })
}
