// Plays an animation. It reads no clock: the caller says how much time each frame took.

part laws/player

import ./animation { Animation, Crossing, reports }
import ./cues { Occurrence }
import ./following
import ./playhead { Direction, Playhead, Speed }
import ./problem { EditError }
import ./ticks { Length, Ticks }

pub type Player<Property: Key + Owned, Value: Owned, Cue: Owned> {
  pub readonly animation: Frozen<Animation<Property, Value, Cue>>,
  playhead: Playhead,
  pub readonly speed: Speed,
  pub readonly is_paused: Bool,
}
  claim @playhead.position <= @animation.end

// What to show, and the cues that were crossed on the way there, in order.
pub data Frame<Property: Key + Owned, Value: Owned, Cue: Owned> {
  values: Map<Property, Value>,
  cues: List<Crossing<Cue>>,
}

// The player is at the start, and is playing forward at normal speed.
pub fn Player.new(take animation: Animation<Property, Value, Cue>) -> Player<Property, Value, Cue> {
  claim result.playhead.exact() == 0 and not result.playhead.has_passed(0, :forward)
  claim result.speed == 1 and not result.is_paused and result.direction() is :forward
  claim identical(result.animation, old animation)

  Player { animation: Frozen.of(animation), playhead: Playhead.new(), speed: 1, is_paused: false }
}

pub fn Player.position(self) -> Duration {
  claim result.micros() == @playhead.position

  ticks.duration(@playhead.position)
}

pub fn Player.direction(self) -> Direction { @playhead.direction }

// Says whether playing on would show nothing new and report no more cues.
pub fn Player.is_finished(self) -> Bool {
  claim result == every time in 0..=@animation.end { @playhead.has_passed(time, @direction()) }

  @playhead.has_passed(if @direction() is :forward { @animation.end } else { 0 }, @direction())
}

// Plays one frame. `interpolate(from, to, progress)` gives the value between two keyframes.
pub fn Player.advance<Property: Key + Owned + Copy, Value: Owned + Copy, Cue: Owned + Copy>(
  edit self,
  elapsed: Length,
  interpolate: fn(Value, Value, F64) -> Value,
) -> Frame<Property, Value, Cue> {
  claim identical(result.values, @animation.values_at(@position(), interpolate))
  claim reports(result.cues, @passed_since(old @playhead, @direction()), @direction())
  claim @keeps_settings(old self) and identical(@animation, old @animation)

  // It moves by just the time times the speed, to a millionth of a tick, until an end stops it.
  spec is_still = old @is_paused or old @speed == 0
  spec travel = elapsed.micros() * (old @speed).units
  claim if is_still {
    @playhead == old @playhead
  } else if @direction() is :forward {
    @playhead.exact() == min((old @playhead).exact() + travel, @animation.end * 1_000_000)
  } else {
    @playhead.exact() == max((old @playhead).exact() - travel, 0)
  }

  // A cue that the frame lands on isn't held over for the next.
  claim is_still or @playhead.has_passed(@playhead.position, @direction())

  if @is_paused or @speed == 0 { return Frame { values: @values(interpolate), cues: [] } }
  window = @playhead.advance(ticks.of(elapsed), @speed, @animation.end)
  Frame { values: @values(interpolate), cues: @animation.crossings(window, @direction()) }
}

// Drags the playhead to a position, even while it's paused, and reports the cues on the way.
pub fn Player.scrub<Property: Key + Owned + Copy, Value: Owned + Copy, Cue: Owned + Copy>(
  edit self,
  position: Duration,
  interpolate: fn(Value, Value, F64) -> Value,
) -> Frame<Property, Value, Cue> {
  spec way = if position > (old self).position() { Direction.forward } else { :backward }
  claim identical(result.values, @animation.values_at(@position(), interpolate))
  claim reports(result.cues, @passed_since(old @playhead, way), way)
  claim @keeps_settings(old self) and identical(@animation, old @animation)

  // Holding the playhead still changes nothing, and any other scrub leaves no trace of the past.
  claim if position == (old self).position() {
    @playhead == old @playhead
  } else {
    @playhead.exact() == @within_ends(position) * 1_000_000
      and @playhead.has_passed(@playhead.position, way)
  }

  if position == @position() { return Frame { values: @values(interpolate), cues: [] } }
  direction: Direction = if position > @position() { :forward } else { :backward }
  window = @playhead.sweep(@animation.nearest_time(position), direction)
  Frame { values: @values(interpolate), cues: @animation.crossings(window, direction) }
}

// Jumps to a position without crossing the cues on the way. Those at the position itself are
// reported by the next move, so jumping to a chapter doesn't lose its first cue.
pub fn Player.seek(edit self, position: Duration) {
  claim @playhead.is_on(@within_ends(position))
  claim @keeps_settings(old self) and identical(@animation, old @animation)

  @playhead.jump(@animation.nearest_time(position))
}

pub fn Player.values<Property: Key + Owned + Copy, Value: Owned + Copy, Cue: Owned>(
  self,
  interpolate: fn(Value, Value, F64) -> Value,
) -> Map<Property, Value> {
  claim identical(result, @animation.values_at(@position(), interpolate))

  @animation.values_at(@position(), interpolate)
}

// Carries on with another animation, such as a timeline that was retimed and built again. The
// playhead stays where it is, or at the new end, and so it crosses no cues.
pub fn Player.switch_to(edit self, take animation: Animation<Property, Value, Cue>) {
  claim @keeps_settings(old self) and identical(@animation, old animation)

  // If the playhead's position is still there, so is its place among the cues.
  claim if old @playhead.position <= @animation.end {
    @playhead == old @playhead
  } else {
    @playhead.exact() == @animation.end * 1_000_000
      and @playhead.has_passed(@animation.end, :forward)
  }

  @playhead.limit(animation.end)
  @animation = Frozen.of(animation)
}

// Carries on with another animation, from the same place in the story. The playhead goes with the
// entry called `name`, which has to be one of the timeline's own in both. No cues are reported.
pub fn Player.switch_following(
  edit self,
  take animation: Animation<Property, Value, Cue>,
  name: Str,
) fails EditError {
  spec is_in_both = (old @animation).has_entry(name) and (old animation).has_entry(name)
  claim if is_in_both {
    succeeds and @keeps_settings(old self) and identical(@animation, old animation)
  } else {
    fails :no_entry(refused) and refused == name and identical(self, old self)
  }

  // With nothing changed, nothing changes.
  claim if identical(old @animation, old animation) { identical(self, old self) }

  claim if @playhead.position == old @playhead.position {
    @playhead.exact() == (old @playhead).exact()
  } else {
    @playhead.exact() == @playhead.position * 1_000_000
  }

  before = @animation.version_for(name)
  @playhead = following.follow(@playhead, before, animation.version_for(name), animation.end)
  @animation = Frozen.of(animation)
}

pub fn Player.play(edit self) {
  claim not @is_paused and @speed == old @speed and @keeps_place(old self)

  @is_paused = false
}

pub fn Player.pause(edit self) {
  claim @is_paused and @speed == old @speed and @keeps_place(old self)

  @is_paused = true
}

pub fn Player.set_speed(edit self, speed: Speed) {
  claim @speed == speed and @is_paused == old @is_paused and @keeps_place(old self)

  @speed = speed
}

pub fn Player.set_direction(edit self, direction: Direction) {
  claim @direction() == direction and @has_only_turned(old self)

  // Only a real turn drops the part of a tick that was carried.
  claim if direction == (old self).direction() {
    @playhead == old @playhead
  } else {
    @playhead.exact() == @playhead.position * 1_000_000
  }

  @playhead.face(direction)
}

pub fn Player.reverse(edit self) {
  claim @direction() != (old self).direction() and @has_only_turned(old self)

  @set_direction(@direction().opposite())
}

spec fn Player.keeps_settings(self, before: Player<Property, Value, Cue>) -> Bool {
  @speed == before.speed and @is_paused == before.is_paused and @direction() == before.direction()
}

spec fn Player.keeps_place(self, before: Player<Property, Value, Cue>) -> Bool {
  @playhead == before.playhead and identical(@animation, before.animation)
}

// It plays the same thing in the same way, from the same position, and no cue is lost or due again.
spec fn Player.has_only_turned(self, before: Player<Property, Value, Cue>) -> Bool {
  identical(@animation, before.animation)
    and @speed == before.speed
    and @is_paused == before.is_paused
    and @playhead.position == before.playhead.position
    and every time: Ticks, way: Direction {
      @playhead.has_passed(time, way) == before.playhead.has_passed(time, way)
    }
}

spec fn Player.within_ends(self, position: Duration) -> Int {
  max(0, min(position.micros(), @animation.end))
}

spec fn Player.passed_since(self, before: Playhead, direction: Direction) -> [Occurrence<Cue>] {
  passed(@animation.occurrences(), before, @playhead, direction)
}

// The occurrences of cues that are behind the playhead `after` a move, and weren't `before` it.
spec fn passed<Cue: Owned>(
  all: [Occurrence<Cue>],
  before: Playhead,
  after: Playhead,
  direction: Direction,
) -> [Occurrence<Cue>] {
  all.filter(
    each => after.has_passed(each.time, direction) and not before.has_passed(each.time, direction)
  )
}
