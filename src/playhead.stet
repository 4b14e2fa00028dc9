// Moves a position along an animation, and says which instants each move has crossed.

import ./ticks { Ticks, endless }
import ./time_map { Window }

pub type Direction = forward | backward

pub fn Direction.opposite(self) -> Direction {
  if self is :forward { :backward } else { :forward }
}

// How many times as fast as the clock. It's a decimal so that playback is exact.
pub type Multiple = Decimal(6)
pub type Speed = Multiple where it >= 0

const units_per_tick = 1_000_000

// Where the playhead is among the cues at its very position. After a jump it's `on` them, and
// crosses them whichever way it leaves.
type Side = before | on | after

pub type Playhead {
  pub readonly position: Ticks,
  side: Side,
  pub readonly direction: Direction,

  // Travel of less than a tick, which is kept so that short frames lose nothing.
  carry: Int,
} where 0 <= carry < units_per_tick

pub fn Playhead.new() -> Playhead {
  Playhead { position: 0, side: :before, direction: :forward, carry: 0 }
}

// Says whether an instant is behind the playhead, for one who looks in `direction`.
pub fn Playhead.has_passed(self, time: Int, direction: Direction) -> Bool {
  match direction {
    :forward => time < @position or (time == @position and @side is :after)
    :backward => time > @position or (time == @position and @side is :before)
  }
}

// The position in millionths of a tick, with the travel that's carried.
pub spec fn Playhead.exact(self) -> Int {
  @position * 1_000_000 + if @direction is :forward { @carry } else { -@carry }
}

// Says whether the playhead is just at a time, and would cross it whichever way it left.
pub spec fn Playhead.is_on(self, time: Int) -> Bool {
  @exact() == time * 1_000_000
    and @position == time
    and not @has_passed(time, :forward)
    and not @has_passed(time, :backward)
}

// Says whether the playhead is `shift` later than it was, or at the nearest end, and has every
// instant that moved as far on the same side of it.
pub spec fn Playhead.has_shifted(self, before: Playhead, shift: Int, end: Ticks) -> Bool {
  @position == max(0, min(before.position + shift, end)) and every time in 0..=end {
    @has_passed(time, :forward) == before.has_passed(time - shift, :forward)
      and @has_passed(time, :backward) == before.has_passed(time - shift, :backward)
  }
}

pub fn Playhead.face(edit self, direction: Direction) {
  if direction != @direction { @carry = 0 }
  @direction = direction
}

pub fn Playhead.jump(edit self, target: Ticks) {
  self = Playhead { ..self, position: target, side: :on, carry: 0 }
}

// Brings the playhead back to `end` if it's past it. It had passed every instant up to there.
pub fn Playhead.limit(edit self, end: Ticks) {
  if @position > end {
    self = Playhead { ..self, position: end, side: :after, carry: 0 }
  }
}

// A moment that the playhead should stay on the same side of, with its time in the animation that
// `was` and in the one that's there `now`.
pub data Companion { was: Int, now: Int }

// Says whether a companion is on the same side of both playheads, whichever way one looks.
pub spec fn Companion.is_kept(self, before: Playhead, after: Playhead) -> Bool {
  before.has_passed(@was, :forward) == after.has_passed(@now, :forward)
    and before.has_passed(@was, :backward) == after.has_passed(@now, :backward)
}

// Goes to another time, and keeps its place among the cues at its very position.
pub fn Playhead.shift(edit self, target: Int, end: Ticks) { @put(target, @side, end) }

// Moves as little as it takes for each companion to be behind it or ahead of it, as it was
// `before`.
pub fn Playhead.nudge(edit self, before: Playhead, companions: [Companion], end: Ticks) {
  require @position <= end

  spec way = old @direction
  claim @position <= end and @direction == old @direction and @carry == old @carry

  // No cue is lost, and one is repeated only to wait for another that's no further on.
  claim every each in companions {
    if 0 <= each.now <= end and @has_passed(each.now, way) != before.has_passed(each.was, way) {
      before.has_passed(each.was, way) and any other in companions {
        not before.has_passed(other.was, way)
          and if way is :forward { other.now <= each.now } else { other.now >= each.now }
      }
    }
  }

  claim if (every each in companions { each.is_kept(before, old self) }) { self == old self }
  claim @position == old @position
    or any each in companions { @position == max(0, min(each.now, end)) }

  // They can't always all be kept, and the last to be seen to wins.
  @nudge_for(@direction.opposite(), before, companions, end)
  @nudge_for(@direction, before, companions, end)
}

fn Playhead.nudge_for(
  edit self,
  way: Direction,
  before: Playhead,
  companions: [Companion],
  end: Ticks,
) {
  for each in companions {
    if before.has_passed(each.was, way) and not @has_passed(each.now, way) {
      @put(each.now, if way is :forward { :after } else { :before }, end)
    }
  }

  // These come second, since it's better to repeat a cue than to lose one.
  for each in companions {
    if not before.has_passed(each.was, way) and @has_passed(each.now, way) {
      @put(each.now, :on, end)
    }
  }
}

// A playhead that's put past either end is at that end, and beyond the cues there.
fn Playhead.put(edit self, target: Int, side: Side, end: Ticks) {
  @position = target.clamp(0, end)
  @side = if target < 0 { :before } else if target > end { :after } else { side }
}

// Drops the part of a tick that was carried, unless it's still where it was `before`.
pub fn Playhead.drop_carry_if_moved(edit self, before: Playhead) {
  if @position != before.position { @carry = 0 }
}

// Plays for `elapsed`, or until it reaches 0 or `end`, and returns the instants that it crossed.
pub fn Playhead.advance(edit self, elapsed: Ticks, speed: Speed, end: Ticks) -> Window {
  require @position <= end

  claim @position <= end and @direction == old @direction
  claim crossed_just(old self, self, @direction, result) and @has_passed(@position, @direction)

  // Unless it stops at an end, no travel is lost or gained, not even a part of a tick.
  spec sign = if (old @direction) is :forward { 1 } else { -1 }
  claim if @position != (if @direction is :forward { end } else { 0 }) {
    sign * (@position - old @position) * 1_000_000 + @carry == elapsed * speed.units + old @carry
  }

  claim sign * (@position - old @position) * 1_000_000 <= elapsed * speed.units + old @carry

  travel = i128(elapsed) * speed.units + @carry
  distance = Int(min(travel / units_per_tick, endless))
  (target, stop) = match @direction {
    :forward => (min(@position + distance, end), end)
    :backward => (max(@position - distance, 0), 0)
  }

  window = @sweep(target, @direction)
  if target != stop { @carry = Int(travel % units_per_tick) }
  window
}

// Moves to exactly `target`, and returns the instants that it crossed. It still faces the way that
// it did.
pub fn Playhead.sweep(edit self, target: Ticks, direction: Direction) -> Window {
  require if direction is :forward { @position <= target } else { target <= @position }

  claim @position == target and @has_passed(target, direction)
  claim crossed_just(old self, self, direction, result)

  window = match direction {
    :forward => Window {
      from: if @side is :after { @position + 1 } else { @position },
      to: target + 1,
    }
    :backward => Window {
      from: target,
      to: if @side is :before { @position } else { @position + 1 },
    }
  }

  @position = target
  @carry = 0
  @side = if direction is :forward { :after } else { :before }
  window
}

// What was behind stays behind, and the window has exactly the instants that have joined it.
spec fn crossed_just(
  before: Playhead,
  after: Playhead,
  direction: Direction,
  window: Window,
) -> Bool {
  every time: Int {
    if before.has_passed(time, direction) {
      after.has_passed(time, direction) and not window.has(time)
    } else {
      window.has(time) == after.has_passed(time, direction)
    }
  }
}
