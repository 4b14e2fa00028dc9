// Time inside the package is a whole number of microseconds, so that loops never drift.

// The end of something that never ends. It's also the largest Duration, about 36,000 years.
pub const endless = 1 << 60

pub type Ticks = Int where 0 <= it <= endless

// A time that may be a tick before the start, or a tick after an end that comes. A value can jump
// at the very first or last tick, so those don't say what's shown before and after.
pub type Instant = Int where -1 <= it <= endless

// How long something takes.
pub type Length = Duration where it >= 0s

pub fn of(length: Length) -> Ticks { length.micros() }

pub fn duration(time: Ticks) -> Duration { time * 1us }

pub fn finite(time: Ticks) -> Duration? {
  if time == endless { none } else { duration(time) }
}
