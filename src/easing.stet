// How a value's progress toward a keyframe is spread over the time that it takes.

pub type StepCount = Int where it >= 1

pub type Easing =
  | linear
  | ease_in  // This and the next two are cubic.
  | ease_out
  | ease_in_out
  | steps(StepCount)        // Moves in equal jumps, each at the end of its share, rounded down.
  | custom(fn(F64) -> F64)  // It may return less than 0 or more than 1, to overshoot.

// Returns the progress after `elapsed` out of `length`.
pub fn Easing.progress(self, elapsed: Int, length: Int) -> F64 {
  require 0 <= elapsed < length

  share = F64(elapsed) / F64(length)
  match self {
    :linear => share
    :ease_in => cube(share)
    :ease_out => 1.0 - cube(1.0 - share)
    :ease_in_out => if share < 0.5 { 4.0 * cube(share) } else { 1.0 - 4.0 * cube(1.0 - share) }
    :steps(count) => F64(steps_taken(count, elapsed, length)) / F64(count)
    :custom(curve) => curve(share)
  }
}

// This is counted in integers, since a rounded share could make a jump come late.
pub fn steps_taken(count: StepCount, elapsed: Int, length: Int) -> Int {
  require 0 <= elapsed < length

  // A step comes at the last whole tick that isn't after its moment.
  claim 0 <= result < count
  claim every step in 1..=count { (step <= result) == (step * length / count <= elapsed) }

  (count.mul_div(elapsed + 1, length, :ceiling) else never) - 1
}

fn cube(x: F64) -> F64 { x * x * x }
