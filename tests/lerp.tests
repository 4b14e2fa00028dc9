// The package's own interpolation, at the edge of an F64's range.

import random
import timeline { Track, lerp }
import ./helpers { Scene, x_at }

test "halfway between two huge numbers is 0" {
  var scene = Scene.new()
  scene.add(Track.new("x", -1e308).to(1e308, 1s))
  expect x_at(scene.build(), [0s, 0.5s, 1s]) == [-1e308, 0.0, 1e308]
  expect (x_at(scene.build(), [0.25s])[0] / -5e307 - 1.0).abs() < 1e-15
}

const largest = F64.max_value()

// From 1.5 * 2^971, the distance to the largest number rounds up, so adding it back overflows.
const ends: List<F64> = [0.0, 5e-324, 0.1, 1.0, 1.5 * 2.0.powi(971), 1e308, largest / 2.0, largest]
const shares: List<F64> = [0.0, 5e-324, 0.25, 0.5, 0.7, 1.0 - F64.epsilon() / 2.0, 1.0]

fn check(from: F64, to: F64, progress: F64) {
  value = lerp(from, to, progress)
  expect value.is_finite()

  // It's as near as rounding allows to the same sum in smaller numbers, where nothing overflows.
  quarter = from / 4.0 + (to / 4.0 - from / 4.0) * progress
  expect (value / 4.0 - quarter).abs() <= max(from.abs(), to.abs()) * 1e-15 + 1e-320

  plain = from + (to - from) * progress
  if plain.is_finite() { expect value.bits() == plain.bits() }
}

test "lerp is finite between two finite numbers, and is the plain value wherever that's finite" {
  check(each(ends) * each(1.0, -1.0), each(ends) * each(1.0, -1.0), each(shares))
}

test "lerp is finite between any two huge numbers" (seed: u32) {
  var rng = random.new(seed)
  for _ in 0..100 {
    check(largest * (2.0 * rng.float() - 1.0), largest * (2.0 * rng.float() - 1.0), rng.float())
  }
}

test "an overshoot that's too large, or an infinite keyframe, is still infinite" {
  expect lerp(1e308, 1.5e308, 3.0) == F64.infinity()
  expect lerp(0.0, F64.infinity(), 0.5) == F64.infinity()
}
