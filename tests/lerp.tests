// The package's own interpolation, at the edge of an F64's range.

import timeline { Track, lerp }
import ./helpers { Scene, x_at }

test "halfway between two huge numbers is 0" {
  var scene = Scene.new()
  scene.add(Track.new("x", -1e308).to(1e308, 1s))
  expect x_at(scene.build(), [0s, 0.5s, 1s]) == [-1e308, 0.0, 1e308]
  expect (x_at(scene.build(), [0.25s])[0] / -5e307 - 1.0).abs() < 1e-15
}
