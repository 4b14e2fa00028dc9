// When a step comes, as written and when it's stretched or squeezed.

import timeline { Course, Length, Timing, Track }
import ./helpers { Built, Scene, x_at }

// x goes from 0 to `count`, so its value is the number of steps that have come.
fn stairs(count: Int, length: Length) -> Track<Text, F64> {
  Track<Text, F64>.new("x", 0.0).to(F64(count), length, :steps(count))
}

// The timing is the track's own, or that of a timeline around it.
fn timed(track: Track<Text, F64>, timing: Timing, is_nested: Bool) -> Built {
  var inner = Scene.new(), scene = Scene.new()
  inner.add(track)
  if is_nested {
    scene.nest(inner.build(), timing: timing)
  } else {
    scene.add(track, timing: timing)
  }

  scene.build()
}

test "a stretched or squeezed sprite shows each of its pictures in turn" {
  frame = each(100ms, 50ms)
  course = each(Course.forward, Course.backward)
  animation = timed(stairs(12, 1s), Timing { course, pass_length: 12 * frame }, each(false, true))
  pictures = List.filled_by(13, n => F64(if course is :forward { n } else { 12 - n }))
  expect x_at(animation, List.filled_by(13, n => n * frame)) == pictures
}

test "a step that falls between two microseconds comes at the earlier one" {
  animation = timed(stairs(12, 1s), Timing {}, false)
  expect x_at(animation, [83_332us, 83_333us, 249_999us, 250_000us, 999_999us, 1s])
    == [0.0, 1.0, 2.0, 3.0, 11.0, 12.0]
}
