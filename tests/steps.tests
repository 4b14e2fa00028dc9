// When a step comes, as written and when it's stretched or squeezed.

import timeline { Course, Length, Timing, Track }
import ./helpers { Built, Scene, x_at }

// x goes from 0 to `count`, so its value is the number of steps that have come.
fn stairs(count: Int, length: Length) -> Track<Text, F64> {
  Track<Text, F64>.new("x", 0.0).to(F64(count), length, :steps(count))
}

// The timing is the track's own, or that of a timeline around it.
fn timed(track: Track<Text, F64>, timing: Timing, is_nested: Bool) -> Built {
  var inner = Scene.new(), scene = Scene.new()
  inner.add(track)
  if is_nested {
    scene.nest(inner.build(), timing: timing)
  } else {
    scene.add(track, timing: timing)
  }

  scene.build()
}

test "a stretched or squeezed sprite shows each of its pictures in turn" {
  frame = each(100ms, 50ms)
  course = each(Course.forward, Course.backward)
  animation = timed(stairs(12, 1s), Timing { course, pass_length: 12 * frame }, each(false, true))
  pictures = List.filled_by(13, n => F64(if course is :forward { n } else { 12 - n }))
  expect x_at(animation, List.filled_by(13, n => n * frame)) == pictures
}

test "a sprite that's squeezed and then stretched can skip pictures" {
  animation = timed(stairs(12, 1s), Timing { pass_length: 0.5s }, false)
    .with_timing(Timing { pass_length: 1.2s })
  expect x_at(animation, List.filled_by(13, n => n * 100ms))
    == [0.0, 0.0, 2.0, 3.0, 3.0, 5.0, 6.0, 6.0, 8.0, 9.0, 9.0, 11.0, 12.0]
}

test "a step that falls between two microseconds comes at the earlier one" {
  animation = timed(stairs(12, 1s), Timing {}, false)
  expect x_at(animation, [83_332us, 83_333us, 249_999us, 250_000us, 999_999us, 1s])
    == [0.0, 1.0, 2.0, 3.0, 11.0, 12.0]
}

// The track waits for `delay` in a timeline that's stretched or squeezed. Reversing it twice on the
// way leaves it going forward.
fn delayed(track: Track<Text, F64>, delay: Length, timing: Timing, turns: Int) -> Built {
  var scene = Scene.new()
  scene.add(track, offset: delay)
  var animation = scene.build()
  for _ in 0..turns {
    animation = animation.with_timing(Timing { course: :backward })
  }

  animation.with_timing(timing)
}

test "one stretch or squeeze never makes a step late, and a keyframe keeps its own instant" {
  count = each(1..=8)
  length = each(1..=8)
  delay = each(0..=2)
  turns = each(0, 2)
  content = delay + length
  for pass in 1..=30 {
    timing = Timing { pass_length: pass * 1us }
    animation = delayed(stairs(count, length * 1us), delay * 1us, timing, turns)
    for time in 0..=pass {
      shown = x_at(animation, [time * 1us])[0].round()
      own_time = time * content / pass - delay
      if own_time == 0 and time == (delay * pass).ceil_div(content) {
        expect shown == 0.0
        continue
      }

      // The steps whose exact moments have come, and those in a microsecond that has.
      steps = List.filled_by(count, n => n + 1)
      due = steps.count(step => (delay * count + step * length) * pass <= time * content * count)
      expect F64(due) <= shown
      expect shown == F64(steps.count(step => step * length / count <= own_time))
    }
  }
}

test "a stretched track's steps are mirrored when it runs backward" {
  track = stairs(each(1..=6), each(1..=6) * 1us)
  is_nested = each(false, true)
  for pass in 1..=20 {
    timing = Timing { pass_length: pass * 1us }
    times = List.filled_by(pass + 1, time => time * 1us)
    expect x_at(timed(track, Timing { ..timing, course: :backward }, is_nested), times)
      == x_at(timed(track, timing, is_nested), times.reversed())
  }
}

fn head_start(share: F64) -> F64 { 0.5 + share / 2.0 }

test "steps that share a keyframe's microsecond come just after it, and no other easing does" {
  track = stairs(4, 2us).to(8.0, 1us, :custom(head_start))
  animation = timed(track, Timing { passes: :times(2), pass_length: 9us }, each(false, true))
  first = each(0, 9)
  expect x_at(animation, List.filled_by(9, time => (first + time) * 1us))
    == [0.0, 1.0, 1.0, 3.0, 3.0, 3.0, 4.0, 4.0, 4.0]
}

test "crowded steps come just after their keyframe in a track that has won a tie" {
  var scene = Scene.new()
  scene.add(Track.new("x", 7.0))
  scene.add(stairs(4, 2us), at: :time(0s))
  animation = scene.build().with_timing(Timing { pass_length: 6us })
  expect x_at(animation, List.filled_by(7, time => time * 1us))
    == [0.0, 1.0, 1.0, 3.0, 3.0, 3.0, 4.0]
}

test "crowded steps are already undone when a stretch holds a backward track on its keyframe" {
  var scene = Scene.new()
  scene.add(stairs(4, 2us), timing: Timing { course: :backward })
  scene.wait(1us)
  animation = scene.build().with_timing(Timing { pass_length: 9us })
  expect x_at(animation, List.filled_by(10, time => time * 1us))
    == [4.0, 4.0, 4.0, 3.0, 3.0, 3.0, 0.0, 0.0, 0.0, 0.0]
}
