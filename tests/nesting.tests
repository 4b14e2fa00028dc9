import timeline { BuildError, Timing, Track }
import ./helpers { Built, Scene, each_second, ramp, x_at }

// x runs 10 to 11 in the first second, rests, and runs 20 to 21 from 4s to 5s.
fn two_bursts() -> Built {
  var scene = Scene.new()
  scene.add(ramp(10, 1))
  scene.add(ramp(20, 1), offset: 3s)
  scene.build()
}

test "a nested track competes by its own start, and not by its timeline's" {
  var scene = Scene.new()
  scene.nest(two_bursts())
  scene.add(ramp(30, 4), at: :time(2s))
  expect each_second(scene.build(), 6) == [10, 11, 30, 31, 20, 21, 34]
}

test "a timeline that's reversed is the mirror of itself, rests and all" {
  expect each_second(two_bursts(), 5) == [10, 11, 11, 11, 20, 21]
  expect each_second(two_bursts().with_timing(Timing { course: :backward }), 5)
    == [21, 20, 11, 11, 11, 10]
}

test "a reversed timeline that's resting keeps its property from a track that stopped before it" {
  var scene = Scene.new()
  scene.add(ramp(30, 0))
  scene.nest(two_bursts(), timing: Timing { course: :backward })
  expect each_second(scene.build(), 5) == [21, 20, 11, 11, 11, 10]
}

test "loops nest, and each level can be stretched" {
  var inner = Scene.new()
  inner.add(ramp(0, 4), timing: Timing { passes: :times(2), course: :alternate })
  var scene = Scene.new()
  scene.nest(inner.build(), timing: Timing { passes: :times(2), pass_length: 4s })
  expect each_second(scene.build(), 8) == [0, 2, 4, 2, 0, 2, 4, 2, 0]
}

test "an endless timeline can be nested, but not reversed, and nothing can be placed after it" {
  looping = two_bursts().with_timing(Timing { passes: :forever })
  expect looping.with_timing(Timing { course: :backward }) fails :endless_content

  var scene = Scene.new()
  scene.nest(looping, offset: 1s)
  expect each_second(scene.build(), 7) == [10, 10, 11, 11, 11, 20, 10, 11]
  scene.wait(1s)
  expect scene.build() fails BuildError { entry: 1, reason: :after_endless, .. }
}

test "a timeline that opens with a jump doesn't make it before it starts, and undoes it backward" {
  var pop = Scene.new()
  pop.add(ramp(0, 0).to(5.0, 0s).hold(1s))
  var scene = Scene.new()
  scene.nest(pop.build(), at: :time(1s), timing: Timing { passes: :times(2), course: :alternate })
  scene.wait(1s)
  expect each_second(scene.build(), 4) == [0, 5, 5, 5, 0]
}

test "a timeline that's squeezed to no time and stretched again is held, though it ends at rest" {
  var burst = Scene.new()
  burst.add(ramp(10, 1))
  burst.wait(3s)
  var scene = Scene.new()
  scene.nest(burst.build().with_timing(Timing { pass_length: 0s }), timing: Timing {
    pass_length: 4s,
  })

  scene.add(ramp(30, 1), at: :time(1s))
  scene.wait(2s, at: :after_all)
  expect each_second(scene.build(), 6) == [11, 30, 31, 11, 11, 11, 11]
}

// Nests a timeline at 0s, and then adds a track that holds x at 500 from 1s to 3s.
fn with_rival(inner: Built, timing: Timing) -> Built {
  var scene = Scene.new()
  scene.nest(inner, timing: timing)
  scene.add(Track.new("x", 500.0).hold(2s), at: :time(1s))
  scene.build()
}

test "rounding in a stretch can move a track's start, and so decide a tie" {
  var inner = Scene.new()
  inner.add(Track.new("x", 100.0).hold(2s), at: :time(1s))
  expect x_at(with_rival(inner.build(), Timing {}), [1s, 2s]) == [500.0, 500.0]

  squeezed = inner.build().with_timing(Timing { pass_length: 1s })
  expect x_at(with_rival(squeezed, Timing { pass_length: 3s }), [1s, 2s]) == [500.0, 100.0]
}
