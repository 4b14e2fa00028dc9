import timeline { BuildError, Course, Timing, Track, lerp }
import ./helpers { Scene, each_second, ramp }

test "an empty timeline takes no time and shows nothing" {
  animation = Scene.new().build()
  expect animation.length() == 0s and animation.values_at(1s, lerp).is_empty()
  expect animation.value_at("x", 0s, lerp) is none
}

test "every property has a value at every position" {
  var scene = Scene.new()
  scene.add(ramp(10, 2))
  scene.add(Track.new("y", 5.0).to(7.0, 1s))
  animation = scene.build()
  expect animation.length() == 3s
  expect animation.values_at(-1s, lerp) == Map.of_pairs([("x", 10.0), ("y", 5.0)])
  expect animation.values_at(2.5s, lerp) == Map.of_pairs([("x", 12.0), ("y", 6.0)])
  expect animation.values_at(1h, lerp) == Map.of_pairs([("x", 12.0), ("y", 7.0)])
}

test "the later start wins an overlap, though it was added first" {
  var scene = Scene.new()
  scene.add(ramp(20, 3), at: :time(2s))
  scene.add(ramp(10, 4), at: :time(0s))
  expect each_second(scene.build(), 5) == [10, 11, 20, 21, 22, 23]
}

test "a long track takes its property back, and its last value is the one that stays" {
  var scene = Scene.new()
  scene.add(ramp(10, 5), name: "long")
  scene.add(ramp(20, 1), at: :with_previous, offset: 2s)
  scene.wait(2s, at: :end_of("long"))
  expect each_second(scene.build(), 7) == [10, 11, 20, 21, 14, 15, 15, 15]
}

test "a loop doesn't take its property from a later track when it comes around" {
  var scene = Scene.new()
  scene.add(ramp(10, 2), timing: Timing { passes: :forever })
  scene.add(ramp(20, 3), at: :time(1s))
  animation = scene.build()
  expect each_second(animation, 7) == [10, 20, 21, 22, 23, 11, 10, 11]
  expect animation.length() is none
}

test "timing that has no meaning is blamed on its entry" {
  var scene = Scene.new()
  scene.wait(1s)
  scene.add(ramp(0, 0), name: "blink", timing: Timing { passes: :forever })
  expect scene.build() fails BuildError { entry: 1, name: some("blink"), reason: :empty_loop }
}

test "a track that's longer than a Duration can hold is refused" {
  var scene = Scene.new()
  scene.add(ramp(0, 0).hold(1_000_000_000_000 * 1s).hold(1_000_000_000_000 * 1s))
  expect scene.build() fails BuildError { reason: :too_long, .. }
}

test "a track that opens with a jump doesn't make it before it starts" {
  var scene = Scene.new()
  scene.add(Track.new("x", 0.0).to(1.0, 0s), at: :time(2s))
  expect each_second(scene.build(), 3) == [0, 0, 1, 1]
}

test "a track with one keyframe runs for all of the time that it's stretched to" {
  var scene = Scene.new()
  course = each(Course.all)
  scene.add(Track.new("x", 7.0), timing: Timing { pass_length: 4s, course })
  scene.add(ramp(20, 1), at: :time(1s))
  scene.wait(2s, at: :after_all)
  expect each_second(scene.build(), 6) == [7, 20, 21, 7, 7, 7, 7]
}
