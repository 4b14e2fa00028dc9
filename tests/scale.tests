import timeline { BuildError, Player, Timing, Track, lerp }
import ./helpers { Scene, three_cues }

test "ten thousand overlapping tracks play through, with each cue reported in turn" {
  var scene = Scene.new()
  for n in 0..10_000 {
    scene.add(Track.new("part {n % 100}", 0.0).to(F64(n), 200s), at: :time(n * 1s))
    scene.cue("{n}")
  }

  var player = Player.new(scene.build()), heard = List<Text>()
  while not player.is_finished() {
    heard += player.advance(333s, lerp).cues.map(crossing => crossing.cue)
  }

  expect heard == List.filled_by(10_000, n => "{n}")
  expect player.values(lerp)["part 42"] == 9942.0
}

test "an hour of short frames at an awkward speed equals one frame of an hour" {
  looping = three_cues()
    .with_timing(Timing { passes: :forever, course: :alternate, pass_length: 700_001us })
  var smooth = Player.new(looping), jerky = Player.new(looping)
  smooth.set_speed(0.333333)
  jerky.set_speed(0.333333)

  frame = jerky.advance(216_000 * 16_667us, lerp)
  expect List.filled_by(216_000, _ => smooth.advance(16_667us, lerp).cues).flat_map(cues => cues)
    == frame.cues
  expect smooth.position() == jerky.position() and smooth.values(lerp) == frame.values
  expect smooth.position() == 1_200_022_799us and frame.cues.size == 3 * 1714 + 1
}

test "a hundred thousand waits, each placed by the next to be added, aren't taken for a circle" {
  var scene = Scene.new()
  for n in 0..99_999 { scene.wait(1ms, at: :end_of("{n + 1}"), name: "{n}") }
  scene.wait(1ms, at: :time(0s), name: "99999")
  animation = scene.build()
  expect animation.length() == 100s and animation.mark("0")?.start == 99.999s
}

// Each starts with the one before, and repeats until the end of the next.
fn chain_of_loops(count: Int) -> Scene {
  var scene = Scene.new()
  for n in 0..count {
    timing = Timing { passes: :until(:end_of("{n + 1}")) }
    scene.add(Track.new("x", 0.0).hold(2us), :with_previous, 1us, "{n}", timing)
  }

  scene
}

test "a hundred thousand clips can each repeat until the next one's end, unless that's a circle" {
  var open = chain_of_loops(100_000), closed = copy open
  open.label("100000", at: :time(1s))
  expect open.build().mark("0")?.end == 1.099999s
  closed.label("100000", at: :end_of("0"))
  expect closed.build() fails BuildError { entry: 99_999, reason: :until_circular, .. }
}
