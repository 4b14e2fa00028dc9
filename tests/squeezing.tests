// A squeezed track runs at the instant that it's squeezed onto.

import timeline { Length, Player, Timing, Track, lerp }
import ./helpers { Built, Scene, x_at }

const skipped = Timing { pass_length: 0s }

fn slide(property: Str, from: F64, to: F64, length: Length) -> Track<Text, F64> {
  Track<Text, F64>.new(property, from).to(to, length)
}

fn picture(x: F64, opacity: F64) -> Map<Text, F64> {
  Map.of_pairs([("x", x), ("opacity", opacity)])
}

fn outro() -> Built {
  var scene = Scene.new()
  scene.add(slide("x", 100.0, 500.0, 1s))
  scene.add(slide("opacity", 1.0, 0.0, 1s))
  scene.build()
}

test "a skipped outro leaves all of the picture that it ends on" {
  var scene = Scene.new()
  scene.add(slide("x", 0.0, 100.0, 1s), name: "intro")
  scene.nest(outro(), name: "outro")
  scene.retime("outro", skipped)
  expect scene.build().values_at(0.5s, lerp) == picture(50.0, 1.0)

  var player = Player.new(scene.build())
  expect player.advance(9s, lerp).values == picture(500.0, 0.0)
  expect player.is_finished() and player.position() == 1s

  scene.retime("intro", skipped)
  expect scene.build().length() == 0s
  expect scene.build().values_at(0s, lerp) == picture(500.0, 0.0)
}

test "over a running track, a skipped outro shows for an instant, as one keyframe would" {
  var scene = Scene.new()
  scene.add(slide("x", 0.0, 100.0, 4s))
  var plain = copy scene
  scene.nest(outro(), at: :time(1s), timing: skipped)
  plain.add(Track.new("x", 500.0), at: :time(1s))
  expect x_at(scene.build(), [1s, 2s]) == [500.0, 50.0]

  around = [1s - 1us, 1s, 1s + 1us]
  expect x_at(scene.build(), around) == x_at(plain.build(), around)
}

test "an outro that's skipped backward shows what it begins with" {
  var scene = Scene.new()
  scene.add(slide("opacity", 0.0, 0.5, 1s))
  scene.nest(outro(), timing: Timing { ..skipped, course: :backward })
  expect scene.build().values_at(1s, lerp) == picture(100.0, 1.0)
}
