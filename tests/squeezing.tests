// A squeezed track runs at the instant that it's squeezed onto.

import timeline { Length, Player, Timing, Track, lerp }
import ./helpers { Built, Scene, x_at }

const skipped = Timing { pass_length: 0s }

fn slide(property: Str, from: F64, to: F64, length: Length) -> Track<Text, F64> {
  Track<Text, F64>.new(property, from).to(to, length)
}

fn picture(x: F64, opacity: F64) -> Map<Text, F64> {
  Map.of_pairs([("x", x), ("opacity", opacity)])
}

fn outro() -> Built {
  var scene = Scene.new()
  scene.add(slide("x", 100.0, 500.0, 1s))
  scene.add(slide("opacity", 1.0, 0.0, 1s))
  scene.build()
}

test "a skipped outro leaves all of the picture that it ends on" {
  var scene = Scene.new()
  scene.add(slide("x", 0.0, 100.0, 1s), name: "intro")
  scene.nest(outro(), name: "outro")
  scene.retime("outro", skipped)
  expect scene.build().values_at(0.5s, lerp) == picture(50.0, 1.0)

  var player = Player.new(scene.build())
  expect player.advance(9s, lerp).values == picture(500.0, 0.0)
  expect player.is_finished() and player.position() == 1s

  scene.retime("intro", skipped)
  expect scene.build().length() == 0s
  expect scene.build().values_at(0s, lerp) == picture(500.0, 0.0)
}

test "over a running track, a skipped outro shows for an instant, as one keyframe would" {
  var scene = Scene.new()
  scene.add(slide("x", 0.0, 100.0, 4s))
  var plain = copy scene
  scene.nest(outro(), at: :time(1s), timing: skipped)
  plain.add(Track.new("x", 500.0), at: :time(1s))
  expect x_at(scene.build(), [1s, 2s]) == [500.0, 50.0]

  around = [1s - 1us, 1s, 1s + 1us]
  expect x_at(scene.build(), around) == x_at(plain.build(), around)
}

test "an outro that's skipped backward shows what it begins with" {
  var scene = Scene.new()
  scene.add(slide("opacity", 0.0, 0.5, 1s))
  scene.nest(outro(), timing: Timing { ..skipped, course: :backward })
  expect scene.build().values_at(1s, lerp) == picture(100.0, 1.0)
}

// Its second clip is a bar of three beats, which is reversed and squeezed, and ties with the first.
fn with_bar(beat: Length, start: Duration) -> Built {
  var bar = Scene.new()
  bar.wait(1s)
  bar.add(slide("x", 100.0, 200.0, beat), at: :time(0s), timing: Timing { passes: :times(3) })

  var inner = Scene.new()
  inner.add(slide("x", 10.0, 20.0, 1s), at: :time(start))
  timing = Timing { course: :backward, pass_length: 0.5s }
  inner.nest(bar.build(), at: :with_previous, timing: timing)
  inner.build()
}

test "a reversed timeline doesn't jump as it ends on a squeezed track's first instant" {
  (beat, x) = each((333_333us, 200.0), (333ms, 10.0))
  var scene = Scene.new()
  scene.nest(with_bar(beat, 0s), timing: Timing { course: :backward })
  scene.wait(1s)
  expect x_at(scene.build(), [1s, 1.000001s, 1.5s]) == [x, x, x]
}

test "nor does it jump going forward, as that track starts" {
  animation = with_bar(333_333us, 1s)
  expect x_at(animation, [0s, 1s]) == [200.0, 200.0]
  expect x_at(animation, [1.000001s])[0].to_fixed(4) == "199.9997"
}
