// Open keyframes, which stand for the value that's beneath their track.

import timeline { Player, Timeline, Timing, Track, lerp }
import ./helpers { Built, Scene, slide, written, x_at }

fn plus(value: F64, amount: F64) -> F64 { value + amount }

fn open(first: F64) -> Track<Text, F64> { Track<Text, F64>.open("x", first) }

test "a track takes over and hands back without a jump, however I get there" {
  var scene = Scene.new()
  scene.add(slide(0.0, 300.0, 3s))
  scene.add(open(0.0).to(0.0, 0.5s).to_open(0.5s), at: :time(1s))
  animation = scene.build()
  positions: List<Duration> = [1s, 1.25s, 1.5s, 1.75s, 2s, 2.5s]
  expected: List<F64> = [100.0, 62.5, 0.0, 87.5, 200.0, 250.0]

  var player = Player.new(animation)
  expect positions.map(at => player.advance(at - player.position(), lerp).values["x"]) == expected
  player.seek(3s)
  expect positions.reversed().map(at => player.scrub(at, lerp).values["x"]) == expected.reversed()
  for index, position in positions {
    player.seek(position)
    expect player.values(lerp)["x"] == expected[index]
    expect animation.value_at("x", position, lerp) == expected[index]
  }

  expect x_at(animation.with_timing(Timing { course: :backward }), [1.25s]) == [87.5]
}

test "a track that starts open starts from wherever it's moved to" {
  var scene = Scene.new()
  scene.add(slide(0.0, 100.0, 1s))
  scene.add(open(7.0).to(300.0, 2s), name: "go")
  expect x_at(scene.build(), [2s]) == [200.0]
  scene.move("go", :time(0.5s))
  expect x_at(scene.build(), [0.75s, 1.5s]) == [103.125, 200.0]
}

test "with nothing beneath, the written value of the first track to start stands in" {
  var scene = Scene.new()
  scene.add(slide(50.0, 60.0, 1s), at: :time(5s))
  scene.add(open(7.0).to(300.0, 2s), at: :time(1s), name: "go")
  expect x_at(scene.build(), [0s, 2s]) == [7.0, 153.5]
}

test "a shake that repeats follows what's beneath, through its hold" {
  var scene = Scene.new()
  scene.add(slide(0.0, 400.0, 4s))
  shake = open(0.0).to_open(0.25s, adjust: plus(_, 10.0)).hold(0.5s).to_open(0.25s)
  scene.add(shake, at: :time(1s), timing: Timing { passes: :times(2) })
  expect x_at(scene.build(), [1.25s, 1.5s, 2s, 2.125s, 3.5s]) == [135.0, 160.0, 200.0, 217.5, 350.0]
}

fn step() -> Track<Text, F64> { open(0.0).to_open(1s, adjust: plus(_, 50.0)) }

test "steps in a row build on one another, but passes don't" {
  var row = Scene.new(), looped = Scene.new()
  for _ in 0..3 { row.add(step()) }
  looped.add(step(), timing: Timing { passes: :times(3) })
  expect x_at(row.build(), [2.5s, 3s]) == [125.0, 150.0]
  expect x_at(looped.build(), [2.5s, 3s]) == [25.0, 50.0]
}

test "a skipped outro's steps still build on one another, and its cues come in order" {
  var outro = Scene.new()
  outro.cue("a")
  outro.add(step())
  outro.cue("b")
  outro.add(step())
  outro.wait(1s)
  outro.cue("c")
  var scene = Scene.new()
  scene.add(slide(0.0, 100.0, 1s))
  scene.nest(outro.build(), timing: Timing { pass_length: 0s })

  var player = Player.new(scene.build())
  frame = player.advance(9s, lerp)
  expect player.is_finished() and player.position() == 1s
  expect frame.values["x"] == 200.0 and written(frame.cues) == "a>1s b>1s c>1s"
}

test "a step that has stopped goes beneath the track that it was laid over" {
  var scene = Scene.new()
  scene.add(open(0.0).to_open(4s, adjust: plus(_, 10.0)))
  scene.add(step(), at: :time(1s))
  expect x_at(scene.build(), [2s, 3s, 4s]) == [55.0, 57.5, 60.0]
}

fn twice(size: F64) -> F64 { 2.0 * size }

test "one pulse works alone, and wherever it's nested" {
  var pulse = Scene.new()
  pulse.add(Track.open("size", 1.0).to_open(1s, adjust: twice).to_open(1s))
  expect pulse.build().value_at("size", 1s, lerp) == 2.0

  var scene = Scene.new()
  scene.add(Track.new("size", 10.0).to(50.0, 4s))
  scene.nest(pulse.build(), at: :time(1s))
  scene.nest(pulse.build(), at: :time(5s))
  animation = scene.build()
  expect [2s, 3s, 6s, 7s].map(at => animation.values_at(at, lerp)["size"])
    == [60.0, 40.0, 100.0, 50.0]
}

test "a nested timeline carries on from its own fixed value, though an outside track has shown" {
  var inner = Scene.new()
  inner.add(slide(0.0, 100.0, 1s))
  inner.add(open(0.0).to(200.0, 1s), at: :time(3s))

  var scene = Scene.new()
  scene.add(Track.new("x", 500.0))
  scene.nest(inner.build(), at: :time(1s), name: "inner")
  scene.add(slide(900.0, 700.0, 1s), at: :time(2.5s))
  expect x_at(scene.build(), [3.75s, 4.5s]) == [700.0, 150.0]
  scene.retime("inner", Timing { course: :backward })
  expect x_at(scene.build(), [1.5s]) == [150.0]
}

test "reversing a track doesn't reverse what's beneath it" {
  var scene = Scene.new()
  scene.add(slide(0.0, 400.0, 4s))
  scene.add(open(0.0).to(0.0, 1s), at: :time(1s), timing: Timing { course: :backward })
  expect x_at(scene.build(), [1s, 1.5s, 2s]) == [0.0, 75.0, 200.0]
}

test "a later track isn't beneath an earlier one, when both are reversed or repeated" {
  var scene = Scene.new()
  scene.add(open(0.0).to(100.0, 1s))
  scene.add(slide(500.0, 600.0, 1s))
  animation = scene.build()
  expect x_at(animation.with_timing(Timing { course: :backward }), [1.5s, 2s]) == [50.0, 0.0]
  expect x_at(animation.with_timing(Timing { passes: :times(2) }), [2.5s]) == [50.0]
}

test "on a tie, the track that was added first supplies the first value, without its function" {
  var scene = Scene.new()
  scene.add(Track.open("x", 7.0, plus(_, 100.0)).hold(1s), at: :time(1s))
  scene.add(Track.open("x", 9.0, twice).hold(1s), at: :time(1s))
  expect x_at(scene.build(), [0s, 1s]) == [214.0, 214.0]
}

// Its second track starts with the first, and is open.
fn tied(start: Duration) -> Built {
  var inner = Scene.new()
  inner.add(slide(10.0, 20.0, 1s), at: :time(start))
  inner.add(open(0.0).to_open(1s, adjust: plus(_, 5.0)), at: :with_previous)
  inner.build()
}

test "a reversed timeline whose first tracks tie doesn't jump as it ends" {
  var scene = Scene.new()
  scene.add(Track.new("x", 500.0))
  scene.nest(tied(0s), at: :time(1s), timing: Timing { course: :backward })
  scene.wait(1s)
  expect x_at(scene.build(), [1.5s, 2s, 2.5s]) == [17.5, 10.0, 10.0]
}

test "tracks that tie are stacked in a loop's rest, once the loop has started" {
  var scene = Scene.new()
  scene.add(Track.new("x", 500.0))
  scene.nest(tied(1s), timing: Timing { passes: :times(2) })
  expect x_at(scene.build(), [0.5s, 1s, 2.5s, 3s]) == [500.0, 10.0, 10.0, 10.0]
}

test "before they start, tracks that tie are on their first keyframes, and later ones don't count" {
  var scene = Scene.new()
  scene.add(Track.new("x", 1.0).to(2.0, 0s).hold(1s), at: :time(1s))
  scene.add(Track.open("x", 0.0, plus(_, 100.0)).hold(1s), at: :time(1s), offset: 1us)
  scene.add(Track.open("x", 0.0, twice).hold(1s), at: :time(1s))
  expect x_at(scene.build(), [0s, 1s]) == [2.0, 4.0]
}

test "a nested timeline's first track is the first by its own time, whichever way it runs" {
  var inner = Scene.new()
  inner.add(open(7.0).hold(1s))
  inner.add(open(9.0).hold(1s))
  var scene = Scene.new()
  scene.nest(inner.build(), at: :time(1s), timing: Timing { course: each(:forward, :backward) })
  expect x_at(scene.build(), [0s, 1.5s, 2.5s]) == [7.0, 7.0, 7.0]
}

test "a reversed timeline waits at its own end, and follows what's beneath once it's over" {
  var steps = Scene.new()
  steps.add(step())
  steps.add(step())
  var scene = Scene.new()
  scene.add(slide(10.0, 20.0, 1s), at: :time(1s))
  scene.nest(steps.build(), at: :time(1s), timing: Timing { course: :backward })
  scene.wait(2s, at: :after_all)
  expect x_at(scene.build(), [0s, 2.5s, 3s, 4s]) == [110.0, 45.0, 20.0, 20.0]
}

test "a player that follows a retimed entry, or switches, sees what's beneath it now" {
  var scene = Scene.new()
  scene.add(slide(0.0, 400.0, 4s))
  scene.add(step(), at: :time(1s), name: "step")
  var player = Player.new(scene.build())
  expect player.advance(1.5s, lerp).values["x"] == 175.0

  scene.retime("step", Timing { pass_length: 2s })
  player.switch_following(scene.build(), "step")
  expect player.position() == 2s and player.values(lerp)["x"] == 225.0
  scene.move("step", :time(0s))
  player.switch_to(scene.build())
  expect player.values(lerp)["x"] == 250.0
}

fn refuse(_from: Text?, _to: Text?, _progress: F64) -> Text? { panic("nothing is interpolated") }

fn or_blank(words: Text?) -> Text? { words else "blank" }

test "values needn't be numbers, and a track that's hidden under a fixed one isn't read" {
  var scene = Timeline<Text, Text?, Text>.new()
  scene.add(Track<Text, Text?>.new("caption", "a").to("b", 9s))
  scene.add(Track<Text, Text?>.new("caption", none).hold(8s), at: :time(1s))
  scene.add(Track<Text, Text?>.open("caption", "unused").hold(7s), at: :time(2s))
  scene.add(Track<Text, Text?>.open("caption", "unused", or_blank).hold(6s), at: :time(3s))
  animation = scene.build()
  expect [1.5s, 2.5s].all(at => animation.values_at(at, refuse)["caption"] is none)
  expect animation.values_at(3.5s, refuse)["caption"] == "blank"
}
