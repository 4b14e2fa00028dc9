import timeline { Player, Timing, lerp }
import ./helpers { Scene, ramp, written }

fn story() -> Scene {
  var scene = Scene.new()
  scene.cue("open")
  scene.add(ramp(10, 2), name: "first")
  scene.cue("turn", name: "turn")
  scene.add(ramp(20, 2), name: "second")
  scene.cue("close")
  scene
}

fn cues(scene: Scene) -> Text { written(scene.build().cues_between(0s, 1h)) }

test "what's placed by an entry follows when it's moved or retimed" {
  var scene = story()
  scene.retime("first", Timing { pass_length: 5s })
  expect cues(scene) == "open>0s turn>5s close>7s"
  scene.move("second", :start_of("first"), 1s)
  expect cues(scene) == "open>0s close>3s turn>5s"
}

test "an edit that can't be made changes nothing" {
  var scene = story()
  expect scene.move("third", :time(1s)) fails :no_entry("third")
  expect scene.retime("turn", Timing { passes: :times(2) }) fails :not_a_clip("turn")
  expect cues(scene) == cues(story())
}

test "a player carries on through a retiming, without repeating the cue that it's on" {
  var scene = story()
  var player = Player.new(scene.build())
  expect written(player.advance(2s, lerp).cues) == "open>0s turn>2s"

  scene.retime("second", Timing { pass_length: 4s })
  player.switch_to(scene.build())
  frame = player.advance(2s, lerp)
  expect frame.cues.is_empty() and frame.values["x"] == 21.0
  expect written(player.advance(2s, lerp).cues) == "close>6s"
}

test "a player that's past the end of a shorter animation is finished, and can play back" {
  var scene = story()
  var player = Player.new(scene.build())
  _ = player.advance(4s, lerp)
  scene.retime("second", Timing { pass_length: 1s })
  player.switch_to(scene.build())
  expect player.position() == 3s and player.is_finished()
  expect player.advance(1s, lerp).cues.is_empty()

  player.reverse()
  expect written(player.advance(1s, lerp).cues) == "close<3s turn<2s"
}

test "a cue at the new end is still due under a playhead that has just jumped there" {
  var scene = story()
  var player = Player.new(scene.build())
  player.seek(3s)
  scene.retime("second", Timing { pass_length: 1s })
  player.switch_to(scene.build())
  expect not player.is_finished() and written(player.advance(1s, lerp).cues) == "close>3s"
}
