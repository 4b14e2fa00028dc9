import timeline { Player, Timing, lerp }
import ./helpers { Scene, heard, jumped, played, story, written }

fn cues(scene: Scene) -> Text { written(scene.build().cues_between(0s, 1h)) }

test "what's placed by an entry follows when it's moved or retimed" {
  var scene = story()
  scene.retime("first", Timing { pass_length: 5s })
  expect cues(scene) == "open>0s turn>5s close>7s"
  scene.move("second", :start_of("first"), 1s)
  expect cues(scene) == "open>0s close>3s turn>5s"
}

test "an edit that can't be made changes nothing" {
  var scene = story()
  expect scene.move("third", :time(1s)) fails :no_entry("third")
  expect scene.retime("turn", Timing { passes: :times(2) }) fails :not_a_clip("turn")
  expect cues(scene) == cues(story())
}

test "a player carries on through a retiming, without repeating the cue that it's on" {
  var scene = story()
  var player = Player.new(scene.build())
  expect heard(edit player, 2s) == "open>0s turn>2s"

  scene.retime("second", Timing { pass_length: 4s })
  player.switch_to(scene.build())
  frame = player.advance(2s, lerp)
  expect frame.cues.is_empty() and frame.values == Map.of_pairs([("x", 100.0), ("y", 50.0)])
  expect heard(edit player, 2s) == "close>6s"
}

test "a player that's past the end of a shorter animation is finished, and can play back" {
  var scene = story()
  var player = played(scene.build(), 4s)
  scene.retime("second", Timing { pass_length: 1s })
  player.switch_to(scene.build())
  expect player.position() == 3s and player.is_finished()
  expect heard(edit player, 1s) == ""

  player.reverse()
  expect heard(edit player, 1s) == "close<3s turn<2s"
}

test "a cue at the new end is still due under a playhead that has just jumped there" {
  var scene = story()
  var player = jumped(scene.build(), 3s)
  scene.retime("second", Timing { pass_length: 1s })
  player.switch_to(scene.build())
  expect not player.is_finished() and heard(edit player, 1s) == "close>3s"
}
