// Where the playhead goes when a player switches animations and follows an entry.

import timeline { Direction, Timing, lerp }
import ./helpers { Playing, Scene, bouncing, heard, jumped, played, ramp, story, three_cues }

test "lengthening a clip that has played keeps the picture, and repeats no cue" {
  var scene = story()
  var player = played(scene.build(), 3s), by_the_clock = played(scene.build(), 3s)
  scene.retime("first", Timing { pass_length: 6s })
  player.switch_following(scene.build(), "first")
  expect player.position() == 7s
  expect player.values(lerp) == Map.of_pairs([("x", 100.0), ("y", 50.0)])
  expect heard(edit player, 9s) == "close>8s"

  by_the_clock.switch_to(scene.build())
  expect by_the_clock.position() == 3s and heard(edit by_the_clock, 9s) == "turn>6s close>8s"
}

test "shortening the clip that's playing keeps the share that has played" {
  var scene = story()
  var player = played(scene.build(), 1.5s)
  scene.retime("first", Timing { pass_length: 1s })
  player.switch_following(scene.build(), "first")
  expect player.position() == 0.75s and player.values(lerp)["x"] == 75.0
  expect heard(edit player, 9s) == "turn>1s close>3s"
}

test "the playhead waits for a clip that's still to come, and goes with one that's moved" {
  var scene = story()
  var player = played(scene.build(), 1s)
  scene.retime("second", Timing { pass_length: 4s })
  player.switch_following(scene.build(), "second")
  expect player.position() == 1s and player.advance(3s, lerp).values["y"] == 50.0

  scene.move("second", :end_of("first"), 1s)
  player.switch_following(scene.build(), "second")
  expect player.position() == 5s and player.values(lerp)["y"] == 50.0
  expect heard(edit player, 9s) == "close>7s"
}

test "a player that's going backward follows an entry" {
  var scene = story()
  var player = jumped(scene.build(), 4s, :backward)
  expect heard(edit player, 1s) == "close<4s"
  scene.retime("first", Timing { pass_length: 6s })
  player.switch_following(scene.build(), "first")
  expect player.position() == 7s and player.direction() is :backward
  expect heard(edit player, 9s) == "turn<6s open<0s"
}

test "in a loop, the playhead keeps its pass" {
  var scene = bouncing(0.5s)
  scene.cue("done")
  var player = played(scene.build(), 1.75s)
  scene.retime("bounce", Timing { passes: :times(4), pass_length: 2s })
  player.switch_following(scene.build(), "bounce")
  expect player.position() == 3.5s and heard(edit player, 9s) == "thud>5s thud>7s done>8s"
}

test "a playhead whose pass is gone goes to the entry's end, with the cue there still to come" {
  var scene = bouncing(0.5s)
  scene.cue("done")
  var player = played(scene.build(), 1.75s)
  scene.retime("bounce", Timing { pass_length: 1s })
  player.switch_following(scene.build(), "bounce")
  expect player.position() == 1s and not player.is_finished()
  expect heard(edit player, 16ms) == "done>1s"
}

test "an endless loop keeps its pass, a trillion passes in" {
  var scene = bouncing(0.5s)
  scene.retime("bounce", Timing { passes: :forever, pass_length: 4ms })
  var player = jumped(scene.build(), 1_000_000_000_000 * 4ms + 3ms)
  scene.retime("bounce", Timing { passes: :forever, pass_length: 8ms })
  player.switch_following(scene.build(), "bounce")
  expect player.position() == 1_000_000_000_000 * 8ms + 6ms
}

test "ending an endless loop early takes the playhead to just before what comes next" {
  var scene = bouncing(0.5s)
  scene.retime("bounce", Timing { passes: :forever })
  var player = played(scene.build(), 9s)
  scene.retime("bounce", Timing { passes: :times(2) })
  scene.cue("done")
  player.switch_following(scene.build(), "bounce")
  expect player.position() == 2s and heard(edit player, 1s) == "done>2s"
}

test "after an entry that has become endless, the playhead keeps its time" {
  var scene = bouncing(0.5s)
  scene.wait(5s, at: :time(0s))
  var player = played(scene.build(), 4s)
  scene.retime("bounce", Timing { passes: :forever })
  player.switch_following(scene.build(), "bounce")
  expect player.position() == 4s and heard(edit player, 1s) == "thud>4.5s"
}

// The timeline "inner" has a loop of 3s, and the scene goes on for 20s at least.
fn nesting(start: Duration, timing: Timing) -> Scene {
  var scene = Scene.new()
  scene.nest(three_cues().with_timing(timing), at: :time(start), name: "inner")
  scene.wait(20s, at: :time(0s))
  scene
}

test "in a nested timeline that never ends, the playhead keeps its distance from the start" {
  (forever, thrice) = (Timing { passes: :forever }, Timing { passes: :times(3) })
  var player = played(nesting(1s, forever).build(), 8s)
  player.switch_following(nesting(3s, forever).build(), "inner")
  expect player.position() == 10s

  // The same goes if it ends in one of the two, as far as that one's end.
  player.switch_following(nesting(2s, thrice).build(), "inner")
  expect player.position() == 9s
  player.switch_following(nesting(1s, forever).build(), "inner")
  expect player.position() == 8s
  player.switch_following(nesting(1s, Timing {}).build(), "inner")
  expect player.position() == 4s
}

test "an entry that took no time is ahead or behind, as a cue there would be" {
  var scene = Scene.new()
  scene.add(ramp(0, 1))
  scene.wait(0s, name: "gap")
  scene.add(ramp(0, 1))
  var landed = played(scene.build(), 1s), landed_back = played(scene.build(), 2s)
  landed_back.reverse()
  _ = landed_back.advance(1s, lerp)

  var players: List<Playing> = [
    landed,
    jumped(scene.build(), 1s),
    jumped(scene.build(), 1s, :backward),
    landed_back,
  ]
  scene.retime("gap", Timing { pass_length: 5s })
  for edit player in players { player.switch_following(scene.build(), "gap") }
  expect players.map(player => player.position()) == [6s, 1s, 6s, 1s]
}

test "a position past either end means that end, and the cues there stay on their side" {
  var scene = story()
  scene.label("mark", at: :time(2s))
  var early = played(scene.build(), 1s), late = played(scene.build(), 3s)
  scene.move("mark", :time(0s))
  early.switch_following(scene.build(), "mark")
  expect early.position() == 0s and heard(edit early, 1s) == "open>0s"

  scene.move("mark", :time(4s))
  late.switch_following(scene.build(), "mark")
  expect late.position() == 4s and late.is_finished()
}

test "following keeps the speed, the pause and the direction" {
  var scene = story()
  var player = played(scene.build(), 3s)
  direction = each(Direction.all)
  player.set_direction(direction)
  player.set_speed(0.25)
  player.pause()
  scene.retime("first", Timing { pass_length: 6s })
  player.switch_following(scene.build(), "first")
  expect player.speed == 0.25 and player.is_paused and player.direction() == direction
}

test "part of a microsecond is dropped only if the playhead moves" {
  var scene = story()
  var still = played(scene.build(), 3s)
  still.set_speed(0.5)
  _ = still.advance(1us, lerp)
  var moved = copy still
  still.switch_following(scene.build(), "first")
  scene.retime("first", Timing { pass_length: 6s })
  moved.switch_following(scene.build(), "first")
  _ = still.advance(1us, lerp)
  _ = moved.advance(1us, lerp)
  expect still.position() == 3s + 1us and moved.position() == 7s
}

test "a name that isn't the timeline's own in both is refused, and the player is left as it was" {
  var scene = story()
  var player = played(scene.build(), 3s)
  scene.retime("first", Timing { pass_length: 6s })
  expect player.switch_following(scene.build(), "third") fails :no_entry("third")
  twice = scene.build().with_timing(Timing { passes: :times(2) })
  expect player.switch_following(twice, "first") fails :no_entry("first")
  scene.label("new")
  expect player.switch_following(scene.build(), "new") fails :no_entry("new")
  expect player.position() == 3s and heard(edit player, 9s) == "close>4s"
}

test "a name inside a nested timeline is refused, but an entry's own name may have a slash" {
  var scene = Scene.new()
  scene.nest(story().build(), name: "story")
  scene.cue("end", name: "story/end")
  var player = played(scene.build(), 1s)
  expect player.switch_following(scene.build(), "story/first") fails :no_entry("story/first")
  player.switch_following(scene.build(), "story/end")
  expect player.position() == 1s
}
