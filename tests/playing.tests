import timeline { Multiple, Player, Timing, lerp }
import ./helpers { Scene, heard, played, three_cues, written }

test "one frame that spans several loops reports every cue of every pass" {
  var player = Player.new(three_cues().with_timing(Timing { passes: :forever }))
  frame = player.advance(7.5s, lerp)
  expect written(frame.cues) == "a>0s b>1s c>3s a>3s b>4s c>6s a>6s b>7s"
  expect frame.values["x"] == 1.5 and not player.is_finished()
}

test "playback stops at each end, and can be turned around" {
  var player = Player.new(three_cues())
  expect heard(edit player, 9s) == "a>0s b>1s c>3s"
  expect player.is_finished() and heard(edit player, 1s) == ""

  player.reverse()
  expect not player.is_finished()
  expect heard(edit player, 9s) == "c<3s b<1s a<0s"
  expect player.is_finished() and player.position() == 0s
}

test "an animation that takes no time isn't finished until its cue is reported" {
  var scene = Scene.new()
  scene.cue("only")
  var player = Player.new(scene.build())
  expect not player.is_finished()
  expect heard(edit player, 0s) == "only>0s" and player.is_finished()
}

test "a backward player at the start isn't finished until the cue there is reported" {
  var player = Player.new(three_cues())
  player.reverse()
  player.seek(0s)
  expect not player.is_finished()
  expect heard(edit player, 0s) == "a<0s" and player.is_finished()
}

test "a seek is silent, but keeps the cue that it lands on" {
  var player = Player.new(three_cues())
  player.seek(1s)
  expect player.values(lerp)["x"] == 1.0
  expect heard(edit player, 1s) == "b>1s"
}

test "a paused player can be scrubbed, and holding the playhead still repeats nothing" {
  var player = Player.new(three_cues())
  player.pause()
  expect heard(edit player, 1s) == "" and player.position() == 0s
  expect written(player.scrub(1s, lerp).cues) == "a>0s b>1s"
  held = player.scrub(1s, lerp)
  expect held.cues.is_empty() and held.values["x"] == 1.0
  expect written(player.scrub(-5s, lerp).cues) == "b<1s a<0s"
  expect player.scrub(-6s, lerp).cues.is_empty() and player.direction() == :forward
}

test "a change of speed takes effect from where the playhead is" {
  var player = played(three_cues(), 1s)
  player.set_speed(0.25)
  expect player.advance(2s, lerp).values["x"] == 1.5
}

test "a speed can be taken from a slider's float" {
  var player = Player.new(three_cues())
  player.set_speed(Multiple.from_float(0.1 + 0.2, :half_even) else panic("it's finite"))
  expect player.advance(10s, lerp).values["x"] == 3.0 and player.speed == 0.3
}

test "players that are put at one position stay in step, however each got there" {
  var used = Player.new(three_cues()), fresh = Player.new(three_cues())
  used.set_speed(0.5)
  fresh.set_speed(0.5)
  _ = used.advance(1us, lerp)
  if each(true, false) { used.seek(1s) } else { _ = used.scrub(1s, lerp) }
  fresh.seek(1s)
  expect used.advance(1us, lerp).values == fresh.advance(1us, lerp).values
}

test "time spent waiting at the end isn't played when the animation grows" {
  var player = Player.new(three_cues())
  player.set_speed(0.5)
  _ = player.advance(6s + each(0us, 1us), lerp)
  player.switch_to(three_cues().with_timing(Timing { passes: :times(2) }))
  _ = player.advance(1us, lerp)
  expect player.position() == 3s
}
