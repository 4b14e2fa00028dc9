// The cues that go with a followed entry stay behind the playhead or ahead of it.

import timeline { Direction, Length, Player, Timing, lerp }
import ./helpers { Scene, bouncing, heard, jumped, played, ramp }

// "verse" has a cue at each of these times, which is also the cue's name.
fn verse(times: [Duration], timing: Timing = Timing {}, length: Length = 3s) -> Scene {
  var inner = Scene.new()
  inner.wait(length)
  for time in times { inner.cue("{time}", at: :time(time)) }
  var scene = Scene.new()
  scene.nest(inner.build(), name: "verse", timing: timing)
  scene
}

const squeezed = Timing { pass_length: 1s }

test "rounding doesn't repeat a cue that was just reported" {
  var player = Player.new(verse([1s]).build())
  expect heard(edit player, 1s) == "1s>1s"
  player.switch_following(verse([1s], squeezed).build(), "verse")
  expect player.position() == 333_334us and heard(edit player, 9s) == ""
}

test "rounding doesn't lose a cue that was about to be reported" {
  var player = played(verse([1s]).build(), 999_999us)
  player.switch_following(verse([1s], squeezed).build(), "verse")
  expect heard(edit player, 9s) == "1s>{333_334us}"
}

test "the playhead isn't nudged for a cue whose content or course has changed" {
  var player = played(verse([1s]).build(), 1s)
  changed = each(
    verse([2s], squeezed),
    verse([1s], squeezed, 2s),
    verse([1s], Timing { ..squeezed, course: :alternate }),
  )
  player.switch_following(changed.build(), "verse")
  expect player.position() == 333_333us
}

test "a cue under a playhead that has just jumped is still due either way" {
  var player = jumped(verse([1s]).build(), 1s, each(Direction.all))
  player.switch_following(verse([1s], squeezed).build(), "verse")
  player.set_direction(each(Direction.all))
  expect player.position() == 333_334us and player.advance(9s, lerp).cues.size == 1
}

test "if two cues under a playhead that has just jumped come apart, both are due as it plays on" {
  times = [1s + 1us, 1s + 2us]
  direction = each(Direction.all)
  var player = jumped(verse(times, squeezed).build(), 333_334us, direction)
  player.switch_following(verse(times).build(), "verse")
  expect player.position() == if direction is :forward { times[0] } else { times[1] }
  expect player.advance(9s, lerp).cues.size == 2
}

test "an unreported cue still comes when it's squeezed onto a reported one" {
  times = [1s, 1s + 1us]
  var player = played(verse(times).build(), 1s)
  player.switch_following(verse(times, squeezed).build(), "verse")
  player.set_direction(each(Direction.all))
  expect player.position() == 333_334us and player.advance(9s, lerp).cues.size == 2
}

test "adding passes doesn't lose the last cue, if it's still due under the playhead" {
  var scene = bouncing(1s)
  var player = jumped(scene.build(), 3s)
  scene.retime("bounce", Timing { passes: :times(4) })
  player.switch_following(scene.build(), "bounce")
  expect heard(edit player, 9s) == "thud>3s thud>4s"
}

test "a loop that's over doesn't repeat its cues when it's slowed and made endless" {
  var scene = bouncing(0.5s)
  scene.wait(5s, at: :time(0s))
  var player = played(scene.build(), 4s)
  scene.retime("bounce", Timing { passes: :forever, pass_length: 2s })
  player.switch_following(scene.build(), "bounce")
  expect player.position() == 5s and heard(edit player, 2s) == "thud>7s"
}

test "the cue after an entry still comes when the playhead lands on it and on a reported one" {
  var scene = bouncing(1s)
  scene.cue("done")
  var player = played(scene.build(), 1.75s)
  scene.retime("bounce", Timing {})

  // With one more entry, the two timelines can only be compared by their times.
  if each(false, true) { scene.label("new") }
  player.switch_following(scene.build(), "bounce")
  expect heard(edit player, 9s) == "thud>1s done>1s"
}

test "cues at fixed times aren't taken for one that has moved with the entry's end" {
  var scene = bouncing(1s)
  if each(false, true) {
    for second in 1..=3 { scene.cue("beat", at: :time(second * 1s)) }
  } else {
    scene.nest(bouncing(1s).build(), at: :time(0s))
  }

  var player = played(scene.build(), 1.75s)
  scene.retime("bounce", Timing {})
  player.switch_following(scene.build(), "bounce")
  expect player.position() == 1s and heard(edit player, 1us) == ""
}

test "a reported cue at an entry's start isn't repeated when the entry is squeezed to nothing" {
  var scene = Scene.new()
  scene.cue("open")
  scene.add(ramp(0, 2), name: "rise")
  var player = played(scene.build(), 1s)
  scene.retime("rise", Timing { pass_length: 0s })
  player.switch_following(scene.build(), "rise")
  expect player.is_finished() and heard(edit player, 1s) == ""
}

test "a retimed clip's last cue isn't repeated when the entry after it is squeezed to nothing" {
  var scene = bouncing(1s)
  scene.add(ramp(0, 2), name: "rise")
  var player = played(scene.build(), 4s)
  scene.retime("bounce", Timing { passes: :times(2) })
  scene.retime("rise", Timing { pass_length: 0s })
  player.switch_following(scene.build(), "rise")
  expect player.position() == 2s and heard(edit player, 1s) == ""
}

test "a cue that leads up to an entry isn't repeated when that's moved later and made endless" {
  var scene = bouncing(0.5s)
  scene.move("bounce", :time(1s))
  scene.add(ramp(0, 1), at: :time(1s), name: "rise")
  scene.cue("ready", at: :start_of("rise"), offset: -0.75s)
  scene.cue("fixed", at: :time(0.25s + each(1us, 0.5s)))
  var player = played(scene.build(), 3s)
  scene.move("rise", :time(9s))
  scene.retime("rise", Timing { passes: :forever })
  if each(false, true) { scene.label("new", at: :time(0s)) }
  player.switch_following(scene.build(), "rise")
  expect player.position() == 8.25s and heard(edit player, 9s) == ""
}

// "fade" takes 4s, and the cue "dim" is placed 1.5s after its start.
fn fade_with_cue() -> Scene {
  var scene = Scene.new()
  scene.add(ramp(0, 4), name: "fade")
  scene.cue("dim", at: :start_of("fade"), offset: 1.5s)
  scene
}

test "a cue that's placed part of the way through an entry is lost, unless it's nested with it" {
  var beside = fade_with_cue(), nested = Scene.new()
  nested.nest(fade_with_cue().build(), name: "fade")
  var losing = played(beside.build(), 1s), keeping = played(nested.build(), 1s)

  beside.retime("fade", Timing { pass_length: 8s })
  losing.switch_following(beside.build(), "fade")
  expect losing.position() == 2s and heard(edit losing, 9s) == ""

  nested.retime("fade", Timing { pass_length: 8s })
  keeping.switch_following(nested.build(), "fade")
  expect keeping.position() == 2s and heard(edit keeping, 9s) == "dim>3s"
}
