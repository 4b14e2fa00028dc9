// Clips that repeat until a named moment.

import timeline { BuildError, Edge, Place, Player, Timing, Track, lerp }
import ./helpers { Scene, heard }

fn spin() -> Track<Text, F64> { Track<Text, F64>.new("spin", 0.0).to(360.0, 1s) }

fn until(take edge: Edge) -> Timing { Timing { passes: :until(edge) } }

fn span_of(scene: Scene, name: Str) -> (Duration, Duration?) {
  mark = scene.build().mark(name) else panic("an entry has that name")
  (mark.start, mark.end)
}

// The story takes 2.5s, and the label "done" follows it.
fn story_with_spinner() -> Scene {
  var scene = Scene.new()
  scene.add(Track.new("x", 0.0).to(100.0, 2.5s), name: "story")
  scene.label("done")
  scene.add(spin(), at: :time(0s), name: "spinner", timing: until(:start_of("done")))
  scene
}

test "a spinner runs until the story is over, and finishes its pass" {
  var scene = story_with_spinner(), player = Player.new(scene.build())
  expect player.animation.length() == 3s
  expect player.advance(2.25s, lerp).values["spin"] == 90.0
  expect player.advance(0.5s, lerp).values["spin"] == 270.0 and not player.is_finished()
  expect player.advance(0.25s, lerp).values["spin"] == 360.0 and player.is_finished()

  scene.wait(1s, name: "next")
  expect span_of(scene, "next") == (3s, 4s)
}

test "the passes of a clip that repeats until a moment are counted afresh at each build" {
  var scene = story_with_spinner()
  expect span_of(scene, "spinner") == (0s, 3s)
  scene.retime("story", Timing { pass_length: 4s })
  expect span_of(scene, "spinner") == (0s, 4s)
  scene.retime("story", Timing { pass_length: 4.000001s })
  expect span_of(scene, "spinner") == (0s, 5s)
  scene.move("spinner", :time(6s))
  expect span_of(scene, "spinner") == (6s, 7s)
}

test "a stretched timeline alternates until the end of an entry that's added later" {
  var bounce = Scene.new()
  bounce.wait(1s)
  bounce.cue("thud", at: :time(0.25s))
  var scene = Scene.new()
  timing = Timing { passes: :until(:end_of("talk")), course: :alternate, pass_length: 2s }
  scene.nest(bounce.build(), at: :time(1s), timing: timing)
  scene.wait(6s, at: :time(0s), name: "talk")

  animation = scene.build()
  var player = Player.new(animation)
  var reversed = Player.new(animation.with_timing(Timing { course: :backward }))
  expect animation.length() == 7s
  expect heard(edit player, 10s) == "thud>1.5s thud<4.5s thud>5.5s"
  expect heard(edit reversed, 10s) == "thud<1.5s thud>2.5s thud<5.5s"
}

test "a clip can be retimed to repeat until a name in a nested timeline, and another follow it" {
  var intro = Scene.new()
  intro.wait(5s)
  intro.label("title", at: :time(1.5s))
  var scene = Scene.new()
  scene.nest(intro.build(), at: :time(2s), name: "intro")
  scene.add(spin(), at: :time(0s), name: "spinner")
  scene.retime("spinner", until(:start_of("intro/title")))
  scene.add(Track.new("glow", 0.0).to(1.0, 1s), name: "glow", timing: until(:end_of("intro")))
  expect span_of(scene, "spinner") == (0s, 4s) and span_of(scene, "glow") == (4s, 7s)
}

test "a clip can't repeat until a moment that's unknown, never comes or depends on its end" {
  var scene = Scene.new()
  scene.add(spin(), name: "spinner", timing: until(:start_of("nowhere")))
  scene.label("spun")
  scene.add(spin(), at: :time(0s), name: "loop", timing: Timing { passes: :forever })
  expect scene.build() fails BuildError {
    entry: 0,
    name: "spinner",
    reason: :until_unknown("nowhere"),
  }

  scene.retime("spinner", until(:end_of("loop")))
  expect scene.build() fails BuildError { entry: 0, name: "spinner", reason: :until_endless }
  scene.retime("spinner", until(each(Edge.start_of("spun"), Edge.end_of("spinner"))))
  expect scene.build() fails BuildError { entry: 0, name: "spinner", reason: :until_circular }
}

test "a pass that takes no time, or never ends, can't repeat until a moment" {
  var instant = Scene.new(), endless = Scene.new()
  instant.add(Track.new("x", 1.0), name: "set", timing: until(:start_of("done")))
  instant.label("done", at: :time(1s))
  expect instant.build() fails BuildError { entry: 0, name: "set", reason: :until_empty_pass }
  instant.retime("set", Timing { ..until(:start_of("done")), pass_length: 0.4s })
  expect span_of(instant, "set") == (0s, 1.2s)

  endless.label("done", at: :time(1s))
  endless.nest(
    instant.build().with_timing(Timing { passes: :forever }),
    timing: until(:start_of("done")),
  )
  expect endless.build() fails BuildError { entry: 1, reason: :endless_content, .. }
}

test "a whole animation can't repeat until a moment, even one of its own" {
  expect story_with_spinner()
    .build()
    .with_timing(until(:start_of("done"))) fails :until_whole_animation
}

test "a clip can repeat until a moment that's placed by its own start" {
  var scene = Scene.new()
  scene.label("done", at: :end_of("story"))
  scene.add(spin(), offset: 1s, name: "spinner", timing: until(:start_of("done")))
  scene.wait(2.5s, at: each(Place.with_previous, Place.start_of("spinner")), name: "story")
  expect span_of(scene, "spinner") == (1s, 4s)
  scene.retime("spinner", until(:start_of("spinner")))
  expect span_of(scene, "spinner") == (1s, 2s)
}

test "a clip can repeat until a moment that's placed by a name inside it, even at its pass's end" {
  var turn = Scene.new()
  turn.add(spin(), name: "turn")
  var scene = Scene.new()
  scene.nest(turn.build(), name: "spinner", timing: until(:end_of("story")))
  scene.wait(2.5s, at: :end_of("spinner/turn"), name: "story")
  expect span_of(scene, "spinner") == (0s, 4s) and span_of(scene, "spinner/turn") == (0s, 1s)
  scene.retime("spinner", until(:end_of("spinner/turn")))
  expect span_of(scene, "spinner") == (0s, 1s)
}

test "clips can repeat until one another's ends, but not in a circle" {
  var scene = Scene.new()
  scene.add(spin(), name: "spinner", timing: until(:end_of("rest")))
  scene.wait(0.7s, at: :with_previous, name: "rest")
  scene.label("done", at: :time(1.5s))
  scene.retime("rest", until(:start_of("done")))
  expect span_of(scene, "rest") == (0s, 2.1s) and span_of(scene, "spinner") == (0s, 3s)

  scene.retime("rest", until(:end_of("spinner")))
  expect scene.build() fails BuildError { reason: :until_circular, .. }
}

test "a clip can't repeat until a label after everything, but isn't blamed for a circle of others" {
  var scene = Scene.new()
  scene.add(spin(), timing: until(:start_of("done")))
  scene.label("done", at: :after_all, offset: each(0s, -1s))
  expect scene.build() fails BuildError { entry: 0, reason: :until_circular, .. }
  scene.move("done", :start_of("done"))
  expect scene.build() fails BuildError { entry: 1, reason: :circular, .. }
}

test "something that never ends still has a start, and names inside it, to repeat until" {
  var loop_of_one = Scene.new()
  loop_of_one.wait(1s, name: "pass")
  var background = Scene.new()
  background.nest(loop_of_one.build(), name: "loop", timing: Timing { passes: :forever })
  var scene = Scene.new()
  scene.nest(background.build(), offset: 1.5s, name: "back")
  scene.add(spin(), at: :time(0s), name: "spinner", timing: until(:start_of("back")))
  expect span_of(scene, "spinner") == (0s, 2s)
  scene.retime("spinner", until(:end_of("back/loop/pass")))
  expect span_of(scene, "spinner") == (0s, 3s)
  scene.retime("spinner", until(:end_of("back/loop")))
  expect scene.build() fails BuildError { entry: 1, reason: :until_endless, .. }
}

test "a nested timeline keeps the count that it was built with" {
  var scene = Scene.new()
  scene.nest(story_with_spinner().build(), name: "inner", timing: Timing { course: :backward })
  scene.label("done", at: :time(9s))
  expect span_of(scene, "inner/spinner") == (0s, 3s)
}

test "a player that follows a retimed story hears the passes that this adds to the spinner" {
  var turn = Scene.new()
  turn.add(spin())
  turn.cue("tick")
  var scene = Scene.new()
  scene.wait(2s, name: "story")
  scene.cue("over")
  scene.nest(turn.build(), at: :time(0s), name: "spinner", timing: until(:end_of("story")))
  var player = Player.new(scene.build())
  expect heard(edit player, 1.5s) == "tick>1s"

  var with_spinner = copy player
  scene.retime("story", Timing { pass_length: 4s })
  player.switch_following(scene.build(), "story")
  with_spinner.switch_following(scene.build(), "spinner")
  expect player.position() == 3s and heard(edit player, 9s) == "over>4s tick>4s"
  expect heard(edit with_spinner, 9s) == "tick>2s tick>3s over>4s tick>4s"
}
