// Following mustn't cost the square of the number of entries or cues. Time is simulated in a test,
// so this is a script.

import timeline { Animation, Length, Player, Timeline, Timing, Track, lerp }

type Scene = Timeline<Text, F64, Text>
data Miss { layout: Text, position: Duration, took: Duration }

const count = 100_000

// "late" is over, and is then moved past half of the cues and made endless. With a label added too,
// cues can only be matched by their times.
fn follow_late(
  layout: Str,
  take scene: Scene,
  expected: Duration = 5002s,
) -> Player<Text, F64, Text> {
  scene.add(Track.new("x", 0.0).to(1.0, 1s), at: :time(5000s), name: "late")
  var player = Player.new(scene.build())
  player.seek(5002s)
  scene.move("late", :time(10_000.05s))
  scene.retime("late", Timing { passes: :forever })
  scene.label("new", at: :time(0s))
  changed = scene.build()

  began = Clock.monotonic()
  player.switch_following(changed, "late")
  took = Clock.monotonic() - began
  position = player.position()
  if position != expected or took > 1s { fail Miss { layout, position, took } }
  Console.print("{layout}: {took}")
  player
}

fn holding(take animation: Animation<Text, F64, Text>, take timing: Timing = Timing {}) -> Scene {
  var scene = Scene.new()
  scene.nest(animation, timing: timing)
  scene
}

// It has a cue at each end.
fn bar(length: Length) -> Animation<Text, F64, Text> {
  var scene = Scene.new()
  scene.cue("start")
  scene.cue("end", offset: length)
  scene.build()
}

fn main() {
  var row = Scene.new(), loops = Scene.new(), overlapping = Scene.new(), chain = Scene.new()
  for n in 0..count {
    row.cue("beat", at: :time(n * 100ms))
    loops.nest(bar(20ms), at: :time(n * 100ms), timing: Timing { passes: :times(2) })
    overlapping.nest(bar(5000s), at: :time(n * 100ms), timing: Timing { course: :backward })
    chain = holding(chain.build())
    chain.cue("beat", at: :time(n * 100ms))
  }

  // Until the last layout, no cue lands on another, so every one has to be tried.
  var player = follow_late("in a row", row)
  heard = player.advance(250ms, lerp).cues.map(crossing => crossing.at)
  if heard != [5002s, 5002.1s, 5002.2s] { panic("the next frame has the cues at {heard}") }

  _ = follow_late("nested", holding(row.build()))
  retimed = Timing { passes: :times(4), course: :alternate, pass_length: (count - 1) * 20ms }
  _ = follow_late("nested, squeezed and alternating", holding(row.build(), retimed))
  _ = follow_late("each in a loop of its own", loops)
  _ = follow_late("in timelines that overlap", overlapping)
  _ = follow_late("each nested in the next", chain)

  // Billions of this loop's cues are moved past. The first to be tried seems to have moved with
  // "late", and nudges the playhead, so the rest mustn't be listed.
  _ = follow_late("in a fast loop", holding(bar(2us), Timing { passes: :forever }), 10_000.05s)
}
