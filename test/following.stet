// Following mustn't cost the square of the number of entries or cues. Time is simulated in a test,
// so this is a script.

import timeline { Player, Timeline, Timing, Track, lerp }

type Scene = Timeline<Text, F64, Text>
data Miss { layout: Text, position: Duration, took: Duration }

const count = 100_000

// "late" is over, and is then moved past half of the cues and made endless. With a label added too,
// cues can only be matched by their times, and none of these goes with it.
fn follow_late(layout: Str, take scene: Scene) -> Player<Text, F64, Text> {
  scene.add(Track.new("x", 0.0).to(1.0, 1s), at: :time(5000s), name: "late")
  var player = Player.new(scene.build())
  player.seek(5002s)
  scene.move("late", :time(10_000.05s))
  scene.retime("late", Timing { passes: :forever })
  scene.label("new", at: :time(0s))
  changed = scene.build()

  began = Clock.monotonic()
  player.switch_following(changed, "late")
  took = Clock.monotonic() - began
  position = player.position()
  if position != 5002s or took > 1s { fail Miss { layout, position, took } }
  Console.print("{layout}: {took}")
  player
}

fn main() {
  var row = Scene.new()
  for n in 0..count { row.cue("beat", at: :time(n * 100ms)) }

  var player = follow_late("in a row", row)
  heard = player.advance(250ms, lerp).cues.map(crossing => crossing.at)
  if heard != [5002s, 5002.1s, 5002.2s] { panic("the next frame has the cues at {heard}") }
}
