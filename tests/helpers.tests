import timeline { Animation, Crossing, Direction, Length, Player, Timeline, Timing, Track, lerp }

pub type Scene = Timeline<Text, F64, Text>
pub type Built = Animation<Text, F64, Text>
pub type Playing = Player<Text, F64, Text>

// A track for x that rises by 1 each second, so a value tells which track it's from, and when.
pub fn ramp(from: Int, seconds: Int) -> Track<Text, F64> {
  Track<Text, F64>.new("x", F64(from)).to(F64(from + seconds), seconds * 1s)
}

pub fn slide(from: F64, to: F64, length: Length, property: Str = "x") -> Track<Text, F64> {
  Track<Text, F64>.new(property, from).to(to, length)
}

// The value of x at each whole second, from 0 to `last`.
pub fn each_second(animation: Built, last: Int) -> List<Int> {
  List.filled_by(last + 1, second => {
    x = animation.value_at("x", second * 1s, lerp) else panic("x has a track")
    x.round().to_int() else panic("x is finite")
  })
}

pub fn x_at(animation: Built, positions: [Duration]) -> List<F64> {
  positions.map(position => animation.values_at(position, lerp)["x"])
}

// Writes each crossing as its cue, its direction and its time, as in "ping>2s".
pub fn written(crossings: [Crossing<Text>]) -> Text {
  crossings
    .map(crossing => {
      arrow = if crossing.direction is :forward { ">" } else { "<" }
      "{crossing.cue}{arrow}{crossing.at}"
    })
    .join(" ")
}

// Lasts 3s, with the cue a at its start, b after 1s and c at its end.
pub fn three_cues() -> Built {
  var scene = Scene.new()
  scene.add(ramp(0, 3))
  scene.cue("c")
  scene.cue("a", at: :with_previous)
  scene.cue("b", at: :with_previous, offset: 1s)
  scene.build()
}

// "first" slides x for 2s, and then "second" slides y. There's a cue before, between and after.
pub fn story() -> Scene {
  var scene = Scene.new()
  scene.cue("open")
  scene.add(slide(0.0, 100.0, 2s), name: "first")
  scene.cue("turn", name: "turn")
  scene.add(slide(0.0, 100.0, 2s, "y"), name: "second")
  scene.cue("close")
  scene
}

// "bounce" has three passes of 1s, each with the cue "thud" this far in.
pub fn bouncing(thud: Duration) -> Scene {
  var bounce = Scene.new()
  bounce.wait(1s)
  bounce.cue("thud", at: :time(thud))
  var scene = Scene.new()
  scene.nest(bounce.build(), name: "bounce", timing: Timing { passes: :times(3) })
  scene
}

// Returns a new player that has played one frame.
pub fn played(animation: Built, elapsed: Length) -> Playing {
  var player = Player.new(animation)
  _ = player.advance(elapsed, lerp)
  player
}

// Returns a new player that has just been put at a position, so the cues there are due either way.
pub fn jumped<Property: Key + Owned + Copy, Cue: Owned + Copy>(
  animation: Animation<Property, F64, Cue>,
  position: Duration,
  direction: Direction = :forward,
) -> Player<Property, F64, Cue> {
  var player = Player.new(animation)
  player.seek(position)
  player.set_direction(direction)
  player
}

// Plays one frame, and returns its cues.
pub fn heard(edit player: Playing, elapsed: Length) -> Text {
  written(player.advance(elapsed, lerp).cues)
}
