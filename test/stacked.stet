// A frame mustn't cost the square of the number of tracks, however they're stacked. Time is
// simulated in a test, so this is a script.

import timeline { Animation, Timeline, Track, lerp }

type Scene = Timeline<Text, F64, Text>
data Miss { layout: Text, value: F64, took: Duration }

const count = 100_000

fn plus_one(value: F64) -> F64 { value + 1.0 }

fn step() -> Track<Text, F64> { Track.open("x", 0.0).to_open(1ms, adjust: plus_one) }

fn check(layout: Str, animation: Animation<Text, F64, Text>, position: Duration, expected: F64) {
  began = Clock.monotonic()
  value = animation.values_at(position, lerp)["x"]
  took = Clock.monotonic() - began
  if value != expected or took > 1s { fail Miss { layout, value, took } }
  Console.print("{layout}: {value} in {took}")
}

fn main() {
  var row = Scene.new(), together = Scene.new(), shuffled = Scene.new(), waiting = Scene.new()
  var nested = Scene.new().build()
  for n in 0..count {
    row.add(step())
    together.add(step(), at: :time(0s))
    waiting.add(Track.open("x", 0.0, plus_one), at: :time(1s))
    shuffled.add(step(), at: :time((n * 7919 % count) * 1ms))

    var outer = Scene.new()
    outer.nest(nested)
    outer.add(step())
    nested = outer.build()
  }

  check("in a row", row.build(), 50.0005s, 50_000.5)
  check("in a row", row.build(), 100s, 100_000.0)
  check("together", together.build(), 0.5ms, 50_000.0)
  check("together, before they start", waiting.build(), 0s, 100_000.0)
  check("shuffled", shuffled.build(), 100s, 100_000.0)
  check("each nested in the next", nested, 100s, 100_000.0)
}
