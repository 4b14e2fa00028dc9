// A small explainer, drawn as a line of text for each frame. It's played, dragged back, and then
// reversed at double speed.

import timeline { Frame, Player, Timeline, Timing, Track }

type Part = ball | spinner | caption
type Value = number(F64) | words(Text)
type Sound = whoosh | tick | chime

type Scene = Timeline<Part, Value, Sound>

const road_width = 24

// Numbers blend, and words are typed out.
fn interpolate(from: Value, to: Value, progress: F64) -> Value {
  match (from, to) {
    (:number(a), :number(b)) => :number(timeline.lerp(a, b, progress))
    (_, :words(text)) =>
      :words(text.first_bytes((F64(text.size) * progress).to_int_clamped(0, text.size)))
    else => from
  }
}

fn slide(
  part: Part,
  from: F64,
  to: F64,
  length: timeline.Length,
  take easing: timeline.Easing,
) -> Track<Part, Value> {
  Track<Part, Value>.new(part, :number(from)).to(:number(to), length, easing)
}

fn caption(text: Str) -> Track<Part, Value> {
  Track<Part, Value>.new(:caption, :words("")).to(:words(text), 750ms)
}

fn explainer() -> Scene {
  var turn = Scene.new()
  turn.add(slide(:spinner, 0.0, 4.0, 1s, :steps(4)))
  turn.cue(:tick)

  var scene = Scene.new()
  scene.cue(:whoosh)
  scene.add(slide(:ball, 0.0, 1.0, 2s, :ease_in_out), name: "send")
  scene.add(caption("A request goes out"), at: :with_previous)

  scene.label("thinking", at: :end_of("send"))
  scene.nest(turn.build(), at: :start_of("thinking"), name: "work", timing: Timing {
    passes: :times(3),
    pass_length: 500ms,
  })

  scene.add(caption("The server works"), at: :with_previous)

  scene.add(slide(:ball, 1.0, 0.0, 1.5s, :ease_out), at: :end_of("work"))
  scene.add(caption("The answer is back"), at: :with_previous, offset: 250ms)
  scene.cue(:chime, at: :after_all)
  scene
}

fn draw(position: Duration, frame: Frame<Part, Value, Sound>) {
  :number(ball) = frame.values[:ball] else panic("the ball's value is a number")
  :number(spinner) = frame.values[:spinner] else panic("the spinner's value is a number")
  :words(words) = frame.values[:caption] else panic("the caption's value is words")

  at = (ball * F64(road_width)).round().to_int_clamped(0, road_width)
  road = ".".repeat(at) + "o" + ".".repeat(road_width - at)
  blade = Char(`|/-\|`[spinner.to_int_clamped(0, 4)])
  sounds = frame.cues.map(crossing => if crossing.direction is :forward {
    "{crossing.cue}"
  } else {
    "({crossing.cue})"
  })

  line = "{position.float_seconds().to_fixed(2)}s {road} [{blade}] {words.pad_end(18)} {sounds.join(" ")}"
  Console.print(line.trim_end())
}

fn play_out(edit player: Player<Part, Value, Sound>) {
  while not player.is_finished() {
    frame = player.advance(250ms, interpolate)
    draw(player.position(), frame)
  }
}

fn main() {
  var player = Player.new(explainer().build())
  Console.print("Playing")
  play_out(edit player)

  Console.print("Dragged back to the label. Cues in parentheses are crossed backward.")
  label = player.animation.mark("thinking") else panic("the scene has that label")
  frame = player.scrub(label.start, interpolate)
  draw(player.position(), frame)

  Console.print("Reversed at double speed")
  player.reverse()
  player.set_speed(2)
  play_out(edit player)
}
