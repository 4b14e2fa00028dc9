// Checks who wins a property against the plain times at which each clip starts and ends. The film
// and the claims both work those out from a track's own time, so they could share a mistake.

import random
import ./drawn { build, draw, properties, whole_lerp }
import ./film { Clip }

data Rival { clip: Clip, start: Int, end: Int }

fn rivals_for(property: Int, clips: [Clip]) -> List<Rival> {
  clips.filter_map(clip => {
    :track(ramp) = clip.node else return none
    if ramp.property != property { return none }

    // This isn't `clip.pass()`, which would ask the film.
    end = clip.start + clip.passes * (clip.pass_length else ramp.length)
    Rival { clip, start: clip.start, end }
  })
}

// They're in the order that they were added, and the last to be added wins a tie.
fn winner(rivals: [Rival], time: Int) -> Rival? {
  last_first = rivals.reversed()
  started = last_first.filter(rival => rival.start <= time)
  if started.is_empty() { return copy last_first.min_by(rival => rival.start) }
  copy started.min_by(rival => (-min(rival.end, time), -rival.start))
}

test "a property shows the running track that started last, or else the last one to stop" {
  var rng = random.new(each(0..4))
  for _ in 0..500 {
    clips = draw(edit rng, 0) + draw(edit rng, 0)
    together = build(clips)
    length = together.length() else panic("it's finite")
    wait = Clip { start: 0, node: :wait(length.micros()) }
    for property in 0..properties {
      rivals = rivals_for(property, clips)
      for time in 0..=length.micros() {
        rival = winner(rivals, time) else continue
        alone = build([rival.clip, wait])
        expect together.value_at(property, time * 1us, whole_lerp)
          == alone.value_at(property, time * 1us, whole_lerp)
      }
    }
  }
}

test "once shorter clips are over, a held timeline shows what it would alone" (seed: u32) {
  var rng = random.new(seed)
  passes = 1 + rng.below(2)
  squeezed = Clip { start: 0, pass_length: 0, node: :group(draw(edit rng, 1)) }
  held = Clip { start: 0, passes, pass_length: 100, node: :group([squeezed]) }
  end = passes * 100

  own: List<Clip> = [held, Clip { start: end, node: :wait(1) }]
  alone = build(own)
  together = build(own + draw(edit rng, 0))

  // The drawn clips are all over within 50us.
  for time in 50..=end + 1 {
    for property, value in alone.values_at(time * 1us, whole_lerp) {
      expect together.value_at(property, time * 1us, whole_lerp) == value
    }
  }
}
