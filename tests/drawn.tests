// Draws small random animations, and builds them with the package.

import random
import timeline { Animation, Course, Crossing, Length, Place, Timeline, Timing, Track }
import ./film { Clip, Event, Node, Ramp, Style, mix }

pub type Drawn = Animation<Int, F64, Int>

pub const properties = 2

// Times are a few microseconds, so that ties, empty clips and rounding come up all the time.
pub fn draw(edit rng: random.Rng, depth: Int = 2) -> List<Clip> {
  List.filled_by(1 + rng.below(4), _ => {
    node: Node = match rng.below(if depth > 0 { 10 } else { 6 }) {
      0..=2 => :track(draw_ramp(edit rng))
      3 | 4 => :cue(rng.below(1000))
      5 => :wait(rng.below(4))
      else => :group(draw(edit rng, depth - 1))
    }

    is_timed = node is :track(_) | :group(_)
    Clip {
      start: rng.below(6),
      passes: if is_timed and rng.below(2) == 0 { 1 + rng.below(3) } else { 1 },
      starts_backward: is_timed and rng.below(3) == 0,
      alternates: is_timed and rng.below(2) == 0,
      pass_length: if is_timed and rng.below(4) == 0 { rng.below(12) } else { none },
      node,
    }
  })
}

fn draw_ramp(edit rng: random.Rng) -> Ramp {
  from = 10 * rng.below(1000)
  first = if rng.below(3) == 0 { from - 1 } else { from }
  Ramp { property: rng.below(properties), first, from, length: rng.below(5) }
}

pub fn marker(cue: Int, start: Int) -> Clip { Clip { start, node: :cue(cue) } }

// A test that calls this runs twice: with fixed keyframes, and with the same clips opened.
pub fn draw_fixed_and_open(edit rng: random.Rng, depth: Int = 2) -> List<Clip> {
  clips = draw(edit rng, depth)
  if each(false, true) { opened(clips, edit rng) } else { clips }
}

// Opens most of the keyframes, and moves most tracks to one property to stack them.
pub fn opened(clips: [Clip], edit rng: random.Rng) -> List<Clip> {
  clips.map(clip => match clip.node {
    :group(inner) => Clip { ..clip, node: :group(opened(inner, edit rng)) }
    :track(ramp) => {
      var styles = [draw_style(edit rng), draw_style(edit rng), draw_style(edit rng)]
      if ramp.first == ramp.from { styles[1] = styles[0] }
      property = if rng.below(2) == 0 { 0 } else { ramp.property }
      Clip { ..clip, node: :track(Ramp { ..ramp, property, styles }) }
    }

    :cue(_) | :wait(_) => clip
  })
}

fn draw_style(edit rng: random.Rng) -> Style {
  match rng.below(5) {
    0 => :fixed
    1 => :open
    else => :mixed
  }
}

fn track(ramp: Ramp) -> Track<Int, F64> {
  Ramp { property, first, from, length, styles } = ramp
  var begun: Track<Int, F64> = match styles[0] {
    :fixed => Track.new(property, F64(first))
    :open => Track.open(property, F64(first))
    :mixed => Track.open(property, F64(first), mix(_, first))
  }

  if first != from { begun = extended(begun, styles[1], from, 0s) }
  extended(begun, styles[2], from + length, length * 1us)
}

fn extended(
  take begun: Track<Int, F64>,
  style: Style,
  number: Int,
  length: Length,
) -> Track<Int, F64> {
  match style {
    :fixed => begun.to(F64(number), length)
    :open => begun.to_open(length)
    :mixed => begun.to_open(length, adjust: mix(_, number))
  }
}

pub fn build(clips: [Clip]) -> Drawn { compose(clips).build() }

// The clip at the index `named` is called "it".
pub fn compose(clips: [Clip], named: Int? = none) -> Timeline<Int, F64, Int> {
  var scene = Timeline<Int, F64, Int>.new()
  for index, clip in clips {
    at = Place.time(clip.start * 1us)
    name: Text? = if index == named { "it" } else { none }
    match clip.node {
      :track(ramp) => scene.add(track(ramp), at, 0s, name, timing_of(clip))
      :cue(cue) => scene.cue(cue, at, 0s, name)
      :wait(length) => scene.wait(length * 1us, at, 0s, name)
      :group(inner) => scene.nest(build(inner), at, 0s, name, timing_of(clip))
    }
  }

  scene
}

pub fn timing_of(clip: Clip) -> Timing {
  Timing {
    passes: :times(clip.passes),
    course: course(clip.starts_backward, clip.alternates),
    pass_length: clip.pass_length.map(length => length * 1us),
  }
}

pub table course(starts_backward: Bool, alternates: Bool) -> Course {
  false | false => :forward
  true  | false => :backward
  false | true  => :alternate
  true  | true  => :alternate_from_end
}

pub fn whole_lerp(from: F64, to: F64, progress: F64) -> F64 {
  (from + (to - from) * progress).round()
}

pub fn events(crossings: [Crossing<Int>]) -> List<Event> {
  crossings.map(crossing => Event {
    cue: crossing.cue,
    time: crossing.at.micros(),
    is_backward: crossing.direction is :backward,
  })
}
