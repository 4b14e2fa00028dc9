import random
import timeline { Timing }
import ./drawn { build, course, draw, events, properties, whole_lerp }
import ./film { Clip, Event }

test "the value at every position is the one on the film" {
  var rng = random.new(each(0..8))
  for _ in 0..500 {
    clips = draw(edit rng)
    animation = build(clips)
    for property in 0..properties {
      strip = film.shoot(:group(clips), property)
      expect animation.length() == strip.length * 1us
      shown = List.filled_by(
        strip.length + 1,
        time => animation.value_at(property, time * 1us, whole_lerp),
      )
      expect shown.filter_map(value => value) == strip.frames.map(frame => F64(frame.value))
    }
  }
}

test "one property reads as it does among them all, and past an end as at that end" (seed: u32) {
  var rng = random.new(seed)
  animation = build(draw(edit rng))
  length = animation.length() else panic("it's finite")
  for time in -3..=length.micros() + 3 {
    all = animation.values_at(time.clamp(0, length.micros()) * 1us, whole_lerp)
    expect animation.values_at(time * 1us, whole_lerp) == all
    for property in 0..properties {
      expect animation.value_at(property, time * 1us, whole_lerp) == all.get(property)
    }
  }
}

test "the cues between any two positions are the ones on the film" (seed: u32) {
  var rng = random.new(seed)
  clips = draw(edit rng)
  animation = build(clips)
  strip = film.shoot(:group(clips), properties)
  for from in 0..=strip.length {
    to = from + rng.below(strip.length - from + 2)
    expect events(animation.cues_between(from * 1us, to * 1us))
      == strip.events.filter(event => from <= event.time <= to)
  }
}

test "a reversed animation shows what the original does when it's played backward" (seed: u32) {
  var rng = random.new(seed)
  animation = build(draw(edit rng))
  mirror = animation.with_timing(Timing { course: :backward })
  length = animation.length() else panic("it's finite")
  for time in 0..=length.micros() {
    expect mirror.values_at(time * 1us, whole_lerp)
      == animation.values_at(length - time * 1us, whole_lerp)
  }
}

test "grouping clips into a nested timeline changes nothing" (seed: u32) {
  var rng = random.new(seed)
  first = draw(edit rng, 0)
  middle = draw(edit rng, rng.below(2))
  last = draw(edit rng, 0)
  group = Clip {
    start: rng.below(4),
    passes: 1,
    starts_backward: false,
    alternates: false,
    pass_length: none,
    node: :group(middle),
  }

  flat = build(first + middle.map(clip => Clip { ..clip, start: clip.start + group.start }) + last)
  nested = build(first + [group] + last)
  expect nested.cues_between(0s, 1s) == flat.cues_between(0s, 1s)
  for time in 0..50 {
    expect nested.values_at(time * 1us, whole_lerp) == flat.values_at(time * 1us, whole_lerp)
  }
}

test "an endless loop shows and reports what the film does, a trillion passes later" (
  seed: u32,
  starts_backward: Bool,
  alternates: Bool,
) {
  var rng = random.new(seed)
  inner = draw(edit rng, 1)
  pass = 1 + rng.below(20)
  looping = build(inner).with_timing(Timing {
    passes: :forever,
    course: course(starts_backward, alternates),
    pass_length: pass * 1us,
  })

  // The film's middle two passes are a whole cycle, with a pass on either side.
  clip = Clip {
    start: 0,
    passes: 4,
    starts_backward,
    alternates,
    pass_length: pass,
    node: :group(inner),
  }

  skipped = each(0, 1_000_000_000_000) * pass
  for property in 0..properties {
    strip = film.shoot(:group([clip]), property)
    for time in pass..=3 * pass {
      at = (skipped + time) * 1us
      expect looping.value_at(property, at, whole_lerp)
        == strip.frames.get(time).map(frame => F64(frame.value))
      expect events(looping.cues_between(at, at))
        == strip.events
          .filter(event => event.time == time)
          .map(event => Event { ..event, time: skipped + time })
    }
  }
}
