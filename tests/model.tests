import random
import timeline { Player, Timeline, Timing, Track }
import ./drawn {
  build, compose, course, draw, draw_fixed_and_open, events, opened, properties, timing_of,
  whole_lerp,
}
import ./film { Clip, Event, Node, Ramp }

test "the value at every position is the one on the film" {
  var rng = random.new(each(0..8))
  is_open = each(false, true)
  for _ in 0..500 {
    var clips = draw(edit rng)
    if is_open { clips = opened(clips, edit rng) }
    animation = build(clips)
    for property in 0..properties {
      strip = film.shoot(:group(clips), property)
      expect animation.length() == strip.length * 1us
      shown = List.filled_by(
        strip.length + 1,
        time => animation.value_at(property, time * 1us, whole_lerp),
      )
      expect shown == List.filled_by(strip.length + 1, time => strip.value_at(time))
    }
  }
}

test "one property reads as it does among them all, and past an end as at that end" (seed: u32) {
  var rng = random.new(seed)
  animation = build(draw_fixed_and_open(edit rng))
  length = animation.length() else panic("it's finite")
  for time in -3..=length.micros() + 3 {
    all = animation.values_at(time.clamp(0, length.micros()) * 1us, whole_lerp)
    expect animation.values_at(time * 1us, whole_lerp) == all
    for property in 0..properties {
      expect animation.value_at(property, time * 1us, whole_lerp) == all.get(property)
    }
  }
}

test "the cues between any two positions are the ones on the film" (seed: u32) {
  var rng = random.new(seed)
  clips = draw_fixed_and_open(edit rng)
  animation = build(clips)
  strip = film.shoot(:group(clips), properties)
  for from in 0..=strip.length {
    to = from + rng.below(strip.length - from + 2)
    expect events(animation.cues_between(from * 1us, to * 1us))
      == strip.events.filter(event => from <= event.time <= to)
  }
}

test "a reversed animation shows what the original does when it's played backward" (seed: u32) {
  var rng = random.new(seed)
  animation = build(draw_fixed_and_open(edit rng))
  mirror = animation.with_timing(Timing { course: :backward })
  length = animation.length() else panic("it's finite")
  for time in 0..=length.micros() {
    expect mirror.values_at(time * 1us, whole_lerp)
      == animation.values_at(length - time * 1us, whole_lerp)
  }
}

test "grouping clips into a nested timeline changes nothing" (seed: u32) {
  var rng = random.new(seed)
  first = draw(edit rng, 0)
  middle = draw(edit rng, rng.below(2))
  last = draw(edit rng, 0)
  group = Clip { start: rng.below(4), node: :group(middle) }
  flat = build(first + middle.map(clip => Clip { ..clip, start: clip.start + group.start }) + last)
  nested = build(first + [group] + last)
  expect nested.cues_between(0s, 1s) == flat.cues_between(0s, 1s)
  for time in 0..50 {
    expect nested.values_at(time * 1us, whole_lerp) == flat.values_at(time * 1us, whole_lerp)
  }
}

test "an endless loop shows and reports what the film does, a trillion passes later" (
  seed: u32,
  starts_backward: Bool,
  alternates: Bool,
) {
  var rng = random.new(seed)
  inner = draw_fixed_and_open(edit rng, 1)
  pass = 1 + rng.below(20)
  looping = build(inner).with_timing(Timing {
    passes: :forever,
    course: course(starts_backward, alternates),
    pass_length: pass * 1us,
  })

  // The film's middle two passes are a whole cycle, with a pass on either side.
  clip = Clip {
    start: 0,
    passes: 4,
    starts_backward,
    alternates,
    pass_length: pass,
    node: :group(inner),
  }

  skipped = each(0, 1_000_000_000_000) * pass
  for property in 0..properties {
    strip = film.shoot(:group([clip]), property)
    for time in pass..=3 * pass {
      at = (skipped + time) * 1us
      expect looping.value_at(property, at, whole_lerp) == strip.value_at(time)
      expect events(looping.cues_between(at, at))
        == strip.events
          .filter(event => event.time == time)
          .map(event => Event { ..event, time: skipped + time })
    }
  }
}

test "a track that's open with no function changes nothing, once an earlier one has started" {
  var rng = random.new(each(0..4))
  for _ in 0..500 {
    clips = opened(draw(edit rng), edit rng)
    strip = film.shoot(:group(clips), 0)
    first_start = strip.edges.min() else continue
    ramp = Ramp { property: 0, first: -1, from: -1, length: rng.below(9), styles: [:open; 3] }
    clear = Clip { ..draw(edit rng, 0)[0], start: first_start + rng.below(9), node: :track(ramp) }

    // If they start together, it only beats a track that was added before it.
    index = if clear.start == first_start { clips.size } else { rng.below(clips.size + 1) }
    together = build(clips[..index] + [clear] + clips[index..])
    length = together.length() else panic("it's finite")
    without = build(clips + [Clip { ..clear, start: 0, node: :wait(length.micros()) }])
    for time in first_start..=length.micros() {
      expect together.values_at(time * 1us, whole_lerp) == without.values_at(time * 1us, whole_lerp)
    }
  }
}

// Many tracks tie at 0. None has a jump of its own there, which running backward would undo.
fn without_jumps(clips: [Clip], edit rng: random.Rng) -> List<Clip> {
  clips.filter_map(clip => {
    node: Node = match clip.node {
      :track(ramp) if ramp.length > 0 and ramp.first == ramp.from => clip.node
      :group(inner) => :group(without_jumps(inner, edit rng))
      else => return none
    }

    Clip { ..clip, start: clip.start / 3, pass_length: 1 + rng.below(4), node }
  })
}

test "a reversed timeline doesn't jump as it ends" {
  var rng = random.new(each(0..4))
  depth = each(0, 2)
  for _ in 0..500 {
    clips = opened(draw(edit rng, depth) + draw(edit rng, depth), edit rng)
    inner = build(without_jumps(clips, edit rng))
    end = inner.length() else panic("it's finite")

    var scene = Timeline<Int, F64, Int>.new()
    scene.add(Track.new(0, 0.5))
    scene.nest(inner, timing: Timing { course: :backward })
    scene.wait(1us)
    animation = scene.build()
    expect animation.values_at(end + 1us, whole_lerp) == animation.values_at(end, whole_lerp)
  }
}

test "a clip that repeats until a moment is in every way one that was given its count" (seed: u32) {
  var rng = random.new(seed)
  clips = opened(draw(edit rng), edit rng)
  for index in 0..clips.size {
    clip = clips[index]
    pass = clip.pass()
    if clip.node is :cue(_) or pass == 0 { continue }
    moment = rng.below(30)
    var passes = 1
    while clip.start + passes * pass < moment { passes += 1 }

    var scene = compose(clips, index)
    scene.label("goal", at: :time(moment * 1us))
    scene.retime("it", Timing { ..timing_of(clip), passes: :times(passes) })
    counted = scene.build()
    scene.retime("it", Timing { ..timing_of(clip), passes: :until(:start_of("goal")) })
    animation = scene.build()

    length = counted.length() else panic("it's finite")
    expect animation.length() == length and animation.mark("it") == counted.mark("it")
    expect animation.cues_between(0s, length) == counted.cues_between(0s, length)
    for time in 0..=length.micros() {
      expect animation.values_at(time * 1us, whole_lerp)
        == counted.values_at(time * 1us, whole_lerp)

      // Following it from one to the other is no change at all.
      var player = Player.new(counted)
      _ = player.advance(time * 1us, whole_lerp)
      var switched = copy player
      switched.switch_following(animation, "it")
      expect switched.position() == player.position()
      expect switched.advance(2us, whole_lerp).cues == player.advance(2us, whole_lerp).cues
    }
  }
}
