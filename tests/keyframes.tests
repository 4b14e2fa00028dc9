// Checks what a track hands to the interpolation function.

import timeline { Easing, Player, Timeline, Track, lerp }
import ./helpers { Scene }

// Pulls back below 0 at first, and then shoots past 1.
fn spring(share: F64) -> F64 { 4.0 * share - 1.5 }

test "a custom easing's overshoot reaches the interpolation function, on either side" {
  var scene = Scene.new()
  scene.add(Track.new("x", 0.0).to(10.0, 4s, :custom(spring)))
  var player = Player.new(scene.build())
  expect List.filled_by(4, _ => player.advance(1s, lerp).values["x"]) == [-5.0, 5.0, 15.0, 10.0]
}

type Short = Int where 0 <= it <= 4
type Move = linear | eased | stepped | sprung | hold
type Leg { length: Short, move: Move }

table easing(move: Move) -> Easing {
  :linear or :hold => :linear
  :eased           => :ease_in
  :stepped         => :steps(2)
  :sprung          => :custom(spring)
}

fn Leg.progress(self, time: Int) -> F64 {
  if time == 0 { return 0.0 }
  share = F64(time) / F64(@length)
  match @move {
    :linear => share
    :eased => share * share * share
    :stepped => if time < @length / 2 { 0.0 } else { 0.5 }
    :sprung => spring(share)
    :hold => 0.0
  }
}

fn describe(from: Text, to: Text, share: F64) -> Text { "{from} to {to} at {share}" }

test "at every moment a track is between the right two keyframes" (legs: List<Leg>) {
  var track = Track<Text, Text>.new("caption", "start"), value = "start", expected = List<Text>()
  for n, leg in legs {
    next = if leg.move is :hold { copy value } else { "key {n}" }
    length = leg.length * 1us
    track = if leg.move is :hold {
      track.hold(length)
    } else {
      track.to(next, length, easing(leg.move))
    }

    for time in 0..leg.length {
      share = leg.progress(time)
      expected.push(if share == 0.0 { copy value } else { describe(value, next, share) })
    }

    value = next
  }

  expected.push(value)
  var scene = Timeline<Text, Text, Text>.new()
  scene.add(track)
  animation = scene.build()
  expect animation.length() == (expected.size - 1) * 1us
  for time, shown in expected {
    expect animation.value_at("caption", time * 1us, describe) == shown
  }
}

type Kind = fixed | open | adjusted
type OpenLeg { leg: Leg, kind: Kind }

fn marked(beneath: Text, n: Int) -> Text { "({beneath})+{n}" }

// What keyframe `n` stands for.
fn meaning(kind: Kind, n: Int, beneath: Str) -> Text {
  match kind {
    :fixed => "key {n}"
    :open => beneath
    :adjusted => "({beneath})+{n}"
  }
}

test "open and fixed keyframes mix with any easing, over a value that moves" (legs: List<OpenLeg>) {
  var track = Track<Text, Text>.open("caption", "unused"), expected = List<Text>()
  var last = (Kind.open, 0)
  length = legs.sum(each => Int(each.leg.length))
  beneath = List.filled_by(length + 1, time => if time == 0 {
    "a"
  } else {
    describe("a", "b", F64(time) / F64(length + 1))
  })

  for n, step in legs {
    OpenLeg { leg, kind } = step
    span = leg.length * 1us
    track = match (leg.move, kind) {
      (:hold, _) => track.hold(span)
      (_, :fixed) => track.to("key {n}", span, easing(leg.move))
      (_, :open) => track.to_open(span, easing(leg.move))
      (_, :adjusted) => track.to_open(span, easing(leg.move), marked(_, n))
    }

    for time in 0..leg.length {
      share = leg.progress(time)
      from = meaning(last.0, last.1, beneath[expected.size])
      to = meaning(kind, n, beneath[expected.size])
      expected.push(if share == 0.0 { from } else { describe(from, to, share) })
    }

    if leg.move is not :hold { last = (kind, n) }
  }

  expected.push(meaning(last.0, last.1, beneath[length]))
  var scene = Timeline<Text, Text, Text>.new()
  scene.add(Track.new("caption", "a").to("b", (length + 1) * 1us))
  scene.add(track, at: :with_previous)
  animation = scene.build()
  for time, shown in expected {
    expect animation.value_at("caption", time * 1us, describe) == shown
  }
}
