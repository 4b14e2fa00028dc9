// A squeezed track runs at the instant that it's squeezed onto.

import random
import timeline { Length, Player, Timeline, Timing, Track, lerp }
import ./drawn { Drawn, build, course, draw, marker, properties, whole_lerp }
import ./film { Clip }
import ./helpers { Built, Scene, slide, x_at }

const skipped = Timing { pass_length: 0s }

fn picture(x: F64, opacity: F64) -> Map<Text, F64> {
  Map.of_pairs([("x", x), ("opacity", opacity)])
}

fn outro() -> Built {
  var scene = Scene.new()
  scene.add(slide(100.0, 500.0, 1s))
  scene.add(slide(1.0, 0.0, 1s, "opacity"))
  scene.build()
}

test "a skipped outro leaves all of the picture that it ends on" {
  var scene = Scene.new()
  scene.add(slide(0.0, 100.0, 1s), name: "intro")
  scene.nest(outro(), name: "outro")
  scene.retime("outro", skipped)
  expect scene.build().values_at(0.5s, lerp) == picture(50.0, 1.0)

  var player = Player.new(scene.build())
  expect player.advance(9s, lerp).values == picture(500.0, 0.0)
  expect player.is_finished() and player.position() == 1s

  scene.retime("intro", skipped)
  expect scene.build().length() == 0s
  expect scene.build().values_at(0s, lerp) == picture(500.0, 0.0)
}

test "over a running track, a skipped outro shows for an instant, as one keyframe would" {
  var scene = Scene.new()
  scene.add(slide(0.0, 100.0, 4s))
  var plain = copy scene
  scene.nest(outro(), at: :time(1s), timing: skipped)
  plain.add(Track.new("x", 500.0), at: :time(1s))
  expect x_at(scene.build(), [1s, 2s]) == [500.0, 50.0]

  around = [1s - 1us, 1s, 1s + 1us]
  expect x_at(scene.build(), around) == x_at(plain.build(), around)
}

test "a skipped timeline picks its own winner in its own time" {
  var inner = Scene.new()
  inner.add(slide(0.0, 200.0, 2s))
  inner.add(slide(500.0, 600.0, 0.5s), at: :time(0.5s))
  var scene = Scene.new()
  scene.add(slide(900.0, 1300.0, 4s))
  scene.nest(inner.build(), at: :time(1s), timing: skipped)
  expect x_at(scene.build(), [1s, 2s]) == [200.0, 1100.0]
}

test "an outro that's skipped backward shows what it begins with" {
  var scene = Scene.new()
  scene.add(slide(0.0, 0.5, 1s, "opacity"))
  scene.nest(outro(), timing: Timing { ..skipped, course: :backward })
  expect scene.build().values_at(1s, lerp) == picture(100.0, 1.0)
}

// Its second clip is a bar of three beats, which is reversed and squeezed, and ties with the first.
fn with_bar(beat: Length, start: Duration) -> Built {
  var bar = Scene.new()
  bar.wait(1s)
  bar.add(slide(100.0, 200.0, beat), at: :time(0s), timing: Timing { passes: :times(3) })

  var inner = Scene.new()
  inner.add(slide(10.0, 20.0, 1s), at: :time(start))
  timing = Timing { course: :backward, pass_length: 0.5s }
  inner.nest(bar.build(), at: :with_previous, timing: timing)
  inner.build()
}

test "a reversed timeline doesn't jump as it ends on a squeezed track's first instant" {
  (beat, x) = each((333_333us, 200.0), (333ms, 10.0))
  var scene = Scene.new()
  scene.nest(with_bar(beat, 0s), timing: Timing { course: :backward })
  scene.wait(1s)
  expect x_at(scene.build(), [1s, 1.000001s, 1.5s]) == [x, x, x]
}

test "a timeline doesn't jump going forward onto a squeezed track's first instant" {
  animation = with_bar(333_333us, 1s)
  expect x_at(animation, [0s, 1s]) == [200.0, 200.0]
  expect x_at(animation, [1.000001s])[0].to_fixed(4) == "199.9997"
}

// No drawn track has this value.
const backdrop = -7.0

// Nests an animation at 1us, over tracks that started earlier and go on running.
fn over_backdrop(animation: Drawn, timing: Timing = Timing {}) -> Drawn {
  var scene = Timeline<Int, F64, Int>.new()
  for property in 0..properties { scene.add(Track.new(property, backdrop).hold(1s), :time(0s)) }
  scene.nest(animation, at: :time(1us), timing: timing)
  scene.build()
}

// The cue for where two passes of a timeline meet.
const seam = -1

// Puts a track's property as a cue at each of its ends, and leaves no other cues but seams.
fn with_edge_cues(clips: [Clip]) -> List<Clip> {
  clips.flat_map(clip => {
    pass = clip.pass()
    match clip.node {
      :track(ramp) =>
        [copy clip] + [0, clip.passes].map(n => marker(ramp.property, clip.start + n * pass))
      :group(inner) => [Clip { ..clip, node: :group(with_edge_cues(inner)) }]
        + List.filled_by(clip.passes - 1, n => marker(seam, clip.start + (n + 1) * pass))
      :cue(_) => [Clip { ..clip, node: :wait(0) }]
      :wait(_) => [copy clip]
    }
  })
}

// The cues say when each track starts and ends, so this doesn't rely on the film's rounding.
test "however it's squeezed, a track is running at its first and last instant" {
  var rng = random.new(each(0..4))
  for _ in 0..500 {
    timing = Timing { course: course(rng.below(2) == 0, false), pass_length: rng.below(20) * 1us }
    animation = over_backdrop(build(with_edge_cues(draw(edit rng))), timing)
    crossings = animation.cues_between(0s, 1s)
    seams = Set.of(crossings.filter(each => each.cue == seam).map(each => each.at.micros()))
    for edge in crossings {
      if seams.has(edge.at.micros()) { continue }
      expect animation.value_at(edge.cue, edge.at, whole_lerp) != backdrop
    }
  }
}

test "a timeline with no time left shows where its last pass ends" (
  seed: u32,
  starts_backward: Bool,
  alternates: Bool,
) {
  var rng = random.new(seed)
  inner = build(draw(edit rng))
  timing = Timing { passes: :times(1 + rng.below(3)), course: course(starts_backward, alternates) }
  shown = over_backdrop(inner, Timing { ..timing, pass_length: 0s }).values_at(1us, whole_lerp)
  for property, value in inner.with_timing(timing).values_at(1s, whole_lerp) {
    expect shown[property] == value
  }
}

test "where two passes meet, the later one is shown, however they're squeezed" {
  var pass = Scene.new()
  pass.add(slide(100.0, 200.0, 1s), offset: 1s)
  looping = pass.build().with_timing(Timing { passes: :times(2) })

  var scene = Scene.new()
  scene.add(Track.new("x", backdrop).hold(9s))
  (pass_length, at) = each((2s, 1s), (2.000001s, 1.000001s), (1.000001s, 0.500001s))
  scene.nest(looping, at: :time(0s), timing: Timing { pass_length })
  expect x_at(scene.build(), [at - 1us])[0] > 199.0 and x_at(scene.build(), [at]) == [backdrop]
}
