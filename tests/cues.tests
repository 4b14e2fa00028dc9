import timeline { Timing }
import ./helpers { Scene, ramp, three_cues, written }

fn all_cues(timing: Timing) -> Text {
  written(three_cues().with_timing(timing).cues_between(-1h, 1h))
}

expect all_cues(Timing {}) == "a>0s b>1s c>3s"
expect all_cues(Timing { course: :backward }) == "c<0s b<2s a<3s"
expect all_cues(Timing { passes: :times(2) }) == "a>0s b>1s c>3s a>3s b>4s c>6s"
expect all_cues(Timing { passes: :times(2), course: :alternate }) == "a>0s b>1s c>3s c<3s b<5s a<6s"
expect all_cues(Timing { pass_length: 6s }) == "a>0s b>2s c>6s"
expect all_cues(Timing { passes: :times(2), pass_length: 0s }) == "a>0s b>0s c>0s a>0s b>0s c>0s"
expect written(three_cues().cues_between(3s, 1s)) == "c<3s b<1s"

test "the cues of loops that run side by side are merged" {
  var scene = Scene.new()
  scene.nest(three_cues(), timing: Timing { passes: :forever })
  scene.nest(three_cues(), at: :with_previous, offset: 1s, timing: Timing {
    passes: :forever,
    course: :backward,
  })

  expect written(scene.build().cues_between(3s, 6s))
    == "c>3s a>3s b<3s b>4s a<4s c<4s c>6s a>6s b<6s"
}

test "passes that are outside the window, or have no cues, aren't visited" {
  var scene = Scene.new()
  scene.add(ramp(0, 1), timing: Timing { passes: :forever, pass_length: 1us })
  scene.cue("far", at: :time(1_000_000h))
  expect written(scene.build().cues_between(0s, 2_000_000h)) == "far>3600000000s"

  looping = three_cues().with_timing(Timing { passes: :forever })
  expect written(looping.cues_between(1_000_000h + 1s, 1_000_000h + 2s)) == "b>3600000001s"
}
