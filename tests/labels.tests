import timeline { BuildError, Mark, Timing }
import ./helpers { Built, Scene, ramp }

// Lasts 4s, with "rise" in its first second and the label "top" at the end of that.
fn chapter() -> Built {
  var scene = Scene.new()
  scene.add(ramp(0, 1), name: "rise")
  scene.label("top")
  scene.wait(3s)
  scene.build()
}

fn label_times(animation: Built) -> List<Text> {
  animation.labels().map(label => "{label.name} {label.start}")
}

test "entries are placed by labels, which are listed in order of time" {
  var scene = Scene.new()
  scene.add(ramp(0, 2), at: :start_of("late"), offset: 1s, name: "rise")
  scene.label("late", at: :time(5s))
  scene.label("early", at: :time(2s))
  animation = scene.build()
  expect animation.mark("rise") == Mark { name: "rise", start: 6s, end: 8s, is_label: false }
  expect label_times(animation) == ["early 2s", "late 5s"]
  expect animation.mark("other") is none
}

test "a name inside a nested timeline is where its first pass plays it" {
  var scene = Scene.new()
  scene.nest(chapter(), name: "one", timing: Timing { passes: :times(2) })
  scene.nest(chapter(), name: "two", timing: Timing { course: :backward, pass_length: 8s })
  scene.label("risen", at: :end_of("two/rise"))
  animation = scene.build()
  expect label_times(animation) == ["one/top 1s", "two/top 14s", "risen 16s"]
  expect animation.mark("two/rise")?.start == 14s
}

test "a timeline can be nested twice without names, but a name can't be used twice" {
  var scene = Scene.new()
  scene.nest(chapter())
  scene.nest(chapter())
  expect scene.build().labels().is_empty()

  scene.nest(chapter(), name: "one")
  scene.label("one/top")
  expect scene.build() fails BuildError { entry: 3, reason: :duplicate_name("one/top"), .. }
}

test "a nested timeline can't bring a name that's taken" {
  var scene = Scene.new()
  scene.label("one/top")
  scene.nest(chapter(), name: "one")
  expect scene.build() fails BuildError { entry: 1, reason: :duplicate_name("one/top"), .. }
}

test "a looping animation keeps its labels, and has no end to be placed by" {
  looping = chapter().with_timing(Timing { passes: :forever, course: :backward })
  expect label_times(looping) == ["top 3s"]

  var scene = Scene.new()
  scene.nest(looping, offset: 1s, name: "loop")
  expect scene.build().mark("loop") == Mark { name: "loop", start: 1s, end: none, is_label: false }
  scene.label("after", at: :end_of("loop"), offset: -1s)
  expect scene.build() fails BuildError { reason: :after_endless, .. }
}
