fn samples(track: Track<Text, F64>, times: [Ticks]) -> List<F64> {
  times.filter_map(
    time => track.curve.sample(time, :on)
      .fixed_value((from, to, progress) => from + (to - from) * progress)
  )
}

test "each stretch between keyframes has its own easing" {
  track = Track<Text, F64>.new("x", 0.0).to(8.0, 4us).to(16.0, 2us, :ease_in)
  expect track.curve.length() == 6
  expect samples(track, [0, 1, 4, 5, 6, 7]) == [0.0, 2.0, 8.0, 9.0, 16.0, 16.0]
}

test "of keyframes at one instant, the first is approached and the last is shown" {
  track = Track<Text, F64>.new("x", 0.0).to(2.0, 2us).to(50.0, 0s).to(10.0, 0s).to(12.0, 2us)
  expect samples(track, [1, 2, 3]) == [1.0, 10.0, 11.0]
}

fn describe(from: Text, to: Text, progress: F64) -> Text { "{from} to {to} at {progress}" }

test "a value of any type is shown untouched at a keyframe and during a hold" {
  track = Track<Text, Text>.new("caption", "a").hold(2us).to("b", 2us)
  shown = [0, 1, 2, 3, 4].filter_map(time => track.curve.sample(time, :on).fixed_value(describe))
  expect shown == ["a", "a", "a", "a to b at 0.5", "b"]
}

fn shout(words: Text) -> Text { words + "!" }

test "an open keyframe of any type is exact, and so is a hold after it" {
  track = Track<Text, Text>.open("caption", "a").to_open(2us, adjust: shout).hold(2us).to("b", 2us)
  shown = [0, 1, 2, 3, 5, 6].map(time => track.curve.sample(time, :on).value_over("hi", describe))
  expect shown == ["hi", "hi to hi! at 0.5", "hi!", "hi!", "hi! to b at 0.5", "b"]
  expect track.curve.first_value() == "a"
}
