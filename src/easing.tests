fn quarters(easing: Easing) -> List<F64> { [0, 1, 2, 3].map(n => easing.progress(n, 4)) }

expect quarters(:linear) == [0.0, 0.25, 0.5, 0.75]
expect quarters(:ease_in) == [0.0, 0.015625, 0.125, 0.421875]
expect quarters(:ease_out) == [0.0, 0.578125, 0.875, 0.984375]
expect quarters(:ease_in_out) == [0.0, 0.0625, 0.5, 0.9375]
expect quarters(:steps(2)) == [0.0, 0.0, 0.5, 0.5]

fn scaled(share: F64, factor: F64) -> F64 { share * factor }

expect quarters(:custom(scaled(_, 2.0))) == [0.0, 0.5, 1.0, 1.5]

test "a step comes on time where floats would round it down" {
  expect Easing.steps(49).progress(1, 49) == 1.0 / 49.0
}
