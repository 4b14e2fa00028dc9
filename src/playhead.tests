test "an instant that a frame lands on is crossed in that frame, and not in the next" {
  var playhead = Playhead.new()
  expect playhead.advance(5, 1, 10) == Window { from: 0, to: 6 }
  expect playhead.advance(0, 1, 10) == Window { from: 6, to: 6 }
  expect playhead.advance(50, 1, 10) == Window { from: 6, to: 11 }
  expect playhead.advance(50, 1, 10) == Window { from: 11, to: 11 }

  playhead.face(:backward)
  expect playhead.advance(2, 1.5, 10) == Window { from: 7, to: 11 }
  expect playhead.advance(50, 1, 10) == Window { from: 0, to: 7 }
}

test "after a jump, the instant under the playhead is crossed either way" {
  var playhead = Playhead.new()
  playhead.face(each(Direction.all))
  playhead.jump(4)
  expect playhead.advance(0, 1, 10) == Window { from: 4, to: 5 }
}

test "frames that each travel less than a tick add up" {
  var playhead = Playhead.new()
  for _ in 0..1000 { _ = playhead.advance(1, 0.003, 10) }
  expect playhead.position == 3
}

test "the longest frame at the highest speed stops at the end" {
  var playhead = Playhead.new()
  _ = playhead.advance(endless, Multiple.units(Int.max_value()), endless)
  expect playhead.position == endless
}
