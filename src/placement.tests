// Only what the random timelines of tests/placing.tests can't reach, or don't check exactly.

fn clip(
  name: Str,
  length: Ticks,
  place: Place = :after_previous,
  offset: Duration = 0s,
) -> Request {
  Request { name, inner: [], place, offset, length, until: none, is_clip: true }
}

fn starts(requests: [Request]) -> List<Int> { resolve(requests).map(slot => Int(slot.start)) }

test "of two entries with one name, the second is refused" {
  expect starts([clip("a", 1), clip("a", 1)]) fails BuildError {
    entry: 1,
    reason: :duplicate_name("a"),
    ..,
  }
}

test "an entry that would reach the very end of time is refused" {
  expect starts([clip("a", endless - 1), clip("b", 1)]) fails BuildError {
    entry: 1,
    reason: :too_long,
    ..,
  }

  // Even an endless clip has to start at a time that comes.
  expect starts([clip("a", endless - 1), clip("b", endless, offset: 1us)]) fails BuildError {
    entry: 1,
    reason: :too_long,
    ..,
  }
}

test "a circle is blamed on one of its members, and not on what hangs from it" {
  requests = [clip("a", 1, :end_of("b")), clip("b", 1, :end_of("c")), clip("c", 1)]
  message = "{starts(requests)}" catch e { "{e}" }
  expect message == `entry 2 ("c") is placed by something that's placed by it`
}
