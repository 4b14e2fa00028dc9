fn clip(
  name: Str,
  length: Ticks,
  place: Place = :after_previous,
  offset: Duration = 0s,
) -> Request {
  Request { name, inner: [], place, offset, length, until: none, is_clip: true }
}

fn marker(name: Str, place: Place) -> Request { Request { ..clip(name, 0, place), is_clip: false } }

fn starts(requests: [Request]) -> List<Int> { resolve(requests).map(slot => Int(slot.start)) }

expect starts([clip("a", 5), clip("b", 3), clip("c", 1, :with_previous), clip("d", 1)])
  == [0, 5, 5, 6]

expect starts([clip("a", 5), clip("b", 1, :with_previous), clip("c", 1, :after_all)]) == [0, 0, 5]

expect starts([clip("a", 5), clip("b", 1, :end_of("a"), -2us), clip("c", 1, :start_of("b"), 1us)])
  == [0, 3, 4]

expect starts([clip("a", 5, :end_of("b")), clip("b", 3, :time(1us))]) == [4, 1]
expect starts([clip("a", 5), marker("m", :time(1us)), clip("b", 3)]) == [0, 1, 5]

test "a placement that can't be met names the entry and the reason" {
  expect starts([clip("a", 1), clip("a", 1)]) fails BuildError {
    entry: 1,
    reason: :duplicate_name("a"),
    ..,
  }

  expect starts([clip("a", 1, :end_of("b"))]) fails BuildError {
    entry: 0,
    reason: :unknown_name("b"),
    ..,
  }

  expect starts([clip("a", 1, :start_of("a"))]) fails BuildError { entry: 0, reason: :circular, .. }
  expect starts([clip("a", 1), clip("b", 1, offset: -2us)]) fails BuildError {
    entry: 1,
    reason: :before_start,
    ..,
  }

  expect starts([clip("a", endless), clip("b", 1)]) fails BuildError {
    entry: 1,
    reason: :after_endless,
    ..,
  }

  expect starts([clip("a", endless - 1), clip("b", 1)]) fails BuildError {
    entry: 1,
    reason: :too_long,
    ..,
  }

  // Even an endless clip has to start at a time that comes.
  expect starts([clip("a", endless - 1), clip("b", endless, offset: 1us)]) fails BuildError {
    entry: 1,
    reason: :too_long,
    ..,
  }
}

test "a circle is blamed on one of its members, and not on what hangs from it" {
  requests = [clip("a", 1, :end_of("b")), clip("b", 1, :end_of("c")), clip("c", 1)]
  message = "{starts(requests)}" catch e { "{e}" }
  expect message == `entry 2 ("c") is placed by something that's placed by it`
}

test "a long chain of placements by later entries is resolved" {
  var requests = List.filled_by(50_000, n => clip("{n}", 1, :end_of("{n + 1}")))
  requests.push(clip("50000", 1, :time(0s)))
  expect starts(requests)[0] == 50_000
}

type Small = Int where 0 <= it <= 5
type Wish { how: Small, target: Small, offset: Small, length: Small, is_clip: Bool }

// A plain model, which follows placements until it has followed more than there are entries.
fn model_start(wishes: [Wish], entry: Int, fuel: Int) -> Int? {
  if fuel < 0 { return none }
  wish = wishes[entry]
  previous = wishes[..entry].find_last_where(earlier => earlier.is_clip)
  target = wish.target % wishes.size

  var anchor = 0
  if wish.how == 0 and previous is some(other) {
    anchor = (try model_start(wishes, other, fuel - 1)) + wishes[other].length
  }

  if wish.how == 1 and previous is some(other) { anchor = try model_start(wishes, other, fuel - 1) }
  if wish.how == 2 {
    for other in 0..entry {
      anchor = max(anchor, (try model_start(wishes, other, fuel - 1)) + wishes[other].length)
    }
  }

  if wish.how == 3 { anchor = try model_start(wishes, target, fuel - 1) }
  if wish.how == 4 {
    anchor = (try model_start(wishes, target, fuel - 1)) + wishes[target].length
  }

  if wish.how == 5 { anchor = wish.target }
  start = anchor + wish.offset - 1
  if start < 0 { none } else { start }
}

test "placements agree with a plain model" (wishes: List<Wish>) {
  // Every prefix is tried, since a long random list nearly always has a circle.
  for size in 0..=min(wishes.size, 8) {
    some_wishes = wishes[..size]
    requests = List.filled_by(size, entry => {
      wish = wishes[entry]
      target = "{wish.target % size}"
      places: List<Place> = [
        :after_previous,
        :with_previous,
        :after_all,
        :start_of(target),
        :end_of(target),
        :time(wish.target * 1us),
      ]
      Request {
        ..clip("{entry}", wish.length, places[wish.how], (wish.offset - 1) * 1us),
        is_clip: wish.is_clip,
      }
    })

    expected = List.filled_by(size, entry => model_start(some_wishes, entry, size))
    if expected.has(none) {
      expect starts(requests) fails BuildError { .. }
    } else {
      expect starts(requests) == expected.filter_map(start => start)
    }
  }
}
