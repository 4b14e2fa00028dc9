// Works out when each entry of a timeline starts and ends, from how they're placed by one another.

part laws/placement, laws/refusal

import ./mark { Range }
import ./problem { BuildError, Reason }
import ./ticks { Ticks, endless }

// "Previous" is the track, timeline or wait that was added last, or else the timeline's start.
// A name may belong to an entry that's added later.
pub type Place =
  | after_previous
  | with_previous
  | after_all  // Once everything that was added earlier has ended.
  | start_of(Text)
  | end_of(Text)
  | time(Duration)

pub data Request {
  name: Text?,
  inner: List<Range>,  // The names inside it, with times that count from its start.
  place: Place,
  offset: Duration,
  length: Ticks,
  is_clip: Bool,  // Labels and cues aren't, so adding one never changes what's "previous".

  // It repeats until this moment, and `length` is that of one pass. The pointer keeps a request
  // small, which makes every build faster.
  until: Frozen<Place>?,
} where until is none or 0 < length < endless

pub data Slot { start: Ticks, end: Ticks }

// How much of a slot is known. Only a clip that repeats until a moment has a start before it has an
// end, and that moment may be placed by its start.
type Stage = unplaced | started(Ticks) | placed(Slot)

fn Stage.start(self) -> Ticks? {
  match self {
    :unplaced => none
    :started(start) => start
    :placed(slot) => slot.start
  }
}

fn Stage.slot(self) -> Slot {
  :placed(slot) = self else panic("the entry has been placed")
  slot
}

// A Place with its names looked up.
type Anchor =
  | fixed(Int)
  | within(Size, Ticks?)  // This long after an entry's start, or none for an end that never comes.
  | end_of(Size)
  | end_of_first(Size)  // The latest end among this many entries.

// What a name, or "previous", refers to.
type Landmark { start: Anchor, end: Anchor }

// What an entry starts by, and what it repeats until.
type Anchors { place: Anchor, until: Anchor? }

// Says whether an entry starts just where it asked to, given where the others are.
spec fn is_placed(requests: [Request], slots: [Slot], entry: Int) -> Bool {
  require slots.size == requests.size and 0 <= entry < requests.size

  request = requests[entry]
  is_time_of(requests, slots, entry, request.place, slots[entry].start - request.offset.micros())
}

// Says whether an entry ends just where it asked to.
spec fn is_ended(requests: [Request], slots: [Slot], entry: Int) -> Bool {
  require slots.size == requests.size and 0 <= entry < requests.size

  Slot { start, end } = slots[entry]
  length = requests[entry].length
  until = requests[entry].until else return end == min(start + length, endless)
  any moment: Int {
    is_time_of(requests, slots, entry, until, moment) and lasts_until(start, end, length, moment)
  }
}

// A clip has whole passes, and at least one. It doesn't end before the moment, and unless it has
// just one pass, it has none to spare.
spec fn lasts_until(start: Int, end: Int, pass: Int, moment: Int) -> Bool {
  opaque

  claim if result { start < end }

  0 < pass <= end - start
    and (end - start) % pass == 0
    and moment <= end
    and (end == start + pass or end - pass < moment)
}

// Says whether `time` is the one that an entry means by a place.
spec fn is_time_of(
  requests: [Request],
  slots: [Slot],
  entry: Int,
  place: Place,
  time: Int,
) -> Bool {
  require slots.size == requests.size and 0 <= entry < requests.size

  previous = previous_clip(requests, entry)
  match place {
    :after_previous => time == if previous is some(clip) { slots[clip].end } else { 0 }
    :with_previous => time == if previous is some(clip) { slots[clip].start } else { 0 }
    :after_all => time == latest_end(slots[..entry])
    :start_of(name) => any owner, request in requests {
      (request.name == name and time == slots[owner].start) or any range in request.inner {
        range.name == name and time == slots[owner].start + range.start
      }
    }
    :end_of(name) => any owner, request in requests {
      (request.name == name and time == slots[owner].end) or any range in request.inner {
        range.name == name and time == slots[owner].start + range.end
      }
    }
    :time(at) => time == at.micros()
  }
}

spec fn previous_clip(requests: [Request], entry: Int) -> Int? {
  claim if result is some(clip) { 0 <= clip < min(entry, requests.size) }

  if not (0 < entry <= requests.size) { return none }
  if requests[entry - 1].is_clip { entry - 1 } else { previous_clip(requests, entry - 1) }
}

spec fn latest_end(slots: [Slot]) -> Int {
  last = slots.last() else return 0
  max(latest_end(slots[..slots.size - 1]), last.end)
}

// Returns a slot for each request.
pub fn resolve(requests: [Request]) -> List<Slot> fails BuildError {
  claim if succeeds {
    result.size == requests.size and every entry in 0..requests.size {
      is_placed(requests, result, entry) and is_ended(requests, result, entry)
    }
  }

  claim if fails BuildError(refusal) { is_true_of(requests, refusal) }

  anchors = find_anchors(requests)
  var stages = List<Stage>.filled(requests.size, :unplaced)

  // Item n is the latest end among the first n entries.
  var latest_ends: List<Ticks> = [0]

  // Each entry here is waiting for the next, and the last for `entry`. It's a stack of our own
  // because a chain of placements can be as long as the timeline. `depths` has their positions.
  var waiting = List<Size>(), depths = List<Size?>.filled(requests.size, none)
  for first in 0..requests.size {
    invariant is_settled(requests, anchors, stages, latest_ends) and latest_ends.size == first + 1
    invariant waiting.is_empty() and are_depths_of(waiting, depths)

    var entry: Size = first
    while stages[first] is not :placed(_) {
      invariant is_settled(requests, anchors, stages, latest_ends)
      invariant are_depths_of(waiting, depths) and entry < requests.size and depths[entry] is none
      invariant if waiting.is_empty() {
        entry == first
      } else {
        waiting[0] == first and is_waiting_for(requests, stages, waiting, entry)
      }

      found = look_up(anchors[entry].awaited(stages[entry]), stages, latest_ends)
      proof lookup_is_true(requests, anchors, stages, latest_ends, entry, found)
      match found {
        :known(time) => {
          spec before = stages
          stages[entry] = stages[entry].advanced(time, requests[entry]) catch reason {
            fail error(requests, entry, reason)
          }

          proof stays_settled(requests, anchors, before, stages, latest_ends, entry)

          // It may have no end yet, but what's waiting for it may need just its start.
          if waiting.pop() is some(resumed) {
            depths[resumed] = none
            entry = resumed
          }
        }

        :endless => fail error(
          requests,
          entry,
          if stages[entry] is :unplaced { :after_endless } else { :until_endless },
        )
        :too_late => fail error(requests, entry, :too_long)
        :needs(other) => {
          depths[entry] = waiting.size
          waiting.push(entry)
          if depths[other] is some(depth) { fail circle_error(requests, stages, waiting[depth..]) }
          entry = other
        }
      }
    }

    latest_ends.push(max(latest_ends[first], stages[first].slot().end))
  }

  slots = stages.map(stage => stage.slot())
  prove every entry in 0..requests.size {
    is_placed(requests, slots, entry) and is_ended(requests, slots, entry)
  } by {
    settled_is_placed(requests, anchors, stages, latest_ends, slots, entry)
  }

  slots
}

// An anchor is `endless` if it's the end of something that never ends.
type Lookup = known(Int) | endless | too_late | needs(Size)

fn look_up(anchor: Anchor, stages: [Stage], latest_ends: [Ticks]) -> Lookup {
  match anchor {
    :fixed(time) => :known(time)
    :within(entry, delay) => if stages[entry].start() is some(start) {
      time = delay else return :endless
      if time == endless { :too_late } else { :known(start + time) }
    } else {
      :needs(entry)
    }
    :end_of(entry) => if stages[entry] is :placed(slot) {
      if slot.end == endless { :endless } else { :known(slot.end) }
    } else {
      :needs(entry)
    }
    :end_of_first(count) => if count < latest_ends.size {
      if latest_ends[count] == endless { :endless } else { :known(latest_ends[count]) }
    } else {
      :needs(latest_ends.size - 1)
    }
  }
}

// Returns the anchor that an entry is waiting for.
fn Anchors.awaited(self, stage: Stage) -> Anchor {
  if stage is :unplaced {
    @place
  } else {
    @until else panic("only a clip that repeats until a moment waits twice")
  }
}

// Takes an entry a step further, now that the anchor it was waiting for is known to be at `time`.
fn Stage.advanced(self, time: Int, request: Request) -> Stage fails Reason {
  if self is :started(start) {
    end = end_of_passes(start, request.length, time)
    if end >= endless { fail :too_long }
    return :placed(Slot { start, end })
  }

  slot = slot_at(time, request)
  if request.until is none { :placed(slot) } else { :started(slot.start) }
}

// Returns the end of the fewest whole passes that reach a moment, and of at least one.
fn end_of_passes(start: Ticks, pass: Ticks, moment: Int) -> Int {
  require pass > 0

  claim lasts_until(start, result, pass, moment)

  start + max((moment - start).ceil_div(pass), 1) * pass
}

fn slot_at(anchor_time: Int, request: Request) -> Slot fails Reason {
  claim if succeeds { result.start == anchor_time + request.offset.micros() }
  claim if succeeds {
    result.end == if request.length == endless { endless } else { result.start + request.length }
  }

  start = anchor_time + request.offset.micros()
  if start < 0 { fail :before_start }
  if start >= endless { fail :too_long }
  if request.length == endless { return Slot { start, end: endless } }
  if start + request.length >= endless { fail :too_long }
  Slot { start, end: start + request.length }
}

// Each member is waiting for the next, and the last for the first. If one is waiting for the moment
// to repeat until, it's the one at fault.
fn circle_error(requests: [Request], stages: [Stage], circle: [Size]) -> BuildError {
  proved require is_deadlock(requests, stages, circle)

  claim is_true_of(requests, result)

  if circle.last_where(member => stages[member] is :started(_)) is some(member) {
    return error(requests, member, :until_circular)
  }

  error(requests, circle[circle.size - 1], :circular)
}

fn find_anchors(requests: [Request]) -> List<Anchors> fails BuildError {
  claim if succeeds { are_anchors_of(requests, result) }
  claim if fails BuildError(refusal) { is_true_of(requests, refusal) }

  named = index_names(requests)
  var anchors = List<Anchors>(), previous = Landmark { start: :fixed(0), end: :fixed(0) }
  anchors.reserve(requests.size)
  for entry, request in requests {
    invariant is_previous(requests, entry, previous.start, false)
    invariant is_previous(requests, entry, previous.end, true)

    place = anchor_of(request.place, entry, previous, named) catch UnknownName { name } {
      fail error(requests, entry, :unknown_name(name))
    }

    until = request.until.map(
      moment => anchor_of(moment, entry, previous, named)
    ) catch UnknownName { name } {
      fail error(requests, entry, :until_unknown(name))
    }

    anchors.push(Anchors { place, until })
    if request.is_clip { previous = own_landmark(entry) }
  }

  anchors
}

type UnknownName { name: Text }

fn anchor_of(place: Place, entry: Size, previous: Landmark, named: Map<Text, Landmark>) -> Anchor
    fails UnknownName {
  match place {
    :after_previous => previous.end
    :with_previous => previous.start
    :after_all => :end_of_first(entry)
    :start_of(name) => (named.get(name) else fail UnknownName { name }).start
    :end_of(name) => (named.get(name) else fail UnknownName { name }).end
    :time(time) => :fixed(time.micros())
  }
}

fn index_names(requests: [Request]) -> Map<Text, Landmark> fails BuildError {
  claim if succeeds {
    every name, found in result { is_landmark_of(requests, name, found) }
  }

  claim if succeeds {
    every request in requests {
      every name: Text {
        if request.has_name(name) { result.has(name) }
      }
    }
  }

  claim if fails BuildError(refusal) { is_true_of(requests, refusal) }

  var named = Map<Text, Landmark>()
  for entry, request in requests {
    invariant every name: Text { named.has(name) == is_taken(requests, entry, name) }

    if request.name is some(name) {
      if named.has(name) { fail error(requests, entry, :duplicate_name(name)) }
      named[name] = own_landmark(entry)
    }

    for index, range in request.inner {
      invariant every name: Text {
        named.has(name)
          == (is_taken(requests, entry, name)
            or request.name == name
            or has_range(request.inner[..index], name))
      }

      if named.has(range.name) { fail error(requests, entry, :duplicate_name(range.name)) }
      named[range.name] = inner_landmark(entry, range)
    }
  }

  named
}

fn own_landmark(entry: Size) -> Landmark {
  Landmark { start: :within(entry, 0), end: :end_of(entry) }
}

fn inner_landmark(entry: Size, range: Range) -> Landmark {
  Landmark {
    start: :within(entry, range.start),
    end: :within(entry, if range.never_ends { none } else { range.end }),
  }
}

fn error(requests: [Request], entry: Size, take reason: Reason) -> BuildError {
  BuildError { entry, name: requests[entry].name, reason }
}
