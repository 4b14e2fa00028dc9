// Works out when each entry of a timeline starts, from how they're placed by one another.

part laws/placement, laws/refusal

import ./mark { Range }
import ./problem { BuildError, Reason }
import ./ticks { Ticks, endless }

// "Previous" is the track, timeline or wait that was added last, or else the timeline's start.
// A name may belong to an entry that's added later.
pub type Place =
  | after_previous
  | with_previous
  | after_all  // Once everything that was added earlier has ended.
  | start_of(Text)
  | end_of(Text)
  | time(Duration)

pub data Request {
  name: Text?,
  inner: List<Range>,  // The names inside it, with times that count from its start.
  place: Place,
  offset: Duration,
  length: Ticks,
  is_clip: Bool,  // Labels and cues aren't, so adding one never changes what's "previous".
}

pub data Slot { start: Ticks, end: Ticks }

// A Place with its names looked up.
type Anchor =
  | fixed(Int)
  | within(Size, Ticks?)  // This long after an entry's start, or none for an end that never comes.
  | end_of(Size)
  | end_of_first(Size)  // The latest end among this many entries.

type Edges { start: Anchor, end: Anchor }

// Says whether an entry starts just where it asked to, given where the others are.
spec fn is_placed(requests: [Request], slots: [Slot], entry: Int) -> Bool {
  require slots.size == requests.size and 0 <= entry < requests.size

  time = slots[entry].start - requests[entry].offset.micros()
  previous = previous_clip(requests, entry)
  match requests[entry].place {
    :after_previous => time == if previous is some(clip) { slots[clip].end } else { 0 }
    :with_previous => time == if previous is some(clip) { slots[clip].start } else { 0 }
    :after_all => time == latest_end(slots[..entry])
    :start_of(name) => any owner, request in requests {
      (request.name == name and time == slots[owner].start) or any range in request.inner {
        range.name == name and time == slots[owner].start + range.start
      }
    }
    :end_of(name) => any owner, request in requests {
      (request.name == name and time == slots[owner].end) or any range in request.inner {
        range.name == name and time == slots[owner].start + range.end
      }
    }
    :time(at) => time == at.micros()
  }
}

spec fn previous_clip(requests: [Request], entry: Int) -> Int? {
  claim if result is some(clip) { 0 <= clip < min(entry, requests.size) }

  if not (0 < entry <= requests.size) { return none }
  if requests[entry - 1].is_clip { entry - 1 } else { previous_clip(requests, entry - 1) }
}

spec fn latest_end(slots: [Slot]) -> Int {
  last = slots.last() else return 0
  max(latest_end(slots[..slots.size - 1]), last.end)
}

// Returns a slot for each request.
pub fn resolve(requests: [Request]) -> List<Slot> fails BuildError {
  claim if succeeds {
    result.size == requests.size and every entry, slot in result {
      is_placed(requests, result, entry)
        and slot.end == min(slot.start + requests[entry].length, endless)
    }
  }

  claim if fails BuildError(refusal) { is_true_of(requests, refusal) }

  anchors = find_anchors(requests)
  var slots = List<Slot?>.filled(requests.size, none)
  var has_waited = List.filled(requests.size, false)

  // Item n is the latest end among the first n entries.
  var latest_ends: List<Ticks> = [0]

  // Each entry here is waiting for the next. It's a stack of our own because a chain of placements
  // can be as long as the timeline.
  var waiting = List<Size>()
  for first in 0..requests.size {
    invariant is_settled(requests, anchors, slots, latest_ends) and latest_ends.size == first + 1

    if slots[first] is none { waiting.push(first) }
    while waiting.last() is some(entry) {
      invariant is_settled(requests, anchors, slots, latest_ends)
      invariant is_chain(requests, waiting) and (waiting.is_empty() or waiting[0] == first)
      invariant every other, waited in has_waited {
        not waited or slots[other] is not none or waiting.has(other)
      }

      proof lookup_is_true(
        requests,
        anchors,
        slots,
        latest_ends,
        entry,
        look_up(anchors[entry], slots, latest_ends),
      )
      match look_up(anchors[entry], slots, latest_ends) {
        :known(time) => {
          slots[entry] = slot_at(time, requests[entry]) catch reason {
            fail error(requests, entry, reason)
          }

          _ = waiting.pop()
        }

        :endless => fail error(requests, entry, :after_endless)
        :too_late => fail error(requests, entry, :too_long)
        :needs(other) => {
          has_waited[entry] = true
          if has_waited[other] {
            proof closes_circle(requests, waiting, entry, other)
            fail error(requests, entry, :circular)
          }

          waiting.push(other)
        }
      }
    }

    slot = slots[first] else panic("the stack empties only once its first entry is placed")
    latest_ends.push(max(latest_ends[first], slot.end))
  }

  placed = slots.map(slot => slot else panic("every entry was placed"))
  prove every entry in 0..requests.size { is_placed(requests, placed, entry) } by {
    settled_is_placed(requests, anchors, slots, latest_ends, placed, entry)
  }

  placed
}

// An anchor is `endless` if it's the end of something that never ends.
type Lookup = known(Int) | endless | too_late | needs(Size)

fn look_up(anchor: Anchor, slots: [Slot?], latest_ends: [Ticks]) -> Lookup {
  match anchor {
    :fixed(time) => :known(time)
    :within(entry, delay) => if slots[entry] is some(slot) {
      time = delay else return :endless
      if time == endless { :too_late } else { :known(slot.start + time) }
    } else {
      :needs(entry)
    }
    :end_of(entry) => if slots[entry] is some(slot) {
      if slot.end == endless { :endless } else { :known(slot.end) }
    } else {
      :needs(entry)
    }
    :end_of_first(count) => if count < latest_ends.size {
      if latest_ends[count] == endless { :endless } else { :known(latest_ends[count]) }
    } else {
      :needs(latest_ends.size - 1)
    }
  }
}

fn slot_at(anchor_time: Int, request: Request) -> Slot fails Reason {
  claim if succeeds { result.start == anchor_time + request.offset.micros() }
  claim if succeeds {
    result.end == if request.length == endless { endless } else { result.start + request.length }
  }

  start = anchor_time + request.offset.micros()
  if start < 0 { fail :before_start }
  if start >= endless { fail :too_long }
  if request.length == endless { return Slot { start, end: endless } }
  if start + request.length >= endless { fail :too_long }
  Slot { start, end: start + request.length }
}

fn find_anchors(requests: [Request]) -> List<Anchor> fails BuildError {
  claim if succeeds {
    result.size == requests.size
      and every entry, anchor in result { means(requests, entry, anchor) }
  }

  claim if fails BuildError(refusal) { is_true_of(requests, refusal) }

  named = index_names(requests)
  var anchors = List<Anchor>(), previous = Edges { start: :fixed(0), end: :fixed(0) }
  for entry, request in requests {
    invariant is_previous(requests, entry, previous.start, false)
    invariant is_previous(requests, entry, previous.end, true)

    anchors.push(match request.place {
      :after_previous => previous.end
      :with_previous => previous.start
      :after_all => :end_of_first(entry)
      :start_of(name) =>
        (named.get(name) else fail error(requests, entry, :unknown_name(name))).start
      :end_of(name) => (named.get(name) else fail error(requests, entry, :unknown_name(name))).end
      :time(time) => :fixed(time.micros())
    })

    if request.is_clip { previous = own_edges(entry) }
  }

  anchors
}

fn index_names(requests: [Request]) -> Map<Text, Edges> fails BuildError {
  claim if succeeds {
    every name, found in result { are_edges_of(requests, name, found) }
  }

  claim if succeeds {
    every request in requests {
      every name: Text {
        if request.has_name(name) { result.has(name) }
      }
    }
  }

  claim if fails BuildError(refusal) { is_true_of(requests, refusal) }

  var named = Map<Text, Edges>()
  for entry, request in requests {
    invariant every name: Text { named.has(name) == is_taken(requests, entry, name) }

    if request.name is some(name) {
      if named.has(name) { fail error(requests, entry, :duplicate_name(name)) }
      named[name] = own_edges(entry)
    }

    for index, range in request.inner {
      invariant every name: Text {
        named.has(name)
          == (is_taken(requests, entry, name)
            or request.name == name
            or has_range(request.inner[..index], name))
      }

      if named.has(range.name) { fail error(requests, entry, :duplicate_name(range.name)) }
      named[range.name] = inner_edges(entry, range)
    }
  }

  named
}

fn own_edges(entry: Size) -> Edges { Edges { start: :within(entry, 0), end: :end_of(entry) } }

fn inner_edges(entry: Size, range: Range) -> Edges {
  Edges {
    start: :within(entry, range.start),
    end: :within(entry, if range.never_ends { none } else { range.end }),
  }
}

fn error(requests: [Request], entry: Size, take reason: Reason) -> BuildError {
  BuildError { entry, name: requests[entry].name, reason }
}
