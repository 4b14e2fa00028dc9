// Works out when each entry of a timeline starts, from how they're placed by one another.

import ./problem { BuildError, Reason }
import ./ticks { Ticks, endless }

// "Previous" is the track, timeline or wait that was added last, or else the timeline's start.
// A name may belong to an entry that's added later.
pub type Place =
  | after_previous
  | with_previous
  | after_all  // Once everything that was added earlier has ended.
  | start_of(Text)
  | end_of(Text)
  | time(Duration)

pub data Request {
  name: Text?,
  place: Place,
  offset: Duration,
  length: Ticks,
  is_clip: Bool,  // Labels and cues aren't, so adding one never changes what's "previous".
}

pub data Slot { start: Ticks, end: Ticks }

// A Place with its names looked up.
type Anchor =
  | fixed(Int)
  | start(Size)
  | end(Size)
  | end_of_first(Size)  // The latest end among this many entries.

// Returns a slot for each request.
pub fn resolve(requests: [Request]) -> List<Slot> fails BuildError {
  anchors = find_anchors(requests)
  var slots = List<Slot?>.filled(requests.size, none)
  var has_waited = List.filled(requests.size, false)

  // Item n is the latest end among the first n entries.
  var latest_ends: List<Ticks> = [0]

  // Each entry here is waiting for the next. It's a stack of our own because a chain of placements
  // can be as long as the timeline.
  var waiting = List<Size>()
  for first in 0..requests.size {
    if slots[first] is none { waiting.push(first) }
    while waiting.last() is some(entry) {
      match look_up(anchors[entry], slots, latest_ends) {
        :known(time) => {
          slots[entry] = slot_at(time, requests[entry]) catch reason {
            fail error(requests, entry, reason)
          }

          _ = waiting.pop()
        }

        :needs(other) => {
          has_waited[entry] = true
          if has_waited[other] { fail error(requests, entry, :circular) }
          waiting.push(other)
        }
      }
    }

    slot = slots[first] else panic("the stack empties only once its first entry is placed")
    latest_ends.push(max(latest_ends[first], slot.end))
  }

  slots.map(slot => slot else panic("every entry was placed"))
}

type Lookup = known(Int) | needs(Size)

fn look_up(anchor: Anchor, slots: [Slot?], latest_ends: [Ticks]) -> Lookup {
  match anchor {
    :fixed(time) => :known(time)
    :start(entry) => if slots[entry] is some(slot) { :known(slot.start) } else { :needs(entry) }
    :end(entry) => if slots[entry] is some(slot) { :known(slot.end) } else { :needs(entry) }
    :end_of_first(count) => if count < latest_ends.size {
      :known(latest_ends[count])
    } else {
      :needs(latest_ends.size - 1)
    }
  }
}

fn slot_at(anchor_time: Int, request: Request) -> Slot fails Reason {
  claim if succeeds { result.start == anchor_time + request.offset.micros() }
  claim if succeeds {
    result.end == if request.length == endless { endless } else { result.start + request.length }
  }

  if anchor_time == endless { fail :after_endless }
  start = anchor_time + request.offset.micros()
  if start < 0 { fail :before_start }
  if start >= endless { fail :too_long }
  if request.length == endless { return Slot { start, end: endless } }
  if start + request.length >= endless { fail :too_long }
  Slot { start, end: start + request.length }
}

fn find_anchors(requests: [Request]) -> List<Anchor> fails BuildError {
  named = index_names(requests)
  var anchors = List<Anchor>(), previous: Size? = none
  for entry, request in requests {
    anchors.push(match request.place {
      :after_previous => if previous is some(clip) { :end(clip) } else { :fixed(0) }
      :with_previous => if previous is some(clip) { :start(clip) } else { :fixed(0) }
      :after_all => :end_of_first(entry)
      :start_of(name) =>
        :start(named.get(name) else fail error(requests, entry, :unknown_name(name)))
      :end_of(name) => :end(named.get(name) else fail error(requests, entry, :unknown_name(name)))
      :time(time) => :fixed(time.micros())
    })

    if request.is_clip { previous = entry }
  }

  anchors
}

fn index_names(requests: [Request]) -> Map<Text, Size> fails BuildError {
  var named = Map<Text, Size>()
  for entry, request in requests {
    name = request.name else continue
    if named.has(name) { fail error(requests, entry, :duplicate_name(name)) }
    named[name] = entry
  }

  named
}

fn error(requests: [Request], entry: Size, take reason: Reason) -> BuildError {
  BuildError { entry, name: requests[entry].name, reason }
}
