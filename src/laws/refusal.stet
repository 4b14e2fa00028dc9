// What it takes for a refused placement's reason to be true, and the steps of the proof that it is.

part of placement

// Says whether the entry that an error names really has the fault that it gives.
pub spec fn is_true_of(requests: [Request], error: BuildError) -> Bool {
  opaque

  entry = error.entry
  request = requests.get(entry) else return false
  error.name == request.name and match error.reason {
    :duplicate_name(name) => (request.has_name(name) and is_taken(requests, entry, name))
      or any index, range in request.inner {
        range.name == name and (request.name == name or has_range(request.inner[..index], name))
      }
    :unknown_name(name) =>
      names(request.place, name) and not is_taken(requests, requests.size, name)
    :circular => any circle: List<Size> { is_circle(requests, circle, entry) }
    :after_endless => follows_endless(requests, entry)
    :before_start => any slots: List<Slot?>, time: Int {
      would_start(requests, slots, entry, time) and time < 0
    }
    :too_long => is_out_of_range(requests, request.place) or any slots: List<Slot?>, time: Int {
      would_start(requests, slots, entry, time)
        and time + (if request.length == endless { 0 } else { request.length }) >= endless
    }
    :endless_content | :empty_loop => false
  }
}

spec fn has_range(ranges: [Range], name: Text) -> Bool {
  any range in ranges { range.name == name }
}

spec fn Request.has_name(self, name: Text) -> Bool { @name == name or has_range(@inner, name) }

// Says whether one of the first `count` entries has a name, as its own or inside it.
spec fn is_taken(requests: [Request], count: Int, name: Text) -> Bool {
  any owner, request in requests { owner < count and request.has_name(name) }
}

spec fn names(place: Place, name: Text) -> Bool {
  place is :start_of(given) | :end_of(given) and given == name
}

// Each member is placed by the next, and the last one, which is `entry`, by the first.
spec fn is_circle(requests: [Request], circle: [Size], entry: Int) -> Bool {
  circle.size > 0
    and circle[circle.size - 1] == entry
    and is_chain(requests, circle)
    and is_placed_by(requests, entry, circle[0])
}

spec fn is_chain(requests: [Request], chain: [Size]) -> Bool {
  every link in 1..chain.size { is_placed_by(requests, chain[link - 1], chain[link]) }
}

spec fn is_placed_by(requests: [Request], entry: Int, other: Int) -> Bool {
  0 <= entry < requests.size and 0 <= other < requests.size and match requests[entry].place {
    :after_previous | :with_previous => previous_clip(requests, entry) == other
    :after_all => other < entry
    :start_of(name) | :end_of(name) => requests[other].has_name(name)
    :time(_) => false
  }
}

spec fn follows_endless(requests: [Request], entry: Int) -> Bool {
  0 <= entry < requests.size and match requests[entry].place {
    :after_previous =>
      previous_clip(requests, entry) is some(clip) and requests[clip].length == endless
    :after_all => any other in 0..entry { requests[other].length == endless }
    :end_of(name) => any request in requests {
      (request.name == name and request.length == endless)
        or any range in request.inner { range.name == name and range.never_ends }
    }
    :with_previous | :start_of(_) | :time(_) => false
  }
}

// Says whether a place names a time that's too late to hold.
spec fn is_out_of_range(requests: [Request], place: Place) -> Bool {
  any request in requests {
    any range in request.inner {
      names(place, range.name)
        and if place is :start_of(_) {
          range.start == endless
        } else {
          range.end == endless and not range.never_ends
        }
    }
  }
}

// `slots` puts some of the entries where they asked to be, and by those `entry` asks for `start`.
spec fn would_start(requests: [Request], slots: [Slot?], entry: Int, start: Int) -> Bool {
  asks_for(requests, slots, entry, start) and every other, each in slots {
    if each is some(slot) {
      asks_for(requests, slots, other, slot.start)
        and slot.end == min(slot.start + requests[other].length, endless)
    }
  }
}

spec fn asks_for(requests: [Request], slots: [Slot?], entry: Int, start: Int) -> Bool {
  opaque

  claim if result { slots.size == requests.size and 0 <= entry < requests.size }

  if not (slots.size == requests.size and 0 <= entry < requests.size) { return false }
  time = start - requests[entry].offset.micros()
  place = requests[entry].place
  match place {
    :after_previous | :with_previous => if previous_clip(requests, entry) is some(clip) {
      slots[clip] is some(slot)
        and time == if place is :with_previous { slot.start } else { slot.end }
    } else {
      time == 0
    }
    :after_all => is_latest_end(slots, entry, time)
    :start_of(name) | :end_of(name) => any owner, request in requests {
      slots[owner] is some(slot)
        and ((request.name == name
            and time == if place is :start_of(_) { slot.start } else { slot.end })
          or any range in request.inner {
            range.name == name
              and time == slot.start + if place is :start_of(_) { range.start } else { range.end }
          })
    }
    :time(at) => time == at.micros()
  }
}

spec fn is_latest_end(slots: [Slot?], count: Int, time: Int) -> Bool {
  0 <= count <= slots.size
    and (every entry in 0..count { slots[entry] is some(slot) and slot.end <= time })
    and (time == 0 or any entry in 0..count { slots[entry] is some(slot) and slot.end == time })
}

proof fn latest_ends_are_latest(
  requests: [Request],
  anchors: [Anchor],
  slots: [Slot?],
  latest_ends: [Ticks],
  count: Int,
) {
  require is_settled(requests, anchors, slots, latest_ends) and 0 <= count < latest_ends.size

  claim is_latest_end(slots, count, latest_ends[count])

  if count > 0 {
    latest_ends_are_latest(requests, anchors, slots, latest_ends, count - 1)
  }
}

proof fn anchor_is_asked_for(
  requests: [Request],
  anchors: [Anchor],
  slots: [Slot?],
  latest_ends: [Ticks],
  entry: Int,
  start: Int,
) {
  require is_settled(requests, anchors, slots, latest_ends)
  require 0 <= entry < requests.size and means(requests, entry, anchors[entry])
  require is_at(anchors[entry], slots, latest_ends, start - requests[entry].offset.micros())

  claim asks_for(requests, slots, entry, start)

  if requests[entry].place is :after_all {
    latest_ends_are_latest(requests, anchors, slots, latest_ends, entry)
  }
}

// Whatever looking up an entry's anchor finds wrong with it is true.
proof fn lookup_is_true(
  requests: [Request],
  anchors: [Anchor],
  slots: [Slot?],
  latest_ends: [Ticks],
  entry: Int,
  found: Lookup,
) {
  require is_settled(requests, anchors, slots, latest_ends) and 0 <= entry < requests.size
  require every other, anchor in anchors { means(requests, other, anchor) }
  require found == look_up(anchors[entry], slots, latest_ends)

  claim match found {
    :known(time) => would_start(requests, slots, entry, time + requests[entry].offset.micros())
    :endless => follows_endless(requests, entry)
    :too_late => is_out_of_range(requests, requests[entry].place)
    :needs(other) => is_placed_by(requests, entry, other)
  }

  if found is :known(time) {
    anchor_is_asked_for(
      requests,
      anchors,
      slots,
      latest_ends,
      entry,
      time + requests[entry].offset.micros(),
    )
    prove every other, each in slots {
      if each is some(slot) { asks_for(requests, slots, other, slot.start) }
    } by {
      if each is some(slot) {
        anchor_is_asked_for(requests, anchors, slots, latest_ends, other, slot.start)
      }
    }
  }

  if found is :endless and requests[entry].place is :after_all {
    latest_ends_are_latest(requests, anchors, slots, latest_ends, entry)
  }
}

proof fn closes_circle(requests: [Request], waiting: [Size], entry: Int, other: Size) {
  require is_chain(requests, waiting) and waiting.has(other) and waiting.last() == entry
  require is_placed_by(requests, entry, other)

  claim any circle: List<Size> { is_circle(requests, circle, entry) }

  if waiting.find(other) is some(at) { prove is_circle(requests, waiting[at..], entry) }
}
