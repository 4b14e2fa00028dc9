// The steps of the proof that every entry is placed where it asked to be.

part of placement

spec fn is_within(anchor: Anchor, entry: Int, delay: Int, never_comes: Bool) -> Bool {
  anchor is :within(other, after)
    and other == entry
    and if after is some(time) { time == delay and not never_comes } else { never_comes }
}

spec fn is_own_edge(anchor: Anchor, entry: Int, is_end: Bool) -> Bool {
  if is_end {
    anchor is :end_of(other) and other == entry
  } else {
    is_within(anchor, entry, 0, false)
  }
}

spec fn are_edges_of(requests: [Request], name: Text, found: Edges) -> Bool {
  is_named(requests, name, found.start, false) and is_named(requests, name, found.end, true)
}

spec fn is_previous(requests: [Request], entry: Int, anchor: Anchor, is_end: Bool) -> Bool {
  clip = previous_clip(requests, entry) else return anchor == :fixed(0)
  is_own_edge(anchor, clip, is_end)
}

spec fn is_named(requests: [Request], name: Text, anchor: Anchor, is_end: Bool) -> Bool {
  anchor is :within(owner, _) | :end_of(owner)
    and owner < requests.size
    and ((requests[owner].name == name and is_own_edge(anchor, owner, is_end))
      or any range in requests[owner].inner {
        range.name == name
          and is_within(
            anchor,
            owner,
            if is_end { range.end } else { range.start },
            is_end and range.never_ends,
          )
      })
}

// Says whether an anchor is an entry's place, with its names looked up.
spec fn means(requests: [Request], entry: Int, anchor: Anchor) -> Bool {
  request = requests.get(entry) else return false
  match request.place {
    :after_previous => is_previous(requests, entry, anchor, true)
    :with_previous => is_previous(requests, entry, anchor, false)
    :after_all => anchor is :end_of_first(count) and count == entry
    :start_of(name) => is_named(requests, name, anchor, false)
    :end_of(name) => is_named(requests, name, anchor, true)
    :time(at) => anchor == :fixed(at.micros())
  }
}

spec fn is_at(anchor: Anchor, slots: [Slot?], latest_ends: [Ticks], time: Int) -> Bool {
  match anchor {
    :fixed(at) => time == at
    :within(entry, delay) => entry < slots.size
      and slots[entry] is some(slot)
      and delay is some(after)
      and time == slot.start + after
    :end_of(entry) => entry < slots.size and slots[entry] is some(slot) and time == slot.end
    :end_of_first(count) => count < latest_ends.size and time == latest_ends[count]
  }
}

// Every slot so far is at its anchor, and the latest ends agree with the slots.
spec fn is_settled(
  requests: [Request],
  anchors: [Anchor],
  slots: [Slot?],
  latest_ends: [Ticks],
) -> Bool {
  anchors.size == requests.size
    and slots.size == requests.size
    and 1 <= latest_ends.size <= slots.size + 1
    and latest_ends[0] == 0
    and (every count in 1..latest_ends.size {
      slots[count - 1] is some(slot) and latest_ends[count] == max(latest_ends[count - 1], slot.end)
    })
    and every entry, each in slots {
      if each is some(slot) {
        is_at(anchors[entry], slots, latest_ends, slot.start - requests[entry].offset.micros())
          and slot.end == min(slot.start + requests[entry].length, endless)
          and (slot.end == endless) == (requests[entry].length == endless)
      }
    }
}

proof fn settled_is_placed(
  requests: [Request],
  anchors: [Anchor],
  slots: [Slot?],
  latest_ends: [Ticks],
  placed: [Slot],
  entry: Int,
) {
  require is_settled(requests, anchors, slots, latest_ends) and latest_ends.size == slots.size + 1
  require placed.size == slots.size and every index, slot in placed { slots[index] == slot }
  require 0 <= entry < requests.size and means(requests, entry, anchors[entry])

  claim is_placed(requests, placed, entry)

  latest_ends_agree(placed, latest_ends, entry)
}

proof fn latest_ends_agree(slots: [Slot], latest_ends: [Ticks], count: Int) {
  require 0 <= count <= slots.size and latest_ends.size == slots.size + 1 and latest_ends[0] == 0
  require every index, slot in slots { latest_ends[index + 1] == max(latest_ends[index], slot.end) }

  claim latest_ends[count] == latest_end(slots[..count])

  if count > 0 { latest_ends_agree(slots, latest_ends, count - 1) }
}
