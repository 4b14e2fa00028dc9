// The steps of the proof that every entry is placed where it asked to be.

part of placement

spec fn is_within(anchor: Anchor, entry: Int, delay: Int, never_comes: Bool) -> Bool {
  anchor is :within(other, after)
    and other == entry
    and if after is some(time) { time == delay and not never_comes } else { never_comes }
}

spec fn is_own_edge(anchor: Anchor, entry: Int, is_end: Bool) -> Bool {
  if is_end {
    anchor is :end_of(other) and other == entry
  } else {
    is_within(anchor, entry, 0, false)
  }
}

spec fn is_landmark_of(requests: [Request], name: Text, found: Landmark) -> Bool {
  is_named(requests, name, found.start, false) and is_named(requests, name, found.end, true)
}

spec fn is_previous(requests: [Request], entry: Int, anchor: Anchor, is_end: Bool) -> Bool {
  clip = previous_clip(requests, entry) else return anchor == :fixed(0)
  is_own_edge(anchor, clip, is_end)
}

spec fn is_named(requests: [Request], name: Text, anchor: Anchor, is_end: Bool) -> Bool {
  anchor is :within(owner, _) | :end_of(owner)
    and owner < requests.size
    and ((requests[owner].name == name and is_own_edge(anchor, owner, is_end))
      or any range in requests[owner].inner {
        range.name == name
          and is_within(
            anchor,
            owner,
            if is_end { range.end } else { range.start },
            is_end and range.never_ends,
          )
      })
}

// Says whether an anchor is what an entry means by a place, with its names looked up.
spec fn means(requests: [Request], entry: Int, place: Place, anchor: Anchor) -> Bool {
  match place {
    :after_previous => is_previous(requests, entry, anchor, true)
    :with_previous => is_previous(requests, entry, anchor, false)
    :after_all => anchor is :end_of_first(count) and count == entry
    :start_of(name) => is_named(requests, name, anchor, false)
    :end_of(name) => is_named(requests, name, anchor, true)
    :time(at) => anchor == :fixed(at.micros())
  }
}

spec fn are_anchors_of(requests: [Request], anchors: [Anchors]) -> Bool {
  anchors.size == requests.size and every entry, request in requests {
    means(requests, entry, request.place, anchors[entry].place)
      and if request.until is some(until) {
        anchors[entry].until is some(anchor) and means(requests, entry, until, anchor)
      }
  }
}

// Returns none if it isn't known yet.
spec fn time_at(anchor: Anchor, stages: [Stage], latest_ends: [Ticks]) -> Int? {
  match anchor {
    :fixed(at) => at
    :within(entry, delay) => if entry < stages.size
        and stages[entry].start() is some(start)
        and delay is some(after) {
      start + after
    } else {
      none
    }
    :end_of(entry) => if entry < stages.size and stages[entry] is :placed(slot) {
      slot.end
    } else {
      none
    }
    :end_of_first(count) => if count < latest_ends.size { latest_ends[count] } else { none }
  }
}

// Every start and end so far agrees with its anchor, and the latest ends agree with the stages.
spec fn is_settled(
  requests: [Request],
  anchors: [Anchors],
  stages: [Stage],
  latest_ends: [Ticks],
) -> Bool {
  anchors.size == requests.size
    and stages.size == requests.size
    and 1 <= latest_ends.size <= stages.size + 1
    and latest_ends[0] == 0
    and (every count in 1..latest_ends.size {
      stages[count - 1] is :placed(slot)
        and latest_ends[count] == max(latest_ends[count - 1], slot.end)
    })
    and every entry, stage in stages {
      is_anchored(stage, requests[entry], anchors[entry], stages, latest_ends)
    }
}

spec fn is_anchored(
  stage: Stage,
  request: Request,
  anchors: Anchors,
  stages: [Stage],
  latest_ends: [Ticks],
) -> Bool {
  start = stage.start() else return true
  time_at(anchors.place, stages, latest_ends) is some(time)
    and start == time + request.offset.micros()
    and if stage is :placed(slot) {
      (slot.end == endless) == (request.length == endless)
        and if request.until is none {
          slot.end == min(start + request.length, endless)
        } else {
          anchors.until is some(until)
            and time_at(until, stages, latest_ends) is some(moment)
            and lasts_until(start, slot.end, request.length, moment)
        }
    } else {
      request.until is not none
    }
}

// Taking one entry a step further moves nothing that was known.
proof fn stays_settled(
  requests: [Request],
  anchors: [Anchors],
  before: [Stage],
  after: [Stage],
  latest_ends: [Ticks],
  entry: Int,
) {
  require is_settled(requests, anchors, before, latest_ends) and 0 <= entry < requests.size
  require after.size == before.size
    and every other in 0..before.size { other == entry or after[other] == before[other] }
  require before[entry] is not :placed(_)
    and (before[entry] is :unplaced or after[entry].start() == before[entry].start())
  require is_anchored(after[entry], requests[entry], anchors[entry], before, latest_ends)

  claim is_settled(requests, anchors, after, latest_ends)
}

proof fn settled_is_placed(
  requests: [Request],
  anchors: [Anchors],
  stages: [Stage],
  latest_ends: [Ticks],
  slots: [Slot],
  entry: Int,
) {
  require is_settled(requests, anchors, stages, latest_ends) and latest_ends.size == stages.size + 1
  require slots.size == stages.size
    and every index, slot in slots { stages[index] == :placed(slot) }
  require 0 <= entry < requests.size and are_anchors_of(requests, anchors)

  claim is_placed(requests, slots, entry) and is_ended(requests, slots, entry)

  anchor_is_time_of(
    requests,
    anchors,
    stages,
    latest_ends,
    slots,
    entry,
    requests[entry].place,
    anchors[entry].place,
  )
  if requests[entry].until is some(until) and anchors[entry].until is some(anchor) {
    anchor_is_time_of(requests, anchors, stages, latest_ends, slots, entry, until, anchor)
  }
}

proof fn anchor_is_time_of(
  requests: [Request],
  anchors: [Anchors],
  stages: [Stage],
  latest_ends: [Ticks],
  slots: [Slot],
  entry: Int,
  place: Place,
  anchor: Anchor,
) {
  require is_settled(requests, anchors, stages, latest_ends) and latest_ends.size == stages.size + 1
  require slots.size == stages.size
    and every index, slot in slots { stages[index] == :placed(slot) }
  require 0 <= entry < requests.size and means(requests, entry, place, anchor)

  claim if time_at(anchor, stages, latest_ends) is some(time) {
    is_time_of(requests, slots, entry, place, time)
  }

  latest_ends_agree(slots, latest_ends, entry)
}

proof fn latest_ends_agree(slots: [Slot], latest_ends: [Ticks], count: Int) {
  require 0 <= count <= slots.size and latest_ends.size == slots.size + 1 and latest_ends[0] == 0
  require every index, slot in slots { latest_ends[index + 1] == max(latest_ends[index], slot.end) }

  claim latest_ends[count] == latest_end(slots[..count])

  if count > 0 { latest_ends_agree(slots, latest_ends, count - 1) }
}
