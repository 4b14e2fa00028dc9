// The steps of the proof that every entry is placed where it asked to be.

part of placement

spec fn is_within(anchor: Anchor, entry: Int, delay: Int, never_comes: Bool) -> Bool {
  anchor is :within(other, after)
    and other == entry
    and if after is some(time) { time == delay and not never_comes } else { never_comes }
}

spec fn is_own_edge(anchor: Anchor, entry: Int, is_end: Bool) -> Bool {
  if is_end {
    anchor is :end_of(other) and other == entry
  } else {
    is_within(anchor, entry, 0, false)
  }
}

spec fn are_edges_of(requests: [Request], name: Text, found: Edges) -> Bool {
  is_named(requests, name, found.start, false) and is_named(requests, name, found.end, true)
}

spec fn is_previous(requests: [Request], entry: Int, anchor: Anchor, is_end: Bool) -> Bool {
  clip = previous_clip(requests, entry) else return anchor == :fixed(0)
  is_own_edge(anchor, clip, is_end)
}

spec fn is_named(requests: [Request], name: Text, anchor: Anchor, is_end: Bool) -> Bool {
  anchor is :within(owner, _) | :end_of(owner)
    and owner < requests.size
    and ((requests[owner].name == name and is_own_edge(anchor, owner, is_end))
      or any range in requests[owner].inner {
        range.name == name
          and is_within(
            anchor,
            owner,
            if is_end { range.end } else { range.start },
            is_end and range.never_ends,
          )
      })
}

// Says whether an anchor is what an entry means by a place, with its names looked up.
spec fn means(requests: [Request], entry: Int, place: Place, anchor: Anchor) -> Bool {
  match place {
    :after_previous => is_previous(requests, entry, anchor, true)
    :with_previous => is_previous(requests, entry, anchor, false)
    :after_all => anchor is :end_of_first(count) and count == entry
    :start_of(name) => is_named(requests, name, anchor, false)
    :end_of(name) => is_named(requests, name, anchor, true)
    :time(at) => anchor == :fixed(at.micros())
  }
}

spec fn are_anchors_of(requests: [Request], anchors: [Anchors]) -> Bool {
  anchors.size == requests.size and every entry, request in requests {
    means(requests, entry, request.place, anchors[entry].place)
      and if request.until is some(until) {
        anchors[entry].until is some(anchor) and means(requests, entry, until, anchor)
      }
  }
}
