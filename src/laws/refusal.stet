// What it takes for a refused placement's reason to be true, and the steps of the proof that it is.

part of placement

// Says whether the entry that an error names really has the fault that it gives.
pub spec fn is_true_of(requests: [Request], error: BuildError) -> Bool {
  opaque

  entry = error.entry
  request = requests.get(entry) else return false
  error.name == request.name and match error.reason {
    :duplicate_name(name) => (request.has_name(name) and is_taken(requests, entry, name))
      or any index, range in request.inner {
        range.name == name and (request.name == name or has_range(request.inner[..index], name))
      }
    :unknown_name(name) => is_unknown(requests, request.place, name)
    :circular => any circle: List<Size> { is_circle(requests, circle, entry) }
    :after_endless => never_comes(requests, entry, request.place)
    :before_start => any stages: List<Stage>, time: Int {
      would_start(requests, stages, entry, time) and time < 0
    }
    :too_long => is_out_of_range(requests, request.place)
      or (request.until is some(until) and is_out_of_range(requests, until))
      or (any stages: List<Stage>, time: Int {
        would_start(requests, stages, entry, time)
          and time + (if request.length == endless { 0 } else { request.length }) >= endless
      })
      or (request.until is not none and any stages: List<Stage>, time: Int {
        would_end(requests, stages, entry, time) and time >= endless
      })
    :until_unknown(name) => request.until is some(until) and is_unknown(requests, until, name)
    :until_circular => any stages: List<Stage>, circle: List<Size> {
      is_deadlock(requests, stages, circle) and circle.has(entry) and stages[entry] is :started(_)
    }
    :until_endless => request.until is some(until) and never_comes(requests, entry, until)
    :endless_content | :empty_loop | :until_empty_pass | :until_whole_animation => false
  }
}

spec fn has_range(ranges: [Range], name: Text) -> Bool {
  any range in ranges { range.name == name }
}

spec fn Request.has_name(self, name: Text) -> Bool { @name == name or has_range(@inner, name) }

// Says whether one of the first `count` entries has a name, as its own or inside it.
spec fn is_taken(requests: [Request], count: Int, name: Text) -> Bool {
  any owner, request in requests { owner < count and request.has_name(name) }
}

spec fn names(place: Place, name: Text) -> Bool {
  place is :start_of(given) | :end_of(given) and given == name
}

spec fn is_unknown(requests: [Request], place: Place, name: Text) -> Bool {
  names(place, name) and not is_taken(requests, requests.size, name)
}

// Each member is placed by the next, and the last one, which is `entry`, by the first.
spec fn is_circle(requests: [Request], circle: [Size], entry: Int) -> Bool {
  circle.size > 0
    and circle[circle.size - 1] == entry
    and (every link in 1..circle.size { is_placed_by(requests, circle[link - 1], circle[link]) })
    and is_placed_by(requests, entry, circle[0])
}

spec fn is_placed_by(requests: [Request], entry: Int, other: Int) -> Bool {
  0 <= entry < requests.size and refers_to(requests, entry, requests[entry].place, other)
}

spec fn refers_to(requests: [Request], entry: Int, place: Place, other: Int) -> Bool {
  0 <= other < requests.size and match place {
    :after_previous | :with_previous => previous_clip(requests, entry) == other
    :after_all => other < entry
    :start_of(name) | :end_of(name) => requests[other].has_name(name)
    :time(_) => false
  }
}

// Each member waits for the next, and the last for the first. `stages` only says what each lacks:
// its start, or else its end, which is up to the moment that it repeats until.
spec fn is_deadlock(requests: [Request], stages: [Stage], circle: [Size]) -> Bool {
  circle.size > 0 and is_waiting_for(requests, stages, circle, circle[0])
}

spec fn is_waiting_for(requests: [Request], stages: [Stage], chain: [Size], last: Int) -> Bool {
  every link, member in chain {
    waits_for(requests, stages, member, if link + 1 < chain.size { chain[link + 1] } else { last })
  }
}

// Says whether what `entry` lacks depends on what `other` lacks.
spec fn waits_for(requests: [Request], stages: [Stage], entry: Int, other: Int) -> Bool {
  stages.size == requests.size
    and 0 <= entry < requests.size
    and awaited_place(requests[entry], stages[entry]) is some(place)
    and refers_to(requests, entry, place, other)
    and match stages[other] {
      :unplaced => true
      :started(_) => match place {
        :after_previous | :after_all => true
        :end_of(name) => requests[other].name == name
        :with_previous | :start_of(_) | :time(_) => false
      }
      :placed(_) => false
    }
}

spec fn awaited_place(request: Request, stage: Stage) -> Place? {
  match stage {
    :unplaced => request.place
    :started(_) => request.until
    :placed(_) => none
  }
}

spec fn never_comes(requests: [Request], entry: Int, place: Place) -> Bool {
  0 <= entry < requests.size and match place {
    :after_previous =>
      previous_clip(requests, entry) is some(clip) and requests[clip].length == endless
    :after_all => any other in 0..entry { requests[other].length == endless }
    :end_of(name) => any request in requests {
      (request.name == name and request.length == endless)
        or any range in request.inner { range.name == name and range.never_ends }
    }
    :with_previous | :start_of(_) | :time(_) => false
  }
}

// Says whether a place names a time that's too late to hold.
spec fn is_out_of_range(requests: [Request], place: Place) -> Bool {
  any request in requests {
    any range in request.inner {
      names(place, range.name)
        and if place is :start_of(_) {
          range.start == endless
        } else {
          range.end == endless and not range.never_ends
        }
    }
  }
}

// `stages` puts some of the entries where they asked to be, and by those `entry` asks for `start`.
spec fn would_start(requests: [Request], stages: [Stage], entry: Int, start: Int) -> Bool {
  is_as_asked(requests, stages) and asks_to_start(requests, stages, entry, start)
}

spec fn would_end(requests: [Request], stages: [Stage], entry: Int, end: Int) -> Bool {
  is_as_asked(requests, stages) and asks_to_end(requests, stages, entry, end)
}

spec fn is_as_asked(requests: [Request], stages: [Stage]) -> Bool {
  every entry, stage in stages {
    (if stage.start() is some(start) { asks_to_start(requests, stages, entry, start) })
      and if stage is :placed(slot) { asks_to_end(requests, stages, entry, slot.end) }
  }
}

spec fn asks_to_start(requests: [Request], stages: [Stage], entry: Int, start: Int) -> Bool {
  request = requests.get(entry) else return false
  asks_for(requests, stages, entry, request.place, start - request.offset.micros())
}

spec fn asks_to_end(requests: [Request], stages: [Stage], entry: Int, end: Int) -> Bool {
  request = requests.get(entry) else return false
  stage = stages.get(entry) else return false
  start = stage.start() else return false
  until = request.until else return end == min(start + request.length, endless)
  any moment: Int {
    asks_for(requests, stages, entry, until, moment)
      and lasts_until(start, end, request.length, moment)
  }
}

// Like `is_time_of`, while some entries have yet to be placed.
spec fn asks_for(
  requests: [Request],
  stages: [Stage],
  entry: Int,
  place: Place,
  time: Int,
) -> Bool {
  opaque

  claim if result { stages.size == requests.size and 0 <= entry < requests.size }

  if not (stages.size == requests.size and 0 <= entry < requests.size) { return false }
  match place {
    :after_previous | :with_previous => if previous_clip(requests, entry) is some(clip) {
      is_edge(stages[clip], place is :after_previous, time)
    } else {
      time == 0
    }
    :after_all => is_latest_end(stages, entry, time)
    :start_of(name) | :end_of(name) => any owner, request in requests {
      (request.name == name and is_edge(stages[owner], place is :end_of(_), time))
        or stages[owner].start() is some(start) and any range in request.inner {
          range.name == name
            and time == start + if place is :start_of(_) { range.start } else { range.end }
        }
    }
    :time(at) => time == at.micros()
  }
}

spec fn is_edge(stage: Stage, is_end: Bool, time: Int) -> Bool {
  if is_end {
    stage is :placed(slot) and slot.end == time
  } else {
    stage.start() is some(start) and start == time
  }
}

spec fn is_latest_end(stages: [Stage], count: Int, time: Int) -> Bool {
  0 <= count <= stages.size
    and (every entry in 0..count { stages[entry] is :placed(slot) and slot.end <= time })
    and (time == 0 or any entry in 0..count { is_edge(stages[entry], true, time) })
}

spec fn are_depths_of(waiting: [Size], depths: [Size?]) -> Bool {
  (every depth, entry in waiting { entry < depths.size and depths[entry] == depth })
    and every entry, each in depths {
      if each is some(depth) { depth < waiting.size and waiting[depth] == entry }
    }
}

proof fn latest_ends_are_latest(
  requests: [Request],
  anchors: [Anchors],
  stages: [Stage],
  latest_ends: [Ticks],
  count: Int,
) {
  require is_settled(requests, anchors, stages, latest_ends) and 0 <= count < latest_ends.size

  claim is_latest_end(stages, count, latest_ends[count])

  if count > 0 {
    latest_ends_are_latest(requests, anchors, stages, latest_ends, count - 1)
  }
}

proof fn anchor_is_asked_for(
  requests: [Request],
  anchors: [Anchors],
  stages: [Stage],
  latest_ends: [Ticks],
  entry: Int,
  place: Place,
  anchor: Anchor,
) {
  require is_settled(requests, anchors, stages, latest_ends)
  require 0 <= entry < requests.size and means(requests, entry, place, anchor)

  claim if time_at(anchor, stages, latest_ends) is some(time) {
    asks_for(requests, stages, entry, place, time)
  }

  if place is :after_all and entry < latest_ends.size {
    latest_ends_are_latest(requests, anchors, stages, latest_ends, entry)
  }
}

proof fn settled_is_as_asked(
  requests: [Request],
  anchors: [Anchors],
  stages: [Stage],
  latest_ends: [Ticks],
  entry: Int,
) {
  require is_settled(requests, anchors, stages, latest_ends) and are_anchors_of(requests, anchors)
  require 0 <= entry < requests.size

  claim if stages[entry].start() is some(start) { asks_to_start(requests, stages, entry, start) }
  claim if stages[entry] is :placed(slot) { asks_to_end(requests, stages, entry, slot.end) }

  anchor_is_asked_for(
    requests,
    anchors,
    stages,
    latest_ends,
    entry,
    requests[entry].place,
    anchors[entry].place,
  )
  if requests[entry].until is some(until) and anchors[entry].until is some(anchor) {
    anchor_is_asked_for(requests, anchors, stages, latest_ends, entry, until, anchor)
  }
}

// Whatever looking up the anchor that an entry is waiting for finds is true.
proof fn lookup_is_true(
  requests: [Request],
  anchors: [Anchors],
  stages: [Stage],
  latest_ends: [Ticks],
  entry: Int,
  found: Lookup,
) {
  require is_settled(requests, anchors, stages, latest_ends) and are_anchors_of(requests, anchors)
  require 0 <= entry < requests.size and stages[entry] is not :placed(_)
  require latest_ends.size <= stages.size and stages[latest_ends.size - 1] is not :placed(_)
  require found == look_up(anchors[entry].awaited(stages[entry]), stages, latest_ends)

  claim is_as_asked(requests, stages)
  claim awaited_place(requests[entry], stages[entry]) is some(place) and match found {
    :known(time) => asks_for(requests, stages, entry, place, time)
    :endless => never_comes(requests, entry, place)
    :too_late => is_out_of_range(requests, place)
    :needs(other) => waits_for(requests, stages, entry, other)
  }

  prove every other, stage in stages {
    (if stage.start() is some(start) { asks_to_start(requests, stages, other, start) })
      and if stage is :placed(slot) { asks_to_end(requests, stages, other, slot.end) }
  } by {
    settled_is_as_asked(requests, anchors, stages, latest_ends, other)
  }

  if awaited_place(requests[entry], stages[entry]) is some(place) {
    anchor_is_asked_for(
      requests,
      anchors,
      stages,
      latest_ends,
      entry,
      place,
      anchors[entry].awaited(stages[entry]),
    )
  }
}
