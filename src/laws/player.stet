// The steps of the proof that two frames report what one would, which proved.stet claims.

part of player

pub proof fn cues_join<Property: Key + Owned, Value: Owned, Cue: Owned>(
  start: Player<Property, Value, Cue>,
  middle: Player<Property, Value, Cue>,
  end: Player<Property, Value, Cue>,
  early: [Crossing<Cue>],
  late: [Crossing<Cue>],
  all: [Crossing<Cue>],
) {
  spec way = start.direction()

  require identical(middle.animation, end.animation)
  require every time: Int {
    (not start.playhead.has_passed(time, way) or middle.playhead.has_passed(time, way))
      and (not middle.playhead.has_passed(time, way) or end.playhead.has_passed(time, way))
  }

  require reports(early, middle.passed_since(start.playhead, way), way)
  require reports(late, end.passed_since(middle.playhead, way), way)
  require reports(all, end.passed_since(start.playhead, way), way)

  claim identical(all, early + late)

  spans_join(end.animation.occurrences(), start.playhead, middle.playhead, end.playhead, way)
}

proof fn spans_join<Cue: Owned>(
  all: [Occurrence<Cue>],
  start: Playhead,
  middle: Playhead,
  end: Playhead,
  way: Direction,
) {
  require every j in 0..all.size {
    every i in 0..j { all[i].time <= all[j].time }
  }

  require every time: Int {
    (not start.has_passed(time, way) or middle.has_passed(time, way))
      and (not middle.has_passed(time, way) or end.has_passed(time, way))
  }

  spec early = passed(all, start, middle, way)
  spec late = passed(all, middle, end, way)
  claim identical(
    passed(all, start, end, way),
    if way is :forward { early + late } else { late + early },
  )

  if all.last() is some(last) {
    earlier = all[..all.size - 1]
    spans_join(earlier, start, middle, end, way)

    // The list is sorted, so if the last occurrence belongs with the earlier times, they all do.
    if way is :forward and middle.has_passed(last.time, way) {
      prove passed(earlier, middle, end, way).size == 0
    }

    if way is :backward and not middle.has_passed(last.time, way) {
      prove passed(earlier, start, middle, way).size == 0
    }
  }
}
