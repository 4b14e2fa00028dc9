// A timeline that has been built. It has no playhead, so what it shows depends on the time alone.

import ./cues { Occurrence, Schedule, during }
import ./following { Placed, Version }
import ./lane { Lane }
import ./mark { Mark, Range }
import ./playhead { Direction }
import ./problem { EditError, Reason }
import ./ticks { Ticks }
import ./time_map { TimeMap, Timing, Window }

pub type Animation<Property: Key + Owned, Value: Owned, Cue: Owned> {
  internal end: Ticks,
  internal entries: List<Placed<Cue>>,  // The timeline's own, in the order that they were added.
  internal lanes: Map<Property, Frozen<Lane<Value>>>,
  internal ranges: Map<Text, Range>,
  internal schedule: Frozen<Schedule<Cue>>?,
}

// `at` is where the playhead met the cue. `direction` is the way that the cue's own timeline was
// running, so it's backward when a reversed clip is played forward.
pub data Crossing<Cue: Owned> { cue: Cue, at: Duration, direction: Direction }

// Returns none if the animation never ends.
pub fn Animation.length(self) -> Duration? { ticks.finite(@end) }

// Returns where a label or a named entry came to be.
pub fn Animation.mark(self, name: Str) -> Mark? { (try @ranges.get(name)).mark() }

// Returns the labels in order of time, as for a list of chapters.
pub fn Animation.labels(self) -> List<Mark> {
  @ranges
    .filter_map((_, range) => if range.is_label { range.mark() } else { none })
    .sorted_by(label => label.start)
}

// Returns the value of every property that has a track. `interpolate(from, to, progress)` gives the
// value between two keyframes.
pub fn Animation.values_at<Property: Key + Owned + Copy, Value: Owned + Copy, Cue: Owned>(
  self,
  position: Duration,
  interpolate: fn(Value, Value, F64) -> Value,
) -> Map<Property, Value> {
  claim every property, _ in result { @lanes.has(property) }
  claim every property, _ in @lanes { result.has(property) }

  // While any of a property's tracks is running, the value is that of the one that started last.
  spec within_ends = max(0, min(position.micros(), @end))
  claim every property, lane in @lanes {
    if lane.leader(within_ends) is some(leader) {
      result.get(property) is some(value) and leader.gives(value, interpolate)
    }
  }

  time = @nearest_time(position)
  var values = Map<Property, Value>()
  for property, lane in @lanes { values[property] = lane.value_at(time, interpolate) }
  values
}

// Returns none if the property has no track.
pub fn Animation.value_at<Property: Key + Owned, Value: Owned + Copy, Cue: Owned>(
  self,
  property: Property,
  position: Duration,
  interpolate: fn(Value, Value, F64) -> Value,
) -> Value? {
  claim (result is none) == not @lanes.has(property)

  // As in `values_at`, the running track that started last gives the value.
  spec within_ends = max(0, min(position.micros(), @end))
  claim if @lanes.get(property) is some(lane) and lane.leader(within_ends) is some(leader) {
    result is some(value) and leader.gives(value, interpolate)
  }

  (try @lanes.get(property)).value_at(@nearest_time(position), interpolate)
}

// Returns the cues from one position to another, both included, in the order that they're met. With
// a later `from` than `to`, that's backward.
pub fn Animation.cues_between<Property: Key + Owned, Value: Owned, Cue: Owned + Copy>(
  self,
  from: Duration,
  to: Duration,
) -> List<Crossing<Cue>> {
  spec early = min(from, to).micros()
  spec late = max(from, to).micros()
  claim reports(
    result,
    @occurrences().filter(each => early <= each.time <= late and each.time <= @end),
    if from <= to { :forward } else { :backward },
  )

  window = Window { from: min(from, to).micros(), to: min(max(from, to).micros(), @end) + 1 }
  @crossings(window, if from <= to { :forward } else { :backward })
}

internal fn Animation.crossings<Property: Key + Owned, Value: Owned, Cue: Owned + Copy>(
  self,
  window: Window,
  direction: Direction,
) -> List<Crossing<Cue>> {
  claim reports(result, during(@occurrences(), window.from, window.to), direction)

  schedule = @schedule else return []
  var occurrences = schedule.within(window)
  if direction is :backward { occurrences.reverse() }
  occurrences.map(occurrence => Crossing {
    cue: occurrence.cue,
    at: ticks.duration(occurrence.time),
    direction: if occurrence.is_backward == (direction is :backward) {
      :forward
    } else {
      :backward
    },
  })
}

// Every cue of every pass, in the order that forward playback meets them.
internal spec fn Animation.occurrences(self) -> [Occurrence<Cue>] {
  if @schedule is some(schedule) { schedule.occurrences() } else { [] }
}

// Says that there's one crossing for each occurrence, in the order that `direction` meets them.
internal spec fn reports<Cue: Owned>(
  crossings: [Crossing<Cue>],
  occurrences: [Occurrence<Cue>],
  direction: Direction,
) -> Bool {
  crossings.size == occurrences.size and every index, crossing in crossings {
    met = occurrences[if direction is :forward { index } else { occurrences.size - 1 - index }]
    identical(crossing.cue, met.cue)
      and crossing.at.micros() == met.time
      and (crossing.direction != direction) == met.is_backward
  }
}

// Returns the whole animation repeated, reversed or stretched. Its marks are in the first pass.
// It can't repeat until a moment, since there's no timeline around it to name one in.
pub fn Animation.with_timing<Property: Key + Owned + Copy, Value: Owned, Cue: Owned>(
  self,
  timing: Timing,
) -> Animation<Property, Value, Cue> fails Reason {
  if timing.passes is :until(_) { fail :until_whole_animation }
  map = TimeMap.new(@end, timing)
  var timed = Animation<Property, Value, Cue>.empty(map.length())
  for property, inner in @lanes {
    timed.lanes[property] = Frozen.of(Lane.of_rivals([lane.Clip { start: 0, map, lane: inner }]))
  }

  for name, range in @ranges { timed.ranges[name] = range.through(map) }
  if @schedule is some(schedule) {
    timed.schedule = Frozen.of(Schedule<Cue>.clips([cues.Clip { start: 0, map, schedule }]))
  }

  timed
}

internal spec fn Animation.has_entry(self, name: Str) -> Bool {
  any entry in @entries { entry.name == name }
}

// Looks up the entry that's to be followed.
internal fn Animation.version_for(self, name: Str) -> Version<Cue> fails EditError {
  followed = @entries.find_where(entry => entry.name == name) else fail :no_entry(name)
  Version { entries: @entries, followed }
}

// A playhead that's dragged past either end stays at that end.
internal fn Animation.nearest_time(self, position: Duration) -> Ticks {
  position.micros().clamp(0, @end)
}

internal fn Animation.empty(end: Ticks) -> Animation<Property, Value, Cue> {
  Animation { end, entries: [], lanes: Map(), ranges: Map(), schedule: none }
}
