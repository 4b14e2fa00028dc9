// A timeline is the author's list of entries, each with where it's placed. Building it resolves the
// placements, and gives an Animation.

import ./animation { Animation }
import ./assembly { Assembly }
import ./cues { Schedule }
import ./following { Placed }
import ./lane { Lane }
import ./mark { Range }
import ./placement { Place, Request, Slot }
import ./problem { BuildError, EditError, Reason }
import ./ticks { Length, endless }
import ./time_map { TimeMap, Timing }
import ./track { Track }

pub type Timeline<Property: Key + Owned, Value: Owned, Cue: Owned> {
  entries: List<Entry<Property, Value, Cue>>,
}

table Kind | is_clip: Bool {
  track    | true
  nested   | true
  wait     | true
  label    | false
  cue      | false
}

// Every kind of entry holds a small animation, so they're all placed and timed in one way.
type Entry<Property: Key + Owned, Value: Owned, Cue: Owned> {
  kind: Kind,
  content: Frozen<Animation<Property, Value, Cue>>,
  at: Place,
  offset: Duration,
  name: Text?,
  timing: Timing = Timing {},
}

pub fn Timeline.new() -> Timeline<Property, Value, Cue> { Timeline { entries: [] } }

// Adds a track, which starts `offset` after the place `at`. Other entries can be placed by its
// name.
pub fn Timeline.add(
  edit self,
  take track: Track<Property, Value>,
  take at: Place = :after_previous,
  offset: Duration = 0s,
  take name: Text? = none,
  take timing: Timing = Timing {},
) {
  var content = Animation<Property, Value, Cue>.empty(track.curve.length())
  content.lanes.put(take track.property, Frozen.of(Lane.of_curve(take track.curve)))
  @entries.push(Entry { kind: :track, content: Frozen.of(content), at, offset, name, timing })
}

// Adds another timeline that has been built. The track that wins inside it competes here by that
// track's own start. If it's named "intro", a name inside it is known here as "intro/NAME", and is
// in the first pass.
pub fn Timeline.nest(
  edit self,
  take animation: Animation<Property, Value, Cue>,
  take at: Place = :after_previous,
  offset: Duration = 0s,
  take name: Text? = none,
  take timing: Timing = Timing {},
) {
  @entries.push(Entry { kind: :nested, content: Frozen.of(animation), at, offset, name, timing })
}

// Adds a clip in which nothing happens, such as a rest before a loop repeats.
pub fn Timeline.wait(
  edit self,
  length: Length,
  take at: Place = :after_previous,
  offset: Duration = 0s,
  take name: Text? = none,
) {
  content = Animation<Property, Value, Cue>.empty(ticks.of(length))
  @entries.push(Entry { kind: :wait, content: Frozen.of(content), at, offset, name })
}

// Names a moment, for entries to be placed by and for a playhead to jump to.
pub fn Timeline.label(
  edit self,
  take name: Text,
  take at: Place = :after_previous,
  offset: Duration = 0s,
) {
  @entries.push(Entry { kind: :label, content: Frozen.of(Animation.empty(0)), at, offset, name })
}

// Adds a cue, which is reported each time that the playhead crosses it.
pub fn Timeline.cue(
  edit self,
  take cue: Cue,
  take at: Place = :after_previous,
  offset: Duration = 0s,
  take name: Text? = none,
) {
  var content = Animation<Property, Value, Cue>.empty(0)
  content.schedule = Frozen.of(Schedule<Cue>.cue(cue))
  @entries.push(Entry { kind: :cue, content: Frozen.of(content), at, offset, name })
}

// Gives a named entry a new place. Whatever is placed by it follows, at the next build.
pub fn Timeline.move(edit self, name: Str, take at: Place, offset: Duration = 0s) fails EditError {
  edit entry = @entries[@find(name)]
  entry.at = at
  entry.offset = offset
}

// Gives a named track, timeline or wait new timing, in place of what it had.
pub fn Timeline.retime(edit self, name: Str, take timing: Timing) fails EditError {
  edit entry = @entries[@find(name)]
  if not entry.kind.is_clip { fail :not_a_clip(name) }
  entry.timing = timing
}

fn Timeline.find(self, name: Str) -> Size fails EditError {
  @entries.find_where(entry => entry.name == name) else fail :no_entry(name)
}

// The timeline is left as it was, so it can be changed and built again.
pub fn Timeline.build<Property: Key + Owned + Copy, Value: Owned, Cue: Owned>(
  self,
) -> Animation<Property, Value, Cue> fails BuildError {
  // It adds no refusal of its own to those of the timings and the placements.
  claim if fails BuildError(refusal) {
    if @time_maps() returns timed {
      placement.is_true_of(@requests(timed), refusal)
    } else {
      @time_maps() fails refusal
    }
  }

  maps = @time_maps()
  requests = @requests(maps)
  var assembly = Assembly<Property, Value, Cue>.new(@entries.size)
  for index, slot in placement.resolve(requests) {
    entry = @entries[index]
    if entry.name is some(name) { assembly.add_mark(name, entry.range(name, slot)) }
    for range in requests[index].inner { assembly.add_mark(range.name, range.delayed(slot.start)) }
    assembly.add_entry(entry.placed(slot, maps[index]), entry.content.lanes)
  }

  assembly.finish()
}

// A clip that repeats until a moment has just its first pass here, since it isn't placed yet.
fn Timeline.time_maps(self) -> List<TimeMap> fails BuildError {
  claim if fails BuildError(refusal) {
    @entries.get(refusal.entry) is some(entry)
      and entry.time_map() fails reason
      and reason == refusal.reason
  }

  var maps = List<TimeMap>()
  maps.reserve(@entries.size)
  for index, entry in @entries {
    maps.push(entry.time_map() catch reason {
      fail BuildError { entry: index, name: entry.name, reason }
    })
  }

  maps
}

fn Timeline.requests(self, maps: [TimeMap]) -> List<Request> {
  List.filled_by(@entries.size, index => {
    entry = @entries[index]
    Request {
      name: entry.name,
      inner: entry.inner_ranges(maps[index]),
      place: entry.at,
      offset: entry.offset,
      length: maps[index].length(),
      until: entry.until(),
      is_clip: entry.kind.is_clip,
    }
  })
}

fn Entry.until(self) -> Frozen<Place>? {
  match @timing.passes {
    :until(:start_of(name)) => Frozen.of(Place.start_of(name))
    :until(:end_of(name)) => Frozen.of(Place.end_of(name))
    :times(_) | :forever => none
  }
}

fn Entry.time_map(self) -> TimeMap fails Reason {
  claim if fails Reason(reason) {
    (reason is :too_long and @content.end == endless and @kind is not :nested)
      or TimeMap.new(@content.end, @timing) fails reason
  }

  // A track or a wait that has reached the limit mustn't be taken for one that never ends.
  if @content.end == endless and @kind is not :nested { fail :too_long }
  TimeMap.new(@content.end, @timing)
}

// An entry that repeats until a moment gets the rest of its passes here, to fill its slot.
fn Entry.placed(self, slot: Slot, map: TimeMap) -> Placed<Cue> {
  Placed {
    name: @name,
    start: slot.start,
    map: if @timing.passes is :until(_) { map.filling(slot.end - slot.start) } else { map },
    schedule: @content.schedule,
  }
}

fn Entry.range(self, name: Str, slot: Slot) -> Range {
  Slot { start, end } = slot
  Range { name, start, end, is_label: @kind is :label, never_ends: end == endless }
}

// Returns the names inside an entry, with times that count from its start. They stay hidden if it
// has no name, so that one timeline can be nested many times.
fn Entry.inner_ranges(self, map: TimeMap) -> List<Range> {
  name = @name else return []
  @content.ranges.map((_, inner) => Range { ..inner.through(map), name: "{name}/{inner.name}" })
}
