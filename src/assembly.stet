// Puts an animation together from a timeline's entries, once each has been placed.

import ./animation { Animation }
import ./cues { Schedule }
import ./following { Placed }
import ./lane { Lane }
import ./mark { Range }

// The animation gets its lanes and its schedule at the end, when all of their clips are known.
pub type Assembly<Property: Key + Owned, Value: Owned, Cue: Owned> {
  animation: Animation<Property, Value, Cue>,
  rivals: Map<Property, List<lane.Clip<Value>>>,
  cued: List<cues.Clip<Cue>>,
}

pub fn Assembly.new(entry_count: Size) -> Assembly<Property, Value, Cue> {
  var animation = Animation<Property, Value, Cue>.empty(0)
  animation.entries.reserve(entry_count)
  Assembly { animation, rivals: Map(), cued: [] }
}

pub fn Assembly.add_mark(edit self, name: Str, take range: Range) {
  @animation.ranges[name] = range
}

// Entries have to come in the order that they were added to the timeline, which breaks ties.
pub fn Assembly.add_entry<Property: Key + Owned + Copy, Value: Owned, Cue: Owned>(
  edit self,
  take entry: Placed<Cue>,
  lanes: Map<Property, Frozen<Lane<Value>>>,
) {
  for property, inner in lanes {
    clip = lane.Clip { start: entry.start, map: entry.map, lane: inner }
    @rivals.get_or_insert(property, []).push(clip)
  }

  if entry.cues() is some(clip) { @cued.push(clip) }
  @animation.end = max(@animation.end, entry.end())
  @animation.entries.push(entry)
}

pub fn Assembly.finish<Property: Key + Owned + Copy, Value: Owned, Cue: Owned>(
  take self,
) -> Animation<Property, Value, Cue> {
  var animation = take @animation
  animation.lanes.reserve(@rivals.size)
  for property, clips in take @rivals {
    animation.lanes[property] = Frozen.of(Lane.of_rivals(clips))
  }

  if not @cued.is_empty() {
    animation.schedule = Frozen.of(Schedule<Cue>.clips(take @cued))
  }

  animation
}
