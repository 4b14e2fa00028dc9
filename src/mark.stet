// The named parts of an animation.

import ./ticks { Ticks, endless }
import ./time_map { TimeMap }

// A label, whose start and end are the same, or an entry that was given a name.
pub data Mark { name: Text, start: Duration, end: Duration?, is_label: Bool }

// Inside an endless timeline, a time that's too late to hold becomes `endless` too. So `end`
// doesn't say whether a range ever ends.
pub data Range { name: Text, start: Ticks, end: Ticks, is_label: Bool, never_ends: Bool = false }

// Takes a range of a clip's content to where the clip's first pass plays it.
pub fn Range.through(self, map: TimeMap) -> Range {
  a = map.clip_time(0, @start)
  b = map.clip_time(0, @end)
  Range { ..self, start: min(a, b), end: max(a, b) }
}

pub fn Range.delayed(self, delay: Ticks) -> Range {
  Range { ..self, start: min(@start + delay, endless), end: min(@end + delay, endless) }
}

pub fn Range.mark(self) -> Mark {
  Mark { name: @name, start: ticks.duration(@start), end: ticks.finite(@end), is_label: @is_label }
}
