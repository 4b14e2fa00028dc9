// Finds each time that a cue occurs in a window of time.

import ./ticks { Ticks }
import ./time_map { TimeMap, Window }

// A cue by itself is at time 0. Clips without cues are left out, so their passes cost nothing.
pub type Schedule<Cue: Owned> = cue(Cue) | clips(List<Clip<Cue>>)

pub data Clip<Cue: Owned> { start: Ticks, map: TimeMap, schedule: Frozen<Schedule<Cue>> }

// `is_backward` says that the cue's own timeline runs against the one that `time` is in.
pub data Occurrence<Cue: Owned> { cue: Cue, time: Int, is_backward: Bool }

// Returns the occurrences in the order that forward playback meets them. That order doesn't depend
// on the window, so cutting a window in two just cuts the list in two.
pub fn Schedule.within<Cue: Owned + Copy>(self, window: Window) -> List<Occurrence<Cue>> {
  var found = List<Occurrence<Cue>>()
  match self {
    :cue(cue) => if window.has(0) { found.push(Occurrence { cue, time: 0, is_backward: false }) }
    :clips(clips) => {
      for clip in clips { clip.collect(window, edit found) }

      // The sort is stable, so cues at one instant stay in order of their clips and passes.
      found.sort_by_int(occurrence => occurrence.time)
    }
  }

  found
}

fn Clip.collect<Cue: Owned + Copy>(self, outer: Window, edit found: List<Occurrence<Cue>>) {
  window = Window { from: outer.from - @start, to: outer.to - @start }
  passes = @map.passes_in(window)
  for pass in passes.from..passes.to {
    is_backward = @map.is_backward(pass)
    var inner = @schedule.within(@map.content_window(pass, window))
    if is_backward { inner.reverse() }
    for occurrence in take inner {
      time = @start + @map.clip_time(pass, occurrence.time)
      found.push(Occurrence {
        cue: take occurrence.cue,
        time,
        is_backward: occurrence.is_backward != is_backward,
      })
    }
  }
}
