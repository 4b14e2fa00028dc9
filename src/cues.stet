// Finds the cues in a window of time. There are three ways:
// - `Schedule.within` lists them all, as a frame has to.
// - `Schedule.first_time` and `Clip.first_spot` find just the first. They keep nothing, and look at
//   every clip, so they're for a single search.
// - A `Walk`, in walk.stet, finds the first again and again as the window shrinks.

part laws/cues

import ./in_order { any_stable_sort_agrees, filter_in_order, in_order }
import ./playhead { Direction }
import ./ticks { Ticks }
import ./time_map { TimeMap, Window }

// A cue by itself is at time 0. Clips without cues are left out, so their passes cost nothing.
pub type Schedule<Cue: Owned> = cue(Cue) | clips(List<Clip<Cue>>)

pub data Clip<Cue: Owned> { start: Ticks, map: TimeMap, schedule: Frozen<Schedule<Cue>> }

// `is_backward` says that the cue's own timeline runs against the one that `time` is in.
pub data Occurrence<Cue: Owned> { cue: Cue, time: Int, is_backward: Bool }

// Every cue of every pass, in the order that forward playback meets them.
pub spec fn Schedule.occurrences(self) -> [Occurrence<Cue>] {
  claim every j in 0..result.size {
    every i in 0..j { result[i].time <= result[j].time }
  }

  match self {
    :cue(cue) => [Occurrence { cue, time: 0, is_backward: false }]
    :clips(clips) => in_order(
      clips.flat_map(clip => clip.all_passes(clip.schedule.occurrences())),
      occurrence => occurrence.time,
    )
  }
}

spec fn Clip.all_passes(self, inner: [Occurrence<Cue>]) -> List<Occurrence<Cue>> {
  range_list(0, @map.passes).flat_map(pass => @one_pass(pass, during(inner, 0, @map.content + 1)))
}

spec fn Clip.one_pass(self, pass: Int, inner: [Occurrence<Cue>]) -> List<Occurrence<Cue>> {
  (if @map.is_backward(pass) { inner.reversed() } else { inner }).map(
    occurrence => @played(pass, occurrence)
  )
}

spec fn Clip.played(self, pass: Int, inner: Occurrence<Cue>) -> Occurrence<Cue> {
  Occurrence {
    cue: inner.cue,
    time: @start + @map.due(pass, inner.time),
    is_backward: inner.is_backward != @map.is_backward(pass),
  }
}

pub spec fn during<Cue: Owned>(all: [Occurrence<Cue>], from: Int, to: Int) -> [Occurrence<Cue>] {
  all.filter(occurrence => from <= occurrence.time < to)
}

// Returns the occurrences in the order that forward playback meets them. That order doesn't depend
// on the window, so cutting a window in two just cuts the list in two.
pub fn Schedule.within<Cue: Owned + Copy>(self, window: Window) -> List<Occurrence<Cue>> {
  claim identical(result, during(@occurrences(), window.from, window.to))

  var found = List<Occurrence<Cue>>()
  match self {
    :cue(cue) => if window.has(0) { found.push(Occurrence { cue, time: 0, is_backward: false }) }
    :clips(clips) => {
      for done, clip in clips {
        invariant identical(found, during(unsorted(clips[..done]), window.from, window.to))

        clip.collect(window, edit found)
      }

      spec collected = found

      // The sort is stable, so cues at one instant stay in order of their clips and passes.
      found.sort_by_int(occurrence => occurrence.time)
      proof sorted_window(clips, window, collected, found)
    }
  }

  found
}

fn Clip.collect<Cue: Owned + Copy>(self, outer: Window, edit found: List<Occurrence<Cue>>) {
  spec all = @schedule.occurrences()
  claim identical(found, old found + during(@all_passes(all), outer.from, outer.to))

  window = Window { from: outer.from - @start, to: outer.to - @start }
  passes = @map.passes_in(window)
  proof @skip_passes(outer, 0, passes.from)
  for pass in passes.from..passes.to {
    invariant identical(found, old found + @heard(outer, pass))

    is_backward = @map.is_backward(pass)
    var inner = @schedule.within(@map.content_window(pass, window))
    if is_backward { inner.reverse() }
    spec (before, met) = (found, inner)
    for done, occurrence in take inner {
      invariant identical(found, before + met[..done].map(each => @played(pass, each)))

      time = @start + @map.clip_time(pass, occurrence.time)
      found.push(Occurrence {
        cue: take occurrence.cue,
        time,
        is_backward: occurrence.is_backward != is_backward,
      })
    }

    proof @one_more_pass(outer, pass, @map.content_window(pass, window))
  }

  proof @skip_passes(outer, passes.to, @map.passes)
}

// A cue of a clip, as the pass that it's in and its time in the content.
pub data Spot { pass: Int, time: Ticks }

// Returns the time of the first cue in a window that's met going in `direction`. Unlike `within`,
// it doesn't visit the rest, so the window may hold any number of passes.
pub fn Schedule.first_time(self, window: Window, direction: Direction) -> Int? {
  claim if result is some(time) { window.has(time) }

  match self {
    :cue(_) => if window.has(0) { 0 } else { none }
    :clips(clips) => {
      times = clips.filter_map(
        clip => clip.time_of(try clip.first_spot(window, direction, clip.map.passes))
      )

      if direction is :forward { times.min() } else { times.max() }
    }
  }
}

// The same for one clip, of which only the first `pass_count` passes are looked at.
pub fn Clip.first_spot(self, outer: Window, direction: Direction, pass_count: Int) -> Spot? {
  claim if result is some(spot) {
    0 <= spot.pass < min(pass_count, @map.passes)
      and spot.time <= @map.content
      and outer.has(@start + @map.due(spot.pass, spot.time))
  }

  for Visit { pass, content } in @visits(outer, direction, pass_count) {
    if @schedule.first_time(content, @way_in(pass, direction)) is some(time) {
      return Spot { pass, time }
    }
  }

  none
}

// A pass that a search looks in, and the times of the content that it looks at there.
pub data Visit { pass: Int, content: Window }

pub type Visits { map: read TimeMap, window: Window, direction: Direction, passes_left: Window }

// Returns the passes that a window touches, in the order that they're met. Each whole pass has a
// cue, so a search for one ends within a few of them.
pub fn Clip.visits(self, outer: Window, direction: Direction, pass_count: Int) -> Visits {
  window = Window { from: outer.from - @start, to: outer.to - @start }
  touched = @map.passes_in(window)
  passes_left = Window { ..touched, to: min(touched.to, pass_count) }
  Visits { map: @map, window, direction, passes_left }
}

pub Visits is Iterator {
  fn next(edit self) -> Visit? {
    Window { from, to } = @passes_left
    if from >= to { return none }
    pass = if @direction is :forward { from } else { to - 1 }
    if @direction is :forward { @passes_left.from += 1 } else { @passes_left.to -= 1 }
    Visit { pass, content: @map.content_window(pass, @window) }
  }
}

// Returns the direction that a search takes through the content in one pass.
pub fn Clip.way_in(self, pass: Int, direction: Direction) -> Direction {
  if @map.is_backward(pass) { direction.opposite() } else { direction }
}

// Returns when a spot comes, in the timeline that holds the clip.
pub inline fn Clip.time_of(self, spot: Spot) -> Int {
  @start + @map.clip_time(spot.pass, spot.time)
}
