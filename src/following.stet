// Keeps a playhead's place by one entry of a timeline, when the timeline has changed.

import ./cues { Clip, Schedule, Spot }
import ./playhead { Companion, Direction, Playhead }
import ./ticks { Ticks, endless }
import ./time_map { TimeMap, Window }

// One of a timeline's own entries, as it was built.
pub data Placed<Cue: Owned> {
  name: Text?,
  start: Ticks,
  map: TimeMap,
  schedule: Frozen<Schedule<Cue>>?,
}

fn Placed.end(self) -> Ticks { min(@start + @map.length(), endless) }

// Returns none if the entry has no cues.
fn Placed.cues(self) -> Clip<Cue>? { Clip { start: @start, map: @map, schedule: try @schedule } }

// Where a playhead is, compared with an entry.
type Region = before | within | after

fn Placed.region(self, playhead: Playhead) -> Region {
  // An entry that takes no time is ahead of the playhead or behind it, as a cue would be.
  if @map.length() == 0 {
    is_behind = playhead.has_passed(@start, playhead.direction)
    return if is_behind == (playhead.direction is :forward) { :after } else { :before }
  }

  if playhead.position < @start {
    :before
  } else if playhead.position < @end() or @end() == endless {
    :within
  } else {
    :after
  }
}

// Returns the playhead for an animation that ends at `end`, in which the entry that `was` is `now`.
pub fn follow<Cue: Owned>(
  playhead: Playhead,
  was: Placed<Cue>,
  now: Placed<Cue>,
  end: Ticks,
) -> Playhead {
  region = was.region(playhead)
  var moved = copy playhead
  moved.shift(destination(playhead.position, region, was, now), end)

  // A playhead that lands on one of the entry's edges stays on its own side of that edge.
  edges = [
    Companion { was: was.start, now: now.start },
    Companion { was: was.end(), now: now.end() },
  ]
  moved.nudge(playhead, edges.filter(edge => edge.now == moved.position), end)

  // Elsewhere the playhead has kept its distance from the entry, just as the cues have.
  is_at_end = playhead.position == was.end() and was.map.length() > 0
  if region is :within or (region is :after and (is_at_end or now.end() == endless)) {
    moved.nudge(playhead, own_cues(playhead.position, was, now), end)
  }

  moved.drop_carry_if_moved(playhead)
  moved
}

// The result may be past either end of the animation.
fn destination<Cue: Owned>(
  position: Ticks,
  region: Region,
  was: Placed<Cue>,
  now: Placed<Cue>,
) -> Int {
  match region {
    :before => now.start - (was.start - position)
    :within => now.start + was.map.same_place(position - was.start, now.map)
    :after => if now.end() == endless { position } else { now.end() + (position - was.end()) }
  }
}

// Returns those of the entry's own cues that are nearest to a position: the last before it, the
// first and last at it, and the first after it. If those stay on their side, they all do.
fn own_cues<Cue: Owned>(position: Ticks, was: Placed<Cue>, now: Placed<Cue>) -> List<Companion> {
  if was.map.content != now.map.content or was.map.course != now.map.course { return [] }
  clip = was.cues() else return []
  schedule = now.schedule else return []

  at = Window { from: position, to: position + 1 }
  searches: List<(Window, Direction)> = [
    (Window { from: 0, to: position }, :backward),
    (at, :forward),
    (at, :backward),
    (Window { from: position + 1, to: endless + 1 }, :forward),
  ]

  searches.filter_map(((window, direction)) => {
    Spot { pass, time } = try clip.first_met(window, direction, now.map.passes)

    // If it isn't there any more, the content has changed.
    _ = try schedule.first_met(Window { from: time, to: time + 1 }, :forward)
    Companion {
      was: was.start + was.map.clip_time(pass, time),
      now: now.start + now.map.clip_time(pass, time),
    }
  })
}
