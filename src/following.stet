// Keeps a playhead's place by one entry of a timeline, when the timeline has changed.

import ./playhead { Companion, Playhead }
import ./ticks { Ticks, endless }
import ./time_map { TimeMap }

// One of a timeline's own entries, as it was built.
pub data Placed { name: Text?, start: Ticks, map: TimeMap }

fn Placed.end(self) -> Ticks { min(@start + @map.length(), endless) }

// Where a playhead is, compared with an entry.
type Region = before | within | after

fn Placed.region(self, playhead: Playhead) -> Region {
  // An entry that takes no time is ahead of the playhead or behind it, as a cue would be.
  if @map.length() == 0 {
    is_behind = playhead.has_passed(@start, playhead.direction)
    return if is_behind == (playhead.direction is :forward) { :after } else { :before }
  }

  if playhead.position < @start {
    :before
  } else if playhead.position < @end() or @end() == endless {
    :within
  } else {
    :after
  }
}

// Returns the playhead for an animation that ends at `end`, in which the entry that `was` is `now`.
pub fn follow(playhead: Playhead, was: Placed, now: Placed, end: Ticks) -> Playhead {
  region = was.region(playhead)
  var moved = copy playhead
  moved.shift(destination(playhead.position, region, was, now), end)

  // A playhead that lands on one of the entry's edges stays on its own side of that edge.
  edges = [
    Companion { was: was.start, now: now.start },
    Companion { was: was.end(), now: now.end() },
  ]
  moved.nudge(playhead, edges.filter(edge => edge.now == moved.position), end)

  moved.drop_carry_if_moved(playhead)
  moved
}

// The result may be past either end of the animation.
fn destination(position: Ticks, region: Region, was: Placed, now: Placed) -> Int {
  match region {
    :before => now.start - (was.start - position)
    :within => now.start + was.map.same_place(position - was.start, now.map)
    :after => if now.end() == endless { position } else { now.end() + (position - was.end()) }
  }
}
