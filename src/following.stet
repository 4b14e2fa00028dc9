// Keeps a playhead's place by one entry of a timeline, when the timeline has changed.

import ./cues { Clip, Schedule, Spot }
import ./playhead { Companion, Direction, Playhead }
import ./ticks { Ticks, endless }
import ./time_map { TimeMap, Window }
import ./walk { Walk }

// One of a timeline's own entries, as it was built.
pub data Placed<Cue: Owned> {
  name: Text?,
  start: Ticks,
  map: TimeMap,
  schedule: Frozen<Schedule<Cue>>?,
}

pub fn Placed.end(self) -> Ticks { min(@start + @map.length(), endless) }

// Returns none if the entry has no cues.
pub fn Placed.cues(self) -> Clip<Cue>? {
  Clip { start: @start, map: @map, schedule: try @schedule }
}

// Where a playhead is, compared with an entry.
type Region = before | within | after

fn Placed.region(self, playhead: Playhead) -> Region {
  // An entry that takes no time is ahead of the playhead or behind it, as a cue would be.
  if @map.length() == 0 {
    is_behind = playhead.has_passed(@start, playhead.direction)
    return if is_behind == (playhead.direction is :forward) { :after } else { :before }
  }

  if playhead.position < @start {
    :before
  } else if playhead.position < @end() or @end() == endless {
    :within
  } else {
    :after
  }
}

// A timeline's entries, and which of them is followed.
pub data Version<Cue: Owned> { entries: [Placed<Cue>], followed: Size }
  where followed < entries.size

fn Version.entry(self) -> read Placed<Cue> { @entries[@followed] }

// Returns where a playhead goes when its timeline changes to one that ends at `end`.
pub fn follow<Cue: Owned>(
  playhead: Playhead,
  before: Version<Cue>,
  after: Version<Cue>,
  end: Ticks,
) -> Playhead {
  claim result.position <= end and result.direction == playhead.direction
  claim if identical(before, after) and playhead.position <= end { result == playhead }

  // Away from the entry, the playhead keeps its distance, and its place among the cues under it.
  spec lead = after.entry().start - before.entry().start
  claim if playhead.position < before.entry().start { result.has_shifted(playhead, lead, end) }
  claim if playhead.position > before.entry().end() and after.entry().end() < endless {
    result.has_shifted(playhead, after.entry().end() - before.entry().end(), end)
  }

  was = before.entry()
  now = after.entry()
  region = was.region(playhead)
  var moved = copy playhead
  moved.shift(destination(playhead.position, region, was, now), end)

  // A playhead that lands on one of the entry's edges stays on its own side of that edge.
  edges = [
    Companion { was: was.start, now: now.start },
    Companion { was: was.end(), now: now.end() },
  ]
  moved.nudge(playhead, edges.filter(edge => edge.now == moved.position), end)

  // Elsewhere the playhead has kept its distance from the entry, just as the cues have.
  is_at_end = playhead.position == was.end() and was.map.length() > 0
  if region is :within or (region is :after and (is_at_end or now.end() == endless)) {
    cues = own_cues(playhead.position, was, now) + other_cues(moved.position, before, after)
    moved.nudge(playhead, cues, end)
  }

  moved.drop_carry_if_moved(playhead)
  moved
}

// The result may be past either end of the animation.
fn destination<Cue: Owned>(
  position: Ticks,
  region: Region,
  was: Placed<Cue>,
  now: Placed<Cue>,
) -> Int {
  match region {
    :before => now.start - (was.start - position)
    :within => now.start + was.map.same_place(position - was.start, now.map)
    :after => if now.end() == endless { position } else { now.end() + (position - was.end()) }
  }
}

// Returns those of the entry's own cues that are nearest to a position: the last before it, the
// first and last at it, and the first after it. If those stay on their side, they all do.
fn own_cues<Cue: Owned>(position: Ticks, was: Placed<Cue>, now: Placed<Cue>) -> List<Companion> {
  if was.map.content != now.map.content or was.map.course != now.map.course { return [] }
  clip = was.cues() else return []
  schedule = now.schedule else return []

  at = Window { from: position, to: position + 1 }
  searches: List<(Window, Direction)> = [
    (Window { from: 0, to: position }, :backward),
    (at, :forward),
    (at, :backward),
    (Window { from: position + 1, to: endless + 1 }, :forward),
  ]

  searches.filter_map(((window, direction)) => {
    Spot { pass, time } = try clip.first_spot(window, direction, now.map.passes)

    // If it isn't there any more, the content has changed.
    _ = try schedule.first_time(Window { from: time, to: time + 1 }, :forward)
    Companion {
      was: was.start + was.map.clip_time(pass, time),
      now: now.start + now.map.clip_time(pass, time),
    }
  })
}

// Returns the nearest cue that keeps its distance before the entry's start, and one that stays at
// its end. The playhead is going to `target`, which isn't past that end, so no others can matter.
fn other_cues<Cue: Owned>(
  target: Ticks,
  before: Version<Cue>,
  after: Version<Cue>,
) -> List<Companion> {
  was = before.entry()
  now = after.entry()
  var found = List<Companion>()
  leading = Window { from: was.start - max(now.start - target, 0), to: was.start + 1 }
  if last_shifted(leading, now.start - was.start, before, after) is some(cue) { found.push(cue) }

  if was.end() == endless or now.end() == endless { return found }
  at_end = Window { from: was.end(), to: was.end() + 1 }
  if last_shifted(at_end, now.end() - was.end(), before, after) is some(cue) { found.push(cue) }
  found
}

// Returns the last of the other entries' cues in a window that the change has made `shift` later.
fn last_shifted<Cue: Owned>(
  window: Window,
  shift: Int,
  before: Version<Cue>,
  after: Version<Cue>,
) -> Companion? {
  is_left_out = moved_otherwise(shift, before, after)
  shifted = Window { from: window.from + shift, to: window.to + shift }
  old_cues = Walk.new(before.cues_of_others(is_left_out), window, :backward)
  new_cues = Walk.new(after.cues_of_others(is_left_out), shifted, :backward)
  last_match(old_cues, new_cues, window, shift)
}

// Says of each entry whether it has only moved, and by some other amount than `shift`, so that none
// of its cues can have moved that far. That's only known if the entries are the same ones.
fn moved_otherwise<Cue: Owned>(
  shift: Int,
  before: Version<Cue>,
  after: Version<Cue>,
) -> List<Bool> {
  if not before.lines_up_with(after) {
    return List.filled(max(before.entries.size, after.entries.size), false)
  }

  List.filled_by(before.entries.size, index => {
    was = before.entries[index]
    now = after.entries[index]
    was.map == now.map and now.start - was.start != shift
  })
}

// Returns the last old cue in a window that has a new cue just `shift` later. Cues can't be
// compared, so that's how one is recognized. The two walks take turns to skip back to each other.
fn last_match<Cue: Owned>(
  take old_cues: Walk<Cue>,
  take new_cues: Walk<Cue>,
  window: Window,
  shift: Int,
) -> Companion? {
  var to = window.to
  loop {
    was = try old_cues.skip_to(Window { ..window, to })
    now = try new_cues.skip_to(Window { from: window.from + shift, to: was + shift + 1 })
    if now == was + shift { return Companion { was, now } }
    to = now - shift + 1
  }
}

// Says whether the two have the same entries in the same order, as far as can be told.
fn Version.lines_up_with(self, other: Version<Cue>) -> Bool {
  if @entries.size != other.entries.size { return false }
  for index, own in @entries {
    theirs = other.entries[index]
    if own.name != theirs.name or (own.schedule is none) != (theirs.schedule is none) {
      return false
    }
  }

  true
}

fn Version.cues_of_others(self, is_left_out: [Bool]) -> Schedule<Cue> {
  var clips = List<Clip<Cue>>()
  clips.reserve(@entries.size)
  for index, entry in @entries {
    if index != @followed and not is_left_out[index] and entry.cues() is some(clip) {
      clips.push(clip)
    }
  }

  :clips(clips)
}
