// Searches a schedule's cues again and again, in a window that closes in from one side. Each search
// carries on from the last, and looks again only at the clips whose next cue it has to skip.

import ./cues { Clip, Schedule, Spot, Visit }
import ./playhead { Direction }
import ./time_map { Window }

pub type Walk<Cue: Owned> { direction: Direction, leads: Heap<Lead<Cue>> }

// The next cue of one clip, and the way to its others. A cue by itself has no others.
type Lead<Cue: Owned> { time: Int, rest: Box<ClipWalk<Cue>>? }

// `inner` goes through the content in `pass`, once a pass has been reached.
type ClipWalk<Cue: Owned> { clip: Clip<Cue>, pass: Int?, inner: Walk<Cue> }

pub fn Walk.new(schedule: Schedule<Cue>, window: Window, direction: Direction) -> Walk<Cue> {
  var walk = Walk<Cue>.empty(direction)
  walk.add(schedule, 0, window)
  walk
}

fn Walk.empty(direction: Direction) -> Walk<Cue> { Walk { direction, leads: Heap() } }

// Skips the cues that come before a window, and returns the time of the first that's met in it. The
// window has to be the one that was last given, or what's left of it further on.
pub fn Walk.skip_to(edit self, window: Window) -> Int? {
  // allow(may-not-terminate): each call goes one level into the schedule, and each lead moves on.
  loop {
    time = (try @leads.peek()).time
    if window.has(time) { return time }
    skipped = @leads.pop((a, b) => a.is_before(b, @direction)) else never
    if take skipped.rest is some(rest) { @resume(rest, window) }
  }
}

fn Walk.restart(edit self, direction: Direction) {
  @direction = direction
  @leads.clear()
}

fn Walk.add(edit self, schedule: Schedule<Cue>, start: Int, window: Window) {
  :clips(clips) = schedule else {
    if window.has(start) { @push(Lead { time: start, rest: none }) }
    return
  }

  for clip in clips {
    at = start + clip.start
    if window.to <= at or at + clip.map.length() < window.from { continue }

    // Its cues join this walk's own, so that plain nesting costs nothing when they're skipped.
    if clip.map.is_plain() {
      @add(clip.schedule, at, window)
    } else {
      moved = Clip { ..clip, start: at }
      @resume(Box.of(ClipWalk { clip: moved, pass: none, inner: Walk.empty(@direction) }), window)
    }
  }
}

fn Walk.resume(edit self, take rest: Box<ClipWalk<Cue>>, window: Window) {
  if rest.next_time(window, @direction) is some(time) { @push(Lead { time, rest }) }
}

fn Walk.push(edit self, take lead: Lead<Cue>) {
  @leads.push(lead, (a, b) => a.is_before(b, @direction))
}

fn Lead.is_before(self, other: Lead<Cue>, direction: Direction) -> Bool {
  if direction is :forward { @time < other.time } else { @time > other.time }
}

// Like `Clip.first_spot`, but it carries on with the walk through the pass that it's in.
fn ClipWalk.next_time(edit self, outer: Window, direction: Direction) -> Int? {
  for Visit { pass, content } in @clip.visits(outer, direction, @clip.map.passes) {
    if @pass != pass {
      @pass = pass
      @inner.restart(@clip.way_in(pass, direction))
      @inner.add(@clip.schedule, 0, content)
    }

    if @inner.skip_to(content) is some(time) { return @clip.time_of(Spot { pass, time }) }
  }

  none
}
