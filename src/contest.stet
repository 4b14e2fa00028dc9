// Decides which of several tracks controls their property at one moment.

import ./ticks { Ticks }

// From when a track first plays until it last does, over all of its passes.
pub data Span { start: Ticks, end: Ticks }

// When something that isn't running last ran, and when it next will.
pub data Gap { since: Ticks?, until: Ticks? }

// The gap that a track is in while it isn't running, measured in two ways.
pub data Lull {
  // Counts every pass of each loop. It says which track stopped last, and so keeps the property.
  // A reversal swaps its ends, which is why `until` is kept too.
  overall: Gap,

  // Counts only the pass that's shown of each loop. It says whether a squeeze has put one of the
  // track's edges on this very instant, where the track runs after all.
  in_pass: Gap,
}

// The lull before a clip or after it, where its first or last pass is the one that's shown.
pub fn Lull.outside(gap: Gap) -> Lull { Lull { overall: gap, in_pass: gap } }

// A track is running if it has no lull.
pub data Standing { span: Span, lull: Lull? }

pub fn Standing.has_started(self) -> Bool { @lull is none or @lull?.overall.since is not none }

// Returns the position of the rival that has control. They're in the order that they were added.
pub fn winner(rivals: [Standing]) -> Size {
  require rivals.size >= 1

  claim result < rivals.size

  // Of those that are running, the latest to start wins, and of those the last to be added.
  claim every index, rival in rivals {
    if rival.lull is none {
      rivals[result].lull is none
        and rival.span.start <= rivals[result].span.start
        and (rival.span.start < rivals[result].span.start or index <= result)
    }
  }

  // A value never falls back to an older one, or skips to one that's still to come, while nothing
  // is running.
  claim every rival in rivals {
    if rivals[result].lull is some(held)
        and rival.lull is some(lull)
        and lull.overall.since is some(since) {
      held.overall.since is some(held_since) and since <= held_since
    }
  }

  // It would be last after a stable sort by rank.
  claim every index, rival in rivals {
    rank(rival) < rank(rivals[result]) or (rank(rival) == rank(rivals[result]) and index <= result)
  }

  var best: Size = 0
  for index in 1..rivals.size {
    if rank(rivals[index]) >= rank(rivals[best]) { best = index }
  }

  best
}

// Returns the standing that rivals have together. They compete by their winner's span, and are in
// a lull for as long as all of them are.
pub inline fn joint_standing(rivals: [Standing], winner: Size) -> Standing {
  require winner < rivals.size

  claim result.span == rivals[winner].span
  claim result.lull?.overall.since == rivals[winner].lull?.overall.since
  claim (result.lull is none) == (rivals[winner].lull is none)

  var standing = rivals[winner]
  if edit standing.lull is some(lull) {
    for rival in rivals {
      other = rival.lull else continue

      // The winner is the one that stopped last overall, so that end of the gap is right already.
      // But another may be the next to run, or be nearer on either side in the pass that's shown.
      lull.overall.until = earlier(lull.overall.until, other.overall.until)
      lull.in_pass.since = later(lull.in_pass.since, other.in_pass.since)
      lull.in_pass.until = earlier(lull.in_pass.until, other.in_pass.until)
    }
  }

  standing
}

fn earlier(a: Ticks?, b: Ticks?) -> Ticks? { min(a else return b, b else return a) }

fn later(a: Ticks?, b: Ticks?) -> Ticks? { max(a else return b, b else return a) }

// A track that's running outranks one that has stopped, which outranks one that has yet to start.
pub fn rank(standing: Standing) -> (Int, Int, Int) {
  lull = standing.lull else return (2, 0, standing.span.start)
  if lull.overall.since is some(since) { return (1, since, standing.span.start) }
  (0, -standing.span.start, 0)
}
