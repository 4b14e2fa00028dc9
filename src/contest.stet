// Decides which of several tracks controls their property at one moment.

import ./ticks { Ticks }

// From when a track first plays until it last does, over all of its passes.
pub data Span { start: Ticks, end: Ticks }

// When something that isn't running last ran, and when it next will.
pub data Gap { since: Ticks?, until: Ticks? }

// `in_pass` is the same gap, but counts only the pass that's shown of each loop.
pub data Lull { since: Ticks?, until: Ticks?, in_pass: Gap }

// The lull before a clip or after it, where its first or last pass is the one that's shown.
pub fn Lull.outside(since: Ticks?, until: Ticks?) -> Lull {
  Lull { since, until, in_pass: Gap { since, until } }
}

// A track is running if it has no lull.
pub data Standing { span: Span, lull: Lull? }

pub fn Standing.has_started(self) -> Bool { @lull is none or @lull?.since is not none }

// Returns the position of the rival that has control. They're in the order that they were added.
pub fn winner(rivals: [Standing]) -> Size {
  require rivals.size >= 1

  claim result < rivals.size

  // Of those that are running, the latest to start wins, and of those the last to be added.
  claim every index, rival in rivals {
    if rival.lull is none {
      rivals[result].lull is none
        and rival.span.start <= rivals[result].span.start
        and (rival.span.start < rivals[result].span.start or index <= result)
    }
  }

  // A value never falls back to an older one, or skips to one that's still to come, while nothing
  // is running.
  claim every rival in rivals {
    if rivals[result].lull is some(held)
        and rival.lull is some(lull)
        and lull.since is some(since) {
      held.since is some(held_since) and since <= held_since
    }
  }

  // It would be last after a stable sort by rank.
  claim every index, rival in rivals {
    rank(rival) < rank(rivals[result]) or (rank(rival) == rank(rivals[result]) and index <= result)
  }

  var best: Size = 0
  for index in 1..rivals.size {
    if rank(rivals[index]) >= rank(rivals[best]) { best = index }
  }

  best
}

// Returns the standing that rivals have together, which is the one that their winner earns.
pub inline fn joint_standing(rivals: [Standing], winner: Size) -> Standing {
  require winner < rivals.size

  claim result.span == rivals[winner].span and result.lull?.since == rivals[winner].lull?.since
  claim (result.lull is none) == (rivals[winner].lull is none)

  var standing = rivals[winner]

  // The winner stopped last, but another track may be the next to run, or be nearer in its pass.
  if edit standing.lull is some(lull) {
    for rival in rivals {
      other = rival.lull else continue
      lull.until = earlier(lull.until, other.until)
      lull.in_pass = Gap {
        since: later(lull.in_pass.since, other.in_pass.since),
        until: earlier(lull.in_pass.until, other.in_pass.until),
      }
    }
  }

  standing
}

fn earlier(a: Ticks?, b: Ticks?) -> Ticks? { min(a else return b, b else return a) }

fn later(a: Ticks?, b: Ticks?) -> Ticks? { max(a else return b, b else return a) }

// A track that's running outranks one that has stopped, which outranks one that has yet to start.
pub fn rank(standing: Standing) -> (Int, Int, Int) {
  lull = standing.lull else return (2, 0, standing.span.start)
  if lull.since is some(since) { return (1, since, standing.span.start) }
  (0, -standing.span.start, 0)
}
