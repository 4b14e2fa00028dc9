// Laws about several calls. This file is only here for its proofs, and users can't import it.

import ./src/player { Player, cues_join }
import ./src/playhead { Playhead, Speed }
import ./src/ticks { Length, Ticks, endless }

// Cutting a frame in two leaves the playhead in the same state, and each instant that the whole
// frame crosses is crossed by just one of the halves.
pub fn frames_add_up(
  start: Playhead,
  first: Ticks,
  second: Ticks,
  speed: Speed,
  end: Ticks,
  time: Int,
) -> Bool {
  require start.position <= end and first + second <= endless

  claim result

  var whole = copy start, halves = copy start
  all = whole.advance(first + second, speed, end).has(time)
  early = halves.advance(first, speed, end).has(time)
  late = halves.advance(second, speed, end).has(time)
  whole == halves and all == (early or late) and not (early and late)
}

fn blend(from: Int, to: Int, progress: F64) -> Int {
  if progress < 0.5 { from } else { to }
}

// A player that's given a frame in two parts reports the same cues, in the same order, and ends up
// in the same state.
pub fn cutting_a_frame_changes_nothing(
  start: Player<Int, Int, Int>,
  first: Length,
  second: Length,
) -> ProofOnly<Bool> {
  require first.micros() + second.micros() <= endless

  claim result

  var whole = copy start, halves = copy start
  all = whole.advance(first + second, blend)
  early = halves.advance(first, blend)
  spec middle = halves
  late = halves.advance(second, blend)
  prove identical(whole, halves)
  proof cues_join(start, middle, halves, early.cues, late.cues, all.cues)
  proof_only(identical(whole, halves) and all.cues == early.cues + late.cues)
}

// If a frame moves the playhead, dragging it there instead reports the same cues, in the same
// order.
pub fn playing_and_dragging_agree(start: Player<Int, Int, Int>, elapsed: Length) -> Bool {
  claim result

  var played = copy start, dragged = copy start
  frame = played.advance(elapsed, blend)
  if played.position() == start.position() { return true }
  dragged.scrub(played.position(), blend).cues == frame.cues
}
