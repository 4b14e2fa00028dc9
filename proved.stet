// Laws about several calls. This file is only here for its proofs, and users can't import it.

import ./src/playhead { Playhead, Speed }
import ./src/ticks { Ticks, endless }

// Cutting a frame in two leaves the playhead in the same state, and each instant that the whole
// frame crosses is crossed by just one of the halves.
pub fn frames_add_up(
  start: Playhead,
  first: Ticks,
  second: Ticks,
  speed: Speed,
  end: Ticks,
  time: Int,
) -> Bool {
  require start.position <= end and first + second <= endless

  claim result

  var whole = copy start, halves = copy start
  all = whole.advance(first + second, speed, end).has(time)
  early = halves.advance(first, speed, end).has(time)
  late = halves.advance(second, speed, end).has(time)
  whole == halves and all == (early or late) and not (early and late)
}
