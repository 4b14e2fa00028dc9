// Laws about several calls. This file is only here for its proofs, and users can't import it.

import ./src/easing { StepCount, steps_taken }
import ./src/player { Player, cues_join }
import ./src/playhead { Playhead, Speed }
import ./src/ticks { Length, Ticks, endless }
import ./src/time_map { TimeMap }

// Cutting a frame in two leaves the playhead in the same state, and each instant that the whole
// frame crosses is crossed by just one of the halves.
pub fn frames_add_up(
  start: Playhead,
  first: Ticks,
  second: Ticks,
  speed: Speed,
  end: Ticks,
  time: Int,
) -> Bool {
  require start.position <= end and first + second <= endless

  claim result

  var whole = copy start, halves = copy start
  all = whole.advance(first + second, speed, end).has(time)
  early = halves.advance(first, speed, end).has(time)
  late = halves.advance(second, speed, end).has(time)
  whole == halves and all == (early or late) and not (early and late)
}

fn blend(from: Int, to: Int, progress: F64) -> Int {
  if progress < 0.5 { from } else { to }
}

// A player that's given a frame in two parts reports the same cues, in the same order, and ends up
// in the same state.
pub fn cutting_a_frame_changes_nothing(
  start: Player<Int, Int, Int>,
  first: Length,
  second: Length,
) -> ProofOnly<Bool> {
  require first.micros() + second.micros() <= endless

  claim result

  var whole = copy start, halves = copy start
  all = whole.advance(first + second, blend)
  early = halves.advance(first, blend)
  spec middle = halves
  late = halves.advance(second, blend)
  prove identical(whole, halves)
  proof cues_join(start, middle, halves, early.cues, late.cues, all.cues)
  proof_only(identical(whole, halves) and all.cues == early.cues + late.cues)
}

// If a frame moves the playhead, dragging it there instead reports the same cues, in the same
// order.
pub fn playing_and_dragging_agree(start: Player<Int, Int, Int>, elapsed: Length) -> Bool {
  claim result

  var played = copy start, dragged = copy start
  frame = played.advance(elapsed, blend)
  if played.position() == start.position() { return true }
  dragged.scrub(played.position(), blend).cues == frame.cues
}

// The steps take `length`, from `start` of a clip's content. However that clip is stretched or
// squeezed, a step has been taken once a forward pass is as far through as the step's exact moment.
pub proof fn one_stretch_never_makes_a_step_late(
  map: TimeMap,
  time: Ticks,
  start: Ticks,
  length: Ticks,
  count: StepCount,
  step: Int,
) {
  require time < map.length() and not map.is_backward(time / map.pass_length)
  require 0 < length and start + length <= map.content and 1 <= step <= count
  require (start * count + step * length) * map.pass_length
    <= (time % map.pass_length) * map.content * count

  spec elapsed = map.content_time(time) - start
  claim elapsed >= length or (elapsed >= 0 and steps_taken(count, elapsed, length) >= step)

  // The tick that the step comes at is no later than its moment, so rounding down still reaches it.
  spec tick = start + step * length / count
  spec into = time % map.pass_length
  prove tick * map.pass_length <= into * map.content
  prove tick <= map.content_time(time)
}
