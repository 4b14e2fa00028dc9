// Steps are crowded when there are more of them than ticks between their two keyframes. The first
// ones then share a tick with the keyframe that they leave, and two rules meet there: a keyframe
// shows its own value at its own instant, and a stretch never makes a step late.
//
// Say that x goes from 0 to 4 in 2 ticks and 4 steps, so the first step shares tick 0. As written,
// that step is never seen. Stretched to 6 ticks, there's room to keep both rules:
//
//   time outside        0    1      2      3    4      5      6
//   the track's tick    0    0      0      1    1      1      2
//   lean                on   after  after  on   after  after  on
//   x                   0    1      1      3    3      3      4
//
// The track's tick alone can't tell time 0 from times 1 and 2, so a lean goes with it:
// 1. A lane `needs_lean` if any of its tracks has steps that `are_crowded`. No other lane pays for
//    working one out.
// 2. `Lane.stack` starts `:on` the playhead's tick, and takes the lean `through` each clip on the
//    way down to a track. `Lane.control` is a shortcut that carries no lean, so such a lane doesn't
//    use it, even if all of its keyframes are fixed.
// 3. On a keyframe's tick, `Curve.sample` asks whether the lean `shows_steps`.

import ./easing { Easing }
import ./time_map { TimeMap }

// `length` is the time from the keyframe before.
pub fn are_crowded(easing: Easing, length: Int) -> Bool {
  easing is :steps(count) and 0 < length < count
}

// Where the moment that's shown lies, beside the very instant that its tick is due.
//
// A track treats `before` like `on`, but a reversal has to tell them apart. It turns `after` into
// `before`, and a second one has to turn that back, while `on` stays as it is.
pub type Lean = before | on | after

table Lean.reversed(self) -> Lean {
  :before => :after
  :on     => :on
  :after  => :before
}

// Returns the lean of a clip's content, given this one at a time of the clip's own.
pub fn Lean.through(self, map: TimeMap, time: Int) -> Lean {
  pass = map.pass_at(time)

  // A stretch rounds its content's time down, whichever way the pass runs.
  is_stretching = map.pass_length > map.content and 0 <= time < map.length()
  if is_stretching and time != map.clip_time(pass, map.content_time(time)) { return :after }
  if map.is_backward(pass) { @reversed() } else { self }
}

// Says whether a keyframe's tick shows the steps that share it, in place of the keyframe itself.
// `easing` is for the way to the next keyframe.
pub fn Lean.shows_steps(self, easing: Easing) -> Bool { self is :after and easing is :steps(_) }
