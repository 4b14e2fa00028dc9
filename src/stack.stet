// The tracks that lie beneath one another at one moment, which open keyframes take their values
// from.

part laws/stack

import ./contest { Standing }
import ./in_order { any_stable_sort_agrees, filter_in_order, in_order, in_order_keeps }
import ./ticks { endless }
import ./track { Sample }

// The standing is that of the track on top. A stack is open if what's beneath it shows through.
pub type Stack<Value: Owned> {
  pub readonly standing: Standing,
  is_open: Bool,
  layers: Layers<Value>,
}
  claim match @layers {
    :track(sample) => @is_open == sample.is_open()
    :clips(stacks) => stacks.size >= 1 and @is_open == stacks.all(stack => stack.is_open)
  }

// A timeline's stack holds one for each of its clips, lowest first, so nested tracks stay together.
type Layers<Value: Owned> = track(Sample<Value>) | clips(List<Stack<Value>>)

// What a stack shows, if every track in it is read over the one beneath.
pub spec fn Stack.shown(
  self,
  beneath: Value,
  interpolate: fn(Value, Value, F64) -> Value,
) -> Value {
  match @layers {
    :track(sample) => sample.shown(beneath, interpolate)
    :clips(stacks) => piled(stacks, beneath, interpolate)
  }
}

spec fn piled<Value: Owned>(
  stacks: [Stack<Value>],
  beneath: Value,
  interpolate: fn(Value, Value, F64) -> Value,
) -> Value {
  if stacks.size == 0 { return beneath }
  stacks[stacks.size - 1].shown(piled(stacks[..stacks.size - 1], beneath, interpolate), interpolate)
}

pub spec fn Stack.top(self) -> Sample<Value> {
  match @layers {
    :track(sample) => sample
    :clips(stacks) => stacks[stacks.size - 1].top()
  }
}

spec fn with_standings<Value: Owned>(
  stacks: [Stack<Value>],
  standings: [Standing],
) -> [Stack<Value>] {
  require stacks.size == standings.size

  range_list(0, stacks.size).map(index => Stack { ..stacks[index], standing: standings[index] })
}

// The rivals that have started, lowest first. Those that tie stay in the order that they were
// added.
spec fn in_place<Value: Owned>(rivals: [Stack<Value>]) -> [Stack<Value>] {
  in_order(rivals.filter(rival => rival.standing.has_started()), rival => rival.height())
}

// The last to stop is on top, as if a running track stopped last of all, and then the last to
// start.
spec fn Stack.height(self) -> Int {
  stopped = if @standing.lull is some(lull) { lull.overall.since else 0 } else { endless + 1 }
  stopped * (endless + 1) + @standing.span.start
}

pub fn Stack.of_track(sample: Sample<Value>, standing: Standing) -> Stack<Value> {
  Stack { standing, is_open: sample.is_open(), layers: :track(sample) }
}

// Stacks a timeline's clips, in the order that they were added. Each comes with its content's own
// standing, and competes by the one that `standings` gives it in this timeline.
pub fn Stack.of_rivals(take rivals: List<Stack<Value>>, standings: [Standing]) -> Stack<Value> {
  require rivals.size == standings.size and rivals.size >= 1

  spec all = with_standings(old rivals, standings)
  claim if all.any(rival => rival.standing.has_started()) {
    result.layers is :clips(stacks) and identical(stacks, in_place(all))
  }

  // Until one has started, it's those that tie to start first, in the order that they were added.
  spec best = contest.winner(standings)
  claim if not all.any(rival => rival.standing.has_started()) {
    all.all(rival => standings[best].span.start <= rival.standing.span.start)
      and result.layers is :clips(stacks)
      and identical(
        stacks,
        all.filter(rival => rival.standing.span.start == standings[best].span.start),
      )
  }

  // The winner of the contest is on top.
  claim identical(result.top(), (old rivals)[best].top())
  claim result.standing == contest.joint_standing(standings, best)

  winner = contest.winner(standings)
  standing = contest.joint_standing(standings, winner)
  var stacked = take rivals
  for index, edit rival in stacked { rival.standing = standings[index] }
  prove identical(stacked, all)
  if standing.has_started() {
    stacked.retain(rival => rival.standing.has_started())

    // The sort is stable, so the one that was added later wins a tie, as it does in the contest.
    spec started = stacked
    stacked.sort_by(rival => contest.rank(rival.standing))
    proof any_stable_sort_agrees(stacked, started, rival => rival.height())
    proof highest_is_on_top(all, winner)
  } else {
    // Those that tie to start first are already stacked, so running back past them isn't a jump.
    stacked.retain(rival => rival.standing.span.start == standing.span.start)

    // Without this step, the claim that the winner is on top needs a long search.
    proof last_tied_is_on_top(all, winner)
  }

  Stack { standing, is_open: stacked.all(rival => rival.is_open), layers: :clips(stacked) }
}

// Works upward, reading each track at most once, and none that's hidden under a fixed value.
pub fn Stack.value_over<Value: Owned + Copy>(
  self,
  beneath: Value,
  interpolate: fn(Value, Value, F64) -> Value,
) -> Value {
  claim identical(result, @shown(beneath, interpolate))
  claim any under: Value { identical(result, @top().shown(under, interpolate)) }

  proof @shows_top(beneath, interpolate)
  match @layers {
    :track(sample) => sample.value_over(beneath, interpolate)
    :clips(stacks) => {
      lowest_shown = stacks.find_last_where(stack => not stack.is_open) else 0
      var value = beneath
      for index in lowest_shown..stacks.size {
        invariant identical(value, piled(stacks[lowest_shown..index], beneath, interpolate))

        value = stacks[index].value_over(value, interpolate)
      }

      proof hidden_tracks(stacks, lowest_shown, beneath, interpolate)
      value
    }
  }
}
