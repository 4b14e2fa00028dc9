// The tracks that lie beneath one another at one moment, which open keyframes take their values
// from.

import ./contest { Standing }
import ./track { Sample }

// The standing is that of the track on top. A stack is open if what's beneath it shows through.
pub data Stack<Value: Owned> { standing: Standing, is_open: Bool, layers: Layers<Value> }

// A timeline's stack holds one for each of its clips, lowest first, so nested tracks stay together.
pub type Layers<Value: Owned> = track(Sample<Value>) | clips(List<Stack<Value>>)

pub fn Stack.of_track(sample: Sample<Value>, standing: Standing) -> Stack<Value> {
  Stack { standing, is_open: sample.is_open(), layers: :track(sample) }
}

// The rivals are in the order that they were added.
pub fn Stack.of_rivals(take rivals: List<Stack<Value>>) -> Stack<Value> {
  require rivals.size >= 1

  standings = rivals.map(rival => rival.standing)
  winner = contest.winner(standings)
  standing = contest.joint_standing(standings, winner)
  var stacked = take rivals
  if standing.has_started() {
    stacked.retain(rival => rival.standing.has_started())

    // The sort is stable, so the one that was added later wins a tie, as it does in the contest.
    stacked.sort_by(rival => contest.rank(rival.standing))
  } else {
    stacked = [stacked.swap_remove(winner)]
  }

  Stack { standing, is_open: stacked.all(rival => rival.is_open), layers: :clips(stacked) }
}

// Works upward, reading each track at most once, and none that's hidden under a fixed value.
pub fn Stack.value_over<Value: Owned + Copy>(
  self,
  beneath: Value,
  interpolate: fn(Value, Value, F64) -> Value,
) -> Value {
  match @layers {
    :track(sample) => sample.value_over(beneath, interpolate)
    :clips(stacks) => {
      lowest_shown = stacks.find_last_where(stack => not stack.is_open) else 0
      var value = beneath
      for stack in stacks[lowest_shown..] { value = stack.value_over(value, interpolate) }
      value
    }
  }
}
