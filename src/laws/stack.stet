// Laws about what a stack shows, and the steps of their proofs.

part of stack

// A stack that isn't open shows the same over anything.
proof fn Stack.hides(self, one: Value, other: Value, interpolate: fn(Value, Value, F64) -> Value) {
  require not @is_open

  claim identical(@shown(one, interpolate), @shown(other, interpolate))

  if @layers is :clips(stacks) { pile_hides(stacks, one, other, interpolate) }
}

proof fn pile_hides<Value: Owned>(
  stacks: [Stack<Value>],
  one: Value,
  other: Value,
  interpolate: fn(Value, Value, F64) -> Value,
) {
  require any stack in stacks { not stack.is_open }

  claim identical(piled(stacks, one, interpolate), piled(stacks, other, interpolate))

  lower = stacks[..stacks.size - 1]
  if stacks[stacks.size - 1].is_open {
    pile_hides(lower, one, other, interpolate)
  } else {
    stacks[stacks.size - 1].hides(
      piled(lower, one, interpolate),
      piled(lower, other, interpolate),
      interpolate,
    )
  }
}

proof fn hidden_tracks<Value: Owned>(
  stacks: [Stack<Value>],
  lowest: Int,
  beneath: Value,
  interpolate: fn(Value, Value, F64) -> Value,
) {
  require 0 <= lowest < stacks.size and (lowest == 0 or not stacks[lowest].is_open)

  claim identical(
    piled(stacks[lowest..], beneath, interpolate),
    piled(stacks, beneath, interpolate),
  )

  lower = stacks[..stacks.size - 1]
  if lowest < lower.size {
    hidden_tracks(lower, lowest, beneath, interpolate)
  } else if lowest > 0 {
    stacks[lowest].hides(beneath, piled(lower, beneath, interpolate), interpolate)
  }
}

proof fn highest_is_on_top<Value: Owned>(rivals: [Stack<Value>], best: Int) {
  require 0 <= best < rivals.size and rivals[best].standing.has_started()
  require every index, rival in rivals {
    if rival.standing.has_started() {
      rival.height() < rivals[best].height()
        or (rival.height() == rivals[best].height() and index <= best)
    }
  }

  spec placed = in_place(rivals)
  claim placed.size >= 1 and identical(placed[placed.size - 1], rivals[best])

  earlier = rivals[..rivals.size - 1]
  if best < earlier.size {
    highest_is_on_top(earlier, best)
  } else {
    highest = rivals[best].height()
    in_order_keeps(
      earlier.filter(rival => rival.standing.has_started()),
      rival => rival.height(),
      rival => rival.height() <= highest,
    )
  }
}

proof fn Stack.shows_top(self, beneath: Value, interpolate: fn(Value, Value, F64) -> Value) {
  claim any under: Value {
    identical(@shown(beneath, interpolate), @top().shown(under, interpolate))
  }

  if @layers is :track(sample) {
    prove identical(@top(), sample)
    prove identical(@shown(beneath, interpolate), sample.shown(beneath, interpolate)) by {
      unfold @shown(beneath, interpolate)
    }

    prove identical(@shown(beneath, interpolate), @top().shown(beneath, interpolate))
  }

  if @layers is :clips(stacks) {
    stacks[stacks.size - 1].shows_top(
      piled(stacks[..stacks.size - 1], beneath, interpolate),
      interpolate,
    )
  }
}
