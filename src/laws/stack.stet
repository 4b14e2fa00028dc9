// Laws about what a stack shows, and the steps of their proofs.

part of stack

// Once any other has started, a track that's on an open keyframe with no function changes nothing
// that its timeline shows, wherever it's stacked and whatever is beneath that timeline.
pub proof fn clear_track_changes_nothing<Value: Owned + Copy>(
  rivals: List<Stack<Value>>,
  standings: [Standing],
  index: Size,
  others: List<Stack<Value>>,
  other_standings: [Standing],
  beneath: Value,
  interpolate: fn(Value, Value, F64) -> Value,
) {
  require rivals.size == standings.size and index < rivals.size and rivals[index].is_clear()
  require identical(others, rivals[..index] + rivals[index + 1..])
  require other_standings == standings[..index] + standings[index + 1..]
  require other_standings.any(standing => standing.has_started())

  // `value_over` claims to return just what `shown` says.
  claim identical(
    Stack.of_rivals(rivals, standings).shown(beneath, interpolate),
    Stack.of_rivals(others, other_standings).shown(beneath, interpolate),
  )

  all = with_standings(rivals, standings)
  rest = with_standings(others, other_standings)
  prove identical(rest, all[..index] + all[index + 1..])
  prove identical(all, all[..index] + [all[index]] + all[index + 1..])
  prove identical(unclear(all), unclear(rest))

  clear_tracks_drop_out(all, beneath, interpolate)
  clear_tracks_drop_out(rest, beneath, interpolate)
}

spec fn Stack.is_clear(self) -> Bool { @layers is :track(sample) and sample.is_clear() }

spec fn unclear<Value: Owned>(rivals: [Stack<Value>]) -> [Stack<Value>] {
  rivals.filter(rival => rival.standing.has_started()).filter(rival => not rival.is_clear())
}

proof fn clear_tracks_drop_out<Value: Owned>(
  rivals: [Stack<Value>],
  beneath: Value,
  interpolate: fn(Value, Value, F64) -> Value,
) {
  claim identical(
    piled(in_place(rivals), beneath, interpolate),
    piled(in_order(unclear(rivals), rival => rival.height()), beneath, interpolate),
  )

  pile_shows_through(in_place(rivals), beneath, interpolate)
  filter_in_order(
    rivals.filter(rival => rival.standing.has_started()),
    rival => rival.height(),
    rival => not rival.is_clear(),
  )
}

proof fn pile_shows_through<Value: Owned>(
  stacks: [Stack<Value>],
  beneath: Value,
  interpolate: fn(Value, Value, F64) -> Value,
) {
  claim identical(
    piled(stacks, beneath, interpolate),
    piled(stacks.filter(stack => not stack.is_clear()), beneath, interpolate),
  )

  if stacks.size > 0 {
    pile_shows_through(stacks[..stacks.size - 1], beneath, interpolate)
  }
}

// A stack that isn't open shows the same over anything.
proof fn Stack.hides(self, one: Value, other: Value, interpolate: fn(Value, Value, F64) -> Value) {
  require not @is_open

  claim identical(@shown(one, interpolate), @shown(other, interpolate))

  if @layers is :clips(stacks) { pile_hides(stacks, one, other, interpolate) }
}

proof fn pile_hides<Value: Owned>(
  stacks: [Stack<Value>],
  one: Value,
  other: Value,
  interpolate: fn(Value, Value, F64) -> Value,
) {
  require any stack in stacks { not stack.is_open }

  claim identical(piled(stacks, one, interpolate), piled(stacks, other, interpolate))

  lower = stacks[..stacks.size - 1]
  if stacks[stacks.size - 1].is_open {
    pile_hides(lower, one, other, interpolate)
  } else {
    // The top one hides whatever the lower ones show.
    stacks[stacks.size - 1].hides(
      piled(lower, one, interpolate),
      piled(lower, other, interpolate),
      interpolate,
    )
  }
}

proof fn hidden_tracks<Value: Owned>(
  stacks: [Stack<Value>],
  lowest: Int,
  beneath: Value,
  interpolate: fn(Value, Value, F64) -> Value,
) {
  require 0 <= lowest < stacks.size and (lowest == 0 or not stacks[lowest].is_open)

  claim identical(
    piled(stacks[lowest..], beneath, interpolate),
    piled(stacks, beneath, interpolate),
  )

  lower = stacks[..stacks.size - 1]
  if lowest < lower.size {
    hidden_tracks(lower, lowest, beneath, interpolate)
  } else if lowest > 0 {
    stacks[lowest].hides(beneath, piled(lower, beneath, interpolate), interpolate)
  }
}

proof fn highest_is_on_top<Value: Owned>(rivals: [Stack<Value>], best: Int) {
  require 0 <= best < rivals.size and rivals[best].standing.has_started()
  require every index, rival in rivals {
    if rival.standing.has_started() {
      rival.height() < rivals[best].height()
        or (rival.height() == rivals[best].height() and index <= best)
    }
  }

  spec placed = in_place(rivals)
  claim placed.size >= 1 and identical(placed[placed.size - 1], rivals[best])

  earlier = rivals[..rivals.size - 1]
  if best < earlier.size {
    highest_is_on_top(earlier, best)
  } else {
    highest = rivals[best].height()
    in_order_keeps(
      earlier.filter(rival => rival.standing.has_started()),
      rival => rival.height(),
      rival => rival.height() <= highest,
    )
  }
}

proof fn last_tied_is_on_top<Value: Owned>(rivals: [Stack<Value>], best: Int) {
  require 0 <= best < rivals.size
  require every index in best + 1..rivals.size {
    rivals[index].standing.span.start != rivals[best].standing.span.start
  }

  spec tied = rivals.filter(rival => rival.standing.span.start == rivals[best].standing.span.start)
  claim tied.size >= 1 and identical(tied[tied.size - 1], rivals[best])

  if best < rivals.size - 1 { last_tied_is_on_top(rivals[..rivals.size - 1], best) }
}

proof fn Stack.shows_top(self, beneath: Value, interpolate: fn(Value, Value, F64) -> Value) {
  claim any under: Value {
    identical(@shown(beneath, interpolate), @top().shown(under, interpolate))
  }

  if @layers is :clips(stacks) {
    stacks[stacks.size - 1].shows_top(
      piled(stacks[..stacks.size - 1], beneath, interpolate),
      interpolate,
    )
  }
}
