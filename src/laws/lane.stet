// The steps of the proof that a lane's control goes to its leader.

part of lane

spec fn Control.runner(self) -> Runner<Value>? {
  if @standing.lull is not none { return none }
  Runner { curve: @curve, time: @time, start: @standing.span.start, end: @standing.span.end }
}

// If no runner starts later than one, and none that was added after it ties, it's the latest.
proof fn latest_is<Value: Owned>(runners: [Runner<Value>?], best: Int) {
  require 0 <= best < runners.size
  require every index, each in runners {
    if each is some(rival) {
      runners[best] is some(leader)
        and (rival.start < leader.start or (rival.start == leader.start and index <= best))
    }
  }

  claim identical(latest(runners), runners[best])

  earlier = runners[..runners.size - 1]
  if best < earlier.size { latest_is(earlier, best) }
}

// Says that the leader is on top of a stack, and that the stack is running just if there is one.
spec fn is_led_by<Value: Owned>(stack: Stack<Value>, leader: Runner<Value>?) -> Bool {
  runner = leader else return stack.standing.lull is not none
  stack.standing.lull is none
    and stack.standing.span.start == runner.start
    and stack.standing.span.end == runner.end
    and identical(stack.top(), runner.curve.sample(runner.time, :on))
}
