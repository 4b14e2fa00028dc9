// Which track leads a lane, and then the steps of the proof that the lane shows that track.

part of lane

// A track that's running, with its own time, and when it first starts and last ends.
pub spec data Runner<Value: Owned> {
  curve: Frozen<Curve<Value>>,
  time: Instant,
  start: Int,
  end: Int,
}

// Says that a value is the track's own, with its open keyframes standing for one value beneath it.
pub spec fn Runner.gives<Value: Owned + Copy>(
  self,
  value: Value,
  interpolate: fn(Value, Value, F64) -> Value,
) -> Bool {
  any beneath: Value, lean: Lean {
    identical(value, @curve.sample(@time, lean).shown(beneath, interpolate))
  }
}

// The running track that has the property, or none if no track is running.
pub spec fn Lane.leader(self, time: Instant) -> Runner<Value>? {
  match @source {
    :curve(curve) => Runner { curve, time, start: @extent.start, end: @extent.end }
    :rivals(clips) => latest(
      clips.map(clip => clip.running(time, clip.lane.leader(clip.map.shown(time - clip.start))))
    )
  }
}

// A clip is running from its first instant to its last, whenever its content is. If the content is
// at rest, it runs with the track that's held there, just where a squeeze puts an edge.
spec fn Clip.running(self, time: Instant, inner: Runner<Value>?) -> Runner<Value>? {
  if not @is_under_way(time) { return none }
  held = @lane.held(@map.shown(time - @start))
  if inner is none and not @squeezes_edge_onto(time, held.standing.lull) { return none }
  runner = inner else held.as_runner()
  (start, end) = @edges_of(runner.start, runner.end)
  Runner { ..runner, start, end }
}

spec fn Clip.is_under_way(self, time: Instant) -> Bool {
  0 <= time - @start <= @map.passes * @map.pass_length
}

spec fn Clip.squeezes_edge_onto(self, time: Instant, inner: Lull?) -> Bool {
  lull = inner else return false
  @map.pass_length < @map.content
    and (@is_due(time, lull.in_pass.since) or @is_due(time, lull.in_pass.until))
}

spec fn Clip.is_due(self, time: Instant, edge: Ticks?) -> Bool {
  edge is some(at) and min(@start + @map.due(@map.pass_at(time - @start), at), endless) == time
}

// When a track of the content first starts and last ends.
spec fn Clip.edges_of(self, start: Int, end: Int) -> (Int, Int) {
  if @map.content == 0 { return (@start, min(@start + @map.length(), endless)) }
  last = @map.passes - 1
  (
    min(@start + min(@map.due(0, start), @map.due(0, end)), endless),
    min(@start + max(@map.due(last, start), @map.due(last, end)), endless),
  )
}

// The one that starts last, or on a tie the one that was added last.
spec fn latest<Value: Owned>(runners: [Runner<Value>?]) -> Runner<Value>? {
  // A running track never loses to one that started before it, or to one that isn't running.
  claim every each in runners {
    if each is some(runner) { result is some(leader) and runner.start <= leader.start }
  }

  if runners.size == 0 { return none }
  best = latest(runners[..runners.size - 1])
  last = runners[runners.size - 1] else return best
  if best is some(other) and other.start > last.start { best } else { last }
}

// The track that a lane shows, whether or not it's running. This is worked out with the code's own
// standings, so what `leader` takes from it, for a squeezed content at rest, is only tested.
spec fn Lane.held(self, time: Instant) -> Control<Value> {
  match @source {
    :curve(curve) => Control { curve, time, standing: Standing { span: @extent, lull: none } }
    :rivals(clips) => {
      inner = helds(clips, time)
      standings = standings_of(clips, inner.map(held => held.standing), time)
      if standings.size != clips.size { return inner[0] }  // That call has panicked.
      winner = contest.winner(standings)
      Control { ..inner[winner], standing: contest.joint_standing(standings, winner) }
    }
  }
}

spec fn helds<Value: Owned>(clips: [Clip<Value>], time: Instant) -> [Control<Value>] {
  clips.map(clip => clip.lane.held(clip.map.content_time(time - clip.start)))
}

spec fn Control.as_runner(self) -> Runner<Value> {
  Runner { curve: @curve, time: @time, start: @standing.span.start, end: @standing.span.end }
}

// The rest are steps of the proof.

// Says when a clip is running, and from when until when, given its content's standing.
spec fn Clip.sends_up(self, time: Instant, inner: Standing, outer: Standing) -> Bool {
  (start, end) = @edges_of(inner.span.start, inner.span.end)
  outer.span.start == start
    and outer.span.end == end
    and (outer.lull is none)
      == (@is_under_way(time) and (inner.lull is none or @squeezes_edge_onto(time, inner.lull)))
}

spec fn Control.runner(self) -> Runner<Value>? {
  if @standing.lull is none { @as_runner() } else { none }
}

// Says that a stack has a control's standing, and its track on top.
spec fn is_topped_by<Value: Owned>(stack: Stack<Value>, control: Control<Value>) -> Bool {
  stack.standing == control.standing and any lean: Lean {
    identical(stack.top(), control.curve.sample(control.time, lean))
  }
}

// If each clip's content holds its own leader, so does the lane.
proof fn Lane.leader_is_held(self, clips: List<Clip<Value>>, time: Instant) {
  spec inner = helds(clips, time)

  require @source is :rivals(own) and identical(own, clips)
  require every clip in clips { clip.map.content_time(time - clip.start) returns _ }
  require standings_of(clips, inner.map(held => held.standing), time) returns _
  require every index, clip in clips {
    identical(inner[index].runner(), clip.lane.leader(clip.map.content_time(time - clip.start)))
  }

  claim identical(@held(time).runner(), @leader(time))

  standings = standings_of(clips, inner.map(held => held.standing), time)
  runners =
    clips.map(clip => clip.running(time, clip.lane.leader(clip.map.shown(time - clip.start))))
  prove every index in 0..clips.size {
    identical(runners[index], Control { ..inner[index], standing: standings[index] }.runner())
  }

  latest_is(runners, contest.winner(standings))
}

// If no runner starts later than one, and none that was added after it ties, it's the latest.
proof fn latest_is<Value: Owned>(runners: [Runner<Value>?], best: Int) {
  require 0 <= best < runners.size
  require every index, each in runners {
    if each is some(rival) {
      runners[best] is some(leader)
        and (rival.start < leader.start or (rival.start == leader.start and index <= best))
    }
  }

  claim identical(latest(runners), runners[best])

  earlier = runners[..runners.size - 1]
  if best < earlier.size { latest_is(earlier, best) }
}
