// The steps of the proof that a lane's control goes to its leader.

part of lane

// The track that a lane shows, whether or not it's running.
spec fn Lane.held(self, time: Instant) -> Control<Value> {
  match @source {
    :curve(curve) => Control { curve, time, standing: Standing { span: @extent, lull: none } }
    :rivals(clips) => {
      inner = helds(clips, time)
      standings = standings_of(clips, inner.map(held => held.standing), time)
      if standings.size != clips.size { return inner[0] }  // That call has panicked.
      winner = contest.winner(standings)
      Control { ..inner[winner], standing: contest.joint_standing(standings, winner) }
    }
  }
}

spec fn helds<Value: Owned>(clips: [Clip<Value>], time: Instant) -> [Control<Value>] {
  clips.map(clip => clip.lane.held(clip.map.content_time(time - clip.start)))
}

// Says when a clip is running, and from when until when, given its content's standing.
spec fn Clip.sends_up(self, time: Instant, inner: Standing, outer: Standing) -> Bool {
  (start, end) = @edges_of(inner.span.start, inner.span.end)
  outer.span.start == start
    and outer.span.end == end
    and (outer.lull is none)
      == (@is_under_way(time) and (inner.lull is none or @squeezes_edge_onto(time, inner.lull)))
}

spec fn Control.as_runner(self) -> Runner<Value> {
  Runner { curve: @curve, time: @time, start: @standing.span.start, end: @standing.span.end }
}

spec fn Control.runner(self) -> Runner<Value>? {
  if @standing.lull is none { @as_runner() } else { none }
}

// If each clip's content holds its own leader, so does the lane.
proof fn Lane.leader_is_held(self, clips: List<Clip<Value>>, time: Instant) {
  spec inner = helds(clips, time)

  require @source is :rivals(own) and identical(own, clips)
  require every clip in clips { clip.map.content_time(time - clip.start) returns _ }
  require standings_of(clips, inner.map(held => held.standing), time) returns _
  require every index, clip in clips {
    identical(inner[index].runner(), clip.lane.leader(clip.map.content_time(time - clip.start)))
  }

  claim identical(@held(time).runner(), @leader(time))

  standings = standings_of(clips, inner.map(held => held.standing), time)
  runners =
    clips.map(clip => clip.running(time, clip.lane.leader(clip.map.shown(time - clip.start))))
  prove every index in 0..clips.size {
    identical(runners[index], Control { ..inner[index], standing: standings[index] }.runner())
  }

  latest_is(runners, contest.winner(standings))
}

// If no runner starts later than one, and none that was added after it ties, it's the latest.
proof fn latest_is<Value: Owned>(runners: [Runner<Value>?], best: Int) {
  require 0 <= best < runners.size
  require every index, each in runners {
    if each is some(rival) {
      runners[best] is some(leader)
        and (rival.start < leader.start or (rival.start == leader.start and index <= best))
    }
  }

  claim identical(latest(runners), runners[best])

  earlier = runners[..runners.size - 1]
  if best < earlier.size { latest_is(earlier, best) }
}

// Says that a stack has a control's standing, and its track on top.
spec fn is_topped_by<Value: Owned>(stack: Stack<Value>, control: Control<Value>) -> Bool {
  stack.standing == control.standing and any lean: Lean {
    identical(stack.top(), control.curve.sample(control.time, lean))
  }
}
