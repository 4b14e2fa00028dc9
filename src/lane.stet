// A lane has all of a timeline's tracks for one property, and works out what they show together.
// Its claims are about the `leader`, which laws/lane.stet defines.

part laws/lane

import ./contest { Gap, Lull, Span, Standing }
import ./crowded_steps { Lean }
import ./stack { Stack }
import ./ticks { Instant, Ticks, endless }
import ./time_map { TimeMap }
import ./track { Curve }

pub type Lane<Value: Owned> {
  extent: Span,      // From the first track's start to the last one's end.
  needs_lean: Bool,  // See crowded_steps.stet.
  source: Source<Value>,
}
  claim if @source is :rivals(clips) { clips.size >= 1 }

type Source<Value: Owned> = curve(Frozen<Curve<Value>>) | rivals(List<Clip<Value>>)

pub data Clip<Value: Owned> { start: Ticks, map: TimeMap, lane: Frozen<Lane<Value>> }

// The track that controls a lane, and the track's own time.
type Control<Value: Owned> { curve: Frozen<Curve<Value>>, time: Instant, standing: Standing }

pub fn Lane.of_curve(take curve: Curve<Value>) -> Lane<Value> {
  Lane {
    extent: Span { start: 0, end: curve.length() },
    needs_lean: curve.has_crowded_steps(),
    source: :curve(Frozen.of(curve)),
  }
}

pub fn Lane.of_rivals(take clips: List<Clip<Value>>) -> Lane<Value> {
  require clips.size >= 1

  var extent = Span { start: endless, end: 0 }
  for clip in clips {
    span = clip.span_of(clip.lane.extent)
    extent = Span { start: min(extent.start, span.start), end: max(extent.end, span.end) }
  }

  Lane { extent, needs_lean: clips.any(clip => clip.lane.needs_lean), source: :rivals(clips) }
}

pub fn Lane.value_at<Value: Owned + Copy>(
  self,
  time: Ticks,
  interpolate: fn(Value, Value, F64) -> Value,
) -> Value {
  claim if @leader(time) is some(leader) { leader.gives(result, interpolate) }

  @winner_alone(time, interpolate) else @stack(time, :on).value_over(@first_value(), interpolate)
}

// A shortcut for most frames, which spares putting the losers in order. Returns none if the value
// may depend on what only a stack has: the tracks beneath the winner, or a lean.
inline fn Lane.winner_alone<Value: Owned + Copy>(
  self,
  time: Ticks,
  interpolate: fn(Value, Value, F64) -> Value,
) -> Value? {
  if @needs_lean { return none }
  control = @control(time)
  control.curve.sample(control.time, :on).fixed_value(interpolate)
}

// Returns the written first value of the track that starts first, or on a tie was added first.
fn Lane.first_value(self) -> read Value {
  match @source {
    :curve(curve) => curve.first_value()
    :rivals(clips) => {
      first =
        clips.min_by(clip => clip.span_of(clip.lane.extent).start) else panic("a lane has a clip")
      first.lane.first_value()
    }
  }
}

// Like `control`, but it keeps the tracks that are beneath the winner. Each is visited just once,
// however deeply it's nested.
fn Lane.stack(self, time: Instant, lean: Lean) -> Stack<Value> {
  claim is_topped_by(result, @held(time)) and identical(@held(time).runner(), @leader(time))

  match @source {
    :curve(curve) =>
      Stack.of_track(curve.sample(time, lean), Standing { span: @extent, lull: none })
    :rivals(clips) => {
      stacks = clips.map(
        clip => clip.lane.stack(
          clip.map.content_time(time - clip.start),
          clip.content_lean(time, lean),
        )
      )

      prove every index, clip in clips {
        shown = clip.map.content_time(time - clip.start)
        is_topped_by(stacks[index], clip.lane.held(shown))
          and identical(clip.lane.held(shown).runner(), clip.lane.leader(shown))
      }

      own = stacks.map(stack => stack.standing)
      prove own == helds(clips, time).map(held => held.standing)
      standings = standings_of(clips, own, time)
      proof @leader_is_held(clips, time)

      // Without this step, the claim about the track on top needs a long search.
      spec winner = contest.winner(standings)
      prove is_topped_by(stacks[winner], helds(clips, time)[winner])
      Stack.of_rivals(stacks, standings)
    }
  }
}

// A lane settles its own contests in its own time, and sends only the winner up. That's why a clip
// that's reversed shows just what it would if it were played backward.
fn Lane.control(self, time: Instant) -> Control<Value> {
  claim identical(result, @held(time)) and identical(result.runner(), @leader(time))

  match @source {
    :curve(curve) => Control { curve, time, standing: Standing { span: @extent, lull: none } }
    :rivals(clips) => {
      inner = clips.map(clip => clip.lane.control(clip.map.content_time(time - clip.start)))
      prove identical(inner, helds(clips, time))
      standings = standings_of(clips, inner.map(control => control.standing), time)
      proof @leader_is_held(clips, time)
      winning(inner, standings)
    }
  }
}

fn winning<Value: Owned>(controls: [Control<Value>], standings: [Standing]) -> Control<Value> {
  require controls.size == standings.size and standings.size >= 1

  winner = contest.winner(standings)
  Control { ..controls[winner], standing: contest.joint_standing(standings, winner) }
}

// Takes each clip's standing from its content's time to that of the timeline that holds the clips.
// It's apart from the recursion so that each level of nesting takes little of the stack.
fn standings_of<Value: Owned>(
  clips: [Clip<Value>],
  inner: [Standing],
  time: Instant,
) -> List<Standing> {
  require inner.size == clips.size

  claim result.size == clips.size
  claim every index, clip in clips { clip.sends_up(time, inner[index], result[index]) }

  List.filled_by(clips.size, index => clips[index].standing(time, inner[index]))
}

// This too is apart from the recursion, to save stack.
fn Clip.content_lean(self, time: Instant, lean: Lean) -> Lean {
  if @lane.needs_lean { lean.through(@map, time - @start) } else { :on }
}

// `inner` is the content's own standing, at the time of it that's shown.
inline fn Clip.standing(self, time: Instant, inner: Standing) -> Standing {
  claim @sends_up(time, inner, result)

  Standing { span: @span_of(inner.span), lull: @lull_at(time, inner.lull) }
}

// `inner` is the content's own lull, at the time of it that's shown.
inline fn Clip.lull_at(self, time: Instant, inner: Lull?) -> Lull? {
  if time < @start {
    return Lull.outside(Gap { since: none, until: @span_of(@lane.extent).start })
  }

  if time > @start + @map.length() {
    return Lull.outside(Gap { since: @span_of(@lane.extent).end, until: none })
  }

  lull = try inner
  pass = @map.pass_at(time - @start)
  in_pass = @gap_in_pass(pass, lull.in_pass)

  // A squeeze skips times of the content, so a track whose edge is squeezed onto this instant may
  // not be running at the one that's shown.
  if @map.is_squeezed() and (in_pass.since == time or in_pass.until == time) { return none }

  // Where this pass has nothing on one side, the gap reaches into the pass beside it.
  var overall = @gap_in_pass(pass, lull.overall)
  if overall.since is none and pass > 0 {
    overall.since = @span_in_pass(pass - 1, @lane.extent).end
  }

  if overall.until is none and pass < @map.last_pass() {
    overall.until = @span_in_pass(pass + 1, @lane.extent).start
  }

  Lull { overall, in_pass }
}

inline fn Clip.gap_in_pass(self, pass: Int, gap: Gap) -> Gap {
  a = gap.since.map(edge => @time_of(pass, edge))
  b = gap.until.map(edge => @time_of(pass, edge))
  if @map.is_backward(pass) { Gap { since: b, until: a } } else { Gap { since: a, until: b } }
}

// Returns when a span of the content first starts and last ends.
fn Clip.span_of(self, span: Span) -> Span {
  // Whatever the timing, a track that fills its clip starts when the clip does, and ends with it.
  claim if span.start == 0 and span.end == @map.content {
    result.start == @start and result.end == min(@start + @map.length(), endless)
  }

  Span { start: @span_in_pass(0, span).start, end: @span_in_pass(@map.last_pass(), span).end }
}

fn Clip.span_in_pass(self, pass: Int, span: Span) -> Span {
  // Content that takes no time is there for all of the pass that it's stretched to.
  if @map.content == 0 {
    start = @start + pass * @map.pass_length
    return Span { start: min(start, endless), end: min(start + @map.pass_length, endless) }
  }

  a = @time_of(pass, span.start)
  b = @time_of(pass, span.end)
  Span { start: min(a, b), end: max(a, b) }
}

// Only an endless clip has times past `endless`, and those never come.
fn Clip.time_of(self, pass: Int, content_time: Ticks) -> Ticks {
  min(@start + @map.clip_time(pass, content_time), endless)
}
