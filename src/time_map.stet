// Maps between a clip's time, which counts from its start and runs through all of its passes, and
// the time of its content, which is a track or a nested timeline.

part laws/time_map

import ./problem { Reason }
import ./ticks { Instant, Length, Ticks, endless }

pub type PassCount = Int where it >= 1

// `until` gives a clip the fewest whole passes that end at or after a moment, and at least one.
pub type Passes = times(PassCount) | forever | until(Edge)

// A label, or the start or end of a named entry. It takes any name that a Place can.
pub type Edge = start_of(Text) | end_of(Text)

// Which way the passes run. An alternating clip turns around after each one.
pub type Course = forward | backward | alternate | alternate_from_end

pub data Timing {
  passes: Passes = :times(1),
  course: Course = :forward,
  pass_length: Length? = none,  // Stretches or squeezes the content to last this long.
}

pub type TimeMap {
  pub readonly content: Ticks,
  pub readonly pass_length: Ticks,
  pub readonly passes: PassCount,
  pub readonly course: Course,
} where pass_length * passes <= 2 * endless

// The times from `from` up to `to`, which is left out.
pub data Window { from: Int, to: Int }

pub fn Window.has(self, time: Int) -> Bool { @from <= time < @to }

// `content` is the content's own length. A clip that repeats until a moment gets just its first
// pass, since the rest can't be counted until it's placed.
pub fn TimeMap.new(content: Ticks, timing: Timing) -> TimeMap fails Reason {
  // The map has just the timing that was asked for.
  spec asked = if timing.pass_length is some(length) { length.micros() } else { content }
  claim if succeeds {
    result.content == content and result.pass_length == asked and result.course == timing.course
  }

  claim if succeeds {
    match timing.passes {
      :times(passes) => result.passes == passes
      :forever => result.length() == endless
      :until(_) => result.passes == 1
    }
  }

  // Only timing that has no meaning is refused.
  claim fails
    == if content == endless {
      timing != Timing {}
    } else if timing.passes is :times(passes) {
      asked * passes >= endless
    } else {
      asked == 0 or (timing.passes is :until(_) and asked == endless)
    }

  claim if fails Reason(reason) {
    reason
      == if content == endless {
        :endless_content
      } else if asked == 0 {
        if timing.passes is :forever { :empty_loop } else { :until_empty_pass }
      } else {
        :too_long
      }
  }

  course = timing.course
  if content == endless {
    if timing != Timing {} { fail :endless_content }
    return TimeMap { content, pass_length: endless, passes: 1, course }
  }

  pass_length = if timing.pass_length is some(length) { ticks.of(length) } else { content }
  match timing.passes {
    :times(passes) => {
      if i128(pass_length) * passes >= endless { fail :too_long }
      TimeMap { content, pass_length, passes, course }
    }

    :forever => {
      if pass_length == 0 { fail :empty_loop }
      TimeMap { content, pass_length, passes: endless.ceil_div(pass_length), course }
    }

    :until(_) => {
      if pass_length == 0 { fail :until_empty_pass }
      if pass_length == endless { fail :too_long }
      TimeMap { content, pass_length, passes: 1, course }
    }
  }
}

// Returns the map with as many passes as fill `length`.
pub fn TimeMap.filling(self, length: Ticks) -> TimeMap {
  require 0 < @pass_length <= length < endless and length % @pass_length == 0

  claim result.length() == length

  TimeMap { ..self, passes: length / @pass_length }
}

pub fn TimeMap.length(self) -> Ticks { min(@pass_length * @passes, endless) }

// Says whether the content just plays once, forward and at its own length.
pub fn TimeMap.is_plain(self) -> Bool {
  @passes == 1 and not @is_backward(0) and @pass_length == @content
}

pub fn TimeMap.is_squeezed(self) -> Bool { @pass_length < @content }

pub fn TimeMap.last_pass(self) -> Int { @passes - 1 }

pub fn TimeMap.is_backward(self, pass: Int) -> Bool {
  // The course says how the first pass runs, and an alternating one turns before each of the rest.
  spec turns = if @course is :alternate | :alternate_from_end { pass } else { 0 }
  claim if pass >= 0 {
    result == ((@course is :backward | :alternate_from_end) != (turns % 2 == 1))
  }

  match @course {
    :forward => false
    :backward => true
    :alternate => pass % 2 == 1
    :alternate_from_end => pass % 2 == 0
  }
}

// Returns the pass that's shown at a time. Where two passes meet, that's the later one.
pub fn TimeMap.pass_at(self, time: Int) -> Int {
  claim 0 <= result < @passes
  claim result == 0 or result * @pass_length <= time
  claim result == @passes - 1 or time < (result + 1) * @pass_length

  if time < 0 {
    0
  } else if time >= @pass_length * @passes {
    @passes - 1
  } else {
    time / @pass_length
  }
}

// Returns the time in `other` that's the same share of the same pass, or its end if that's gone.
pub fn TimeMap.same_place(self, time: Ticks, other: TimeMap) -> Int {
  require @pass_length > 0 and time <= @length()

  claim if self == other { result == time }

  // It's as far through its pass as it was, rounded down to a tick.
  spec was_in = time / @pass_length
  claim if time < @length() and max(@content, other.content) < endless {
    if was_in < other.passes {
      result
        == was_in * other.pass_length + (time % @pass_length) * other.pass_length / @pass_length
    } else {
      result == other.length()
    }
  }

  // A pass that never ends has no shares.
  if @content == endless or other.content == endless { return min(time, other.length()) }

  pass = @pass_at(time)
  if pass >= other.passes { return other.length() }
  into = other.pass_length.mul_div(time - pass * @pass_length, @pass_length, :floor) else never
  pass * other.pass_length + into
}

// What `content_time` returns while the clip plays, for claims about nested clips.
pub spec fn TimeMap.shown(self, time: Int) -> Int {
  opaque

  claim 0 <= result <= @content

  if time < 0 or time >= @pass_length * @passes {
    return if @is_backward(@passes - 1) { 0 } else { @content }
  }

  into = time % @pass_length
  played = if @is_backward(time / @pass_length) { @pass_length - into } else { into }
  played * @content / @pass_length
}

// Returns the time of the content that's shown. Outside the clip, that's outside the content too.
pub fn TimeMap.content_time(self, time: Int) -> Instant {
  claim if 0 <= time <= @pass_length * @passes { result == @shown(time) }

  // Before the clip the first pass has yet to begin, and after it the last one is over.
  claim if time < 0 {
    result == if @is_backward(0) { @content + 1 } else { -1 }
  }

  claim if time > @pass_length * @passes {
    result == if @is_backward(@passes - 1) { -1 } else { @content + 1 }
  }

  // Values keep in step with cues: the content has got to a time just when its cues are due.
  spec shown_pass = @pass_at(time)
  claim if 0 <= time < @length() {
    every reached in 0..=@content {
      (reached <= result)
        == if @is_backward(shown_pass) {
          time <= @clip_time(shown_pass, reached)
        } else {
          @clip_time(shown_pass, reached) <= time
        }
    }
  }

  pass = @pass_at(time)
  is_backward = @is_backward(pass)
  if time < 0 {
    return if is_backward { @content + 1 } else { -1 }
  }

  offset = time - pass * @pass_length
  if offset > @pass_length {
    return if is_backward { -1 } else { @content + 1 }
  }

  if offset == @pass_length {
    return if is_backward { 0 } else { @content }
  }

  @shrink(if is_backward { @pass_length - offset } else { offset })
}

// What `clip_time` returns, for claims about lists of times.
pub spec fn TimeMap.due(self, pass: Int, content_time: Int) -> Int {
  opaque

  claim 0 <= result <= 2 * endless
  claim if 0 <= pass < @passes and 0 <= content_time <= @content {
    pass * @pass_length <= result <= (pass + 1) * @pass_length
  }

  if not (0 <= pass < @passes and 0 <= content_time <= @content) { return 0 }
  offset = if @content == 0 { 0 } else { (content_time * @pass_length).ceil_div(@content) }
  pass * @pass_length + if @is_backward(pass) { @pass_length - offset } else { offset }
}

// Returns when a pass reaches a time of the content.
pub fn TimeMap.clip_time(self, pass: Int, content_time: Ticks) -> Int {
  require 0 <= pass < @passes and content_time <= @content

  claim pass * @pass_length <= result <= (pass + 1) * @pass_length
  claim result == @due(pass, content_time)

  // It's as far through its pass as it is through the content, rounded up to a tick. A backward
  // pass counts that from its end.
  spec into = result - pass * @pass_length
  spec played = if @is_backward(pass) { @pass_length - into } else { into }
  claim if @content == 0 {
    played == 0
  } else {
    (played - 1) * @content < content_time * @pass_length <= played * @content
  }

  offset = @stretch(content_time)
  pass * @pass_length + if @is_backward(pass) { @pass_length - offset } else { offset }
}

// Returns the passes that a window of the clip's time touches. A pass includes both of its ends.
pub fn TimeMap.passes_in(self, window: Window) -> Window {
  claim every pass: Int {
    result.has(pass)
      == (0 <= pass < @passes
        and window.from < window.to
        and pass * @pass_length < window.to
        and window.from <= (pass + 1) * @pass_length)
  }

  if window.to <= max(window.from, 0) or window.from > @pass_length * @passes {
    return Window { from: 0, to: 0 }
  }

  Window {
    from: if window.from <= 0 { 0 } else { @pass_at(window.from - 1) },
    to: @pass_at(window.to - 1) + 1,
  }
}

// Returns the times of the content that a pass reaches within a window of the clip's time.
pub fn TimeMap.content_window(self, pass: Int, window: Window) -> Window {
  require 0 <= pass < @passes

  claim 0 <= result.from and result.to <= @content + 1
  claim every time in 0..=@content { result.has(time) == window.has(@clip_time(pass, time)) }

  start = pass * @pass_length
  if @is_backward(pass) {
    past_end = start + @pass_length + 1
    Window {
      from: @first_unreached(past_end - window.to),
      to: @first_unreached(past_end - window.from),
    }
  } else {
    Window { from: @first_unreached(window.from - start), to: @first_unreached(window.to - start) }
  }
}

// Returns the first time of the content that a forward pass doesn't reach before `offset`.
fn TimeMap.first_unreached(self, offset: Int) -> Int {
  claim 0 <= result <= @content + 1
  claim every time in 0..=@content { (time < result) == (@stretch(time) < offset) }

  if offset <= 0 {
    0
  } else if offset > @pass_length {
    @content + 1
  } else {
    @shrink(offset - 1) + 1
  }
}

// Returns the content's time after `offset` of a forward pass.
fn TimeMap.shrink(self, offset: Ticks) -> Ticks {
  require offset <= @pass_length and @pass_length > 0

  @content.mul_div(offset, @pass_length, :floor) else never
}

// Returns how much of a forward pass it takes to reach a time of the content.
fn TimeMap.stretch(self, content_time: Ticks) -> Ticks {
  require content_time <= @content

  if @content == 0 { return 0 }
  if @pass_length == @content { return content_time }  // Most clips can skip the slow division.
  @pass_length.mul_div(content_time, @content, :ceiling) else never
}
