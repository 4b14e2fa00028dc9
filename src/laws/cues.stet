// The steps of the proof that a window gives just its own part of all the occurrences.

part of cues

spec fn unsorted<Cue: Owned>(clips: [Clip<Cue>]) -> [Occurrence<Cue>] {
  clips.flat_map(clip => clip.all_passes(clip.schedule.occurrences()))
}

proof fn sorted_window<Cue: Owned>(
  clips: [Clip<Cue>],
  window: Window,
  collected: [Occurrence<Cue>],
  found: [Occurrence<Cue>],
) {
  require identical(collected, during(unsorted(clips), window.from, window.to))
  require found.sorted((a, b) => a.time < b.time)
  require keeps_ties(found, collected, (a, b) => a.time < b.time)

  claim identical(
    found,
    during(in_order(unsorted(clips), occurrence => occurrence.time), window.from, window.to),
  )

  any_stable_sort_agrees(found, collected, occurrence => occurrence.time)
  filter_in_order(
    unsorted(clips),
    occurrence => occurrence.time,
    occurrence => window.from <= occurrence.time < window.to,
  )
}

spec fn Clip.content(self) -> [Occurrence<Cue>] {
  during(@schedule.occurrences(), 0, @map.content + 1)
}

// The occurrences in a window that belong to the first `count` passes.
spec fn Clip.heard(self, window: Window, count: Int) -> [Occurrence<Cue>] {
  during(range_list(0, count).flat_map(pass => @one_pass(pass, @content())), window.from, window.to)
}

proof fn Clip.next_pass(self, window: Window, pass: Int) {
  require 0 <= pass < @map.passes

  claim identical(
    @heard(window, pass + 1),
    @heard(window, pass) + during(@one_pass(pass, @content()), window.from, window.to),
  )
}

proof fn Clip.stays_in_pass(self, pass: Int, inner: [Occurrence<Cue>]) {
  require 0 <= pass < @map.passes, every each in inner { 0 <= each.time <= @map.content }

  claim every each in @one_pass(pass, inner) {
    pass * @map.pass_length <= each.time - @start <= (pass + 1) * @map.pass_length
  }
}

// Passes that a window doesn't touch add nothing to it.
proof fn Clip.skip_passes(self, window: Window, from: Int, to: Int) {
  require 0 <= from <= to <= @map.passes
  require every pass in from..to {
    window.to <= window.from
      or window.to <= @start + pass * @map.pass_length
      or @start + (pass + 1) * @map.pass_length < window.from
  }

  claim identical(@heard(window, to), @heard(window, from))
  decreases to

  if from < to {
    @skip_passes(window, from, to - 1)
    @next_pass(window, to - 1)
    @stays_in_pass(to - 1, @content())
    filter_none(@one_pass(to - 1, @content()), each => window.from <= each.time < window.to)
  }
}

proof fn Clip.one_more_pass(self, window: Window, pass: Int, inner: Window) {
  require 0 <= pass < @map.passes and 0 <= inner.from and inner.to <= @map.content + 1
  require every time in 0..=@map.content {
    inner.has(time) == (window.from <= @start + @map.due(pass, time) < window.to)
  }

  claim identical(
    @heard(window, pass + 1),
    @heard(window, pass) + @one_pass(pass, during(@schedule.occurrences(), inner.from, inner.to)),
  )

  @pass_in_window(window, pass, inner, @schedule.occurrences())
}

proof fn Clip.pass_in_window(
  self,
  window: Window,
  pass: Int,
  inner: Window,
  all: [Occurrence<Cue>],
) {
  require 0 <= pass < @map.passes and 0 <= inner.from and inner.to <= @map.content + 1
  require every time in 0..=@map.content {
    inner.has(time) == (window.from <= @start + @map.due(pass, time) < window.to)
  }

  claim identical(
    during(@one_pass(pass, during(all, 0, @map.content + 1)), window.from, window.to),
    @one_pass(pass, during(all, inner.from, inner.to)),
  )

  if all.last() is some(last) {
    earlier = all[..all.size - 1]
    @pass_in_window(window, pass, inner, earlier)
    @one_more_cue(pass, during(earlier, 0, @map.content + 1), last)
    @one_more_cue(pass, during(earlier, inner.from, inner.to), last)
  }
}

proof fn Clip.one_more_cue(self, pass: Int, inner: [Occurrence<Cue>], last: Occurrence<Cue>) {
  require 0 <= pass < @map.passes

  claim identical(
    @one_pass(pass, inner + [last]),
    if @map.is_backward(pass) {
      [@played(pass, last)] + @one_pass(pass, inner)
    } else {
      @one_pass(pass, inner) + [@played(pass, last)]
    },
  )
}
