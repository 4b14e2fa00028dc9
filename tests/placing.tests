// Writes random timelines through the public builder, and compares where each entry lands with a
// plain model of README.md's table of places, and of repeating until a moment.

import random
import timeline { BuildError, Mark, Passes, Place, Reason, Timing, Track }
import ./drawn { whole_lerp }
import ./helpers { Built, Scene, ramp }

type Kind = track | nested | wait | label | cue

// Times are in microseconds.
data Wish { kind: Kind, name: Text?, at: Place, offset: Int, content: Int, passes: Passes }

const never_ends = 1_000_000

fn Wish.is_clip(self) -> Bool { @kind is :track | :nested | :wait }

fn Wish.timing(self) -> Timing { Timing { passes: @passes } }

fn Wish.until(self) -> Place? {
  if @passes is :until(:start_of(name)) { return :start_of(name) }
  if @passes is :until(:end_of(name)) { :end_of(name) } else { none }
}

// An entry's start or its end.
data Point { entry: Int, is_end: Bool }

// A moment that's this long after a point.
data Edge { point: Point, delay: Int = 0 }

// A nested timeline has the label "inner", 1us after its start.
fn named_edge(wishes: [Wish], name: Str, is_end: Bool) -> Edge? {
  for entry, wish in wishes {
    own = wish.name else continue
    if own == name { return Edge { point: Point { entry, is_end } } }
    if wish.kind is :nested and name == "{own}/inner" {
      return Edge { point: Point { entry, is_end: false }, delay: 1 }
    }
  }

  none
}

// By a place, an entry means the latest of these. It returns none for an unknown name.
fn edges(wishes: [Wish], entry: Int, place: Place) -> List<Edge>? {
  ends = List.filled_by(entry, earlier => Edge { point: Point { entry: earlier, is_end: true } })
  previous = ends.filter(edge => wishes[edge.point.entry].is_clip()).reversed()
  match place {
    :after_previous => copy previous.first_items(1)
    :with_previous =>
      previous.first_items(1).map(edge => Edge { point: Point { ..edge.point, is_end: false } })
    :after_all => ends
    :start_of(name) => [try named_edge(wishes, name, false)]
    :end_of(name) => [try named_edge(wishes, name, true)]
    :time(_) => []
  }
}

type Times = Map<Point, Int>

// Returns none if something that the place depends on has no time.
fn time_of(wishes: [Wish], times: Times, entry: Int, place: Place) -> Int? {
  if place is :time(time) { return time.micros() }
  var latest = 0
  for edge in try edges(wishes, entry, place) {
    latest = max(latest, (try times.get(edge.point)) + edge.delay)
  }

  latest
}

fn end_of(wishes: [Wish], times: Times, entry: Int, start: Int) -> Int? {
  wish = wishes[entry]
  if wish.passes is :times(passes) { return start + passes * wish.content }
  if wish.content == 0 { return none }
  until = wish.until() else return never_ends
  moment = try time_of(wishes, times, entry, until)
  if moment >= never_ends { return none }
  var end = start + wish.content
  while end < moment { end += wish.content }
  end
}

// Works out whatever can be worked out, until there's no more.
fn model_times(wishes: [Wish]) -> Times {
  var times = Times()
  loop {
    known = times.size
    for entry, wish in wishes {
      time = time_of(wishes, times, entry, wish.at) else continue
      start = time + wish.offset
      if time >= never_ends or start < 0 { continue }
      times[Point { entry, is_end: false }] = start
      times[Point { entry, is_end: true }] = end_of(wishes, times, entry, start) else continue
    }

    if times.size == known { return times }
  }
}

fn points_of(wishes: [Wish], entry: Int, place: Place?) -> List<Point> {
  known = place else return []
  (edges(wishes, entry, known) else []).map(edge => edge.point)
}

// Says whether any of the points depends on `goal`. Unless `through_counts`, only placements count.
fn depends(wishes: [Wish], points: [Point], goal: Point, through_counts: Bool) -> Bool {
  var reached = Set.of(points)
  for _ in 0..2 * wishes.size {
    for Point { entry, is_end } in reached.keys() {
      if is_end { reached.add(Point { entry, is_end: false }) }
      if is_end and through_counts {
        reached.extend(points_of(wishes, entry, wishes[entry].until()))
      }

      if not is_end { reached.extend(points_of(wishes, entry, wishes[entry].at)) }
    }
  }

  reached.has(goal)
}

fn is_unknown(wishes: [Wish], place: Place?, name: Str) -> Bool {
  named_edge(wishes, name, false) is none
    and place is some(:start_of(given) | :end_of(given))
    and given == name
}

fn is_at_fault(wishes: [Wish], entry: Int, reason: Reason) -> Bool {
  wish = wishes[entry]
  times = model_times(wishes)
  time = time_of(wishes, times, entry, wish.at)
  match reason {
    :unknown_name(name) => is_unknown(wishes, wish.at, name)
    :circular =>
      depends(wishes, points_of(wishes, entry, wish.at), Point { entry, is_end: false }, false)
    :before_start => time is some(at) and at + wish.offset < 0
    :after_endless => time is some(at) and at >= never_ends
    :until_unknown(name) => is_unknown(wishes, wish.until(), name)
    :until_circular =>
      depends(wishes, points_of(wishes, entry, wish.until()), Point { entry, is_end: true }, true)
    :until_endless =>
      wish.until() is some(until) and time_of(wishes, times, entry, until) == never_ends
    :empty_loop => wish.content == 0 and wish.passes is :forever
    :until_empty_pass => wish.content == 0 and wish.passes is :until(_)
    :duplicate_name(_) | :endless_content | :too_long | :until_whole_animation => false
  }
}

fn draw_name(edit rng: random.Rng, entries: Int) -> Text {
  "{rng.below(entries + 1)}" + if rng.below(4) == 0 { "/inner" } else { "" }
}

fn draw_place(edit rng: random.Rng, entries: Int) -> Place {
  name = draw_name(edit rng, entries)
  match rng.below(7) {
    0 | 1 => :after_previous
    2 => :with_previous
    3 => :after_all
    4 => :start_of(name)
    5 => :end_of(name)
    else => :time(rng.below(9) * 1us)
  }
}

fn draw_offset(edit rng: random.Rng) -> Int {
  if rng.below(3) == 0 { 0 } else { rng.below(7) - 2 }
}

fn draw_passes(edit rng: random.Rng, entries: Int, can_repeat_until: Bool) -> Passes {
  if can_repeat_until and rng.below(2) == 0 {
    name = draw_name(edit rng, entries)
    return :until(if rng.below(2) == 0 { :start_of(name) } else { :end_of(name) })
  }

  if rng.below(12) == 0 { :forever } else { :times(1 + rng.below(3)) }
}

// A timeline, and beside it what its author asked for.
type Draft { scene: Scene, wishes: List<Wish>, can_repeat_until: Bool }

// An entry's number is its name, its property and its cue, so each can be found afterward.
fn Draft.add(edit self, edit rng: random.Rng) {
  id = "{@wishes.size}"
  kind = Kind.all[rng.below(Kind.all.size)]
  wish = Wish {
    kind,
    name: if kind is :label or rng.below(4) > 0 { id } else { none },
    at: draw_place(edit rng, @wishes.size),
    offset: draw_offset(edit rng),
    content: match kind {
      :label | :cue => 0
      :wait => rng.below(5)
      :track | :nested => 1 + rng.below(4)
    },
    passes: if kind is :track | :nested {
      draw_passes(edit rng, @wishes.size, @can_repeat_until)
    } else {
      :times(1)
    },
  }

  Wish { at, name, .. } = wish
  (offset, length) = (wish.offset * 1us, wish.content * 1us)
  track = Track<Text, F64>.new(id, 0.0).to(F64(wish.content), length)
  match kind {
    :track => @scene.add(track, at, offset, name, wish.timing())
    :wait => @scene.wait(length, at, offset, name)
    :label => @scene.label(id, at, offset)
    :cue => @scene.cue(id, at, offset, name)
    :nested => {
      var inner = Scene.new()
      inner.add(track)
      inner.label("inner", at: :time(1us))
      @scene.nest(inner.build(), at, offset, name, wish.timing())
    }
  }

  @wishes.push(wish)
}

fn Draft.change(edit self, edit rng: random.Rng) {
  entries = @wishes.size
  edit wish = @wishes[rng.below(entries)]
  name = wish.name else return
  if wish.is_clip() and rng.below(3) == 0 {
    wish.passes = draw_passes(edit rng, entries, @can_repeat_until)
    @scene.retime(name, wish.timing())
    return
  }

  wish.at = draw_place(edit rng, entries)
  wish.offset = draw_offset(edit rng)
  if wish.offset == 0 {
    @scene.move(name, wish.at)
  } else {
    @scene.move(name, wish.at, wish.offset * 1us)
  }
}

fn finite(time: Int) -> Duration? {
  if time < never_ends { time * 1us } else { none }
}

fn expect_times(animation: Built, wishes: [Wish], times: Times) {
  starts = List.filled_by(wishes.size, entry => times[Point { entry, is_end: false }])
  ends = List.filled_by(wishes.size, entry => times[Point { entry, is_end: true }])
  expect animation.length() == finite(ends.max() else 0)

  for entry, wish in wishes {
    (id, start) = ("{entry}", starts[entry] * 1us)
    mark = Mark { name: id, start, end: finite(ends[entry]), is_label: wish.kind is :label }
    expect animation.mark(id) == wish.name.map(_ => mark)

    heard = animation.cues_between(0s, 1s).filter(crossing => crossing.cue == id)
    expect heard.size == (if wish.kind is :cue { 1 } else { 0 })
    expect heard.all(crossing => crossing.at == start)

    if wish.kind is :track | :nested {
      for time in 0..wish.content {
        expect animation.value_at(id, start + time * 1us, whole_lerp) == F64(time)
      }
    }
  }
}

// Returns whether the timeline could be built.
fn Draft.check(self) -> Bool {
  animation = @scene.build() catch BuildError { entry, name, reason } {
    expect is_at_fault(@wishes, entry, reason) and name == @wishes[entry].name
    return false
  }

  times = model_times(@wishes)
  expect times.size == 2 * @wishes.size
  expect_times(animation, @wishes, times)
  true
}

test "every entry starts and ends where it should, or the one at fault is named" (seed: u32) {
  var rng = random.new(seed)
  var draft = Draft { scene: Scene.new(), wishes: [], can_repeat_until: each(false, true) }
  var last_good = copy draft
  for _ in 0..24 {
    if draft.wishes.is_empty() or rng.below(2) == 0 {
      draft.add(edit rng)
    } else {
      draft.change(edit rng)
    }

    // A broken draft is sometimes kept, since a later step may mend it or break it in a second way.
    if draft.check() { last_good = draft } else if rng.below(3) > 0 { draft = last_good }
  }
}

fn starts_of(scene: Scene, names: [Str]) -> List<Duration?> {
  animation = scene.build()
  names.map(name => animation.mark(name)?.start)
}

test "by default an entry follows the last clip, which may be a wait but not a label or a cue" {
  var scene = Scene.new()
  scene.add(ramp(0, 1))
  scene.label("far", at: :time(9s))
  scene.wait(2s, name: "rest")
  scene.cue("ping", offset: 5s, name: "ping")
  scene.label("rested")
  scene.nest(Scene.new().build(), name: "next")
  expect starts_of(scene, ["rest", "ping", "rested", "next"]) == [1s, 8s, 3s, 3s]
}

test "a move with no offset drops the offset that the entry had" {
  var scene = Scene.new()
  scene.add(ramp(0, 1), offset: 2s, name: "rise")
  scene.move("rise", :time(5s))
  expect starts_of(scene, ["rise"]) == [5s]
}
