// Writes random timelines through the public builder, and compares where each entry lands with a
// plain model of README.md's table of places.

import random
import timeline { BuildError, Mark, Place, Reason, Timing, Track }
import ./drawn { whole_lerp }
import ./helpers { Built, Scene, ramp }

type Kind = track | nested | wait | label | cue

// Times are in microseconds. An entry with no count of passes repeats forever.
data Wish { kind: Kind, name: Text?, at: Place, offset: Int, content: Int, passes: Int? }

const never_ends = 1_000_000

fn Wish.is_clip(self) -> Bool { @kind is :track | :nested | :wait }

fn Wish.length(self) -> Int { @passes.map(passes => passes * @content) else never_ends }

fn Wish.timing(self) -> Timing {
  Timing { passes: if @passes is some(passes) { :times(passes) } else { :forever } }
}

// A moment that's this long after the start of an entry.
data Edge { entry: Int, delay: Int }

// A nested timeline has the label "inner", 1us after its start.
fn named_edge(wishes: [Wish], name: Str, is_end: Bool) -> Edge? {
  for entry, wish in wishes {
    own = wish.name else continue
    if own == name {
      return Edge { entry, delay: if is_end { wish.length() } else { 0 } }
    }

    if wish.kind is :nested and name == "{own}/inner" { return Edge { entry, delay: 1 } }
  }

  none
}

// An entry is placed by the latest of these. It returns none for an unknown name.
fn edges(wishes: [Wish], entry: Int) -> List<Edge>? {
  ends = List.filled_by(entry, earlier => Edge { entry: earlier, delay: wishes[earlier].length() })
  previous = ends.filter(edge => wishes[edge.entry].is_clip()).reversed()
  match wishes[entry].at {
    :after_previous => copy previous.first_items(1)
    :with_previous => previous.first_items(1).map(edge => Edge { ..edge, delay: 0 })
    :after_all => ends
    :start_of(name) => [try named_edge(wishes, name, false)]
    :end_of(name) => [try named_edge(wishes, name, true)]
    :time(_) => []
  }
}

// Returns none if something that the entry is placed by has no start.
fn anchor(wishes: [Wish], starts: [Int?], entry: Int) -> Int? {
  if wishes[entry].at is :time(time) { return time.micros() }
  var latest = 0
  for edge in try edges(wishes, entry) {
    latest = max(latest, (try starts[edge.entry]) + edge.delay)
  }

  latest
}

// Places whatever can be placed, over and over.
fn model_starts(wishes: [Wish]) -> List<Int?> {
  var starts = List<Int?>.filled(wishes.size, none)
  for _ in wishes {
    for entry, wish in wishes {
      time = anchor(wishes, starts, entry) else continue
      if time < never_ends and time + wish.offset >= 0 { starts[entry] = time + wish.offset }
    }
  }

  starts
}

fn is_in_circle(wishes: [Wish], entry: Int) -> Bool {
  var reached: List<Int> = [entry]
  for _ in wishes {
    next = reached.flat_map(from => (edges(wishes, from) else []).map(edge => edge.entry))
    if next.has(entry) { return true }
    reached = Set.of(next).keys()
  }

  false
}

fn is_at_fault(wishes: [Wish], entry: Int, reason: Reason) -> Bool {
  wish = wishes[entry]
  time = anchor(wishes, model_starts(wishes), entry)
  match reason {
    :unknown_name(name) =>
      edges(wishes, entry) is none and (wish.at == :start_of(name) or wish.at == :end_of(name))
    :circular => is_in_circle(wishes, entry)
    :before_start => time is some(at) and at + wish.offset < 0
    :after_endless => time is some(at) and at >= never_ends
    else => false
  }
}

fn draw_place(edit rng: random.Rng, entries: Int) -> Place {
  name = "{rng.below(entries + 1)}" + if rng.below(4) == 0 { "/inner" } else { "" }
  match rng.below(7) {
    0 | 1 => :after_previous
    2 => :with_previous
    3 => :after_all
    4 => :start_of(name)
    5 => :end_of(name)
    else => :time(rng.below(9) * 1us)
  }
}

fn draw_offset(edit rng: random.Rng) -> Int {
  if rng.below(3) == 0 { 0 } else { rng.below(7) - 2 }
}

fn draw_passes(edit rng: random.Rng) -> Int? {
  if rng.below(12) == 0 { none } else { 1 + rng.below(3) }
}

// A timeline, and beside it what its author asked for.
type Draft { scene: Scene, wishes: List<Wish> }

// An entry's number is its name, its property and its cue, so each can be found afterward.
fn Draft.add(edit self, edit rng: random.Rng) {
  id = "{@wishes.size}"
  kind = Kind.all[rng.below(Kind.all.size)]
  wish = Wish {
    kind,
    name: if kind is :label or rng.below(4) > 0 { id } else { none },
    at: draw_place(edit rng, @wishes.size),
    offset: draw_offset(edit rng),
    content: if kind is :label | :cue { 0 } else { 1 + rng.below(4) },
    passes: if kind is :track | :nested { draw_passes(edit rng) } else { 1 },
  }

  Wish { at, name, .. } = wish
  (offset, length) = (wish.offset * 1us, wish.content * 1us)
  track = Track<Text, F64>.new(id, 0.0).to(F64(wish.content), length)
  match kind {
    :track => @scene.add(track, at, offset, name, wish.timing())
    :wait => @scene.wait(length, at, offset, name)
    :label => @scene.label(id, at, offset)
    :cue => @scene.cue(id, at, offset, name)
    :nested => {
      var inner = Scene.new()
      inner.add(track)
      inner.label("inner", at: :time(1us))
      @scene.nest(inner.build(), at, offset, name, wish.timing())
    }
  }

  @wishes.push(wish)
}

fn Draft.change(edit self, edit rng: random.Rng) {
  entries = @wishes.size
  edit wish = @wishes[rng.below(entries)]
  name = wish.name else return
  if wish.is_clip() and rng.below(3) == 0 {
    wish.passes = draw_passes(edit rng)
    @scene.retime(name, wish.timing())
    return
  }

  wish.at = draw_place(edit rng, entries)
  wish.offset = draw_offset(edit rng)
  if wish.offset == 0 {
    @scene.move(name, wish.at)
  } else {
    @scene.move(name, wish.at, wish.offset * 1us)
  }
}

fn finite(time: Int) -> Duration? {
  if time < never_ends { time * 1us } else { none }
}

fn expect_starts(animation: Built, wishes: [Wish], starts: [Int]) {
  ends = List.filled_by(wishes.size, entry => starts[entry] + wishes[entry].length())
  expect animation.length() == finite(ends.max() else 0)

  for entry, wish in wishes {
    (id, start) = ("{entry}", starts[entry] * 1us)
    mark = Mark { name: id, start, end: finite(ends[entry]), is_label: wish.kind is :label }
    expect animation.mark(id) == wish.name.map(_ => mark)

    heard = animation.cues_between(0s, 1s).filter(crossing => crossing.cue == id)
    expect heard.size == (if wish.kind is :cue { 1 } else { 0 })
    expect heard.all(crossing => crossing.at == start)

    if wish.kind is :track | :nested {
      for time in 0..wish.content {
        expect animation.value_at(id, start + time * 1us, whole_lerp) == F64(time)
      }
    }
  }
}

// Returns whether the timeline could be built.
fn Draft.check(self) -> Bool {
  starts = model_starts(@wishes)
  animation = @scene.build() catch BuildError { entry, name, reason } {
    expect is_at_fault(@wishes, entry, reason) and name == @wishes[entry].name
    return false
  }

  expect not starts.has(none)
  expect_starts(animation, @wishes, starts.filter_map(start => start))
  true
}

test "every entry starts where it was placed, or the one at fault is named" (seed: u32) {
  var rng = random.new(seed), draft = Draft { scene: Scene.new(), wishes: [] }
  var last_good = copy draft
  for _ in 0..24 {
    if draft.wishes.is_empty() or rng.below(2) == 0 {
      draft.add(edit rng)
    } else {
      draft.change(edit rng)
    }

    // A broken draft is sometimes kept, since a later step may mend it or break it in a second way.
    if draft.check() { last_good = draft } else if rng.below(3) > 0 { draft = last_good }
  }
}

fn starts_of(scene: Scene, names: [Str]) -> List<Duration?> {
  animation = scene.build()
  names.map(name => animation.mark(name)?.start)
}

test "by default an entry follows the last clip, which may be a wait but not a label or a cue" {
  var scene = Scene.new()
  scene.add(ramp(0, 1))
  scene.label("far", at: :time(9s))
  scene.wait(2s, name: "rest")
  scene.cue("ping", offset: 5s, name: "ping")
  scene.label("rested")
  scene.nest(Scene.new().build(), name: "next")
  expect starts_of(scene, ["rest", "ping", "rested", "next"]) == [1s, 8s, 3s, 3s]
}

test "a move with no offset drops the offset that the entry had" {
  var scene = Scene.new()
  scene.add(ramp(0, 1), offset: 2s, name: "rise")
  scene.move("rise", :time(5s))
  expect starts_of(scene, ["rise"]) == [5s]
}
