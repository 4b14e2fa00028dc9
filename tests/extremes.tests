import timeline {
  BuildError, Course, Direction, Passes, Place, Player, Reason, Timing, Track, lerp,
}
import ./helpers { Built, Scene, jumped }

const longest = 1 << 60
const times: List<Int> = [0, 1, 7, 1_000_003, longest / 3, longest / 2, longest - 1, longest]
const counts: List<Passes> = [:times(1), :times(1), :times(2), :times(3), :forever]

type Time = Int where 0 <= it < 8
type Count = Int where 0 <= it < 5
type Level { start: Time, length: Time, count: Count, course: Course, pass_length: Time? }

fn time(choice: Time) -> Duration { times[choice] * 1us }

fn timing_of(level: Level) -> Timing {
  Timing {
    passes: counts[level.count],
    course: level.course,
    pass_length: level.pass_length.map(time),
  }
}

// Returns all that's wrong with a level. `content` is none if what it nests never ends.
fn faults(level: Level, timing: Timing, content: Duration?) -> List<Reason> {
  var found = List<Reason>(), end = i128(times[level.start])
  if content is some(length) {
    pass = (timing.pass_length else length).micros()
    match timing.passes {
      :times(passes) => end += i128(pass) * passes
      :forever => if pass == 0 { found.push(:empty_loop) }
      :until(_) => panic("no level repeats until a moment")
    }
  } else if timing != Timing {} {
    found.push(:endless_content)
  }

  if end >= longest or times[level.length] >= longest { found.push(:too_long) }
  found
}

fn halfway(value: F64) -> F64 { (value + 1.0) / 2.0 }

// Each level holds a fixed track, an open one, a cue and the last level that could be built.
test "times at the edge of a Duration's range are played, or refused for a true reason" (
  levels: List<Level>,
) {
  var animation = Scene.new().build()
  for level in levels.first_items(6) {
    timing = timing_of(level)
    var scene = Scene.new()
    scene.nest(animation, at: :time(time(level.start)), name: "inner", timing: timing)
    scene.add(Track.new("x", 0.0).to(1.0, time(level.length)), at: :time(0s))
    scene.add(Track.open("y", 0.0).to_open(time(level.length), adjust: halfway), at: :time(0s))
    scene.cue("cue", at: :with_previous, name: "cue")
    reasons = faults(level, timing, animation.length())
    animation = scene.build() catch error {
      expect reasons.has(error.reason)
      continue
    }

    expect reasons.is_empty()
    var player = Player.new(animation)
    for position in times {
      player.seek(position * 1us)
      frame = player.advance(2us, lerp)
      expect 0.0 <= frame.values["x"] <= 1.0 and 0.0 <= frame.values["y"] < 1.0
      expect frame.cues.all(crossing => (crossing.at - player.position()).abs() <= 2us)
      player.reverse()
    }
  }
}

// Returns none if the level can't be built.
fn with_cues(level: Level) -> Built? {
  var inner = Scene.new()
  inner.cue("first")
  inner.cue("last", at: :time(time(level.length)))
  var scene = Scene.new()
  scene.nest(
    inner.build() catch _ { return none },
    :time(time(level.start)),
    name: "inner",
    timing: timing_of(level),
  )
  scene.cue("start", at: :with_previous)
  if counts[level.count] is :times(_) { scene.cue("end") }
  scene.build() catch _ { none }
}

test "an entry can be followed at extreme times, and following it again changes nothing" (
  before: Level,
  after: Level,
  position: Time,
  direction: Direction,
) {
  var player = jumped(with_cues(before) else return, time(position), direction)
  animation = with_cues(after) else return
  player.switch_following(animation, "inner")
  expect player.position() <= (animation.length() else longest * 1us)

  var again = copy player
  again.switch_following(animation, "inner")
  expect again.position() == player.position()
  expect again.advance(2us, lerp).cues == player.advance(2us, lerp).cues
}

test "a clip repeats until a moment at extreme times, or is refused for a true reason" {
  start = each(times)
  pass = each(times)
  moment = each(times[..times.size - 1])
  var scene = Scene.new()
  scene.label("goal", at: :time(moment * 1us))
  timing = Timing { passes: :until(:start_of("goal")), course: :alternate, pass_length: pass * 1us }
  scene.add(Track.new("x", 0.0).to(1.0, 1s), at: :time(start * 1us), name: "x", timing: timing)
  if pass == 0 {
    expect scene.build() fails BuildError { entry: 1, reason: :until_empty_pass, .. }
    return
  }

  end = if moment <= start { start + pass } else { moment + (start - moment).floor_mod(pass) }
  if end >= longest {
    expect scene.build() fails BuildError { entry: 1, reason: :too_long, .. }
    return
  }

  animation = scene.build()
  expect animation.mark("x")?.end == end * 1us and animation.length() == end * 1us
  expect animation.value_at("x", end * 1us, lerp) == F64((end - start) / pass % 2)
}

test "an entry that's placed too late is told so, and isn't blamed on an endless clip" {
  var scene = Scene.new()
  scene.cue("never", at: :time(Duration.from_ms(Int.max_value())))
  expect scene.build() fails BuildError { entry: 0, reason: :too_long, .. }
}

test "an entry that's placed by a late label in an endless timeline is told that it's too late" {
  var inner = Scene.new()
  inner.label("late", at: :time((longest - 1) * 1us))
  inner.add(Track.new("x", 0.0).hold(1s), timing: Timing { passes: :forever })
  var scene = Scene.new()
  scene.nest(inner.build(), offset: 1s, name: "loop")
  scene.cue("never", at: :start_of("loop/late"), name: "never")
  expect scene.build() fails BuildError { entry: 1, reason: :too_long, .. }

  scene.move("never", :time(0s))
  scene.wait(1s, at: :time(0s), name: "rest")
  scene.retime("rest", Timing { passes: :until(:start_of("loop/late")) })
  expect scene.build() fails BuildError { entry: 2, reason: :too_long, .. }
}

test "a name that's out of range in a nested timeline isn't said to be endless" {
  var inner = Scene.new()
  inner.wait(1s, at: :time(longest * 1us - 2s), name: "rest")
  inner.label("late")
  inner.add(Track.new("x", 0.0).hold(1s), :time(0s), name: "x", timing: Timing { passes: :forever })
  var middle = Scene.new()
  middle.nest(inner.build(), offset: 1.5s, name: "in")
  var scene = Scene.new()
  scene.nest(middle.build(), name: "mid")
  scene.label("after", :end_of("mid/in/x"))
  expect scene.build() fails BuildError { entry: 1, reason: :after_endless, .. }

  scene.move("after", each(Place.start_of("mid/in/late"), Place.end_of("mid/in/rest")))
  expect scene.build() fails BuildError { entry: 1, reason: :too_long, .. }
}

test "an entry that its offset brings back into range isn't too late" {
  var scene = Scene.new()
  scene.wait(1s, at: :time(longest * 1us), offset: -2s)
  expect scene.build().length() == longest * 1us - 1s
}
