// Makes random calls of a player, and of a plain model that reads its values and cues off the film.

import random
import timeline { Frame, Player, Speed }
import ./drawn { build, draw, draw_fixed_and_open, events, opened, properties, whole_lerp }
import ./film { Clip, Event, Film }

const million = 1_000_000

// Speeds are in millionths. With these, parts of a tick often add up to just a whole one.
const speeds: List<Int> = [0, 100_000, 250_000, 333_333, 500_000, million, 1_500_000, 3 * million]

type Model {
  strips: List<Film>,  // One for each property.
  position: Int = 0,

  // The position again, in half ticks, so that it can be just before or after a cue.
  half_ticks: Int = -1,

  // In millionths of a tick, how far it has played since it was put somewhere, turned or stopped.
  run: Int = 0,
  is_forward: Bool = true,
  speed: Int = million,
  is_paused: Bool = false,
}

fn shoot(clips: [Clip]) -> List<Film> {
  List.filled_by(properties, property => film.shoot(:group(clips), property))
}

fn Model.length(self) -> Int { @strips[0].length }

fn Model.values(self) -> Map<Int, F64> {
  var values = Map<Int, F64>()
  for property, strip in @strips {
    if strip.value_at(@position) is some(value) { values[property] = value }
  }

  values
}

fn Model.is_finished(self) -> Bool {
  if @is_forward { @half_ticks > 2 * @length() } else { @half_ticks < 0 }
}

// Returns the cues on the way.
fn Model.move(edit self, target: Int, is_forward: Bool) -> List<Event> {
  from = @half_ticks
  @position = target.clamp(0, @length())
  @half_ticks = 2 * @position + if is_forward { 1 } else { -1 }
  if is_forward {
    return @strips[0].events.filter(event => from <= 2 * event.time <= @half_ticks)
  }

  @strips[0].events
    .filter(event => @half_ticks <= 2 * event.time <= from)
    .reversed()
    .map(event => Event { ..event, is_backward: not event.is_backward })
}

fn Model.advance(edit self, elapsed: Int) -> List<Event> {
  if @is_paused or @speed == 0 { return [] }
  ticks = (@run + elapsed * @speed) / million - @run / million
  cues = @move(@position + if @is_forward { ticks } else { -ticks }, @is_forward)
  @run = if @is_finished() { 0 } else { @run + elapsed * @speed }
  cues
}

fn Model.scrub(edit self, target: Int) -> List<Event> {
  if target == @position { return [] }
  @run = 0
  @move(target, target > @position)
}

fn Model.seek(edit self, target: Int) {
  @position = target.clamp(0, @length())
  @half_ticks = 2 * @position
  @run = 0
}

fn Model.face(edit self, is_forward: Bool) {
  if is_forward != @is_forward { @run = 0 }
  @is_forward = is_forward
}

fn Model.switch_to(edit self, clips: [Clip]) {
  @strips = shoot(clips)
  if @position > @length() {
    _ = @move(@length(), true)
    @run = 0
  }
}

fn expect_frame(frame: Frame<Int, F64, Int>, cues: [Event], model: Model) {
  expect events(frame.cues) == cues
  expect frame.values == model.values()
}

fn make_a_call(edit player: Player<Int, F64, Int>, edit model: Model, edit rng: random.Rng) {
  // Most of what can go wrong is at an end, or where the playhead already is.
  target = if rng.below(3) == 0 {
    [0, model.position, model.length()][rng.below(3)]
  } else {
    rng.below(model.length() + 5) - 2
  }

  match rng.below(14) {
    0 => {
      player.reverse()
      model.face(not model.is_forward)
    }
    1 => {
      model.face(rng.below(2) == 0)
      player.set_direction(if model.is_forward { :forward } else { :backward })
    }
    2 => {
      model.speed = speeds[rng.below(speeds.size)]
      player.set_speed(Speed.units(model.speed))
    }
    3 => {
      model.is_paused = rng.below(3) == 0
      if model.is_paused { player.pause() } else { player.play() }
    }
    4 | 5 => {
      player.seek(target * 1us)
      model.seek(target)
    }
    6 => {
      var clips = draw(edit rng, rng.below(3))
      if rng.below(2) == 0 { clips = opened(clips, edit rng) }
      player.switch_to(build(clips))
      model.switch_to(clips)
    }
    7 | 8 => {
      cues = model.scrub(target)
      expect_frame(player.scrub(target * 1us, whole_lerp), cues, model)
    }

    else => {
      elapsed = rng.below(8)
      cues = model.advance(elapsed)
      expect_frame(player.advance(elapsed * 1us, whole_lerp), cues, model)
    }
  }
}

test "any mix of playing, reversing, scrubbing, seeking and switching agrees with the film" (
  seed: u32,
) {
  var rng = random.new(seed)
  clips = draw_fixed_and_open(edit rng)
  var player = Player.new(build(clips)), model = Model { strips: shoot(clips) }
  for _ in 0..150 {
    make_a_call(edit player, edit model, edit rng)
    expect player.position() == model.position * 1us
    expect player.values(whole_lerp) == model.values()
    expect player.is_finished() == model.is_finished()
    expect (player.direction() is :forward) == model.is_forward
    expect player.speed.units == model.speed and player.is_paused == model.is_paused
  }
}
