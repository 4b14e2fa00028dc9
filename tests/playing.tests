import random
import timeline { Multiple, Player, Speed, Timing, lerp }
import ./drawn { build, draw, events, properties, whole_lerp }
import ./film { Event }
import ./helpers { Scene, three_cues, written }

test "one frame that spans several loops reports every cue of every pass" {
  var player = Player.new(three_cues().with_timing(Timing { passes: :forever }))
  frame = player.advance(7.5s, lerp)
  expect written(frame.cues) == "a>0s b>1s c>3s a>3s b>4s c>6s a>6s b>7s"
  expect frame.values["x"] == 1.5 and not player.is_finished()
}

test "playback stops at each end, and can be turned around" {
  var player = Player.new(three_cues())
  expect written(player.advance(9s, lerp).cues) == "a>0s b>1s c>3s"
  expect player.is_finished() and player.advance(1s, lerp).cues.is_empty()

  player.reverse()
  expect not player.is_finished()
  expect written(player.advance(9s, lerp).cues) == "c<3s b<1s a<0s"
  expect player.is_finished() and player.position() == 0s
}

test "an animation that takes no time isn't finished until its cue is reported" {
  var scene = Scene.new()
  scene.cue("only")
  var player = Player.new(scene.build())
  expect not player.is_finished()
  expect written(player.advance(0s, lerp).cues) == "only>0s" and player.is_finished()
}

test "a seek is silent, but keeps the cue that it lands on" {
  var player = Player.new(three_cues())
  player.seek(1s)
  expect player.values(lerp)["x"] == 1.0
  expect written(player.advance(1s, lerp).cues) == "b>1s"
}

test "a paused player can be scrubbed, and holding the playhead still repeats nothing" {
  var player = Player.new(three_cues())
  player.pause()
  expect player.advance(1s, lerp).cues.is_empty() and player.position() == 0s
  expect written(player.scrub(1s, lerp).cues) == "a>0s b>1s"
  expect player.scrub(1s, lerp).cues.is_empty()
  expect written(player.scrub(-5s, lerp).cues) == "b<1s a<0s"
  expect player.scrub(-6s, lerp).cues.is_empty() and player.direction() == :forward
}

test "a change of speed takes effect from where the playhead is" {
  var player = Player.new(three_cues())
  _ = player.advance(1s, lerp)
  player.set_speed(0.25)
  expect player.advance(2s, lerp).values["x"] == 1.5
}

// The model's playhead counts half ticks, so that it can be just before or after a cue.
type Model { half_ticks: Int, events: List<Event> }

fn Model.move(edit self, target: Int, is_forward: Bool) -> List<Event> {
  from = @half_ticks
  @half_ticks = 2 * target + if is_forward { 1 } else { -1 }
  if is_forward {
    return @events.filter(event => from <= 2 * event.time <= @half_ticks)
  }

  @events
    .filter(event => @half_ticks <= 2 * event.time <= from)
    .reversed()
    .map(event => Event { ..event, is_backward: not event.is_backward })
}

test "any mix of playing, reversing, scrubbing and seeking agrees with the film" (seed: u32) {
  var rng = random.new(seed)
  clips = draw(edit rng)
  strips = List.filled_by(properties, property => film.shoot(:group(clips), property))
  length = strips[0].length
  var player = Player.new(build(clips)), model = Model { half_ticks: -1, events: strips[0].events }
  var position = 0, is_forward = true, speed = 1, is_paused = false

  for _ in 0..80 {
    target = rng.below(length + 5) - 2
    match rng.below(10) {
      0 => {
        player.reverse()
        is_forward = not is_forward
      }
      1 => {
        speed = rng.below(4)
        player.set_speed(Speed.units(speed * 1_000_000))
      }
      2 => {
        is_paused = rng.below(3) == 0
        if is_paused { player.pause() } else { player.play() }
      }
      3 => {
        player.seek(target * 1us)
        position = target.clamp(0, length)
        model.half_ticks = 2 * position
      }

      4 => {
        expected = if target == position {
          List<Event>()
        } else {
          model.move(target.clamp(0, length), target > position)
        }

        position = target.clamp(0, length)
        expect events(player.scrub(target * 1us, whole_lerp).cues) == expected
      }

      else => {
        elapsed = rng.below(8)
        var expected = List<Event>()
        if not is_paused and speed > 0 {
          position = (position + elapsed * if is_forward { speed } else { -speed }).clamp(0, length)
          expected = model.move(position, is_forward)
        }

        frame = player.advance(elapsed * 1us, whole_lerp)
        expect events(frame.cues) == expected and frame.values == player.values(whole_lerp)
      }
    }

    expect player.position() == position * 1us
    values = player.values(whole_lerp)
    for property, strip in strips {
      expect values.get(property) == strip.frames.get(position).map(frame => F64(frame.value))
    }
  }
}

test "a speed can be taken from a slider's float" {
  var player = Player.new(three_cues())
  player.set_speed(Multiple.from_float(0.1 + 0.2, :half_even) else panic("it's finite"))
  expect player.advance(10s, lerp).values["x"] == 3.0 and player.speed == 0.3
}
