// Follows an entry through random changes. A plain model lists every cue that goes with the entry,
// and tries each place that the playhead could be put.

import random
import timeline { Direction, Player, Timing, Track }
import ./drawn { Drawn, compose, draw, marker, properties, timing_of, whole_lerp }
import ./film { Clip }
import ./helpers { jumped }

// An endless loop is filmed this far, and the playhead never gets there.
const horizon = 2000

type Draft { clips: List<Clip>, followed: Int, is_endless: Bool }

fn end_of(clip: Clip) -> Int { clip.start + clip.passes * clip.pass() }

// In order of pass, and then as each pass meets them. So a cue keeps its index when it's retimed.
fn cue_times(clip: Clip) -> List<Int> {
  film.shoot(:group([clip]), properties).events.map(event => event.time)
}

fn Draft.entry(self) -> Clip { @clips[@followed] }

fn Draft.length(self) -> Int { @clips.map(end_of).max() else 0 }

fn Draft.build(self) -> Drawn {
  var scene = compose(@clips, @followed)
  if @is_endless {
    scene.retime("it", Timing { ..timing_of(@entry()), passes: :forever })
  }

  scene.build()
}

fn retime(edit clip: Clip, edit rng: random.Rng) {
  if clip.node is not :track(_) | :group(_) { return }
  if rng.below(2) == 0 { clip.passes = 1 + rng.below(3) }
  if rng.below(3) > 0 {
    clip.pass_length = [0, rng.below(4), rng.below(30)][rng.below(3)]
  }

  if rng.below(8) == 0 { clip.starts_backward = not clip.starts_backward }
}

fn Draft.change(edit self, edit rng: random.Rng) {
  edit clip = @clips[@followed]
  if @is_endless { clip.passes = 2 }
  if rng.below(2) == 0 { clip.start = rng.below(30) }
  retime(edit clip, edit rng)
  @is_endless = clip.node is :track(_) | :group(_) and clip.pass() > 0 and rng.below(5) == 0
  if @is_endless { clip.passes = horizon / clip.pass() }
}

// Returns a timeline before and after a change. Other clips stay put, or go with an edge.
fn draw_change(edit rng: random.Rng) -> (Draft, Draft) {
  var followed = draw(edit rng, 0)[0]
  if rng.below(4) > 0 {
    cues = List.filled_by(rng.below(4), n => marker(n, rng.below(9)))
    followed.node = :group(if rng.below(2) == 0 { cues + draw(edit rng, 1) } else { cues })
  }

  var before = Draft { clips: [followed], followed: 0, is_endless: false }
  before.change(edit rng)
  var after = copy before
  after.change(edit rng)
  (was, now) = (before.entry(), after.entry())

  for drawn in draw(edit rng, 1) + List.filled_by(rng.below(4), n => marker(n, 0)) {
    gap = if rng.below(3) > 0 { 0 } else { rng.below(9) - 2 }
    lead = end_of(Clip { ..drawn, start: gap })
    fixed = [was.start, now.start, end_of(was), end_of(now), rng.below(30)][rng.below(5)]
    (from, to) = match rng.below(3) {
      0 => (was.start - lead, now.start - lead)
      1 => (end_of(was) + gap, end_of(now) + gap)
      else => (fixed, fixed)
    }

    if min(from, to) < 0 or max(from, to) > horizon / 2 { continue }
    at = rng.below(before.clips.size + 1)
    before.clips.insert(at, Clip { ..drawn, start: from })
    after.clips.insert(at, Clip { ..drawn, start: to })
    if at <= before.followed { before.followed += 1 }
  }

  after.followed = before.followed
  (before, after)
}

data Going { was: Int, now: Int }

// Every cue that goes with the entry.
fn going(before: Draft, after: Draft) -> List<Going> {
  (was, now) = (before.entry(), after.entry())
  var found = List<Going>()
  for index, clip in before.clips {
    (old_times, new_times) = (cue_times(clip), cue_times(after.clips[index]))
    if clip.starts_backward != after.clips[index].starts_backward { continue }
    for n in 0..min(old_times.size, new_times.size) {
      cue = Going { was: old_times[n], now: new_times[n] }
      leads = cue.was <= was.start and was.start - cue.was == now.start - cue.now
      trails = not before.is_endless
        and not after.is_endless
        and cue.was >= end_of(was)
        and cue.was - end_of(was) == cue.now - end_of(now)
      if index == before.followed or leads or trails { found.push(cue) }
    }
  }

  found
}

// A playhead. `side` is -1 if it's just before the cues at its position, 0 on them, and 1 after.
data Head { position: Int, side: Int }

fn Head.is_due(self, time: Int, way: Direction) -> Bool {
  if way is :forward {
    2 * time >= 2 * @position + @side
  } else {
    2 * time <= 2 * @position + @side
  }
}

// Where the playhead goes before any nudge, and whether a nudge may move it from there.
fn target(head: Head, direction: Direction, before: Draft, after: Draft) -> (Int, Bool) {
  (was, now) = (before.entry(), after.entry())
  takes_no_time = end_of(was) == was.start
  is_early = if takes_no_time {
    head.is_due(was.start, direction) == (direction is :forward)
  } else {
    head.position < was.start
  }

  into = head.position - was.start
  if is_early { return (now.start + into, false) }
  if head.position >= end_of(was) {
    if after.is_endless { return (head.position, true) }
    return (end_of(now) + head.position - end_of(was), not takes_no_time)
  }

  pass = into / was.pass()
  if pass >= now.passes { return (end_of(now), true) }
  (now.start + into * now.pass() / was.pass(), true)
}

// How many cues would be lost and how many repeated, going `way` from `to` in place of `from`.
fn harm(cues: [Going], from: Head, to: Head, way: Direction) -> List<Int> {
  [
    cues.count(cue => from.is_due(cue.was, way) and not to.is_due(cue.now, way)),
    cues.count(cue => not from.is_due(cue.was, way) and to.is_due(cue.now, way)),
  ]
}

type Trial = Player<Int, F64, Int>

// A frame of no time crosses the cues under the playhead, which puts it on that side of them.
fn player_at(animation: Drawn, head: Head, direction: Direction) -> Trial {
  var player =
    jumped(animation, head.position * 1us, if head.side > 0 { :forward } else { :backward })
  if head.side != 0 { _ = player.advance(0s, whole_lerp) }
  player.set_direction(direction)
  player
}

// The side is read from the cues under the playhead. With none there, it doesn't matter.
fn head_of(player: Trial) -> Head {
  var side = 0
  for way in Direction.all {
    var probe = copy player
    probe.set_direction(way)
    if probe.advance(0s, whole_lerp).cues.is_empty() {
      side += if way is :forward { 1 } else { -1 }
    }
  }

  Head { position: player.position().micros(), side }
}

// Most of what can go wrong is at an edge of the entry, or at a cue.
fn draw_head(edit rng: random.Rng, draft: Draft, cues: [Going]) -> Head {
  entry = draft.entry()
  last = min(draft.length(), 60)
  near = [entry.start, end_of(entry), rng.below(last + 1), rng.choice(cues)?.was else 0]
  position = near[rng.below(4)] + [0, 0, 1, -1][rng.below(4)]
  Head {
    position: if 0 <= position <= last { position } else { rng.below(last + 1) },
    side: rng.below(3) - 1,
  }
}

test "following puts the playhead in the nearest place that does least harm to the cues" (
  seed: u32,
) {
  var rng = random.new(seed)
  (before, after) = draw_change(edit rng)
  (cues, old_animation, new_animation) = (going(before, after), before.build(), after.build())
  for _ in 0..20 {
    (head, direction) = (draw_head(edit rng, before, cues), Direction.all[rng.below(2)])
    var player = player_at(old_animation, head, direction)
    player.switch_following(new_animation, "it")
    moved = head_of(player)

    // No cue is lost, and one is repeated only if it has landed on one that's still to come.
    for cue in cues {
      if head.is_due(cue.was, direction) {
        expect moved.is_due(cue.now, direction)
      } else if moved.is_due(cue.now, direction) {
        expect cues.any(other => other.now == cue.now and head.is_due(other.was, direction))
      }
    }

    (wanted, may_move) = target(head, direction, before, after)
    aim = wanted.clamp(0, after.length())
    turned: Direction = if direction is :forward { :backward } else { :forward }
    positions = [aim]
      + cues.map(cue => cue.now).filter(time => may_move and (time - moved.position).abs() < 100)
    heads = positions.flat_map(position => [-1, 0, 1].map(side => Head { position, side }))
    costs = ([moved] + heads).map(to => {
      harm(cues, head, to, direction) + harm(cues, head, to, turned) + [(to.position - aim).abs()]
    })

    expect costs[0] == costs[1..].min()
  }
}

test "no cue is lost when other entries are retimed or added in the same change" (seed: u32) {
  var rng = random.new(seed)
  (before, changed) = draw_change(edit rng)
  var after = copy changed
  for index, edit clip in after.clips {
    if index != after.followed and rng.below(2) == 0 { retime(edit clip, edit rng) }
  }

  if rng.below(2) == 0 { after.clips.push(marker(0, rng.below(30))) }
  (cues, old_animation, new_animation) = (going(before, after), before.build(), after.build())
  for _ in 0..20 {
    (head, direction) = (draw_head(edit rng, before, cues), Direction.all[rng.below(2)])
    var player = player_at(old_animation, head, direction)
    player.switch_following(new_animation, "it")
    expect harm(cues, head, head_of(player), direction)[0] == 0
  }
}

test "with an entry added, the last cue whose time has moved as far decides the nudge" {
  var rng = random.new(each(0..4))
  for _ in 0..500 {
    clips = draw(edit rng) + draw(edit rng)
    times = film.shoot(:group(clips), properties).events.map(event => event.time)
    (start, shift) = (rng.below(40), 1 + rng.below(40))
    var scene = compose(clips)
    scene.add(Track.new(0, 0.0).hold(1us), at: :time(start * 1us), name: "it")
    var player = player_at(scene.build(), Head { position: start + 1, side: 1 }, :forward)

    scene.move("it", :time((start + shift) * 1us))
    scene.retime("it", Timing { passes: :forever })
    scene.label("new", at: :time(0s))
    player.switch_following(scene.build(), "it")
    matches = times.filter(time => time <= start and times.has(time + shift))
    expect player.position().micros() == ([start + 1] + matches.map(time => time + shift)).max()
  }
}
