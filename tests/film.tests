// A slow model of an animation, as a strip of film with a frame for each microsecond. Repeating,
// reversing and stretching are done by copying frames. It uses nothing of the package.

// By default it plays once, forward and at its own length.
pub data Clip {
  start: Int,
  passes: Int = 1,
  starts_backward: Bool = false,
  alternates: Bool = false,
  pass_length: Int? = none,
  node: Node,
}

// How long each pass takes, whether or not it's stretched. That's the same for any property.
pub fn Clip.pass(self) -> Int { @pass_length else shoot(@node, 0).length }

fn Clip.is_backward(self, pass: Int) -> Bool { @starts_backward != (@alternates and pass % 2 == 1) }

// An open keyframe ignores its number, and a mixed one is open with `mix` as its function.
pub type Style = fixed | open | mixed

// The order in which two of these are applied shows in the result.
pub fn mix(beneath: F64, number: Int) -> F64 { (3.0 * beneath + F64(number)) % 100_003.0 }

fn Style.over(self, beneath: F64, number: Int) -> F64 {
  match self {
    :fixed => F64(number)
    :open => beneath
    :mixed => mix(beneath, number)
  }
}

// A track's value starts at `first`, jumps at once to `from`, and rises by 1 each microsecond,
// unless those three keyframes have other styles.
pub data Ramp {
  property: Int,
  first: Int,
  from: Int,
  length: Int,
  styles: [Style; 3] = [:fixed; 3],
}

pub type Node = track(Ramp) | cue(Int) | wait(Int) | group(List<Clip>)

// A track at one of its own times, which is -1 before it starts.
pub data Pose { ramp: Ramp, time: Int }

fn Pose.over(self, beneath: F64) -> F64 {
  Ramp { first, from, length, styles, .. } = @ramp
  if @time < 0 { return styles[0].over(beneath, first) }
  start = styles[1].over(beneath, from)
  end = styles[2].over(beneath, from + length)
  if @time == length { end } else { (start + (end - start) * (F64(@time) / F64(length))).round() }
}

pub data Frame {
  poses: List<Pose>,  // The track that's shown, and then each one beneath it.
  is_running: Bool,
  own_edges: List<Int>,  // Each time that the track that's shown starts or stops.
  behind: List<Int>,     // The same for all of the tracks, up to this frame.
  ahead: List<Int>,
  shown_edges: List<Int>,  // The same on both sides, but not for a pass that another has replaced.
}

pub fn Frame.has_started(self) -> Bool { @is_running or not @behind.is_empty() }

pub data Event { cue: Int, time: Int, is_backward: Bool }

// What a film shows before it starts and after it ends, and its first track's written first value.
pub data Stills { opening: Frame, closing: Frame, first_value: Int }

// It has no frames or stills if it has no track for the property.
pub data Film {
  length: Int,
  frames: List<Frame>,
  stills: Stills? = none,
  edges: List<Int>,
  events: List<Event>,
}

pub fn Film.value_at(self, time: Int) -> F64? {
  var value = F64((try @stills).first_value)
  for pose in (try @frames.get(time)).poses.reversed() { value = pose.over(value) }
  value
}

pub fn shoot(node: Node, property: Int) -> Film {
  match node {
    :wait(length) => blank(length)
    :cue(cue) => Film { ..blank(0), events: [Event { cue, time: 0, is_backward: false }] }
    :track(ramp) if ramp.property != property => blank(ramp.length)
    :track(ramp) => {
      edges: List<Int> = [0, ramp.length]
      frames = List.filled_by(ramp.length + 1, time => Frame {
        poses: [Pose { ramp, time }],
        is_running: true,
        own_edges: edges,
        behind: [],
        ahead: [],
        shown_edges: edges,
      })

      stills = Stills {
        opening: Frame { ..frames[0], poses: [Pose { ramp, time: -1 }] },
        closing: frames[ramp.length],
        first_value: ramp.first,
      }

      Film { length: ramp.length, frames, stills, edges, events: [] }
    }

    :group(clips) => overlaid(clips, property)
  }
}

fn blank(length: Int) -> Film { Film { length, frames: [], edges: [], events: [] } }

fn overlaid(clips: [Clip], property: Int) -> Film {
  contents = clips.map(clip => shoot(clip.node, property))
  strips = List.filled_by(clips.size, n => played(contents[n], clips[n]))
  length = List.filled_by(clips.size, n => clips[n].start + strips[n].length).max() else 0

  // There's one more frame at each end, for the stills.
  var film = blank(length), rivals = List.filled(length + 3, List<Frame>())
  var first_start = length + 1, first_value = 0
  for n, clip in clips {
    strip = moved(strips[n], time => time + clip.start)
    film.edges += strip.edges
    film.events += strip.events
    content = contents[n]
    Stills { opening, closing, first_value: own_first } = content.stills else continue
    start = strip.edges.min() else panic("a track has edges")
    if start < first_start {
      first_start = start
      first_value = own_first
    }

    before = resting(if clip.is_backward(0) { closing } else { opening }, content, clip)
    after =
      resting(if clip.is_backward(clip.passes - 1) { opening } else { closing }, content, clip)
    for time in -1..=length + 1 {
      rivals[time + 1].push(
        if time < clip.start {
          Frame { ..before, ahead: strip.edges, shown_edges: strip.edges }
        } else if time > clip.start + strip.length {
          Frame { ..after, behind: strip.edges, shown_edges: strip.edges }
        } else {
          strip.frames[time - clip.start]
        }
      )
    }
  }

  film.events.sort_by(event => event.time)
  if rivals[0].is_empty() { return film }
  shown = rivals.map(frames => Frame {
    ..frames[chosen(frames)],
    poses: stacked(frames),
    behind: frames.flat_map(frame => frame.behind),
    ahead: frames.flat_map(frame => frame.ahead),
    shown_edges: frames.flat_map(frame => frame.shown_edges),
  })

  film.frames = copy shown[1..length + 2]
  film.stills = Stills { opening: shown[0], closing: shown[length + 2], first_value }
  film
}

// Returns one of a content's stills, with its track's edges where the clip plays them.
fn resting(still: Frame, content: Film, clip: Clip) -> Frame {
  strip = played(Film { ..content, frames: List.filled(content.length + 1, still) }, clip)
  own_edges = strip.frames[0].own_edges.map(time => time + clip.start)
  Frame { poses: still.poses, is_running: false, own_edges, behind: [], ahead: [], shown_edges: [] }
}

// Beneath the winner is the one that would win without it, and so on, of those that have started.
// Until one has, those that tie to start first are stacked, with the last to be added on top.
fn stacked(frames: [Frame]) -> List<Pose> {
  if not frames.any(frame => frame.has_started()) {
    first = frames.map(start_of).min()
    return frames
      .filter(frame => start_of(frame) == first)
      .reversed()
      .flat_map(frame => frame.poses)
  }

  var left = copy frames, poses = List<Pose>()
  while not left.is_empty() {
    poses += left.remove(chosen(left)).poses
    left.retain(frame => frame.has_started())
  }

  poses
}

// Returns the winner's position.
fn chosen(frames: [Frame]) -> Int {
  all = List.filled_by(frames.size, n => n)
  var left = all.filter(n => frames[n].is_running)
  if left.is_empty() and frames.flat_map(frame => frame.behind).max() is some(last_stop) {
    left = all.filter(n => frames[n].behind.has(last_stop))
  }

  starts = (if left.is_empty() { copy all } else { copy left }).map(n => start_of(frames[n]))
  if left.is_empty() {
    return starts.find_last_where(start => start == starts.min()) else panic("one is first")
  }

  left[starts.find_last_where(start => start == starts.max()) else panic("one is last")]
}

fn start_of(frame: Frame) -> Int { frame.own_edges.min() else panic("a track has edges") }

fn played(content: Film, clip: Clip) -> Film {
  forward = stretched(content, clip.pass_length else content.length)

  // A pass that takes no time shows where it ends, whichever way it runs.
  backward = if forward.length == 0 { stretched(reversed(content), 0) } else { reversed(forward) }
  passes = List.filled_by(clip.passes, pass => {
    moved(
      if clip.is_backward(pass) { copy backward } else { copy forward },
      time => time + pass * forward.length,
    )
  })

  var film = blank(forward.length * clip.passes)
  for n, pass in passes {
    film.edges += pass.edges
    film.events += pass.events
    _ = film.frames.pop()  // A pass's last frame gives way to the next one's first.
    for at, frame in pass.frames {
      film.frames.push(Frame {
        ..frame,
        own_edges: List
          .filled_by(clip.passes, other => {
            is_mirrored = clip.is_backward(n) != clip.is_backward(other)
            passes[other].frames[if is_mirrored { forward.length - at } else { at }].own_edges
          })
          .flat_map(edges => edges),
        behind: frame.behind + passes[..n].flat_map(earlier => earlier.edges),
        ahead: frame.ahead + passes[n + 1..].flat_map(later => later.edges),
      })
    }
  }

  film
}

fn stretched(film: Film, length: Int) -> Film {
  sources = List.filled_by(length + 1, time => if time == length {
    film.length
  } else {
    time * film.length / length
  })

  frames = if film.frames.is_empty() {
    List<Frame>()
  } else {
    sources.map(source => film.frames[source])
  }

  var strip = moved(
    Film { ..film, length, frames },
    time => sources.find_where(source => source >= time) else panic("the end is reached"),
  )

  // A squeezed track runs at the instant that it's squeezed onto.
  for time, edit frame in strip.frames {
    if frame.shown_edges.has(time) { frame.is_running = true }
  }

  if film.length > 0 or length == 0 or frames.is_empty() { return strip }

  // A single frame that's held starts at one end of the strip, and lasts until the other.
  edges: List<Int> = [0, length]
  held =
    List.filled_by(length + 1, time => Frame { ..frames[0], own_edges: edges, shown_edges: edges })

  Film { ..strip, edges, frames: held }
}

fn reversed(film: Film) -> Film {
  frames =
    film.frames.reversed().map(frame => Frame { ..frame, behind: frame.ahead, ahead: frame.behind })
  events =
    film.events.reversed().map(event => Event { ..event, is_backward: not event.is_backward })
  moved(Film { ..film, frames, events }, time => film.length - time)
}

// Changes each time that's written on a film.
fn moved(film: Film, change: fn(Int) -> Int) -> Film {
  Film {
    length: film.length,
    frames: film.frames.map(frame => Frame {
      ..frame,
      own_edges: frame.own_edges.map(change),
      behind: frame.behind.map(change),
      ahead: frame.ahead.map(change),
      shown_edges: frame.shown_edges.map(change),
    }),
    edges: film.edges.map(change),
    events: film.events.map(event => Event { ..event, time: change(event.time) }),
  }
}
