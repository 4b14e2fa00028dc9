// Why a timeline can't be built, changed or followed.

pub type Reason =
  | duplicate_name(Text)
  | unknown_name(Text)
  | circular
  | before_start
  | after_endless
  | endless_content
  | empty_loop
  | too_long
  // The rest are for a clip that repeats until a moment.
  | until_unknown(Text)
  | until_circular
  | until_endless
  | until_empty_pass
  | until_whole_animation

// `entry` counts the tracks, timelines, waits, labels and cues that were added before the one at
// fault, and `name` is its name if it has one.
pub data BuildError { entry: Int, name: Text?, reason: Reason }

Reason is Shown {
  fn text(self) -> Text {
    match self {
      :duplicate_name(name) => "uses the name \"{name}\", which is taken"
      :unknown_name(name) => "is placed by \"{name}\", but nothing has that name"
      :circular => "is placed by something that's placed by it"
      :before_start => "would start before the timeline does"
      :after_endless => "is placed after something that never ends"
      :endless_content => "never ends, so it can't be repeated, reversed or stretched"
      :empty_loop => "repeats forever, but takes no time"
      :too_long => "would end later than a Duration can hold"
      :until_unknown(name) => "repeats until \"{name}\", but nothing has that name"
      :until_circular => "repeats until a moment that depends on its own end"
      :until_endless => "repeats until the end of something that never ends"
      :until_empty_pass => "repeats until a moment, but a pass takes no time"
      :until_whole_animation => "is a whole animation, so it can't repeat until a moment"
    }
  }
}

BuildError is Shown {
  fn text(self) -> Text {
    if @name is some(name) {
      "entry {@entry} (\"{name}\") {@reason}"
    } else {
      "entry {@entry} {@reason}"
    }
  }
}

pub type EditError = no_entry(Text) | not_a_clip(Text)

EditError is Shown {
  fn text(self) -> Text {
    match self {
      :no_entry(name) => "no entry of this timeline is named \"{name}\""
      :not_a_clip(name) => "\"{name}\" is a label or a cue, which has no timing"
    }
  }
}
