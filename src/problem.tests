fn message(take reason: Reason) -> Text { "{BuildError { entry: 2, name: none, reason }}" }

test message {
  :duplicate_name("a") => `entry 2 uses the name "a", which is taken`
  :unknown_name("a")   => `entry 2 is placed by "a", but nothing has that name`
  :before_start        => "entry 2 would start before the timeline does"
  :after_endless       => "entry 2 is placed after something that never ends"
  :endless_content     => "entry 2 never ends, so it can't be repeated, reversed or stretched"
  :empty_loop          => "entry 2 repeats forever, but takes no time"
  :too_long            => "entry 2 would end later than a Duration can hold"
  :until_unknown("a")  => `entry 2 repeats until "a", but nothing has that name`
  :until_circular      => "entry 2 repeats until a moment that depends on its own end"
  :until_endless       => "entry 2 repeats until the end of something that never ends"
  :until_empty_pass    => "entry 2 repeats until a moment, but a pass takes no time"
}

expect "{Reason.until_whole_animation}" == "is a whole animation, so it can't repeat until a moment"
expect "{EditError.no_entry("a")}" == `no entry of this timeline is named "a"`
expect "{EditError.not_a_clip("a")}" == `"a" is a label or a cue, which has no timing`
