// The content's time at each microsecond, from just before the clip until just after it.
fn shown(content: Ticks, timing: Timing) -> List<Int> {
  map = TimeMap.new(content, timing)
  List.filled_by(map.length() + 3, index => Int(map.content_time(index - 1)))
}

expect shown(2, Timing {}) == [-1, 0, 1, 2, 3]
expect shown(2, Timing { course: :backward }) == [3, 2, 1, 0, -1]
expect shown(2, Timing { passes: :times(2) }) == [-1, 0, 1, 0, 1, 2, 3]
expect shown(2, Timing { passes: :times(2), course: :alternate }) == [-1, 0, 1, 2, 1, 0, -1]
expect shown(2, Timing { passes: :times(2), course: :alternate_from_end }) == [3, 2, 1, 0, 1, 2, 3]
expect shown(2, Timing { pass_length: 4us }) == [-1, 0, 0, 1, 1, 2, 3]
expect shown(6, Timing { pass_length: 2us }) == [-1, 0, 3, 6, 7]
expect shown(6, Timing { pass_length: 0s }) == [-1, 6, 7]
expect shown(0, Timing { passes: :times(3) }) == [-1, 0, 1]

test "an endless loop is still exact after thousands of years" {
  map = TimeMap.new(1_000_003, Timing { passes: :forever, course: :alternate })
  pass = 1_000_000_000_001
  expect map.length() == endless
  expect map.content_time(pass * 1_000_003 + 3) == 1_000_000
  expect map.clip_time(pass, 1_000_000) == pass * 1_000_003 + 3
}

test "timing that has no meaning is refused" {
  expect TimeMap.new(0, Timing { passes: :forever }) fails :empty_loop
  expect TimeMap.new(2, Timing { passes: :times(endless / 2) }) fails :too_long
  expect TimeMap.new(endless, Timing { course: :backward }) fails :endless_content
  expect TimeMap.new(endless, Timing { passes: :times(2) }) fails :endless_content
  expect TimeMap.new(endless, Timing { pass_length: 1s }) fails :endless_content
  expect TimeMap.new(endless, Timing {}).content_time(7) == 7
}
