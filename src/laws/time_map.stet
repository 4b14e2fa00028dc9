// Laws that compare what a clip shows at two times.

part of time_map

// A loop never drifts: after any number of there-and-back cycles, it shows just what it did before.
pub proof fn loops_never_drift(map: TimeMap, time: Ticks, later: Ticks, cycles: Size) {
  require later == time + cycles * 2 * map.pass_length and later < map.length()

  claim map.content_time(later) == map.content_time(time)

  pass = map.pass_at(time)
  prove map.pass_at(later) == pass + 2 * cycles

  // Both times are as far into their passes.
  prove later - map.pass_at(later) * map.pass_length == time - pass * map.pass_length
}

// A clip that runs once backward shows, at every time, what it shows going forward that far from
// its end.
pub proof fn backward_mirrors_forward(forward: TimeMap, time: Ticks) {
  require forward.passes == 1 and forward.course is :forward
  require 0 < forward.pass_length and time <= forward.pass_length

  claim TimeMap { ..forward, course: :backward }.content_time(time)
    == forward.content_time(forward.pass_length - time)
}
