fn running(start: Ticks) -> Standing { Standing { span: Span { start, end: 99 }, lull: none } }

fn stopped(start: Ticks, end: Ticks) -> Standing {
  Standing { span: Span { start, end }, lull: Lull.outside(Gap { since: end, until: none }) }
}

fn coming(start: Ticks) -> Standing {
  Standing { span: Span { start, end: 99 }, lull: Lull.outside(Gap { since: none, until: start }) }
}

expect winner([running(5), running(1)]) == 0
expect winner([running(1), running(1)]) == 1
expect winner([running(1), stopped(2, 3), coming(9)]) == 0
expect winner([stopped(0, 5), stopped(2, 3), coming(9)]) == 0
expect winner([stopped(2, 5), stopped(0, 5)]) == 0
expect winner([coming(9), coming(7), coming(7), coming(8)]) == 2
