fn grid(samples: Int, seconds: Int, origin: Int) -> Grid {
  Grid { rate: Rate.of(samples, seconds) else panic("a valid rate"), origin }
}

test "a rate is the same however it's written" {
  expect Rate.of(400, 10) == Rate.of(40, 1)
  expect Rate.of(1, 10)?.hertz() == 0.1
}

test "a rate that can't be placed is refused" {
  expect Rate.of(0, 1) is none and Rate.of(1, 0) is none and Rate.of(-1, -1) is none
  expect Rate.of(100_000, 1) is not none and Rate.of(100_001, 1) is none
  expect Rate.of(1, 86_400) is not none and Rate.of(1, 86_401) is none
}

test "a period that isn't a whole number of microseconds doesn't drift" {
  thirds = grid(3, 1, 7)
  expect thirds.time_of(-1) == 7 - 333_334
  expect thirds.time_of(3 * 86_400 * 365) == 7 + 365 * utc.day
}

test "samples stand for the half period on each side" {
  ten_hertz = grid(10, 1, 0)
  span = ten_hertz.span_of(Positions { first: 2, end: 5 })
  expect span == Span { start: 150_000, end: 450_000 }
  expect ten_hertz.positions_in(span) == Positions { first: 2, end: 5 }
  expect [149_999, 150_000, 449_999, 450_000].map(time => ten_hertz.nearest(time)) == [1, 2, 4, 5]
}

test "a time is placed only within a quarter of a period" {
  ten_hertz = grid(10, 1, 0)
  expect ten_hertz.position_near(275_000) == 3 and ten_hertz.position_near(325_000) == 3
  expect ten_hertz.position_near(274_999) is none and ten_hertz.position_near(325_001) is none
  expect ten_hertz.position_near(-100_001) == -1
}

type HeaderTerm = Int where 1 <= it <= 32_768

test "any rate that a header can give is read back exactly" (a: HeaderTerm, b: HeaderTerm) {
  for rate in [Rate.of(a, b), Rate.of(a * b, 1), Rate.of(1, a * b)].filter_map(found => found) {
    expect Rate.from_hertz(rate.hertz()) == rate
  }
}

test "a number that's no header's rate isn't read as one" {
  expect Rate.from_hertz(each(0.0, -20.0, 1e-9, 1e6, 1e300, 0.333333, F64.infinity())) is none
}
