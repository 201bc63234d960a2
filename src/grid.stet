// Converts between times and sample positions. Rates are exact fractions, so nothing drifts however
// long a recording is.
import ./spans { Span }
import ./utc

// A miniSEED header gives a rate as a product or a quotient of two 16-bit numbers.
type Term = Int where 1 <= it <= 1 << 30

// So many samples in so many seconds, in lowest terms. Times are kept to the microsecond, which is
// too coarse to place samples that are less than 10 apart.
pub type Rate { pub readonly samples: Term, pub readonly seconds: Term }
  where samples <= seconds * 100_000 and seconds <= samples * 86_400

pub Rate is Equal

// Returns none unless the rate is from one sample a day to 100 kHz.
pub fn Rate.of(samples: Int, seconds: Int) -> Rate? {
  if samples <= 0 or seconds <= 0 { return none }
  common = samples.gcd(seconds)
  top = try Term.of(samples / common)
  bottom = try Term.of(seconds / common)
  if top > bottom * 100_000 or bottom > top * 86_400 { return none }
  Rate { samples: top, seconds: bottom }
}

pub fn Rate.hertz(self) -> F64 { F64(@samples) / F64(@seconds) }

// Undoes `hertz`, for any rate that a miniSEED header can give. One of its terms fits in 16 bits.
pub fn Rate.from_hertz(hertz: F64) -> Rate? {
  for term in 1..=32_768 {
    nearest = if hertz >= 1.0 {
      Rate.of(try (F64(term) * hertz).round().to_int(), term)
    } else {
      Rate.of(term, try (F64(term) / hertz).round().to_int())
    }

    if nearest is some(rate) and rate.hertz() == hertz { return rate }
  }

  none
}

// The time that `samples` samples take.
fn Rate.micros(self) -> Int { @seconds * utc.second }

// In microseconds, rounded down.
pub fn Rate.period(self) -> Int { @micros() / @samples }

pub fn Rate.half_period(self) -> Int { @period() / 2 }

pub type Lag = Int where 0 <= it <= 1

// The microseconds by which a sample's time may be later than a grid says, if that grid's origin is
// another sample's time. Both are rounded down, unless the period is whole.
pub fn Rate.lag(self) -> Lag {
  if @micros() % @samples == 0 { 0 } else { 1 }
}

// The times at which a clock takes its samples. Position 0 is at the origin.
pub data Grid { rate: Rate, origin: Int }

// The positions from `first` up to but not including `end`.
pub data Positions { first: Int, end: Int }

pub fn Positions.size(self) -> Int { @end - @first }

pub spec fn Grid.exact_time(self, position: Int) -> Int {
  @origin + (position * @rate.seconds * 1_000_000).floor_div(@rate.samples)
}

pub spec fn Grid.is_in(self, position: Int, span: Span) -> Bool {
  span.start <= @exact_time(position) < span.end
}

pub spec fn Grid.has_position_at(self, time: Int) -> Bool {
  any position: Int { @exact_time(position) == time }
}

pub fn Grid.time_of(self, position: Int) -> Int {
  claim result == @exact_time(position)

  @origin + (position.mul_div(@rate.micros(), @rate.samples, :floor) else panic("a time fits"))
}

// Returns the first position at or after this time.
pub fn Grid.first_from(self, time: Int) -> Int {
  claim every position: Int { (position >= result) == (@exact_time(position) >= time) }

  (time - @origin).mul_div(@rate.samples, @rate.micros(), :ceiling) else panic("a position fits")
}

pub fn Grid.positions_in(self, span: Span) -> Positions {
  claim every position: Int {
    (result.first <= position < result.end) == (span.start <= @exact_time(position) < span.end)
  }

  Positions { first: @first_from(span.start), end: @first_from(span.end) }
}

pub fn Grid.has_position_in(self, span: Span) -> Bool {
  claim result == any position: Int { @is_in(position, span) }

  @positions_in(span).size() > 0
}

// Returns the time that these samples stand for, from half a period before the first to half a
// period after the last. A gap between two such spans is therefore safe to ask an archive for, even
// if its clock differs a little.
pub fn Grid.span_of(self, positions: Positions) -> Span {
  require positions.first < positions.end
  claim every position: Int {
    (result.start <= @exact_time(position) < result.end)
      == (positions.first <= position < positions.end)
  }

  half = @rate.half_period()

  // Moving an end back by half a period takes in no earlier sample.
  prove every position: Int {
    (@exact_time(position) >= @exact_time(positions.first) - half) == (position >= positions.first)
  }

  prove every position: Int {
    (@exact_time(position) >= @exact_time(positions.end) - half) == (position >= positions.end)
  }

  Span { start: @time_of(positions.first) - half, end: @time_of(positions.end) - half }
}

// Returns the position whose sample stands for this time.
pub fn Grid.nearest(self, time: Int) -> Int { @first_from(time + @rate.half_period() + 1) - 1 }

// Returns the times that are less than a period from one of these samples, and still are `lag`
// microseconds later.
pub fn Grid.times_near(self, positions: Positions, lag: Lag) -> Span {
  require positions.first < positions.end
  claim every time: Int {
    if result.has(time) {
      any position in positions.first..positions.end { @is_near(position, time, time + lag) }
    }
  } by {
    has_near_position(self, positions.first, positions.end - 1, time, lag)
  }

  (first, last) = (@time_of(positions.first), @time_of(positions.end - 1))
  Span { start: first - @rate.period() + 1, end: last + @rate.period() - lag }
}

// Whether the position is less than a period from every time from `earliest` to `latest`.
pub spec fn Grid.is_near(self, position: Int, earliest: Int, latest: Int) -> Bool {
  (latest - @exact_time(position) + 1) * @rate.samples <= @rate.seconds * 1_000_000
    and (@exact_time(position) - earliest + 1) * @rate.samples <= @rate.seconds * 1_000_000
}

proof fn has_near_position(grid: Grid, first: Int, last: Int, time: Int, lag: Lag) {
  claim if first <= last
      and grid.exact_time(first) - grid.rate.period() < time
      and time + lag < grid.exact_time(last) + grid.rate.period() {
    any position in first..=last { grid.is_near(position, time, time + lag) }
  }

  decreases last - first

  if first < last {
    // The samples are close enough that no time between two of them is far from both.
    prove grid.exact_time(last) - grid.exact_time(last - 1) <= grid.rate.period() + 1
    has_near_position(grid, first, last - 1, time, lag)
  }
}

// Whether the time is within a quarter of a period of this position.
pub spec fn Grid.lines_up(self, position: Int, time: Int) -> Bool {
  (@exact_time(position) - time).abs() * 4 * @rate.samples <= @rate.seconds * 1_000_000
}

// Returns the position that's within a quarter of a period of this time, if there is one. That
// allows for a clock's jitter, and never leaves a doubt about which position is meant.
pub fn Grid.position_near(self, time: Int) -> Int? {
  claim every position: Int { (result == position) == @lines_up(position, time) }

  tolerance = @rate.half_period() / 2
  position = @first_from(time - tolerance)
  if @time_of(position) <= time + tolerance { position } else { none }
}
