// Every sample has two times.
// - Its *sent* time is the one that its archive's record gives it.
// - Its *written* time is that of its row in a set. A record that lines up with a set is moved onto
//   that set's grid, by at most a quarter of a period. Otherwise the two times are the same.
//
// A position is always one of the written grid's, and picks out the same sample in both. So an
// offer's sample has `offer.sent.time_of(position)` and `offer.written.time_of(position)`, and only
// this file converts between the two numberings. A set's grid, and a `Setup`'s, has written times.
//
// A sample stands for half a period on each side of either time. A `sent_span` is that time for
// some samples as they were sent, and a `written_span` as they're written. A track goes by sent
// spans, so that lining a record up neither takes time nor frees any. So do its gaps, and the holes
// and requests that come from those, until `Track.as_written` moves their edges to list them.
import ./grid { Grid, Positions }
import ./spans { Span }

// The times that a record's samples were sent for.
pub data SentTimes {
  grid: Grid,  // the record's own, whose origin is its first sample
  first: Int,  // that sample's position
}

pub spec fn SentTimes.exact_time(self, position: Int) -> Int { @grid.exact_time(position - @first) }

pub spec fn SentTimes.is_in(self, position: Int, span: Span) -> Bool {
  span.start <= @exact_time(position) < span.end
}

// Whether the record has this grid's rate, and has moved by at most a quarter of a period to it.
pub spec fn SentTimes.lines_up_with(self, written: Grid) -> Bool {
  @grid.rate == written.rate and written.lines_up(@first, @grid.origin)
}

pub fn SentTimes.start(self) -> Int { @grid.origin }

// These are like a grid's methods.
pub fn SentTimes.time_of(self, position: Int) -> Int { @grid.time_of(position - @first) }
pub fn SentTimes.nearest(self, time: Int) -> Int { @grid.nearest(time) + @first }

pub fn SentTimes.first_from(self, time: Int) -> Int {
  claim every position: Int { (position >= result) == (@exact_time(position) >= time) }

  @grid.first_from(time) + @first
}

pub fn SentTimes.positions_in(self, span: Span) -> Positions {
  Positions { first: @first_from(span.start), end: @first_from(span.end) }
}

pub fn SentTimes.span_of(self, positions: Positions) -> Span {
  require positions.first < positions.end
  claim every position: Int {
    @is_in(position, result) == (positions.first <= position < positions.end)
  }

  own = Positions { first: positions.first - @first, end: positions.end - @first }
  span = @grid.span_of(own)
  prove every position: Int {
    @is_in(position, span) == (own.first <= position - @first < own.end)
  } by {
    proof in_order(@grid, own.first, position - @first)
    proof in_order(@grid, own.end, position - @first)
  }

  span
}

// ## Lemmas

// A record's sent span has the written times of just its own samples, since they haven't moved far.
pub proof fn written_in_sent_span(sent: SentTimes, written: Grid, size: Int) {
  require sent.lines_up_with(written) and size > 0

  spec half = written.rate.half_period()
  spec end = sent.first + size
  claim every position: Int {
    (sent.grid.origin - half <= written.exact_time(position) < sent.exact_time(end) - half)
      == (sent.first <= position < end)
  }

  prove (written.exact_time(sent.first) - sent.grid.origin).abs() <= half / 2
  prove (written.exact_time(end) - sent.exact_time(end)).abs() <= half / 2 + 1 by {
    keeps_pace(written, sent.grid, sent.first, size)
  }

  divides_at(written, sent.first, sent.grid.origin - half)
  divides_at(written, end, sent.exact_time(end) - half)
}

// Two grids with one rate differ only by rounding in how long so many samples take.
proof fn keeps_pace(grid: Grid, other: Grid, first: Int, count: Int) {
  require other.rate == grid.rate

  spec taken = grid.exact_time(first + count) - grid.exact_time(first)
  claim 0 <= taken - (other.exact_time(count) - other.origin) <= 1

  micros = grid.rate.seconds * 1_000_000
  floors_add(first * micros, count * micros, grid.rate.samples)
}

proof fn floors_add(a: Int, b: Int, divisor: Int) {
  require divisor >= 1
  claim 0 <= (a + b).floor_div(divisor) - a.floor_div(divisor) - b.floor_div(divisor) <= 1
}

// A time that's less than a period before a position has all the earlier positions before it.
proof fn divides_at(grid: Grid, first: Int, time: Int) {
  require 0 <= grid.exact_time(first) - time < grid.rate.period()
  claim every position: Int { (grid.exact_time(position) >= time) == (position >= first) }
}

// A position is before `first` just if its time is over half a period before that one's.
proof fn in_order(grid: Grid, first: Int, position: Int) {
  spec time = grid.exact_time(first) - grid.rate.half_period()
  claim (grid.exact_time(position) >= time) == (position >= first)
}
