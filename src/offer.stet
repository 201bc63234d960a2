// One record's values, with the times that they were sent for and those that they'd be written at.
// sent_times.stet explains the two.
import ./grid { Grid, Positions }
import ./miniseed { Record }
import ./sent_times { SentTimes, written_in_sent_span }
import ./spans { Span }

// An archive's place in the list. The best one's is 0.
pub type Rank = Size

pub type Offer {
  pub readonly archive: Rank,
  pub readonly number: Size,  // This tells the archive's records apart.
  pub readonly sent: SentTimes,
  pub readonly written: Grid,
  pub readonly values: [F64],
}
  claim @sent.lines_up_with(@written)

pub fn Offer.unmoved(archive: Rank, number: Size, record: Record) -> Offer {
  grid = Grid { rate: record.rate, origin: record.start }
  Offer {
    archive,
    number,
    sent: SentTimes { grid, first: 0 },
    written: grid,
    values: record.values,
  }
}

pub spec fn Offer.is_unmoved(self) -> Bool { @written == @sent.grid and @sent.first == 0 }

// Whether these are the same samples, at whatever written times.
pub spec fn Offer.is_move_of(self, other: Offer) -> Bool {
  @archive == other.archive and identical(@values, other.values) and @sent.grid == other.sent.grid
}

// Returns none unless the samples line up with the grid.
pub fn Offer.moved_to(self, written: Grid) -> Offer? {
  claim (result is not none)
    == (written.rate == @written.rate and any at: Int { written.lines_up(at, @sent.grid.origin) })

  claim if result is some(moved) { moved.is_move_of(self) and moved.written == written }

  if written.rate != @written.rate { return none }
  first = try written.position_near(@sent.start())
  Offer { ..self, sent: SentTimes { ..@sent, first }, written }
}

pub spec fn Offer.has(self, position: Int) -> Bool {
  @sent.first <= position < @sent.first + @values.size
}

pub fn Offer.positions(self) -> Positions {
  Positions { first: @sent.first, end: @sent.first + @values.size }
}

pub fn Offer.value_at(self, position: Int) -> F64 { @values[position - @sent.first] }

pub fn Offer.values_at(self, positions: Positions) -> [F64] {
  @values[positions.first - @sent.first..positions.end - @sent.first]
}

pub fn Offer.sent_span(self) -> Span {
  require not @values.is_empty()
  claim every position: Int { @written.is_in(position, result) == @has(position) }

  proof written_in_sent_span(@sent, @written, @values.size)
  @sent.span_of(@positions())
}

pub fn Offer.written_span(self) -> Span { @written.span_of(@positions()) }

pub fn Offer.sent_or_written_span(self) -> Span { @sent_span().hull(@written_span()) }

// Whether a sample was sent for, or is written in, this part of its sent or written span.
pub fn Offer.has_either_time_in(self, part: Span) -> Bool {
  @sent.grid.has_position_in(part) or @written.has_position_in(part)
}

// Returns the positions of the samples whose sent and written times have this time between them.
pub fn Offer.crossing(self, time: Int) -> Positions {
  claim every position: Int {
    (result.first <= position < result.end)
      == (@has(position)
        and (@written.exact_time(position) >= time) != (@sent.exact_time(position) >= time))
  }

  (written, sent, all) = (@written.first_from(time), @sent.first_from(time), @positions())
  Positions { first: max(min(written, sent), all.first), end: min(max(written, sent), all.end) }
}
