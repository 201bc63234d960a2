// The samples that have been accepted for one channel. Each time belongs to at most one piece.
// sent_times.stet explains how sent and written times differ.
import ./grid { Grid, Positions, Rate }
import ./instruments { Instrument }
import ./offer { Offer, Rank }
import ./sent_times { SentTimes }
import ./spans { Span, covers }
import ./timeline { Entry, Label, Timeline, has_label }

// Samples may be spliced only if their setups are equal. The grid has their written times.
pub data Setup { grid: Grid, instrument: Instrument }

// How a channel was set up, whatever its clock said.
pub data Setting { rate: Rate, instrument: Instrument }

pub fn Setup.setting(self) -> Setting { Setting { rate: @grid.rate, instrument: @instrument } }

// Consecutive samples from one archive. Its two spans end where it was cut from its record, which
// may be less than half a period from a sample.
pub type Piece {
  pub readonly archive: Rank,
  pub readonly setup: Setup,
  pub readonly sent: SentTimes,
  pub readonly first: Int,  // the position of the first value
  pub readonly values: List<F64>,
  pub readonly sent_span: Span,
  written_span: Span,
}
  // It has a value for each position whose written time is in its sent span.
  claim every position: Int {
    (@sent_span.start <= @setup.grid.exact_time(position) < @sent_span.end)
      == (@first <= position < @first + @values.size)
  }

// Whether the piece has a value at this position.
pub spec fn Piece.has(self, position: Int) -> Bool { @first <= position < @first + @values.size }

// Whether its values are some of these, at the same positions. `values[0]` is at position `first`.
pub spec fn Piece.is_cut_from(self, first: Int, values: [F64]) -> Bool {
  first <= @first
    and @first + @values.size <= first + values.size
    and identical(@values[..], values[@first - first..@first - first + @values.size])
}

// Whether it has some of the offer's samples, with both of their times and this instrument.
pub spec fn Piece.is_part_of(self, offer: Offer, instrument: Instrument) -> Bool {
  @archive == offer.archive
    and identical(@setup, Setup { grid: offer.written, instrument })
    and @sent == offer.sent
    and @is_cut_from(offer.sent.first, offer.values)
}

pub fn Piece.positions(self) -> Positions {
  Positions { first: @first, end: @first + @values.size }
}

// Whether one of its samples stands for this time as it was sent, even if the piece was cut there.
pub spec fn Piece.stands_for(self, time: Int) -> Bool {
  half = @sent.grid.rate.half_period()
  @sent.exact_time(@first) - half <= time < @sent.exact_time(@first + @values.size) - half
}

pub fn Piece.uncut_sent_span(self) -> Span {
  claim every time: Int { result.has(time) == @stands_for(time) }
  claim every position: Int { @sent.is_in(position, result) == @has(position) }

  @sent.span_of(@positions())
}

// Makes a piece of the offer's values that are in the span. Returns none if there aren't any.
pub fn Piece.cut(offer: Offer, instrument: Instrument, span: Span) -> Piece? {
  require not offer.values.is_empty()

  // It has every position whose written time is in the span, and takes no time outside it.
  claim every position: Int {
    (result is some(piece) and piece.has(position))
      == (offer.has(position) and offer.written.is_in(position, span))
  }

  claim if result is some(piece) {
    not piece.values.is_empty()
      and span.start <= piece.sent_span.start
      and piece.sent_span.end <= span.end
  }

  // Each value stays at its position, with both of its times.
  claim if result is some(piece) { piece.is_part_of(offer, instrument) }

  sent_span = try offer.sent_span().overlap(span)
  written_span = try offer.written_span().overlap(span)
  kept = offer.written.positions_in(sent_span)
  if kept.size() <= 0 { return none }
  Piece {
    archive: offer.archive,
    setup: Setup { grid: offer.written, instrument },
    sent: offer.sent,
    first: kept.first,
    values: offer.values_at(kept),
    sent_span,
    written_span,
  }
}

pub type Track {
  pub readonly pieces: List<Piece> = [],
  pub readonly owners: Timeline = Timeline.new(),
}
  // A time belongs only to a piece that covers it.
  claim every time: Int, label: Label {
    if has_label(@owners.entries, time, label) {
      label < @pieces.size and @pieces[label].sent_span.has(time)
    }
  }
  // Every time that a piece covers has an owner, which is from that archive or a better one.
  claim every piece in @pieces {
    every time: Int {
      if piece.sent_span.has(time) { @owners.is_labeled(time) }
    }
  }
  claim every time: Int, label: Label {
    if has_label(@owners.entries, time, label) and label < @pieces.size {
      every piece in @pieces {
        if piece.sent_span.has(time) { @pieces[label].archive <= piece.archive }
      }
    }
  }
  claim every j in 0..@pieces.size {
    every i in 0..j { @pieces[i].archive <= @pieces[j].archive }
  }

pub fn Track.new() -> Track { Track {} }

// Whether it still has the earlier track's pieces, with any new ones after them.
pub spec fn Track.extends(self, earlier: Track) -> Bool {
  earlier.pieces.size <= @pieces.size
    and every i, piece in earlier.pieces { identical(@pieces[i], piece) }
}

// Gives the piece the time that's still free, and returns its label. Pieces have to come in order
// of rank.
pub fn Track.add(edit self, take piece: Piece) -> Label {
  require if @pieces.last() is some(last) { last.archive <= piece.archive }
  claim identical(@pieces, old @pieces + [old piece])

  claim every time: Int {
    if (old piece).sent_span.has(time) and not (old self).has_time(time) {
      has_label(@owners.entries, time, old @pieces.size)
    }
  }

  // No value is ever replaced.
  claim every time: Int, label: Label {
    if has_label(old @owners.entries, time, label) { has_label(@owners.entries, time, label) }
  }

  label = @pieces.size
  @owners.fill(piece.sent_span, label)
  @pieces.push(piece)
  label
}

pub spec fn Track.has_time(self, time: Int) -> Bool {
  any piece in @pieces { piece.sent_span.has(time) }
}

// Returns the parts of the span that no piece covers.
pub fn Track.gaps(self, span: Span) -> List<Span> {
  claim every time: Int {
    covers(result, time) == (span.has(time) and not @has_time(time))
  }

  claim every j in 0..result.size {
    every i in 0..j { result[i].end < result[j].start }
  }

  @owners.gaps(span)
}

// The part of a piece that's in use.
pub type Run {
  pub readonly piece: read Piece,
  pub readonly sent_span: Span,
  pub readonly positions: Positions,
}
  // It has the positions whose written times are in its span, and the piece has a value for each.
  claim every position: Int {
    (@positions.first <= position < @positions.end)
      == (@sent_span.start <= @piece.setup.grid.exact_time(position) < @sent_span.end)
  }
  claim @piece.first <= @positions.first < @positions.end <= @piece.first + @piece.values.size

pub spec fn Run.has(self, position: Int) -> Bool { @positions.first <= position < @positions.end }

// Returns none if the piece has no sample in the span.
fn Piece.run(self, span: Span) -> Run? {
  proved require @sent_span.has(span.start) and @sent_span.has(span.end - 1)
  claim if result is some(run) { identical(run.piece, self) and run.sent_span == span }
  claim every position: Int {
    if @setup.grid.is_in(position, span) { result is not none }
  }

  positions = @setup.grid.positions_in(span)
  if positions.size() <= 0 { return none }
  Run { piece: self, sent_span: span, positions }
}

pub fn Run.values(self) -> [F64] {
  @piece.values[@positions.first - @piece.first..@positions.end - @piece.first]
}

// Whether the piece has a sample at this position, and that sample's time belongs to it.
pub spec fn Track.supplies(self, piece: Piece, position: Int) -> Bool {
  opaque

  piece.has(position) and any label in 0..@pieces.size {
    identical(@pieces[label], piece)
      and has_label(@owners.entries, piece.setup.grid.exact_time(position), label)
  }
}

pub spec fn has_sample(runs: [Run], piece: Piece, position: Int) -> Bool {
  any run in runs { identical(run.piece, piece) and run.has(position) }
}

// How many of the runs stand for this time.
pub spec fn runs_at(runs: [Run], time: Int) -> Int {
  runs.count(run => run.sent_span.start <= time < run.sent_span.end)
}

// Returns the samples in the span, in order of time.
pub fn Track.runs(self, span: Span) -> List<Run> {
  // No sample in the span is left out, and no run reaches outside it.
  claim every piece: Piece, position: Int {
    has_sample(result, piece, position)
      == (@supplies(piece, position) and piece.setup.grid.is_in(position, span))
  }

  claim every run in result {
    span.start <= run.sent_span.start and run.sent_span.end <= span.end
  }

  // No time is in two runs.
  claim every time: Int {
    runs_at(result, time) <= if span.has(time) { 1 } else { 0 }
  }

  claim every j in 0..result.size {
    every i in 0..j { result[i].sent_span.end <= result[j].sent_span.start }
  }

  // Every run is from a piece that was added.
  claim every run in result {
    any piece in @pieces { identical(piece, run.piece) }
  }

  // No better archive has a piece for any of a run's time.
  claim every run in result {
    every piece in @pieces {
      every time: Int {
        if run.sent_span.has(time) and piece.sent_span.has(time) {
          run.piece.archive <= piece.archive
        }
      }
    }
  }

  var runs = List<Run>()
  entries = @owners.cut(span)
  for at, entry in entries {
    invariant every run in runs {
      every i in at..entries.size { run.sent_span.end <= entries[i].span.start }
    }

    invariant every label in 0..@pieces.size {
      every position: Int {
        if @pieces[label].has(position)
            and has_label(entries[..at], @pieces[label].setup.grid.exact_time(position), label) {
          has_sample(runs, @pieces[label], position)
        }
      }
    }

    invariant every run in runs {
      every position: Int {
        if run.has(position) { @supplies(run.piece, position) }
      }
    }

    prove has_label(entries, entry.span.start, entry.label)
    prove has_label(entries, entry.span.end - 1, entry.label)
    if @pieces[entry.label].run(entry.span) is some(run) { runs.push(run) }
  }

  runs
}

// Returns the piece that has this time.
pub fn Track.piece_at(self, time: Int) -> read Piece? {
  claim (result is not none) == @has_time(time)
  claim if result is some(piece) {
    any label in 0..@pieces.size {
      has_label(@owners.entries, time, label) and identical(@pieces[label], piece)
    }
  }

  @pieces[try @owners.label_at(time)]
}

// Returns the pieces just before and just after the gap, in that order, where it has them.
pub fn Track.sides_of(self, gap: Span) -> List<read Piece> {
  claim every side: Piece {
    (any found in result { identical(found, side) })
      == ((@piece_at(gap.start - 1) is some(before) and identical(side, before))
        or (@piece_at(gap.end) is some(after) and identical(side, after)))
  }

  [gap.start - 1, gap.end].filter_map(time => @piece_at(time))
}

// Time that a piece's samples stand for. The piece has that time, unless it's an overhang.
pub data Taken { span: Span, label: Label, is_overhang: Bool }

// Returns the parts of the span that pieces have, and the overhangs of those with this rate.
pub fn Track.taken(self, span: Span, rate: Rate) -> List<Taken> {
  near = Span { start: span.start - rate.period(), end: span.end + rate.period() }
  var taken = List<Taken>()
  for Entry { span: owned, label } in @owners.cut(near) {
    if owned.overlap(span) is some(part) {
      taken.push(Taken { span: part, label, is_overhang: false })
    }

    if @pieces[label].setup.grid.rate != rate { continue }
    for part in @overhangs(@pieces[label], span) {
      taken.push(Taken { span: part, label, is_overhang: true })
    }
  }

  taken
}

// A piece has one epoch's instrument, so it's cut at that epoch's edge, which may be less than half
// a period from a sample. Its overhang is the free time across the edge that the sample stands for.
//
// `instruments.joined` removes an edge where one archive's reply shows that nothing changed, which
// also lets the whole epoch be settled at once. It can't remove one between two archives' epochs,
// or between epochs that give no rate. There the overhang is what keeps out a second value.
fn Track.overhangs(self, piece: Piece, span: Span) -> List<Span> {
  @gaps(piece.uncut_sent_span().overlap(span) else return [])
}

// Where two pieces meet, the edge is that of the one that came first.
fn Track.written_edge(self, time: Int) -> Int {
  (before, after) = (@owners.label_at(time - 1), @owners.label_at(time))
  if before == after { return time }
  label = [before, after].filter_map(found => found).min() else return time
  if label == before { @pieces[label].written_span.end } else { @pieces[label].written_span.start }
}

// Returns a part of the window as it's listed beside the samples. Where it meets a piece that was
// lined up, its edge moves with that piece, unless that would leave nothing to list.
pub fn Track.as_written(self, span: Span, window: Span) -> Span {
  Span.of(@written_edge(span.start), @written_edge(span.end))?.overlap(window) else span
}

// Returns the rates of the archive's pieces that have any of this time.
pub fn Track.rates_from(self, archive: Rank, span: Span) -> List<Rate> {
  var rates = List<Rate>()
  for entry in @owners.cut(span) {
    piece = @pieces[entry.label]
    if piece.archive == archive { rates.push_unique(piece.setup.grid.rate) }
  }

  rates
}
