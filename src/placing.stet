// Chooses the times at which a record is written. It joins a set that it lines up with, unless the
// move would change a sample's fate or misstate a seam with other samples.
import ./channel { Channel }
import ./grid { Grid, Positions, Rate }
import ./instruments { Description, Instrument, gives }
import ./offer { Offer }
import ./spans { Span }
import ./timeline { Entry, Label, has_label }
import ./track { Setting }

// The hole that a record is being placed in, and what its archive says of the channel.
pub data Site { channel: read Channel, hole: Span, described: read Description }

// Returns the grids to try, in order. It's better to close the hole than to continue the previous
// record, and better to do that than to line up with another channel.
pub fn likely_grids(sides: [Grid], previous: Grid?, in_use: [Grid]) -> List<Grid> {
  var grids = List<Grid>()
  grids.extend(sides)
  if previous is some(grid) { grids.push(grid) }
  grids.extend(in_use)
  grids
}

// Puts the samples on the first of these grids that they fit without harm, or else leaves them
// where they are. `later` has the archive's later records for this hole, unmoved and in order.
pub fn Site.place(self, unmoved: Offer, grids: [Grid], later: [Offer]) -> Offer {
  from unmoved
  proved require unmoved.is_unmoved()
  claim result.is_move_of(unmoved) and keeps_instruments(result, @hole, @described)

  for grid in grids {
    moved = unmoved.moved_to(grid) else continue
    does_harm =
      @changes_a_fate(moved) or @breaks_a_kept_seam(moved) or @breaks_the_next_seam(moved, later)
    if not does_harm { return moved }
  }

  unmoved
}

// ## Fates

// The instrument that a sample would get, and whether it would be refused or be a second value.
data Fate { instrument: Instrument, is_allowed: Bool, is_free: Bool }

// Returns none if the time isn't described.
fn Site.fate_at(self, time: Int, rate: Rate) -> Fate? {
  claim every label: Label {
    if has_label(@described.times.entries, time, label) {
      result is some(fate) and identical(fate.instrument, @described.epochs[label].instrument)
    }
  }

  claim if result is some(fate) {
    gives(@described.epochs, @described.channel, fate.instrument, time)
  }

  epoch = @described.epochs[try @described.times.label_at(time)]
  setting = Setting { rate, instrument: epoch.instrument }
  instant = Span { start: time, end: time + 1 }
  Fate {
    instrument: epoch.instrument,
    is_allowed: @channel.verdicts(instant, rate, epoch).all(verdict => verdict.objection is none),
    is_free: @channel.second_values(instant, setting).is_empty(),
  }
}

// Whether a sample in the hole would fare otherwise at its written time than at its sent one. That
// takes a sample that crosses an edge of an epoch, of a verdict or of time that's taken.
fn Site.changes_a_fate(self, moved: Offer) -> Bool {
  claim result or keeps_instruments(moved, @hole, @described)

  near = moved.sent_or_written_span().overlap(@hole) else return false
  rate = moved.written.rate
  var edges: List<Int> = [near.start, near.end]
  for taken in @channel.track.taken(near, rate) { edges.extend([taken.span.start, taken.span.end]) }
  parts = @described.times.cut(near)
  for at, part in parts {
    invariant every done in parts[..at] { keeps_instruments(moved, done.span, @described) }

    if @changes_a_fate_in(part, moved) { return true }
    for verdict in @channel.verdicts(part.span, rate, @described.epochs[part.label]) {
      if verdict.span.start != part.span.start { edges.push(verdict.span.start) }
    }
  }

  prove every position: Int, label: Label {
    if moved.has(position)
        and moved.written.is_in(position, @hole)
        and has_label(@described.times.entries, moved.written.exact_time(position), label) {
      has_label(parts, moved.written.exact_time(position), label)
    }
  }

  edges.any(edge => @changes_a_fate_at(edge, moved))
}

// Whether a sample that's moved into or out of this part of an epoch would fare otherwise for it.
fn Site.changes_a_fate_in(self, part: Entry, moved: Offer) -> Bool {
  proved require every time: Int {
    if part.span.has(time) { has_label(@described.times.entries, time, part.label) }
  }

  claim result or keeps_instruments(moved, part.span, @described)

  prove every position: Int {
    if moved.written.is_in(position, part.span) and moved.sent.is_in(position, part.span) {
      keeps_instrument(moved, position, @described)
    }
  } by {
    prove has_label(@described.times.entries, moved.written.exact_time(position), part.label)
    prove has_label(@described.times.entries, moved.sent.exact_time(position), part.label)
  }

  @changes_a_fate_at(part.span.start, moved) or @changes_a_fate_at(part.span.end, moved)
}

// Whether a sample that's moved across this edge would fare otherwise for it.
fn Site.changes_a_fate_at(self, edge: Int, moved: Offer) -> Bool {
  claim result or every position: Int {
    if moved.has(position)
        and (moved.written.exact_time(position) >= edge)
          != (moved.sent.exact_time(position) >= edge) {
      keeps_instrument(moved, position, @described)
    }
  }

  (crossing, rate) = (moved.crossing(edge), moved.written.rate)
  for position in crossing.first..crossing.end {
    invariant every done in crossing.first..position { keeps_instrument(moved, done, @described) }

    as_sent = @fate_at(moved.sent.time_of(position), rate)
    if @fate_at(moved.written.time_of(position), rate) != as_sent { return true }
  }

  false
}

// Whether the instrument for the sample's written time is also given for the time it was sent for.
pub spec fn keeps_instrument(offer: Offer, position: Int, described: Description) -> Bool {
  every label in 0..described.epochs.size {
    if has_label(described.times.entries, offer.written.exact_time(position), label) {
      gives(
        described.epochs,
        described.channel,
        described.epochs[label].instrument,
        offer.sent.exact_time(position),
      )
    }
  }
}

pub spec fn keeps_instruments(offer: Offer, span: Span, described: Description) -> Bool {
  opaque

  every position: Int {
    if offer.has(position) and offer.written.is_in(position, span) {
      keeps_instrument(offer, position, described)
    }
  }
}

// ## Seams

// How an offer's samples meet other samples at their rate.
type Seam =
  | gap_after       // They end before the others start, and a sample would fit between.
  | gap_before      // They start after the others end, and a sample would fit between.
  | starts_at(Int)  // They meet or overlap, and start this many samples after the others do.

// `start` is the position, as the others count, that's nearest to the offer's first sample.
fn seam(offer: Offer, start: Int, others: Positions) -> Seam {
  if start + offer.values.size < others.first { return :gap_after }
  if start > others.end { :gap_before } else { :starts_at(start - others.first) }
}

fn written_seam(offer: Offer, grid: Grid, others: Positions) -> Seam {
  seam(offer, grid.nearest(offer.written.time_of(offer.positions().first)), others)
}

// Where one set ends and the next starts, a move can take two samples across a half or one and a
// half periods. The written times would then show a gap or a second value that wasn't sent, or hide
// one that was.
fn changes_seam(moved: Offer, grid: Grid, others: Positions) -> Bool {
  grid.rate == moved.written.rate
    and written_seam(moved, grid, others) != seam(moved, grid.nearest(moved.sent.start()), others)
}

// Whether the move breaks a seam with kept samples of another set, in the hole or at its sides. If
// those were moved themselves, it may mend the seam instead.
fn Site.breaks_a_kept_seam(self, moved: Offer) -> Bool {
  with_sides = Span { start: @hole.start - 1, end: @hole.end + 1 }
  near = surroundings(moved).overlap(with_sides) else return false
  @channel.track.owners.cut(near).any(entry => {
    piece = @channel.track.pieces[entry.label]
    (grid, kept) = (piece.setup.grid, piece.positions())
    grid != moved.written
      and changes_seam(moved, grid, kept)
      and written_seam(moved, grid, kept)
        != seam(moved, piece.sent.nearest(moved.sent.start()), kept)
  })
}

// Whether the move breaks the seam with the record that carries on from this one, if that has the
// same instrument but can't join the same set. It has to be able to keep its own times.
fn Site.breaks_the_next_seam(self, moved: Offer, later: [Offer]) -> Bool {
  (rate, last) = (moved.written.rate, last_sent_time(moved))
  (end, horizon) = (moved.sent_span().end, surroundings(moved).end)
  near = later[..later.partition_point(other => other.sent.start() < horizon)]
  next = near.first_where(other => last_sent_time(other) >= end) else return false
  next.moved_to(moved.written) is none
    and changes_seam(moved, next.written, next.positions())
    and @fate_at(last, rate) is some(fate)
    and fate.is_allowed
    and fate.is_free
    and @fate_at(max(next.sent.start(), last), rate) == fate
}

// The time from two periods before the first sample was sent to two periods after the last.
fn surroundings(offer: Offer) -> Span {
  all = offer.positions()
  Span { start: offer.sent.time_of(all.first - 2), end: offer.sent.time_of(all.end + 1) }
}

fn last_sent_time(offer: Offer) -> Int { offer.sent.time_of(offer.positions().end - 1) }
