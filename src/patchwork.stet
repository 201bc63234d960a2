// Patches one station's channels together from the archives' replies, and decides which pieces
// belong. Nothing here waits, so the result depends only on what each archive sent.
import ./grid { Grid, Rate }
import ./holes
import ./instruments { Description, Epoch, Instrument, gives }
import ./miniseed { Record }
import ./offer { Offer, Rank }
import ./placing { Site, keeps_instruments }
import ./scales { Scales }
import ./settlements { Settlement, Settlements }
import ./spans { Span, covers }
import ./timeline { Entry, Label, has_label }
import ./track { Piece, Setting, Taken, Track }

pub type Reason =
  | undescribed  // The archive doesn't say which instrument took these samples at this rate.
  | different_rate
  | different_instrument
  | off_grid  // The gap's sides share their positions, and the archive has no sample on those.
  | overlap   // Another of the archive's records has these times, with other values.

pub data Refusal { archive: Rank, reason: Reason, span: Span }

pub type Channel {
  pub readonly name: Text,
  pub readonly track: Track = Track.new(),
  pub readonly refusals: List<Refusal> = [],

  // The best archive that supplies samples from an epoch settles its instrument and its rates.
  // An archive that supplies any samples settles the instrument for its other epochs too.
  settled: Settlements = Settlements.new(),

  // For the times whose best description is from an archive that supplied no samples.
  scales: Scales = Scales.new(),
}
  // A piece is accepted only for time that's free, so all of its samples are used.
  claim every label, piece in @track.pieces {
    every time: Int {
      if piece.sent_span.has(time) { has_label(@track.owners.entries, time, label) }
    }
  }

// This ties the claims on runs and sets, which speak of owned time, to the pieces themselves.
pub proof fn every_accepted_sample_is_used(channel: Channel, piece: Piece, position: Int) {
  claim channel.track.supplies(piece, position)
    == (piece.has(position) and any kept in channel.track.pieces { identical(kept, piece) })
}

// Returns the parts of the span in which samples are missing.
pub fn Channel.holes(self, span: Span) -> List<Span> { holes.find(@track, @settled, span) }

// Returns the parts of the span in which a sample with this setting would be a second value. Across
// an epoch's edge, that takes a kept sample with the same rate and instrument.
pub fn Channel.second_values(self, span: Span, setting: Setting) -> List<Taken> {
  @track.taken(span, setting.rate).filter(part => {
    not part.is_overhang or @track.pieces[part.label].setup.instrument == setting.instrument
  })
}

fn is_written_in(offer: Offer, span: Span) -> Bool {
  offer.written_span().overlap(span) is some(shared) and offer.written.has_position_in(shared)
}

// Returns the setting whose samples are refused as off the grid in this gap, if any are. `offers`
// is all that one archive has there. If the sides differ, or one of those lines up with them, then
// the station's own clock may have stepped or drifted.
fn Channel.off_grid_setting(self, gap: Span, offers: [Offer]) -> Setting? {
  [before, after] = @track.sides_of(gap) else return none
  if before.setup != after.setup { return none }
  lines_up = offers.any(
    offer => offer.moved_to(before.setup.grid) is some(moved) and is_written_in(moved, gap)
  )
  if lines_up { none } else { before.setup.setting() }
}

fn Channel.refuse(edit self, offer: Offer, span: Span, reason: Reason) {
  claim identical(self, Channel { ..old self, refusals: @refusals })

  refused = offer.written_span().overlap(span) else return
  if offer.has_either_time_in(refused) {
    @refusals.push(Refusal { archive: offer.archive, reason, span: refused })
  }
}

// Why samples can't go in a span, if they can't. The span is settled all through, or not at all.
pub data Verdict { span: Span, objection: Reason? }

// Says which parts of a span in the epoch are closed to samples at this rate. This is the one place
// that weighs a sample's rate and instrument. In the `repeats`, a sample is left out as a second
// value whatever has been settled, so those get no verdict unless the epoch itself is at fault.
pub fn Channel.verdicts(
  self,
  span: Span,
  rate: Rate,
  epoch: Epoch,
  off_grid: Setting? = none,
  repeats: [Span] = [],
) -> List<Verdict> {
  claim every verdict in result {
    if verdict.objection is none {
      span.start <= verdict.span.start
        and verdict.span.end <= span.end
        and @scales.allows(epoch.instrument.scale, verdict.span)
    }
  }

  if not describes_rate(epoch, rate) { return [Verdict { span, objection: :undescribed }] }

  disputed = @scales.disputed(span, epoch.instrument.scale)
  var verdicts = disputed.map(part => Verdict { span: part, objection: :different_instrument })

  setting = Setting { rate, instrument: epoch.instrument }
  clock_objection: Reason? = if off_grid == setting { :off_grid } else { none }
  for part in timeline.uncovered(span, disputed + repeats) {
    for unsettled in @settled.times.gaps(part) {
      verdicts.push(Verdict { span: unsettled, objection: clock_objection })
    }

    for entry in @settled.times.cut(part) {
      objection = mismatch(setting, @settled.list[entry.label]) else clock_objection
      verdicts.push(Verdict { span: entry.span, objection })
    }
  }

  verdicts
}

fn mismatch(setting: Setting, settled: Settlement) -> Reason? {
  if not (settled.rates.is_empty() or settled.rates.has(setting.rate)) { return :different_rate }
  if setting.instrument != settled.instrument { :different_instrument } else { none }
}

// An epoch's rate is written in decimal, so it's only close to one such as 1/60.
fn describes_rate(epoch: Epoch, rate: Rate) -> Bool {
  hertz = epoch.hertz else return true
  (hertz / rate.hertz() - 1.0).abs() < 0.001
}

spec fn piece_is_from(piece: Piece, offer: Offer, instrument: Instrument, span: Span) -> Bool {
  piece.is_part_of(offer, instrument)
    and span.start <= piece.sent_span.start
    and piece.sent_span.end <= span.end
}

// Takes only free time in which the offer has samples, so that a gap's sides always have some.
fn Channel.add_pieces(edit self, offer: Offer, instrument: Instrument, span: Span) {
  // Afterward, none of its samples in the span is in a gap.
  claim every position: Int {
    if offer.has(position) and offer.written.is_in(position, span) {
      @track.has_time(offer.written.exact_time(position))
    }
  }

  claim @track.extends(old @track)
  claim every piece in @track.pieces[old @track.pieces.size..] {
    piece_is_from(piece, offer, instrument, span)
  }

  claim identical(self, Channel { ..old self, track: @track })

  gaps = @track.gaps(span)
  for at, free in gaps {
    invariant every time: Int {
      if covers(gaps[at..], time) { not @track.has_time(time) }
    }

    invariant every position: Int {
      if offer.has(position) and offer.written.is_in(position, span) {
        @track.has_time(offer.written.exact_time(position))
          or covers(gaps[at..], offer.written.exact_time(position))
      }
    }

    prove covers(gaps, free.start) and covers(gaps, free.end - 1)
    if Piece.cut(offer, instrument, free) is some(piece) { @track.add(piece) }
  }
}

// Gives the epoch's instrument to the part of the span that isn't settled yet, except where its
// scale is disputed.
fn Channel.settle(edit self, span: Span, epoch: Epoch) {
  claim identical(self, Channel { ..old self, settled: @settled })

  @settled.add(@scales.undisputed(span, epoch.instrument.scale), epoch)
}

// Whether no piece that's new has a scale that the earlier channel disputed for any of its time.
pub spec fn Channel.heeds_scales_of(self, earlier: Channel) -> Bool {
  every i in earlier.track.pieces.size..@track.pieces.size {
    earlier.scales.allows(@track.pieces[i].setup.instrument.scale, @track.pieces[i].sent_span)
  }
}

// Accepts or refuses the offer's samples in a span that's inside both a gap and the epoch.
fn Channel.admit_in_epoch(edit self, offer: Offer, span: Span, epoch: Epoch, off_grid: Setting?) {
  claim @name == old @name and @track.extends(old @track) and identical(@scales, old @scales)
  claim every i in old @track.pieces.size..@track.pieces.size {
    piece_is_from(@track.pieces[i], offer, epoch.instrument, span)
  }

  claim @heeds_scales_of(old self)

  setting = Setting { rate: offer.written.rate, instrument: epoch.instrument }
  repeats = @second_values(span, setting)
    .filter(part => part.is_overhang and offer.has_either_time_in(part.span))
    .map(part => part.span)
  for verdict in @verdicts(span, setting.rate, epoch, off_grid, repeats) {
    if verdict.objection is some(reason) {
      @refuse(offer, verdict.span, reason)
    } else if offer.written.has_position_in(verdict.span) {
      // Only samples that are accepted settle an epoch.
      if @settled.times.label_at(verdict.span.start) is none { @settle(epoch.span, epoch) }
      @add_pieces(offer, epoch.instrument, verdict.span)
    }
  }
}

// Whether any sample that the offer sent for the span differs from the winner's for that time.
fn differs(offer: Offer, winner: Offer, span: Span) -> Bool {
  lost = offer.sent.positions_in(span)
  for position in lost.first..lost.end {
    kept = winner.sent.nearest(offer.sent.time_of(position))
    if offer.value_at(position) != winner.value_at(kept) { return true }
  }

  false
}

// Whether it's a copy of an earlier offer. Those are in order.
fn is_copy(offer: Offer, earlier: [Offer]) -> Bool {
  tied = earlier[earlier.partition_point(other => other.sent.start() < offer.sent.start())..]
  tied.any(other => other.sent.grid == offer.sent.grid and other.values == offer.values)
}

// Part of a gap in which an offer was neither kept nor refused. The samples that it has there were
// lost to its own archive's other records, or to a better archive's sample across an epoch's edge.
data Loss { offer: Offer, span: Span }

fn Loss.sent_span(self) -> Span { @offer.sent.span_of(@offer.written.positions_in(@span)) }

// Lists all that a record lost, if any of it differs from what was kept. `winners` has the offer
// that each of the archive's pieces was cut from.
fn Channel.list_overlaps(edit self, losses: [Loss], winners: Map<Label, Offer>) {
  claim identical(self, Channel { ..old self, refusals: @refusals })

  var differing = Set<Size>()
  for loss in losses {
    span = loss.sent_span()
    for part in @track.taken(span, loss.offer.written.rate) {
      winner = winners.get(part.label) else continue
      if differs(loss.offer, winner, part.span) { differing.add(loss.offer.number) }
    }
  }

  for loss in losses {
    if differing.has(loss.offer.number) { @refuse(loss.offer, loss.span, :overlap) }
  }
}

spec fn is_among(offer: Offer, records: [Record], channel: Str, archive: Rank) -> Bool {
  any record in records {
    record.channel == channel and identical(offer, Offer.unmoved(archive, offer.number, record))
  }
}

// Whether the piece is part of one of the channel's records, at that record's rate. The record's
// start may have been moved by up to a quarter of a period, but each sample has the instrument for
// the time that it was sent for.
pub spec fn was_sent(piece: Piece, channel: Str, records: [Record], epochs: [Epoch]) -> Bool {
  opaque

  any record in records {
    record.channel == channel
      and record.rate == piece.setup.grid.rate
      and piece.sent.grid == Grid { rate: record.rate, origin: record.start }
      and piece.setup.grid.lines_up(piece.sent.first, record.start)
      and piece.is_cut_from(piece.sent.first, record.values)
      and every position: Int {
        sent_for = piece.sent.exact_time(position)
        if piece.has(position) { gives(epochs, channel, piece.setup.instrument, sent_for) }
      }
  }
}

proof fn cut_as_sent(
  piece: Piece,
  unmoved: Offer,
  offer: Offer,
  part: Entry,
  gap: Span,
  records: [Record],
  described: Description,
) {
  require is_among(unmoved, records, described.channel, unmoved.archive)
    and offer.is_move_of(unmoved)
  require keeps_instruments(offer, gap, described) and part.label < described.epochs.size
  require every time: Int {
    if part.span.has(time) {
      gap.has(time) and has_label(described.times.entries, time, part.label)
    }
  }

  spec instrument = described.epochs[part.label].instrument

  require piece_is_from(piece, offer, instrument, part.span)

  claim was_sent(piece, described.channel, records, described.epochs)

  prove every position: Int {
    if piece.has(position) {
      gives(described.epochs, described.channel, instrument, offer.sent.exact_time(position))
    }
  } by {
    prove has_label(described.times.entries, offer.written.exact_time(position), part.label)
  }
}

// Whether one of the channel's epochs has the piece's instrument, for all of the piece's time.
pub spec fn was_described(piece: Piece, channel: Str, epochs: [Epoch]) -> Bool {
  opaque

  any epoch in epochs {
    epoch.channel == channel
      and identical(epoch.instrument, piece.setup.instrument)
      and epoch.span.start <= piece.sent_span.start
      and piece.sent_span.end <= epoch.span.end
  }
}

// Whether the channel has kept its pieces, and any new ones are from this archive's reply.
pub spec fn Channel.is_patch_of(
  self,
  earlier: Channel,
  archive: Rank,
  records: [Record],
  epochs: [Epoch],
) -> Bool {
  @name == earlier.name
    and @track.extends(earlier.track)
    and every i in earlier.track.pieces.size..@track.pieces.size {
      @track.pieces[i].archive == archive
        and was_sent(@track.pieces[i], @name, records, epochs)
        and was_described(@track.pieces[i], @name, epochs)
    }
}

// Returns the channel's records that reach into each gap, at their own times.
fn Channel.offers_by_gap(
  self,
  archive: Rank,
  gaps: [Span],
  records: [Record],
) -> List<List<Offer>> {
  from records
  claim every in_gap in result {
    every unmoved in in_gap { is_among(unmoved, records, @name, archive) }
  }

  var offers = List.filled(gaps.size, List<Offer>())
  for number, record in records {
    if record.channel != @name { continue }
    unmoved = Offer.unmoved(archive, number, record)
    for at in gaps.partition_point(gap => gap.end <= record.start)..gaps.size {
      if unmoved.sent_span().end <= gaps[at].start { break }
      offers[at].push(unmoved)
    }
  }

  offers
}

fn Channel.patch(
  edit self,
  archive: Rank,
  gaps: [Span],
  records: [Record],
  epochs: [Epoch],
  edit grids: List<Grid>,
) {
  claim @is_patch_of(old self, archive, records, epochs)
  claim @heeds_scales_of(old self)

  described = Description.new(@name, epochs)
  earlier_pieces = @track.pieces.size
  var winners = Map<Label, Offer>(), losses = List<Loss>()
  for at, offers in @offers_by_gap(archive, gaps, records) {
    invariant @is_patch_of(old self, archive, records, epochs)

    gap = gaps[at]
    off_grid = @off_grid_setting(gap, offers)
    var previous: Grid? = none  // of the last record that was kept or refused in this gap
    for index, unmoved in offers {
      site = Site { channel: self, hole: gap, described }
      offer = site.place(unmoved, site.likely_grids(previous, grids), offers[index + 1..])
      span = offer.sent_or_written_span().overlap(gap) else continue

      (piece_count, refusal_count) = (@track.pieces.size, @refusals.size)
      for part in described.times.gaps(span) { @refuse(offer, part, :undescribed) }

      parts = described.times.cut(span)
      for part in parts {
        prove has_label(parts, part.span.start, part.label)
        prove has_label(parts, part.span.end - 1, part.label)
        spec count = @track.pieces.size
        @admit_in_epoch(offer, part.span, epochs[part.label], off_grid)
        prove every i in count..@track.pieces.size {
          was_sent(@track.pieces[i], @name, records, epochs)
        } by {
          cut_as_sent(@track.pieces[i], unmoved, offer, part, gap, records, described)
        }
      }

      kept = @track.pieces[piece_count..].map(piece => piece.sent_span)
      judged = kept + @refusals[refusal_count..].map(refusal => refusal.span)
      if not kept.is_empty() { grids.push_unique(offer.written) }
      if not judged.is_empty() { previous = offer.written }

      for label in piece_count..@track.pieces.size { winners[label] = offer }
      if is_copy(unmoved, offers[..index]) { continue }
      for lost in timeline.uncovered(span, judged) {
        if offer.written.has_position_in(lost) { losses.push(Loss { offer, span: lost }) }
      }
    }
  }

  @list_overlaps(losses, winners)
  @settled.add_rates(@track, archive)

  // All of the description counts, or a lower archive that doesn't know of a change could be
  // spliced across it.
  for entry in described.times.entries {
    epoch = epochs[entry.label]
    if @track.pieces.size > earlier_pieces {
      @settle(entry.span, epoch)
    } else {
      for unsettled in @settled.times.gaps(entry.span) {
        @scales.add(unsettled, epoch.instrument.scale)
      }
    }
  }
}

// The station's three channels over one span.
pub type Patchwork {
  pub readonly span: Span,
  pub readonly channels: List<Channel>,

  // The grids that are in use. Sharing them is what aligns the channels.
  grids: List<Grid> = [],
}

pub fn Patchwork.new(span: Span, channel_names: [Text]) -> Patchwork {
  Patchwork { span, channels: channel_names.map(name => Channel { name }) }
}

// A span of one channel, by its full name.
pub data Request { channel: Text, span: Span }

pub fn Patchwork.missing(self) -> List<Request> {
  // Every hole is asked for, under its own channel's name, and nothing else is.
  claim every channel in @channels {
    every hole in channel.holes(@span) { result.has(Request { channel: channel.name, span: hole }) }
  }

  claim every request in result {
    any channel in @channels {
      channel.name == request.channel and channel.holes(@span).has(request.span)
    }
  }

  @channels.flat_map(channel => channel.holes(@span)
    .map(span => Request { channel: channel.name, span }))
}

// Fills what's missing from one archive's reply, and ignores the rest of it. Archives have to come
// in order of rank. Where an archive's own records overlap, the one that starts first wins.
pub fn Patchwork.patch(edit self, archive: Rank, take records: List<Record>, epochs: [Epoch]) {
  // No piece is lost, and each new value was sent for its channel, time, rate and instrument.
  claim @span == old @span and @channels.size == old @channels.size
  claim every i, channel in @channels {
    channel.is_patch_of(old @channels[i], archive, old records, epochs)
  }

  // No new piece has a scale that's disputed by a better archive which supplied no samples.
  claim every i, channel in @channels { channel.heeds_scales_of(old @channels[i]) }

  records.sort_by_int(record => record.start)
  for edit channel in @channels {
    channel.patch(archive, channel.holes(@span), records, epochs, edit @grids)
  }
}
