// One channel's samples so far, and the rules by which an archive's are kept or refused.
import ./grid { Rate }
import ./holes
import ./instruments { Description, Epoch, Instrument }
import ./offer { Offer, Rank }
import ./scales { Scales }
import ./settlements { Settlement, Settlements }
import ./spans { Span, covers }
import ./timeline { Entry, has_label }
import ./track { Piece, Setting, Taken, Track }

pub type Reason =
  | undescribed  // The archive doesn't say which instrument took these samples at this rate.
  | different_rate
  | different_instrument
  | off_grid  // The hole's sides share their positions, and the archive has no sample on those.
  | overlap   // Another of the archive's records has these times, with other values.

// `span` is the part of a hole that the refused samples would have stood for as they were written.
pub data Refusal { archive: Rank, reason: Reason, span: Span }

pub type Channel {
  pub readonly name: Text,
  pub readonly track: Track = Track.new(),
  pub readonly refusals: List<Refusal> = [],

  // The best archive that supplies samples from an epoch settles its instrument and its rates.
  // An archive that supplies any samples settles the instrument for its other epochs too.
  settled: Settlements = Settlements.new(),

  // For the times whose best description is from an archive that supplied no samples.
  pub readonly scales: Scales = Scales.new(),
}
  // A piece is accepted only for time that's free, so all of its samples are used.
  claim every label, piece in @track.pieces {
    every time: Int {
      if piece.sent_span.has(time) { has_label(@track.owners.entries, time, label) }
    }
  }

pub fn Channel.new(name: Str) -> Channel { Channel { name } }

// Returns the parts of the span in which samples are missing.
pub fn Channel.holes(self, span: Span) -> List<Span> {
  // So the claims there are about this channel's holes.
  claim result == holes.find(@track, @settled, span)

  holes.find(@track, @settled, span)
}

// ## Deciding, which changes nothing

// Why samples can't go in a span. If they can, it's settled all through, or not at all.
pub data Verdict { span: Span, objection: Reason? }

// Says which parts of a span in the epoch are closed to samples at this rate. This is the one place
// that weighs a sample's rate and instrument. In the `repeats`, a sample is left out as a second
// value whatever has been settled, so those get no verdict unless the epoch itself is at fault.
pub fn Channel.verdicts(
  self,
  span: Span,
  rate: Rate,
  epoch: Epoch,
  off_grid: Setting? = none,
  repeats: [Span] = [],
) -> List<Verdict> {
  claim @are_sound(result, span, epoch)

  if not describes_rate(epoch, rate) { return [Verdict { span, objection: :undescribed }] }

  disputed = @scales.disputed(span, epoch.instrument.scale)
  var verdicts = disputed.map(part => Verdict { span: part, objection: :different_instrument })

  setting = Setting { rate, instrument: epoch.instrument }
  clock_objection: Reason? = if off_grid == setting { :off_grid } else { none }
  parts = timeline.uncovered(span, disputed + repeats)
  for part in parts {
    prove covers(parts, part.start) and covers(parts, part.end - 1)
    prove every time: Int {
      if part.has(time) { not @scales.disputes(epoch.instrument.scale, time) }
    }

    unsettled = @settled.times.gaps(part)
    for gap in unsettled {
      prove covers(unsettled, gap.start) and covers(unsettled, gap.end - 1)
      verdicts.push(Verdict { span: gap, objection: clock_objection })
    }

    for entry in @settled.times.cut(part) {
      objection = mismatch(setting, @settled.list[entry.label]) else clock_objection
      verdicts.push(Verdict { span: entry.span, objection })
    }
  }

  verdicts
}

fn mismatch(setting: Setting, settled: Settlement) -> Reason? {
  if not (settled.rates.is_empty() or settled.rates.has(setting.rate)) { return :different_rate }
  if setting.instrument != settled.instrument { :different_instrument } else { none }
}

// An epoch's rate is written in decimal, so it's only close to one such as 1/60.
fn describes_rate(epoch: Epoch, rate: Rate) -> Bool {
  hertz = epoch.hertz else return true
  (hertz / rate.hertz() - 1.0).abs() < 0.001
}

// Returns the parts of the span in which a sample with this setting would be a second value. Across
// an epoch's edge, that takes a kept sample with the same rate and instrument.
pub fn Channel.second_values(self, span: Span, setting: Setting) -> List<Taken> {
  var taken = @track.taken(span, setting.rate)
  taken.retain(part => {
    not part.is_overhang or @track.pieces[part.label].setup.instrument == setting.instrument
  })

  taken
}

// Returns the setting whose samples are refused as off the grid in this hole, if any are. `offers`
// is all that one archive has there. If the sides differ, or one of those lines up with them, then
// the station's own clock may have stepped or drifted.
pub fn Channel.off_grid_setting(self, hole: Span, offers: [Offer]) -> Setting? {
  [before, after] = @track.sides_of(hole) else return none
  if before.setup != after.setup { return none }
  lines_up = offers.any(
    offer => offer.moved_to(before.setup.grid) is some(moved) and is_written_in(moved, hole)
  )
  if lines_up { none } else { before.setup.setting() }
}

fn is_written_in(offer: Offer, span: Span) -> Bool {
  offer.written_span().overlap(span) is some(shared) and offer.written.has_position_in(shared)
}

// ## Acting on those decisions

// What became of an offer in a span. Any of its samples that were neither kept nor refused there
// were second values.
pub data Admission { span: Span, kept: List<Entry> = [], refused: List<Span> = [] }

// Keeps or refuses the offer's samples in a span that's inside a hole.
pub fn Channel.admit(
  edit self,
  offer: Offer,
  span: Span,
  described: Description,
  off_grid: Setting?,
) -> Admission {
  claim @name == old @name and @track.extends(old @track) and identical(@scales, old @scales)
  claim every i in old @track.pieces.size..@track.pieces.size {
    was_admitted(@track.pieces[i], offer, span, described)
  }

  claim @heeds_scales_of(old self)

  var done = Admission { span }
  for part in described.times.gaps(span) {
    if @refuse(offer, part, :undescribed) is some(refused) { done.refused.push(refused) }
  }

  parts = described.times.cut(span)
  for part in parts {
    @admit_in_epoch(offer, part.span, described.epochs[part.label], off_grid, edit done)
  }

  done
}

// Does the same for a span that's all in this epoch, and adds what it did to `done`.
fn Channel.admit_in_epoch(
  edit self,
  offer: Offer,
  span: Span,
  epoch: Epoch,
  off_grid: Setting?,
  edit done: Admission,
) {
  claim @name == old @name and @track.extends(old @track) and identical(@scales, old @scales)
  claim every i in old @track.pieces.size..@track.pieces.size {
    piece_is_from(@track.pieces[i], offer, epoch.instrument, span)
  }

  claim @heeds_scales_of(old self)

  setting = Setting { rate: offer.written.rate, instrument: epoch.instrument }
  repeats = @second_values(span, setting).filter_map(part => {
    if part.is_overhang and offer.has_either_time_in(part.span) { part.span } else { none }
  })

  for verdict in @verdicts(span, setting.rate, epoch, off_grid, repeats) {
    if verdict.objection is some(reason) {
      if @refuse(offer, verdict.span, reason) is some(refused) { done.refused.push(refused) }
    } else if offer.written.has_position_in(verdict.span) {
      // Only samples that are accepted settle an epoch.
      if @settled.times.label_at(verdict.span.start) is none { @settle(epoch.span, epoch) }
      done.kept.append(@add_pieces(offer, epoch.instrument, verdict.span))
    }
  }
}

// Takes only free time in which the offer has samples, so that a gap's sides always have some.
// Returns the new pieces' times and labels.
fn Channel.add_pieces(edit self, offer: Offer, instrument: Instrument, span: Span) -> List<Entry> {
  // Afterward, none of its samples in the span is in a gap.
  claim every position: Int {
    if offer.has(position) and offer.written.is_in(position, span) {
      @track.has_time(offer.written.exact_time(position))
    }
  }

  claim @track.extends(old @track)
  claim every piece in @track.pieces[old @track.pieces.size..] {
    piece_is_from(piece, offer, instrument, span)
  }

  claim identical(self, Channel { ..old self, track: @track })

  var added = List<Entry>()
  gaps = @track.gaps(span)
  for at, free in gaps {
    invariant every time: Int {
      if covers(gaps[at..], time) { not @track.has_time(time) }
    }

    invariant every position: Int {
      if offer.has(position) and offer.written.is_in(position, span) {
        @track.has_time(offer.written.exact_time(position))
          or covers(gaps[at..], offer.written.exact_time(position))
      }
    }

    prove covers(gaps, free.start) and covers(gaps, free.end - 1)
    piece = Piece.cut(offer, instrument, free) else continue
    added.push(Entry { span: piece.sent_span, label: @track.add(piece) })
  }

  added
}

// Lists the offer's samples in the span as refused, and returns the span that was listed.
pub fn Channel.refuse(edit self, offer: Offer, span: Span, reason: Reason) -> Span? {
  claim identical(self, Channel { ..old self, refusals: @refusals })

  refused = try offer.written_span().overlap(span)
  if not offer.has_either_time_in(refused) { return none }
  @refusals.push(Refusal { archive: offer.archive, reason, span: refused })
  refused
}

// Once an archive has had its turn, what it said binds the lower ones. All of its description
// counts, or a lower archive that doesn't know of a change could be spliced across it.
pub fn Channel.end_turn(edit self, archive: Rank, described: Description, has_supplied: Bool) {
  claim identical(self, Channel { ..old self, settled: @settled, scales: @scales })

  @settled.add_rates(@track, archive)
  for entry in described.times.entries {
    epoch = described.epochs[entry.label]
    if has_supplied {
      @settle(entry.span, epoch)
    } else {
      for unsettled in @settled.times.gaps(entry.span) {
        @scales.add(unsettled, epoch.instrument.scale)
      }
    }
  }
}

// Gives the epoch's instrument to the part of the span that isn't settled yet, except where its
// scale is disputed.
fn Channel.settle(edit self, span: Span, epoch: Epoch) {
  claim identical(self, Channel { ..old self, settled: @settled })

  @settled.add(@scales.undisputed(span, epoch.instrument.scale), epoch)
}

// ## Terms for the claims

// Whether the verdicts allow only time in the span, and none for which the scale is disputed.
pub spec fn Channel.are_sound(self, verdicts: [Verdict], span: Span, epoch: Epoch) -> Bool {
  every verdict in verdicts {
    if verdict.objection is none {
      span.start <= verdict.span.start
        and verdict.span.end <= span.end
        and @scales.allows(epoch.instrument.scale, verdict.span)
    }
  }
}

// Whether the piece is part of the offer in this span, with the instrument of an epoch that the
// description gives for all of the piece's time.
pub spec fn was_admitted(piece: Piece, offer: Offer, span: Span, described: Description) -> Bool {
  opaque

  any label in 0..described.epochs.size {
    piece_is_from(piece, offer, described.epochs[label].instrument, span) and every time: Int {
      if piece.sent_span.has(time) { has_label(described.times.entries, time, label) }
    }
  }
}

pub spec fn piece_is_from(piece: Piece, offer: Offer, instrument: Instrument, span: Span) -> Bool {
  piece.is_part_of(offer, instrument)
    and span.start <= piece.sent_span.start
    and piece.sent_span.end <= span.end
}

// Whether no piece that's new has a scale that the earlier channel disputed for any of its time.
pub spec fn Channel.heeds_scales_of(self, earlier: Channel) -> Bool {
  every i in earlier.track.pieces.size..@track.pieces.size {
    earlier.scales.allows(@track.pieces[i].setup.instrument.scale, @track.pieces[i].sent_span)
  }
}

// This ties the claims on runs and sets, which speak of owned time, to the pieces themselves.
pub proof fn every_accepted_sample_is_used(channel: Channel, piece: Piece, position: Int) {
  claim channel.track.supplies(piece, position)
    == (piece.has(position) and any kept in channel.track.pieces { identical(kept, piece) })
}
