// Patches one station's channels together from the archives' replies, and decides which pieces
// belong. Nothing here waits, so the result depends only on what each archive sent.
import ./grid { Grid, Positions, Rate }
import ./instruments { Description, Epoch, Instrument }
import ./miniseed { Record }
import ./offer { Offer, Rank }
import ./scales { Scales }
import ./spans { Span, covers }
import ./timeline { Entry, Label, Timeline, has_label }
import ./track { Piece, Setup, Track }

pub type Reason =
  | undescribed  // The archive doesn't say which instrument took these samples at this rate.
  | different_rate
  | different_instrument
  | off_grid  // The gap's sides share their positions, and the archive has no sample on those.
  | overlap   // Another of the archive's records has these times, with other values.

pub data Refusal { archive: Rank, reason: Reason, span: Span }

// How a channel was set up, whatever its clock said.
data Setting { rate: Rate, instrument: Instrument }

fn setting_of(setup: Setup) -> Setting {
  Setting { rate: setup.grid.rate, instrument: setup.instrument }
}

// What an epoch's samples have to match. Only samples can settle the rates, since an epoch gives
// one roughly or not at all. Until an archive that supplies some has had its whole turn, there are
// no rates here, and any will do.
data Settlement { epoch: Span, instrument: Instrument, rates: List<Rate> = [] }

fn Settlement.at_rate(self, rate: Rate) -> Setting { Setting { rate, instrument: @instrument } }

// A piece beside a gap, with the times that tell whether a sample is missing.
data Side { setup: Setup, stands_for: Span }

// A span that's missing. `neighbors` has its sides' setups as they're written.
data Gap { span: Span, sides: List<Side>, neighbors: List<Setup> }

pub type Channel {
  pub readonly name: Text,
  pub readonly track: Track = Track.new(),
  pub readonly refusals: List<Refusal> = [],

  // The best archive that supplies samples from an epoch settles its instrument and its rates.
  // An archive that supplies any samples settles the instrument for its other epochs too.
  settled: Timeline = Timeline.new(),
  settlements: List<Settlement> = [],

  // For the times whose best description is from an archive that supplied no samples.
  scales: Scales = Scales.new(),
}
  // A piece is accepted only for time that's free, so all of its samples are used.
  claim every label, piece in @track.pieces {
    every time: Int {
      if piece.sent_span.has(time) { has_label(@track.owners.entries, time, label) }
    }
  }

// This ties the claims on runs and sets, which speak of owned time, to the pieces themselves.
pub proof fn every_accepted_sample_is_used(channel: Channel, piece: Piece, position: Int) {
  claim channel.track.supplies(piece, position)
    == (piece.has(position) and any kept in channel.track.pieces { identical(kept, piece) })
}

// Whether the gap's sides show that no sample with this setting is missing at this time. That takes
// a side with the setting. No such side may have a position there, unless one stands for that time.
spec fn Gap.rules_out(self, setting: Setting, time: Int) -> Bool {
  (any side in @sides {
    setting_of(side.setup) == setting and side.stands_for.has(time)
  })
    or ((any side in @sides { setting_of(side.setup) == setting }) and every side in @sides {
      if setting_of(side.setup) == setting { not side.setup.grid.has_position_at(time) }
    })
}

fn Gap.rules_out_all(self, setting: Setting, part: Span) -> Bool {
  claim result == every time: Int {
    if part.has(time) { @rules_out(setting, time) }
  }

  alike = @sides.filter(side => setting_of(side.setup) == setting)
  open = timeline.uncovered(part, alike.map(side => side.stands_for))
  prove if @rules_out(setting, part.start) { not alike.is_empty() }
  prove every side in alike {
    every span in open {
      every position: Int {
        if side.setup.grid.is_in(position, span) {
          covers(open, side.setup.grid.exact_time(position))
            and side.setup.grid.has_position_at(side.setup.grid.exact_time(position))
            and not @rules_out(setting, side.setup.grid.exact_time(position))
        }
      }
    }
  }

  not alike.is_empty()
    and not alike.any(side => open.any(span => side.setup.grid.has_position_in(span)))
}

// Whether the sides rule out a sample in all of this time, at one of the settled rates. So a change
// of rate leaves no hole if it would leave none with a new epoch at one end of the gap.
spec fn Gap.is_clear(self, settled: Settlement, start: Int, end: Int) -> Bool {
  opaque

  any rate in settled.rates {
    every time: Int {
      if start <= time < end { @rules_out(settled.at_rate(rate), time) }
    }
  }
}

fn Gap.rules_out_at_a_rate(self, settled: Settlement, part: Span) -> Bool {
  claim result == @is_clear(settled, part.start, part.end)

  settled.rates.any(rate => @rules_out_all(settled.at_rate(rate), part))
}

// A sample may be missing at any time in a gap, unless that time is settled, and the part of the
// gap that was settled with it is clear.
spec fn Channel.may_lack_sample(self, gap: Gap, time: Int) -> Bool {
  gap.span.has(time) and not any entry in @settled.entries {
    entry.span.has(time)
      and entry.label < @settlements.size
      and gap.is_clear(
        @settlements[entry.label],
        max(entry.span.start, gap.span.start),
        min(entry.span.end, gap.span.end),
      )
  }
}

// Whether the gap is only the time between two samples, as at the edge of a window or an epoch.
fn Channel.is_sliver(self, gap: Gap) -> Bool {
  claim result == not any time: Int { @may_lack_sample(gap, time) }

  unsettled = @settled.gaps(gap.span)
  if unsettled.first() is some(first) {
    prove covers(unsettled, first.start) and @may_lack_sample(gap, first.start)
    return false
  }

  parts = @settled.cut(gap.span)
  for at, part in parts {
    invariant every done in parts[..at] {
      every time: Int {
        if done.span.has(time) { not @may_lack_sample(gap, time) }
      }
    }

    if not gap.rules_out_at_a_rate(@settlements[part.label], part.span) {
      prove @may_lack_sample(gap, part.span.start)
      return false
    }
  }

  true
}

fn side_of(piece: Piece, as_sent: Bool) -> Side {
  grid = if as_sent { piece.sent.grid } else { piece.setup.grid }
  Side { setup: Setup { ..piece.setup, grid }, stands_for: piece.uncut_sent_span() }
}

// Between two grids, only the sent times can tell whether a sample is missing. On one grid, and at
// a window's edge, the question is whether a position was skipped.
fn Channel.with_sides(self, gap: Span) -> Gap {
  spec before = @track.piece_at(gap.start - 1)
  spec after = @track.piece_at(gap.end)
  spec as_sent =
    before is some(left) and after is some(right) and left.setup.grid != right.setup.grid

  claim result.span == gap
  claim every side: Side {
    (any found in result.sides { identical(found, side) })
      == ((before is some(left) and identical(side, side_of(left, as_sent)))
        or (after is some(right) and identical(side, side_of(right, as_sent))))
  }

  pieces = [gap.start - 1, gap.end].filter_map(time => @track.piece_at(time))
  neighbors = pieces.map(piece => piece.setup)
  has_two_grids = neighbors is [left, right] and left.grid != right.grid
  Gap { span: gap, sides: pieces.map(piece => side_of(piece, has_two_grids)), neighbors }
}

fn Channel.gaps(self, span: Span) -> List<Gap> {
  @track.gaps(span).map(gap => @with_sides(gap)).filter(gap => not @is_sliver(gap))
}

// Whether no side's samples stand for this position of the side, though it's in the gap.
spec fn Gap.lacks(self, side: Side, position: Int) -> Bool {
  side.setup.grid.is_in(position, @span) and every other in @sides {
    not other.stands_for.has(side.setup.grid.exact_time(position))
  }
}

spec fn Gap.agrees_with(self, side: Side) -> Bool {
  every other in @sides {
    other.setup.grid == side.setup.grid or setting_of(other.setup) == setting_of(side.setup)
  }
}

// Whether a sample is plainly missing: the gap has no sides, or it lacks a position of one side,
// and the other side has the same times or the same setting.
spec fn Gap.skips_a_position(self) -> Bool {
  @sides.is_empty() or any side in @sides {
    (any position: Int { @lacks(side, position) }) and @agrees_with(side)
  }
}

proof fn lacking_unless_ruled_out(channel: Channel, gap: Gap, time: Int) {
  require gap.span.has(time), every setting: Setting { not gap.rules_out(setting, time) }
  claim channel.may_lack_sample(gap, time)

  prove every settled: Settlement, start: Int, end: Int {
    if start <= time < end { not gap.is_clear(settled, start, end) }
  }
}

proof fn skipped_is_lacking(channel: Channel, gap: Gap) {
  require gap.skips_a_position()
  claim any time: Int { channel.may_lack_sample(gap, time) }

  prove if gap.sides.is_empty() { channel.may_lack_sample(gap, gap.span.start) } by {
    lacking_unless_ruled_out(channel, gap, gap.span.start)
  }

  prove every side in gap.sides {
    every position: Int {
      if gap.lacks(side, position) and gap.agrees_with(side) {
        channel.may_lack_sample(gap, side.setup.grid.exact_time(position))
      }
    }
  }
}

// Returns the parts of the span in which samples are missing.
pub fn Channel.holes(self, span: Span) -> List<Span> {
  // A hole is a whole gap, and a gap is a hole if a sample may be missing anywhere in it.
  claim every hole in result { @track.gaps(span).has(hole) }
  claim every gap in @track.gaps(span) {
    result.has(gap) == any time: Int { @may_lack_sample(@with_sides(gap), time) }
  }

  // A time that has been supplied is never asked for again, or listed as missing.
  claim every time: Int {
    if covers(result, time) { span.has(time) and not @track.has_time(time) }
  }

  // Whatever has been settled, a sample that's plainly missing is never passed over.
  claim every gap in @track.gaps(span) {
    if @with_sides(gap).skips_a_position() { result.has(gap) }
  } by {
    skipped_is_lacking(self, @with_sides(gap))
  }

  @gaps(span).map(gap => gap.span)
}

// A record may fit two grids. It's better to close the gap than to continue the previous record,
// and better to do that than to line up with another channel.
fn likely_grids(gap: Gap, previous: Grid?, in_use: [Grid]) -> List<Grid> {
  var grids = gap.neighbors.map(setup => setup.grid)
  if previous is some(grid) { grids.push(grid) }
  grids.extend(in_use)
  grids
}

// The time from two periods before the first sample was sent to two periods after the last.
fn surroundings(offer: Offer) -> Span {
  all = offer.positions()
  Span { start: offer.sent.time_of(all.first - 2), end: offer.sent.time_of(all.end + 1) }
}

fn last_sent_time(offer: Offer) -> Int { offer.sent.time_of(offer.positions().end - 1) }

// How an offer's samples meet other samples at their rate.
type Seam =
  | gap_after       // They end before the others start, and a sample would fit between.
  | gap_before      // They start after the others end, and a sample would fit between.
  | starts_at(Int)  // They meet or overlap, and start this many samples after the others do.

// `start` is the position, as the others count, that's nearest to the offer's first sample.
fn seam(offer: Offer, start: Int, others: Positions) -> Seam {
  if start + offer.values.size < others.first { return :gap_after }
  if start > others.end { :gap_before } else { :starts_at(start - others.first) }
}

fn written_seam(offer: Offer, grid: Grid, others: Positions) -> Seam {
  seam(offer, grid.nearest(offer.written.time_of(offer.positions().first)), others)
}

// Where one set ends and the next starts, a move can take two samples across a half or one and a
// half periods. The written times would then show a gap or a second value that wasn't sent, or hide
// one that was.
fn changes_seam(moved: Offer, grid: Grid, others: Positions) -> Bool {
  grid.rate == moved.written.rate
    and written_seam(moved, grid, others) != seam(moved, grid.nearest(moved.sent.start()), others)
}

// Whether the move breaks a seam with kept samples of another set, in the gap or at its sides. If
// those were moved themselves, it may mend the seam instead.
fn Channel.breaks_a_kept_seam(self, moved: Offer, gap: Span) -> Bool {
  with_sides = Span { start: gap.start - 1, end: gap.end + 1 }
  near = surroundings(moved).overlap(with_sides) else return false
  @track.owners.cut(near).any(entry => {
    piece = @track.pieces[entry.label]
    (grid, kept) = (piece.setup.grid, piece.positions())
    grid != moved.written
      and changes_seam(moved, grid, kept)
      and written_seam(moved, grid, kept)
        != seam(moved, piece.sent.nearest(moved.sent.start()), kept)
  })
}

// Returns the free parts of the span in which a sample with this setting would be a second value
// for one that's across an epoch's edge.
fn Channel.overhangs(self, span: Span, setting: Setting) -> List<Span> {
  @track.overhangs(span, setting.rate)
    .filter(part => @track.pieces[part.label].setup.instrument == setting.instrument)
    .map(part => part.span)
}

// The instrument that a sample would get, and whether it would be refused or be a second value.
data Fate { instrument: Instrument, is_allowed: Bool, is_free: Bool }

// Returns none if the time isn't described.
fn Channel.fate_at(self, time: Int, rate: Rate, described: Description) -> Fate? {
  claim every label: Label {
    if has_label(described.times.entries, time, label) {
      result is some(fate) and identical(fate.instrument, described.epochs[label].instrument)
    }
  }

  claim if result is some(fate) {
    gives(described.epochs, described.channel, fate.instrument, time)
  }

  epoch = described.epochs[try described.times.label_at(time)]
  setting = Setting { rate, instrument: epoch.instrument }
  instant = Span { start: time, end: time + 1 }
  is_allowed = describes_rate(epoch, rate)
    and @scales.disputed(instant, epoch.instrument.scale).is_empty()
    and @settled.cut(instant)
      .all(part => objection(setting, @settlements[part.label], none) is none)
  is_free = @track.piece_at(time) is none and @overhangs(instant, setting).is_empty()
  Fate { instrument: epoch.instrument, is_allowed, is_free }
}

// Whether the instrument for the sample's written time is also given for the time it was sent for.
spec fn keeps_instrument(offer: Offer, position: Int, described: Description) -> Bool {
  every label in 0..described.epochs.size {
    if has_label(described.times.entries, offer.written.exact_time(position), label) {
      gives(
        described.epochs,
        described.channel,
        described.epochs[label].instrument,
        offer.sent.exact_time(position),
      )
    }
  }
}

spec fn keeps_instruments(offer: Offer, span: Span, described: Description) -> Bool {
  opaque

  every position: Int {
    if offer.has(position) and offer.written.is_in(position, span) {
      keeps_instrument(offer, position, described)
    }
  }
}

// Whether a sample that's moved across this edge would fare otherwise for it.
fn Channel.changes_a_fate_at(self, edge: Int, moved: Offer, described: Description) -> Bool {
  claim result or every position: Int {
    if moved.has(position)
        and (moved.written.exact_time(position) >= edge)
          != (moved.sent.exact_time(position) >= edge) {
      keeps_instrument(moved, position, described)
    }
  }

  crossing = moved.crossing(edge)
  for position in crossing.first..crossing.end {
    invariant every done in crossing.first..position { keeps_instrument(moved, done, described) }

    as_sent = @fate_at(moved.sent.time_of(position), moved.written.rate, described)
    if @fate_at(moved.written.time_of(position), moved.written.rate, described) != as_sent {
      return true
    }
  }

  false
}

// Whether a sample that's moved into or out of this part of an epoch would fare otherwise for it.
fn Channel.changes_a_fate_in(self, part: Entry, moved: Offer, described: Description) -> Bool {
  proved require every time: Int {
    if part.span.has(time) { has_label(described.times.entries, time, part.label) }
  }

  claim result or keeps_instruments(moved, part.span, described)

  prove every position: Int {
    if moved.written.is_in(position, part.span) and moved.sent.is_in(position, part.span) {
      keeps_instrument(moved, position, described)
    }
  } by {
    prove has_label(described.times.entries, moved.written.exact_time(position), part.label)
    prove has_label(described.times.entries, moved.sent.exact_time(position), part.label)
  }

  @changes_a_fate_at(part.span.start, moved, described)
    or @changes_a_fate_at(part.span.end, moved, described)
}

// Whether a sample in the gap would fare otherwise at its new time than at the one it was sent for.
// That takes a sample that crosses an edge of an epoch, a piece or what a better archive has said.
fn Channel.changes_a_fate(self, moved: Offer, gap: Span, described: Description) -> Bool {
  claim result or keeps_instruments(moved, gap, described)

  near = moved.sent_or_written_span().overlap(gap) else return false
  entries =
    @settled.cut(near) + @track.owners.cut(near) + @track.overhangs(near, moved.written.rate)
  var others = [near] + entries.map(entry => entry.span)
  parts = described.times.cut(near)
  for at, part in parts {
    invariant every done in parts[..at] { keeps_instruments(moved, done.span, described) }

    prove every time: Int {
      if part.span.has(time) { has_label(parts, time, part.label) }
    }

    if @changes_a_fate_in(part, moved, described) { return true }
    others.append(@scales.disputed(part.span, described.epochs[part.label].instrument.scale))
  }

  prove every position: Int, label: Label {
    if moved.has(position)
        and moved.written.is_in(position, gap)
        and has_label(described.times.entries, moved.written.exact_time(position), label) {
      has_label(parts, moved.written.exact_time(position), label)
    }
  }

  others.any(
    span => @changes_a_fate_at(span.start, moved, described)
      or @changes_a_fate_at(span.end, moved, described)
  )
}

// Whether the move breaks the seam with the record that carries on from this one, if that has the
// same instrument but can't join the same set. It has to be able to keep its own times.
fn Channel.breaks_the_next_seam(
  self,
  moved: Offer,
  later: [Offer],
  described: Description,
) -> Bool {
  (rate, last) = (moved.written.rate, last_sent_time(moved))
  near = later[..later.partition_point(other => other.sent.start() < surroundings(moved).end)]
  next = near.first_where(other => last_sent_time(other) >= moved.sent_span().end) else return false
  next.moved_to(moved.written) is none
    and changes_seam(moved, next.written, next.positions())
    and @fate_at(last, rate, described) is some(fate)
    and fate.is_allowed
    and fate.is_free
    and @fate_at(max(next.sent.start(), last), rate, described) == fate
}

// Puts the samples on the first of these grids that they fit without harm, or else leaves them
// where they are.
fn Channel.place(
  self,
  unmoved: Offer,
  grids: [Grid],
  gap: Span,
  later: [Offer],
  described: Description,
) -> Offer {
  from unmoved
  proved require unmoved.is_unmoved()
  claim result.is_move_of(unmoved) and keeps_instruments(result, gap, described)

  for grid in grids {
    moved = unmoved.moved_to(grid) else continue
    does_harm = @changes_a_fate(moved, gap, described)
      or @breaks_a_kept_seam(moved, gap)
      or @breaks_the_next_seam(moved, later, described)
    if not does_harm { return moved }
  }

  unmoved
}

fn is_written_in(offer: Offer, span: Span) -> Bool {
  offer.written_span().overlap(span) is some(shared) and offer.written.has_position_in(shared)
}

// Returns the setting whose samples are refused as off the grid in this gap, if any are. `offers`
// is all that one archive has there. If the sides differ, or one of those lines up with them, then
// the station's own clock may have stepped or drifted.
fn Gap.off_grid_setting(self, offers: [Offer]) -> Setting? {
  [before, after] = @neighbors else return none
  if before != after { return none }
  lines_up = offers.any(
    unmoved => unmoved.moved_to(before.grid) is some(moved) and is_written_in(moved, @span)
  )
  if lines_up { none } else { setting_of(before) }
}

fn Channel.refuse(edit self, offer: Offer, span: Span, reason: Reason) {
  claim identical(self, Channel { ..old self, refusals: @refusals })

  refused = offer.written_span().overlap(span) else return
  if offer.has_either_time_in(refused) {
    @refusals.push(Refusal { archive: offer.archive, reason, span: refused })
  }
}

// Says why samples with this setting can't go in a part of a gap that's settled.
fn objection(setting: Setting, settled: Settlement, off_grid: Setting?) -> Reason? {
  if not (settled.rates.is_empty() or settled.rates.has(setting.rate)) { return :different_rate }
  if setting.instrument != settled.instrument { return :different_instrument }
  if off_grid == setting { :off_grid } else { none }
}

// An epoch's rate is written in decimal, so it's only close to one such as 1/60.
fn describes_rate(epoch: Epoch, rate: Rate) -> Bool {
  hertz = epoch.hertz else return true
  (hertz / rate.hertz() - 1.0).abs() < 0.001
}

spec fn piece_is_from(piece: Piece, offer: Offer, instrument: Instrument, span: Span) -> Bool {
  piece.is_part_of(offer, instrument)
    and span.start <= piece.sent_span.start
    and piece.sent_span.end <= span.end
}

// Takes only free time in which the offer has samples, so that a gap's sides always have some.
fn Channel.keep(edit self, offer: Offer, instrument: Instrument, span: Span) {
  // Afterward, none of its samples in the span is in a gap.
  claim every position: Int {
    if offer.has(position) and offer.written.is_in(position, span) {
      @track.has_time(offer.written.exact_time(position))
    }
  }

  claim @track.extends(old @track)
  claim every piece in @track.pieces[old @track.pieces.size..] {
    piece_is_from(piece, offer, instrument, span)
  }

  claim identical(self, Channel { ..old self, track: @track })

  gaps = @track.gaps(span)
  for at, free in gaps {
    invariant every time: Int {
      if covers(gaps[at..], time) { not @track.has_time(time) }
    }

    invariant every position: Int {
      if offer.has(position) and offer.written.is_in(position, span) {
        @track.has_time(offer.written.exact_time(position))
          or covers(gaps[at..], offer.written.exact_time(position))
      }
    }

    prove covers(gaps, free.start) and covers(gaps, free.end - 1)
    if Piece.cut(offer, instrument, free) is some(piece) { @track.add(piece) }
  }
}

// Gives the epoch's instrument to the part of the span that isn't settled yet, except where its
// scale is disputed.
fn Channel.settle(edit self, span: Span, epoch: Epoch) {
  claim identical(self, Channel { ..old self, settled: @settled, settlements: @settlements })

  for part in @scales.undisputed(span, epoch.instrument.scale) {
    @settled.fill(part, @settlements.size)
  }

  @settlements.push(Settlement { epoch: epoch.span, instrument: epoch.instrument })
}

// Where this archive was the first to supply samples, lower ones are held to its rates in the
// epoch.
fn Channel.settle_rates(edit self, archive: Rank) {
  claim identical(self, Channel { ..old self, settlements: @settlements })

  for entry in @settled.entries {
    edit settled = @settlements[entry.label]
    if settled.rates.is_empty() and not @track.rates_from(archive, entry.span).is_empty() {
      settled.rates = @track.rates_from(archive, settled.epoch)
    }
  }
}

// Accepts or refuses the offer's samples by what has been settled for this span, or settles it.
fn Channel.judge(edit self, offer: Offer, span: Span, epoch: Epoch, off_grid: Setting?) {
  claim @name == old @name and @track.extends(old @track) and identical(@scales, old @scales)
  claim every i in old @track.pieces.size..@track.pieces.size {
    piece_is_from(@track.pieces[i], offer, epoch.instrument, span)
  }

  // Samples that are refused settle nothing.
  setup = Setup { grid: offer.written, instrument: epoch.instrument }
  if off_grid == setting_of(setup) {
    for unsettled in @settled.gaps(span) { @refuse(offer, unsettled, :off_grid) }
  } else if @settled.gaps(span).any(unsettled => offer.written.has_position_in(unsettled)) {
    @settle(epoch.span, epoch)
  }

  for part in @settled.cut(span) {
    if objection(setting_of(setup), @settlements[part.label], off_grid) is some(reason) {
      @refuse(offer, part.span, reason)
    } else {
      @keep(offer, epoch.instrument, part.span)
    }
  }
}

// Whether no piece that's new has a scale that the earlier channel disputed for any of its time.
pub spec fn Channel.heeds_scales_of(self, earlier: Channel) -> Bool {
  every i in earlier.track.pieces.size..@track.pieces.size {
    earlier.scales.allows(@track.pieces[i].setup.instrument.scale, @track.pieces[i].sent_span)
  }
}

// Accepts or refuses the offer's samples in a span that's inside both a gap and the epoch.
fn Channel.consider(edit self, offer: Offer, span: Span, epoch: Epoch, off_grid: Setting?) {
  claim @name == old @name and @track.extends(old @track) and identical(@scales, old @scales)
  claim every i in old @track.pieces.size..@track.pieces.size {
    piece_is_from(@track.pieces[i], offer, epoch.instrument, span)
  }

  claim @heeds_scales_of(old self)

  if not describes_rate(epoch, offer.written.rate) { return @refuse(offer, span, :undescribed) }

  scale = epoch.instrument.scale
  disputed = @scales.disputed(span, scale)
  for part in disputed { @refuse(offer, part, :different_instrument) }

  setting = Setting { rate: offer.written.rate, instrument: epoch.instrument }
  repeated = @overhangs(span, setting).filter(part => offer.has_either_time_in(part))
  parts = timeline.uncovered(span, disputed + repeated)
  for part in parts {
    prove covers(parts, part.start) and covers(parts, part.end - 1)
    @judge(offer, part, epoch, off_grid)
  }
}

// Whether any sample that the offer sent for the span differs from the winner's for that time.
fn differs(offer: Offer, winner: Offer, span: Span) -> Bool {
  lost = offer.sent.positions_in(span)
  for position in lost.first..lost.end {
    kept = winner.sent.nearest(offer.sent.time_of(position))
    if offer.value_at(position) != winner.value_at(kept) { return true }
  }

  false
}

// Whether it's a copy of an earlier offer. Those are in order.
fn is_copy(offer: Offer, earlier: [Offer]) -> Bool {
  tied = earlier[earlier.partition_point(other => other.sent.start() < offer.sent.start())..]
  tied.any(other => other.sent.grid == offer.sent.grid and other.values == offer.values)
}

// Part of a gap in which an offer was neither kept nor refused. The samples that it has there were
// lost to its own archive's other records, or to a better archive's sample across an epoch's edge.
data Loss { offer: Offer, span: Span }

fn Loss.sent_span(self) -> Span { @offer.sent.span_of(@offer.written.positions_in(@span)) }

// Lists all that a record lost, if any of it differs from what was kept. `winners` has the offer
// that each of the archive's pieces was cut from.
fn Channel.list_overlaps(edit self, losses: [Loss], winners: Map<Label, Offer>) {
  claim identical(self, Channel { ..old self, refusals: @refusals })

  var differing = Set<Size>()
  for loss in losses {
    span = loss.sent_span()
    for part in @track.owners.cut(span) + @track.overhangs(span, loss.offer.written.rate) {
      winner = winners.get(part.label) else continue
      if differs(loss.offer, winner, part.span) { differing.add(loss.offer.number) }
    }
  }

  for loss in losses {
    if differing.has(loss.offer.number) { @refuse(loss.offer, loss.span, :overlap) }
  }
}

spec fn is_among(offer: Offer, records: [Record], channel: Str, archive: Rank) -> Bool {
  any record in records {
    record.channel == channel and identical(offer, Offer.unmoved(archive, offer.number, record))
  }
}

// Whether one of the channel's epochs gives the instrument for this time.
spec fn gives(epochs: [Epoch], channel: Str, instrument: Instrument, time: Int) -> Bool {
  any epoch in epochs {
    epoch.channel == channel
      and epoch.span.start <= time < epoch.span.end
      and (identical(epoch.instrument, instrument) or epoch.instrument == instrument)
  }
}

// Whether the piece is part of one of the channel's records, at that record's rate. The record's
// start may have been moved by up to a quarter of a period, but each sample has the instrument for
// the time that it was sent for.
pub spec fn was_sent(piece: Piece, channel: Str, records: [Record], epochs: [Epoch]) -> Bool {
  opaque

  any record in records {
    record.channel == channel
      and record.rate == piece.setup.grid.rate
      and piece.sent.grid == Grid { rate: record.rate, origin: record.start }
      and piece.setup.grid.lines_up(piece.sent.first, record.start)
      and piece.is_cut_from(piece.sent.first, record.values)
      and every position: Int {
        sent_for = piece.sent.exact_time(position)
        if piece.has(position) { gives(epochs, channel, piece.setup.instrument, sent_for) }
      }
  }
}

proof fn cut_as_sent(
  piece: Piece,
  unmoved: Offer,
  offer: Offer,
  part: Entry,
  gap: Span,
  records: [Record],
  described: Description,
) {
  require is_among(unmoved, records, described.channel, unmoved.archive)
    and offer.is_move_of(unmoved)
  require keeps_instruments(offer, gap, described) and part.label < described.epochs.size
  require every time: Int {
    if part.span.has(time) {
      gap.has(time) and has_label(described.times.entries, time, part.label)
    }
  }

  spec instrument = described.epochs[part.label].instrument

  require piece_is_from(piece, offer, instrument, part.span)

  claim was_sent(piece, described.channel, records, described.epochs)

  prove every position: Int {
    if piece.has(position) {
      gives(described.epochs, described.channel, instrument, offer.sent.exact_time(position))
    }
  } by {
    prove has_label(described.times.entries, offer.written.exact_time(position), part.label)
  }
}

// Whether one of the channel's epochs has the piece's instrument, for all of the piece's time.
pub spec fn was_described(piece: Piece, channel: Str, epochs: [Epoch]) -> Bool {
  opaque

  any epoch in epochs {
    epoch.channel == channel
      and identical(epoch.instrument, piece.setup.instrument)
      and epoch.span.start <= piece.sent_span.start
      and piece.sent_span.end <= epoch.span.end
  }
}

// Whether the channel has kept its pieces, and any new ones are from this archive's reply.
pub spec fn Channel.is_patch_of(
  self,
  earlier: Channel,
  archive: Rank,
  records: [Record],
  epochs: [Epoch],
) -> Bool {
  @name == earlier.name
    and @track.extends(earlier.track)
    and every i in earlier.track.pieces.size..@track.pieces.size {
      @track.pieces[i].archive == archive
        and was_sent(@track.pieces[i], @name, records, epochs)
        and was_described(@track.pieces[i], @name, epochs)
    }
}

// Returns the channel's records that reach into each gap, at their own times.
fn Channel.offers_by_gap(self, archive: Rank, gaps: [Gap], records: [Record]) -> List<List<Offer>> {
  from records
  claim every in_gap in result {
    every unmoved in in_gap { is_among(unmoved, records, @name, archive) }
  }

  var offers = List.filled(gaps.size, List<Offer>())
  for number, record in records {
    if record.channel != @name { continue }
    unmoved = Offer.unmoved(archive, number, record)
    for at in gaps.partition_point(gap => gap.span.end <= record.start)..gaps.size {
      if unmoved.sent_span().end <= gaps[at].span.start { break }
      offers[at].push(unmoved)
    }
  }

  offers
}

fn Channel.patch(
  edit self,
  archive: Rank,
  gaps: [Gap],
  records: [Record],
  epochs: [Epoch],
  edit grids: List<Grid>,
) {
  claim @is_patch_of(old self, archive, records, epochs)
  claim @heeds_scales_of(old self)

  described = Description.new(@name, epochs)
  earlier_pieces = @track.pieces.size
  var winners = Map<Label, Offer>(), losses = List<Loss>()
  for at, offers in @offers_by_gap(archive, gaps, records) {
    invariant @is_patch_of(old self, archive, records, epochs)

    gap = gaps[at]
    off_grid = gap.off_grid_setting(offers)
    var previous: Grid? = none  // of the last record that was kept or refused in this gap
    for index, unmoved in offers {
      offer = @place(
        unmoved,
        likely_grids(gap, previous, grids),
        gap.span,
        offers[index + 1..],
        described,
      )
      span = offer.sent_or_written_span().overlap(gap.span) else continue

      (piece_count, refusal_count) = (@track.pieces.size, @refusals.size)
      for part in described.times.gaps(span) { @refuse(offer, part, :undescribed) }

      parts = described.times.cut(span)
      for part in parts {
        prove has_label(parts, part.span.start, part.label)
        prove has_label(parts, part.span.end - 1, part.label)
        spec count = @track.pieces.size
        @consider(offer, part.span, epochs[part.label], off_grid)
        prove every i in count..@track.pieces.size {
          was_sent(@track.pieces[i], @name, records, epochs)
        } by {
          cut_as_sent(@track.pieces[i], unmoved, offer, part, gap.span, records, described)
        }
      }

      kept = @track.pieces[piece_count..].map(piece => piece.sent_span)
      judged = kept + @refusals[refusal_count..].map(refusal => refusal.span)
      if not kept.is_empty() { grids.push_unique(offer.written) }
      if not judged.is_empty() { previous = offer.written }

      for label in piece_count..@track.pieces.size { winners[label] = offer }
      if is_copy(unmoved, offers[..index]) { continue }
      for lost in timeline.uncovered(span, judged) {
        if offer.written.has_position_in(lost) { losses.push(Loss { offer, span: lost }) }
      }
    }
  }

  @list_overlaps(losses, winners)
  @settle_rates(archive)

  // All of the description counts, or a lower archive that doesn't know of a change could be
  // spliced across it.
  for entry in described.times.entries {
    epoch = epochs[entry.label]
    if @track.pieces.size > earlier_pieces {
      @settle(entry.span, epoch)
    } else {
      for unsettled in @settled.gaps(entry.span) { @scales.add(unsettled, epoch.instrument.scale) }
    }
  }
}

// The station's three channels over one span.
pub type Patchwork {
  pub readonly span: Span,
  pub readonly channels: List<Channel>,

  // The grids that are in use. Sharing them is what aligns the channels.
  grids: List<Grid> = [],
}

pub fn Patchwork.new(span: Span, channel_names: [Text]) -> Patchwork {
  Patchwork { span, channels: channel_names.map(name => Channel { name }) }
}

// A span of one channel, by its full name.
pub data Request { channel: Text, span: Span }

pub fn Patchwork.missing(self) -> List<Request> {
  // Every hole is asked for, under its own channel's name, and nothing else is.
  claim every channel in @channels {
    every hole in channel.holes(@span) { result.has(Request { channel: channel.name, span: hole }) }
  }

  claim every request in result {
    any channel in @channels {
      channel.name == request.channel and channel.holes(@span).has(request.span)
    }
  }

  @channels.flat_map(channel => channel.holes(@span)
    .map(span => Request { channel: channel.name, span }))
}

// Fills what's missing from one archive's reply, and ignores the rest of it. Archives have to come
// in order of rank. Where an archive's own records overlap, the one that starts first wins.
pub fn Patchwork.patch(edit self, archive: Rank, take records: List<Record>, epochs: [Epoch]) {
  // No piece is lost, and each new value was sent for its channel, time, rate and instrument.
  claim @span == old @span and @channels.size == old @channels.size
  claim every i, channel in @channels {
    channel.is_patch_of(old @channels[i], archive, old records, epochs)
  }

  // No new piece has a scale that's disputed by a better archive which supplied no samples.
  claim every i, channel in @channels { channel.heeds_scales_of(old @channels[i]) }

  records.sort_by_int(record => record.start)
  for edit channel in @channels {
    channel.patch(archive, channel.gaps(@span), records, epochs, edit @grids)
  }
}
