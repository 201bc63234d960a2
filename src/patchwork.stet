// Patches one station's channels together from the archives' replies. Nothing here waits, so the
// result depends only on what each archive sent. In an archive's turn at a channel:
// 1. holes.stet says where samples are missing.
// 2. placing.stet chooses the times for each record that reaches into a hole.
// 3. channel.stet keeps or refuses that record's samples.
// 4. overlaps.stet finds the samples that lost to the archive's own other records.
import ./channel { Channel }
import ./grid { Grid }
import ./instruments { Description, Epoch }
import ./miniseed { Record }
import ./offer { Offer, Rank }
import ./overlaps { Attempt }
import ./placing { Site, likely_grids }
import ./provenance { admitted_was_cut, is_among, is_patch_of, was_cut_from }
import ./spans { Span }

// The station's three channels over one span.
pub type Patchwork {
  pub readonly span: Span,
  pub readonly channels: List<Channel>,

  // The grids that are in use. Sharing them is what aligns the channels.
  grids: List<Grid> = [],
}

pub fn Patchwork.new(span: Span, channel_names: [Text]) -> Patchwork {
  Patchwork { span, channels: channel_names.map(name => Channel.new(name)) }
}

// A span of one channel, by its full name.
pub data Request { channel: Text, span: Span }

pub fn Patchwork.missing(self) -> List<Request> {
  // Every hole is asked for, under its own channel's name, and nothing else is.
  claim every channel in @channels {
    every hole in channel.holes(@span) { result.has(Request { channel: channel.name, span: hole }) }
  }

  claim every request in result {
    any channel in @channels {
      channel.name == request.channel and channel.holes(@span).has(request.span)
    }
  }

  @channels.flat_map(channel => channel.holes(@span)
    .map(span => Request { channel: channel.name, span }))
}

// Fills what's missing from one archive's reply, and ignores the rest of it. Archives have to come
// in order of rank. Where an archive's own records overlap, the one that starts first wins.
pub fn Patchwork.patch(edit self, archive: Rank, take records: List<Record>, epochs: [Epoch]) {
  // No piece is lost, and each new value was sent for its channel, time, rate and instrument.
  claim @span == old @span and @channels.size == old @channels.size
  claim every i, channel in @channels {
    is_patch_of(channel, old @channels[i], archive, old records, epochs)
  }

  // No new piece has a scale that's disputed by a better archive which supplied no samples.
  claim every i, channel in @channels { channel.heeds_scales_of(old @channels[i]) }

  records.sort_by_int(record => record.start)
  for edit channel in @channels {
    patch_channel(edit channel, @span, archive, records, epochs, edit @grids)
  }
}

fn patch_channel(
  edit channel: Channel,
  span: Span,
  archive: Rank,
  records: [Record],
  epochs: [Epoch],
  edit grids: List<Grid>,
) {
  claim is_patch_of(channel, old channel, archive, records, epochs)
  claim channel.heeds_scales_of(old channel)

  described = Description.new(channel.name, epochs)
  missing = channel.holes(span)
  by_hole = offers_by_hole(channel.name, archive, missing, records)
  var attempts = List<List<Attempt>>()
  for at, offers in by_hole {
    invariant is_patch_of(channel, old channel, archive, records, epochs)

    attempts.push(fill(edit channel, missing[at], offers, described, edit grids))
  }

  for loss in overlaps.find(channel.track, attempts) {
    _ = channel.refuse(loss.offer, loss.span, :overlap)
  }

  has_supplied = attempts.any(in_hole => in_hole.any(tried => not tried.admission.kept.is_empty()))
  channel.end_turn(archive, described, has_supplied)
}

// Returns the channel's records that reach into each hole, unmoved.
fn offers_by_hole(
  channel: Str,
  archive: Rank,
  missing: [Span],
  records: [Record],
) -> List<List<Offer>> {
  from records
  claim every in_hole in result {
    every unmoved in in_hole { is_among(unmoved, records, channel, archive) }
  }

  var offers = List.filled(missing.size, List<Offer>())
  for number, record in records {
    if record.channel != channel { continue }
    unmoved = Offer.unmoved(archive, number, record)
    for at in missing.partition_point(hole => hole.end <= record.start)..missing.size {
      if unmoved.sent_span().end <= missing[at].start { break }
      offers[at].push(unmoved)
    }
  }

  offers
}

// Places each of one archive's offers for a hole, and then has the channel admit it.
fn fill(
  edit channel: Channel,
  hole: Span,
  offers: [Offer],
  described: Description,
  edit grids: List<Grid>,
) -> List<Attempt> {
  from offers
  proved require every offer in offers { offer.is_unmoved() }
  claim channel.name == old channel.name and channel.track.extends(old channel.track)
  claim channel.heeds_scales_of(old channel) and identical(channel.scales, old channel.scales)
  claim every i in old channel.track.pieces.size..channel.track.pieces.size {
    any unmoved in offers { was_cut_from(channel.track.pieces[i], unmoved, described) }
  }

  off_grid = channel.off_grid_setting(hole, offers)
  sides = channel.track.sides_of(hole).map(side => side.setup.grid)
  var attempts = List<Attempt>()
  var previous: Grid? = none  // of the last record that was kept or refused in this hole
  for index, unmoved in offers {
    site = Site { channel, hole, described }
    offer = site.place(unmoved, likely_grids(sides, previous, grids), offers[index + 1..])
    span = offer.sent_or_written_span().overlap(hole) else continue
    spec count = channel.track.pieces.size
    admission = channel.admit(offer, span, described, off_grid)
    prove every i in count..channel.track.pieces.size {
      was_cut_from(channel.track.pieces[i], unmoved, described)
    } by {
      admitted_was_cut(channel.track.pieces[i], unmoved, offer, span, hole, described)
    }

    if not admission.kept.is_empty() { grids.push_unique(offer.written) }
    if not (admission.kept.is_empty() and admission.refused.is_empty()) { previous = offer.written }
    attempts.push(Attempt { offer, admission })
  }

  attempts
}
