// The terms in which `Patchwork.patch` claims that every accepted sample came from an archive's
// reply, and the lemma that it needs. None of this runs.
import ./channel { Channel, was_admitted }
import ./grid { Grid }
import ./instruments { Description, Epoch, gives }
import ./miniseed { Record }
import ./offer { Offer, Rank }
import ./placing { keeps_instrument, keeps_instruments }
import ./spans { Span }
import ./timeline { has_label }
import ./track { Piece }

// Whether the channel has kept its pieces, and any new ones are from this archive's reply.
pub spec fn is_patch_of(
  channel: Channel,
  earlier: Channel,
  archive: Rank,
  records: [Record],
  epochs: [Epoch],
) -> Bool {
  channel.name == earlier.name
    and channel.track.extends(earlier.track)
    and every i in earlier.track.pieces.size..channel.track.pieces.size {
      channel.track.pieces[i].archive == archive
        and was_sent(channel.track.pieces[i], channel.name, records, epochs)
        and was_described(channel.track.pieces[i], channel.name, epochs)
    }
}

// Whether the piece is part of one of the channel's records, at that record's rate. The record's
// start may have been moved by up to a quarter of a period, but each sample has the instrument for
// the time that it was sent for.
pub spec fn was_sent(piece: Piece, channel: Str, records: [Record], epochs: [Epoch]) -> Bool {
  opaque

  any record in records {
    record.channel == channel
      and record.rate == piece.setup.grid.rate
      and piece.sent.grid == Grid { rate: record.rate, origin: record.start }
      and piece.setup.grid.lines_up(piece.sent.first, record.start)
      and piece.is_cut_from(piece.sent.first, record.values)
      and every position: Int {
        sent_for = piece.sent.exact_time(position)
        if piece.has(position) { gives(epochs, channel, piece.setup.instrument, sent_for) }
      }
  }
}

// Whether one of the channel's epochs has the piece's instrument, for all of the piece's time.
pub spec fn was_described(piece: Piece, channel: Str, epochs: [Epoch]) -> Bool {
  opaque

  any epoch in epochs {
    epoch.channel == channel
      and identical(epoch.instrument, piece.setup.instrument)
      and epoch.span.start <= piece.sent_span.start
      and piece.sent_span.end <= epoch.span.end
  }
}

// ## One record at a time

// Whether the offer is one of the channel's records, unmoved.
pub spec fn is_among(offer: Offer, records: [Record], channel: Str, archive: Rank) -> Bool {
  any record in records {
    record.channel == channel and identical(offer, Offer.unmoved(archive, offer.number, record))
  }
}

// Whether the piece is part of this record, at times that give each sample the instrument that was
// described for it.
pub spec fn was_cut_from(piece: Piece, unmoved: Offer, described: Description) -> Bool {
  opaque

  piece.archive == unmoved.archive
    and piece.sent.grid == unmoved.sent.grid
    and piece.sent.lines_up_with(piece.setup.grid)
    and piece.is_cut_from(piece.sent.first, unmoved.values)
    and was_described(piece, described.channel, described.epochs)
    and every position: Int {
      sent_for = piece.sent.exact_time(position)
      if piece.has(position) {
        gives(described.epochs, described.channel, piece.setup.instrument, sent_for)
      }
    }
}

pub proof fn admitted_was_cut(
  piece: Piece,
  unmoved: Offer,
  offer: Offer,
  span: Span,
  hole: Span,
  described: Description,
) {
  require offer.is_move_of(unmoved) and keeps_instruments(offer, hole, described)
  require hole.start <= span.start and span.end <= hole.end
  require was_admitted(piece, offer, span, described)
  claim was_cut_from(piece, unmoved, described)

  prove every position: Int {
    if piece.has(position) {
      sent_for = offer.sent.exact_time(position)
      gives(described.epochs, described.channel, piece.setup.instrument, sent_for)
    }
  } by {
    prove piece.sent_span.has(offer.written.exact_time(position))
    prove keeps_instrument(offer, position, described)
  }

  prove any label in 0..described.epochs.size {
    identical(described.epochs[label].instrument, piece.setup.instrument)
      and has_label(described.times.entries, piece.sent_span.start, label)
      and has_label(described.times.entries, piece.sent_span.end - 1, label)
  }
}
