// Finds the samples that were lost because their own archive sent other values for the same times.
import ./channel { Admission }
import ./offer { Offer }
import ./spans { Span }
import ./timeline { Label }
import ./track { Track }

// A record as it was placed in one hole, and what became of it there.
pub data Attempt { offer: Offer, admission: Admission }

// Part of a hole in which an offer was neither kept nor refused. The samples that are written there
// were lost to its own archive's other records, or to a better archive's across an epoch's edge.
pub data Loss { offer: read Offer, span: Span }

// Returns all that a record lost, if any of it differs from what its archive's others supplied.
// `attempts` has one archive's, in order, for each hole.
pub fn find(track: Track, attempts: [List<Attempt>]) -> List<Loss> {
  from attempts

  var winners = Map<Label, read Offer>(), losses = List<Loss>()
  for in_hole in attempts {
    for at, attempt in in_hole {
      for piece in attempt.admission.kept { winners[piece.label] = attempt.offer }
      if attempt.is_copy(in_hole[..at]) { continue }
      for span in attempt.unjudged() {
        if attempt.offer.written.has_position_in(span) {
          losses.push(Loss { offer: attempt.offer, span })
        }
      }
    }
  }

  var differing = Set<Size>()
  for loss in losses {
    for part in track.taken(loss.sent_span(), loss.offer.written.rate) {
      winner = winners.get(part.label) else continue
      if differs(loss.offer, winner, part.span) { differing.add(loss.offer.number) }
    }
  }

  losses.filter(loss => differing.has(loss.offer.number))
}

// Whether its record is a copy of an earlier one. Those are in order.
fn Attempt.is_copy(self, earlier: [Attempt]) -> Bool {
  sent = @offer.sent
  tied = earlier[earlier.partition_point(other => other.offer.sent.start() < sent.start())..]
  tied.any(other => other.offer.sent.grid == sent.grid and other.offer.values == @offer.values)
}

// Returns the parts of its time in the hole that were neither kept nor refused.
fn Attempt.unjudged(self) -> List<Span> {
  var judged = @admission.kept.map(piece => piece.span)
  judged.extend(@admission.refused)
  timeline.uncovered(@admission.span, judged)
}

fn Loss.sent_span(self) -> Span { @offer.sent.span_of(@offer.written.positions_in(@span)) }

// Whether any sample that the offer sent for the span differs from the winner's for that time.
fn differs(offer: Offer, winner: Offer, span: Span) -> Bool {
  lost = offer.sent.positions_in(span)
  for position in lost.first..lost.end {
    kept = winner.sent.nearest(offer.sent.time_of(position))
    if offer.value_at(position) != winner.value_at(kept) { return true }
  }

  false
}
