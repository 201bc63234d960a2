import ./sample_replies { epochs, record }
import ./sample_times { seconds }

// The samples were sent `late` milliseconds after the whole seconds that they're given.
fn cut(archive: Rank, first: Int, values: [Int], span: Span, late: Int = 0) -> Piece? {
  sent = record(first * 1000 + late, values)
  offer = Offer.unmoved(archive, 0, sent).moved_to(Grid { rate: sent.rate, origin: 0 })
  Piece.cut(offer else panic("it lines up"), epochs()[0].instrument, span)
}

fn piece(archive: Rank, first: Int, values: [Int]) -> Piece {
  cut(archive, first, values, seconds(-99, 99)) else panic("it has values")
}

test "a piece keeps just the values in its span" {
  part = cut(0, 10, [1, 2, 3, 4], seconds(11, 13))
  expect part?.first == 11 and part?.values == [2.0, 3.0]
  expect cut(0, 10, [1], seconds(9, 10)) is none
}

test "a lower archive gets only the positions that are free" {
  var track = Track.new()
  _ = track.add(piece(0, 2, [1, 1]))
  _ = track.add(piece(1, 1, [5, 6, 7, 8]))

  runs = track.runs(seconds(0, 9))
  expect runs.map(run => (run.piece.archive, run.positions.first)) == [(1, 1), (0, 2), (1, 4)]
  expect runs.flat_map(run => copy run.values()) == [5.0, 1.0, 1.0, 8.0]
  expect track.gaps(seconds(0, 9))
    == [Span { start: 0, end: 500_000 }, Span { start: 4_500_000, end: 9_000_000 }]
  expect track.piece_at(499_999) is none and track.piece_at(500_000)?.archive == 1
}

test "a piece takes the time that it was sent for, but a gap is listed by its written times" {
  var track = Track.new()
  for (first, late) in [(1, 200), (4, -100)] {
    _ = track.add(cut(0, first, [1], seconds(0, 9), late) else panic("it has a value"))
  }

  gap = track.gaps(seconds(1, 4))[0]
  expect gap == Span { start: 1_700_000, end: 3_400_000 }
  expect track.as_written(gap, seconds(1, 4)) == Span { start: 1_500_000, end: 3_500_000 }
  expect track.as_written(seconds(2, 3), seconds(2, 3)) == seconds(2, 3)
}
