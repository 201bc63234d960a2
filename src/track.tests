import ./grid { Rate }
import ./sample_times { seconds }
import ./utc

fn once_a_second() -> Setup {
  instrument = Instrument {
    sensor: "STS-2",
    scale: 1.0,
    scale_frequency: none,
    units: "m/s",
    azimuth: none,
    dip: none,
    depth: none,
  }

  Setup { grid: Grid { rate: Rate.of(1, 1) else panic("a valid rate"), origin: 0 }, instrument }
}

// The samples were sent `late` microseconds after the whole seconds that they're given.
fn cut(archive: Rank, first: Int, values: [F64], span: Span, late: Int = 0) -> Piece? {
  sent = Grid { ..once_a_second().grid, origin: first * utc.second + late }
  Piece.cut(archive, once_a_second(), sent, first, values, span)
}

fn piece(archive: Rank, first: Int, values: [F64]) -> Piece {
  cut(archive, first, values, seconds(-99, 99)) else panic("it has values")
}

test "a piece keeps just the values in its span" {
  part = cut(0, 10, [1.0, 2.0, 3.0, 4.0], seconds(11, 13))
  expect part?.first == 11 and part?.values == [2.0, 3.0]
  expect cut(0, 10, [1.0], seconds(9, 10)) is none
}

test "a lower archive gets only the positions that are free" {
  var track = Track.new()
  track.add(piece(0, 2, [1.0, 1.0]))
  track.add(piece(1, 1, [5.0, 6.0, 7.0, 8.0]))

  runs = track.runs(seconds(0, 9))
  expect runs.map(run => (run.piece.archive, run.positions.first)) == [(1, 1), (0, 2), (1, 4)]
  expect runs.flat_map(run => copy run.values()) == [5.0, 1.0, 1.0, 8.0]
  expect track.gaps(seconds(0, 9))
    == [Span { start: 0, end: 500_000 }, Span { start: 4_500_000, end: 9_000_000 }]
  expect track.piece_at(499_999) is none and track.piece_at(500_000)?.archive == 1
}

test "a piece takes the time that it was sent for, but a gap is listed by its written times" {
  var track = Track.new()
  for (first, late) in [(1, 200_000), (4, -100_000)] {
    track.add(cut(0, first, [1.0], seconds(0, 9), late) else panic("it has a value"))
  }

  gap = track.gaps(seconds(1, 4))[0]
  expect gap == Span { start: 1_700_000, end: 3_400_000 }
  expect track.as_written(gap, seconds(1, 4)) == Span { start: 1_500_000, end: 3_500_000 }
  expect track.as_written(seconds(2, 3), seconds(2, 3)) == seconds(2, 3)
}
