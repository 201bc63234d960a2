import ./grid { Rate }
import ./utc

fn seconds(start: Int, end: Int) -> Span {
  Span { start: start * utc.second, end: end * utc.second }
}

fn once_a_second() -> Setup {
  instrument = Instrument {
    sensor: "STS-2",
    scale: 1.0,
    scale_frequency: none,
    units: "m/s",
    azimuth: none,
    dip: none,
    depth: none,
  }

  Setup { grid: Grid { rate: Rate.of(1, 1) else panic("a valid rate"), origin: 0 }, instrument }
}

fn piece(archive: Rank, first: Int, values: [F64]) -> Piece {
  Piece.cut(archive, once_a_second(), first, values, seconds(-99, 99)) else panic("it has values")
}

test "a piece keeps just the values in its span" {
  part = Piece.cut(0, once_a_second(), 10, [1.0, 2.0, 3.0, 4.0], seconds(11, 13))
  expect part?.first == 11 and part?.values == [2.0, 3.0]
  expect Piece.cut(0, once_a_second(), 10, [1.0], seconds(9, 10)) is none
}

test "a lower archive gets only the positions that are free" {
  var track = Track.new()
  track.add(piece(0, 2, [1.0, 1.0]))
  track.add(piece(1, 1, [5.0, 6.0, 7.0, 8.0]))

  runs = track.runs(seconds(0, 9))
  expect runs.map(run => (run.piece.archive, run.positions.first)) == [(1, 1), (0, 2), (1, 4)]
  expect runs.flat_map(run => copy run.values()) == [5.0, 1.0, 1.0, 8.0]
  expect track.gaps(seconds(0, 9))
    == [Span { start: 0, end: 500_000 }, Span { start: 4_500_000, end: 9_000_000 }]
  expect track.setup_at(499_999) is none and track.setup_at(500_000) == once_a_second()
}
