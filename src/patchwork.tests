import ./sample_replies { empty_patchwork, epochs, ms, record }

// Each of Z's samples, as its time in milliseconds, its value and its archive.
fn Patchwork.samples(self) -> List<(Int, Int, Int)> {
  @channels[0].track.runs(@span).flat_map(run => List.filled_by(run.values().size, i => {
    time = run.piece.setup.grid.time_of(run.positions.first + i)
    (time / 1000, run.values()[i].to_int() else panic("a whole number"), Int(run.piece.archive))
  }))
}

fn Patchwork.values(self) -> List<Int> { @samples().map(sample => sample.1) }
fn Patchwork.holes(self) -> List<Span> { @channels[0].holes(@span) }
fn Patchwork.reasons(self) -> List<Reason> { @channels[0].refusals.map(refusal => refusal.reason) }

// The best archive has seconds 0, 1 and 4 of five.
fn with_gap() -> Patchwork {
  var work = empty_patchwork(0, 5000)
  work.patch(0, [record(4000, [14]), record(-1000, [9, 10, 11])], epochs())
  work
}

test "only the gaps are still missing" {
  expect with_gap().missing() == [
    Request { channel: "Z", span: ms(1500, 3500) },
    Request { channel: "N", span: ms(0, 5000) },
    Request { channel: "E", span: ms(0, 5000) },
  ]
}

test "a lower archive fills the gap and changes nothing else, despite a little jitter" {
  var work = with_gap()
  work.patch(1, [record(each(-250, 0, 250), [20, 21, 22, 23, 24, 25])], epochs())
  expect work.samples() == [(0, 10, 0), (1000, 11, 0), (2000, 22, 1), (3000, 23, 1), (4000, 14, 0)]
  expect work.holes() == [] and work.reasons() == []
}

test "a piece that doesn't belong is refused, and the gap is left for the next archive" {
  (offered, described, reason) = each(
    (record(2000, [1, 1, 1, 1], hertz: 2), epochs(hertz: 2), Reason.different_rate),
    (record(2000, [1, 1]), epochs(scale: 2), Reason.different_instrument),
    (record(2251, [1, 1]), epochs(), Reason.off_grid),
    (record(2000, [1, 1]), epochs(hertz: 2), Reason.undescribed),
    (record(2000, [1, 1]), epochs(span: ms(9000, 10_000)), Reason.undescribed),
  )
  var work = with_gap()
  work.patch(1, [offered], described)
  expect work.reasons() == [reason] and work.holes() == [ms(1500, 3500)]

  work.patch(2, [record(2000, [32, 33])], epochs())
  expect work.values() == [10, 11, 32, 33, 14]
}

test "every one of an instrument's settings has to match" {
  epoch = epochs()[0]
  same = epoch.instrument
  instrument = each(
    Instrument { ..same, sensor: "T240" },
    Instrument { ..same, scale_frequency: 2.0 },
    Instrument { ..same, units: "m/s**2" },
    Instrument { ..same, azimuth: 90.0 },
    Instrument { ..same, dip: none },
    Instrument { ..same, depth: 100.0 },
  )
  var work = with_gap()
  work.patch(1, [record(2000, [1, 1])], [Epoch { ..epoch, instrument }])
  expect work.reasons() == [:different_instrument]
}

test "a change of instrument in the middle of a record leaves nothing to ask for" {
  var work = empty_patchwork(0, 4000)
  change = each(1200, 1500, 1800, 2000)
  described = epochs(1, 1, ms(0, change)) + epochs(2, 1, ms(change, 9000))
  work.patch(0, [record(0, [1, 2, 3, 4])], described)
  expect work.values() == [1, 2, 3, 4] and work.holes() == []
  expect work.channels[0].track.runs(work.span).map(run => run.piece.setup.instrument.scale)
    == [1.0, 2.0]
}

test "a change to a slower rate leaves nothing to ask for" {
  var work = empty_patchwork(0, 2000)
  described = epochs(1, 10, ms(0, 200)) + epochs(1, 1, ms(200, 9000))
  work.patch(0, [record(0, [1, 2], hertz: 10), record(1000, [3])], described)
  expect work.values() == [1, 2, 3] and work.holes() == []
}

test "a lower archive may have another instrument only after the better one's epoch" {
  var work = empty_patchwork(0, 4000)
  work.patch(0, [record(0, [10])], epochs(1, 1, ms(0, 2000)))
  work.patch(1, [record(0, [20, 21, 22, 23])], epochs(2))
  expect work.values() == [10, 22, 23] and work.reasons() == [:different_instrument]

  // This matches the piece after the gap, but the best archive says otherwise.
  work.patch(2, [record(1000, [31])], epochs(2))
  expect work.holes() == [ms(500, 2000)]
}

test "an archive that has no samples settles nothing" {
  var work = empty_patchwork(0, 2000)
  work.patch(0, [record(50_000, [1])], epochs(1))
  work.patch(1, [record(0, [20, 21])], epochs(2))
  expect work.values() == [20, 21]
}

test "an archive's own overlaps and clock steps give each time one value" {
  var work = empty_patchwork(0, 6000)
  work.patch(0, [record(1000, [7, 3]), record(0, [1, 2]), record(1600, [8, 4, 5, 6, 7])], epochs())
  expect work.samples().map(sample => (sample.0, sample.1))
    == [(0, 1), (1000, 2), (2000, 3), (2600, 4), (3600, 5), (4600, 6), (5600, 7)]
}

// ## A model

// In this world an archive has one instrument and one clock, and samples once a second.
type Second = Int where -2 <= it <= 14
type Length = Int where 1 <= it <= 6
type Kind = usual | jittery | other_scale | other_phase
data Holding { kind: Kind, records: List<(Second, Length)> }

fn Holding.scale(self) -> Int {
  if @kind is :other_scale { 2 } else { 1 }
}

fn Holding.phase(self) -> Int {
  match @kind {
    :jittery => 100
    :other_phase => 500
    else => 0
  }
}

fn Holding.has(self, second: Int) -> Bool {
  @records.any(((first, size)) => first <= second < first + size)
}

test "each second has the value of the best archive that has it and belongs" (
  holdings: List<Holding>,
) {
  var work = empty_patchwork(0, 12_000)
  for rank, holding in holdings {
    records = holding.records.map(((first, size)) => {
      record(first * 1000 + holding.phase(), List.filled_by(size, i => rank * 100 + first + i))
    })

    work.patch(rank, records, epochs(holding.scale()))
  }

  var expected = List<(Int, Int, Int)>()
  if holdings.first_where(h => h.records.any(((first, size)) => first < 12 and first + size > 0))
      is some(best) {
    for second in 0..12 {
      rank = holdings.find_where(h => {
        h.has(second) and h.scale() == best.scale() and (h.phase() - best.phase()).abs() <= 250
      }) else continue

      expected.push((second * 1000 + best.phase(), rank * 100 + second, rank))
    }
  }

  expect work.samples() == expected
  phase = (expected.first()?.0 else 0) % 1000
  for second in 0..12 {
    time = second * 1000 + phase
    expect work.holes().any(hole => hole.has(time * 1000))
      != expected.any(sample => sample.0 == time)
  }
}
