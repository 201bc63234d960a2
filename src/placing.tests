import random { Rng }
import ./drawn_clocks { draw_jittery, draw_stream }
import ./drawn_replies { Length }
import ./instruments { Epoch }
import ./miniseed { Record }
import ./patch_results { expect_spaced_as, z_holes, z_reasons, z_samples, z_values }
import ./patchwork { Patchwork }
import ./sample_replies { empty_patchwork, epochs, record }
import ./sample_times { ms }

test "a record that starts at the span's end isn't used, though it would line up inside" {
  var work = empty_patchwork(0, 2000)
  work.patch(0, [record(800, [1]), record(2000, [2])], epochs())
  expect z_values(work) == [1] and z_holes(work) == [ms(1300, 2000)]
}

test "a record that follows a refused one in the same gap may take its times" {
  var work = empty_patchwork(0, 3000)
  work.patch(0, [record(100, [1]), record(1000, [2])], epochs(1, 1, ms(700, 9000)))
  expect z_samples(work) == [(1100, 2, 0)] and z_reasons(work) == [:undescribed]
}

test "samples that are kept don't get the times of ones that were refused" {
  var work = empty_patchwork(0, 5000)
  work.patch(0, [record(0, [10]), record(2000, [12])], epochs())
  work.patch(1, [record(1300, [21]), record(3450, [23])], epochs())
  expect z_samples(work) == [(0, 10, 0), (2000, 12, 0), (3450, 23, 1)]
}

test "a record that lines up is spliced, though it ends a period from the span's end" {
  var work = empty_patchwork(0, 3000)
  work.patch(0, [record(100, [10]), record(2700, [12])], epochs())
  work.patch(1, [record(1000, [21, 22])], epochs())
  expect z_samples(work) == [(100, 10, 0), (1100, 21, 1), (2100, 22, 1), (2700, 12, 0)]
}

// The mirror's record starts with a sample that the best archive has, and almost lines up with the
// samples after the gap.
test "a drifting sample is kept once where two archives' records overlap" {
  way = each(-1, 1)
  var work = empty_patchwork(0, 6000)
  best = [record(0, [0]), record(1000 + way * 200, [1, 2]), record(5000 + way * 550, [5])]
  work.patch(0, best, epochs())
  work.patch(1, [record(2000 + way * 320, [2, 3, 4])], epochs())
  expect z_values(work) == [0, 1, 2, 3, 4, 5]
}

// The best archive's sample moves from 2.2 s to 2 s, so a gap would show before one at 3.6 s.
test "a record joins a set if that shows a seam as it was sent" {
  var work = empty_patchwork(0, 9000)
  work.patch(0, [record(0, [10]), record(2200, [12]), record(400, [1], "N")], epochs())
  work.patch(1, [record(3600, [23])], epochs())
  expect z_samples(work) == [(0, 10, 0), (2000, 12, 0), (3400, 23, 1)]
}

test "a record joins a set, whatever follows the record after it" {
  var work = empty_patchwork(0, 4000)
  work.patch(0, [record(0, [1]), record(800, [2]), record(1600, [3]), record(2400, [4])], epochs())
  expect z_samples(work).map(sample => sample.0) == [0, 1000, 1600, 2600]
}

test "a refusal has the time that a sample was sent for, though it was moved across an edge" {
  var work = empty_patchwork(0, 3000)
  work.patch(0, [record(200, [1], "N")], epochs())
  work.patch(1, [record(1000, [2])], epochs(1, 2, ms(0, 1100)) + epochs(1, 2, ms(1100, 9000)))
  expect work.channels[0].refusals.map(refusal => refusal.span) == [ms(700, 1100), ms(1100, 1700)]
}

// ## Samples beside the edge of an epoch

// Epochs of Z with a scale of 1 or 2, and some outages. They end near whole seconds.
fn draw_changes(edit rng: Rng) -> List<Epoch> {
  var changes = List<Epoch>(), from = 0
  for second in 1..=40 {
    if second < 40 and rng.chance(0.6) { continue }
    to = second * 1000 + rng.between(-2, 2) * 100
    if rng.chance(0.8) { changes.push(epochs(rng.between(1, 2), 1, ms(from, to))[0]) }
    from = to
  }

  changes
}

// Each value that was sent, with the scale that the epochs give for the time that it was sent for.
fn scales_as_sent(records: [Record], described: [Epoch]) -> List<(F64, F64?)> {
  records.flat_map(sent => List.filled_by(sent.values.size, i => {
    epoch = described.first_where(epoch => epoch.span.has(sent.start + i * 1_000_000))
    (sent.values[i], epoch?.instrument.scale)
  }))
}

fn z_scales(work: Patchwork) -> List<(F64, F64?)> {
  work.channels[0].track.runs(work.span).flat_map(run => {
    run.values().map(value => (value, some(run.piece.setup.instrument.scale)))
  })
}

test "a sample is kept just if the time that it was sent for is described, and with that scale" (
  seed: u64,
) {
  var rng = random.new(seed), work = empty_patchwork(0, 40_000)
  (records, described) = (draw_jittery(edit rng), draw_changes(edit rng))
  work.patch(0, records, described)
  expect z_scales(work) == scales_as_sent(records, described).filter(sample => sample.1 is not none)
}

test "a stale mirror is refused just where the time that a sample was sent for has another scale" (
  seed: u64,
  best_has_samples: Bool,
) {
  var rng = random.new(seed), work = empty_patchwork(-5000, 40_000)
  (records, described) = (draw_jittery(edit rng), draw_changes(edit rng))
  early: List<Record> = if best_has_samples { [record(-4000, [-1])] } else { [] }
  work.patch(0, early, epochs(3, 1, ms(-5000, -3000)) + described)
  work.patch(1, records, epochs(1))
  expect z_scales(work)[early.size..].map(sample => sample.0)
    == scales_as_sent(records, described).filter(sample => sample.1 != 2.0).map(sample => sample.0)
}

// ## One clock that drifts

// A record follows the one before it, except that the clock slips by under a quarter of a period.
// The third archive has every record, and the better ones have some.
type Slip = Int where -249 <= it <= 249  // in milliseconds
data Recorded { slip: Slip, size: Length, held: (Bool, Bool) }

fn Recorded.is_in(self, rank: Int) -> Bool { [@held.0, @held.1, true][rank] }

// Better archives' samples that were sent under one and a half periods apart look like a step of
// the clock, so nobody is asked for a lone sample between them. `times` has each value's sent time.
fn has_no_room_for(work: Patchwork, value: Int, rank: Int, times: [Int]) -> Bool {
  sides = z_samples(work).filter(sample => (sample.1 - value).abs() == 1 and sample.2 < rank)
  sides.size == 2 and times[value + 1] - times[value - 1] < 1500
}

// Each value is its sample's number, so `times[value]` is when it was taken.
fn expect_all_kept(recorded: [Recorded]) {
  var times = List<Int>(), records = List<Record>()
  for part in recorded {
    (first, start) = (times.size, (times.last() else 0) + 1000 + part.slip)
    records.push(record(start, List.filled_by(part.size, i => first + i)))
    for i in 0..part.size { times.push(start + i * 1000) }
  }

  end = (times.last() else 0) + 1000
  var work = empty_patchwork(0, end)
  for rank in 0..3 {
    var held = List<Record>()
    for at, part in recorded {
      if part.is_in(rank) { held.push(records[at]) }
    }

    work.patch(rank, held, epochs(span: work.span))
  }

  // A sample comes once, from the best archive that has it and wasn't refused.
  refusals = work.channels[0].refusals
  var expected = List<(Int, Int)>(), value = 0
  for part in recorded {
    for _ in 0..part.size {
      rank = [0, 1, 2].first_where(rank => {
        part.is_in(rank) and not refusals.any(refusal => {
          refusal.archive == rank and refusal.span.has(times[value] * 1000)
        })
      })

      if rank is some(best) and not has_no_room_for(work, value, best, times) {
        expected.push((value, best))
      }

      value += 1
    }
  }

  expect refusals.all(refusal => refusal.reason is :off_grid)
  expect z_samples(work).map(sample => (sample.1, sample.2)) == expected
  expect z_samples(work).all(sample => (sample.0 - times[sample.1]).abs() <= 250)
  if expected.size == times.size {
    expect z_holes(work).all(hole => hole.start == 0 or hole.end == work.span.end)
  }
}

test "a clock that wanders costs no sample and opens no hole" (recorded: List<Recorded>) {
  expect_all_kept(recorded)
}

test "a clock that wanders between records of one sample costs none" {
  slips: List<Slip> = [0, -37, -232, -232, -37, -232, -232, -89, -232, -232, -232, -232, -232]
  expect_all_kept(List.filled_by(slips.size, at => {
    Recorded { slip: slips[at], size: 1, held: (false, at == 3) }
  }))
}

test "a steady drift costs no sample, whichever two records the best archive has" {
  for slip in -240..=240 by 10 {
    for second in 0..12 {
      for first in 0..=second {
        expect_all_kept(List.filled_by(12, at => {
          Recorded { slip: Slip(slip), size: 2, held: (at == first or at == second, false) }
        }))
      }
    }
  }
}

// Each archive cuts the same 60 samples into records in its own way, and may have some twice. The
// clock slips by under a quarter of a period in the longest record.
test "however archives cut a drifting clock's samples into records, each is kept once" (seed: u64) {
  var rng = random.new(seed), work = empty_patchwork(0, 70_000)
  period = 1000 + rng.between(-40, 40)
  for rank, share in [0.4, 0.4, 1.0] {
    var records = List<Record>()
    for _ in 0..rng.between(1, 2) {
      var first = 0
      while first < 60 {
        values = List.filled_by(min(rng.between(1, 6), 60 - first), i => first + i)
        if rng.chance(share) { records.push(record(1000 + first * period, values)) }
        first += values.size
      }
    }

    work.patch(rank, records, epochs())
  }

  expected = List.filled_by(60, value => value).filter(value => {
    time = (1000 + value * period) * 1000
    is_refused = work.channels[0].refusals.any(piece => piece.archive == 2 and piece.span.has(time))
    z_values(work).has(value) or not is_refused
  })

  expect z_values(work) == expected and not z_reasons(work).has(:overlap)
  if expected.size == 60 {
    expect z_holes(work).all(hole => hole.start == 0 or hole.end == work.span.end)
  }
}

// ## A clock that steps by any amount

test "an archive's gaps and second values go by the times that it sent" (
  seed: u64,
  may_overlap: Bool,
) {
  var rng = random.new(seed), work = empty_patchwork(0, 99_000), expected: List<Int> = [0]
  stream = draw_stream(edit rng, may_overlap)
  work.patch(0, stream.records, epochs())
  for value, time in stream.times {
    if time - stream.times[expected[expected.size - 1]] > 500 { expected.push(value) }
  }

  expect z_values(work) == expected
  expect z_reasons(work).has(:overlap) == (expected.size < stream.times.size)
  expect_spaced_as(work, expected.map(value => stream.times[value]))
}

// What an archive that trims its replies would send for these spans.
fn trimmed(records: [Record], requests: [Span]) -> List<Record> {
  requests.flat_map(span => records.filter_map(whole => {
    from = max((span.start - whole.start).ceil_div(1_000_000), 0)
    to = min((span.end - whole.start).ceil_div(1_000_000), whole.values.size)
    if from >= to { return none }
    Record { ..whole, start: whole.start + from * 1_000_000, values: whole.values[from..to] }
  }))
}

// The best archive has some of the records, and the next has them all.
test "where two archives meet, gaps and second values go by the times that were sent" (
  seed: u64,
  trims: Bool,
) {
  var rng = random.new(seed), work = empty_patchwork(0, 99_000)
  stream = draw_stream(edit rng, may_overlap: false)
  work.patch(0, stream.records.filter(_ => rng.chance(0.6)), epochs())
  best = z_values(work)
  work.patch(
    1,
    if trims { trimmed(stream.records, z_holes(work)) } else { stream.records },
    epochs(),
  )

  expected = List.filled_by(stream.times.size, value => value).filter(value => {
    time = stream.times[value] * 1000
    is_refused = work.channels[0].refusals.any(refusal => refusal.span.has(time))
    best.has(value) or not (is_refused or has_no_room_for(work, value, 1, stream.times))
  })

  expect z_values(work) == expected and z_reasons(work).all(reason => reason is :off_grid)
  expect_spaced_as(work, expected.map(value => stream.times[value]))
}

// Returns 0 for a second value, 1 for the next sample and 2 for a gap.
fn periods_apart(milliseconds: Int) -> Int { min((milliseconds + 500) / 1000, 2) }

test "an archive's neighboring samples are written as far apart as they were sent, in periods" (
  seed: u64,
  may_overlap: Bool,
) {
  var rng = random.new(seed), work = empty_patchwork(0, 99_000)
  stream = draw_stream(edit rng, may_overlap)
  work.patch(0, stream.records, epochs())
  samples = z_samples(work)
  for i in 1..samples.size {
    (before, after) = (samples[i - 1], samples[i])
    expect periods_apart(after.0 - before.0)
      == periods_apart(stream.times[after.1] - stream.times[before.1])
  }
}

// Code that never moved a record would pass the tests above.
test "records that all line up share one set's times, whatever is missing" (seed: u64) {
  var rng = random.new(seed), work = empty_patchwork(0, 40_000)
  records = draw_jittery(edit rng)
  work.patch(0, [record(0, [-1])] + records.filter(_ => rng.chance(0.5)), epochs())
  work.patch(1, records.filter(_ => rng.chance(0.7)), epochs())
  expect z_samples(work).all(((time, value, _)) => time == (value + 1) * 1000)
}
