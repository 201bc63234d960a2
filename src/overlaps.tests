import random { Rng }
import ./channel { Refusal }
import ./drawn_replies { draw_replies }
import ./miniseed { Record }
import ./patch_model { expect_as_modeled }
import ./patch_results { z_reasons, z_samples, z_values }
import ./sample_replies { empty_patchwork, epochs, record }
import ./sample_times { ms }

test "an archive's own overlaps and clock steps give each time one value" {
  var work = empty_patchwork(0, 6000)
  work.patch(0, [record(1000, [7, 3]), record(0, [1, 2]), record(1600, [8, 4, 5, 6, 7])], epochs())
  expect z_samples(work).map(sample => (sample.0, sample.1))
    == [(0, 1), (1000, 2), (2000, 3), (2600, 4), (3600, 5), (4600, 6), (5600, 7)]
}

// An archive sends a record once for each request that it touches.
test "a second copy of a record adds nothing to its overlap" {
  var work = empty_patchwork(0, 5000)
  stepped = record(1000, [7, 8, 9, 10])
  work.patch(0, [record(0, [1, 2]), stepped, record(1000, [0], "N"), stepped], epochs())
  expect z_values(work) == [1, 2, 8, 9, 10]
  expect work.channels[0].refusals
    == [Refusal { archive: 0, reason: :overlap, span: ms(500, 1500) }]
}

test "one value that differs lists all that its record lost, but not a better archive's time" {
  var work = empty_patchwork(0, 5000)
  work.patch(0, [record(2000, [12])], epochs())
  work.patch(1, [record(0, [20, 21, 22, 23, 24]), record(1000, [21, 22, 23, 0])], epochs())
  expect work.channels[0].refusals.map(refusal => refusal.span) == [ms(500, 1500), ms(2500, 4500)]
}

// Most of the values are 0, so many records agree where they overlap.
fn draw_overlapping(edit rng: Rng) -> List<Record> {
  List.filled_by(rng.below(7), _ => {
    values = List.filled_by(rng.between(1, 8), _ => if rng.chance(0.15) { 1 } else { 0 })
    record(rng.between(-2, 19) * 1000, values)
  })
}

test "a record's losses to its own archive are all listed if a value differs, and else none are" (
  seed: u64,
) {
  var rng = random.new(seed), work = empty_patchwork(0, 20_000)
  var kept = Map<Int, (Int, F64)>(), expected = Set<(Int, Int)>()  // by second, with a rank
  change = rng.between(0, 20_000)
  for rank in 0..3 {
    records = draw_overlapping(edit rng)
    work.patch(rank, records, epochs(1, 1, ms(-9000, change)) + epochs(2, 1, ms(change, 99_000)))
    in_order = records.sorted_by(sent => sent.start)
    for at, sent in in_order {
      if in_order[..at].has(sent) { continue }
      var lost = List<(Int, Int)>(), differs = false
      for i, value in sent.values {
        second = sent.start / 1_000_000 + i
        if not (0 <= second < 20) { continue }
        if not kept.has(second) {
          kept[second] = (rank, value)
        } else if kept[second].0 == rank {
          lost.push((rank, second))
          differs = differs or kept[second].1 != value
        }
      }

      if differs { expected.extend(lost) }
    }
  }

  expect z_samples(work).size == kept.size and z_reasons(work).all(reason => reason is :overlap)
  expect z_samples(work).all(((time, value, rank)) => kept[time / 1000] == (rank, F64(value)))
  for rank in 0..3 {
    for second in 0..20 {
      is_listed = work.channels[0].refusals.any(
        refusal => refusal.archive == rank and refusal.span.has(second * 1_000_000)
      )
      expect is_listed == expected.has((rank, second))
    }
  }
}

test "a second value is listed as one, though a move would have had it refused" {
  var work = empty_patchwork(0, 3000)
  best = [record(0, [1]), record(1200, [1], "N")]
  work.patch(0, best, epochs(1, 1, ms(0, 1100)) + epochs(2, 1, ms(1100, 9000)))
  work.patch(1, [record(700, [2]), record(1000, [3])], epochs())
  expect z_values(work) == [1, 2] and z_reasons(work) == [:overlap]
}

// No two of the drawn records share a value.
test "if a sample's archive also sent another value for it, a refusal says so" (seed: u64) {
  replies = draw_replies(seed)
  work = expect_as_modeled(replies)
  for direction, channel in work.channels {
    for run in channel.track.runs(work.span) {
      rank = run.piece.archive
      for position in run.positions.first..run.positions.end {
        time = run.piece.setup.grid.time_of(position)
        sent_for_it = replies[rank].records.count(sent => {
          sent.direction == direction
            and List.filled_by(sent.size, i => sent.start + i * sent.period).has(time / 100_000)
        })

        if sent_for_it < 2 { continue }
        expect channel.refusals.any(refusal => refusal.archive == rank and refusal.span.has(time))
      }
    }
  }
}

test "a second value for a better archive's sample isn't an overlap, wherever it's moved to" {
  var work = empty_patchwork(0, 3000)
  described = epochs(1, 1, ms(0, 2240)) + epochs(1, 1, ms(2240, 9000))
  work.patch(0, [record(0, [10]), record(2320, [12])], described)
  work.patch(1, [record(1560, [21]), record(2120, [22])], described)
  expect z_values(work) == [10, 21, 12] and z_reasons(work) == []
}
