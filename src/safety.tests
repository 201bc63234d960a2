import ./grid { Grid, Positions, Rate }
import ./instruments { Epoch }
import ./miniseed { Record }
import ./patchwork { Patchwork }
import ./sample_manifests { station_one }
import ./sample_replies { empty_patchwork, epochs, record }
import ./sample_times { ms }

fn hertz(samples: Int) -> Rate { Rate.of(samples, 1) else panic("a valid rate") }

// So many old samples from a time in microseconds.
fn old_samples(archive: Str, start: Int, size: Int, rate: Int = 1, direction: Size = 0) -> Stretch {
  grid = Grid { rate: hertz(rate), origin: start }
  Stretch { direction, archive, grid, positions: Positions { first: 0, end: size } }
}

fn findings(work: Patchwork) -> Findings {
  Findings { station: station_one(), archives: ["a", "b", "c"], work, troubles: [] }
}

fn is_safe(stretch: Stretch, work: Patchwork) -> Bool {
  may_replace([stretch], work.span, findings(work))
}

// Z has samples at 2, 3 and 4 s.
fn three_samples_from(rank: Rank) -> Patchwork {
  var work = empty_patchwork(0, 10_000)
  work.patch(rank, [record(2000, [1, 2, 3])], epochs())
  work
}

test "a sample may be swapped for one from its own archive or a better one" {
  (archive, expected) = each(("a", false), ("b", true), ("c", true), ("unlisted", true))
  expect is_safe(old_samples(archive, 2_000_000, 3), three_samples_from(1)) == expected
}

test "the new sample has to be less than one of its own periods away" {
  (time, expected) =
    each((1_000_000, false), (1_000_001, true), (4_999_999, true), (5_000_000, false))
  expect is_safe(old_samples("a", time, 1, rate: each(1, 20)), three_samples_from(0)) == expected
}

test "the new sample has to be in the same direction, and in the window" {
  work = three_samples_from(0)
  expect not is_safe(old_samples("a", 2_000_000, 3, direction: 1), work)
  expect not may_replace([old_samples("a", 1_900_000, 1)], ms(0, 2000), findings(work))
}

test "a recording with no samples has nothing to lose" {
  expect may_replace([], ms(0, 1000), findings(empty_patchwork(0, 1000)))
}

test "a refusal counts for its own archive, and only if a better one's answer caused it" {
  (sent, described, reason) = each(
    (record(1000, [0, 0, 0]), epochs(scale: 2), Reason.different_instrument),
    (record(1000, [0, 0, 0, 0, 0], hertz: 2), epochs(hertz: 2), Reason.different_rate),
    (record(1400, [0, 0, 0]), epochs(), Reason.off_grid),
    (record(1000, [0, 0, 0]), epochs(hertz: 2), Reason.undescribed),
  )
  var work = empty_patchwork(0, 5000)
  work.patch(0, [record(0, [1]), record(4000, [1])], epochs())
  work.patch(1, [sent], described)
  expect work.channels[0].refusals.map(refusal => refusal.reason) == [reason]
  expect is_safe(old_samples("b", 2_000_000, 1), work) == (reason != :undescribed)
  expect not is_safe(old_samples(each("a", "c", "unlisted"), 2_000_000, 1), work)
}

// The old set starts at any third of a second, so its first time may have been rounded.
test "rounded times don't hide the loss of one sample, or make up a loss" {
  (rate, first) = (each(3, 7, 30), each(0..7))
  grid = Grid { rate: hertz(rate), origin: 0 }
  stretch = old_samples("a", grid.time_of(first), 2 * rate - first + 1, rate)
  missing = each(first..2 * rate + 2)

  var work = empty_patchwork(0, 3000)
  sent = [(0, missing), (missing + 1, 2 * rate + 2)].filter(((from, to)) => from < to)
  records = sent.map(((from, to)) => {
    Record { ..record(0, List.filled(to - from, 0), hertz: rate), start: grid.time_of(from) }
  })

  work.patch(0, records, epochs(hertz: rate))
  expect is_safe(stretch, work) == (missing > 2 * rate)
}

test "a rounded time doesn't miss a refusal that starts with that sample" {
  var work = empty_patchwork(0, 2000)
  changed = epochs(hertz: 3, span: ms(0, 1000)) + epochs(scale: 2, hertz: 3, span: ms(1000, 2000))
  work.patch(0, [record(0, [1], hertz: 3)], changed)
  work.patch(1, [record(0, [0, 0, 0, 0, 0, 0], hertz: 3)], epochs(hertz: 3))
  expect is_safe(old_samples("b", each(333_333, 666_666), 4, rate: 3), work)
}

// ## Compared with a model that tries one sample at a time

type Tenths = Int where 0 <= it <= 60
type Few = Int where 1 <= it <= 8
type Speed = Int where 1 <= it <= 2
type Place = Int where 0 <= it <= 3
data Burst { start: Tenths, size: Few, rate: Speed }
data Reply { bursts: List<Burst>, scale: Speed }

fn model_is_safe(time: Int, rank: Int, work: Patchwork, window: Span) -> Bool {
  channel = work.channels[0]
  is_matched = channel.track.pieces.any(piece => {
    period = 1_000_000 / piece.setup.grid.rate.samples
    times = List.filled_by(piece.values.size, at => piece.setup.grid.time_of(piece.first + at))
    piece.archive <= rank
      and times.any(other => window.has(other) and (other - time).abs() < period)
  })

  is_matched or channel.refusals.any(refusal => {
    refusal.archive == rank
      and refusal.reason is :different_rate | :different_instrument | :off_grid
      and refusal.span.has(time)
  })
}

test "a recording is replaced just when each sample is safe" (
  replies: [Reply; 3],
  drawn: List<(Place, Burst)>,
) {
  var work = empty_patchwork(0, 8000)
  for rank, reply in replies {
    records = reply.bursts.map(b => record(b.start * 100, List.filled(b.size, 0), hertz: b.rate))
    work.patch(rank, records, epochs(reply.scale).map(epoch => Epoch { ..epoch, hertz: none }))
  }

  window = ms(1000, 7000)
  var stretches = List<Stretch>(), are_all_safe = true
  for (rank, burst) in drawn {
    times = List
      .filled_by(burst.size, at => burst.start * 100_000 + at * 1_000_000 / burst.rate)
      .filter(time => window.has(time))
    start = times.first() else continue
    stretch = old_samples(["a", "b", "c", "unlisted"][rank], start, times.size, burst.rate)
    expected = times.all(time => model_is_safe(time, rank, work, window))
    expect may_replace([stretch], window, findings(work)) == expected

    stretches.push(stretch)
    are_all_safe = are_all_safe and expected
    expect may_replace(stretches, window, findings(work)) == are_all_safe
  }
}
