import random { Rng }
import ./channel { Reason }
import ./drawn_clocks { draw_stream }
import ./drawn_replies { TimedRecord, Timing, draw_history, draw_replies, draw_true_records }
import ./patch_model { Account, Reply, expect_as_modeled }
import ./patch_results { expect_spaced_as, z_holes, z_reasons, z_samples, z_values }
import ./sample_replies { empty_patchwork, epochs, record, with_gap }
import ./sample_times { ms }

test "only the gaps are still missing" {
  expect with_gap().missing() == [
    Request { channel: "Z", span: ms(1500, 3500) },
    Request { channel: "N", span: ms(0, 5000) },
    Request { channel: "E", span: ms(0, 5000) },
  ]
}

test "a lower archive fills the gap and changes nothing else, despite a little jitter" {
  var work = with_gap()
  work.patch(1, [record(each(-250, 0, 250), [20, 21, 22, 23, 24, 25])], epochs())
  expect z_samples(work) == [(0, 10, 0), (1000, 11, 0), (2000, 22, 1), (3000, 23, 1), (4000, 14, 0)]
  expect z_holes(work) == [] and z_reasons(work) == []
}

// ## Compared with the model

// This archive has one instrument and samples once a second, but each record may be on another
// clock.
data SteadyArchive { has_other_scale: Bool, records: List<TimedRecord> }

fn SteadyArchive.reply(self) -> Reply {
  scale = if @has_other_scale { 2 } else { 1 }
  Reply {
    records: @records.map(sent => sent.samples(0, 10)),
    accounts: [Account { direction: 0, from: -990, to: 990, scale, period: 10 }],
  }
}

test "each time has the value of the best archive that has it and belongs" (
  archives: List<SteadyArchive>,
) {
  _ = expect_as_modeled(archives.map(archive => archive.reply()))
}

// Generated replies seldom leave a gap with samples on both sides, so these always do.
test "a gap between a better archive's samples is filled or refused as the model says" (
  left: Timing,
  right: Timing,
  lower: List<SteadyArchive>,
) {
  records: List<TimedRecord> = [
    TimedRecord { first: 1, size: 2, timing: left },
    TimedRecord { first: 8, size: 2, timing: right },
  ]
  archives = [SteadyArchive { has_other_scale: false, records }] + lower
  _ = expect_as_modeled(archives.map(archive => archive.reply()))
}

// ## A station whose instrument and rate change

test "changes of instrument and rate within an archive are judged as the model says" (seed: u64) {
  _ = expect_as_modeled(draw_replies(seed))
}

test "the drawn replies reach every reason for a refusal, and changes within an archive" {
  var reasons = List<Reason>(), new_rates = 0, new_instruments = 0
  for seed in 0..300 {
    for channel in expect_as_modeled(draw_replies(u64(seed))).channels {
      reasons.append(channel.refusals.map(refusal => refusal.reason))
      pieces = channel.track.pieces
      for i in 1..pieces.size {
        if pieces[i].archive != pieces[i - 1].archive { continue }
        (before, after) = (pieces[i - 1].setup, pieces[i].setup)
        if before.grid.rate != after.grid.rate { new_rates += 1 }
        if before.instrument != after.instrument { new_instruments += 1 }
      }
    }
  }

  for reason in Reason.all { expect reasons.count(other => other == reason) >= 20 }
  expect new_rates >= 100 and new_instruments >= 100
}

// This judges the samples by the replies alone, so it holds the model's rules to account too.
test "no sample has an instrument that a better supplier of its channel denies" (seed: u64) {
  replies = draw_replies(seed)
  work = expect_as_modeled(replies)
  for direction, channel in work.channels {
    runs = channel.track.runs(work.span)
    for run in runs {
      for position in run.positions.first..run.positions.end {
        tenth = run.piece.setup.grid.time_of(position) / 100_000

        // Going down the ranks, an archive has to agree before one that supplied samples denies it.
        // A description that's over 5% from the best one's scale denies nothing.
        var best_scale: Int? = none
        for rank, reply in replies {
          told = reply.accounts.first_where(told => told.direction == direction and told.has(tenth))
            else continue
          if F64(told.scale) == run.piece.setup.instrument.scale { break }
          best = best_scale else told.scale
          best_scale = best
          if (told.scale - best).abs() * 100 > best.abs() * 5 { continue }
          expect not runs.any(other => other.piece.archive == rank)
        }
      }
    }
  }
}

test "no sample's scale is over 5% from that of the best archive to describe its time" (seed: u64) {
  replies = draw_replies(seed)
  work = expect_as_modeled(replies)
  accounts = replies.flat_map(reply => reply.accounts)
  for direction, channel in work.channels {
    for run in channel.track.runs(work.span) {
      for position in run.positions.first..run.positions.end {
        tenth = run.piece.setup.grid.time_of(position) / 100_000
        best = accounts.first_where(told => told.direction == direction and told.has(tenth))
          else panic("its own archive describes it")
        error = run.piece.setup.instrument.scale - F64(best.scale)
        expect error.abs() * 100.0 <= F64(best.scale.abs() * 5)
      }
    }
  }
}

// This doesn't rely on the model's rules, so it would show a fault that they share with the code.
test "where every archive tells the truth, no change costs a sample or hides a hole" (seed: u64) {
  var rng = random.new(seed)
  accounts = [0, 1, 2].flat_map(direction => draw_history(edit rng, Size(direction)))
  taken = accounts.flat_map(truth => draw_true_records(edit rng, truth))
  replies = List.filled_by(3, _ => Reply { records: taken.filter(_ => rng.chance(0.4)), accounts })
  work = expect_as_modeled(replies)

  expect work.channels.all(channel => channel.refusals.is_empty())
  for sent in taken {
    channel = work.channels[sent.direction]
    best = replies.find_where(reply => reply.records.has(sent))
    for i in 0..sent.size {
      time = (sent.start + i * sent.period) * 100_000
      if not work.span.has(time) { continue }
      runs = channel.track.runs(Span { start: time, end: time + 1 })
      expect runs.first().map(run => Int(run.piece.archive)) == best
      expect channel.holes(work.span).any(hole => hole.has(time)) == (best is none)
    }
  }
}

// The best archive has no samples, and the last has them all. The mirror misses changes of scale.
test "a stale mirror gives no sample a wrong scale, and costs none that a lower archive has" (
  seed: u64,
) {
  var rng = random.new(seed)
  accounts = draw_history(edit rng, 0).map(truth => Account { ..truth, period: 10 })
  taken = accounts.flat_map(truth => draw_true_records(edit rng, truth))
  stale = Account { ..accounts[0], to: accounts[accounts.size - 1].to }
  work = expect_as_modeled([
    Reply { records: [], accounts },
    Reply { records: taken.filter(_ => rng.chance(0.7)), accounts: [stale] },
    Reply { records: taken, accounts },
  ])

  for time in 0..120 by 10 {
    runs = work.channels[0].track.runs(ms(time * 100, time * 100 + 1))
    expect runs.first()?.piece.setup.instrument.scale
      == accounts.first_where(truth => truth.has(time)).map(truth => F64(truth.scale))
  }
}

// One epoch that gives no rate has all of the changes. The archive has all the records, or some.
test "an archive's own changes of rate cost no sample, and neither make nor hide a hole" (
  seed: u64,
  has_all: Bool,
) {
  var rng = random.new(seed)
  history = draw_history(edit rng, 0)
  taken = history.flat_map(truth => draw_true_records(edit rng, truth))
  records = taken.filter(_ => has_all or rng.chance(0.7))
  epoch = Account { direction: 0, from: -990, to: 990, scale: 1, period: none }
  work = expect_as_modeled([Reply { records, accounts: [epoch] }])

  expect z_reasons(work) == []

  // A rate that ended before its first sample leaves what looks just like a gap.
  unseen = history.filter(truth => not taken.any(sent => truth.has(sent.start)))
  for hole in z_holes(work) {
    expect not has_all
      or hole.start == 0
      or hole.end == work.span.end
      or unseen.any(truth => hole.overlap(ms(truth.from * 100, truth.to * 100)) is not none)
  }

  for sent in taken {
    for i in 0..sent.size {
      tenth = sent.start + i * sent.period
      if not work.span.has(tenth * 100_000) { continue }
      expect z_samples(work).any(sample => sample.0 == tenth * 100) == records.has(sent)

      // Right beside a slower sample, a faster one's absence looks like a change at another time.
      is_beside_slower = records.any(other => {
        other.period > sent.period
          and other.start - other.period < tenth < other.start + other.size * other.period
      })

      if not is_beside_slower {
        expect z_holes(work).any(hole => hole.has(tenth * 100_000)) == not records.has(sent)
      }
    }
  }
}

// ## Epochs that meet

// Z's one instrument, told as epochs that are a few seconds long.
fn draw_meeting(edit rng: Rng, hertz: F64?) -> List<Epoch> {
  var described = List<Epoch>(), from = -9000
  while from < 99_000 {
    to = from + rng.between(75, 150) * 40
    described.push(Epoch { ..epochs(1, 1, ms(from, to))[0], hertz })
    from = to
  }

  described
}

test "a second value across an epoch's edge isn't refused, though it's moved back over the edge" {
  var work = empty_patchwork(0, 4000)
  described = epochs(1, 1, ms(0, 1400)) + epochs(1, 1, ms(1400, 9000))
  work.patch(0, [record(0, [10, 11]), record(3000, [13]), record(260, [1], "N")], described)
  work.patch(1, [record(1400, [21])], described)
  expect z_values(work) == [10, 11, 13] and z_reasons(work) == []
}

// Each archive has its own clock and its own epochs. holes.tests has the window's start.
test "epochs that meet give the samples and holes that one epoch would" (
  seed: u64,
  gives_rate: Bool,
) {
  var rng = random.new(seed), whole = empty_patchwork(0, 99_000), cut = empty_patchwork(0, 99_000)
  for rank in 0..3 {
    records = draw_stream(edit rng, may_overlap: false).records.filter(_ => rng.chance(0.7))
    whole.patch(rank, records, epochs())
    cut.patch(rank, records, draw_meeting(edit rng, if gives_rate { 1.0 } else { none }))
    expect z_samples(cut) == z_samples(whole) and Set.of(z_reasons(cut)) == Set.of(z_reasons(whole))
    expect z_holes(cut).count(hole => hole.start > 0)
      == z_holes(whole).count(hole => hole.start > 0)
  }
}

// Where three records overlap, an edge can leave room for a sample that one epoch would have
// dropped. It's still no second value.
test "however records overlap where epochs meet, no sample gets two values and no hole opens" (
  seed: u64,
) {
  var rng = random.new(seed), work = empty_patchwork(0, 99_000)
  streams = List.filled_by(3, _ => draw_stream(edit rng, may_overlap: true))
  for rank, stream in streams {
    work.patch(rank, stream.records.filter(_ => rng.chance(0.7)), draw_meeting(edit rng, none))
    times = z_samples(work).map(((_, value, archive)) => streams[archive].times[value])
    expect_spaced_as(work, times)
  }
}
