import random { Rng }
import ./channel { Reason, Refusal }
import ./grid { Rate }
import ./instruments { Instrument }
import ./patch_model { Account, Reply, Samples, expect_as_modeled }
import ./sample_replies { empty_patchwork, epochs, record }
import ./sample_times { ms }

// Each of Z's samples, as its time in milliseconds, its value and its archive.
fn Patchwork.samples(self) -> List<(Int, Int, Int)> {
  @channels[0].track.runs(@span).flat_map(run => List.filled_by(run.values().size, i => {
    time = run.piece.setup.grid.time_of(run.positions.first + i)
    (time / 1000, run.values()[i].to_int() else panic("a whole number"), Int(run.piece.archive))
  }))
}

fn Patchwork.values(self) -> List<Int> { @samples().map(sample => sample.1) }
fn Patchwork.holes(self) -> List<Span> { @channels[0].holes(@span) }
fn Patchwork.reasons(self) -> List<Reason> { @channels[0].refusals.map(refusal => refusal.reason) }

// The best archive has seconds 0, 1 and 4 of five.
fn with_gap() -> Patchwork {
  var work = empty_patchwork(0, 5000)
  work.patch(0, [record(4000, [14]), record(-1000, [9, 10, 11])], epochs())
  work
}

test "only the gaps are still missing" {
  expect with_gap().missing() == [
    Request { channel: "Z", span: ms(1500, 3500) },
    Request { channel: "N", span: ms(0, 5000) },
    Request { channel: "E", span: ms(0, 5000) },
  ]
}

test "a lower archive fills the gap and changes nothing else, despite a little jitter" {
  var work = with_gap()
  work.patch(1, [record(each(-250, 0, 250), [20, 21, 22, 23, 24, 25])], epochs())
  expect work.samples() == [(0, 10, 0), (1000, 11, 0), (2000, 22, 1), (3000, 23, 1), (4000, 14, 0)]
  expect work.holes() == [] and work.reasons() == []
}

test "a piece that doesn't belong is refused, and the gap is left for the next archive" {
  (offered, described, reason) = each(
    (record(2000, [1, 1, 1, 1], hertz: 2), epochs(hertz: 2), Reason.different_rate),
    (record(2000, [1, 1]), epochs(scale: 2), Reason.different_instrument),
    (record(2251, [1, 1]), epochs(), Reason.off_grid),
    (record(2000, [1, 1]), epochs(hertz: 2), Reason.undescribed),
    (record(2000, [1, 1]), epochs(span: ms(9000, 10_000)), Reason.undescribed),
  )
  var work = with_gap()
  work.patch(1, [offered], described)
  expect work.reasons() == [reason] and work.holes() == [ms(1500, 3500)]

  work.patch(2, [record(2000, [32, 33])], epochs())
  expect work.values() == [10, 11, 32, 33, 14]
}

test "every one of an instrument's settings has to match" {
  epoch = epochs()[0]
  same = epoch.instrument
  instrument = each(
    Instrument { ..same, sensor: "T240" },
    Instrument { ..same, scale_frequency: 2.0 },
    Instrument { ..same, units: "m/s**2" },
    Instrument { ..same, azimuth: 90.0 },
    Instrument { ..same, dip: none },
    Instrument { ..same, depth: 100.0 },
  )
  var work = with_gap()
  work.patch(1, [record(2000, [1, 1])], [Epoch { ..epoch, instrument }])
  expect work.reasons() == [:different_instrument]
}

test "an epoch describes a rate that it gives to within a thousandth" {
  (hertz, is_described) =
    each((0.016666667, true), (0.01667, true), (0.0167, false), (0.0166, false))
  rate = Rate.of(1, 60) else panic("a valid rate")
  var work = empty_patchwork(0, 5000)
  work.patch(0, [Record { ..record(0, [1]), rate }], [Epoch { ..epochs()[0], hertz }])
  expect work.values() == if is_described { [1] } else { [] }
  expect work.reasons() == if is_described { [] } else { [:undescribed] }
}

test "a change of instrument in the middle of a record leaves nothing to ask for" {
  var work = empty_patchwork(0, 4000)
  change = each(1200, 1500, 1800, 2000)
  described = epochs(1, 1, ms(0, change)) + epochs(2, 1, ms(change, 9000))
  work.patch(0, [record(0, [1, 2, 3, 4])], described)
  expect work.values() == [1, 2, 3, 4] and work.holes() == []
  expect work.channels[0].track.runs(work.span).map(run => run.piece.setup.instrument.scale)
    == [1.0, 2.0]
}

test "a change of instrument between jittery records that line up leaves nothing to ask for" {
  var work = empty_patchwork(0, 3000)
  described = epochs(1, 1, ms(0, 1900)) + epochs(2, 1, ms(1900, 9000))
  work.patch(0, [record(0, [1]), record(800, [2]), record(2000, [3])], described)
  expect work.samples() == [(0, 1, 0), (1000, 2, 0), (2000, 3, 0)] and work.holes() == []
}

test "a change to a slower rate leaves nothing to ask for" {
  var work = empty_patchwork(0, 2000)
  described = epochs(1, 10, ms(0, 200)) + epochs(1, 1, ms(200, 9000))
  work.patch(0, [record(0, [1, 2], hertz: 10), record(1000, [3])], described)
  expect work.values() == [1, 2, 3] and work.holes() == []
}

test "a window that ends between a change and the next sample lists that time as a hole" {
  var work = empty_patchwork(0, 3000)
  described = epochs(1, 1, ms(0, 800)) + epochs(2, 1, ms(800, 9000))
  work.patch(0, [record(0, [1]), record(1600, [2, 3])], described)
  expect work.holes() == [] and work.channels[0].holes(ms(0, 1000)) == [ms(500, 1000)]
}

test "a record that starts at the span's end isn't used, though it would line up inside" {
  var work = empty_patchwork(0, 2000)
  work.patch(0, [record(800, [1]), record(2000, [2])], epochs())
  expect work.values() == [1] and work.holes() == [ms(1300, 2000)]
}

test "epochs that don't quite meet leave a hole, though no sample is missing" {
  var work = empty_patchwork(0, 3000)
  work.patch(0, [record(0, [1, 2, 3])], epochs(1, 1, ms(0, 1199)) + epochs(1, 1, ms(1200, 9000)))
  expect work.values() == [1, 2, 3] and work.holes() == [ms(1199, 1200)]
}

fn without_rate(span: Span = ms(-99_000, 99_000)) -> List<Epoch> {
  [Epoch { ..epochs(span: span)[0], hertz: none }]
}

test "in an epoch that gives no rate, the first archive's samples settle the rates" {
  var work = empty_patchwork(0, 9000)
  work.patch(0, [record(0, [1]), record(1000, [2, 3], hertz: 2)], without_rate())
  work.patch(1, [record(3000, [4]), record(5000, [5], hertz: 2)], without_rate())
  work.patch(2, [record(7000, [6], hertz: 4)], without_rate())
  expect work.values() == [1, 2, 3, 4, 5] and work.reasons() == [:different_rate]
}

test "an archive can't change to a rate that its epoch doesn't describe" {
  var work = empty_patchwork(0, 3000)
  work.patch(0, [record(0, [1]), record(1000, [2, 3], hertz: 2)], epochs())
  expect work.values() == [1] and work.reasons() == [:undescribed]
}

test "a rate from one epoch isn't allowed in another" {
  var work = empty_patchwork(0, 9000)
  described = without_rate(ms(0, 4000)) + without_rate(ms(4000, 9000))
  work.patch(0, [record(0, [1]), record(5000, [2], hertz: 2)], described)
  work.patch(1, [record(2000, [3], hertz: 2)], without_rate())
  expect work.values() == [1, 2] and work.reasons() == [:different_rate]
}

test "an archive's own change of rate is a hole only if a sample is missing at both rates" {
  (before, after, start, holes) =
    each((2, 10, 1000, 0), (2, 10, 1100, 1), (10, 2, 600, 0), (10, 2, 700, 1))
  var work = empty_patchwork(0, start + 1)
  work.patch(
    0,
    [record(0, [1, 2], hertz: before), record(start, [3], hertz: after)],
    without_rate(),
  )
  expect work.values() == [1, 2, 3] and work.holes().size == holes
}

test "a record that follows a refused one in the same gap may take its times" {
  var work = empty_patchwork(0, 3000)
  work.patch(0, [record(100, [1]), record(1000, [2])], epochs(1, 1, ms(700, 9000)))
  expect work.samples() == [(1100, 2, 0)] and work.reasons() == [:undescribed]
}

test "a lower archive may have another instrument only after the better one's epoch" {
  var work = empty_patchwork(0, 4000)
  work.patch(0, [record(0, [10])], epochs(1, 1, ms(0, 2000)))
  work.patch(1, [record(0, [20, 21, 22, 23])], epochs(2))
  expect work.values() == [10, 22, 23] and work.reasons() == [:different_instrument]

  // This matches the piece after the gap, but the best archive says otherwise.
  work.patch(2, [record(1000, [31])], epochs(2))
  expect work.holes() == [ms(500, 2000)]
}

test "in an epoch that a better archive only describes, the first fitting samples settle the rate" {
  var work = empty_patchwork(0, 5000)
  work.patch(0, [record(0, [10])], epochs(1, 1, ms(0, 1000)) + epochs(2, 1, ms(1000, 9000)))
  work.patch(1, [record(1000, [21, 21], hertz: 2)], epochs(1, 2))
  work.patch(2, [record(1000, [31])], epochs(2))
  work.patch(3, [record(4000, [44, 44], hertz: 2)], epochs(2, 2))
  expect work.values() == [10, 31] and work.reasons().last() == :different_rate
  expect work.channels[0].refusals.any(refusal => refusal.reason is :different_instrument)
}

test "of an archive that supplies none of a channel's samples, only the scale counts" {
  (best, scale, is_kept) = each(
    (100, 95, true),
    (100, 105, true),
    (100, 94, false),
    (100, 106, false),
    (95, 100, false),
    (-100, -105, true),
    (-100, 100, false),
  )
  var work = empty_patchwork(0, 2000)
  work.patch(0, [record(50_000, [1]), record(0, [1], "N")], epochs(best, hertz: 1))
  work.patch(1, [record(0, [20, 21], hertz: 2)], epochs(scale, hertz: 2))
  expect work.values() == if is_kept { [20, 21] } else { [] }
  expect work.reasons() == if is_kept { [] } else { [:different_instrument] }
}

test "only the best description's scale counts, and a supplier's is still matched exactly" {
  var work = empty_patchwork(0, 3000)
  work.patch(0, [], epochs(100))
  work.patch(1, [], epochs(200))
  work.patch(2, [record(0, [20])], epochs(104))
  work.patch(3, [record(1000, [31])], epochs(100))
  work.patch(4, [record(2000, [42])], epochs(104))
  expect work.values() == [20, 42] and work.reasons() == [:different_instrument]
}

test "a supplier's description settles nothing where its scale is disputed" {
  var work = empty_patchwork(0, 4000)
  work.patch(0, [], epochs(100, 1, ms(0, 2000)) + epochs(200, 1, ms(2000, 9000)))
  work.patch(1, [record(0, [20, 21])], epochs(100))
  work.patch(2, [record(2000, [32, 33], hertz: 2)], epochs(201, 2))
  expect work.values() == [20, 21, 32, 33] and work.reasons() == []
}

test "of an archive whose samples are all off the grid, only the scale counts" {
  var work = empty_patchwork(0, 5000)
  around = epochs(100, 1, ms(0, 1500)) + epochs(100, 1, ms(3500, 9000))
  work.patch(0, [record(0, [10, 11]), record(4000, [14])], around)
  work.patch(1, [record(2400, [22])], epochs(100))
  work.patch(2, [record(2000, [32, 33])], epochs(101))
  expect work.values() == [10, 11, 32, 33, 14] and work.reasons() == [:off_grid]
}

test "an archive's own overlaps and clock steps give each time one value" {
  var work = empty_patchwork(0, 6000)
  work.patch(0, [record(1000, [7, 3]), record(0, [1, 2]), record(1600, [8, 4, 5, 6, 7])], epochs())
  expect work.samples().map(sample => (sample.0, sample.1))
    == [(0, 1), (1000, 2), (2000, 3), (2600, 4), (3600, 5), (4600, 6), (5600, 7)]
}

test "one sample in the gap that lines up saves the archive's others, before or after it" {
  var work = with_gap()
  (first, second) = each((2000, 3400), (1600, 3000))
  work.patch(1, [record(first, [22]), record(second, [23])], epochs())
  expect work.samples()[2..4] == [(first, 22, 1), (second, 23, 1)] and work.reasons() == []
}

test "a sample outside the gap, in another channel or at another rate saves none" {
  other =
    each(record(1000, [1]), record(4000, [1]), record(3000, [1], "N"), record(3000, [1], hertz: 2))
  var work = with_gap()
  work.patch(1, [record(2400, [22]), other], epochs())
  expect work.values() == [10, 11, 14] and work.reasons().has(:off_grid)
}

test "nothing is off the grid unless both sides have its instrument" {
  var work = empty_patchwork(0, 5000)
  change = each(1500, 3500)
  described = epochs(1, 1, ms(0, change)) + epochs(2, 1, ms(change, 9000))
  work.patch(0, [record(0, [10, 11]), record(4000, [14])], described)
  work.patch(1, [record(2400, [22, 23])], described)
  expect work.values() == [10, 11, 22, 23, 14] and work.reasons() == []
}

test "samples that are kept don't get the times of ones that were refused" {
  var work = empty_patchwork(0, 5000)
  work.patch(0, [record(0, [10]), record(2000, [12])], epochs())
  work.patch(1, [record(1300, [21]), record(3450, [23])], epochs())
  expect work.samples() == [(0, 10, 0), (2000, 12, 0), (3450, 23, 1)]
}

test "a record that lost all its samples to another isn't a side of a gap" {
  var work = empty_patchwork(0, 5000)
  work.patch(0, [record(0, [10]), record(400, [0]), record(3400, [13])], epochs())
  work.patch(1, [record(1000, [21, 22])], epochs())
  expect work.values() == [10, 21, 22, 13] and work.reasons() == [:overlap]
}

test "a record that lines up is spliced, though it ends a period from the span's end" {
  var work = empty_patchwork(0, 3000)
  work.patch(0, [record(100, [10]), record(2700, [12])], epochs())
  work.patch(1, [record(1000, [21, 22])], epochs())
  expect work.samples() == [(100, 10, 0), (1100, 21, 1), (2100, 22, 1), (2700, 12, 0)]
}

// The mirror's record starts with a sample that the best archive has, and almost lines up with the
// samples after the gap.
test "a drifting sample is kept once where two archives' records overlap" {
  way = each(-1, 1)
  var work = empty_patchwork(0, 6000)
  best = [record(0, [0]), record(1000 + way * 200, [1, 2]), record(5000 + way * 550, [5])]
  work.patch(0, best, epochs())
  work.patch(1, [record(2000 + way * 320, [2, 3, 4])], epochs())
  expect work.values() == [0, 1, 2, 3, 4, 5]
}

// The best archive's sample moves from 2.2 s to 2 s, so a gap would show before one at 3.6 s.
test "a record joins a set if that shows a seam as it was sent" {
  var work = empty_patchwork(0, 9000)
  work.patch(0, [record(0, [10]), record(2200, [12]), record(400, [1], "N")], epochs())
  work.patch(1, [record(3600, [23])], epochs())
  expect work.samples() == [(0, 10, 0), (2000, 12, 0), (3400, 23, 1)]
}

test "a record joins a set, whatever follows the record after it" {
  var work = empty_patchwork(0, 4000)
  work.patch(0, [record(0, [1]), record(800, [2]), record(1600, [3]), record(2400, [4])], epochs())
  expect work.samples().map(sample => sample.0) == [0, 1000, 1600, 2600]
}

// ## Compared with the model

type Second = Int where -2 <= it <= 14
type Length = Int where 1 <= it <= 6

// In tenths of a period. Only the first two line up with each other.
table Timing | phase: Int {
  usual      | 0
  jittery    | 1
  late       | 4
  later      | 7
}

data TimedRecord { first: Second, size: Length, timing: Timing }

fn TimedRecord.samples(self, direction: Size, period: Int) -> Samples {
  start = (@first * 10).floor_div(period) * period + @timing.phase * period / 10
  Samples { direction, start, period, size: @size }
}

// This archive has one instrument and samples once a second, but each record may be on another
// clock.
data SteadyArchive { has_other_scale: Bool, records: List<TimedRecord> }

fn SteadyArchive.reply(self) -> Reply {
  scale = if @has_other_scale { 2 } else { 1 }
  Reply {
    records: @records.map(sent => sent.samples(0, 10)),
    accounts: [Account { direction: 0, from: -990, to: 990, scale, period: 10 }],
  }
}

test "each time has the value of the best archive that has it and belongs" (
  archives: List<SteadyArchive>,
) {
  _ = expect_as_modeled(archives.map(archive => archive.reply()))
}

// Generated replies seldom leave a gap with samples on both sides, so these always do.
test "a gap between a better archive's samples is filled or refused as the model says" (
  left: Timing,
  right: Timing,
  lower: List<SteadyArchive>,
) {
  records: List<TimedRecord> = [
    TimedRecord { first: 1, size: 2, timing: left },
    TimedRecord { first: 8, size: 2, timing: right },
  ]
  archives = [SteadyArchive { has_other_scale: false, records }] + lower
  _ = expect_as_modeled(archives.map(archive => archive.reply()))
}

// ## A station whose instrument and rate change

// Replies that are drawn freely nearly always contradict each other. So these start from one true
// history for each direction, which has a change about every four seconds.
fn draw_history(edit rng: Rng, direction: Size) -> List<Account> {
  var history = List<Account>(), from = -40
  while from < 160 {
    to = from + rng.between(1, 80)
    (scale, period) = (direction * 10 + rng.between(1, 2), if rng.chance(0.3) { 20 } else { 10 })
    history.push(Account { direction, from, to, scale, period })
    from = to
  }

  history
}

// Mostly the truth, but an epoch may be left out, cut short, or given another scale or no rate.
fn draw_account(edit rng: Rng, truth: Account) -> Account? {
  match rng.below(12) {
    0 => none
    1 => Account { ..truth, to: rng.between(truth.from + 1, truth.to) }
    2 => Account { ..truth, scale: 3 }
    3 | 4 => Account { ..truth, period: none }
    5 => {
      scale = truth.scale + rng.between(-2, 2)  // Some are within 5%.
      if scale == 0 { none } else { Account { ..truth, scale } }
    }
    else => truth
  }
}

// Mostly at the true rate and on the archive's own clock. A record may run on past a change.
fn draw_record(edit rng: Rng, history: [Account], clock: Timing) -> Samples {
  timing = if rng.chance(0.8) { clock } else { Timing.all[rng.below(4)] }
  sent = TimedRecord { first: Second(rng.between(-2, 14)), size: Length(rng.between(1, 3)), timing }
  truth = history.first_where(account => sent.first * 10 < account.to) else panic("a long history")
  period = truth.period else panic("the truth has a rate")
  sent.samples(truth.direction, if rng.chance(0.1) { 30 - period } else { period })
}

fn draw_replies(seed: u64) -> List<Reply> {
  var rng = random.new(seed), replies = List<Reply>()
  histories = List.filled_by(3, direction => draw_history(edit rng, direction))
  for _ in 0..rng.between(1, 4) {
    var reply = Reply { records: [], accounts: [] }
    clock = Timing.all[rng.below(4)]
    for history in histories {
      if rng.chance(0.1) {
        reply.accounts.append(draw_history(edit rng, history[0].direction))
      } else {
        reply.accounts.append(history.filter_map(truth => draw_account(edit rng, truth)))
      }

      if rng.chance(0.15) { continue }
      for _ in 0..rng.below(9) { reply.records.push(draw_record(edit rng, history, clock)) }
    }

    rng.shuffle(edit reply.records)
    replies.push(reply)
  }

  replies
}

test "changes of instrument and rate within an archive are judged as the model says" (seed: u64) {
  _ = expect_as_modeled(draw_replies(seed))
}

test "the drawn replies reach every reason for a refusal, and changes within an archive" {
  var reasons = List<Reason>(), new_rates = 0, new_instruments = 0
  for seed in 0..300 {
    for channel in expect_as_modeled(draw_replies(u64(seed))).channels {
      reasons.append(channel.refusals.map(refusal => refusal.reason))
      pieces = channel.track.pieces
      for i in 1..pieces.size {
        if pieces[i].archive != pieces[i - 1].archive { continue }
        (before, after) = (pieces[i - 1].setup, pieces[i].setup)
        if before.grid.rate != after.grid.rate { new_rates += 1 }
        if before.instrument != after.instrument { new_instruments += 1 }
      }
    }
  }

  for reason in Reason.all { expect reasons.count(other => other == reason) >= 20 }
  expect new_rates >= 100 and new_instruments >= 100
}

// This judges the samples by the replies alone, so it holds the model's rules to account too.
test "no sample has an instrument that a better supplier of its channel denies" (seed: u64) {
  replies = draw_replies(seed)
  work = expect_as_modeled(replies)
  for direction, channel in work.channels {
    runs = channel.track.runs(work.span)
    for run in runs {
      for position in run.positions.first..run.positions.end {
        tenth = run.piece.setup.grid.time_of(position) / 100_000

        // Going down the ranks, an archive has to agree before one that supplied samples denies it.
        // A description that's over 5% from the best one's scale denies nothing.
        var best_scale: Int? = none
        for rank, reply in replies {
          told = reply.accounts.first_where(told => told.direction == direction and told.has(tenth))
            else continue
          if F64(told.scale) == run.piece.setup.instrument.scale { break }
          best = best_scale else told.scale
          best_scale = best
          if (told.scale - best).abs() * 100 > best.abs() * 5 { continue }
          expect not runs.any(other => other.piece.archive == rank)
        }
      }
    }
  }
}

test "no sample's scale is over 5% from that of the best archive to describe its time" (seed: u64) {
  replies = draw_replies(seed)
  work = expect_as_modeled(replies)
  accounts = replies.flat_map(reply => reply.accounts)
  for direction, channel in work.channels {
    for run in channel.track.runs(work.span) {
      for position in run.positions.first..run.positions.end {
        tenth = run.piece.setup.grid.time_of(position) / 100_000
        best = accounts.first_where(told => told.direction == direction and told.has(tenth))
          else panic("its own archive describes it")
        error = run.piece.setup.instrument.scale - F64(best.scale)
        expect error.abs() * 100.0 <= F64(best.scale.abs() * 5)
      }
    }
  }
}

// Cuts each epoch's samples into records, all on one clock.
fn draw_true_records(edit rng: Rng, truth: Account) -> List<Samples> {
  period = truth.period else panic("the truth has a rate")
  var records = List<Samples>(), start = truth.from.ceil_div(period) * period
  while start < truth.to {
    size = min(rng.between(1, 3), (truth.to - start).ceil_div(period))
    records.push(Samples { direction: truth.direction, start, period, size })
    start += size * period
  }

  records
}

// This doesn't rely on the model's rules, so it would show a fault that they share with the code.
test "where every archive tells the truth, no change costs a sample or hides a hole" (seed: u64) {
  var rng = random.new(seed)
  accounts = [0, 1, 2].flat_map(direction => draw_history(edit rng, Size(direction)))
  taken = accounts.flat_map(truth => draw_true_records(edit rng, truth))
  replies = List.filled_by(3, _ => Reply { records: taken.filter(_ => rng.chance(0.4)), accounts })
  work = expect_as_modeled(replies)

  expect work.channels.all(channel => channel.refusals.is_empty())
  for sent in taken {
    channel = work.channels[sent.direction]
    best = replies.find_where(reply => reply.records.has(sent))
    for i in 0..sent.size {
      time = (sent.start + i * sent.period) * 100_000
      if not work.span.has(time) { continue }
      runs = channel.track.runs(Span { start: time, end: time + 1 })
      expect runs.first().map(run => Int(run.piece.archive)) == best
      expect channel.holes(work.span).any(hole => hole.has(time)) == (best is none)
    }
  }
}

// The best archive has no samples, and the last has them all. The mirror misses changes of scale.
test "a stale mirror gives no sample a wrong scale, and costs none that a lower archive has" (
  seed: u64,
) {
  var rng = random.new(seed)
  accounts = draw_history(edit rng, 0).map(truth => Account { ..truth, period: 10 })
  taken = accounts.flat_map(truth => draw_true_records(edit rng, truth))
  stale = Account { ..accounts[0], to: accounts[accounts.size - 1].to }
  work = expect_as_modeled([
    Reply { records: [], accounts },
    Reply { records: taken.filter(_ => rng.chance(0.7)), accounts: [stale] },
    Reply { records: taken, accounts },
  ])

  for time in 0..120 by 10 {
    runs = work.channels[0].track.runs(ms(time * 100, time * 100 + 1))
    expect runs.first()?.piece.setup.instrument.scale
      == accounts.first_where(truth => truth.has(time)).map(truth => F64(truth.scale))
  }
}

// One epoch that gives no rate has all of the changes. The archive has all the records, or some.
test "an archive's own changes of rate cost no sample, and neither make nor hide a hole" (
  seed: u64,
  has_all: Bool,
) {
  var rng = random.new(seed)
  history = draw_history(edit rng, 0)
  taken = history.flat_map(truth => draw_true_records(edit rng, truth))
  records = taken.filter(_ => has_all or rng.chance(0.7))
  epoch = Account { direction: 0, from: -990, to: 990, scale: 1, period: none }
  work = expect_as_modeled([Reply { records, accounts: [epoch] }])

  expect work.reasons() == []

  // A rate that ended before its first sample leaves what looks just like a gap.
  unseen = history.filter(truth => not taken.any(sent => truth.has(sent.start)))
  for hole in work.holes() {
    expect not has_all
      or hole.start == 0
      or hole.end == work.span.end
      or unseen.any(truth => hole.overlap(ms(truth.from * 100, truth.to * 100)) is not none)
  }

  for sent in taken {
    for i in 0..sent.size {
      tenth = sent.start + i * sent.period
      if not work.span.has(tenth * 100_000) { continue }
      expect work.samples().any(sample => sample.0 == tenth * 100) == records.has(sent)

      // Right beside a slower sample, a faster one's absence looks like a change at another time.
      is_beside_slower = records.any(other => {
        other.period > sent.period
          and other.start - other.period < tenth < other.start + other.size * other.period
      })

      if not is_beside_slower {
        expect work.holes().any(hole => hole.has(tenth * 100_000)) == not records.has(sent)
      }
    }
  }
}

// ## Records that overlap

// An archive sends a record once for each request that it touches.
test "a second copy of a record adds nothing to its overlap" {
  var work = empty_patchwork(0, 5000)
  stepped = record(1000, [7, 8, 9, 10])
  work.patch(0, [record(0, [1, 2]), stepped, record(1000, [0], "N"), stepped], epochs())
  expect work.values() == [1, 2, 8, 9, 10]
  expect work.channels[0].refusals
    == [Refusal { archive: 0, reason: :overlap, span: ms(500, 1500) }]
}

test "one value that differs lists all that its record lost, but not a better archive's time" {
  var work = empty_patchwork(0, 5000)
  work.patch(0, [record(2000, [12])], epochs())
  work.patch(1, [record(0, [20, 21, 22, 23, 24]), record(1000, [21, 22, 23, 0])], epochs())
  expect work.channels[0].refusals.map(refusal => refusal.span) == [ms(500, 1500), ms(2500, 4500)]
}

// Most of the values are 0, so many records agree where they overlap.
fn draw_overlapping(edit rng: Rng) -> List<Record> {
  List.filled_by(rng.below(7), _ => {
    values = List.filled_by(rng.between(1, 8), _ => if rng.chance(0.15) { 1 } else { 0 })
    record(rng.between(-2, 19) * 1000, values)
  })
}

test "a record's losses to its own archive are all listed if a value differs, and else none are" (
  seed: u64,
) {
  var rng = random.new(seed), work = empty_patchwork(0, 20_000)
  var kept = Map<Int, (Int, F64)>(), expected = Set<(Int, Int)>()  // by second, with a rank
  change = rng.between(0, 20_000)
  for rank in 0..3 {
    records = draw_overlapping(edit rng)
    work.patch(rank, records, epochs(1, 1, ms(-9000, change)) + epochs(2, 1, ms(change, 99_000)))
    in_order = records.sorted_by(sent => sent.start)
    for at, sent in in_order {
      if in_order[..at].has(sent) { continue }
      var lost = List<(Int, Int)>(), differs = false
      for i, value in sent.values {
        second = sent.start / 1_000_000 + i
        if not (0 <= second < 20) { continue }
        if not kept.has(second) {
          kept[second] = (rank, value)
        } else if kept[second].0 == rank {
          lost.push((rank, second))
          differs = differs or kept[second].1 != value
        }
      }

      if differs { expected.extend(lost) }
    }
  }

  expect work.samples().size == kept.size and work.reasons().all(reason => reason is :overlap)
  expect work.samples().all(((time, value, rank)) => kept[time / 1000] == (rank, F64(value)))
  for rank in 0..3 {
    for second in 0..20 {
      is_listed = work.channels[0].refusals.any(
        refusal => refusal.archive == rank and refusal.span.has(second * 1_000_000)
      )
      expect is_listed == expected.has((rank, second))
    }
  }
}

test "a second value is listed as one, though a move would have had it refused" {
  var work = empty_patchwork(0, 3000)
  best = [record(0, [1]), record(1200, [1], "N")]
  work.patch(0, best, epochs(1, 1, ms(0, 1100)) + epochs(2, 1, ms(1100, 9000)))
  work.patch(1, [record(700, [2]), record(1000, [3])], epochs())
  expect work.values() == [1, 2] and work.reasons() == [:overlap]
}

test "a refusal has the time that a sample was sent for, though it was moved across an edge" {
  var work = empty_patchwork(0, 3000)
  work.patch(0, [record(200, [1], "N")], epochs())
  work.patch(1, [record(1000, [2])], epochs(1, 2, ms(0, 1100)) + epochs(1, 2, ms(1100, 9000)))
  expect work.channels[0].refusals.map(refusal => refusal.span) == [ms(700, 1100), ms(1100, 1700)]
}

// No two of the drawn records share a value.
test "if a sample's archive also sent another value for it, a refusal says so" (seed: u64) {
  replies = draw_replies(seed)
  work = expect_as_modeled(replies)
  for direction, channel in work.channels {
    for run in channel.track.runs(work.span) {
      rank = run.piece.archive
      for position in run.positions.first..run.positions.end {
        time = run.piece.setup.grid.time_of(position)
        sent_for_it = replies[rank].records.count(sent => {
          sent.direction == direction
            and List.filled_by(sent.size, i => sent.start + i * sent.period).has(time / 100_000)
        })

        if sent_for_it < 2 { continue }
        expect channel.refusals.any(refusal => refusal.archive == rank and refusal.span.has(time))
      }
    }
  }
}

// ## Samples beside the edge of an epoch

// Records that follow each other for about 30 s, each up to a fifth of a second from whole seconds.
// Each value is its sample's number.
fn draw_jittery(edit rng: Rng) -> List<Record> {
  var records = List<Record>(), first = 0
  while first < 30 {
    values = List.filled_by(rng.between(1, 4), i => first + i)
    records.push(record(1000 + first * 1000 + rng.between(-2, 2) * 100, values))
    first += values.size
  }

  records
}

// Epochs of Z with a scale of 1 or 2, and some outages. They end near whole seconds.
fn draw_changes(edit rng: Rng) -> List<Epoch> {
  var changes = List<Epoch>(), from = 0
  for second in 1..=40 {
    if second < 40 and rng.chance(0.6) { continue }
    to = second * 1000 + rng.between(-2, 2) * 100
    if rng.chance(0.8) { changes.push(epochs(rng.between(1, 2), 1, ms(from, to))[0]) }
    from = to
  }

  changes
}

// Each value that was sent, with the scale that the epochs give for the time that it was sent for.
fn scales_as_sent(records: [Record], described: [Epoch]) -> List<(F64, F64?)> {
  records.flat_map(sent => List.filled_by(sent.values.size, i => {
    epoch = described.first_where(epoch => epoch.span.has(sent.start + i * 1_000_000))
    (sent.values[i], epoch?.instrument.scale)
  }))
}

fn Patchwork.scales(self) -> List<(F64, F64?)> {
  @channels[0].track.runs(@span).flat_map(run => {
    run.values().map(value => (value, some(run.piece.setup.instrument.scale)))
  })
}

test "a sample is kept just if the time that it was sent for is described, and with that scale" (
  seed: u64,
) {
  var rng = random.new(seed), work = empty_patchwork(0, 40_000)
  (records, described) = (draw_jittery(edit rng), draw_changes(edit rng))
  work.patch(0, records, described)
  expect work.scales() == scales_as_sent(records, described).filter(sample => sample.1 is not none)
}

test "a stale mirror is refused just where the time that a sample was sent for has another scale" (
  seed: u64,
  best_has_samples: Bool,
) {
  var rng = random.new(seed), work = empty_patchwork(-5000, 40_000)
  (records, described) = (draw_jittery(edit rng), draw_changes(edit rng))
  early: List<Record> = if best_has_samples { [record(-4000, [-1])] } else { [] }
  work.patch(0, early, epochs(3, 1, ms(-5000, -3000)) + described)
  work.patch(1, records, epochs(1))
  expect work.scales()[early.size..].map(sample => sample.0)
    == scales_as_sent(records, described).filter(sample => sample.1 != 2.0).map(sample => sample.0)
}

// ## One clock that drifts

// A record follows the one before it, except that the clock slips by under a quarter of a period.
// The third archive has every record, and the better ones have some.
type Slip = Int where -249 <= it <= 249  // in milliseconds
data Recorded { slip: Slip, size: Length, held: (Bool, Bool) }

fn Recorded.is_in(self, rank: Int) -> Bool { [@held.0, @held.1, true][rank] }

// Better archives' samples that were sent under one and a half periods apart look like a step of
// the clock, so nobody is asked for a lone sample between them. `times` has each value's sent time.
fn Patchwork.has_no_room_for(self, value: Int, rank: Int, times: [Int]) -> Bool {
  sides = @samples().filter(sample => (sample.1 - value).abs() == 1 and sample.2 < rank)
  sides.size == 2 and times[value + 1] - times[value - 1] < 1500
}

// Each value is its sample's number, so `times[value]` is when it was taken.
fn expect_all_kept(recorded: [Recorded]) {
  var times = List<Int>(), records = List<Record>()
  for part in recorded {
    (first, start) = (times.size, (times.last() else 0) + 1000 + part.slip)
    records.push(record(start, List.filled_by(part.size, i => first + i)))
    for i in 0..part.size { times.push(start + i * 1000) }
  }

  end = (times.last() else 0) + 1000
  var work = empty_patchwork(0, end)
  for rank in 0..3 {
    var held = List<Record>()
    for at, part in recorded {
      if part.is_in(rank) { held.push(records[at]) }
    }

    work.patch(rank, held, epochs(span: work.span))
  }

  // A sample comes once, from the best archive that has it and wasn't refused.
  refusals = work.channels[0].refusals
  var expected = List<(Int, Int)>(), value = 0
  for part in recorded {
    for _ in 0..part.size {
      rank = [0, 1, 2].first_where(rank => {
        part.is_in(rank) and not refusals.any(refusal => {
          refusal.archive == rank and refusal.span.has(times[value] * 1000)
        })
      })

      if rank is some(best) and not work.has_no_room_for(value, best, times) {
        expected.push((value, best))
      }

      value += 1
    }
  }

  expect refusals.all(refusal => refusal.reason is :off_grid)
  expect work.samples().map(sample => (sample.1, sample.2)) == expected
  expect work.samples().all(sample => (sample.0 - times[sample.1]).abs() <= 250)
  if expected.size == times.size {
    expect work.holes().all(hole => hole.start == 0 or hole.end == work.span.end)
  }
}

test "a clock that wanders costs no sample and opens no hole" (recorded: List<Recorded>) {
  expect_all_kept(recorded)
}

test "a clock that wanders between records of one sample costs none" {
  slips: List<Slip> = [0, -37, -232, -232, -37, -232, -232, -89, -232, -232, -232, -232, -232]
  expect_all_kept(List.filled_by(slips.size, at => {
    Recorded { slip: slips[at], size: 1, held: (false, at == 3) }
  }))
}

test "a steady drift costs no sample, whichever two records the best archive has" {
  for slip in -240..=240 by 10 {
    for second in 0..12 {
      for first in 0..=second {
        expect_all_kept(List.filled_by(12, at => {
          Recorded { slip: Slip(slip), size: 2, held: (at == first or at == second, false) }
        }))
      }
    }
  }
}

// Each archive cuts the same 60 samples into records in its own way, and may have some twice. The
// clock slips by under a quarter of a period in the longest record.
test "however archives cut a drifting clock's samples into records, each is kept once" (seed: u64) {
  var rng = random.new(seed), work = empty_patchwork(0, 70_000)
  period = 1000 + rng.between(-40, 40)
  for rank, share in [0.4, 0.4, 1.0] {
    var records = List<Record>()
    for _ in 0..rng.between(1, 2) {
      var first = 0
      while first < 60 {
        values = List.filled_by(min(rng.between(1, 6), 60 - first), i => first + i)
        if rng.chance(share) { records.push(record(1000 + first * period, values)) }
        first += values.size
      }
    }

    work.patch(rank, records, epochs())
  }

  expected = List.filled_by(60, value => value).filter(value => {
    time = (1000 + value * period) * 1000
    is_refused = work.channels[0].refusals.any(piece => piece.archive == 2 and piece.span.has(time))
    work.values().has(value) or not is_refused
  })

  expect work.values() == expected and not work.reasons().has(:overlap)
  if expected.size == 60 {
    expect work.holes().all(hole => hole.start == 0 or hole.end == work.span.end)
  }
}

// ## A clock that steps by any amount

// Each value is its sample's number, and `times[value]` is the millisecond that it was sent for.
data Stream { records: List<Record>, times: List<Int> }

// Times are multiples of 40 ms, so no two are exactly a half or one and a half periods apart.
fn draw_stream(edit rng: Rng, may_overlap: Bool) -> Stream {
  var stream = Stream { records: [], times: [] }, start = 1000
  for _ in 0..12 {
    size = rng.between(if may_overlap { 4 } else { 1 }, 6)
    stream.records.push(record(start, List.filled_by(size, i => stream.times.size + i)))
    for i in 0..size { stream.times.push(start + i * 1000) }
    step = if rng.chance(0.5) {
      rng.between(-6, 6)
    } else {
      rng.between(if may_overlap { -65 } else { -12 }, 40)
    }

    start += size * 1000 + step * 40
  }

  stream
}

// Checks that the kept samples, which were sent for these times, are over half a period apart, and
// that there's a hole between two just if they're over one and a half apart.
fn Patchwork.expect_spaced_as(self, times: [Int]) {
  holes = @holes()
  for i in 1..times.size {
    (before, after) = (times[i - 1], times[i])
    between = holes.count(hole => before * 1000 < (hole.start + hole.end) / 2 < after * 1000)
    expect after - before > 500 and between == if after - before > 1500 { 1 } else { 0 }
  }
}

test "an archive's gaps and second values go by the times that it sent" (
  seed: u64,
  may_overlap: Bool,
) {
  var rng = random.new(seed), work = empty_patchwork(0, 99_000), expected: List<Int> = [0]
  stream = draw_stream(edit rng, may_overlap)
  work.patch(0, stream.records, epochs())
  for value, time in stream.times {
    if time - stream.times[expected[expected.size - 1]] > 500 { expected.push(value) }
  }

  expect work.values() == expected
  expect work.reasons().has(:overlap) == (expected.size < stream.times.size)
  work.expect_spaced_as(expected.map(value => stream.times[value]))
}

// What an archive that trims its replies would send for these spans.
fn trimmed(records: [Record], requests: [Span]) -> List<Record> {
  requests.flat_map(span => records.filter_map(whole => {
    from = max((span.start - whole.start).ceil_div(1_000_000), 0)
    to = min((span.end - whole.start).ceil_div(1_000_000), whole.values.size)
    if from >= to { return none }
    Record { ..whole, start: whole.start + from * 1_000_000, values: whole.values[from..to] }
  }))
}

// The best archive has some of the records, and the next has them all.
test "where two archives meet, gaps and second values go by the times that were sent" (
  seed: u64,
  trims: Bool,
) {
  var rng = random.new(seed), work = empty_patchwork(0, 99_000)
  stream = draw_stream(edit rng, may_overlap: false)
  work.patch(0, stream.records.filter(_ => rng.chance(0.6)), epochs())
  best = work.values()
  work.patch(
    1,
    if trims { trimmed(stream.records, work.holes()) } else { stream.records },
    epochs(),
  )

  expected = List.filled_by(stream.times.size, value => value).filter(value => {
    time = stream.times[value] * 1000
    is_refused = work.channels[0].refusals.any(refusal => refusal.span.has(time))
    best.has(value) or not (is_refused or work.has_no_room_for(value, 1, stream.times))
  })

  expect work.values() == expected and work.reasons().all(reason => reason is :off_grid)
  work.expect_spaced_as(expected.map(value => stream.times[value]))
}

// Returns 0 for a second value, 1 for the next sample and 2 for a gap.
fn periods_apart(milliseconds: Int) -> Int { min((milliseconds + 500) / 1000, 2) }

test "an archive's neighboring samples are written as far apart as they were sent, in periods" (
  seed: u64,
  may_overlap: Bool,
) {
  var rng = random.new(seed), work = empty_patchwork(0, 99_000)
  stream = draw_stream(edit rng, may_overlap)
  work.patch(0, stream.records, epochs())
  samples = work.samples()
  for i in 1..samples.size {
    (before, after) = (samples[i - 1], samples[i])
    expect periods_apart(after.0 - before.0)
      == periods_apart(stream.times[after.1] - stream.times[before.1])
  }
}

// Code that never moved a record would pass the tests above.
test "records that all line up share one set's times, whatever is missing" (seed: u64) {
  var rng = random.new(seed), work = empty_patchwork(0, 40_000)
  records = draw_jittery(edit rng)
  work.patch(0, [record(0, [-1])] + records.filter(_ => rng.chance(0.5)), epochs())
  work.patch(1, records.filter(_ => rng.chance(0.7)), epochs())
  expect work.samples().all(((time, value, _)) => time == (value + 1) * 1000)
}

// ## Epochs that meet

// Z's one instrument, told as epochs that are a few seconds long.
fn draw_meeting(edit rng: Rng, hertz: F64?) -> List<Epoch> {
  var described = List<Epoch>(), from = -9000
  while from < 99_000 {
    to = from + rng.between(75, 150) * 40
    described.push(Epoch { ..epochs(1, 1, ms(from, to))[0], hertz })
    from = to
  }

  described
}

test "a second value across an epoch's edge isn't refused, though it's moved back over the edge" {
  var work = empty_patchwork(0, 4000)
  described = epochs(1, 1, ms(0, 1400)) + epochs(1, 1, ms(1400, 9000))
  work.patch(0, [record(0, [10, 11]), record(3000, [13]), record(260, [1], "N")], described)
  work.patch(1, [record(1400, [21])], described)
  expect work.values() == [10, 11, 13] and work.reasons() == []
}

test "a second value for a better archive's sample isn't an overlap, wherever it's moved to" {
  var work = empty_patchwork(0, 3000)
  described = epochs(1, 1, ms(0, 2240)) + epochs(1, 1, ms(2240, 9000))
  work.patch(0, [record(0, [10]), record(2320, [12])], described)
  work.patch(1, [record(1560, [21]), record(2120, [22])], described)
  expect work.values() == [10, 21, 12] and work.reasons() == []
}

// Nothing says that the rate was the same, and at a faster one, samples would be missing.
test "an epoch with no rate and no samples is a hole, though it only just reaches into the window" {
  var work = empty_patchwork(0, 2000)
  work.patch(0, [record(900, [1, 2])], without_rate(ms(-9000, 100)) + without_rate(ms(100, 9000)))
  expect work.holes() == [ms(0, 400)]
}

// Each archive has its own clock and its own epochs. The test above has the window's start.
test "epochs that meet give the samples and holes that one epoch would" (
  seed: u64,
  gives_rate: Bool,
) {
  var rng = random.new(seed), whole = empty_patchwork(0, 99_000), cut = empty_patchwork(0, 99_000)
  for rank in 0..3 {
    records = draw_stream(edit rng, may_overlap: false).records.filter(_ => rng.chance(0.7))
    whole.patch(rank, records, epochs())
    cut.patch(rank, records, draw_meeting(edit rng, if gives_rate { 1.0 } else { none }))
    expect cut.samples() == whole.samples() and Set.of(cut.reasons()) == Set.of(whole.reasons())
    expect cut.holes().count(hole => hole.start > 0) == whole.holes().count(hole => hole.start > 0)
  }
}

// Where three records overlap, an edge can leave room for a sample that one epoch would have
// dropped. It's still no second value.
test "however records overlap where epochs meet, no sample gets two values and no hole opens" (
  seed: u64,
) {
  var rng = random.new(seed), work = empty_patchwork(0, 99_000)
  streams = List.filled_by(3, _ => draw_stream(edit rng, may_overlap: true))
  for rank, stream in streams {
    work.patch(rank, stream.records.filter(_ => rng.chance(0.7)), draw_meeting(edit rng, none))
    times = work.samples().map(((_, value, archive)) => streams[archive].times[value])
    work.expect_spaced_as(times)
  }
}
