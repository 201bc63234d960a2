// Draws replies for the model in patch_model.tests.
import random { Rng }
import ./patch_model { Account, Reply, Samples }

pub type Second = Int where -2 <= it <= 14
pub type Length = Int where 1 <= it <= 6

// In tenths of a period. Only the first two line up with each other.
pub table Timing | phase: Int {
  usual          | 0
  jittery        | 1
  late           | 4
  later          | 7
}

pub data TimedRecord { first: Second, size: Length, timing: Timing }

pub fn TimedRecord.samples(self, direction: Size, period: Int) -> Samples {
  start = (@first * 10).floor_div(period) * period + @timing.phase * period / 10
  Samples { direction, start, period, size: @size }
}

// ## A station whose instrument and rate change

// Replies that are drawn freely nearly always contradict each other. So these start from one true
// history for each direction, which has a change about every four seconds.
pub fn draw_history(edit rng: Rng, direction: Size) -> List<Account> {
  var history = List<Account>(), from = -40
  while from < 160 {
    to = from + rng.between(1, 80)
    (scale, period) = (direction * 10 + rng.between(1, 2), if rng.chance(0.3) { 20 } else { 10 })
    history.push(Account { direction, from, to, scale, period })
    from = to
  }

  history
}

// Mostly the truth, but an epoch may be left out, cut short, or given another scale or no rate.
fn draw_account(edit rng: Rng, truth: Account) -> Account? {
  match rng.below(12) {
    0 => none
    1 => Account { ..truth, to: rng.between(truth.from + 1, truth.to) }
    2 => Account { ..truth, scale: 3 }
    3 | 4 => Account { ..truth, period: none }
    5 => {
      scale = truth.scale + rng.between(-2, 2)  // Some are within 5%.
      if scale == 0 { none } else { Account { ..truth, scale } }
    }
    else => truth
  }
}

// Mostly at the true rate and on the archive's own clock. A record may run on past a change.
fn draw_record(edit rng: Rng, history: [Account], clock: Timing) -> Samples {
  timing = if rng.chance(0.8) { clock } else { Timing.all[rng.below(4)] }
  sent = TimedRecord { first: Second(rng.between(-2, 14)), size: Length(rng.between(1, 3)), timing }
  truth = history.first_where(account => sent.first * 10 < account.to) else panic("a long history")
  period = truth.period else panic("the truth has a rate")
  sent.samples(truth.direction, if rng.chance(0.1) { 30 - period } else { period })
}

pub fn draw_replies(seed: u64) -> List<Reply> {
  var rng = random.new(seed), replies = List<Reply>()
  histories = List.filled_by(3, direction => draw_history(edit rng, direction))
  for _ in 0..rng.between(1, 4) {
    var reply = Reply { records: [], accounts: [] }
    clock = Timing.all[rng.below(4)]
    for history in histories {
      if rng.chance(0.1) {
        reply.accounts.append(draw_history(edit rng, history[0].direction))
      } else {
        reply.accounts.append(history.filter_map(truth => draw_account(edit rng, truth)))
      }

      if rng.chance(0.15) { continue }
      for _ in 0..rng.below(9) { reply.records.push(draw_record(edit rng, history, clock)) }
    }

    rng.shuffle(edit reply.records)
    replies.push(reply)
  }

  replies
}

// Cuts each epoch's samples into records, all on one clock.
pub fn draw_true_records(edit rng: Rng, truth: Account) -> List<Samples> {
  period = truth.period else panic("the truth has a rate")
  var records = List<Samples>(), start = truth.from.ceil_div(period) * period
  while start < truth.to {
    size = min(rng.between(1, 3), (truth.to - start).ceil_div(period))
    records.push(Samples { direction: truth.direction, start, period, size })
    start += size * period
  }

  records
}
