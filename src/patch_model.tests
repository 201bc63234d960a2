// A slow model of how replies are patched together, written from the rules in README.md and
// NOTES.md. It keeps a slot for each tenth of a second, and shares no code with the program.
import ./channel { Channel, Reason }
import ./grid { Rate }
import ./instruments { Epoch }
import ./miniseed { Record }
import ./patchwork { Patchwork, Request }
import ./sample_replies { empty_patchwork, epochs }
import ./sample_times { ms }

// Times are in tenths of a second, and the span runs from 0 to this.
const span_end = 120
const names: List<Text> = ["Z", "N", "E"]

// One record. No two may be so out of step that lining one up takes it across half a period.
pub data Samples { direction: Size, start: Int, period: Int, size: Int }

// What an archive says of a channel for a time. One archive's accounts don't overlap.
pub data Account { direction: Size, from: Int, to: Int, scale: Int, period: Int? }

pub fn Account.has(self, time: Int) -> Bool { @from <= time < @to }

pub data Reply { records: List<Samples>, accounts: List<Account> }

// A value says which archive, record and sample it is.
fn value_of(rank: Int, record: Int, sample: Int) -> Int { rank * 100_000 + record * 100 + sample }

data Times { period: Int, phase: Int }

fn Times.has(self, time: Int) -> Bool { (time - @phase).floor_mod(@period) == 0 }
fn Times.between(self, from: Int, to: Int) -> List<Int> { tenths(from, to).filter(t => @has(t)) }

// How far the record has to move to have these times, if it lines up with them.
fn Times.shift_for(self, sent: Samples) -> Int? {
  if sent.period != @period { return none }
  tenths(-@period, @period).first_where(by => @has(sent.start + by) and by.abs() * 4 <= @period)
}

fn tenths(from: Int, to: Int) -> List<Int> { List.filled_by(max(to - from, 0), i => from + i) }

// Cuts the time wherever the key changes.
fn stretches(from: Int, to: Int, key: fn(Int) -> Int?) -> List<(Int, Int)> {
  var found = List<(Int, Int)>()
  for time in from..to {
    if time > from and key(time) == key(time - 1) {
      found[found.size - 1].1 += 1
    } else {
      found.push((time, time + 1))
    }
  }

  found
}

// `first` and `last` are the times that a piece's outer samples were sent for.
data Kept { times: Times, scale: Int, rank: Int, first: Int, last: Int }

fn Kept.sent(self) -> Times { Times { period: @times.period, phase: @first } }

fn Kept.stands_for(self, time: Int) -> Bool {
  @first - @times.period / 2 <= time < @last + @times.period / 2
}

// The tenths that were settled together have the same id. `rate_by` is an archive's rank.
data Settled { id: Int, told: Account, rate_by: Int? }

data Sample { time: Int, value: Int, rank: Int, period: Int, scale: Int }

// What the best archive to describe a time said, and whether it supplied any of the samples.
data Word { scale: Int, supplied: Bool }

// One channel.
data Lane {
  kept: List<Kept?> = List.filled(span_end, none),
  settled: List<Settled?> = List.filled(span_end, none),
  words: List<Word?> = List.filled(span_end, none),
  samples: List<Sample> = [],
  refused: List<(Int, Reason, Int)> = [],  // by archive, reason and tenth
}

fn Lane.free(self, from: Int, to: Int) -> List<(Int, Int)> {
  stretches(from, to, time => @kept[time].map(_ => 1)).filter(part => @kept[part.0] is none)
}

fn Lane.sides(self, from: Int, to: Int) -> List<Kept> {
  [from - 1, to].filter_map(time => if 0 <= time < span_end { @kept[time] } else { none })
}

// The periods that the archive which settled the rate supplied in that epoch.
fn Lane.periods(self, settled: Settled) -> List<Int> {
  @samples
    .filter(sample => settled.rate_by == sample.rank and settled.told.has(sample.time))
    .map(sample => sample.period)
}

// The free stretches in which a sample may have been taken, at whichever settled rate.
fn Lane.holes(self) -> List<(Int, Int)> {
  @free(0, span_end).filter(((from, to)) => {
    sides = @sides(from, to)
    has_two_clocks = sides is [left, right] and left.times != right.times
    stretches(from, to, time => @settled[time]?.id).any(((start, end)) => {
      settled = @settled[start] else return true
      @periods(settled).all(period => {
        alike =
          sides.filter(side => side.times.period == period and side.scale == settled.told.scale)
        alike.is_empty() or alike.any(side => {
          times = if has_two_clocks { side.sent() } else { side.times }
          times.between(start, end).any(time => not alike.any(other => other.stands_for(time)))
        })
      })
    })
  })
}

// A record at the times that it's given.
data Placed { rank: Int, first_value: Int, start: Int, times: Times, sent: Samples }

// A sample stands for half a period on each side of it. This is for a record that starts at
// `start`.
fn Samples.stands_for(self, start: Int, time: Int) -> Bool {
  0 <= time - start + @period / 2 < @size * @period
}

fn Placed.value_at(self, time: Int) -> Int { @first_value + (time - @start) / @times.period }

fn Placed.has_either_time_in(self, from: Int, to: Int) -> Bool {
  sent = Times { period: @sent.period, phase: @sent.start }
  [@times, sent].any(times => not times.between(from, to).is_empty())
}

fn Lane.refuse(edit self, placed: Placed, from: Int, to: Int, reason: Reason) {
  if not placed.has_either_time_in(from, to) { return }
  for time in from..to {
    if placed.sent.stands_for(placed.start, time) { @refused.push((placed.rank, reason, time)) }
  }
}

fn Lane.keep(edit self, placed: Placed, from: Int, to: Int, scale: Int) {
  (rank, period) = (placed.rank, placed.times.period)
  shift = placed.start - placed.sent.start
  for (start, end) in @free(from, to) {
    times = placed.times.between(start, end)
    for time in times {
      (first, last) = (times[0] - shift, times[times.size - 1] - shift)
      @samples.push(Sample { time, value: placed.value_at(time), rank, period, scale })
      for slot in tenths(start, end)
          .filter(slot => placed.sent.stands_for(placed.sent.start, slot)) {
        @kept[slot] = Kept { times: placed.times, scale, rank, first, last }
      }
    }
  }
}

// Whether the time is free, though a kept sample with this period and scale stands for it.
fn Lane.is_overhung(self, time: Int, period: Int, scale: Int) -> Bool {
  @kept[time] is none and @kept.any(slot => {
    slot is some(kept)
      and kept.times.period == period
      and kept.scale == scale
      and kept.stands_for(time)
  })
}

fn Lane.is_stale(self, told: Account, time: Int) -> Bool {
  word = @words[time] else return false
  not word.supplied and (told.scale - word.scale).abs() * 100 > word.scale.abs() * 5
}

fn Lane.settle_rest_of(edit self, told: Account) {
  id = @settled.count(slot => slot is not none)
  for time in max(told.from, 0)..min(told.to, span_end) {
    if @settled[time] is none and not @is_stale(told, time) {
      @settled[time] = Settled { id, told, rate_by: none }
    }
  }
}

// A sample that's kept settles all of its account's time that isn't settled yet. Where only its
// scale is settled, its archive settles the rate.
fn Lane.settle(edit self, placed: Placed, times: [Int], told: Account) {
  for time in times {
    if @is_stale(told, time) { continue }
    if @settled[time] is none { @settle_rest_of(told) }
    found = copy @settled[time] else panic("it's settled now")
    if found.rate_by is none and found.told.scale == told.scale {
      for edit slot in @settled {
        if slot == found { slot = Settled { ..found, rate_by: placed.rank } }
      }
    }
  }
}

fn Lane.allows_period(self, settled: Settled, period: Int, rank: Int) -> Bool {
  (settled.rate_by else rank) == rank or @periods(settled).has(period)
}

// `steady` is what both sides of the gap have, if the archive has no sample that lines up with it.
fn Lane.judge(edit self, placed: Placed, from: Int, to: Int, told: Account?, steady: Kept?) {
  period = placed.times.period
  account = told else return @refuse(placed, from, to, :undescribed)
  if (account.period else period) != period { return @refuse(placed, from, to, :undescribed) }

  is_off_grid = steady is some(side) and side.times.period == period and side.scale == account.scale

  // Across an epoch's edge, a sample is still a second value for a kept one.
  repeated = stretches(from, to, time => if @is_overhung(time, period, account.scale) {
    1
  } else {
    0
  })
    .filter(
      ((start, end)) => @is_overhung(start, period, account.scale)
        and placed.has_either_time_in(start, end)
    )
    .flat_map(((start, end)) => tenths(start, end))
    .filter(time => not @is_stale(account, time))
  if not is_off_grid {
    @settle(placed, placed.times.between(from, to).filter(time => not repeated.has(time)), account)
  }

  parts = stretches(from, to, time => {
    if repeated.has(time) { -2 } else if @is_stale(account, time) { -1 } else { @settled[time]?.id }
  })

  for (start, end) in parts {
    if repeated.has(start) { continue }
    settled = @settled[start]
    if @is_stale(account, start) {
      @refuse(placed, start, end, :different_instrument)
    } else if settled is some(found) and not @allows_period(found, period, placed.rank) {
      @refuse(placed, start, end, :different_rate)
    } else if (settled?.told.scale else account.scale) != account.scale {
      @refuse(placed, start, end, :different_instrument)
    } else if is_off_grid {
      @refuse(placed, start, end, :off_grid)
    } else {
      @keep(placed, start, end, account.scale)
    }
  }
}

data Loss { placed: Placed, from: Int, to: Int }

// What the record has had neither kept nor refused, it lost to other records.
fn Lane.losses(self, before: Lane, placed: Placed, from: Int, to: Int) -> List<Loss> {
  refused = @refused[before.refused.size..].map(refusal => refusal.2)
  judged = tenths(from, to).filter(time => @kept[time] != before.kept[time] or refused.has(time))
  stretches(from, to, time => if judged.has(time) { 1 } else { 0 })
    .filter(
      ((start, end)) => not judged.has(start) and not placed.times.between(start, end).is_empty()
    )
    .map(part => Loss { placed, from: part.0, to: part.1 })
}

fn Lane.lost_to_own_archive(self, loss: Loss) -> Bool {
  (rank, times) = (loss.placed.rank, loss.placed.times)
  shift = loss.placed.start - loss.placed.sent.start
  times.between(loss.from, loss.to).map(written => written - shift).any(time => {
    if @kept[time] is some(owner) { return owner.rank == rank }
    @kept.any(slot => {
      slot is some(kept)
        and kept.rank == rank
        and kept.times.period == times.period
        and kept.stands_for(time)
    })
  })
}

// No two records share a value here, so one that lost any sample to its own archive is listed.
fn Lane.list_overlaps(edit self, losses: [Loss]) {
  for loss in losses {
    if losses.any(
      other => other.placed.first_value == loss.placed.first_value and @lost_to_own_archive(other)
    ) {
      @refuse(loss.placed, loss.from, loss.to, :overlap)
    }
  }
}

fn Lane.steady_side(self, from: Int, to: Int, offered: [Samples]) -> Kept? {
  [left, right] = @sides(from, to) else return none
  lines_up = offered.any(sent => {
    start = sent.start + (left.times.shift_for(sent) else return false)
    tenths(0, sent.size).any(i => from <= start + i * sent.period < to)
  })

  if left.times == right.times and left.scale == right.scale and not lines_up { left } else { none }
}

// The scale that a sample at this time would get, whether it's allowed, and if the time is free.
fn Lane.fate(self, time: Int, period: Int, accounts: [Account], rank: Int) -> (Int, Bool, Bool)? {
  told = try accounts.first_where(account => account.has(time))
  fits = @settled[time].map(found => {
    found.told.scale == told.scale and @allows_period(found, period, rank)
  })

  is_allowed =
    (told.period else period) == period and not @is_stale(told, time) and (fits else true)
  (told.scale, is_allowed, @kept[time] is none and not @is_overhung(time, period, told.scale))
}

// `in_use` has the times of the samples that were kept in any direction, in order of first use.
data Model { lanes: List<Lane> = List.filled(3, Lane {}), in_use: List<Times> = [] }

// Returns how far a record moves. It takes the first of the known times that it lines up with,
// unless one of its samples in the gap would then fare otherwise.
fn Lane.shift(
  self,
  rank: Int,
  sent: Samples,
  known: [Times],
  gap: (Int, Int),
  accounts: [Account],
) -> Int {
  times = tenths(0, sent.size).map(i => sent.start + i * sent.period)
  known.filter_map(other => other.shift_for(sent)).first_where(by => {
    times.filter(time => gap.0 <= time < gap.1 or gap.0 <= time + by < gap.1).all(time => {
      @fate(time, sent.period, accounts, rank) == @fate(time + by, sent.period, accounts, rank)
    })
  }) else 0
}

fn Model.fill(
  edit self,
  rank: Int,
  reply: Reply,
  direction: Size,
  from: Int,
  to: Int,
) -> List<Loss> {
  accounts = reply.accounts.filter(account => account.direction == direction)
  numbers = tenths(0, reply.records.size)
    .filter(at => reply.records[at].direction == direction and reply.records[at].start < to)
    .sorted_by(at => reply.records[at].start)
  steady = @lanes[direction].steady_side(from, to, numbers.map(at => reply.records[at]))

  sides = @lanes[direction].sides(from, to).map(side => side.times)
  var previous = List<Times>(), losses = List<Loss>()
  for number in numbers {
    sent = reply.records[number]
    moved = sent.start
      + @lanes[direction].shift(rank, sent, sides + previous + @in_use, (from, to), accounts)
    times = Times { period: sent.period, phase: moved.floor_mod(sent.period) }
    placed = Placed { rank, first_value: value_of(rank, number, 0), start: moved, times, sent }

    start = min(moved, sent.start) - sent.period / 2
    end = max(moved, sent.start) - sent.period / 2 + sent.size * sent.period
    edit lane = @lanes[direction]
    before = copy lane
    parts =
      stretches(max(start, from), min(end, to), time => accounts.find_where(told => told.has(time)))
    for (first, last) in parts {
      lane.judge(placed, first, last, accounts.first_where(told => told.has(first)), steady)
    }

    if lane != before { previous = [times] }
    if lane.samples != before.samples { @in_use.push_unique(times) }
    losses.append(lane.losses(before, placed, max(start, from), min(end, to)))
  }

  losses
}

fn Model.patch(edit self, rank: Int, reply: Reply) {
  for direction in 0..3 {
    var losses = List<Loss>()
    for (from, to) in @lanes[direction].holes() {
      losses.append(@fill(rank, reply, direction, from, to))
    }

    @lanes[direction].list_overlaps(losses)

    // An archive that supplied samples settles the scale for the rest of its accounts.
    edit lane = @lanes[direction]
    supplied = lane.samples.any(sample => sample.rank == rank)
    for told in reply.accounts.filter(told => told.direction == direction) {
      if supplied { lane.settle_rest_of(told) }
      for time in max(told.from, 0)..min(told.to, span_end) {
        if lane.words[time] is none { lane.words[time] = Word { scale: told.scale, supplied } }
      }
    }
  }
}

fn Model.missing(self) -> List<Request> {
  tenths(0, 3).flat_map(direction => @lanes[direction].holes().map(((from, to)) => {
    Request { channel: names[direction], span: ms(from * 100, to * 100) }
  }))
}

// ## The program, in the model's terms

const tenth = 100_000

fn patch(edit work: Patchwork, rank: Size, reply: Reply) {
  records = List.filled_by(reply.records.size, number => {
    sent = reply.records[number]
    Record {
      channel: names[sent.direction],
      start: sent.start * tenth,
      rate: Rate.of(10, sent.period) else panic("a valid rate"),
      values: List.filled_by(sent.size, i => F64(value_of(rank, number, i))),
    }
  })

  described = reply.accounts.map(told => Epoch {
    ..epochs(told.scale, 1, ms(told.from * 100, told.to * 100))[told.direction],
    hertz: told.period.map(period => 10.0 / F64(period)),
  })

  work.patch(rank, records, described)
}

fn whole(number: F64) -> Int { number.to_int() else panic("a whole number") }

fn samples_of(channel: Channel) -> List<Sample> {
  channel.track.runs(ms(0, span_end * 100)).flat_map(run => {
    setup = run.piece.setup
    List.filled_by(run.values().size, i => Sample {
      time: setup.grid.time_of(run.positions.first + i) / tenth,
      value: whole(run.values()[i]),
      rank: run.piece.archive,
      period: 10 * setup.grid.rate.seconds / setup.grid.rate.samples,
      scale: whole(setup.instrument.scale),
    })
  })
}

fn refusals_of(channel: Channel) -> List<(Int, Reason, Int)> {
  channel.refusals.flat_map(refusal => {
    tenths(refusal.span.start / tenth, refusal.span.end / tenth)
      .map(time => (Int(refusal.archive), refusal.reason, time))
  })
}

// Compares the requests after each archive, and then every sample and every refusal. Returns what
// the program made of the replies.
pub fn expect_as_modeled(replies: [Reply]) -> Patchwork {
  var work = empty_patchwork(0, span_end * 100), model = Model {}
  for rank, reply in replies {
    asked = work.missing()
    patch(edit work, rank, reply)
    model.patch(rank, reply)
    expect work.missing() == model.missing()

    // A hole never grows, so each archive was asked for all that's listed in the end.
    expect work.missing().all(left => asked.any(request => {
      request.channel == left.channel and request.span.overlap(left.span) == left.span
    }))
  }

  for direction, lane in model.lanes {
    expect samples_of(work.channels[direction]) == lane.samples.sorted_by(sample => sample.time)
    expect Set.of(refusals_of(work.channels[direction])) == Set.of(lane.refused)
  }

  work
}
