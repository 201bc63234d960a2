import ./sample_replies { empty_patchwork, epochs, record }
import ./sample_times { ms }

// Each set as its start in milliseconds and its three columns, with _ for an empty cell.
fn shown(work: Patchwork, window: Span) -> List<Text> {
  sets_in(work, window).map(set => {
    rows = set.positions()
    columns = set.columns.map(slot => {
      List
        .filled_by(
          rows.size(),
          i => slot?.value_at(rows.first + i).map(value => "{value}") else "_",
        )
        .join("")
    })

    "{set.grid.time_of(rows.first) / 1000}: {columns.join(" ")}"
  })
}

test "the directions are aligned, and a gap stays empty" {
  var work = empty_patchwork(0, 9000)
  work.patch(0, [record(1000, [1, 2]), record(5000, [5]), record(1900, [2, 3], "N")], epochs())
  work.patch(1, [record(3100, [0])], epochs())
  expect shown(work, work.span) == ["1000: 120_5 _23__ _____"]
  expect shown(work, ms(2000, 5000)) == ["2000: 20 23 __"]
  expect shown(work, ms(6000, 9000)) == []
}

test "a change of instrument in one direction starts a new set for all three" {
  var work = empty_patchwork(0, 4000)
  described = [epochs(1, 1, ms(0, 2000))[0], epochs(2, 1, ms(2000, 9000))[0]] + epochs()[1..]
  work.patch(0, ["Z", "N", "E"].map(name => record(0, [1, 2, 3, 4], name)), described)
  expect shown(work, work.span) == ["0: 12 12 12", "2000: 34 34 34"]
}

test "directions that come back at different times after a change share one set" {
  var work = empty_patchwork(0, 9000)
  records = [record(0, [1]), record(0, [1, 2], "N"), record(4000, [4, 5]), record(5000, [5], "N")]
  work.patch(0, records, epochs(1, 1, ms(0, 3000)) + epochs(2, 1, ms(3000, 9000)))
  expect shown(work, work.span) == ["0: 1_ 12 __", "4000: 45 _5 __"]
}

test "directions with different rates or clocks are in different sets" {
  var work = empty_patchwork(0, 2000)
  records = [record(0, [1, 2]), record(0, [1, 2, 3], "N", 2), record(400, [1, 2], "E")]
  work.patch(0, records, [epochs()[0], epochs(1, 2)[1], epochs()[2]])
  expect shown(work, work.span) == ["0: 12 __ __", "0: ___ 123 ___", "400: __ __ 12"]
}

// Z's second sample moves from 2.3 s to 2.4 s, so its change is at 1.9 s.
test "a change in one direction cuts the others by its written time" {
  var work = empty_patchwork(0, 3000)
  records = [record(0, [1]), record(400, [1], "N"), record(1850, [1, 2], "E", 2)]
  work.patch(0, records, epochs()[..2] + [epochs(1, 2)[2]])
  work.patch(1, [record(2300, [2])], epochs())
  expect shown(work, work.span)[2..] == ["1850: _ _ 1", "2350: _ _ 2", "2400: 2 _ _"]
}

test "sets are in order of their first sample, whichever direction has it" {
  var work = empty_patchwork(0, 4000)
  work.patch(0, [record(2000, [1]), record(400, [2], "E")], epochs())
  expect shown(work, work.span) == ["400: _ _ 2", "2000: 1 _ _"]
}

test "adjacent epochs with the same instrument are spliced" {
  var work = empty_patchwork(0, 4000)
  work.patch(0, [record(0, [1, 2, 3, 4])], epochs(1, 1, ms(0, 1800)) + epochs(1, 1, ms(1800, 9000)))
  expect shown(work, work.span) == ["0: 1234 ____ ____"]
}

// ## Any replies

type Tenths = Int where -10 <= it <= 90
type OneOrTwo = Int where 1 <= it <= 2
type Length = Int where 1 <= it <= 8
type Direction = Int where 0 <= it <= 2
data DrawnRecord { direction: Direction, start: Tenths, hertz: OneOrTwo, size: Length }
data Archive { records: List<DrawnRecord>, change: Tenths, scales: (OneOrTwo, OneOrTwo) }

fn Archive.scale_at(self, micros: Int) -> Int {
  if micros < @change * 100_000 { @scales.0 } else { @scales.1 }
}

// A value says which archive, record and sample it is, so that it can be traced back.
fn patched(archives: [Archive]) -> Patchwork {
  var work = empty_patchwork(0, 8000)
  for rank, archive in archives {
    records = List.filled_by(archive.records.size, at => {
      sent = archive.records[at]
      values = List.filled_by(sent.size, i => rank * 1_000_000 + at * 10 + i)
      record(sent.start * 100, values, ["Z", "N", "E"][sent.direction], sent.hertz)
    })

    var described = epochs(archive.scales.0, 1, ms(-9000, archive.change * 100))
      + epochs(archive.scales.1, 1, ms(archive.change * 100, 99_000))
    for edit epoch in described { epoch.hertz = none }
    work.patch(rank, records, described)
  }

  work
}

test "every cell was sent for its channel, time, rate and instrument, and none is lost" (
  archives: List<Archive>,
) {
  work = patched(archives)
  var seen = Set<Int>(), times = Set<(Int, Int)>()
  for set in sets_in(work, work.span) {
    for direction, slot in set.columns {
      column = slot else continue
      for position in set.positions().first..set.positions().end {
        value = (column.value_at(position) else continue).to_int() else panic("a whole number")
        time = set.grid.time_of(position)
        archive = archives[value / 1_000_000]
        sent = archive.records[value % 1_000_000 / 10]
        sent_at = sent.start * 100_000 + value % 10 * 1_000_000 / sent.hertz
        expect sent.direction == direction and set.grid.rate.samples == sent.hertz
        expect (time - sent_at).abs() * sent.hertz <= 250_000 and work.span.has(time)
        expect column.setup().instrument.scale == F64(archive.scale_at(time))
        expect column.setup().instrument.scale == F64(archive.scale_at(sent_at))
        expect not seen.has(value) and not times.has((direction, time))
        expect not work.channels[direction].holes(work.span).any(hole => hole.has(time))
        seen.add(value)
        times.add((direction, time))
      }
    }
  }

  expect seen.size
    == work.channels.sum(channel => channel.track.runs(work.span).sum(run => run.values().size))
}

type Tenth = Int where 0 <= it <= 80

test "in any window, an empty cell between two values is in a listed hole" (
  archives: List<Archive>,
  from: Tenth,
  to: Tenth,
) {
  work = patched(archives)
  for window in [work.span, ms(min(from, to) * 100, max(from, to) * 100 + 1)] {
    for set in sets_in(work, window) {
      for direction, slot in set.columns {
        column = slot else continue
        holes = work.channels[direction].holes(window)
        for position in column.runs[0].positions.first..column.last().positions.end {
          time = set.grid.time_of(position)
          expect (column.value_at(position) is none) == holes.any(hole => hole.has(time))
        }
      }
    }
  }
}
