import ./grid { Rate }
import ./instruments { Epoch }
import ./miniseed { Record }
import ./sample_manifests { station_one }
import ./sample_replies { empty_patchwork, epochs, record }
import ./sample_times { ms }

fn at(seconds: Str) -> Text { "1970-01-01T00:00:{seconds}Z" }

// Z has two records from the best archive, one from the next, a hole and one more sample. N is
// whole.
fn findings() -> Findings {
  var work = empty_patchwork(0, 5000)
  best = [record(0, [1]), record(1000, [-2]), record(4000, [5]), record(0, [6, 7, 8, 9, 0], "N")]
  work.patch(0, best, epochs())
  work.patch(1, [record(2000, [0]), record(3000, [0])], epochs(scale: 2))
  work.patch(2, [record(2000, [2_147_483_647])], epochs())

  Findings { station: station_one(), archives: ["best", "odd", "last"], work, troubles: [] }
}

fn manifest_for(window: Span) -> Manifest {
  found = findings()
  describe("quake", window, sets.sets_in(found.work, window), found)
}

test "a set is written with an empty cell for each missing sample" {
  found = findings()
  var csv = List<u8>()
  write_csv(sets.sets_in(found.work, ms(0, 5000))[0], found.station, bytes => csv.extend(bytes))
  expect csv.utf8() == """
    time,BHZ,BHN,BHE
    1970-01-01T00:00:00.000000Z,1,6,
    1970-01-01T00:00:01.000000Z,-2,7,
    1970-01-01T00:00:02.000000Z,2147483647,8,
    1970-01-01T00:00:03.000000Z,,9,
    1970-01-01T00:00:04.000000Z,5,0,

    """
}

test "the manifest gives the source of each span, the holes and the refusals" {
  manifest = manifest_for(ms(0, 5000))
  [set] = manifest.sets else panic("there's one set")
  expect set.file == "XX.ONE..BH.1.csv" and set.rows == 5 and set.sample_rate == 1.0
  expect set.columns.map(column => column.channel) == ["BHZ", "BHN"]
  expect set.columns[0].sources == [
    Source { archive: "best", first_row: 0, rows: 2, start: at("00.000000") },
    Source { archive: "last", first_row: 2, rows: 1, start: at("02.000000") },
    Source { archive: "best", first_row: 4, rows: 1, start: at("04.000000") },
  ]
  expect manifest.holes == [
    Hole { channel: "BHZ", start: at("02.500000"), end: at("03.500000") },
    Hole { channel: "BHE", start: at("00.000000"), end: at("05.000000") },
  ]
  (start, end) = (at("01.500000"), at("03.500000"))
  expect manifest.refused
    == [Refused { channel: "BHZ", archive: "odd", reason: :different_instrument, start, end }]
}

test "a manifest covers only its own window" {
  manifest = manifest_for(ms(4000, 5000))
  expect manifest.sets[0].columns[0].sources
    == [Source { archive: "best", first_row: 0, rows: 1, start: at("04.000000") }]
  expect manifest.holes.map(hole => hole.channel) == ["BHE"] and manifest.refused == []
}

test "a window that begins inside a record gives its source the time of its first row" {
  [set] = manifest_for(ms(2500, 5000)).sets else panic("there's one set")
  expect set.start == at("03.000000")
  expect set.columns.map(column => column.sources) == [
    [Source { archive: "best", first_row: 1, rows: 1, start: at("04.000000") }],
    [Source { archive: "best", first_row: 0, rows: 2, start: at("03.000000") }],
  ]
}

test "a slow channel's rate is given in hertz" {
  rate = Rate.of(1, 10) else panic("a valid rate")
  var work = empty_patchwork(0, 20_000)
  work.patch(0, [Record { ..record(0, [1, 2]), rate }], [Epoch { ..epochs()[0], hertz: 0.1 }])
  entry = describe_set(sets.sets_in(work, work.span)[0], 1, Findings { ..findings(), work })
  expect entry.sample_rate == 0.1 and entry.rows == 2
}

fn expect_reads_back(value: F64) {
  var work = empty_patchwork(0, 1000)
  work.patch(0, [Record { ..record(0, [0]), values: [value] }], epochs())
  row = row_at(sets.sets_in(work, work.span)[0], 0)
  [_, written, "", "\n"] = row.split(',').list() else panic("a row has four cells")
  expect written.to_float() == value
}

// A record that has an infinity or a NaN is skipped as damaged.
type Finite = F64 where it.is_finite()

test "a cell reads back as exactly the value that was sent" (value: Finite) {
  expect_reads_back(value)
}

test "-0 is written as 0" {
  var work = empty_patchwork(0, 1000)
  work.patch(0, [Record { ..record(0, [0]), values: [-0.0] }], epochs())
  expect row_at(sets.sets_in(work, work.span)[0], 0) == "{at("00.000000")},0,,\n"
}

test "a tiny, a huge or a single-precision value loses no digits" {
  expect_reads_back(each(5e-324, -1.25e-9, F64(F32.from_bits(0x3dcccccd)), -0.0, F64.max_value()))
}
