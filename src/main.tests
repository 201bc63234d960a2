// These tests run the real main on a simulated machine, against three fake archives.
import tasks
import server/scenarios { CommandResult, Peers, read_file, run_command, set_peer, write_file }
import ./fake_archives { FakeArchives, HeldEpoch, HeldRecord, Holding, at_20_hertz, steady }
import ./sample_times { midnight }
import ./tool_runs {
  contents, fetch_command, list_archives, list_quakes, list_stations, list_stations_with_directions,
  manifest, plan_command, remove_output, run_unchanged, with_tool, write_quakes,
}

with scenarios
with Peers = FakeArchives {}

// Three earthquakes at two stations. With windows of ten seconds, two of those overlap.
fn with_six_recordings(scene: fn()) {
  with_tool(() => {
    list_quakes([("main", 0), ("later", 60), ("aftershock", 5)])
    list_stations(["XX,ONE,00,BH", "XX,TWO,,BH"])
    list_archives(["a", "b", "c"])
    scene()
  })
}

// The archives disagree on every value, which is the second plus the archive's base.
const bases: Map<Text, Int> = Map.of_pairs([("a", 100), ("b", 200), ("c", 300)])

// The best archive has two gaps, and the others fill one each.
fn stock_archives() {
  Peers.holdings["a"] = steady([(0, 3), (5, 8), (9, 80)], bases["a"])
  Peers.holdings["b"] = steady([(0, 7)], bases["b"])
  Peers.holdings["c"] = steady([(0, 80)], bases["c"])
}

const patched = "100 101 102 203 204 105 106 107 308 109"

// A set's values for one direction, which are the same for the other two.
fn values(recording_name: Str, set: Int = 1) -> Text {
  csv = read_file("out/{recording_name}.{set}.csv") else panic("{recording_name} has no samples")
  csv.lines()[1..]
    .map(line => {
      [_, z, n, e] = line.split(',').list() else panic("a row has four cells")
      expect z == n and z == e
      if z.is_empty() { "_" } else { z }
    })
    .join(" ")
}

test "the plan combines the windows that overlap" {
  with_six_recordings(() => {
    expected = """
      XX.ONE.00.BH 2020-01-01T00:00:00.000000Z 2020-01-01T00:00:15.000000Z main aftershock
      XX.ONE.00.BH 2020-01-01T00:01:00.000000Z 2020-01-01T00:01:10.000000Z later
      XX.TWO..BH 2020-01-01T00:00:00.000000Z 2020-01-01T00:00:15.000000Z main aftershock
      XX.TWO..BH 2020-01-01T00:01:00.000000Z 2020-01-01T00:01:10.000000Z later
      """
    expect run_command(plan_command(10)) == CommandResult { stdout: "{expected}\n" }
  })
}

test "the plan has the whole of a long window, and joins windows that only touch" {
  (starts, seconds, expected) = each(
    ([0], 600, ["00:00:00 00:10:00 q"]),
    ([0], 3600, ["00:00:00 01:00:00 q"]),
    ([0, 600, 1201], 600, ["00:00:00 00:20:00 q r", "00:20:01 00:30:01 s"]),
  )
  with_tool(() => {
    list_quakes(List.filled_by(starts.size, at => (["q", "r", "s"][at], starts[at])))
    run = run_command(plan_command(seconds))
    shown = run.stdout.replace("2020-01-01T", "").replace(".000000Z", "")
    expect run.exit_code == 0 and shown == expected.map(line => "XX.ONE..BH {line}\n").join("")
  })
}

test "the plan of a catalog's earthquakes is in order of time, for each station" {
  with_tool(() => {
    place = `"20 km NE of a town, an island"`
    catalog = """
      time,latitude,longitude,depth,mag,id,place
      2018-08-19T14:56:27.490Z,-8.319,116.627,21,6.9,us3,{place}
      2018-08-19T00:23:06.360Z,-18.0,-178.0,550,6.9,us2,{place}
      2018-08-19T00:19:40.670Z,-18.113,-178.153,600,6.9,us1,{place}
      """
    stations = """
      network,station,location,band,directions,latitude,longitude
      IU,SNZO,00,BH,Z12,-41.309,174.704
      II,MSVF,10,BH,,-17.745,178.053
      """
    expected = """
      IU.SNZO.00.BH 2018-08-19T00:21:48.000000Z 2018-08-19T00:43:23.000000Z us2 us1
      IU.SNZO.00.BH 2018-08-19T15:03:13.000000Z 2018-08-19T15:43:30.000000Z us3
      II.MSVF.10.BH 2018-08-19T00:19:32.000000Z 2018-08-19T00:29:43.000000Z us2 us1
      II.MSVF.10.BH 2018-08-19T15:03:10.000000Z 2018-08-19T15:43:12.000000Z us3
      """
    write_file("quakes.csv", catalog)
    write_file("stations.csv", stations)
    expect run_command("plan --quakes quakes.csv --stations stations.csv")
      == CommandResult { stdout: "{expected}\n" }
  })
}

test "a far earthquake's window takes in a near one's, with the margins that were given" {
  with_tool(() => {
    write_quakes(["near,2020-01-01T00:10:00Z,0,0.5,-2", "far,2019-12-31T23:45:00Z,0,90,10"])
    write_file("stations.csv", "network,station,location,band,latitude,longitude\nXX,ONE,,BH,0,0")
    stdout = "XX.ONE..BH 2019-12-31T23:55:22.000000Z 2020-01-01T00:56:44.000000Z near far\n"
    expect run_command("plan --quakes quakes.csv --stations stations.csv --before 30s --after 5m")
      == CommandResult { stdout }
  })
}

test "two earthquakes' ids have to differ by more than their case" {
  with_tool(() => {
    write_quakes(["q,2020-01-01T00:00:00Z,0,0,0", "Q,2020-06-01T00:00:00Z,0,0,0"])
    run = run_command(plan_command(2))
    expect run.exit_code == 2 and run.stdout == "" and run.stderr.contains("twice")
  })
}

fn plan_for(stations: [Str]) -> CommandResult {
  list_stations(stations)
  run_command(plan_command(600))
}

test "a location of -- in the list of stations is the empty one" {
  with_tool(() => {
    window = "2020-01-01T00:00:00.000000Z 2020-01-01T00:10:00.000000Z q\n"
    expect plan_for(["XX,ONE,--,BH"]) == CommandResult { stdout: "XX.ONE..BH {window}" }
    expect plan_for(["XX,ONE,--,BH", "XX,ONE,00,BH"])
      == CommandResult { stdout: "XX.ONE..BH {window}XX.ONE.00.BH {window}" }
  })
}

test "the empty location can't be listed both ways, or as one dash" {
  with_tool(() => {
    (twice, dash) = (plan_for(["XX,ONE,,BH", "XX,ONE,--,BH"]), plan_for(["XX,ONE,-,BH"]))
    expect twice.exit_code == 2 and twice.stdout == "" and twice.stderr.contains("twice")
    expect dash.exit_code == 2 and dash.stdout == "" and dash.stderr.contains("location")
  })
}

test "a mistake in a list is reported with its place" {
  with_tool(() => {
    write_quakes(["q,2020-01-01T00:00:00Z,100,20,0", "r,2020-01-01T00:01:00Z,100,20,0"])
    stderr = "quakepatch: --quakes: latitude: must be from -90 to 90, on line 2\n"
    expect run_command(plan_command(10)) == CommandResult { exit_code: 2, stderr }
  })
}

test "each recording is patched from the archives in order of rank" {
  with_six_recordings(() => {
    stock_archives()
    run = run_command(fetch_command(10))
    expect run.exit_code == 0 and run.stderr == "" and run.stdout.lines().size == 6
    expect run.stdout.contains("later XX.TWO..BH: 1 set, 0 holes\n")
    for station in ["XX.ONE.00.BH", "XX.TWO..BH"] {
      expect values("main/{station}") == patched
      expect values("aftershock/{station}") == "105 106 107 308 109 110 111 112 113 114"
      expect values("later/{station}") == "160 161 162 163 164 165 166 167 168 169"
    }

    sources = manifest("main/XX.ONE.00.BH").sets[0].columns[2].sources
    expect sources.map(source => "{source.archive}{source.rows}").join(" ") == "a3 b2 a3 c1 a1"
  })
}

test "overlapping windows are asked for once, and a lower archive only for the gaps" {
  with_six_recordings(() => {
    stock_archives()
    expect run_command(fetch_command(10)).exit_code == 0
    expect Peers.asked.filter(line => line.contains("TWO -- BHN")).sorted() == [
      "a XX TWO -- BHN 00:00.000000 00:15.000000",
      "a XX TWO -- BHN 01:00.000000 01:10.000000",
      "b XX TWO -- BHN 00:02.500000 00:04.500000",
      "b XX TWO -- BHN 00:07.500000 00:08.500000",
      "c XX TWO -- BHN 00:07.500000 00:08.500000",
    ]
    expect Peers.asked.size == 5 * 3 * 2
  })
}

test "what no archive can supply with the same instrument stays a hole" {
  with_six_recordings(() => {
    stock_archives()
    Peers.holdings["c"] = steady([(0, 80)], base: 300).with_scale(3000.0)
    expect run_command(fetch_command(10)).exit_code == 1
    expect values("main/XX.ONE.00.BH") == "100 101 102 203 204 105 106 107 _ 109"
    found = manifest("main/XX.ONE.00.BH")
    expect found.holes.size == 3 and found.holes[0].start == "2020-01-01T00:00:07.500000Z"
    expect found.refused.map(refused => "{refused.archive} {refused.reason}")[0]
      == "c different_instrument"
  })
}

test "each station and direction gets its own channel's values" {
  with_six_recordings(() => {
    list_stations_with_directions(["XX,ONE,00,BH,", "XX,ONE,10,BH,2Z1"])
    codes = ["00.BHZ", "00.BHN", "00.BHE", "10.BH2", "10.BHZ", "10.BH1"]
    offsets = Map.of_pairs(List.filled_by(6, at => ("XX.ONE.{codes[at]}", (at + 1) * 1000)))
    Peers.holdings["a"] = Holding { ..steady([(0, 1)], base: 100), offsets }
    Peers.holdings["b"] = Holding { ..steady([(0, 2)], base: 200), offsets }
    expect run_command(fetch_command(10)).exit_code == 1
    expect read_file("out/main/XX.ONE.00.BH.1.csv") == """
      time,BHZ,BHN,BHE
      2020-01-01T00:00:00.000000Z,1100,2100,3100
      2020-01-01T00:00:01.000000Z,1201,2201,3201

      """
    expect read_file("out/main/XX.ONE.10.BH.1.csv") == """
      time,BH2,BHZ,BH1
      2020-01-01T00:00:00.000000Z,4100,5100,6100
      2020-01-01T00:00:01.000000Z,4201,5201,6201

      """
  })
}

test "a change of instrument gives two files, and a gap on each side of it is filled" {
  with_six_recordings(() => {
    stock_archives()
    for _, edit holding in Peers.holdings { holding = holding.doubling_at(6) }
    expect run_command(fetch_command(10)).exit_code == 0
    found = manifest("main/XX.ONE.00.BH")
    expect found.sets.map(set => (set.file, set.columns[0].instrument.scale))
      == [("XX.ONE.00.BH.1.csv", 1500.0), ("XX.ONE.00.BH.2.csv", 3000.0)]
    expect values("main/XX.ONE.00.BH") == "100 101 102 203 204 105"
    expect values("main/XX.ONE.00.BH", 2) == "106 107 308 109"
    expect found.sets[1].columns[0].sources.map(source => source.archive) == ["a", "c", "a"]
  })
}

test "a mirror that doesn't know of a change of instrument isn't spliced across it" {
  with_six_recordings(() => {
    Peers.holdings["a"] = steady([(0, 4)], base: 100).doubling_at(6)
    Peers.holdings["b"] = steady([(0, 80)], base: 200)
    Peers.holdings["c"] = steady([(0, 80)], base: 300).doubling_at(6)
    expect run_command(fetch_command(10)).exit_code == 0
    expect values("main/XX.ONE.00.BH") == "100 101 102 103 204 205"
    expect values("main/XX.ONE.00.BH", 2) == "306 307 308 309"
    expect manifest("main/XX.ONE.00.BH").refused.map(piece => (piece.archive, piece.reason))[0]
      == ("b", :different_instrument)
  })
}

test "a hole in any one recording gives exit code 1" {
  (second, quake) = each((2, "main"), (12, "aftershock"), (62, "later"))
  with_six_recordings(() => {
    Peers.holdings["a"] = steady([(0, second), (second + 1, 80)], base: 100)
    expect run_command(fetch_command(10)).exit_code == 1
    for name in ["main", "aftershock", "later"] {
      expect manifest("{name}/XX.TWO..BH").holes.size == if name == quake { 3 } else { 0 }
    }
  })
}

test "a recording that no archive has is all holes" {
  with_six_recordings(() => {
    expect run_command(fetch_command(10)).exit_code == 1
    expect manifest("main/XX.ONE.00.BH").sets == []
      and manifest("main/XX.ONE.00.BH").holes.size == 3
  })
}

test "earlier recordings are never replaced" {
  with_six_recordings(() => {
    stock_archives()
    expect run_command(fetch_command(10)).exit_code == 0
    Peers.holdings.clear()
    expect run_command(fetch_command(10))
      == CommandResult { exit_code: 2, stderr: "quakepatch: --out: the folder isn't empty\n" }
    expect manifest("main/XX.ONE.00.BH").holes == []
  })
}

test "one file of the user's own is enough to have a folder refused" {
  with_tool(() => {
    write_file("out/notes.txt", "mine\n")
    expect run_unchanged(fetch_command(2))
      == CommandResult { exit_code: 2, stderr: "quakepatch: --out: the folder isn't empty\n" }
  })
}

test "a bad list of archives is refused" {
  (archives, message) = each(
    ("[]", "the list is empty"),
    (`[{"name":"a","url":"ftp://a.example"}]`, "a needs a plain http or https URL"),
    (
      `[{"name":"a","url":"http://a.example"},{"name":"a","url":"http://b.example"}]`,
      `"a" is listed twice`,
    ),
  )
  with_tool(() => {
    write_file("archives.json", archives)
    expect run_unchanged(fetch_command(10) + each("", " --without a"))
      == CommandResult { exit_code: 2, stderr: "quakepatch: --archives: {message}\n" }
  })
}

// ## Clocks that step or drift

// Each record starts 20.00024 s after the one before.
fn drifting(ranges: [(Int, Int)]) -> Holding { at_20_hertz(ranges).drifting(12) }

// It has the usual times in one range of seconds, and is 0.02 s late in the other.
fn partly_late(usual: (Int, Int), late: (Int, Int)) -> Holding {
  at_20_hertz([usual]).plus(at_20_hertz([late]).late().records)
}

fn seconds_at(time: Str) -> F64 { F64((utc.parse(time) else panic("a time")) - midnight) / 1e6 }

// Fetches one window of XX.ONE..BH from archives a, b and c. Returns the exit code, and then the
// sets, holes and refusals of Z, having checked that the other directions are alike.
fn fetch_window(seconds: Int, holdings: [Holding], options: Str = "") -> List<Text> {
  list_archives(["a", "b", "c"])
  for rank, holding in holdings { Peers.holdings[["a", "b", "c"][rank]] = holding }
  run = run_command(fetch_command(seconds) + options)
  found = manifest()

  reports = ["BHZ", "BHN", "BHE"].map(code => {
    var lines: List<Text> = ["exit {run.exit_code}"]
    for set in found.sets {
      column = set.columns.first_where(column => column.channel == code) else panic("no {code}")
      sources = column.sources.map(source => "{source.archive} {source.rows}").join(", ")
      lines.push("set at {seconds_at(set.start)}: {sources}")
    }

    for hole in found.holes.filter(hole => hole.channel == code) {
      lines.push("hole {seconds_at(hole.start)} to {seconds_at(hole.end)}")
    }

    for refused in found.refused.filter(refused => refused.channel == code) {
      lines.push("refused {refused.archive} {refused.reason}")
    }

    lines
  })

  expect reports[1] == reports[0] and reports[2] == reports[0]
  reports[0]
}

test "what follows a power cut is kept, though the clock came back shifted" {
  with_tool(() => {
    expect fetch_window(600, [at_20_hertz([(0, 100)]), partly_late((0, 100), late: (110, 600))])
      == ["exit 1", "set at 0: a 2000", "set at 110.02: b 9800", "hole 99.975 to 109.995"]
    csv = read_file("out/q/XX.ONE..BH.2.csv") else panic("there's no second set")
    expect csv.lines()[1] == "2020-01-01T00:01:50.020000Z,2200,2200,2200"
  })
}

test "a better archive's first record costs none of a drifting hour" {
  with_tool(() => {
    expect fetch_window(3600, [drifting([(0, 20)]), drifting([(0, 3600)])]) == [
      "exit 0",
      "set at 0: a 400, b 20800",
      "set at 1060.01272: b 21200",
      "set at 2120.02544: b 20400",
      "set at 3140.05: b 9199",
    ]
  })
}

test "a drifting hour is kept between a first and a last record that share their positions" {
  with_tool(() => {
    expect fetch_window(3600, [drifting([(0, 20), (3580, 3600)]), drifting([(0, 3600)])]) == [
      "exit 0",
      "set at 0: a 400, b 20800",
      "set at 1060.01272: b 21200",
      "set at 2120.02544: b 20400",
      "set at 3140.05: b 8800, a 399",
    ]
  })
}

// Records 0 and 104 are almost half a period apart, and record 157 is the first that fits record
// 0's positions again. Moving it there would put it more than half a period out of step with
// record 156.
test "a drifting clock loses no sample and leaves no hole where a new set starts" {
  drift = each(-12, 12)
  with_tool(() => {
    best = at_20_hertz([(0, 20), (2080, 2100)]).drifting(drift)
    expect fetch_window(3200, [best, at_20_hertz([(0, 3300)]).drifting(drift)])[0] == "exit 0"

    found = manifest()
    expect found.sets.sum(set => set.rows) == if drift < 0 { 64_001 } else { 64_000 }
  })
}

test "what comes before a better archive's samples is kept, though the clock stepped" {
  with_tool(() => {
    expect fetch_window(600, [at_20_hertz([(500, 600)]), partly_late((500, 600), late: (0, 490))])
      == ["exit 1", "set at 0.02: b 9800", "set at 500: a 2000", "hole 489.995 to 499.975"]
  })
}

test "an archive that's late all through a gap in steady samples is refused" {
  with_tool(() => {
    best = at_20_hertz([(0, 100), (200, 600)])
    expect fetch_window(600, [best, at_20_hertz([(0, 600)]).late(), at_20_hertz([(0, 600)])])
      == ["exit 0", "set at 0: a 2000, c 2000, a 8000", "refused b off_grid"]
  })
}

test "once late samples are kept, a lower archive isn't asked for their time" {
  with_tool(() => {
    best = at_20_hertz([(0, 100)])
    expect fetch_window(600, [best, at_20_hertz([(0, 600)]).late(), at_20_hertz([(0, 600)])])
      == ["exit 0", "set at 0: a 2000", "set at 100.02: b 10000"]
    expect not Peers.asked.any(line => line.starts_with("c "))
  })
}

test "late samples from another instrument are still refused" {
  with_tool(() => {
    mirror = partly_late((0, 100), late: (110, 600)).with_scale(3000.0)
    expect fetch_window(600, [at_20_hertz([(0, 100)]), mirror])
      == ["exit 1", "set at 0: a 2000", "hole 99.975 to 600", "refused b different_instrument"]
  })
}

// ## A better archive that only describes the channel

// Each set's sensor and scale, which are the same for all three directions.
fn set_instruments() -> List<(Text, F64)> {
  manifest().sets.map(set => {
    instrument = set.columns[0].instrument
    expect set.columns.all(column => column.instrument == instrument)
    (instrument.sensor, instrument.scale)
  })
}

// The seconds of Z's refusals, which are the same for the other directions.
fn refused_spans() -> List<(F64, F64)> {
  found = ["BHZ", "BHN", "BHE"].map(code => {
    manifest().refused
      .filter(refused => refused.channel == code)
      .map(refused => (seconds_at(refused.start), seconds_at(refused.end)))
  })

  expect found[1] == found[0] and found[2] == found[0]
  found[0]
}

test "a stale mirror is refused from where an archive with no samples gives a new scale" {
  with_tool(() => {
    best = at_20_hertz([]).doubling_at(300)
    expect fetch_window(600, [best, at_20_hertz([(0, 600)])])
      == ["exit 1", "set at 0: b 6000", "hole 299.975 to 600", "refused b different_instrument"]
    expect refused_spans() == [(300.0, 599.975)]
  })
}

test "the next archive fills in what a stale mirror was refused for" {
  with_tool(() => {
    best = at_20_hertz([]).doubling_at(300)
    last = at_20_hertz([(0, 600)]).doubling_at(300)
    expect fetch_window(600, [best, at_20_hertz([(0, 600)]), last])
      == ["exit 0", "set at 0: b 6000", "set at 300: c 6000", "refused b different_instrument"]
    expect set_instruments() == [("STS-2", 1500.0), ("STS-2", 3000.0)]
  })
}

test "against an archive with no samples, spelling and a scale within 5% cost nothing" {
  scale = each(1425.0, 1574.0, 1575.0)
  with_tool(() => {
    mirror = Holding { ..at_20_hertz([(0, 600)]), epochs: [HeldEpoch { sensor: "STS2", scale }] }
    expect fetch_window(600, [at_20_hertz([]), mirror]) == ["exit 0", "set at 0: b 12000"]
    expect set_instruments() == [("STS2", scale)]
  })
}

test "a scale over 5% from that of an archive with no samples is refused" {
  scale = each(1424.0, 1576.0, -1500.0)
  with_tool(() => {
    mirror = Holding { ..at_20_hertz([(0, 600)]), epochs: [HeldEpoch { sensor: "STS2", scale }] }
    expect fetch_window(600, [at_20_hertz([]), mirror])
      == ["exit 1", "hole 0 to 600", "refused b different_instrument"]
  })
}

test "a scale that's exactly 5% from that of an archive with no samples passes" {
  (scale, is_kept) = each((1.05, true), (0.95, true), (1.0501, false), (0.9499, false))
  with_tool(() => {
    best = at_20_hertz([]).with_scale(1.0)
    mirror = at_20_hertz([(0, 600)]).with_scale(scale)
    found = fetch_window(600, [best, mirror])
    if is_kept {
      expect found == ["exit 0", "set at 0: b 12000"]
    } else {
      expect found == ["exit 1", "hole 0 to 600", "refused b different_instrument"]
    }
  })
}

test "samples with a scale of 0 are undescribed, and the next archive's are used" {
  with_tool(() => {
    best = at_20_hertz([(0, 100)]).with_scale(0.0)
    expect fetch_window(600, [best, at_20_hertz([(0, 600)])])
      == ["exit 0", "set at 0: b 12000", "refused a undescribed"]
  })
}

test "an archive with no samples that fails to give its description is a trouble" {
  with_tool(() => {
    best = Holding { ..at_20_hertz([]), station_status: 503 }
    expect fetch_window(600, [best, at_20_hertz([(0, 600)])]) == ["exit 3", "set at 0: b 12000"]
    expect manifest().troubles.map(trouble => trouble.archive) == ["a"]
  })
}

test "the last archive isn't asked for a description if it has no samples" {
  with_tool(() => {
    last = Holding { ..at_20_hertz([]), station_status: 503 }
    expect fetch_window(600, [at_20_hertz([]), at_20_hertz([]), last])
      == ["exit 1", "hole 0 to 600"]
  })
}

// ## A change of instrument beside a record's first or last sample

// Each record is given as its start in seconds, its size and its first value.
fn with_records(
  given: [(F64, Int, Int)],
  epochs: List<HeldEpoch> = [HeldEpoch {}],
  hertz: Int = 20,
) -> Holding {
  records = given.map(((seconds, size, first)) => {
    HeldRecord { start: (seconds * 1e6).round().to_int() else panic("a time"), size, first, hertz }
  })

  Holding { records, epochs: epochs.map(epoch => HeldEpoch { ..epoch, hertz }) }
}

// The values in all the sets that have this scale, such as "0 to 99, 200 to 299".
fn counted_values(scale: F64 = 1500.0) -> Text {
  var ranges = List<(Int, Int)>()
  for at, instrument in set_instruments() {
    if instrument.1 != scale { continue }
    for word in values("q/XX.ONE..BH", at + 1).words() {
      value = word.to_int() else continue
      if edit ranges.last() is some(last) and last.1 + 1 == value {
        last.1 = value
      } else {
        ranges.push((value, value))
      }
    }
  }

  ranges.map(((first, last)) => "{first} to {last}").join(", ")
}

fn doubling_at_300(old_end: Int = 300) -> List<HeldEpoch> {
  [HeldEpoch { to: old_end }, HeldEpoch { from: 300, scale: 3000.0 }]
}

test "a new instrument's first sample doesn't end the old one's set" {
  with_tool(() => {
    best = with_records([(0.04, 5999, 0), (300.0, 6001, 900_000)], doubling_at_300())
    expect fetch_window(600, [best])
      == ["exit 1", "set at 0.04: a 5999", "set at 300: a 6000", "hole 299.965 to 300"]
    expect counted_values() == "0 to 5998" and counted_values(3000.0) == "900000 to 905999"
  })
}

test "a new instrument's first sample isn't lost after an outage" {
  with_tool(() => {
    best = with_records([(0.04, 2000, 0), (300.0, 6001, 900_000)], doubling_at_300(old_end: 100))
    expect fetch_window(600, [best])
      == ["exit 1", "set at 0.04: a 2000", "set at 300: a 6000", "hole 100 to 300"]
    expect counted_values() == "0 to 1999" and counted_values(3000.0) == "900000 to 905999"
  })
}

test "a rounded time doesn't give a new instrument's first sample to the old one" {
  with_tool(() => {
    best = with_records([(0.033333, 8999, 1), (300.0, 9000, 900_000)], doubling_at_300(), 30)
    _ = fetch_window(600, [best])
    expect counted_values() == "1 to 8999" and counted_values(3000.0) == "900000 to 908999"
  })
}

test "an old instrument's last sample doesn't start the new one's set" {
  with_tool(() => {
    records: [(F64, Int, Int)] = [(0.0, 2000, 0), (99.99, 4001, 2000), (300.04, 6000, 900_000)]
    expect fetch_window(600, [with_records(records, doubling_at_300())])
      == ["exit 0", "set at 0: a 2000", "set at 99.99: a 4001", "set at 300.04: a 6000"]
    expect counted_values() == "0 to 6000" and counted_values(3000.0) == "900000 to 905999"
  })
}

// ## A clock that slips

// Each starts a fifth of a period early. The fourth lacks its last sample, unless they're whole.
fn slipping_records(are_whole: Bool) -> Holding {
  with_records(List.filled_by(7, k => {
    (99.99 * F64(k), if k == 3 and not are_whole { 1999 } else { 2000 }, 2000 * k)
  }))
}

test "a sample that a slipping clock's record lacks is asked for" {
  with_tool(() => {
    expect fetch_window(600, [slipping_records(false), slipping_records(true)]) == [
      "exit 0",
      "set at 0: a 4000",
      "set at 199.98: a 3999, b 1",
      "set at 399.96: a 4000",
      "set at 599.95: a 1",
    ]
    expect counted_values() == "0 to 12000"
  })
}

test "a sample that a slipping clock's record lacks is a hole if nobody has it" {
  with_tool(() => {
    found = fetch_window(600, [slipping_records(false)])
    expect found.filter(line => not line.starts_with("set"))
      == ["exit 1", "hole 399.905 to 399.935"]
    expect counted_values() == "0 to 7998, 8000 to 12000"
  })
}

test "two small steps of the clock open no hole and lose no sample" {
  (second, third, last_value) = each((200.01, 400.03, 11_999), (199.99, 399.972, 12_000))
  with_tool(() => {
    holding = with_records([(0.0, 4000, 0), (second, 4000, 4000), (third, 4100, 8000)])
    expect fetch_window(600, [holding, holding]).filter(line => not line.starts_with("set"))
      == ["exit 0"]
    expect counted_values() == "0 to {last_value}" and Peers.calls == ["a dataselect", "a station"]
  })
}

// The best archive's second record is lined up before anything is known of the second step.
test "a second step of the clock does no harm where a lower archive takes over" {
  (second, third, last_value) = each((200.01, 400.03, 11_999), (199.99, 399.972, 12_000))
  with_tool(() => {
    records: [(F64, Int, Int)] = [(0.0, 4000, 0), (second, 4000, 4000), (third, 4100, 8000)]
    expect fetch_window(600, [with_records(records[..2]), with_records(records)])
      == ["exit 0", "set at 0: a 8000", "set at {third}: b {last_value - 7999}"]
    expect counted_values() == "0 to {last_value}"
  })
}

// ## Two epochs that meet, with the same instrument

fn meeting_at(second: Int) -> List<HeldEpoch> {
  [HeldEpoch { to: second }, HeldEpoch { from: second }]
}

test "a sample doesn't get two values where two epochs meet" {
  best_epochs = each(meeting_at(300), [HeldEpoch { to: 300 }])
  with_tool(() => {
    best = with_records([(0.04, 6000, 0)], best_epochs)
    mirror = with_records([(0.005, 12_000, 500_000)], meeting_at(300))
    expect fetch_window(600, each([best, mirror], [best.without_rate(), mirror.without_rate()]))
      == ["exit 0", "set at 0.04: a 6000", "set at 300.055: b 5999"]
    expect counted_values() == "0 to 5999, 506001 to 511999"
  })
}

test "no hole opens where two epochs meet" {
  with_tool(() => {
    records = List.filled_by(6, k => (0.04 + 100.01 * F64(k), 2000, 2000 * k))
    best = with_records(records, meeting_at(200))
    found = fetch_window(600, [each(best, best.without_rate())])
    expect found.filter(line => not line.starts_with("set")) == ["exit 0"]
    expect counted_values() == "0 to 11998"
  })
}

// ## A change of rate within an epoch

test "an archive's own change of rate starts a new set" {
  with_tool(() => {
    slower = HeldRecord { start: 100 * utc.second, size: 10_400, hertz: 19_999, divisor: 1000 }
    best = at_20_hertz([(0, 100)]).plus(slower.split(400))
    expect fetch_window(600, [each(best, best.without_rate())])
      == ["exit 0", "set at 0: a 2000", "set at 100: a 10000"]
    expect manifest().sets.map(set => set.sample_rate) == [20.0, 19.999]
  })
}

// It has 20 Hz at first, and 40 Hz in the given seconds. Its epoch gives no rate.
fn with_two_rates(until: Int, from: Int, to: Int) -> Holding {
  faster = HeldRecord { start: from * utc.second, size: (to - from) * 40, hertz: 40 }
  at_20_hertz([(0, until)]).plus(faster.split(400)).without_rate()
}

test "a lower archive may have any rate that the better one supplied in the epoch" {
  with_tool(() => {
    expect fetch_window(600, [with_two_rates(50, 300, 400), with_two_rates(100, 100, 600)])
      == ["exit 0", "set at 0: a 1000, b 1000", "set at 100: b 8000, a 4000, b 8000"]
  })
}

test "a lower archive may not have a rate that the better one didn't supply" {
  with_tool(() => {
    expect fetch_window(600, [with_two_rates(50, 0, 0), with_two_rates(100, 100, 600)])
      == ["exit 1", "set at 0: a 1000, b 1000", "hole 99.975 to 600", "refused b different_rate"]
  })
}

// ## Records that overlap

// It has 0 to 300 s, and then starts again from 290 s, where its first record had the value 5800.
fn starting_again(first: Int) -> Holding {
  again = HeldRecord { start: 290 * utc.second, size: 6400, hertz: 20, first }
  at_20_hertz([(0, 300)]).plus(again.split(400))
}

test "the samples that a step back of the clock costs are listed, and aren't a hole" {
  with_tool(() => {
    expect fetch_window(600, [starting_again(6000), at_20_hertz([(0, 600)])])
      == ["exit 0", "set at 0: a 12000", "refused a overlap"]
    expect refused_spans() == [(289.975, 299.975)]
    expect values("q/XX.ONE..BH").contains(" 5998 5999 6200 6201 ")
    expect Peers.asked.all(line => line.starts_with("a "))
  })
}

test "samples that were merely sent twice aren't listed" {
  with_tool(() => {
    expect fetch_window(600, [starting_again(5800)]) == ["exit 0", "set at 0: a 12000"]
  })
}

// ## Other spellings

test "records with -- as their location are the empty location's" {
  with_tool(() => {
    expect fetch_window(600, [Holding { ..at_20_hertz([(0, 600)]), no_location: "--" }])
      == ["exit 0", "set at 0: a 12000"]
    expect read_file("out/q/XX.ONE..BH.1.csv")?.lines().size == 12_001
  })
}

test "an epoch that starts on a date with no time describes that day's samples" {
  no_location = each("", "--")
  with_tool(() => {
    epochs: List<HeldEpoch> = [HeldEpoch { from: 0 }]
    best = Holding { ..at_20_hertz([(0, 600)]), epochs, no_location, omits_midnight: true }
    expect fetch_window(600, [best]) == ["exit 0", "set at 0: a 12000"]
  })
}

test "an earthquake still needs its time of day" {
  with_tool(() => {
    write_quakes(["q,2020-01-01,0,0,0"])
    run = run_command(plan_command(600))
    expect run.exit_code == 2 and run.stdout == "" and run.stderr.contains("time")
  })
}

// ## Leaving an archive out

test "--without has to name listed archives, and leave one" {
  (options, message) = each(
    ("--without backup", `"backup" isn't in the list of archives`),
    ("--without home --without Mirror", `"Mirror" isn't in the list of archives`),
    ("--without hom --resume", `"hom" isn't in the list of archives`),
    ("--without home,mirror", `"home,mirror" isn't in the list of archives`),
    ("--without=", `"" isn't in the list of archives`),
    ("--without mirror --without home", "no archive would be left"),
  )
  with_tool(() => {
    list_archives(["home", "mirror"])
    expect run_command("{fetch_command(10)} {options}")
      == CommandResult { exit_code: 2, stderr: "quakepatch: --without: {message}\n" }
    expect contents().is_empty() and Peers.calls == []
  })
}

test "a plan doesn't take --without" {
  with_tool(() => {
    run = run_command("{plan_command(10)} --without a")
    expect run.exit_code == 2 and run.stdout == "" and run.stderr.contains("--without")
  })
}

// Runs the command and clears `out` away. Returns all that the user or an archive could see.
fn observe(command: Str) -> (CommandResult, Map<Text, List<u8>>, List<Text>) {
  Peers.calls.clear()
  Peers.asked.clear()
  seen = (run_command(command), contents(), Peers.calls + Peers.asked)
  remove_output()
  seen
}

test "an archive that never answers isn't waited for once it's left out" {
  with_tool(() => {
    set_peer("a", :stall, optional: true)
    started = Clock.monotonic()
    expect fetch_window(600, [at_20_hertz([]), at_20_hertz([(0, 600)])], " --without a")
      == ["exit 0", "set at 0: b 12000"]
    expect Clock.monotonic() - started < 5s and Peers.calls == ["b dataselect", "b station"]

    written = contents()
    remove_output()
    list_archives(["b", "c"])
    expect run_command(fetch_command(600))
      == CommandResult { stdout: "q XX.ONE..BH: 1 set, 0 holes\n" }
    expect contents() == written
  })
}

test "a failing archive that's left out is no trouble, and the next is asked for just the gap" {
  with_tool(() => {
    set_peer("b", :status(503), optional: true)
    holdings = [at_20_hertz([(0, 100)]), at_20_hertz([]), at_20_hertz([(0, 600)])]
    expect fetch_window(600, holdings, " --without b") == ["exit 0", "set at 0: a 2000, c 10000"]
    expect manifest().troubles == []
    expect Peers.asked.filter(line => line.starts_with("c "))
      == ["BHZ", "BHN", "BHE"].map(code => "c XX ONE -- {code} 01:39.975000 10:00.000000")
  })
}

test "the last archive that isn't left out isn't asked for a description if it has no samples" {
  with_tool(() => {
    last = Holding { ..at_20_hertz([]), station_status: 503 }
    expect fetch_window(600, [at_20_hertz([]), last, at_20_hertz([(0, 600)])], " --without c")
      == ["exit 1", "hole 0 to 600"]
    expect Peers.calls == ["a dataselect", "a station", "b dataselect"]
  })
}

type Second = Int where 0 <= it <= 10
data Stock { from: Second, to: Second, is_late: Bool, is_stale: Bool, is_undescribed: Bool }
type Choice = Int where 0 <= it <= 2

fn Stock.holding(self, base: Int) -> Holding {
  scale = if @is_stale { 3000.0 } else { 1500.0 }
  held = steady([(@from, @to)], base, hertz: 20).with_scale(scale)
  Holding {
    ..if @is_late { held.late() } else { held },
    station_status: if @is_undescribed { 404 } else { 200 },
  }
}

// Two choices can't leave out all three archives, and they may be the same one.
test "leaving archives out gives just what a list without them does" (
  stocks: [Stock; 3],
  choices: [Choice; 2],
) {
  set_time_limit(120s)
  names: [Str] = ["a", "b", "c"]
  left_out = choices.map(at => names[at])
  with_tool(() => {
    list_stations(["XX,ONE,00,BH"])
    list_archives(names)
    for at, stock in stocks { Peers.holdings[names[at]] = stock.holding(at * 1000) }
    seen = observe(fetch_command(10) + left_out.map(name => " --without {name}").join(""))
    expect not Peers.calls.any(call => left_out.has(call[..1]))

    list_archives(names.filter(name => not left_out.has(name)))
    expect seen == observe(fetch_command(10))
  })
}

// ## Delays and failures

test "the best archive wins however slow it is, and the jobs wait for it together" {
  with_six_recordings(() => {
    stock_archives()
    set_peer("a", :slow(20s))
    started = Clock.monotonic()
    expect run_command(fetch_command(10)).exit_code == 0
    expect values("main/XX.ONE.00.BH") == patched and values("main/XX.TWO..BH") == patched

    // Each of the four jobs makes two calls to it.
    expect 40s <= Clock.monotonic() - started < 45s
  })
}

test "no more jobs run at once than were asked for" {
  with_six_recordings(() => {
    stock_archives()
    set_peer("a", :slow(20s))
    started = Clock.monotonic()
    expect run_command("{fetch_command(10)} --jobs 2").exit_code == 0
    expect 80s <= Clock.monotonic() - started < 85s
  })
}

test "when an archive fails, the others stand in and the user is told" {
  with_six_recordings(() => {
    stock_archives()
    set_peer("a", each(:down, :stall, :drop, :status(503), :status(404)))
    run = run_command(fetch_command(10))
    expect run.exit_code == 3 and run.stdout.contains("1 set, 0 holes; a: dataselect service: ")
    expect run.stderr == ""
    expect values("main/XX.ONE.00.BH") == "200 201 202 203 204 205 206 307 308 309"
    expect manifest("main/XX.ONE.00.BH").troubles.map(trouble => trouble.archive) == ["a"]
  })
}

test "a trouble names the archive that had it, and only where that archive was needed" {
  with_six_recordings(() => {
    stock_archives()
    set_peer("b", :status(404))
    expect run_command(fetch_command(10)).exit_code == 3
    expect values("main/XX.ONE.00.BH") == "100 101 102 303 304 105 106 107 308 109"
    expect manifest("main/XX.ONE.00.BH").troubles.map(trouble => trouble.archive) == ["b"]
    expect manifest("later/XX.ONE.00.BH").troubles == []
  })
}

// One earthquake at two stations keeps the simulations short.
fn with_two_jobs(scene: fn()) {
  with_six_recordings(() => {
    list_quakes([("main", 0)])
    stock_archives()
    scene()
  })
}

// Checks that each value is the one that its stated source holds for that second, and that only
// trouble can change the outcome.
fn expect_honest(recording_name: Str) {
  found = manifest(recording_name)
  if found.troubles.is_empty() {
    expect values(recording_name) == patched and found.holes == []
  }

  set = found.sets.first() else return

  var expected = List.filled(set.rows, copy "_")
  for source in set.columns[0].sources {
    first = ((utc.parse(source.start) else panic("a time")) - midnight) / utc.second
    base = bases.get(source.archive) else panic("a known archive")
    for i in 0..source.rows { expected[source.first_row + i] = "{base + first + i}" }
  }

  expect values(recording_name) == expected.join(" ")
}

test "whatever fails, a recording that has a manifest is whole and honest" {
  set_time_limit(120s)
  with_two_jobs(() => {
    run = simulate(() => run_command(fetch_command(10)))
    for name in ["main/XX.ONE.00.BH", "main/XX.TWO..BH"] {
      if run.exit_code is 0 | 1 | 3 or read_file("out/{name}.json") is not none {
        expect_honest(name)
      }

      if run.exit_code == 0 { expect values(name) == patched }
    }
  })
}

test "flaky archives never put a value in the wrong place" {
  set_time_limit(120s)
  with_two_jobs(() => {
    for name in ["a", "b", "c"] { set_peer(name, :flaky(60)) }
    run = simulate(only: [], () => run_command(fetch_command(10)))
    names = ["main/XX.ONE.00.BH", "main/XX.TWO..BH"]
    for name in names { expect_honest(name) }
    expect run.exit_code
      == if names.all(name => manifest(name).troubles.is_empty()) { 0 } else { 3 }
  })
}

test "of two runs into one folder, only one writes" {
  set_time_limit(120s)
  with_two_jobs(() => {
    runs = simulate(only: [], () => tasks.map_index(2, _ => run_command(fetch_command(10))))
    expect runs.map(run => run.exit_code).sorted() == [0, 2]
    expect values("main/XX.ONE.00.BH") == patched and values("main/XX.TWO..BH") == patched
  })
}
