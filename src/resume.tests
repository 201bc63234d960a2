// These tests run the real main on folders that earlier runs wrote.
import json
import sim
import tasks
import server/scenarios {
  CommandResult, Peers, main_host, read_file, remove_file, set_peer, start_command, wait,
  run_command, write_file,
}
import ./channel { Reason }
import ./fake_archives { FakeArchives, Holding, at_20_hertz, steady }
import ./sample_manifests { empty_manifest, time_at, two_rows, whole_manifest }
import ./tool_runs {
  contents, fetch_command, list_archives, list_quakes, list_stations_with_directions, manifest,
  plan_command, remove_output, resume_command, run_unchanged, with_tool,
}

with scenarios
with Peers = FakeArchives {}

// With windows of two seconds, theirs touch.
const three_quakes: [(Str, Int)] = [("q", 0), ("r", 2), ("s", 4)]

fn with_three_quakes(scene: fn()) {
  with_tool(() => {
    list_quakes(three_quakes)
    scene()
  })
}

fn write_whole(quake: Str, second: Int, archive: Str = "a", troubles: Str = "") {
  write_file("out/{quake}/XX.ONE..BH.1.csv", two_rows(second))
  write_file("out/{quake}/XX.ONE..BH.json", whole_manifest(quake, second, archive, troubles))
}

const answered_503 = `{"archive": "a", "problem": "dataselect service: answered 503"}`

// q has holes, r has a trouble and s is complete.
fn write_one_of_each() {
  write_file("out/q/XX.ONE..BH.json", empty_manifest("q", 0))
  write_whole("r", 2, "b", answered_503)
  write_whole("s", 4)
}

fn plan_line(start: Int, end: Int, quakes: Str) -> Text {
  "XX.ONE..BH {time_at(start)} {time_at(end)} {quakes}\n"
}

// ## Plans

test "a recording with no JSON is planned, and isn't combined across one that's skipped" {
  with_three_quakes(() => {
    write_whole("r", 2)
    write_file("out/q/XX.ONE..BH.1.csv", two_rows(0))
    expect run_unchanged("{plan_command(2)} --out out")
      == CommandResult { stdout: plan_line(0, 2, "q") + plan_line(4, 6, "s") }
  })
}

test "a recording with a trouble is planned, and one with a hole only on request" {
  with_three_quakes(() => {
    write_one_of_each()
    expect run_unchanged("{plan_command(2)} --out out")
      == CommandResult { stdout: plan_line(2, 4, "r") }
    expect run_unchanged("{plan_command(2)} --out out --holes")
      == CommandResult { stdout: plan_line(0, 4, "q r") }
  })
}

test "a folder that doesn't exist counts as empty, and isn't made" {
  with_three_quakes(() => {
    expect run_unchanged("{plan_command(2)} --out out")
      == CommandResult { stdout: plan_line(0, 6, "q r s") }
  })
}

// ## Refusals

// Each of these refuses the same folders.
fn resuming_command(seconds: Int = 2) -> Text {
  each("{plan_command(seconds)} --out out", resume_command(seconds))
}

fn expect_refused(command: Str, problem: Str) {
  run = run_unchanged(command)
  expect run.exit_code == 2 and run.stdout == ""
  expect run.stderr.starts_with("quakepatch: r XX.ONE..BH: out/r/XX.ONE..BH.json {problem}")
}

test "a recording of another window is refused" {
  command = resuming_command(seconds: 3)
  with_three_quakes(() => {
    write_whole("r", 2)
    expect_refused(command, "is for another window")
  })
}

test "a recording whose set is missing is refused" {
  command = resuming_command()
  with_three_quakes(() => {
    write_whole("q", 0)
    write_file("out/r/XX.ONE..BH.json", whole_manifest("r", 2))
    write_whole("s", 4)
    expect_refused(command, "lists XX.ONE..BH.1.csv, which is missing")
  })
}

test "a JSON that's damaged, or is another recording's, is refused" {
  command = resuming_command()
  (text, problem) = each(
    (copy "", "can't be read"),
    (whole_manifest("s", 2), "is for another earthquake"),
    (whole_manifest("r", 2).replace(`ONE..BH"`, `TWO..BH"`), "is for another station"),
    (empty_manifest("r", 2).replace("BHN", "BH1"), "is for other directions"),
    (whole_manifest("r", 2).replace("XX.ONE..BH.1.csv", "../../quakes.csv"), "can't be read"),
  )
  with_three_quakes(() => {
    write_whole("r", 2)
    write_file("out/r/XX.ONE..BH.json", text)
    expect_refused(command, problem)
  })
}

test "a recording is refused once its station has other directions" {
  with_tool(() => {
    write_whole("q", 0)
    list_stations_with_directions(["XX,ONE,,BH,Z12"])
    run = run_unchanged(resume_command(2))
    expect run.exit_code == 2 and run.stdout == "" and run.stderr.contains("other directions")
  })
}

test "a JSON that can't be opened doesn't count as missing" {
  command = resuming_command()
  with_three_quakes(() => {
    write_whole("r", 2)
    main_host().edit_disk(disk => disk.denied.push("out/r/XX.ONE..BH.json"))
    expect_refused(command, "can't be read")
  })
}

test "a plan's --holes needs a folder" {
  with_three_quakes(() => {
    run = run_unchanged("{plan_command(2)} --holes")
    expect run.exit_code == 2 and run.stdout == "" and run.stderr.contains("--holes needs --out")
  })
}

test "a fetch's --holes needs --resume" {
  with_three_quakes(() => {
    expect run_unchanged("{fetch_command(2)} --holes")
      == CommandResult { exit_code: 2, stderr: "quakepatch: --holes needs --resume\n" }
  })
}

// ## What's fetched

test "recordings that are skipped still count for the exit code" {
  with_three_quakes(() => {
    write_file("out/q/XX.ONE..BH.json", empty_manifest("q", 0))
    write_whole("r", 2)
    write_whole("s", 4)
    list_archives(each(["a", "b"], ["b", "c"]))
    expect run_unchanged(resume_command(2))
      == CommandResult { exit_code: 1, stdout: "skipped 3, saved 0, kept 0\n" }
  })
}

// Earlier versions of the program wrote these.
test "a recording that was saved with a scale of 0 still resumes" {
  with_tool(() => {
    write_file("out/q/XX.ONE..BH.1.csv", two_rows(0))
    write_file("out/q/XX.ONE..BH.json", whole_manifest("q", 0).replace("1500", "0"))
    expect run_unchanged("{resume_command(2)} --holes")
      == CommandResult { stdout: "skipped 1, saved 0, kept 0\n" }
    expect run_unchanged("{plan_command(2)} --out out --holes") == CommandResult {}
  })
}

// The JSON, with one piece refused in each direction.
fn with_refusals(text: Str, archive: Str, reason: Reason) -> Text {
  entries = ["BHZ", "BHN", "BHE"].map(channel => {
    json.object()
      .put("channel", channel)
      .put("archive", archive)
      .put("reason", reason.name)
      .put("start", time_at(0))
      .put("end", "2020-01-01T00:00:01.500000Z")
      .finish()
  })

  expect text.contains(`"refused": []`)
  text.replace(`"refused": []`, "\"refused\": [{entries.join(",")}]")
}

test "a recording whose samples were all refused is fetched again only with --holes" {
  with_tool(() => {
    text = with_refusals(empty_manifest("q", 0), "b", :different_instrument)
    write_file("out/q/XX.ONE..BH.json", text)
    expect run_unchanged(resume_command(2))
      == CommandResult { exit_code: 1, stdout: "skipped 1, saved 0, kept 0\n" }
    expect run_unchanged("{plan_command(2)} --out out --holes")
      == CommandResult { stdout: plan_line(0, 2, "q") }
  })
}

test "a recording in which a lower archive stood in for undescribed samples is skipped" {
  with_tool(() => {
    text = with_refusals(whole_manifest("q", 0, "b"), "a", :undescribed)
    write_file("out/q/XX.ONE..BH.1.csv", two_rows(0))
    write_file("out/q/XX.ONE..BH.json", text)
    expect run_unchanged("{resume_command(2)} --holes")
      == CommandResult { stdout: "skipped 1, saved 0, kept 0\n" }
  })
}

test "the same directions in another order are the same, and what's skipped keeps its order" {
  with_three_quakes(() => {
    write_whole("q", 0)
    list_stations_with_directions(["XX,ONE,,BH,ENZ"])
    stock("a", steady([(0, 6)], base: 100))
    run = run_command(resume_command(2))
    expect run.exit_code == 0 and run.stdout.ends_with("skipped 1, saved 2, kept 0\n")
    expect read_file("out/q/XX.ONE..BH.1.csv") == two_rows(0)
    expect read_file("out/r/XX.ONE..BH.1.csv")?.lines().first() == "time,BHE,BHN,BHZ"
  })
}

test "a resume into a new folder writes what a fresh run does" {
  with_three_quakes(() => {
    Peers.holdings["a"] = steady([(0, 5)], base: 100)
    fresh = run_command(fetch_command(2))
    expected = contents()
    remove_output()
    expect run_command(resume_command(2))
      == CommandResult { exit_code: 1, stdout: "{fresh.stdout}skipped 0, saved 3, kept 0\n" }
    expect contents() == expected
  })
}

test "the sets of a recording with no JSON are cleared away" {
  with_three_quakes(() => {
    for name in ["1.csv", "12.csv", "1.filtered.csv"] { write_file("out/q/XX.ONE..BH.{name}", "x") }
    expect run_command(resume_command(2)).exit_code == 1
    expect contents().keys().filter(path => path.starts_with("out/q/XX")).sorted()
      == ["out/q/XX.ONE..BH.1.filtered.csv", "out/q/XX.ONE..BH.json"]
  })
}

type State = absent | complete | holed | troubled

test "a resume asks once for just the windows that it needs, and changes no others" {
  (states, with_holes) = ([each(State.all), each(State.all), each(State.all)], each(false, true))
  with_three_quakes(() => {
    Peers.holdings["a"] = steady([(0, 6)], base: 100)
    write_whole("unplanned", 0, "b", answered_503)
    write_file("out/q/XX.TWO..BH.json", "not a manifest")

    var wanted = List<Text>(), seconds = List<Int>()
    for at, quake in ["q", "r", "s"] {
      match states[at] {
        :absent => {}
        :complete => write_whole(quake, at * 2)
        :holed => write_file("out/{quake}/XX.ONE..BH.json", empty_manifest(quake, at * 2))
        :troubled => write_whole(quake, at * 2, "b", answered_503)
      }

      if states[at] is :complete or (states[at] is :holed and not with_holes) { continue }
      wanted.push("out/{quake}/XX.ONE..BH.")
      seconds.extend([at * 2, at * 2 + 1])
    }

    before = contents()
    run = run_command(if with_holes { "{resume_command(2)} --holes" } else { resume_command(2) })
    expect run.stdout.lines().last() == "skipped {3 - wanted.size}, saved {wanted.size}, kept 0"
    expect run.stdout.lines().size == wanted.size + 1
    expect run.exit_code == if states.has(:holed) and not with_holes { 1 } else { 0 }

    after = contents()
    for path, bytes in before {
      expect (after.get(path) == bytes) != wanted.any(prefix => path.starts_with(prefix))
    }

    for code in ["BHZ", "BHN", "BHE"] { expect seconds_asked(code) == seconds }
  })
}

// Each second that any archive was asked for, as often as it was.
fn seconds_asked(code: Str) -> List<Int> {
  var seconds = List<Int>()
  for line in Peers.asked.filter(line => line.contains(code)) {
    [from, to] = line.words().list()[5..].map(time => time[3..5].to_int() else panic("a second"))
      else panic("a line has two times")
    for second in from..to { seconds.push(second) }
  }

  seconds.sorted()
}

// ## What's saved

fn stock(archive: Str, holding: Holding) {
  set_peer(archive, :ok)
  Peers.holdings[archive] = holding
}

// Each set's sources, which are the same for every direction.
fn sources() -> List<Text> {
  manifest().sets.map(set => {
    expect set.columns.size == 3 and set.columns.all(c => c.sources == set.columns[0].sources)
    set.columns[0].sources.map(source => "{source.archive} {source.rows}").join(", ")
  })
}

fn rows() -> List<Text> {
  csv = read_file("out/q/XX.ONE..BH.1.csv") else panic("there's no set")
  csv.lines()[1..].map(line => copy line)
}

fn fetch_while_a_is_down() {
  set_peer("a", :status(503))
  stock("b", at_20_hertz([(0, 600)], base: 200_000))
  expect run_command(fetch_command(600)).exit_code == 3 and sources() == ["b 12000"]
  Peers.asked.clear()
}

// Returns what the resume printed after "kept".
fn expect_kept(command: Str, exit_code: Int) -> Text {
  before = contents()
  run = run_command(command)
  expect run.exit_code == exit_code and run.stderr == "" and contents() == before
  [line, "skipped 0, saved 0, kept 1"] = run.stdout.lines() else panic("it printed {run.stdout}")
  line.strip_prefix("q XX.ONE..BH: kept") else panic("it printed {line}")
}

test "an archive that has come back replaces its stand-in, and then there's nothing to do" {
  with_tool(() => {
    fetch_while_a_is_down()
    stock("a", at_20_hertz([(0, 600)], base: 100_000))
    expect run_command(resume_command(600))
      == CommandResult { stdout: "q XX.ONE..BH: 1 set, 0 holes\nskipped 0, saved 1, kept 0\n" }
    expect sources() == ["a 12000"] and manifest().troubles == []
    expect rows().map(row => copy row[row.find_or_end(',') + 1..])
      == List.filled_by(12_000, at => { "{100_000 + at},{100_000 + at},{100_000 + at}" })
    expect Peers.asked.all(line => line.starts_with("a "))

    Peers.asked.clear()
    expect run_unchanged(resume_command(600))
      == CommandResult { stdout: "skipped 1, saved 0, kept 0\n" }
  })
}

const a_is_down = "; a: dataselect service: answered 503"
const b_is_down = "; b: dataselect service: answered 503"

test "a recording is kept while every archive is down" {
  with_tool(() => {
    fetch_while_a_is_down()
    set_peer("b", :status(503))
    expect expect_kept(resume_command(600), 3) == a_is_down + b_is_down
  })
}

test "a recording is kept if the archives now have nothing, and its old trouble still counts" {
  with_tool(() => {
    fetch_while_a_is_down()
    for archive in ["a", "b"] { stock(archive, at_20_hertz([])) }
    expect expect_kept(resume_command(600), 3) == ""
  })
}

test "a recording is kept if a better archive has only part of it" {
  with_tool(() => {
    fetch_while_a_is_down()
    stock("a", at_20_hertz([(0, 100)], base: 100_000))
    set_peer("b", :status(503))
    expect expect_kept(resume_command(600), 3) == b_is_down
  })
}

test "a recording is kept if its samples are now undescribed" {
  with_tool(() => {
    fetch_while_a_is_down()
    stock("a", at_20_hertz([]))
    Peers.holdings["b"].station_status = 503
    expect expect_kept(resume_command(600), 3) == "; b: station service: answered 503"
  })
}

test "samples that a better archive's answer has refused are given up" {
  with_tool(() => {
    fetch_while_a_is_down()
    stock("a", at_20_hertz([(0, 200)], base: 100_000).doubling_at(300))
    stdout = "q XX.ONE..BH: 1 set, 3 holes\nskipped 0, saved 1, kept 0\n"
    expect run_command(resume_command(600)) == CommandResult { exit_code: 1, stdout }
    expect sources() == ["a 4000, b 2000"] and rows().size == 6000
    expect manifest().refused.map(refused => (refused.archive, refused.reason, refused.start))
      == List.filled(3, (copy "b", Reason.different_instrument, copy "2020-01-01T00:05:00.000000Z"))
    expect manifest().holes.all(hole => hole.end == manifest().end)
  })
}

test "a better archive's scale of 0 costs a resume none of the stand-in's samples" {
  with_tool(() => {
    set_peer("a", :status(403))
    stock("b", at_20_hertz([(0, 600)], base: 200_000))
    expect run_command(fetch_command(600)).exit_code == 3

    stock("a", at_20_hertz([]).with_scale(0.0))
    expect run_command(resume_command(600)) == CommandResult { stdout: saved_whole }
    expect sources() == ["b 12000"] and rows().size == 12_000 and manifest().refused == []
  })
}

const my_file = "out/q/XX.ONE..BH.2.filtered.csv"

test "late data fills a hole on request, and the set that's left over is removed" {
  with_tool(() => {
    stock("a", at_20_hertz([(0, 100)], base: 100_000))
    stock("b", at_20_hertz([(110, 700)], base: 200_000).late())
    expect run_command(fetch_command(600)).exit_code == 1 and sources() == ["a 2000", "b 9800"]
    write_file(my_file, "mine")

    stock("a", at_20_hertz([(0, 600)], base: 100_000))
    Peers.asked.clear()
    expect run_unchanged(resume_command(600)).exit_code == 1
    expect run_command("{resume_command(600)} --holes").exit_code == 0
    expect sources() == ["a 12000"] and rows().size == 12_000 and read_file(my_file) == "mine"
    expect contents().keys().sorted()
      == ["out/", "out/q/", "out/q/XX.ONE..BH.1.csv", my_file, "out/q/XX.ONE..BH.json"]
  })
}

test "samples aren't swapped for a lower archive's, until theirs is off the list" {
  with_tool(() => {
    stock("a", at_20_hertz([(0, 100)], base: 100_000))
    stock("b", at_20_hertz([(0, 300)], base: 200_000))
    expect run_command(fetch_command(600)).exit_code == 1

    set_peer("a", :status(503))
    stock("b", at_20_hertz([(0, 600)], base: 200_000))
    expect expect_kept("{resume_command(600)} --holes", 3) == a_is_down

    list_archives(["b"])
    expect run_command("{resume_command(600)} --holes").exit_code == 0
    expect sources() == ["b 12000"]
  })
}

test "a recording that's kept with no trouble, old or new, gives exit code 1 for its holes" {
  with_tool(() => {
    stock("a", at_20_hertz([(0, 100)], base: 100_000))
    expect run_command(fetch_command(600)).exit_code == 1
    stock("a", at_20_hertz([(1, 600)], base: 100_000))
    expect expect_kept("{resume_command(600)} --holes", 1) == ""
  })
}

test "the windows of one span are saved or kept each on its own" {
  with_three_quakes(() => {
    write_whole("q", 0, "b", answered_503)
    write_whole("r", 2, "b", answered_503)
    stock("a", steady([(0, 3), (4, 6)], base: 100))
    stdout = """
      q XX.ONE..BH: 1 set, 0 holes
      r XX.ONE..BH: kept
      s XX.ONE..BH: 1 set, 0 holes
      skipped 0, saved 2, kept 1

      """
    expect run_command(resume_command(2)) == CommandResult { exit_code: 3, stdout }
    expect read_file("out/r/XX.ONE..BH.1.csv") == two_rows(2)
  })
}

// ## Leaving an archive out

test "leaving an archive out doesn't have complete recordings fetched, or those with holes" {
  with_three_quakes(() => {
    write_whole("r", 2)
    write_whole("s", 4)
    list_quakes(three_quakes[1..])
    expect run_unchanged("{resume_command(2)} --without b --without b")
      == CommandResult { stdout: "skipped 2, saved 0, kept 0\n" }

    write_file("out/q/XX.ONE..BH.json", empty_manifest("q", 0))
    list_quakes(three_quakes)
    expect run_unchanged("{resume_command(2)} --without {each("a", "b")}")
      == CommandResult { exit_code: 1, stdout: "skipped 3, saved 0, kept 0\n" }
  })
}

test "a wrong --without is refused before any stopped replacement is finished" {
  with_three_quakes(() => {
    write_half_replaced("r", 2)
    run = run_unchanged("{resume_command(2)} {each("--without c", "--without a --without b")}")
    expect run.exit_code == 2 and run.stderr.starts_with("quakepatch: --without: ")
  })
}

const saved_whole = "q XX.ONE..BH: 1 set, 0 holes\nskipped 0, saved 1, kept 0\n"

test "archives that were left out are back in the next run" {
  with_tool(() => {
    list_archives(["a", "b", "c"])
    stock("a", at_20_hertz([(0, 100)], base: 100_000))
    stock("b", at_20_hertz([(0, 600)], base: 200_000))
    Peers.holdings["c"] = at_20_hertz([(0, 600)], base: 300_000)
    expect run_command("{fetch_command(600)} --without c --without b")
      == CommandResult { exit_code: 1, stdout: "q XX.ONE..BH: 1 set, 3 holes\n" }
    expect run_command("{resume_command(600)} --holes") == CommandResult { stdout: saved_whole }
    expect sources() == ["a 2000, b 10000"]
  })
}

test "a resume without the archive that failed clears its trouble" {
  with_tool(() => {
    fetch_while_a_is_down()
    expect run_command("{resume_command(600)} --without a") == CommandResult { stdout: saved_whole }
    expect sources() == ["b 12000"] and manifest().troubles == []
    expect Peers.calls.all(call => call.starts_with("b "))
  })
}

test "samples from an archive that's left out aren't swapped for a lower one's" {
  with_tool(() => {
    stock("a", at_20_hertz([(0, 100)], base: 100_000))
    Peers.holdings["b"] = at_20_hertz([(0, 600)], base: 200_000)
    expect run_command("{fetch_command(600)} --without b").exit_code == 1
    expect expect_kept("{resume_command(600)} --holes --without a", 1) == ""
  })
}

test "samples from an archive that's left out give way to a better one's, if it has them all" {
  with_tool(() => {
    fetch_while_a_is_down()
    stock("a", at_20_hertz([(0, 599)], base: 100_000))
    expect expect_kept("{resume_command(600)} --without b", 3) == ""

    stock("a", at_20_hertz([(0, 600)], base: 100_000))
    expect run_command("{resume_command(600)} --without b") == CommandResult { stdout: saved_whole }
    expect sources() == ["a 12000"]
  })
}

// ## Interruptions

const short_resume = "{resume_command(10)} --holes"

// Leaves a recording with two sets and a hole, which archive a can now replace with one set.
// Returns the folder's contents as they are, and as they would be after that.
fn prepare_replacement() -> [Map<Text, List<u8>>; 2] {
  write_file(my_file, "mine")
  stock("a", at_20_hertz([(0, 10)], base: 100_000))
  expect run_command(short_resume).exit_code == 0
  replaced = contents()

  remove_file("out/q/XX.ONE..BH.json")
  stock("a", at_20_hertz([(0, 2)], base: 100_000))
  stock("b", at_20_hertz([(3, 12)], base: 200_000).late())
  expect run_command(short_resume).exit_code == 1 and sources() == ["a 40", "b 140"]
  stock("a", at_20_hertz([(0, 10)], base: 100_000))
  [contents(), replaced]
}

fn resume_with_no_archives() -> CommandResult {
  for archive in ["a", "b"] { set_peer(archive, :status(503), optional: true) }
  run_command(short_resume)
}

const disk_faults: List<sim.FaultKind> = [:crash, :power_loss, :error, :cut_short]

test "wherever a replacement stops, the next resume ends with the old recording or the new" {
  set_time_limit(120s)
  with_tool(() => {
    versions = prepare_replacement()
    run = simulate(only: disk_faults, () => run_command(short_resume))
    if run.exit_code == 0 { expect contents() == versions[1] }

    var in_sight = contents()
    in_sight.retain((path, _) => not path.contains("/."))
    if in_sight.has("out/q/XX.ONE..BH.json") { expect versions.has(in_sight) }

    resumed = resume_with_no_archives()
    if contents() == versions[0] {
      expect resumed.exit_code == 3
    } else {
      expect contents() == versions[1]
      expect resumed == CommandResult { stdout: "skipped 1, saved 0, kept 0\n" }
    }
  })
}

// After other faults the simulation may cut the power once the plan ends, which changes the folder.
test "wherever a replacement is killed, a plan gives what the next resume would ask for" {
  set_time_limit(120s)
  with_tool(() => {
    versions = prepare_replacement()
    _ = simulate(only: [:crash], () => run_command(short_resume))
    Peers.asked.clear()
    planned = run_unchanged("{plan_command(10)} --out out --holes")

    _ = resume_with_no_archives()
    stdout = if contents() == versions[0] { plan_line(0, 10, "q") } else { "" }
    expect planned == CommandResult { stdout }
  })
}

test "wherever a first run stops, a resume ends with what it would have written" {
  set_time_limit(120s)
  with_three_quakes(() => {
    stock("a", steady([(0, 6)], base: 100))
    expect run_command(fetch_command(2)).exit_code == 0
    expected = contents()
    remove_output()

    _ = simulate(only: disk_faults, () => run_command(fetch_command(2)))
    expect run_command(resume_command(2)).exit_code == 0 and contents() == expected
  })
}

// The replacement has got as far as moving the old JSON away.
fn write_half_replaced(quake: Str, second: Int) {
  working = "out/{quake}/.XX.ONE..BH.replacing"
  write_file("out/{quake}/XX.ONE..BH.1.csv", "the old set")
  write_file("{working}/old-manifest", whole_manifest(quake, second, "b", answered_503))
  write_file("{working}/new-manifest", whole_manifest(quake, second))
  write_file("{working}/XX.ONE..BH.1.csv", two_rows(second))
}

test "a plan takes a stopped replacement as finished, and leaves it as it is" {
  with_tool(() => {
    list_quakes(three_quakes[..2])
    write_half_replaced("q", 0)
    expect run_unchanged("{plan_command(2)} --out out")
      == CommandResult { stdout: plan_line(2, 4, "r") }
  })
}

test "a resume finishes a stopped replacement, and leaves just the new set and its JSON" {
  with_tool(() => {
    write_half_replaced("q", 0)
    expect run_command(resume_command(2))
      == CommandResult { stdout: "skipped 1, saved 0, kept 0\n" }
    expect contents().keys().sorted()
      == ["out/", "out/q/", "out/q/XX.ONE..BH.1.csv", "out/q/XX.ONE..BH.json"]
    expect read_file("out/q/XX.ONE..BH.1.csv") == two_rows(0)
    expect read_file("out/q/XX.ONE..BH.json") == whole_manifest("q", 0) and Peers.calls == []
  })
}

test "a refusal comes before any stopped replacement is finished" {
  with_three_quakes(() => {
    write_half_replaced("r", 2)
    write_file("out/s/XX.ONE..BH.json", "damaged")
    expect run_unchanged(resume_command(2)).exit_code == 2

    other_window = run_unchanged(resume_command(3))
    expect other_window.exit_code == 2 and other_window.stderr.contains("/new-manifest is for")
  })
}

test "a stopped replacement outside the plan waits for a resume that has it" {
  with_three_quakes(() => {
    write_whole("q", 0)
    write_whole("s", 4)
    write_half_replaced("r", 2)
    list_quakes(three_quakes[..1])
    expect run_unchanged(resume_command(2)).exit_code == 0

    list_quakes(three_quakes)
    expect run_command(resume_command(2))
      == CommandResult { stdout: "skipped 3, saved 0, kept 0\n" }
    expect read_file("out/r/XX.ONE..BH.1.csv") == two_rows(2)
  })
}

test "a failure to write stops the other jobs, which don't blame their archives" {
  with_three_quakes(() => {
    write_file("out/q/XX.ONE..BH.1.csv/notes", "a folder is in the way of the set")
    write_whole("r", 2)
    write_whole("s", 4, "b", answered_503)
    stock("a", steady([(0, 2)], base: 100))
    set_peer("b", :slow(20s))
    before = contents()
    run = run_command(resume_command(2))
    expect run.exit_code == 4 and run.stdout == "" and contents() == before
  })
}

test "of two resumes of one folder, only one replaces the recording" {
  set_time_limit(120s)
  with_tool(() => {
    versions = prepare_replacement()
    set_peer("a", :slow(20s))  // This makes the runs overlap, however late one of them starts.
    runs = simulate(only: [], () => tasks.map_index(2, _ => run_command(short_resume)))
    expect runs.map(run => run.exit_code).sorted() == [0, 2] and contents() == versions[1]
  })
}

test "a plan doesn't read a folder that a fetch is using" {
  with_three_quakes(() => {
    set_peer("a", :slow(10s))
    fetching = start_command(resume_command(2))
    wait(1s)
    stderr = "quakepatch: --out: another run is using the folder\n"
    expect run_command("{plan_command(2)} --out out") == CommandResult { exit_code: 2, stderr }
    expect fetching.wait_for_exit(1m) == 1
  })
}
