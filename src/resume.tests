// These tests run the real main on folders that earlier runs wrote.
import json
import server/scenarios { CommandResult, Peers, main_host, peer_address, run_command, write_file }
import ./fake_archives { FakeArchives, Holding }
import ./main
import ./sample_manifests { empty_manifest, time_at, two_rows, whole_manifest }

with scenarios
with Peers = FakeArchives {}

// With these margins, the windows of q, r and s are two seconds long, and touch.
const inputs = "--quakes quakes.csv --stations stations.csv --before 0s --after 1s"

const fetch_command = "fetch {inputs} --archives archives.json --out out"
const resume_command = "{fetch_command} --resume"

const quakes_csv = """
  id,time,latitude,longitude,depth
  q,2020-01-01T00:00:00Z,0,0,0
  r,2020-01-01T00:00:02Z,0,0,0
  s,2020-01-01T00:00:04Z,0,0,0
  """

const stations_csv = "network,station,location,band,latitude,longitude\nXX,ONE,,BH,0,0\n"

fn list_archives(names: [Str]) {
  entries =
    names.map(name => json.object().put("name", name).put("url", peer_address(name)).finish())
  write_file("archives.json", "[{entries.join(",")}]")
}

fn with_tool(scene: fn()) {
  files: [(Str, [u8])] = [("quakes.csv", quakes_csv), ("stations.csv", stations_csv)]
  scenarios.run(main.main, autostart: false, files: files, () => {
    list_archives(["a", "b"])
    scene()
  })
}

// Everything in `out`, even if it's hidden. A folder's name ends in a slash.
fn contents() -> Map<Text, List<u8>> {
  main_host().edit_disk(disk => {
    var found = Map<Text, List<u8>>()
    for path, bytes in disk.files { found[path] = bytes }
    for path, _ in disk.folders { found["{path}/"] = [] }
    found.retain((path, _) => path.starts_with("out/"))
    found
  })
}

fn run_unchanged(command: Str) -> CommandResult {
  before = contents()
  run = run_command(command)
  expect contents() == before and Peers.asked == []
  run
}

fn write_whole(quake: Str, second: Int, archive: Str = "a", troubles: Str = "") {
  write_file("out/{quake}/XX.ONE..BH.1.csv", two_rows(second))
  write_file("out/{quake}/XX.ONE..BH.json", whole_manifest(quake, second, archive, troubles))
}

const answered_503 = `{"archive": "a", "problem": "dataselect service: answered 503"}`

// q has holes, r has a trouble and s is complete.
fn write_one_of_each() {
  write_file("out/q/XX.ONE..BH.json", empty_manifest("q", 0))
  write_whole("r", 2, "b", answered_503)
  write_whole("s", 4)
}

fn plan_line(start: Int, end: Int, quakes: Str) -> Text {
  "XX.ONE..BH {time_at(start)} {time_at(end)} {quakes}\n"
}

// ## Plans

test "a recording with no JSON is planned, and isn't combined across one that's skipped" {
  with_tool(() => {
    write_whole("r", 2)
    write_file("out/q/XX.ONE..BH.1.csv", two_rows(0))
    expect run_unchanged("plan {inputs} --out out")
      == CommandResult { stdout: plan_line(0, 2, "q") + plan_line(4, 6, "s") }
  })
}

test "a recording with a trouble is planned, and one with a hole only on request" {
  with_tool(() => {
    write_one_of_each()
    expect run_unchanged("plan {inputs} --out out")
      == CommandResult { stdout: plan_line(2, 4, "r") }
    expect run_unchanged("plan {inputs} --out out --holes")
      == CommandResult { stdout: plan_line(0, 4, "q r") }
  })
}

test "a folder that doesn't exist counts as empty, and isn't made" {
  with_tool(() => {
    expect run_unchanged("plan {inputs} --out out")
      == CommandResult { stdout: plan_line(0, 6, "q r s") }
  })
}

// ## Refusals

// Each of these refuses the same folders.
fn resuming_command() -> Text { each("plan {inputs} --out out", resume_command) }

fn expect_refused(command: Str, problem: Str) {
  run = run_unchanged(command)
  expect run.exit_code == 2 and run.stdout == ""
  expect run.stderr.starts_with("quakepatch: r XX.ONE..BH: out/r/XX.ONE..BH.json {problem}")
}

test "a recording of another window is refused" {
  command = resuming_command()
  with_tool(() => {
    write_whole("r", 2)
    expect_refused(command.replace("--after 1s", "--after 2s"), "is for another window")
  })
}

test "a recording whose set is missing is refused" {
  command = resuming_command()
  with_tool(() => {
    write_whole("q", 0)
    write_file("out/r/XX.ONE..BH.json", whole_manifest("r", 2))
    write_whole("s", 4)
    expect_refused(command, "lists XX.ONE..BH.1.csv, which is missing")
  })
}

test "a JSON that's damaged, or is another recording's, is refused" {
  command = resuming_command()
  (text, problem) = each(
    (copy "", "can't be read"),
    (whole_manifest("s", 2), "is for another earthquake"),
    (whole_manifest("r", 2).replace(`ONE..BH"`, `TWO..BH"`), "is for another station"),
    (empty_manifest("r", 2).replace("BHN", "BH1"), "is for other directions"),
    (whole_manifest("r", 2).replace("XX.ONE..BH.1.csv", "../../quakes.csv"), "can't be read"),
  )
  with_tool(() => {
    write_whole("r", 2)
    write_file("out/r/XX.ONE..BH.json", text)
    expect_refused(command, problem)
  })
}

test "a JSON that can't be opened doesn't count as missing" {
  command = resuming_command()
  with_tool(() => {
    write_whole("r", 2)
    main_host().edit_disk(disk => disk.denied.push("out/r/XX.ONE..BH.json"))
    expect_refused(command, "can't be read")
  })
}

test "a plan's --holes needs a folder" {
  with_tool(() => {
    run = run_unchanged("plan {inputs} --holes")
    expect run.exit_code == 2 and run.stdout == "" and run.stderr.contains("--holes needs --out")
  })
}

test "a fetch's --holes needs --resume" {
  with_tool(() => {
    expect run_unchanged("{fetch_command} --holes")
      == CommandResult { exit_code: 2, stderr: "quakepatch: --holes needs --resume\n" }
  })
}

// ## What's fetched

test "recordings that are skipped still count for the exit code" {
  with_tool(() => {
    write_file("out/q/XX.ONE..BH.json", empty_manifest("q", 0))
    write_whole("r", 2)
    write_whole("s", 4)
    list_archives(each(["a", "b"], ["b", "c"]))
    expect run_unchanged(resume_command)
      == CommandResult { exit_code: 1, stdout: "skipped 3, saved 0, kept 0\n" }
  })
}

test "a resume into a new folder writes what a fresh run does" {
  with_tool(() => {
    Peers.holdings["a"] = Holding { base: 100, ranges: [(0, 5)] }
    fresh = run_command(fetch_command)
    expected = contents()
    main_host().run_function(() => io.remove_tree("out"))
    expect run_command(resume_command)
      == CommandResult { exit_code: 1, stdout: "{fresh.stdout}skipped 0, saved 3, kept 0\n" }
    expect contents() == expected
  })
}

test "the sets of a recording with no JSON are cleared away" {
  with_tool(() => {
    for name in ["1.csv", "12.csv", "1.filtered.csv"] { write_file("out/q/XX.ONE..BH.{name}", "x") }
    expect run_command(resume_command).exit_code == 1
    expect contents().keys().filter(path => path.starts_with("out/q/XX")).sorted()
      == ["out/q/XX.ONE..BH.1.filtered.csv", "out/q/XX.ONE..BH.json"]
  })
}

type State = absent | complete | holed | troubled

test "a resume asks once for just the windows that it needs, and changes no others" {
  (states, with_holes) = ([each(State.all), each(State.all), each(State.all)], each(false, true))
  with_tool(() => {
    Peers.holdings["a"] = Holding { base: 100, ranges: [(0, 6)] }
    write_whole("unplanned", 0, "b", answered_503)
    write_file("out/q/XX.TWO..BH.json", "not a manifest")

    var wanted = List<Text>(), seconds = List<Int>()
    for at, quake in ["q", "r", "s"] {
      match states[at] {
        :absent => {}
        :complete => write_whole(quake, at * 2)
        :holed => write_file("out/{quake}/XX.ONE..BH.json", empty_manifest(quake, at * 2))
        :troubled => write_whole(quake, at * 2, "b", answered_503)
      }

      if states[at] is :complete or (states[at] is :holed and not with_holes) { continue }
      wanted.push("out/{quake}/XX.ONE..BH.")
      seconds.extend([at * 2, at * 2 + 1])
    }

    before = contents()
    run = run_command(if with_holes { "{resume_command} --holes" } else { resume_command })
    expect run.stdout.lines().last() == "skipped {3 - wanted.size}, saved {wanted.size}, kept 0"
    expect run.stdout.lines().size == wanted.size + 1
    expect run.exit_code == if states.has(:holed) and not with_holes { 1 } else { 0 }

    after = contents()
    for path, bytes in before {
      expect (after.get(path) == bytes) != wanted.any(prefix => path.starts_with(prefix))
    }

    for code in ["BHZ", "BHN", "BHE"] { expect seconds_asked(code) == seconds }
  })
}

// Each second that any archive was asked for, as often as it was.
fn seconds_asked(code: Str) -> List<Int> {
  var seconds = List<Int>()
  for line in Peers.asked.filter(line => line.contains(code)) {
    [from, to] = line.words().list()[5..].map(time => time[3..5].to_int() else panic("a second"))
      else panic("a line has two times")
    for second in from..to { seconds.push(second) }
  }

  seconds.sorted()
}
