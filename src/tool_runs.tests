// Runs the real main on a simulated machine: its input lists, its commands and what it writes.
import io
import json
import server/scenarios {
  CommandResult, Peers, main_host, peer_address, read_file, run_command, write_file,
}
import ./fake_archives { FakeArchives }
import ./main
import ./recording { Manifest }
import ./sample_times { midnight }
import ./utc

with Peers = FakeArchives {}

// The lists start with the earthquake q at midnight, the station XX.ONE..BH and archives a and b.
pub fn with_tool(scene: fn()) {
  scenarios.run(main.main, autostart: false, () => {
    list_quakes([("q", 0)])
    list_stations(["XX,ONE,,BH"])
    list_archives(["a", "b"])
    scene()
  })
}

// ## The input lists

// Every earthquake and station is here, so a window opens at its earthquake's time.
const place = "10,20"

pub fn write_quakes(rows: [Text]) {
  write_file("quakes.csv", "id,time,latitude,longitude,depth\n{rows.join("\n")}")
}

// Each is an id and a second after midnight.
pub fn list_quakes(quakes: [(Str, Int)]) {
  write_quakes(quakes.map(((id, second)) => {
    "{id},{utc.format(midnight + second * utc.second)},{place},0"
  }))
}

// Each is a network, a station, a location and a band.
pub fn list_stations(stations: [Str]) {
  rows = stations.map(codes => "{codes},{place}\n").join("")
  write_file("stations.csv", "network,station,location,band,latitude,longitude\n{rows}")
}

// Each has its directions after its band.
pub fn list_stations_with_directions(stations: [Str]) {
  rows = stations.map(codes => "{codes},{place}\n").join("")
  write_file("stations.csv", "network,station,location,band,directions,latitude,longitude\n{rows}")
}

pub fn list_archives(names: [Str]) {
  entries =
    names.map(name => json.object().put("name", name).put("url", peer_address(name)).finish())
  write_file("archives.json", "[{entries.join(",")}]")
}

// ## Commands, for windows that are so many seconds long

fn inputs(seconds: Int) -> Text {
  "--quakes quakes.csv --stations stations.csv --before 0s --after {seconds - 1}s"
}

pub fn plan_command(seconds: Int) -> Text { "plan {inputs(seconds)}" }

pub fn fetch_command(seconds: Int) -> Text {
  "fetch {inputs(seconds)} --archives archives.json --out out"
}

pub fn resume_command(seconds: Int) -> Text { "{fetch_command(seconds)} --resume" }

// Checks that the command changes nothing in `out`, and calls no archive.
pub fn run_unchanged(command: Str) -> CommandResult {
  (before, calls) = (contents(), copy Peers.calls)
  run = run_command(command)
  expect contents() == before and Peers.asked == [] and Peers.calls == calls
  run
}

// ## What was written

pub fn manifest(recording_name: Str = "q/XX.ONE..BH") -> Manifest {
  json.decode<Manifest>(read_file("out/{recording_name}.json") else panic("there's no manifest"))
}

pub fn remove_output() { main_host().run_function(() => io.remove_tree("out")) }

// Everything in `out`, even if it's hidden. A folder's name ends in a slash.
pub fn contents() -> Map<Text, List<u8>> {
  main_host().edit_disk(disk => {
    var found = Map<Text, List<u8>>()
    for path, bytes in disk.files { found[path] = bytes }
    for path, _ in disk.folders { found["{path}/"] = [] }
    found.retain((path, _) => path.starts_with("out/"))
    found
  })
}
