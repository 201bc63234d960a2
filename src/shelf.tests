import system { FakeDisk }
import ./sample_manifests { station_one }
import ./sample_replies { empty_patchwork, epochs, record }
import ./sample_times { ms }

with Fs, Disk, FileInfo, FileControl = FakeDisk.new()

fn the_shelf() -> Shelf {
  Shelf { folder: "out/q", quake: "q", station: station_one() }
}

fn the_window() -> Span { ms(0, 9000) }

// Each set has one sample, from a clock of its own.
fn findings(sets: Int, value: Int) -> Findings {
  var work = empty_patchwork(0, 9000)
  work.patch(0, List.filled_by(sets, at => record(at * 2333, [value])), epochs())
  Findings { station: station_one(), archives: ["a"], work, troubles: [] }
}

const other_files: List<Text> = [
  "XX.ONE..BH.2.filtered.csv",
  "XX.ONE..BH.02.csv",
  "XX.ONE..BH.0.csv",
  "XX.ONE..BH..csv",
  "XX.ONE..BH.2.csv.bak",
  "XX.ONE..BH.7.csv/notes",
  "XX.ONE..HH.2.csv",
]

// Returns the files of a folder that has just this recording, beside files that aren't its own.
fn start_with(found: Findings) -> Map<Text, List<u8>> {
  io.remove_tree("out")
  io.make_folders("out/q/XX.ONE..BH.7.csv")
  for name in other_files { io.Folder.open_to_edit("out/q").save(name, "mine") }
  _ = the_shelf().save(the_window(), found)
  Fs.files
}

fn visible_files() -> Map<Text, List<u8>> {
  var files = Fs.files
  files.retain((path, _) => not path.contains("/."))
  files
}

test "a replacement leaves what a fresh save would, and touches no other file" {
  (old_sets, new_sets) = (each(0..4), each(0..4))
  expected = start_with(findings(new_sets, 2))
  expect expected.size == other_files.size + new_sets + 1

  _ = start_with(findings(old_sets, 1))
  _ = the_shelf().replace(the_window(), findings(new_sets, 2))
  expect Fs.files == expected and not io.exists(the_shelf().working_folder())
}

type Stop = kill | power_loss | failure

// Runs `work` until it has made so many changes, and returns whether it was stopped. After a kill
// no change gets through, but none is lost.
fn stop_after<E>(changes: Int, stop: Stop, work: fn() fails E) -> Bool {
  match stop {
    :kill => Disk.failing_changes = [changes] + List.filled(1000, 0)
    :power_loss => Disk.power_loss_after = changes
    :failure => Disk.failing_changes = [changes]
  }

  var was_stopped = false
  work() catch _ { was_stopped = true }
  Disk.failing_changes = []
  Disk.power_loss_after = -1
  was_stopped
}

// Checks that what's in sight is one of the two recordings, if it has a manifest, and that `read`
// finds one of them in any case.
fn expect_one_of(versions: [Map<Text, List<u8>>]) -> Earlier {
  if io.exists(the_shelf().manifest_file()) { expect versions.has(visible_files()) }
  the_shelf().read(the_window()) else panic("the recording is lost")
}

type Changes = Int where 0 <= it <= 50
type Sets = Int where 0 <= it <= 3

fn try_stops(old_sets: Int, new_sets: Int, stops: [(Changes, Stop)], seed: Int) -> Bool {
  versions = [start_with(findings(new_sets, 2)), start_with(findings(old_sets, 1))]
  var was_stopped = false
  for at, (changes, stop) in stops {
    was_stopped = stop_after(changes, stop, () => {
      if at > 0 { return the_shelf().recover() }
      _ = the_shelf().replace(the_window(), findings(new_sets, 2))
    })

    if stop is :power_loss { Disk.restart(seed) }
    _ = expect_one_of(versions)
  }

  promised = expect_one_of(versions)
  the_shelf().recover()
  expect versions.has(Fs.files) and not io.exists(the_shelf().working_folder())
  expect expect_one_of(versions) == promised
  was_stopped
}

test "wherever a replacement stops, the old recording or the new one is recovered" {
  (old_sets, new_sets) = each((3, 2), (1, 2))
  changes = each(0..=50)
  was_stopped = try_stops(old_sets, new_sets, [(changes, each(Stop.all))], each(0..3))
  if changes == 50 { expect not was_stopped }
}

test "a recovery may be stopped too, any number of times" (
  old_sets: Sets,
  new_sets: Sets,
  first: (Changes, Stop),
  later: List<(Changes, Stop)>,
  seed: u8,
) {
  // A recovery makes fewer changes than a replacement.
  stops = [first] + later.map(((changes, stop)) => (Changes(changes % 12), stop))
  _ = try_stops(old_sets, new_sets, stops, seed)
}

test "deleting the manifest isn't taken for a step of a replacement" {
  _ = start_with(findings(2, 1))
  shelf = the_shelf()
  _ = recording.save(
    shelf.working_folder(),
    shelf.new_manifest_file(),
    "q",
    the_window(),
    findings(1, 2),
  )
  io.remove(shelf.manifest_file())
  expect shelf.read(the_window()) is none

  shelf.recover()
  expect shelf.read(the_window()) is none and not io.exists(shelf.working_folder())
}
