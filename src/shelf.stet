// The files of one recording in the output folder.
//
// Several files can't be replaced at once, so a replacement takes three steps:
// 1. The new recording is saved in a hidden working folder.
// 2. The old manifest is moved into that folder. From then on, the new recording is the one that
//    counts, and a later run can finish the job.
// 3. The new sets are moved into place, and then the new manifest.
import io
import json
import tasks
import ./catalog { Quake, Station }
import ./earlier { Earlier, Unfit }
import ./recording { Findings, Manifest }
import ./spans { Span }

// `folder` is the earthquake's, which other stations' recordings and the user's own files share.
pub type Shelf { folder: Path, pub readonly quake: Text, pub readonly station: Station }

pub fn folder_of(out: Path, quake: Quake) -> Path { "{out}/{quake.id}" }

pub fn Shelf.new(out: Path, quake: Quake, station: Station) -> Shelf {
  Shelf { folder: folder_of(out, quake), quake: quake.id, station }
}

fn Shelf.file_named(self, name: Str) -> Path { "{@folder}/{name}" }
fn Shelf.manifest_file(self) -> Path { "{@folder}/{@station.id()}.json" }
fn Shelf.working_folder(self) -> Path { "{@folder}/.{@station.id()}.replacing" }

// These don't end in .json, so that a search for recordings doesn't find them.
fn Shelf.new_manifest_file(self) -> Path { "{@working_folder()}/new-manifest" }
fn Shelf.old_manifest_file(self) -> Path { "{@working_folder()}/old-manifest" }

// Whether a run stopped between step 2 and the end of step 3.
fn Shelf.is_half_replaced(self) -> Bool {
  not io.exists(@manifest_file())
    and io.exists(@old_manifest_file())
    and io.exists(@new_manifest_file())
}

// The folder has something that a resume can't go on from.
pub data CantResume { message: Text }

fn is_file(path: Path) -> Bool { io.stat(path)?.kind == :file }

// Returns the recording as it will be after `recover`, or none if there isn't one.
pub fn Shelf.read(self, window: Span) -> Earlier? {
  var file = @manifest_file()
  {
    is_half_replaced = @is_half_replaced()
    if is_half_replaced { file = @new_manifest_file() }
    if not io.exists(file) { return none }

    found = earlier.parse(io.read(file), @quake, @station, window)
    for set in found.manifest.sets {
      is_waiting = is_half_replaced and is_file("{@working_folder()}/{set.file}")
      if not is_waiting and not is_file(@file_named(set.file)) {
        fail Unfit { problem: "lists {set.file}, which is missing" }
      }
    }

    found
  } catch e {
    problem = match e {
      Unfit(unfit) => unfit.problem
      io.Error(error) => "can't be read: {error}"
    }

    advice = "Delete it to fetch the recording afresh."
    fail CantResume { message: "{@quake} {@station.id()}: {file} {problem}. {advice}" }
  }
}

// There mustn't be a manifest, since it might list them.
fn Shelf.remove_sets(self, except: [Text] = []) {
  // It removes nothing but this recording's set files.
  claim before io.remove(file, _) {
    any name: Text {
      recording.is_set_file(name, @station.id()) and identical(file, @file_named(name))
    }
  }

  names = io.list_names(@folder) catch io.Error { reason: :missing, .. } { return }
  station = @station.id()
  for name in names {
    if not recording.is_set_file(name, station) or except.has(name) { continue }
    file = @file_named(name)
    if io.stat_no_follow(file)?.kind != :folder { io.remove(file) }
  }
}

// Saves a recording where there's none.
pub fn Shelf.save(self, window: Span, found: Findings) -> Manifest {
  claim before recording.save(_, _, quake, span, written) {
    quake == @quake and span == window and identical(written, found)
  }

  claim if succeeds { recording.save returned _ }

  recording.save(@folder, @manifest_file(), @quake, window, found)
}

// Saves a recording where there's no manifest, but may be sets.
pub fn Shelf.save_over_leftovers(self, window: Span, found: Findings) -> Manifest {
  @remove_sets()
  @save(window, found)
}

// Step 3. It's safe to start again from any point.
fn Shelf.move_into_place(self, manifest: Manifest) {
  files = manifest.sets.map(set => set.file)
  @remove_sets(except: files)
  for file in files {
    waiting: Path = "{@working_folder()}/{file}"
    if io.exists(waiting) { io.rename(waiting, @file_named(file)) }
  }

  io.rename(@new_manifest_file(), @manifest_file())
}

pub fn Shelf.replace(self, window: Span, found: Findings) -> Manifest {
  claim before recording.save(_, _, quake, span, written) {
    quake == @quake and span == window and identical(written, found)
  }

  claim if succeeds { recording.save returned _ }

  // The old files aren't touched until the new recording is whole, and the old manifest goes first.
  claim before io.rename(_, _, _) { recording.save returned _ }
  claim before Shelf.move_into_place(_, _) { io.rename returned _ }
  claim before io.remove_tree(_, _) { Shelf.move_into_place returned _ }

  manifest = recording.save(@working_folder(), @new_manifest_file(), @quake, window, found)

  // Another job's failure shouldn't leave this recording without a manifest.
  tasks.uncanceled(forever, () => {
    io.rename(@manifest_file(), @old_manifest_file())
    @move_into_place(manifest)
    io.remove_tree(@working_folder())
  })

  manifest
}

// Finishes a replacement that got past step 2, and drops any other.
pub fn Shelf.recover(self) {
  if not io.exists(@working_folder()) { return }

  // The run that stopped may not have synced its last move, which all that follows depends on.
  io.sync(@working_folder())
  io.sync(@folder)
  if @is_half_replaced() {
    @move_into_place(json.decode<Manifest>(io.read(@new_manifest_file())))
  }

  io.remove_tree(@working_folder())
}
