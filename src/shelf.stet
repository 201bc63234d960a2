// The files of one recording in the output folder.
import io
import ./catalog { Quake, Station }
import ./earlier { Earlier, Unfit }
import ./spans { Span }

// `folder` is the earthquake's, which other stations' recordings and the user's own files share.
pub type Shelf { folder: Path, quake: Text, station: Station }

pub fn Shelf.new(out: Path, quake: Quake, station: Station) -> Shelf {
  Shelf { folder: "{out}/{quake.id}", quake: quake.id, station }
}

fn Shelf.manifest_file(self) -> Path { "{@folder}/{@station.id()}.json" }

// The folder has something that a resume can't go on from.
pub data Refusal { message: Text }

fn is_file(path: Path) -> Bool { io.stat(path)?.kind == :file }

fn Shelf.read_recording(self, window: Span) -> Earlier? {
  if not io.exists(@manifest_file()) { return none }
  found = earlier.parse(io.read(@manifest_file()), @quake, @station, window)
  for set in found.manifest.sets {
    if not is_file("{@folder}/{set.file}") {
      fail Unfit { problem: "lists {set.file}, which is missing" }
    }
  }

  found
}

// Returns none if there's no recording.
pub fn Shelf.read(self, window: Span) -> Earlier? {
  @read_recording(window) catch e {
    problem = match e {
      Unfit(unfit) => unfit.problem
      io.Error(error) => "can't be read: {error}"
    }

    advice = "Delete it to fetch the recording afresh."
    message = "{@quake} {@station.id()}: {@manifest_file()} {problem}. {advice}"
    fail Refusal { message }
  }
}
