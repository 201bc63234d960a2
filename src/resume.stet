// Works out what a resume has to fetch, from the recordings that are in the folder.
import file_changes
import io
import ./earlier { Earlier }
import ./plan { Job, Plan }
import ./recording { Manifest }
import ./shelf { Shelf }

// What the folder has of a recording that's to be fetched.
pub type Existing =
  | nothing
  | no_manifest  // There may be sets, from a run that was stopped.
  | recording(Earlier)

pub data Survey {
  jobs: List<Job> = [],
  existing: Map<(Size, Size), Existing> = Map(),  // by station and earthquake
  skipped: List<Manifest> = [],                   // of the recordings that are in no job
}

pub fn Survey.of_empty_folder(work: Plan) -> Survey { Survey { jobs: work.jobs } }

pub fn Survey.existing_at(self, station: Size, quake: Size) -> Existing {
  @existing.get((station, quake)) else :nothing
}

fn needs_fetching(manifest: Manifest, with_holes: Bool) -> Bool {
  not manifest.troubles.is_empty() or (with_holes and not manifest.holes.is_empty())
}

// Only reads, so that a refusal comes before any change.
pub fn survey(work: Plan, out: Path, with_holes: Bool) -> Survey {
  claim never uses files except [files.read]

  // A job asks for just its windows' time, and none of them is taken to be in an empty folder.
  claim if succeeds {
    every job in result.jobs {
      job.fits_windows()
        and every window in job.windows { result.existing.has((job.station, window.quake)) }
    }
  }

  var seen = Survey {}
  for job in work.jobs {
    var wanted = Set<Size>()
    for window in job.windows {
      invariant every planned in seen.jobs {
        planned.fits_windows()
          and every w in planned.windows { seen.existing.has((planned.station, w.quake)) }
      }

      invariant every quake: Size {
        if wanted.has(quake) { seen.existing.has((job.station, quake)) }
      }

      found =
        Shelf.new(out, work.quakes[window.quake], work.stations[job.station]).read(window.span)
      if found is some(earlier) and not needs_fetching(earlier.manifest, with_holes) {
        seen.skipped.push(earlier.manifest)
      } else {
        wanted.add(window.quake)
        seen.existing[(job.station, window.quake)] = if found is some(earlier) {
          :recording(earlier)
        } else {
          :no_manifest
        }
      }
    }

    seen.jobs.append(job.narrowed_to(wanted))
  }

  seen
}

// Leaves the planned recordings as `survey` found them, with no working files of a stopped run.
pub fn recover(work: Plan, out: Path) {
  for quake in work.quakes {
    folder = shelf.folder_of(out, quake)
    if not io.exists(folder) { continue }
    for station in work.stations { Shelf.new(out, quake, station).recover() }
    _ = file_changes.remove_temps(folder)

    // A recording that's skipped has to last, even if the run that saved it never synced its name.
    io.sync(folder)
  }
}
