// Works out what a resume has to fetch, from the recordings that are in the folder.
import ./plan { Job, Plan }
import ./recording { Manifest }
import ./shelf { Shelf }

// `skipped` has the planned recordings that are in none of the jobs.
pub data Survey { jobs: List<Job> = [], skipped: List<Manifest> = [] }

fn needs_fetching(manifest: Manifest, with_holes: Bool) -> Bool {
  not manifest.troubles.is_empty() or (with_holes and not manifest.holes.is_empty())
}

// Only reads, so that a refusal comes before any change.
pub fn survey(work: Plan, out: Path, with_holes: Bool) -> Survey {
  var seen = Survey {}
  for job in work.jobs {
    var wanted = Set<Size>()
    for window in job.windows {
      found =
        Shelf.new(out, work.quakes[window.quake], work.stations[job.station]).read(window.span)
      if found is some(earlier) and not needs_fetching(earlier.manifest, with_holes) {
        seen.skipped.push(earlier.manifest)
      } else {
        wanted.add(window.quake)
      }
    }

    seen.jobs.append(job.narrowed_to(wanted))
  }

  seen
}
