// Runs the jobs. Several run at once, but each asks its archives one after another, since what it
// asks of one depends on what the better ones had. So no reply can overtake a better archive's.
import io
import tasks
import ./archive { Archive }
import ./catalog { Station }
import ./patchwork { Patchwork }
import ./plan { Job, Plan }
import ./recording { Findings, Manifest, Trouble }
import ./resume { Existing, Survey }
import ./safety
import ./shelf { Shelf }
import ./spans { Span }

// From the best to the worst.
pub table Outcome | exit_code: u8 {
  complete        | 0
  has_holes       | 1
  had_trouble     | 3
}

fn outcome_of(manifest: Manifest) -> Outcome {
  claim (result is :complete) == (manifest.holes.is_empty() and manifest.troubles.is_empty())

  if not manifest.troubles.is_empty() { return :had_trouble }
  if manifest.holes.is_empty() { :complete } else { :has_holes }
}

fn worst(outcomes: [Outcome]) -> Outcome {
  claim every outcome in outcomes { outcome.exit_code <= result.exit_code }
  claim result is :complete or outcomes.has(result)

  outcomes.max_by(outcome => Int(outcome)) else :complete
}

// How many of these archives aren't left out.
spec fn count_in_use(archives: [Archive]) -> Int {
  archives.count(source => not source.is_left_out)
}

fn gather(station: Station, span: Span, archives: [Archive]) -> Findings {
  // Each archive that isn't left out is asked in turn for just what's missing, and its answer gets
  // its own rank in the whole list.
  claim before Patchwork.patch(so_far, rank, records, epochs) {
    rank < archives.size
      and not archives[rank].is_left_out
      and count_in_use(archives[..rank]) == Patchwork.patch.calls.size
      and last Archive.ask(source, requests, _, _) returned answer
      and source.name == archives[rank].name
      and requests == so_far.missing()
      and identical(records, answer.records)
      and identical(epochs, answer.epochs[..])
  }

  // Instruments are asked for over the whole span, so every gap's epochs are among them.
  claim before Archive.ask(_, _, whole, _) { whole == span }

  // Only the last archive in use is told that there's no lower one for its description to check.
  claim before Archive.ask(_, _, _, is_last) {
    is_last == (Archive.ask.calls.size == count_in_use(archives) - 1)
  }

  // The work is for this station's channels, in their order, over the whole span.
  claim result.work.span == span and identical(result.station, station)
  claim result.work.channels.map(channel => channel.name) == station.full_channel_names()

  // No answer is dropped, and no hole is given up on until every archive in use has been asked.
  claim Patchwork.patch.calls.size == Archive.ask.calls.size
  claim result.work.missing().is_empty() or Archive.ask.calls.size == count_in_use(archives)

  // The ranks that a resume goes by are those of the whole list.
  claim result.archives == archives.map(source => source.name)

  var work = Patchwork.new(span, station.full_channel_names()), troubles = List<Trouble>()
  for rank, source in archives {
    invariant Patchwork.patch.calls.size == count_in_use(archives[..rank])

    if source.is_left_out { continue }
    requests = work.missing()
    if requests.is_empty() { break }

    is_last = archives[rank + 1..].all(lower => lower.is_left_out)
    prove is_last == (count_in_use(archives[rank + 1..]) == 0)
    prove count_in_use(archives)
      == count_in_use(archives[..rank]) + 1 + count_in_use(archives[rank + 1..])

    archive.Answer { records, epochs, problems } = take source.ask(requests, span, is_last)
    work.patch(rank, records, epochs)
    for problem in problems { troubles.push(Trouble { archive: source.name, problem }) }
  }

  Findings { station, archives: archives.map(source => source.name), work, troubles }
}

// How a recording that was fetched now stands, with any trouble that this run met.
data Report { outcome: Outcome, was_kept: Bool = false }

// Such as "tohoku IU.ANMO.00.BH: 1 set, 2 holes; mirror: dataselect service: answered 503".
fn print_line(manifest: Manifest, state: Str, troubles: [Trouble]) {
  problems = troubles.map(trouble => "; {trouble.archive}: {trouble.problem}").join("")
  io.write_stdout("{manifest.quake} {manifest.station}: {state}{problems}\n")
}

fn report_saved(manifest: Manifest) -> Report {
  sets = manifest.sets.size.with_noun("set", "sets")
  holes = manifest.holes.size.with_noun("hole", "holes")
  print_line(manifest, "{sets}, {holes}", manifest.troubles)
  Report { outcome: outcome_of(manifest) }
}

fn report_kept(manifest: Manifest, new_troubles: [Trouble]) -> Report {
  print_line(manifest, "kept", new_troubles)
  outcome = if new_troubles.is_empty() { outcome_of(manifest) } else { Outcome.had_trouble }
  Report { outcome, was_kept: true }
}

// Saves the window's recording, unless that would lose an old sample.
fn deliver(shelf: Shelf, window: Span, found: Findings, existing: Existing) -> Report {
  // An old recording is only ever replaced, and only if none of its samples would be lost.
  claim if existing is :recording(_) { Shelf.save never called }
  claim if existing is :recording(_) { Shelf.save_over_leftovers never called }
  claim before Shelf.replace(_, _, _) {
    existing is :recording(earlier)
      and every stretch in earlier.stretches { safety.is_safe(stretch, window, found) }
  }

  // What's written is this window's recording, and it's written unless the old one is kept.
  claim before Shelf.save(place, span, written) {
    identical(place, shelf) and span == window and identical(written, found)
  }

  claim before Shelf.replace(place, span, written) {
    identical(place, shelf) and span == window and identical(written, found)
  }

  claim if succeeds {
    if result.was_kept {
      existing is :recording(_) and Shelf.replace never called
    } else {
      Shelf.save returned _ or Shelf.replace returned _
    }
  }

  match existing {
    :nothing => report_saved(shelf.save(window, found))
    :no_manifest => report_saved(shelf.save_over_leftovers(window, found))
    :recording(earlier) if safety.may_replace(earlier.stretches, window, found) => {
      report_saved(shelf.replace(window, found))
    }
    :recording(earlier) => report_kept(earlier.manifest, found.troubles)
  }
}

fn run_job(job: Job, work: Plan, survey: Survey, archives: [Archive], out: Path) -> List<Report> {
  // The job's span is fetched once, and each of its windows is delivered under its own earthquake.
  claim before gather(station, span, _) {
    gather never called
      and span == job.span
      and work.stations.get(job.station) is some(wanted)
      and identical(station, wanted)
  }

  claim before deliver(shelf, span, found, existing) {
    (last gather returned fetched and identical(found, fetched))
      and job.windows.get(deliver.calls.size) is some(window)
      and span == window.span
      and work.quakes.get(window.quake) is some(wanted)
      and shelf.quake == wanted.id
      and identical(shelf.station, found.station)
      and identical(existing, survey.existing_at(job.station, window.quake))
  }

  claim if succeeds { deliver.calls.size == job.windows.size }

  found = gather(work.stations[job.station], job.span, archives)
  job.windows.map(window => {
    shelf = Shelf.new(out, work.quakes[window.quake], found.station)
    deliver(shelf, window.span, found, survey.existing_at(job.station, window.quake))
  })
}

// The outcome is that of all the planned recordings.
pub data Totals { outcome: Outcome, skipped: Int, saved: Int, kept: Int }

// Runs the survey's jobs. An archive's failure is recorded and the work goes on, but a failure to
// write stops every job.
pub fn run(work: Plan, survey: Survey, archives: [Archive], out: Path, max_jobs: Int) -> Totals {
  // Every job gets the whole list, with the archives that are left out in their places.
  claim before gather(_, _, listed) { identical(listed, archives) }

  reports = tasks
    .map(survey.jobs, max_tasks: max_jobs, job => run_job(job, work, survey, archives, out))
    .flat_map(of_job => of_job)
  outcome = worst(reports.map(report => report.outcome) + survey.skipped.map(outcome_of))
  kept = reports.count(report => report.was_kept)
  Totals { outcome, skipped: survey.skipped.size, saved: reports.size - kept, kept }
}
