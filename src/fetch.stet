// Runs the jobs. Several run at once, but each asks its archives one after another, since what it
// asks of one depends on what the better ones had. So no reply can overtake a better archive's.
import io
import tasks
import ./archive { Archive }
import ./catalog { Station }
import ./patchwork { Patchwork }
import ./plan { Job, Plan }
import ./recording { Findings, Manifest, Trouble }
import ./shelf { Shelf }
import ./spans { Span }

// From the best to the worst.
pub table Outcome | exit_code: u8 {
  complete        | 0
  has_holes       | 1
  had_trouble     | 3
}

fn outcome_of(manifest: Manifest) -> Outcome {
  claim (result is :complete) == (manifest.holes.is_empty() and manifest.troubles.is_empty())

  if not manifest.troubles.is_empty() { return :had_trouble }
  if manifest.holes.is_empty() { :complete } else { :has_holes }
}

fn worst(outcomes: [Outcome]) -> Outcome {
  claim every outcome in outcomes { outcome.exit_code <= result.exit_code }
  claim result is :complete or outcomes.has(result)

  outcomes.max_by(outcome => Int(outcome)) else :complete
}

fn gather(station: Station, span: Span, archives: [Archive]) -> Findings {
  // Each archive in turn is asked for just what's missing, and its answer gets its own rank.
  claim before Patchwork.patch(so_far, rank, records, epochs) {
    rank == Patchwork.patch.calls.size
      and rank < archives.size
      and last Archive.ask(source, requests, _, _) returned answer
      and source.name == archives[rank].name
      and requests == so_far.missing()
      and identical(records, answer.records)
      and identical(epochs, answer.epochs[..])
  }

  // Instruments are asked for over the whole span, so every gap's epochs are among them.
  claim before Archive.ask(_, _, whole, _) { whole == span }

  // Only the last archive is told that there's no lower one for its description to check.
  claim before Archive.ask(_, _, _, is_last) {
    is_last == (Archive.ask.calls.size == archives.size - 1)
  }

  // The work is for this station's channels, in their order, over the whole span.
  claim result.work.span == span and identical(result.station, station)
  claim result.work.channels.map(channel => channel.name) == station.full_channel_names()

  // No answer is dropped, and no hole is given up on until every archive has been asked.
  claim Patchwork.patch.calls.size == Archive.ask.calls.size
  claim result.work.missing().is_empty() or Archive.ask.calls.size == archives.size
  claim result.archives == archives.map(source => source.name)

  var work = Patchwork.new(span, station.full_channel_names()), troubles = List<Trouble>()
  for rank, source in archives {
    requests = work.missing()
    if requests.is_empty() { break }

    is_last = rank == archives.size - 1
    archive.Answer { records, epochs, problems } = take source.ask(requests, span, is_last)
    work.patch(rank, records, epochs)
    for problem in problems { troubles.push(Trouble { archive: source.name, problem }) }
  }

  Findings { station, archives: archives.map(source => source.name), work, troubles }
}

// Such as "tohoku IU.ANMO.00.BH: 1 set, 2 holes; mirror: dataselect service: answered 503".
fn summary(manifest: Manifest) -> Text {
  sets = manifest.sets.size.with_noun("set", "sets")
  holes = manifest.holes.size.with_noun("hole", "holes")
  troubles = manifest.troubles.map(trouble => "; {trouble.archive}: {trouble.problem}").join("")
  "{manifest.quake} {manifest.station}: {sets}, {holes}{troubles}\n"
}

fn run_job(job: Job, work: Plan, archives: [Archive], out: Path) -> Outcome {
  // The job's span is fetched once, and each of its windows is saved under its own earthquake.
  claim before gather(station, span, _) {
    gather never called
      and span == job.span
      and work.stations.get(job.station) is some(wanted)
      and identical(station, wanted)
  }

  claim before Shelf.save(shelf, span, found) {
    (last gather returned fetched and identical(found, fetched))
      and job.windows.get(Shelf.save.calls.size) is some(window)
      and span == window.span
      and work.quakes.get(window.quake) is some(wanted)
      and shelf.quake == wanted.id
      and identical(shelf.station, found.station)
  }

  claim if succeeds { Shelf.save.calls.size == job.windows.size }

  found = gather(work.stations[job.station], job.span, archives)
  worst(job.windows.map(window => {
    manifest = Shelf.new(out, work.quakes[window.quake], found.station).save(window.span, found)
    io.write_stdout(summary(manifest))
    outcome_of(manifest)
  }))
}

// An archive's failure is recorded and the work goes on, but a failure to write stops every job.
pub fn run(work: Plan, archives: [Archive], out: Path, max_jobs: Int) -> Outcome {
  worst(tasks.map(work.jobs, max_tasks: max_jobs, job => run_job(job, work, archives, out)))
}
