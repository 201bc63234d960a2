// The quakepatch command. README.md describes its inputs, outputs and exit codes.
import cli
import client
import io
import json { Json }
import settings
import system
import ./archive { Archive }
import ./catalog
import ./fetch
import ./plan { Plan }
import ./resume { Survey }
import ./utc

// Every request goes through `Archive.ask`, so the claims on that cover them all.
claim never uses network except [Archive.ask]

// Assembles continuous recordings of earthquakes from several archives.
data Options {
  quakes: cli.File,          // a CSV file of earthquakes
  stations: cli.File,        // a CSV file of stations
  before: plan.Margin = 1m,  // how long before the first wave a recording starts
  after: plan.Margin = 2m,   // how long after the slow waves it ends
  command: Command,
}

Options is cli.Cli { command as "COMMAND" }

type Command =
  | plan(PlanOptions)    // print the spans that would be requested
  | fetch(FetchOptions)  // request them, and write the recordings

data PlanOptions is cli.Cli {
  out: cli.File?,  // print just what a resume into this folder would request
  holes: Bool,     // as for a resume with --holes
}

data FetchOptions {
  archives: cli.File,     // a JSON file of archives, with the best first
  out: cli.File,          // a folder for the recordings, which is new or empty unless you resume
  resume: Bool,           // fetch only the recordings that are missing or list a trouble
  holes: Bool,            // with --resume, also fetch those that list a hole
  without: List<Text>,    // leave this archive out of this run
  jobs: JobCount = 4,     // how many spans to fetch at once
  timeout: Timeout = 1m,  // how long an archive may be silent
}

FetchOptions is cli.Cli { without as "--without NAME" }

type JobCount = Int where it >= 1
type Timeout = Duration where it > 0s, "must be more than 0s"

data ArchiveEntry is Json { name: catalog.Name, url: system.Setting }

// The ways that a run can stop early. Each one holds the message for the user.
type Failure = bad_input(Text) | write_failed(Text)

fn read_plan(options: Options) -> Plan {
  quakes = catalog.parse_quakes(io.read_text(options.quakes.path())) catch e {
    fail Failure.bad_input("--quakes: {e}")
  }

  stations = catalog.parse_stations(io.read_text(options.stations.path())) catch e {
    fail Failure.bad_input("--stations: {e}")
  }

  margins = plan.Margins { before: options.before, after: options.after }
  jobs = plan.jobs_for(quakes, stations, margins) catch e { fail Failure.bad_input("{e}") }
  Plan { quakes, stations, jobs }
}

fn print_plan(work: Plan) {
  io.with_stdout(
    add => for job in work.jobs {
      station = work.stations[job.station].id()
      quakes = job.windows.map(window => work.quakes[window.quake].id).join(" ")
      add("{station} {utc.format(job.span.start)} {utc.format(job.span.end)} {quakes}\n")
    }
  ) catch e {
    fail Failure.write_failed("{e}")
  }
}

const folder_is_busy = "--out: another run is using the folder"

fn survey_folder(work: Plan, out: Path, with_holes: Bool) -> Survey {
  resume.survey(work, out, with_holes) catch e { fail Failure.bad_input(e.message) }
}

fn plan_to_print(work: Plan, options: PlanOptions) -> Plan {
  if options.holes and options.out is none { fail Failure.bad_input("--holes needs --out") }
  out = options.out?.path() else return work

  // The lock keeps a fetch from changing the folder while it's read.
  _lock = io.lock("{out}/", 0s, shared: true) catch e {
    if e.reason is :missing { return work }
    fail Failure.bad_input(if e.reason is :busy { folder_is_busy } else { "--out: {e}" })
  }

  Plan { ..work, jobs: survey_folder(work, out, options.holes).jobs }
}

fn read_archives(timeout: Duration, without: [Text]) -> List<Archive> {
  claim if succeeds {
    every source in result { source.is_left_out == without.has(source.name) }
  }

  entries = settings.load(() => {
    :fetch(options) = cli.given<Options>().command else panic("only fetch has archives")
    settings.read_json<List<ArchiveEntry>>(options.archives.path())
  }) catch e {
    fail Failure.bad_input("--archives: {e}")
  }

  if entries.is_empty() { fail Failure.bad_input("--archives: the list is empty") }
  catalog.refuse_repeats(entries.map(entry => entry.name)) catch e {
    fail Failure.bad_input("--archives: {e}")
  }

  entries.map(entry => {
    bad_url = Failure.bad_input("--archives: {entry.name} needs a plain http or https URL")
    url = settings.parse_url(entry.url) else fail bad_url
    Archive.new(entry.name, url, timeout, without.has(entry.name)) catch _ { fail bad_url }
  })
}

fn check_without(without: [Text], archives: [Archive]) {
  claim succeeds
    == ((every name in without {
      any source in archives { source.name == name }
    }) and any source in archives { not source.is_left_out })

  for name in without {
    if not archives.any(source => source.name == name) {
      fail Failure.bad_input("--without: \"{name}\" isn't in the list of archives")
    }
  }

  if archives.all(source => source.is_left_out) {
    fail Failure.bad_input("--without: no archive would be left")
  }
}

// Takes the folder for this run alone. It has to be empty unless the run resumes, since only a
// resume checks that it doesn't replace good recordings with worse ones.
fn claim_folder(out: Path, is_resume: Bool) -> io.Lock {
  (lock, names) = {
    io.make_folders(out)
    (io.lock("{out}/", 0s), io.list_names(out))
  } catch e {
    if e.reason is :busy { fail Failure.bad_input(folder_is_busy) }
    fail Failure.write_failed("--out: {e}")
  }

  if not (is_resume or names.is_empty()) { fail Failure.bad_input("--out: the folder isn't empty") }
  lock
}

fn fetch_all(work: Plan, options: FetchOptions) -> fetch.Outcome {
  // A resume changes and fetches nothing until the whole folder has passed its checks.
  claim before resume.recover(_, _) { survey_folder returned _ }
  claim before fetch.run(_, _, _, _, _) { not options.resume or resume.recover returned _ }

  // An archive that's named by --without is never asked, and no other is left out.
  claim before Archive.ask(source, _, _, _) { not options.without.has(source.name) }
  claim before fetch.run(_, _, archives, _, _) {
    (last read_archives returned listed and identical(archives, listed[..]))
      and every source in archives { source.is_left_out == options.without.has(source.name) }
  }

  // A wrong --without is refused before the folder is made.
  claim before claim_folder(_, _) { check_without returned _ }

  if options.holes and not options.resume { fail Failure.bad_input("--holes needs --resume") }
  archives = read_archives(options.timeout, options.without)
  check_without(options.without, archives)
  out = options.out.path()
  _lock = claim_folder(out, options.resume)
  survey = if options.resume {
    survey_folder(work, out, options.holes)
  } else {
    Survey.of_empty_folder(work)
  }

  {
    if options.resume { resume.recover(work, out) }
    totals = fetch.run(work, survey, archives, out, options.jobs)
    if options.resume {
      io.write_stdout("skipped {totals.skipped}, saved {totals.saved}, kept {totals.kept}\n")
    }

    totals.outcome
  } catch e {
    fail Failure.write_failed("{e}")
  }
}

fn run(options: Options) -> u8 {
  work = read_plan(options)
  match options.command {
    :plan(plan_options) => {
      print_plan(plan_to_print(work, plan_options))
      0
    }
    :fetch(fetch_options) => {
      // A call that fails is reported as a trouble, so the client needn't log it too.
      with Http = client.new_pool(quiet: true) { fetch_all(work, fetch_options).exit_code }
    }
  }
}

fn report(exit_code: u8, message: Str) -> u8 {
  io.report(exit_code, "quakepatch: {system.unquoted_line(message)}")
}

fn main() -> u8 {
  options = cli.read<Options>("quakepatch") catch e { return cli.report(e) }
  run(options) catch failure {
    match failure {
      :bad_input(message) => report(2, message)
      :write_failed(message) => report(4, message)
    }
  }
}
