// The quakepatch command. README.md describes its inputs, outputs and exit codes.
import cli
import io
import system
import ./catalog { Quake, Station }
import ./plan { Job }
import ./utc

// Assembles continuous recordings of earthquakes from several archives.
data Options {
  quakes: cli.File,          // a CSV file of earthquakes
  stations: cli.File,        // a CSV file of stations
  before: plan.Margin = 1m,  // how long before the first wave a recording starts
  after: plan.Margin = 2m,   // how long after the slow waves it ends
  command: Command,
}

Options is cli.Cli { command as "COMMAND" }

type Command =
  | plan  // print the spans that would be requested

// The ways that a run can stop early. Each one holds the message for the user.
type Failure = bad_input(Text) | write_failed(Text)

data Work { quakes: List<Quake>, stations: List<Station>, jobs: List<Job> }

fn read_work(options: Options) -> Work {
  quakes = catalog.parse_quakes(io.read_text(options.quakes.path())) catch e {
    fail Failure.bad_input("--quakes: {e}")
  }

  stations = catalog.parse_stations(io.read_text(options.stations.path())) catch e {
    fail Failure.bad_input("--stations: {e}")
  }

  margins = plan.Margins { before: options.before, after: options.after }
  jobs = plan.jobs_for(quakes, stations, margins) catch e { fail Failure.bad_input("{e}") }
  Work { quakes, stations, jobs }
}

fn print_plan(work: Work) {
  io.with_stdout(
    add => for job in work.jobs {
      station = work.stations[job.station].id()
      quakes = job.windows.map(window => work.quakes[window.quake].id).join(" ")
      add("{station} {utc.format(job.span.start)} {utc.format(job.span.end)} {quakes}\n")
    }
  ) catch e {
    fail Failure.write_failed("{e}")
  }
}

fn run(options: Options) -> u8 {
  work = read_work(options)
  match options.command {
    :plan => print_plan(work)
  }

  0
}

fn report(exit_code: u8, message: Str) -> u8 {
  io.report(exit_code, "quakepatch: {system.unquoted_line(message)}")
}

fn main() -> u8 {
  options = cli.read<Options>("quakepatch") catch e { return cli.report(e) }
  run(options) catch failure {
    match failure {
      :bad_input(message) => report(2, message)
      :write_failed(message) => report(4, message)
    }
  }
}
