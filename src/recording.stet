// What's written for one earthquake at one station: a CSV file for each set of samples, and a
// manifest in JSON that says where they came from and what's missing.
import io
import json { Json }
import ./catalog { Quake, Station }
import ./instruments { Instrument }
import ./patchwork { Channel, Patchwork, Reason }
import ./sets { Column, SampleSet }
import ./spans { Span }
import ./track { Piece }
import ./utc

// Rows count from 0, and don't include the header.
pub data Source { archive: Text, first_row: Int, rows: Int, start: Text }
pub data ColumnEntry { channel: Text, instrument: Instrument, sources: List<Source> }

pub data SetEntry {
  file: Text,
  start: Text,
  sample_rate: F64,
  rows: Int,
  columns: List<ColumnEntry>,
}

pub data Hole { channel: Text, start: Text, end: Text }
pub data Refused { channel: Text, archive: Text, reason: Reason, start: Text, end: Text }

// An archive didn't answer, or sent something that couldn't be read.
pub data Trouble { archive: Text, problem: Text }

pub data Manifest {
  quake: Text,
  station: Text,
  start: Text,
  end: Text,
  sets: List<SetEntry>,
  holes: List<Hole>,
  refused: List<Refused>,
  troubles: List<Trouble>,
}

pub Manifest is Json

// All that was learned in one job. `archives` has their names, in order of rank.
pub data Findings {
  station: Station,
  archives: List<Text>,
  work: Patchwork,
  troubles: List<Trouble>,
}

// Joins the adjacent runs that came from the same archive.
fn sources_of(column: Column, first_position: Int, archives: [Text]) -> List<Source> {
  var sources = List<Source>()
  for run in column.runs {
    archive = archives[run.piece.archive]
    first_row = run.positions.first - first_position
    if edit sources.last() is some(last)
        and last.archive == archive
        and last.first_row + last.rows == first_row {
      last.rows += run.positions.size()
    } else {
      start = utc.format(run.piece.setup.grid.time_of(run.positions.first))
      sources.push(Source { archive, first_row, rows: run.positions.size(), start })
    }
  }

  sources
}

fn describe_set(set: SampleSet, number: Int, found: Findings) -> SetEntry {
  rows = set.positions()
  var columns = List<ColumnEntry>()
  for direction, channel in found.station.channels() {
    column = set.columns[direction] else continue
    sources = sources_of(column, rows.first, found.archives)
    columns.push(ColumnEntry { channel, instrument: column.setup().instrument, sources })
  }

  SetEntry {
    file: "{found.station.id()}.{number}.csv",
    start: utc.format(set.grid.time_of(rows.first)),
    sample_rate: set.grid.rate.hertz(),
    rows: rows.size(),
    columns,
  }
}

fn refusals_in(channel: Channel, code: Str, window: Span, archives: [Text]) -> List<Refused> {
  var refused = List<Refused>()
  for rank, archive in archives {
    for reason in Reason.all {
      parts = channel.refusals.filter_map(refusal => {
        if refusal.archive == rank and refusal.reason == reason {
          refusal.span.overlap(window)
        } else {
          none
        }
      })

      for span in spans.merge(parts) {
        (start, end) = (utc.format(span.start), utc.format(span.end))
        refused.push(Refused { channel: code, archive, reason, start, end })
      }
    }
  }

  refused
}

fn describe(quake: Str, window: Span, sample_sets: [SampleSet], found: Findings) -> Manifest {
  var holes = List<Hole>(), refused = List<Refused>()
  for direction, code in found.station.channels() {
    channel = found.work.channels[direction]
    for hole in channel.holes(window) {
      holes.push(Hole { channel: code, start: utc.format(hole.start), end: utc.format(hole.end) })
    }

    refused.append(refusals_in(channel, code, window, found.archives))
  }

  Manifest {
    quake,
    station: found.station.id(),
    start: utc.format(window.start),
    end: utc.format(window.end),
    sets: List.filled_by(sample_sets.size, at => describe_set(sample_sets[at], at + 1, found)),
    holes,
    refused,
    troubles: found.troubles,
  }
}

fn number(value: F64) -> Text { "{value}" }

// A missing sample is an empty cell, so the rows stay evenly spaced.
fn cell(set: SampleSet, direction: Size, position: Int) -> Text {
  claim every piece: Piece {
    if set.has(direction, piece, position) {
      result == number(piece.values[position - piece.first])
    }
  }

  claim result.is_empty() or any piece: Piece { set.has(direction, piece, position) }

  if set.value_at(direction, position) is some(value) { number(value) } else { "" }
}

fn row_at(set: SampleSet, position: Int) -> Text {
  spec time = utc.format(set.grid.time_of(position))
  claim result
    == "{time},{cell(set, 0, position)},{cell(set, 1, position)},{cell(set, 2, position)}\n"

  var row = utc.format(set.grid.time_of(position))
  for direction in 0..3 {
    row.push(',')
    row.add(cell(set, direction, position))
  }

  row.push('\n')
  row
}

// A claim can't name a closure's calls, so the rows go through this.
fn add_row<E>(row: Str, add: fn([u8]) fails E) { add(row) }

fn write_csv<E>(set: SampleSet, station: Station, add: fn([u8]) fails E) {
  // Each of the set's positions gets one row, in order.
  claim before add_row(row, _) {
    row == row_at(set, set.positions().first + add_row.calls.size)
  }

  claim if succeeds { add_row.calls.size == set.positions().size() }

  add("time,{station.channels().join(",")}\n")
  rows = set.positions()
  for position in rows.first..rows.end {
    invariant add_row.calls.size == position - rows.first

    add_row(row_at(set, position), add)
  }
}

// Saves the manifest last, so that a recording which has one is whole, even after a crash.
pub fn save(out: Path, quake: Quake, window: Span, found: Findings) -> Manifest {
  // Each of the window's sets is written once, in the order in which the manifest lists them.
  claim before write_csv(set, _, _) {
    sets.sets_in(found.work, window).get(write_csv.calls.size) is some(next)
      and identical(set, next)
  }

  claim before io.save(_, _, _) {
    write_csv.calls.size == sets.sets_in(found.work, window).size
  }

  claim if succeeds { io.save returned _ }

  sample_sets = sets.sets_in(found.work, window)
  manifest = describe(quake.id, window, sample_sets, found)

  folder: Path = "{out}/{quake.id}"
  io.make_folders(folder)
  for at, set in sample_sets {
    io.save_with("{folder}/{manifest.sets[at].file}", add => write_csv(set, found.station, add))
  }

  io.save("{folder}/{manifest.station}.json", json.pretty(json.encode(manifest)) + "\n")
  manifest
}
