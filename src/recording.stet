// What's written for one earthquake at one station: a CSV file for each set of samples, and a
// manifest in JSON that says where they came from and what's missing.
import io
import json { Json }
import ./catalog { Station }
import ./channel { Channel, Reason }
import ./instruments { Instrument }
import ./patchwork { Patchwork }
import ./sets { Column, SampleSet }
import ./spans { Span }
import ./track { Piece, Run }
import ./utc

// Rows count from 0, and don't include the header.
pub data Source { archive: Text, first_row: Int, rows: Int, start: Text }
pub data ColumnEntry { channel: Text, instrument: Instrument, sources: List<Source> }

pub data SetEntry {
  file: Text,
  start: Text,
  sample_rate: F64,
  rows: Int,
  columns: List<ColumnEntry>,
}

pub data Hole { channel: Text, start: Text, end: Text }
pub data Refused { channel: Text, archive: Text, reason: Reason, start: Text, end: Text }

// An archive didn't answer, or sent something that couldn't be read.
pub data Trouble { archive: Text, problem: Text }

pub data Manifest {
  quake: Text,
  station: Text,
  start: Text,
  end: Text,
  sets: List<SetEntry>,
  holes: List<Hole>,
  refused: List<Refused>,
  troubles: List<Trouble>,
}

pub Manifest is Json { is_saved = true }  // A resume reads those that earlier runs wrote.

// All that was learned in one job. `archives` has their names, in order of rank.
pub data Findings {
  station: Station,
  archives: List<Text>,
  work: Patchwork,
  troubles: List<Trouble>,
}

spec fn credits(sources: [Source], row: Int, archive: Str) -> Bool {
  any source in sources {
    source.first_row <= row < source.first_row + source.rows and source.archive == archive
  }
}

spec fn came_from(runs: [Run], position: Int, archive: Str, archives: [Text]) -> Bool {
  any run in runs {
    run.has(position)
      and run.piece.archive < archives.size
      and archives[run.piece.archive] == archive
  }
}

// Joins the adjacent runs that came from the same archive.
fn sources_of(column: Column, first_position: Int, archives: [Text]) -> List<Source> {
  // A row is credited to the archive that its value came from, and an empty cell to none.
  claim every position: Int, archive: Text {
    credits(result, position - first_position, archive)
      == came_from(column.runs, position, archive, archives)
  }

  claim every j in 0..result.size {
    every i in 0..j { result[i].first_row + result[i].rows <= result[j].first_row }
  }

  var sources = List<Source>()
  for at, run in column.runs {
    invariant every source in sources {
      source.rows > 0 and every i in at..column.runs.size {
        first_position + source.first_row + source.rows <= column.runs[i].positions.first
      }
    }

    archive = archives[run.piece.archive]
    first_row = run.positions.first - first_position
    if edit sources.last() is some(last)
        and last.archive == archive
        and last.first_row + last.rows == first_row {
      last.rows += run.positions.size()
    } else {
      start = utc.format(run.piece.setup.grid.time_of(run.positions.first))
      sources.push(Source { archive, first_row, rows: run.positions.size(), start })
    }
  }

  sources
}

// Whether the entry gives the name, the instrument and the sources of this direction's column.
spec fn ColumnEntry.describes(
  self,
  set: SampleSet,
  direction: Size,
  first_position: Int,
  found: Findings,
) -> Bool {
  set.columns.get(direction) is some(some(column))
    and identical(@instrument, column.setup().instrument)
    and every position: Int, archive: Text {
      credits(@sources, position - first_position, archive)
        == came_from(column.runs, position, archive, found.archives)
    }
}

// Whether the name is one that `describe_set` could give a set of this station's.
pub fn is_set_file(name: Str, station: Str) -> Bool {
  digits = name.strip_prefix("{station}.")?.strip_suffix(".csv") else return false
  digits.get(0) is some('1'..='9') and digits.bytes.all(c => c.is_digit())
}

fn describe_set(set: SampleSet, number: Int, found: Findings) -> SetEntry {
  spec codes = found.station.channels()
  spec positions = set.positions()

  claim identical(result.sample_rate, set.grid.rate.hertz())

  // It has an entry for each of the set's columns, and for no other.
  claim every direction, code in codes {
    if set.columns.get(direction) is some(some(_)) {
      any entry in result.columns {
        entry.channel == code and entry.describes(set, direction, positions.first, found)
      }
    }
  }

  claim every entry in result.columns {
    any direction, code in codes {
      entry.channel == code and entry.describes(set, direction, positions.first, found)
    }
  }

  claim result.rows == positions.size()
    and result.start == utc.format(set.grid.time_of(positions.first))

  rows = set.positions()
  var columns = List<ColumnEntry>()
  for direction, channel in found.station.channels() {
    column = set.columns[direction] else continue
    sources = sources_of(column, rows.first, found.archives)
    columns.push(ColumnEntry { channel, instrument: column.setup().instrument, sources })
  }

  SetEntry {
    file: "{found.station.id()}.{number}.csv",
    start: utc.format(set.grid.time_of(rows.first)),
    sample_rate: set.grid.rate.hertz(),
    rows: rows.size(),
    columns,
  }
}

fn refusals_in(channel: Channel, code: Str, window: Span, archives: [Text]) -> List<Refused> {
  var refused = List<Refused>()
  for rank, archive in archives {
    for reason in Reason.all {
      parts = channel.refusals.filter_map(refusal => {
        if refusal.archive == rank and refusal.reason == reason {
          refusal.span.overlap(window)
        } else {
          none
        }
      })

      for span in spans.merge(parts.map(part => channel.track.as_written(part, window))) {
        (start, end) = (utc.format(span.start), utc.format(span.end))
        refused.push(Refused { channel: code, archive, reason, start, end })
      }
    }
  }

  refused
}

fn hole_entry(channel: Channel, code: Str, hole: Span, window: Span) -> Hole {
  listed = channel.track.as_written(hole, window)
  Hole { channel: code, start: utc.format(listed.start), end: utc.format(listed.end) }
}

fn describe(quake: Str, window: Span, sample_sets: [SampleSet], found: Findings) -> Manifest {
  spec codes = found.station.channels()

  // Each channel's holes in the window are listed, and nothing else is.
  claim every direction, code in codes {
    every hole in found.work.channels[direction].holes(window) {
      result.holes.has(hole_entry(found.work.channels[direction], code, hole, window))
    }
  }

  claim every entry in result.holes {
    any direction, code in codes {
      any hole in found.work.channels[direction].holes(window) {
        entry == hole_entry(found.work.channels[direction], code, hole, window)
      }
    }
  }

  claim result.sets.size == sample_sets.size
  claim every at, set in sample_sets {
    identical(result.sets[at], describe_set(set, at + 1, found))
  }

  claim result.troubles == found.troubles

  var holes = List<Hole>(), refused = List<Refused>()
  for direction, code in found.station.channels() {
    channel = found.work.channels[direction]
    for hole in channel.holes(window) { holes.push(hole_entry(channel, code, hole, window)) }
    refused.append(refusals_in(channel, code, window, found.archives))
  }

  Manifest {
    quake,
    station: found.station.id(),
    start: utc.format(window.start),
    end: utc.format(window.end),
    sets: List.filled_by(sample_sets.size, at => describe_set(sample_sets[at], at + 1, found)),
    holes,
    refused,
    troubles: found.troubles,
  }
}

fn number(value: F64) -> Text { "{value}" }

// A missing sample is an empty cell, so the rows stay evenly spaced. Only claims call this, since
// `row_at` is faster if it doesn't make a Text for each cell.
fn cell(set: SampleSet, direction: Size, position: Int) -> Text {
  claim every piece: Piece {
    if set.has(direction, piece, position) {
      result == number(piece.values[position - piece.first])
    }
  }

  claim result.is_empty() or any piece: Piece { set.has(direction, piece, position) }

  if set.value_at(direction, position) is some(value) { number(value) } else { "" }
}

fn row_at(set: SampleSet, position: Int) -> Text {
  spec time = utc.format(set.grid.time_of(position))
  claim result
    == "{time},{cell(set, 0, position)},{cell(set, 1, position)},{cell(set, 2, position)}\n"

  var row = utc.format(set.grid.time_of(position))
  for direction in 0..3 {
    row.push(',')
    if set.value_at(direction, position) is some(value) { row.add("{value}") }
  }

  row.push('\n')
  row
}

// A claim can't name a closure's calls, so the rows go through this.
fn add_row<E>(row: Str, add: fn([u8]) fails E) { add(row) }

fn write_csv<E>(set: SampleSet, station: Station, add: fn([u8]) fails E) {
  // Each of the set's positions gets one row, in order.
  claim before add_row(row, _) {
    row == row_at(set, set.positions().first + add_row.calls.size)
  }

  claim if succeeds { add_row.calls.size == set.positions().size() }

  add("time,{station.channels().join(",")}\n")
  rows = set.positions()
  for position in rows.first..rows.end {
    invariant add_row.calls.size == position - rows.first

    add_row(row_at(set, position), add)
  }
}

fn save_set(folder: Path, file: Str, set: SampleSet, station: Station) {
  claim before write_csv(written, _, _) { identical(written, set) }
  claim if succeeds { write_csv returned _ }

  io.save_with("{folder}/{file}", add => write_csv(set, station, add))
}

fn Manifest.text(self) -> Text { json.pretty(json.encode(self)) + "\n" }

// Saves the manifest last, so that a recording which has one is whole, even after a crash.
pub fn save(
  folder: Path,
  manifest_file: Path,
  quake: Str,
  window: Span,
  found: Findings,
) -> Manifest {
  spec wanted = sets.sets_in(found.work, window)
  spec described = describe(quake, window, wanted, found)

  // Each of the window's sets is saved once, in the file that the manifest gives for it.
  claim before save_set(_, file, set, station) {
    save_set.calls.size < wanted.size
      and identical(station, found.station)
      and identical(set, wanted[save_set.calls.size])
      and file == described.sets[save_set.calls.size].file
  }

  claim before io.save(_, text, _) {
    save_set.calls.size == wanted.size and save_set never failed and text == described.text().bytes
  }

  claim if succeeds { io.save returned _ and identical(result, described) }

  sample_sets = sets.sets_in(found.work, window)
  manifest = describe(quake, window, sample_sets, found)

  io.make_folders(folder)
  for at, set in sample_sets { save_set(folder, manifest.sets[at].file, set, found.station) }
  io.save(manifest_file, manifest.text())
  manifest
}
