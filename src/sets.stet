// Arranges a station's samples as tables, with a row for each position and a column for each
// direction. A change of setup in any direction starts a new table.
import ./grid { Grid, Positions }
import ./patchwork { Patchwork }
import ./spans { Span, covers }
import ./track { Piece, Run, Setup, Track, has_sample, runs_at }

// Runs of one channel that are spliced together.
pub type Column { pub readonly runs: List<Run> }
  claim not @runs.is_empty()
  // They all have the same rate, grid and instrument.
  claim every i in 1..@runs.size { @runs[i].piece.setup == @runs[0].piece.setup }
  // No position is in two of them.
  claim every j in 0..@runs.size {
    every i in 0..j { @runs[i].positions.end <= @runs[j].positions.first }
  }

pub fn Column.setup(self) -> read Setup { @runs[0].piece.setup }
fn Column.last(self) -> read Run { @runs[@runs.size - 1] }

// Adds the run and returns true if it belongs at the end of this column.
fn Column.splice(edit self, take run: Run) -> Bool {
  claim identical(@runs, if result { old @runs + [old run] } else { old @runs })

  if run.piece.setup != @setup() or run.positions.first < @last().positions.end { return false }
  @runs.push(run)
  true
}

pub fn Column.value_at(self, position: Int) -> F64? {
  // A position has the value that its piece has there, and none if it's in a gap.
  claim every run in @runs {
    if run.positions.first <= position < run.positions.end {
      result is some(value) and identical(value, run.piece.values[position - run.piece.first])
    }
  }

  claim if result is not none {
    any run in @runs { run.positions.first <= position < run.positions.end }
  }

  run = try @runs.get(@runs.partition_point(run => run.positions.end <= position))
  if position < run.positions.first { return none }
  run.piece.values[position - run.piece.first]
}

fn columns_of(take runs: List<Run>) -> List<Column> {
  claim every piece: Piece, position: Int {
    has_sample(old runs, piece, position)
      == any column in result { has_sample(column.runs, piece, position) }
  }

  claim every column in result {
    every run in column.runs {
      any given in old runs { identical(given, run) }
    }
  }

  claim every time: Int {
    result.sum(column => runs_at(column.runs, time)) == runs_at(old runs, time)
  }

  var columns = List<Column>()
  for at, run in take runs {
    invariant every time: Int {
      columns.sum(column => runs_at(column.runs, time)) == runs_at((old runs)[..at], time)
    }

    if edit columns.last() is some(column) and column.splice(run) { continue }
    columns.push(Column { runs: [run] })
  }

  columns
}

// A direction has no column if it has no samples on this grid in this time.
pub type SampleSet { pub readonly grid: Grid, pub readonly columns: List<Column?> }
  // A row is the same time in every column.
  claim every slot in @columns {
    if slot is some(column) { column.setup().grid == @grid }
  }

// Whether the set has this sample of the piece, in the column for this direction.
pub spec fn SampleSet.has(self, direction: Size, piece: Piece, position: Int) -> Bool {
  @columns.get(direction) is some(some(column)) and has_sample(column.runs, piece, position)
}

pub fn SampleSet.value_at(self, direction: Size, position: Int) -> F64? {
  // A cell has the value of the set's sample there, and is empty if there's none.
  claim every piece: Piece {
    if @has(direction, piece, position) {
      result is some(value) and identical(value, piece.values[position - piece.first])
    }
  }

  claim if result is not none {
    any piece: Piece { @has(direction, piece, position) }
  }

  @columns[direction]?.value_at(position)
}

pub spec fn any_has(sets: [SampleSet], direction: Size, piece: Piece, position: Int) -> Bool {
  any set in sets { set.has(direction, piece, position) }
}

spec fn SampleSet.runs_at(self, direction: Size, time: Int) -> Int {
  if @columns.get(direction) is some(some(column)) { runs_at(column.runs, time) } else { 0 }
}

// How many times the sets give this direction a value for this time.
pub spec fn values_at(sets: [SampleSet], direction: Size, time: Int) -> Int {
  sets.sum(set => set.runs_at(direction, time))
}

// The rows, which run from the first sample of any column to the last.
pub fn SampleSet.positions(self) -> Positions {
  claim every slot in @columns {
    if slot is some(column) {
      every run in column.runs {
        result.first <= run.positions.first and run.positions.end <= result.end
      }
    }
  }

  // The first and the last row each have a sample.
  claim any slot in @columns {
    slot is some(column) and column.runs[0].positions.first == result.first
  }

  claim any slot in @columns {
    slot is some(column) and column.last().positions.end == result.end
  }

  first = @columns.filter_map(slot => slot?.runs[0].positions.first).min()
  end = @columns.filter_map(slot => slot?.last().positions.end).max()
  Positions {
    first: first else panic("a set has a column"),
    end: end else panic("a set has a column"),
  }
}

// Adds the column to the set that has its grid and has room for it, or else to a new one.
fn add_column(edit sets: List<SampleSet>, direction: Size, take column: Column) {
  claim every other: Size, piece: Piece, position: Int {
    any_has(sets, other, piece, position)
      == (any_has(old sets, other, piece, position)
        or (other == direction and has_sample((old column).runs, piece, position)))
  }

  claim every other: Size, time: Int {
    values_at(sets, other, time)
      == values_at(old sets, other, time)
        + if other == direction { runs_at((old column).runs, time) } else { 0 }
  }

  grid = column.setup().grid
  if sets.find_where(set => set.grid == grid and set.columns[direction] is none) is some(at) {
    sets[at].columns[direction] = column
  } else {
    var columns: List<Column?> = [none, none, none]
    columns[direction] = column
    sets.push(SampleSet { grid, columns })
  }
}

// A change may be cut anywhere from the end of one column to the start of the next, as they're
// written. The cut stays between their samples, which may be under half a period apart.
fn change_between(before: Run, after: Run, source: Track, window: Span) -> (Int, Int) {
  end = source.as_written(before.sent_span, window).end
  start = source.as_written(after.sent_span, window).start
  last = before.piece.setup.grid.time_of(before.positions.end - 1)
  first = after.piece.setup.grid.time_of(after.positions.first)
  latest = min(max(max(end, start), last + 1), first)
  (min(end, latest), latest)
}

// Cuts the window into as few parts as leave no channel with a change of setup inside a part.
fn split_at_changes(work: Patchwork, window: Span) -> List<Span> {
  claim every time: Int { covers(result, time) == window.has(time) }
  claim every j in 0..result.size {
    every i in 0..j { result[i].end <= result[j].start }
  }

  var changes = List<(Int, Int)>()
  for channel in work.channels {
    columns = columns_of(channel.track.runs(window))
    for i in 1..columns.size {
      changes.push(change_between(columns[i - 1].last(), columns[i].runs[0], channel.track, window))
    }
  }

  var parts = List<Span>(), start = window.start
  for (earliest, latest) in changes.sorted_by(change => change.1) {
    // The parts so far cover the window up to `start`.
    invariant every time: Int { covers(parts, time) == (window.start <= time < start) }

    if start >= earliest { continue }
    parts.push(Span { start, end: latest })
    start = latest
  }

  parts.push(Span { start, end: window.end })
  parts
}

pub spec fn is_accepted(work: Patchwork, direction: Size, piece: Piece, position: Int) -> Bool {
  direction < work.channels.size and work.channels[direction].track.supplies(piece, position)
}

fn add_runs(edit sets: List<SampleSet>, direction: Size, take runs: List<Run>) {
  claim every other: Size, piece: Piece, position: Int {
    any_has(sets, other, piece, position)
      == (any_has(old sets, other, piece, position)
        or (other == direction and has_sample(old runs, piece, position)))
  }

  claim every other: Size, time: Int {
    values_at(sets, other, time)
      == values_at(old sets, other, time)
        + if other == direction { runs_at(old runs, time) } else { 0 }
  }

  columns = columns_of(runs)
  spec all = columns
  for at, column in take columns {
    invariant every other: Size, time: Int {
      values_at(sets, other, time)
        == values_at(old sets, other, time)
          + if other == direction { all[..at].sum(done => runs_at(done.runs, time)) } else { 0 }
    }

    invariant every other: Size, piece: Piece, position: Int {
      any_has(sets, other, piece, position)
        == (any_has(old sets, other, piece, position)
          or (other == direction
            and any done in all[..at] { has_sample(done.runs, piece, position) }))
    }

    add_column(edit sets, direction, column)
  }
}

fn sets_in_part(work: Patchwork, part: Span) -> List<SampleSet> {
  claim every direction: Size, piece: Piece, position: Int {
    any_has(result, direction, piece, position)
      == (is_accepted(work, direction, piece, position) and piece.setup.grid.is_in(position, part))
  }

  claim every direction: Size, time: Int {
    values_at(result, direction, time) <= if part.has(time) { 1 } else { 0 }
  }

  var sets = List<SampleSet>()
  for direction, channel in work.channels {
    invariant every other: Size, time: Int {
      values_at(sets, other, time) <= if other < direction and part.has(time) { 1 } else { 0 }
    }

    invariant every other: Size, piece: Piece, position: Int {
      any_has(sets, other, piece, position)
        == (other < direction
          and is_accepted(work, other, piece, position)
          and piece.setup.grid.is_in(position, part))
    }

    add_runs(edit sets, direction, channel.track.runs(part))
  }

  sets.sort_by(set => set.grid.time_of(set.positions().first))
  sets
}

// Returns the samples in the window, in order of time.
pub fn sets_in(work: Patchwork, window: Span) -> List<SampleSet> {
  // They have every accepted sample in the window, under its own direction, and no other.
  claim every direction: Size, piece: Piece, position: Int {
    any_has(result, direction, piece, position)
      == (is_accepted(work, direction, piece, position)
        and piece.setup.grid.is_in(position, window))
  }

  // No direction has two values for one time, even in different sets.
  claim every direction: Size, time: Int { values_at(result, direction, time) <= 1 }

  var sets = List<SampleSet>()
  parts = split_at_changes(work, window)
  prove every grid: Grid, position: Int {
    grid.is_in(position, window) == any part in parts { grid.is_in(position, part) }
  } by {
    prove if Int.min_value() <= grid.exact_time(position) <= Int.max_value() {
      covers(parts, grid.exact_time(position)) == grid.is_in(position, window)
    }
  }

  for at, part in parts {
    invariant every direction: Size, piece: Piece, position: Int {
      any_has(sets, direction, piece, position)
        == (is_accepted(work, direction, piece, position)
          and any done in parts[..at] { piece.setup.grid.is_in(position, done) })
    }

    invariant every direction: Size, time: Int {
      values_at(sets, direction, time) <= if covers(parts[..at], time) { 1 } else { 0 }
    }

    sets.append(sets_in_part(work, part))
  }

  sets
}
