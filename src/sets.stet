// Arranges a station's samples as tables, with a row for each position and a column for each
// direction. A change of setup in any direction starts a new table.
import ./grid { Grid, Positions }
import ./patchwork { Patchwork }
import ./spans { Span }
import ./track { Run, Setup }

// Runs of one channel that are spliced together.
pub type Column { pub readonly runs: List<Run> }
  claim not @runs.is_empty()
  // They all have the same rate, grid and instrument.
  claim every i in 1..@runs.size { @runs[i].piece.setup == @runs[0].piece.setup }
  // No position is in two of them.
  claim every j in 0..@runs.size {
    every i in 0..j { @runs[i].positions.end <= @runs[j].positions.first }
  }

pub fn Column.setup(self) -> read Setup { @runs[0].piece.setup }
fn Column.last(self) -> read Run { @runs[@runs.size - 1] }

// Adds the run and returns true if it belongs at the end of this column.
fn Column.splice(edit self, take run: Run) -> Bool {
  if run.piece.setup != @setup() or run.positions.first < @last().positions.end { return false }
  @runs.push(run)
  true
}

pub fn Column.value_at(self, position: Int) -> F64? {
  // A position has the value that its piece has there, and none if it's in a gap.
  claim every run in @runs {
    if run.positions.first <= position < run.positions.end {
      result is some(value) and identical(value, run.piece.values[position - run.piece.first])
    }
  }

  claim if result is not none {
    any run in @runs { run.positions.first <= position < run.positions.end }
  }

  run = try @runs.get(@runs.partition_point(run => run.positions.end <= position))
  if position < run.positions.first { return none }
  run.piece.values[position - run.piece.first]
}

fn columns_of(take runs: List<Run>) -> List<Column> {
  var columns = List<Column>()
  for run in take runs {
    if edit columns.last() is some(column) and column.splice(run) { continue }
    columns.push(Column { runs: [run] })
  }

  columns
}

// A direction has no column if it has no samples on this grid in this time.
pub type SampleSet { pub readonly grid: Grid, pub readonly columns: List<Column?> }
  // A row is the same time in every column.
  claim every slot in @columns {
    if slot is some(column) { column.setup().grid == @grid }
  }

// The rows, which run from the first sample of any column to the last.
pub fn SampleSet.positions(self) -> Positions {
  first = @columns.filter_map(slot => slot?.runs[0].positions.first).min()
  end = @columns.filter_map(slot => slot?.last().positions.end).max()
  Positions {
    first: first else panic("a set has a column"),
    end: end else panic("a set has a column"),
  }
}

// Adds the column to the set that has its grid and has room for it, or else to a new one.
fn add_column(edit sets: List<SampleSet>, direction: Size, take column: Column) {
  grid = column.setup().grid
  if sets.find_where(set => set.grid == grid and set.columns[direction] is none) is some(at) {
    sets[at].columns[direction] = column
  } else {
    var columns: List<Column?> = [none, none, none]
    columns[direction] = column
    sets.push(SampleSet { grid, columns })
  }
}

// Cuts the window into as few parts as leave no channel with a change of setup inside a part.
fn split_at_changes(work: Patchwork, window: Span) -> List<Span> {
  // A change may be cut anywhere from the end of one column to the start of the next.
  var changes = List<(Int, Int)>()
  for channel in work.channels {
    columns = columns_of(channel.track.runs(window))
    for i in 1..columns.size {
      changes.push((columns[i - 1].last().span.end, columns[i].runs[0].span.start))
    }
  }

  var parts = List<Span>(), start = window.start
  for (earliest, latest) in changes.sorted_by(change => change.1) {
    if start >= earliest { continue }
    parts.push(Span { start, end: latest })
    start = latest
  }

  parts.push(Span { start, end: window.end })
  parts
}

fn sets_in_part(work: Patchwork, part: Span) -> List<SampleSet> {
  var sets = List<SampleSet>()
  for direction, channel in work.channels {
    for column in take columns_of(channel.track.runs(part)) {
      add_column(edit sets, direction, column)
    }
  }

  sets.sort_by(set => set.grid.time_of(set.positions().first))
  sets
}

// Returns the samples in the window, in order of time.
pub fn sets_in(work: Patchwork, window: Span) -> List<SampleSet> {
  split_at_changes(work, window).flat_map(part => sets_in_part(work, part))
}
