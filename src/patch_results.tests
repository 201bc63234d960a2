// Reads back what a patchwork has for Z, its first channel.
import ./channel { Reason }
import ./patchwork { Patchwork }
import ./spans { Span }

// Each of Z's samples, as its time in milliseconds, its value and its archive.
pub fn z_samples(work: Patchwork) -> List<(Int, Int, Int)> {
  work.channels[0].track.runs(work.span).flat_map(run => List.filled_by(run.values().size, i => {
    time = run.piece.setup.grid.time_of(run.positions.first + i)
    (time / 1000, run.values()[i].to_int() else panic("a whole number"), Int(run.piece.archive))
  }))
}

pub fn z_values(work: Patchwork) -> List<Int> { z_samples(work).map(sample => sample.1) }
pub fn z_holes(work: Patchwork) -> List<Span> { work.channels[0].holes(work.span) }

pub fn z_reasons(work: Patchwork) -> List<Reason> {
  work.channels[0].refusals.map(refusal => refusal.reason)
}

// Checks that the kept samples, which were sent for these times, are over half a period apart, and
// that there's a hole between two just if they're over one and a half apart.
pub fn expect_spaced_as(work: Patchwork, times: [Int]) {
  holes = z_holes(work)
  for i in 1..times.size {
    (before, after) = (times[i - 1], times[i])
    between = holes.count(hole => before * 1000 < (hole.start + hole.end) / 2 < after * 1000)
    expect after - before > 500 and between == if after - before > 1500 { 1 } else { 0 }
  }
}
