// Decides whether a new recording may replace an old one, which it may if every old sample is safe.
import ./earlier { Stretch }
import ./patchwork { Channel, Reason }
import ./recording { Findings }
import ./spans { Span }
import ./timeline { Timeline }
import ./track { Rank }

// Whether a better archive's answer is what had the samples refused.
table is_overruled(reason: Reason) -> Bool {
  :different_rate or :different_instrument or :off_grid => true
  :undescribed or :overlap                              => false
}

// An archive that's no longer listed is below them all.
fn rank_of(archive: Str, archives: [Text]) -> Rank {
  archives.find_where(name => name == archive) else archives.size
}

// The microseconds by which an old sample's written time may be later than its stretch says. A
// manifest gives just a set's first time, and that one was rounded down too.
type Lag = Int where 0 <= it <= 1

fn lag_of(stretch: Stretch) -> Lag {
  if stretch.grid.rate.rounds_times() { 1 } else { 0 }
}

// Returns the times at which an old sample from this archive is safe.
fn safe_times(channel: Channel, window: Span, rank: Rank, lag: Lag) -> Timeline {
  var safe = Timeline.new()
  for run in channel.track.runs(window) {
    if run.piece.archive > rank { continue }
    grid = run.piece.setup.grid
    (first, last) = (grid.time_of(run.positions.first), grid.time_of(run.positions.end - 1))
    period = grid.rate.period()
    safe.fill(Span { start: first - period + 1, end: last + period - lag }, 0)
  }

  for refusal in channel.refusals {
    if refusal.archive != rank or not is_overruled(refusal.reason) { continue }
    listed = refusal.span.overlap(window) else continue
    safe.fill(Span { start: listed.start - lag, end: listed.end - lag }, 0)
  }

  safe
}

fn is_within(stretch: Stretch, safe: Timeline) -> Bool {
  gaps = safe.gaps(stretch.grid.span_of(stretch.positions))
  gaps.all(gap => stretch.grid.positions_in(gap).size() <= 0)
}

pub fn may_replace(stretches: [Stretch], window: Span, found: Findings) -> Bool {
  // A long recording has thousands of stretches, but they're of only a few kinds.
  kinds = stretches.group_by(stretch => {
    (stretch.direction, rank_of(stretch.archive, found.archives), lag_of(stretch))
  })

  for (direction, rank, lag), alike in kinds {
    safe = safe_times(found.work.channels[direction], window, rank, lag)
    if not alike.all(stretch => is_within(stretch, safe)) { return false }
  }

  true
}
