// Decides whether a new recording may replace an old one, which it may if every old sample is safe.
import ./channel { Channel, Reason }
import ./earlier { Stretch }
import ./grid { Lag }
import ./offer { Rank }
import ./recording { Findings }
import ./spans { Span }
import ./timeline { Timeline }
import ./track { Piece }

// Whether a better archive's answer is what had the samples refused.
table is_overruled(reason: Reason) -> Bool {
  :different_rate or :different_instrument or :off_grid => true
  :undescribed or :overlap                              => false
}

// An archive that's no longer listed is below them all.
fn rank_of(archive: Str, archives: [Text]) -> Rank {
  claim archives.get(result) == archive or result == archives.size
  claim every better in archives[..result] { better != archive }

  archives.find_where(name => name == archive) else archives.size
}

// Whether the channel has a sample in the window, from an archive of this rank or a better one,
// that's less than one of its own periods from every time from `earliest` to `latest`.
spec fn has_match(channel: Channel, window: Span, rank: Int, earliest: Int, latest: Int) -> Bool {
  any piece: Piece, position: Int {
    channel.track.supplies(piece, position)
      and piece.setup.grid.is_in(position, window)
      and piece.archive <= rank
      and piece.setup.grid.is_near(position, earliest, latest)
  }
}

spec fn is_refused(channel: Channel, window: Span, rank: Int, time: Int) -> Bool {
  window.start <= time < window.end and any refusal in channel.refusals {
    refusal.archive == rank
      and refusal.reason is :different_rate | :different_instrument | :off_grid
      and refusal.span.start <= time < refusal.span.end
  }
}

// A manifest gives just a set's first time, so an old sample's may be up to `lag` after `time`.
spec fn is_safe_at(channel: Channel, window: Span, rank: Int, lag: Int, time: Int) -> Bool {
  opaque

  has_match(channel, window, rank, time, time + lag)
    or is_refused(channel, window, rank, time + lag)
}

// Whether each of the stretch's samples is safe.
pub spec fn is_safe(stretch: Stretch, window: Span, found: Findings) -> Bool {
  found.work.channels.get(stretch.direction) is some(channel)
    and every position in stretch.positions.first..stretch.positions.end {
      is_safe_at(
        channel,
        window,
        rank_of(stretch.archive, found.archives),
        stretch.grid.rate.lag(),
        stretch.grid.exact_time(position),
      )
    }
}

// Returns the times at which an old sample from this archive is safe.
fn safe_times(channel: Channel, window: Span, rank: Rank, lag: Lag) -> Timeline {
  claim every time: Int {
    if result.is_labeled(time) { is_safe_at(channel, window, rank, lag, time) }
  }

  var safe = Timeline.new()
  runs = channel.track.runs(window)
  for run in runs {
    invariant every time: Int {
      if safe.is_labeled(time) { is_safe_at(channel, window, rank, lag, time) }
    }

    if run.piece.archive > rank { continue }
    prove every position in run.positions.first..run.positions.end {
      track.has_sample(runs, run.piece, position)
    }

    safe.fill(run.piece.setup.grid.times_near(run.positions, lag), 0)
  }

  for refusal in channel.refusals {
    invariant every time: Int {
      if safe.is_labeled(time) { is_safe_at(channel, window, rank, lag, time) }
    }

    if refusal.archive != rank or not is_overruled(refusal.reason) { continue }
    listed = refusal.span.overlap(window) else continue
    safe.fill(Span { start: listed.start - lag, end: listed.end - lag }, 0)
  }

  safe
}

fn is_within(stretch: Stretch, safe: Timeline) -> Bool {
  claim if result {
    every position in stretch.positions.first..stretch.positions.end {
      safe.is_labeled(stretch.grid.exact_time(position))
    }
  }

  gaps = safe.gaps(stretch.grid.span_of(stretch.positions))
  gaps.all(gap => stretch.grid.positions_in(gap).size() <= 0)
}

pub fn may_replace(stretches: [Stretch], window: Span, found: Findings) -> Bool {
  claim if result {
    every stretch in stretches { is_safe(stretch, window, found) }
  }

  // A long recording has thousands of stretches, but they're of only a few kinds.
  kinds = stretches.group_by(stretch => {
    (stretch.direction, rank_of(stretch.archive, found.archives), stretch.grid.rate.lag())
  })

  for (direction, rank, lag), alike in kinds {
    safe = safe_times(found.work.channels[direction], window, rank, lag)
    if not alike.all(stretch => is_within(stretch, safe)) { return false }
  }

  true
}
