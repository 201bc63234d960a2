// Decides which of a track's gaps are holes. A gap is any time that no piece has. It's a hole if a
// sample may be missing there, and otherwise it's only a sliver of time between two samples.
import ./grid { Grid }
import ./settlements { Settlement, Settlements }
import ./spans { Span, covers }
import ./timeline
import ./track { Piece, Setting, Track }

// Returns the parts of the span in which samples are missing.
pub fn find(track: Track, settled: Settlements, span: Span) -> List<Span> {
  // A hole is a whole gap, and a gap is a hole if a sample may be missing anywhere in it.
  claim every hole in result { track.gaps(span).has(hole) }
  claim every gap in track.gaps(span) {
    result.has(gap) == any time: Int { Gap(track, gap).may_lack_sample(settled, time) }
  }

  // A time that has been supplied is never asked for again, or listed as missing.
  claim every time: Int {
    if covers(result, time) { span.has(time) and not track.has_time(time) }
  }

  // Whatever has been settled, a sample that's plainly missing is never passed over.
  claim every gap in track.gaps(span) {
    if Gap(track, gap).skips_a_position() { result.has(gap) }
  } by {
    skipped_is_lacking(Gap(track, gap), settled)
  }

  track.gaps(span).filter(gap => not Gap(track, gap).is_sliver(settled))
}

type Gap { span: Span, sides: List<read Piece> }

fn Gap.new(track: Track, span: Span) -> Gap {
  claim result.span == span and identical(result.sides, track.sides_of(span))

  Gap { span, sides: track.sides_of(span) }
}

// Whether the gap is only the time between two samples, as at the edge of a window or an epoch.
fn Gap.is_sliver(self, settled: Settlements) -> Bool {
  claim result == not any time: Int { @may_lack_sample(settled, time) }

  unsettled = settled.times.gaps(@span)
  if unsettled.first() is some(first) {
    prove covers(unsettled, first.start) and @may_lack_sample(settled, first.start)
    return false
  }

  parts = settled.times.cut(@span)
  for at, part in parts {
    invariant every done in parts[..at] {
      every time: Int {
        if done.span.has(time) { not @may_lack_sample(settled, time) }
      }
    }

    if not @rules_out_at_a_rate(settled.list[part.label], part.span) {
      prove @may_lack_sample(settled, part.span.start)
      return false
    }
  }

  true
}

fn Gap.rules_out_at_a_rate(self, settled: Settlement, part: Span) -> Bool {
  claim result == @is_clear(settled, part.start, part.end)

  settled.rates.any(rate => @rules_out_all(settled.at_rate(rate), part))
}

fn Gap.rules_out_all(self, setting: Setting, part: Span) -> Bool {
  claim result == every time: Int {
    if part.has(time) { @rules_out(setting, time) }
  }

  alike = @sides.filter(side => side.setup.setting() == setting)
  var stood_for = List<Span>()
  for at, side in alike {
    invariant every time: Int {
      covers(stood_for, time) == any done in alike[..at] { done.stands_for(time) }
    }

    stood_for.push(side.uncut_sent_span())
  }

  open = timeline.uncovered(part, stood_for)
  prove if @rules_out(setting, part.start) { not alike.is_empty() }
  prove every side in alike {
    every span in open {
      every position: Int {
        time = @due_times(side).exact_time(position)
        if span.start <= time < span.end {
          covers(open, time)
            and @due_times(side).has_position_at(time)
            and not @rules_out(setting, time)
        }
      }
    }
  }

  prove every side in alike {
    every position: Int {
      time = @due_times(side).exact_time(position)
      if part.start <= time < part.end and not any other in alike { other.stands_for(time) } {
        covers(open, time) and any span in open { @due_times(side).is_in(position, span) }
      }
    }
  }

  not alike.is_empty()
    and not alike.any(side => open.any(span => @due_grid(side).has_position_in(span)))
}

fn Gap.due_grid(self, side: Piece) -> Grid {
  claim result == @due_times(side)

  has_two_grids = @sides.any(other => other.setup.grid != side.setup.grid)
  if has_two_grids { side.sent.grid } else { side.setup.grid }
}

// ## The rule, as the claims state it

// The times at which this side would have had more samples. On one grid, and at a window's edge,
// the question is whether a written position was skipped. Between two grids, only the sent times
// can tell whether a sample is missing.
spec fn Gap.due_times(self, side: Piece) -> Grid {
  if every other in @sides { other.setup.grid == side.setup.grid } {
    side.setup.grid
  } else {
    side.sent.grid
  }
}

// Whether the gap's sides show that no sample with this setting is missing at this time. That takes
// a side with the setting. No such side may have a position there, unless one stands for that time.
spec fn Gap.rules_out(self, setting: Setting, time: Int) -> Bool {
  (any side in @sides { side.setup.setting() == setting and side.stands_for(time) })
    or ((any side in @sides { side.setup.setting() == setting }) and every side in @sides {
      if side.setup.setting() == setting { not @due_times(side).has_position_at(time) }
    })
}

// Whether the sides rule out a sample in all of this time, at one of the settled rates. So a change
// of rate leaves no hole if it would leave none with a new epoch at one end of the gap.
spec fn Gap.is_clear(self, settled: Settlement, start: Int, end: Int) -> Bool {
  opaque

  any rate in settled.rates {
    every time: Int {
      if start <= time < end { @rules_out(settled.at_rate(rate), time) }
    }
  }
}

// A sample may be missing at any time in a gap, unless that time is settled, and the part of the
// gap that was settled with it is clear.
spec fn Gap.may_lack_sample(self, settled: Settlements, time: Int) -> Bool {
  @span.has(time) and not any entry in settled.times.entries {
    entry.span.has(time)
      and entry.label < settled.list.size
      and @is_clear(
        settled.list[entry.label],
        max(entry.span.start, @span.start),
        min(entry.span.end, @span.end),
      )
  }
}

// ## A sample that's plainly missing

// Whether no side's samples stand for this position of the side, though it's in the gap.
spec fn Gap.lacks(self, side: Piece, position: Int) -> Bool {
  @due_times(side).is_in(position, @span)
    and every other in @sides { not other.stands_for(@due_times(side).exact_time(position)) }
}

spec fn Gap.agrees_with(self, side: Piece) -> Bool {
  every other in @sides {
    @due_times(other) == @due_times(side) or other.setup.setting() == side.setup.setting()
  }
}

// Whether a sample is plainly missing: the gap has no sides, or it lacks a position of one side,
// and the other side has the same times or the same setting.
spec fn Gap.skips_a_position(self) -> Bool {
  @sides.is_empty() or any side in @sides {
    (any position: Int { @lacks(side, position) }) and @agrees_with(side)
  }
}

proof fn skipped_is_lacking(gap: Gap, settled: Settlements) {
  require gap.skips_a_position()
  claim any time: Int { gap.may_lack_sample(settled, time) }

  prove if gap.sides.is_empty() { gap.may_lack_sample(settled, gap.span.start) } by {
    lacking_unless_ruled_out(gap, settled, gap.span.start)
  }

  prove every side in gap.sides {
    every position: Int {
      if gap.lacks(side, position) and gap.agrees_with(side) {
        gap.may_lack_sample(settled, gap.due_times(side).exact_time(position))
      }
    }
  }
}

proof fn lacking_unless_ruled_out(gap: Gap, settled: Settlements, time: Int) {
  require gap.span.has(time), every setting: Setting { not gap.rules_out(setting, time) }
  claim gap.may_lack_sample(settled, time)

  prove every settlement: Settlement, start: Int, end: Int {
    if start <= time < end { not gap.is_clear(settlement, start, end) }
  }
}
