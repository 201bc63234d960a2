// A timeline gives each time at most one label, and the first label that a time gets is final.
// Offering it the archives' pieces in order of rank is what makes the higher-ranked one win.
import ./spans { Span, covers }

// A position in a list that the timeline's owner keeps.
pub type Label = Size

pub data Entry { span: Span, label: Label }

pub type Timeline { pub readonly entries: List<Entry> = [] }
  // The entries are in order, and no time is in two of them.
  claim every j in 0..@entries.size {
    every i in 0..j { @entries[i].span.end <= @entries[j].span.start }
  }

pub fn Timeline.new() -> Timeline { Timeline {} }

pub spec fn Timeline.is_labeled(self, time: Int) -> Bool {
  any entry in @entries { entry.span.has(time) }
}

pub spec fn has_label(entries: [Entry], time: Int, label: Label) -> Bool {
  any entry in entries { entry.span.has(time) and entry.label == label }
}

// Returns the position of the first entry that ends after this time.
fn Timeline.first_after(self, time: Int) -> Size {
  claim result <= @entries.size
  claim every i in 0..@entries.size { (i < result) == (@entries[i].span.end <= time) }

  @entries.partition_point(entry => entry.span.end <= time)
}

// Returns the parts of the span that have no label.
pub fn Timeline.gaps(self, span: Span) -> List<Span> {
  claim every time: Int {
    covers(result, time) == (span.has(time) and not @is_labeled(time))
  }

  claim every j in 0..result.size {
    every i in 0..j { result[i].end < result[j].start }
  }

  var gaps = List<Span>(), from = span.start
  for at in @first_after(span.start)..@entries.size {
    taken = @entries[at].span
    if taken.start >= span.end { break }
    if from < taken.start { gaps.push(Span { start: from, end: taken.start }) }
    from = taken.end
  }

  if from < span.end { gaps.push(Span { start: from, end: span.end }) }
  gaps
}

// Returns the entries that overlap the span, cut down to it.
pub fn Timeline.cut(self, span: Span) -> List<Entry> {
  claim every time: Int, label: Label {
    has_label(result, time, label) == (span.has(time) and has_label(@entries, time, label))
  }

  claim every j in 0..result.size {
    every i in 0..j { result[i].span.end <= result[j].span.start }
  }

  claim every part in result {
    span.start <= part.span.start and part.span.end <= span.end and any entry in @entries {
      entry.label == part.label
        and part.span.start == max(entry.span.start, span.start)
        and part.span.end == min(entry.span.end, span.end)
    }
  }

  var found = List<Entry>()
  for at in @first_after(span.start)..@entries.size {
    shared = @entries[at].span.overlap(span) else break
    found.push(Entry { span: shared, label: @entries[at].label })
  }

  found
}

pub fn Timeline.label_at(self, time: Int) -> Label? {
  claim every label: Label { (result == label) == has_label(@entries, time, label) }
  claim (result is not none) == @is_labeled(time)

  entry = try @entries.get(@first_after(time))
  if entry.span.has(time) { entry.label } else { none }
}

// Gives the label to the parts of the span that have none yet.
pub fn Timeline.fill(edit self, span: Span, label: Label) {
  claim every time: Int, other: Label {
    has_label(@entries, time, other)
      == if (old self).is_labeled(time) {
        has_label(old @entries, time, other)
      } else {
        span.has(time) and other == label
      }
  }

  claim every time: Int {
    @is_labeled(time) == ((old self).is_labeled(time) or span.has(time))
  }

  spec before = @entries
  gaps = @gaps(span)
  for at, gap in gaps {
    invariant every time: Int, other: Label {
      has_label(@entries, time, other)
        == (has_label(before, time, other) or (covers(gaps[..at], time) and other == label))
    }

    invariant every i in at..gaps.size {
      every entry in @entries {
        entry.span.end <= gaps[i].start or gaps[i].end <= entry.span.start
      }
    }

    invariant every time: Int {
      @is_labeled(time) == ((old self).is_labeled(time) or covers(gaps[..at], time))
    }

    @insert(gap, label)
  }
}

fn Timeline.insert(edit self, gap: Span, label: Label) {
  proved require every entry in @entries {
    entry.span.end <= gap.start or gap.end <= entry.span.start
  }

  claim every time: Int, other: Label {
    has_label(@entries, time, other)
      == (has_label(old @entries, time, other) or (gap.has(time) and other == label))
  }

  @entries.insert(@first_after(gap.start), Entry { span: gap, label })
}

// Returns the parts of the span that are in none of the others.
pub fn uncovered(span: Span, others: [Span]) -> List<Span> {
  claim every time: Int {
    covers(result, time) == (span.has(time) and not covers(others, time))
  }

  var covered = Timeline.new()
  for at, other in others {
    invariant every time: Int { covered.is_labeled(time) == covers(others[..at], time) }

    covered.fill(other, 0)
  }

  covered.gaps(span)
}
