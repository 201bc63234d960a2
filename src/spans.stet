// Spans of time. Every time in this program is a count of microseconds since the start of 1970.

// A span includes its start and not its end, and is never empty.
pub data Span { start: Int, end: Int } where start < end

// Returns none if the span would be empty.
pub fn Span.of(start: Int, end: Int) -> Span? {
  if start < end { Span { start, end } } else { none }
}

pub fn Span.has(self, time: Int) -> Bool { @start <= time < @end }

pub fn Span.overlap(self, other: Span) -> Span? {
  claim every time: Int {
    (result is some(shared) and shared.has(time)) == (@has(time) and other.has(time))
  }

  Span.of(max(@start, other.start), min(@end, other.end))
}

// The shortest span that has both.
pub fn Span.hull(self, other: Span) -> Span {
  Span { start: min(@start, other.start), end: max(@end, other.end) }
}

pub spec fn covers(spans: [Span], time: Int) -> Bool {
  any span in spans { span.has(time) }
}

// Whether the span lies whole in one of the spans.
pub spec fn encloses(spans: [Span], span: Span) -> Bool {
  any outer in spans { outer.start <= span.start and span.end <= outer.end }
}

// Joins the spans that overlap or touch, and returns them in order.
pub fn merge(spans: [Span]) -> List<Span> {
  // No span is cut or lost, no time is added, and none is there twice.
  claim every span in spans { encloses(result, span) }
  claim every time: Int {
    if covers(result, time) { covers(spans, time) }
  }

  claim every j in 0..result.size {
    every i in 0..j { result[i].end < result[j].start }
  }

  sorted = spans.sorted_by(span => span.start)
  var merged = List<Span>()
  for at, span in sorted {
    // The spans so far are enclosed. Later ones start no earlier, so only the last has to grow.
    invariant every done in sorted[..at] { encloses(merged, done) }
    invariant every m in merged {
      every i in at..sorted.size { m.start <= sorted[i].start }
    }

    if edit merged.last() is some(last) and span.start <= last.end {
      last.end = max(last.end, span.end)
    } else {
      merged.push(span)
    }
  }

  merged
}
