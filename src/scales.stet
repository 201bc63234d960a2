// The scales that a channel was given by archives which supplied none of its samples. Nothing is
// spliced to those, so they only have to catch a lower archive's description that's out of date.
import ./spans { Span, covers }
import ./timeline { Timeline, has_label }

pub type Scales { times: Timeline = Timeline.new(), values: List<F64> = [] }

pub fn Scales.new() -> Scales { Scales {} }

// Gives the scale to whatever part of the span has none yet.
pub fn Scales.add(edit self, span: Span, scale: F64) {
  @times.fill(span, @values.size)
  @values.push(scale)
}

fn is_within_5_percent(scale: F64, given: F64) -> Bool {
  (scale - given).abs() * 20.0 <= given.abs()
}

// Whether the time was given a scale that this one is too far from.
pub spec fn Scales.disputes(self, scale: F64, time: Int) -> Bool {
  any label in 0..@values.size {
    has_label(@times.entries, time, label) and not is_within_5_percent(scale, @values[label])
  }
}

pub fn Scales.disputed(self, span: Span, scale: F64) -> List<Span> {
  claim every time: Int {
    covers(result, time) == (span.has(time) and @disputes(scale, time))
  }

  parts = @times.cut(span).filter(part => not is_within_5_percent(scale, @values[part.label]))
  spans.merge(parts.map(part => part.span))
}

pub fn Scales.undisputed(self, span: Span, scale: F64) -> List<Span> {
  claim every time: Int {
    covers(result, time) == (span.has(time) and not @disputes(scale, time))
  }

  timeline.uncovered(span, @disputed(span, scale))
}
