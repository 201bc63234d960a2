// The scales that a channel was given by archives which supplied none of its samples. Nothing is
// spliced to those, so they only have to catch a lower archive's description that's out of date.
import ./spans { Span, covers }
import ./timeline { Label, Timeline, has_label }

pub type Scales { times: Timeline = Timeline.new(), values: List<F64> = [] }
  claim every time: Int, label: Label {
    if has_label(@times.entries, time, label) { label < @values.size }
  }

pub fn Scales.new() -> Scales { Scales {} }

// Gives the scale to whatever part of the span has none yet.
pub fn Scales.add(edit self, span: Span, scale: F64) {
  // The first scale that a time gets is the one that counts.
  claim every other: F64, time: Int {
    @disputes(other, time)
      == if (old @times).is_labeled(time) {
        (old self).disputes(other, time)
      } else {
        span.has(time) and not is_within_5_percent(other, scale)
      }
  }

  @times.fill(span, @values.size)
  @values.push(scale)
}

// Scales are written in decimal. Reading two and dividing them can be out by this much, which would
// put 1.05 over 5% from 1.
const rounding_error = 5e-16

fn is_within_5_percent(scale: F64, given: F64) -> Bool {
  (scale / given - 1.0).abs() <= 0.05 + rounding_error
}

// Whether the time was given a scale that this one is too far from.
pub spec fn Scales.disputes(self, scale: F64, time: Int) -> Bool {
  any label in 0..@values.size {
    has_label(@times.entries, time, label) and not is_within_5_percent(scale, @values[label])
  }
}

pub spec fn Scales.allows(self, scale: F64, span: Span) -> Bool {
  opaque

  every time: Int {
    if span.has(time) { not @disputes(scale, time) }
  }
}

pub fn Scales.disputed(self, span: Span, scale: F64) -> List<Span> {
  claim every time: Int {
    covers(result, time) == (span.has(time) and @disputes(scale, time))
  }

  parts = @times.cut(span).filter(part => not is_within_5_percent(scale, @values[part.label]))
  spans.merge(parts.map(part => part.span))
}

pub fn Scales.undisputed(self, span: Span, scale: F64) -> List<Span> {
  claim every time: Int {
    covers(result, time) == (span.has(time) and not @disputes(scale, time))
  }

  timeline.uncovered(span, @disputed(span, scale))
}
