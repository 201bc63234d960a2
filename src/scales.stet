// The scales that a channel was given by archives which supplied none of its samples. Nothing is
// spliced to those, so they only have to catch a lower archive's description that's out of date.
import ./spans { Span }
import ./timeline { Timeline }

pub type Scales { times: Timeline = Timeline.new(), values: List<F64> = [] }

pub fn Scales.new() -> Scales { Scales {} }

// Gives the scale to whatever part of the span has none yet.
pub fn Scales.add(edit self, span: Span, scale: F64) {
  @times.fill(span, @values.size)
  @values.push(scale)
}

fn is_within_5_percent(scale: F64, given: F64) -> Bool {
  (scale - given).abs() * 20.0 <= given.abs()
}

// Returns the parts of the span that were given a scale which this one is too far from.
pub fn Scales.disputed(self, span: Span, scale: F64) -> List<Span> {
  parts = @times.cut(span).filter(part => not is_within_5_percent(scale, @values[part.label]))
  spans.merge(parts.map(part => part.span))
}

pub fn Scales.undisputed(self, span: Span, scale: F64) -> List<Span> {
  timeline.uncovered(span, @disputed(span, scale))
}
