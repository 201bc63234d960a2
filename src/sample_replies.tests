// Makes archives' replies for tests. Times are in milliseconds, and channels are Z, N and E.
import ./grid { Rate }
import ./instruments { Epoch, Instrument }
import ./miniseed { Record }
import ./patchwork { Patchwork }
import ./sample_times { ms }
import ./spans { Span }

pub fn empty_patchwork(start: Int, end: Int) -> Patchwork {
  names: List<Text> = ["Z", "N", "E"]
  Patchwork.new(ms(start, end), names)
}

pub fn record(start: Int, values: [Int], channel: Str = "Z", hertz: Int = 1) -> Record {
  rate = Rate.of(hertz, 1) else panic("a valid rate")
  Record { channel, start: start * 1000, rate, values: values.map(value => F64(value)) }
}

// An epoch for each of the three channels.
pub fn epochs(scale: Int = 1, hertz: Int = 1, span: Span = ms(-99_000, 99_000)) -> List<Epoch> {
  instrument = Instrument {
    sensor: "STS-2",
    scale: F64(scale),
    scale_frequency: 1.0,
    units: "m/s",
    azimuth: 0.0,
    dip: 0.0,
    depth: 0.0,
  }

  ["Z", "N", "E"].map(channel => Epoch { channel, span, instrument, hertz: F64(hertz) })
}

pub fn without_rate(span: Span = ms(-99_000, 99_000)) -> List<Epoch> {
  [Epoch { ..epochs(span: span)[0], hertz: none }]
}

// The best archive has seconds 0, 1 and 4 of five.
pub fn with_gap() -> Patchwork {
  var work = empty_patchwork(0, 5000)
  work.patch(0, [record(4000, [14]), record(-1000, [9, 10, 11])], epochs())
  work
}
