// Reads an archive's account of which instrument each channel had when, in the text format of the
// FDSN station service.
import json { Json }
import ./catalog
import ./spans { Span }
import ./timeline { Label, Timeline, has_label }
import ./utc

// The settings that decide what a sample's value means. Samples are comparable only if all match.
pub data Instrument is Json {
  sensor: Text,
  scale: F64,             // counts for each of the units
  scale_frequency: F64?,  // in Hz
  units: Text,
  azimuth: F64?,
  dip: F64?,
  depth: F64?,  // in meters
}

// A span in which a channel had one instrument. `channel` is a full name such as IU.ANMO.00.BHZ.
pub data Epoch { channel: Text, span: Span, instrument: Instrument, hertz: F64? }
  where instrument.scale != 0.0  // Archives give 0 as a placeholder, and no instrument has it.

// Whether one of the channel's epochs gives the instrument for this time.
pub spec fn gives(epochs: [Epoch], channel: Str, instrument: Instrument, time: Int) -> Bool {
  any epoch in epochs {
    epoch.channel == channel
      and epoch.span.start <= time < epoch.span.end
      and (identical(epoch.instrument, instrument) or epoch.instrument == instrument)
  }
}

// What an archive says of one channel. A time's label is the first of the epochs that has it.
pub type Description {
  pub readonly channel: Text,
  pub readonly epochs: [Epoch],
  pub readonly times: Timeline,
}
  claim every time: Int, label: Label {
    if has_label(@times.entries, time, label) {
      label < @epochs.size and @epochs[label].channel == @channel and @epochs[label].span.has(time)
    }
  }

pub fn Description.new(channel: Str, epochs: [Epoch]) -> Description {
  from epochs
  claim result.channel == channel and identical(result.epochs, epochs)

  var times = Timeline.new()
  for at, epoch in epochs {
    invariant every time: Int, label: Label {
      if has_label(times.entries, time, label) {
        label < epochs.size and epochs[label].channel == channel and epochs[label].span.has(time)
      }
    }

    if epoch.channel == channel { times.fill(epoch.span, at) }
  }

  Description { channel, epochs, times }
}

pub data BadLine { number: Int }

fn optional_number(cell: Str, bad: BadLine) -> F64? {
  if cell.is_empty() { return none }
  number = cell.to_float() else fail bad
  if not number.is_finite() { fail bad }
  number
}

fn parse_scale(cell: Str, bad: BadLine) -> F64? {
  scale = try optional_number(cell, bad)
  if scale == 0.0 { none } else { scale }
}

// A date with no time is midnight.
fn parse_time(cell: Str, bad: BadLine) -> Int {
  utc.parse(cell) else utc.parse("{cell}T00:00:00") else fail bad
}

// Returns none for an epoch that has no length, or no scale. Two instruments of unknown scale can't
// be taken to be the same.
fn parse_epoch(line: Str, bad: BadLine) -> Epoch? {
  cells = line.split('|').map(cell => cell.trim())
  if cells.size != 17 { fail bad }
  [network, station, location, code] = cells[..4] else fail bad
  [depth, azimuth, dip, sensor, scale, frequency, units, hertz, from, to] = cells[7..] else fail bad
  start = parse_time(from, bad)
  end = if to.is_empty() { Int.max_value() } else { parse_time(to, bad) }

  Epoch {
    channel: "{network}.{station}.{catalog.read_location(location)}.{code}",
    span: try Span.of(start, end),
    instrument: Instrument {
      sensor,
      scale: try parse_scale(scale, bad),
      scale_frequency: optional_number(frequency, bad),
      units: units.lower_ascii(),
      azimuth: optional_number(azimuth, bad),
      dip: optional_number(dip, bad),
      depth: optional_number(depth, bad),
    },
    hertz: optional_number(hertz, bad),
  }
}

fn Epoch.is_like(self, other: Epoch) -> Bool {
  @channel == other.channel and @instrument == other.instrument and @hertz == other.hertz
}

fn Epoch.contradicts(self, other: Epoch) -> Bool {
  @channel == other.channel and not @is_like(other)
}

// Where two epochs of a channel overlap and disagree, neither can be trusted.
fn without_contradictions(epochs: [Epoch]) -> List<Epoch> {
  epochs.flat_map(epoch => {
    others = epochs.filter_map(other => if epoch.contradicts(other) { other.span } else { none })
    timeline.uncovered(epoch.span, others).map(span => Epoch { ..epoch, span })
  })
}

// Epochs that meet are one if they give the same rate and instrument. With no rate given, it may
// have changed where they meet, so those stay apart and each has its rates settled on its own.
// `Track.overhangs` deals with the edges that remain.
fn joined(epochs: [Epoch]) -> List<Epoch> {
  var found = List<Epoch>()
  for epoch in epochs {
    if epoch.hertz is none {
      found.push(epoch)
    } else if not found.any(other => epoch.is_like(other)) {
      alike = epochs.filter(other => epoch.is_like(other)).map(other => other.span)
      for span in spans.merge(alike) { found.push(Epoch { ..epoch, span }) }
    }
  }

  found
}

// One bad line spoils the whole text, since that line might have contradicted the others.
pub fn parse(text: Str) -> List<Epoch> {
  var epochs = List<Epoch>()
  for index, line in text.lines() {
    if line.is_blank() or line.starts_with("#") { continue }
    if parse_epoch(line, BadLine { number: index + 1 }) is some(epoch) { epochs.push(epoch) }
  }

  joined(without_contradictions(epochs))
}
