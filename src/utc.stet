// Reads and writes times in UTC, to the microsecond.
import time

pub const second = 1_000_000
pub const day = 86_400 * second

// Whether the time is in the years 0 to 9999, which are those that can be written.
pub fn is_writable(micros: Int) -> Bool {
  time.min_millis * 1000 <= micros <= time.max_millis * 1000
}

// Reads a time such as 2011-03-11T05:46:24.12Z. Archives leave out the zone, and mean UTC.
pub fn parse(text: Str) -> Int? { (try (time.parse(text) else time.parse("{text}Z"))).micros() }

// Writes a time such as 2011-03-11T05:46:24.120000Z.
pub fn format(micros: Int) -> Text {
  require is_writable(micros)

  moment = Moment.checked_from_micros(micros) else panic("a writable time is a Moment")
  time.Timestamp.of(moment).format_fixed(6)
}
