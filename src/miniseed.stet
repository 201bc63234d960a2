// Reads miniSEED 2, the format in which archives send samples. A reply is a series of records, each
// with a fixed header, a chain of extra headers called blockettes, and some consecutive samples.
import cursor { ByteOrder }
import time
import ./catalog
import ./grid { Rate }
import ./steim
import ./utc

// `channel` is a full name such as IU.ANMO.00.BHZ, and `start` is the time of the first value. An
// F64 holds a value of any of the encodings exactly.
pub data Record { channel: Text, start: Int, rate: Rate, values: List<F64> }
  where not values.is_empty()

pub table Problem | message: Str {
  not_miniseed    | "it isn't miniSEED 2"
  cut_off         | "it's cut off"
  bad_time        | "its start time is impossible"
  bad_rate        | "its sampling rate is out of range"
  leap_second     | "it has a leap second, whose samples have no time of their own"
  drifting        | "its measured sampling rate is too far from the nominal one"
  padded          | "it's marked as padded with values that weren't measured"
  odd_encoding    | "its encoding isn't supported"
  damaged_samples | "its samples are damaged"
}

// A record that couldn't be used, at this offset in the reply.
pub data Skipped { offset: Size, problem: Problem }
pub data Reply { records: List<Record>, skipped: List<Skipped> }

const header_size = 48
const sequence_number_size = 6
const is_corrected_flag: u8 = 0x02
const leap_second_flags: u8 = 0x30
const is_padded_flag: u8 = 0x10

// In periods. A rate that slips by more for each sample is another rate, and not a drifting clock.
const max_slip = 0.001

// In periods. This is well under the quarter by which a clock may slip without losing a sample.
const slip_per_part = 0.125

// Some bytes, and the order of the numbers in them.
data Fields { bytes: [u8], order: ByteOrder }

fn Fields.u8(self, at: Int) -> u8 { @bytes.get(at) else fail Problem.cut_off }

fn Fields.u16(self, at: Int) -> u16 {
  (if @order is :big { @bytes.be16(at) } else { @bytes.le16(at) }) else fail Problem.cut_off
}

fn Fields.u32(self, at: Int) -> u32 {
  (if @order is :big { @bytes.be32(at) } else { @bytes.le32(at) }) else fail Problem.cut_off
}

fn Fields.u64(self, at: Int) -> u64 {
  (if @order is :big { @bytes.be64(at) } else { @bytes.le64(at) }) else fail Problem.cut_off
}

fn Fields.text(self, from: Int, to: Int) -> Text { @bytes[from..to].trim().utf8_lossy() }

// What the blockettes say.
data Layout {
  size: Int = 0,
  encoding: u8 = 0,
  order: ByteOrder = :big,
  micros: Int = 0,
  measured_rate: F64? = none,
}

// A header doesn't give its byte order, so it's taken to be the one in which its date makes sense.
fn read_header(bytes: [u8]) -> Fields {
  if bytes.size < header_size { fail Problem.cut_off }
  if bytes[6] is not ('D' | 'R' | 'Q' | 'M') { fail Problem.not_miniseed }
  for order in [ByteOrder.big, :little] {
    header = Fields { bytes, order }
    if 1900 <= header.u16(20) <= 2200 and 1 <= header.u16(22) <= 366 { return header }
  }

  fail Problem.not_miniseed
}

fn read_layout(header: Fields) -> Layout {
  var layout = Layout {}, at = Int(header.u16(46)), previous = header_size - 1
  while at != 0 {
    if at <= previous { fail Problem.not_miniseed }
    match header.u16(at) {
      100 => layout.measured_rate = F64(F32.from_bits(header.u32(at + 4)))
      1000 => {
        layout.encoding = header.u8(at + 4)
        layout.order = if header.u8(at + 5) == 0 { :little } else { :big }
        power = Int(header.u8(at + 6))
        if not (6 <= power <= 30) { fail Problem.not_miniseed }
        layout.size = 1 << power
      }
      1001 => layout.micros = Int(i8.wrap(header.u8(at + 5)))
      else => {}
    }

    previous = at
    at = Int(header.u16(at + 2))
  }

  if layout.size <= previous { fail Problem.not_miniseed }
  layout
}

fn read_channel(header: Fields) -> Text {
  (network, station) = (header.text(18, 20), header.text(8, 13))
  (location, code) = (header.text(13, 15), header.text(15, 18))
  "{network}.{station}.{catalog.read_location(location)}.{code}"
}

fn read_start(header: Fields, layout: Layout) -> Int {
  new_year = time.Date.of(Int(header.u16(20)), 1, 1) else fail Problem.bad_time
  date = new_year.plus_days(Int(header.u16(22)) - 1) else fail Problem.bad_time
  (hour, minute, second) = (Int(header.u8(24)), Int(header.u8(25)), Int(header.u8(26)))
  ticks = Int(header.u16(28))  // of 100 microseconds
  if date.year != new_year.year or hour > 23 or minute > 59 or second > 60 or ticks > 9999 {
    fail Problem.bad_time
  }

  // Times here leave out leap seconds, so the samples after one would be a second out of place.
  if second == 60 or (header.u8(36) & leap_second_flags) != 0 { fail Problem.leap_second }

  is_corrected = (header.u8(36) & is_corrected_flag) != 0
  correction = if is_corrected { 0 } else { Int(i32.wrap(header.u32(40))) }
  seconds = (hour * 60 + minute) * 60 + second
  date.start_of_day().micros() + seconds * utc.second + (ticks + correction) * 100 + layout.micros
}

// The rate is a factor times a multiplier, and a negative one divides.
fn nominal_rate(factor: Int, multiplier: Int) -> Rate? {
  if factor == 0 or multiplier == 0 { return none }
  Rate.of(max(factor, 1) * max(multiplier, 1), max(-factor, 1) * max(-multiplier, 1))
}

fn read_values(data: Fields, encoding: u8, count: Size) -> List<F64> {
  match encoding {
    1 => List.filled_by(count, i => F64(i16.wrap(data.u16(i * 2))))
    3 => List.filled_by(count, i => F64(i32.wrap(data.u32(i * 4))))
    4 => List.filled_by(count, i => F64(F32.from_bits(data.u32(i * 4))))
    5 => List.filled_by(count, i => F64.from_bits(data.u64(i * 8)))
    10 | 11 => {
      level: steim.Level = if encoding == 10 { :one } else { :two }
      counts = steim.decode(data.bytes, level, data.order, count) else fail Problem.damaged_samples
      counts.map(value => F64(value))
    }
    else => fail Problem.odd_encoding
  }
}

// The nominal rate is used, as long as it puts the last sample within a quarter of a period of its
// measured time. A longer record is cut into parts that each start at their measured time, as if
// the drifting clock had written shorter ones.
fn Record.split_by_drift(take self, measured_hertz: F64) -> List<Record> {
  slip = (@rate.hertz() / measured_hertz - 1.0).abs()  // in periods, for each sample
  if F64(@values.size - 1) * slip <= 0.25 { return [self] }
  if not (slip <= max_slip) { fail Problem.drifting }

  size = (slip_per_part / slip).floor().to_int() else panic("the slip isn't tiny")
  List.filled_by(@values.size.ceil_div(size), part => {
    first = part * size
    elapsed = F64(first * utc.second) / measured_hertz
    start = @start + (elapsed.round().to_int() else panic("the rate is near the nominal one"))
    Record { channel: @channel, start, rate: @rate, values: @values[first..].first_items(size) }
  })
}

// Returns a record's samples, which may be none, or may be in several parts.
fn read_record(bytes: [u8]) -> List<Record> {
  header = read_header(bytes)
  layout = read_layout(header)
  if layout.size > bytes.size { fail Problem.cut_off }

  count = Size(header.u16(30))
  if count == 0 { return [] }
  if (header.u8(38) & is_padded_flag) != 0 { fail Problem.padded }

  rate = nominal_rate(Int(i16.wrap(header.u16(32))), Int(i16.wrap(header.u16(34))))
    else fail Problem.bad_rate

  data_at = Int(header.u16(44))
  if not (header_size <= data_at < layout.size) { fail Problem.damaged_samples }
  data = Fields { bytes: header.bytes[data_at..layout.size], order: layout.order }
  values = read_values(data, layout.encoding, count)
  if not values.all(value => value.is_finite()) { fail Problem.damaged_samples }

  record = Record { channel: read_channel(header), start: read_start(header, layout), rate, values }
  if layout.measured_rate is some(hertz) { record.split_by_drift(hertz) } else { [record] }
}

// Returns none unless the bytes begin with a header.
fn stated_size(bytes: [u8]) -> Int? {
  (read_layout(read_header(bytes)).size) catch _ { none }
}

// How many of the bytes are the first record, or the damage in its place. A record's own size is
// trusted if another header or the end of the reply follows. Otherwise it may have been cut short,
// so it ends at any header that comes sooner. That one has to begin with a sequence number, or it
// might just be borrowing the record's last bytes.
fn first_size(bytes: [u8]) -> Int {
  stated = stated_size(bytes)
  limit = min(stated else bytes.size, bytes.size)
  if stated == bytes.size or stated_size(bytes[limit..]) is not none { return limit }
  for at in 1..limit {
    if stated_size(bytes[at..]) is none { continue }
    if stated is none or bytes[at..][..sequence_number_size].all(byte => byte.is_digit()) {
      return at
    }
  }

  limit
}

// Reads every record that's sound, once. An archive sends a record again for each span that it
// touches, which may be thousands of times, and may give each copy a new sequence number.
pub fn read(bytes: [u8]) -> Reply {
  var reply = Reply { records: [], skipped: [] }, offset: Size = 0, seen = Set<[u8]>()
  while offset < bytes.size {
    size = first_size(bytes[offset..])
    record = bytes[offset..][..size]
    contents = record[min(sequence_number_size, size)..]
    if not seen.has(contents) {
      {
        reply.records.append(read_record(record))
        seen.put(contents)
      } catch problem {
        reply.skipped.push(Skipped { offset, problem })
      }
    }

    offset += size
  }

  reply
}
