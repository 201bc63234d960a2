import ./sample_records { encode_record }

const start = 1_583_020_799_123_456  // 2020-02-29T23:59:59.123456Z

fn sound() -> List<u8> { encode_record("XX.ONE..BHZ", start, 40, [1, -2, 3]) }

// The sound record, with other bytes written at each of these offsets.
fn altered(changes: [(Int, List<u8>)]) -> List<u8> {
  var bytes = sound()
  for (at, replacement) in changes {
    for i, byte in replacement { bytes[at + i] = byte }
  }

  bytes
}

fn only_record(bytes: [u8]) -> Record {
  reply = read(bytes)
  expect reply.skipped == [] and reply.records.size == 1
  reply.records[0]
}

test "a record gives its channel, time, rate and values" {
  rate = Rate.of(40, 1) else panic("a valid rate")
  expect only_record(sound())
    == Record { channel: "XX.ONE..BHZ", start, rate, values: [1.0, -2.0, 3.0] }
}

test "a little-endian record reads the same" {
  var bytes = altered([(53, [0])])
  for at in [20, 22, 28, 30, 32, 34, 44, 46, 48, 50, 56, 58] { bytes[at..at + 2].reverse() }
  for at in [64, 68, 72] { bytes[at..at + 4].reverse() }
  expect only_record(bytes) == only_record(sound())
}

test "16-bit integers and both sizes of float are read" {
  expect only_record(altered([(52, [1])])).values == [0.0, 1.0, -1.0]

  one = (30, copy [u8(0), 1][..])
  expect only_record(altered([one, (52, [4]), (64, [0xbf, 0xc0, 0, 0])])).values == [-1.5]
  expect only_record(altered([one, (52, [5]), (64, [0x40, 4, 0, 0, 0, 0, 0, 0])])).values == [2.5]
}

test "the encoding says which level of Steim compression it is" {
  // One frame, which starts at 0 and ends at 5. Its fourth word is two differences at level one.
  frame: List<u8> = [2, 0, 0, 0, 0, 0, 0, 0, 0, 0, 0, 5, 0, 0, 0, 5]
  expect only_record(altered([(30, [0, 2]), (52, [10]), (64, frame)])).values == [0.0, 5.0]
  expect read(altered([(30, [0, 2]), (52, [11]), (64, frame)])).records == []
}

test "a clock correction is applied unless it already was" {
  expect only_record(altered([(40, [0xff, 0xff, 0xff, 0xfe])])).start == start - 200
  expect only_record(altered([(40, [0xff, 0xff, 0xff, 0xfe]), (36, [2])])).start == start
}

test "a negative factor or multiplier divides" {
  expect nominal_rate(4, 10) == Rate.of(40, 1) and nominal_rate(5, -2) == Rate.of(5, 2)
  expect nominal_rate(-10, 1) == Rate.of(1, 10) and nominal_rate(-10, -6) == Rate.of(1, 60)
}

fn measured_at(hertz: F32) -> List<u8> {
  altered([(56, [0, 100]), (60, copy hertz.bits().be_bytes()[..])])
}

test "a measured rate that's close to the nominal one is accepted" {
  expect only_record(measured_at(39.9999)).rate.hertz() == 40.0
}

// A record at a nominal 40 Hz, whose values count up from 0.
fn long_record(size: Int, measured: F32) -> List<u8> {
  var bytes = measured_at(measured)
  bytes.truncate(64)
  bytes[30..32].copy_from(u16(size).be_bytes())
  bytes[54] = 15
  for value in 0..size { bytes.put_be32(u32(value)) }
  bytes.grow_to(1 << 15, 0)
  bytes
}

test "a long record isn't lost because its clock was measured to be a little slow" {
  reply = read(long_record(6000, 39.998))
  expect reply.skipped == [] and reply.records.sum(record => record.values.size) == 6000
}

type SampleCount = Int where 1 <= it <= 8000
type PartsPerMillion = Int where -990 <= it <= 990

test "whatever a clock's measured drift, each sample is read, near its measured time" (
  size: SampleCount,
  drift: PartsPerMillion,
) {
  measured = F32(40.0 + F64(drift) * 40e-6)
  reply = read(long_record(size, measured))
  expect reply.skipped == []
  expect reply.records.flat_map(record => record.values) == List.filled_by(size, i => F64(i))

  // The measured rate takes the place of the blockette that had the start's last two digits.
  sent_start = start - start % 100
  for record in reply.records {
    expect record.rate.hertz() == 40.0
    for i, value in record.values {
      given = F64(record.start - sent_start + i * 25_000)
      expect (given - value * 1e6 / F64(measured)).abs() <= 25_000.0 / 4.0
    }
  }
}

test "a bad record is skipped, and the next one is read" {
  (bad, problem) = each(
    (altered([(24, [24])]), Problem.bad_time),
    (altered([(20, [0x07, 0xe5, 1, 110])]), Problem.bad_time),  // day 366 of 2021
    (altered([(26, [60])]), Problem.leap_second),
    (altered([(36, [0x10])]), Problem.leap_second),
    (altered([(32, [0, 0])]), Problem.bad_rate),
    (measured_at(20.0), Problem.drifting),
    (altered([(38, [0x10])]), Problem.padded),
    (altered([(52, [0])]), Problem.odd_encoding),
    (altered([(52, [11])]), Problem.damaged_samples),
    (altered([(52, [4])]), Problem.damaged_samples),  // -2 has the bits of a NaN
    (altered([(30, [0, 113])]), Problem.cut_off),
  )
  expect read(bad + sound())
    == Reply { records: [only_record(sound())], skipped: [Skipped { offset: 0, problem }] }
}

test "the records before a break are kept" {
  (rest, problem) = each(
    (copy sound()[..511], Problem.cut_off),
    (copy sound()[..20], Problem.cut_off),
    (copy "<html>".repeat(20).bytes, Problem.not_miniseed),
    (altered([(58, [0, 48])]), Problem.not_miniseed),  // The blockettes go in a circle.
    (altered([(46, [0, 56])]), Problem.not_miniseed),  // None of them gives the size.
  )
  expect read(sound() + rest)
    == Reply { records: [only_record(sound())], skipped: [Skipped { offset: 512, problem }] }
}

type Pick = Int where 0 <= it <= 4

// Nothing after the reader then has to pay for a copy, in time or in memory.
test "each record is read once, however often it's sent and however it's numbered" (
  sent: List<(Pick, u16)>,
) {
  // The others differ from the first in just their channel, time, rate or last value.
  records = [sound()] + [17, 26, 33, 75].map(at => altered([(at, [sound()[at] - 1])]))
  bytes = sent.flat_map(((pick, number)) => concat([Int(number).zero_pad(6), records[pick][6..]]))
  picks = Set.of(sent.map(item => item.0)).keys()
  expect read(bytes)
    == Reply { records: picks.map(pick => only_record(records[pick])), skipped: [] }
}

test "each copy of a damaged record counts as skipped" {
  damaged = altered([(52, [11])])
  expect read(damaged + damaged).skipped.map(skipped => skipped.offset) == [0, 512]
}

test "a damaged header costs only its own record" {
  other = altered([(26, [0])])
  expect read(sound() + altered([(22, [0, 0])]) + other) == Reply {
    records: [only_record(sound()), only_record(other)],
    skipped: [Skipped { offset: 512, problem: :not_miniseed }],
  }
}

test "a record that's cut short doesn't take the next one's header for its samples" {
  expect read(concat([sound()[..68], sound()])) == Reply {
    records: [only_record(sound())],
    skipped: [Skipped { offset: 0, problem: :cut_off }],
  }
}

test "a record that has lost its first bytes doesn't cost the one before it" {
  expect read(concat([sound(), sound()[each(1..=6)..]])).records == [only_record(sound())]
}

type Length = Int where 1 <= it < 512

// What may lie between two sound records.
type Damage = cut_short(Length) | only_end(Length) | blank(Length) | no_size | junk(List<u8>)

fn Damage.bytes(self) -> List<u8> {
  full = encode_record("XX.ONE..BHZ", 0, 40, List.filled(112, 7))
  match self {
    :cut_short(size) => copy full[..size]
    :only_end(size) => copy full[512 - size..]
    :blank(size) => List.filled(size, u8(' '))
    :no_size => altered([(54, [0])])
    :junk(bytes) => bytes
  }
}

test "whatever lies between the sound records, they're all read and nothing else is" (
  damages: List<Damage>,
) {
  var bytes = List<u8>(), expected = List<Record>(), offsets = List<Size>()
  for at, damage in damages {
    if not damage.bytes().is_empty() { offsets.push(bytes.size) }
    record = encode_record("XX.ONE..BHZ", start + at * utc.second, 40, [at])
    bytes.append(damage.bytes() + record)
    expected.push(only_record(record))
  }

  reply = read(bytes)
  expect reply.records == expected and reply.skipped.map(skipped => skipped.offset) == offsets
}

type Offset = Int where 0 <= it < 128

test "no damage makes the reader panic" (changes: List<(Offset, u8)>, is_steim: Bool) {
  var bytes = altered([(52, [if is_steim { 11 } else { 3 }])]) + sound()
  for (at, byte) in changes { bytes[at] = byte }
  reply = read(bytes)
  expect reply.records.size + reply.skipped.size >= 1
}
