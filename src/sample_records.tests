// Writes miniSEED for tests.
import time

// A record of 32-bit integers, which takes 512 bytes if there are at most 112. `channel` is a full
// name such as XX.ONE.00.BHZ, and the rate is `hertz` divided by `divisor`.
pub fn encode_record(
  channel: Str,
  start: Int,
  hertz: Int,
  values: [Int],
  divisor: Int = 1,
) -> List<u8> {
  [network, station, location, code] = channel.split('.').list() else panic("a full name")
  moment = Moment.checked_from_micros(start) else panic("a real time")
  (date, clock) = (time.date(moment), time.time_of_day(moment))
  micros = start.floor_mod(1_000_000)
  var power: u8 = 9
  while 64 + 4 * values.size > 1 << Int(power) { power += 1 }

  var bytes =
    concat(["000001D ", station.pad_end(5), location.pad_end(2), code, network.pad_end(2)])
  bytes.put_be16(u16(date.year))
  bytes.put_be16(u16(date.day_of_year()))
  bytes.extend([u8(clock.hour), u8(clock.minute), u8(clock.second), 0])
  for field in [micros / 100, values.size, hertz] { bytes.put_be16(u16(field)) }
  bytes.put_be16(u16.wrap(if divisor == 1 { 1 } else { -divisor }))
  bytes.extend([0, 0, 0, 2, 0, 0, 0, 0, 0, 64, 0, 48])           // flags, correction and offsets
  bytes.extend([0x03, 0xe8, 0, 56, 3, 1, power, 0])              // blockette 1000
  bytes.extend([0x03, 0xe9, 0, 0, 100, u8(micros % 100), 0, 0])  // blockette 1001
  for value in values { bytes.put_be32(u32.wrap(value)) }
  bytes.grow_to(1 << Int(power), 0)
  bytes
}
