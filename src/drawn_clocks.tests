// Draws records of Z from clocks that jitter or step.
import random { Rng }
import ./miniseed { Record }
import ./sample_replies { record }

// Records that follow each other for about 30 s, each up to a fifth of a second from whole seconds.
// Each value is its sample's number.
pub fn draw_jittery(edit rng: Rng) -> List<Record> {
  var records = List<Record>(), first = 0
  while first < 30 {
    values = List.filled_by(rng.between(1, 4), i => first + i)
    records.push(record(1000 + first * 1000 + rng.between(-2, 2) * 100, values))
    first += values.size
  }

  records
}

// Each value is its sample's number, and `times[value]` is the millisecond that it was sent for.
pub data Stream { records: List<Record>, times: List<Int> }

// Times are multiples of 40 ms, so no two are exactly a half or one and a half periods apart.
pub fn draw_stream(edit rng: Rng, may_overlap: Bool) -> Stream {
  var stream = Stream { records: [], times: [] }, start = 1000
  for _ in 0..12 {
    size = rng.between(if may_overlap { 4 } else { 1 }, 6)
    stream.records.push(record(start, List.filled_by(size, i => stream.times.size + i)))
    for i in 0..size { stream.times.push(start + i * 1000) }
    step = if rng.chance(0.5) {
      rng.between(-6, 6)
    } else {
      rng.between(if may_overlap { -65 } else { -12 }, 40)
    }

    start += size * 1000 + step * 40
  }

  stream
}
