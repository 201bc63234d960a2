// Decodes Steim compression, which is in appendix B of the SEED manual. The data is frames of
// sixteen 32-bit words. A frame's first word has a 2-bit code for each word, which says how many
// differences between samples are packed in it.
import cursor { ByteOrder }

pub type Level = one | two

const frame_size = 64

// A word holds `count` signed differences of `bits` bits each.
data Packing { count: Int, bits: Int }

// At level two, the word's own top two bits extend its code.
table packing(level: Level, code: u32, top_bits: u32) -> Packing? {
  _    | 0 | _ => Packing { count: 0, bits: 8 }
  _    | 1 | _ => Packing { count: 4, bits: 8 }
  :one | 2 | _ => Packing { count: 2, bits: 16 }
  :one | 3 | _ => Packing { count: 1, bits: 32 }
  :two | 2 | 1 => Packing { count: 1, bits: 30 }
  :two | 2 | 2 => Packing { count: 2, bits: 15 }
  :two | 2 | 3 => Packing { count: 3, bits: 10 }
  :two | 3 | 0 => Packing { count: 5, bits: 6 }
  :two | 3 | 1 => Packing { count: 6, bits: 5 }
  :two | 3 | 2 => Packing { count: 7, bits: 4 }
  _    | _ | _ => none
}

fn word_at(frame: [u8], index: Int, order: ByteOrder) -> u32 {
  word = if order is :big { frame.be32(index * 4) } else { frame.le32(index * 4) }
  word else panic("a frame has sixteen words")
}

fn unpack(word: u32, packed: Packing, order: ByteOrder, edit differences: List<i32>) {
  // Differences of whole bytes are in the order of the file, and the others begin at the top.
  is_lowest_first = order is :little and packed.bits % 8 == 0
  for i in 0..packed.count {
    slot = if is_lowest_first { i } else { packed.count - 1 - i }
    at_top = i32.wrap(word <<% (32 - packed.bits * (slot + 1)))
    differences.push(at_top >> (32 - packed.bits))
  }
}

// Returns none if the data is damaged. The first frame has the first and last samples in full, so
// the last one serves as a checksum.
pub fn decode(data: [u8], level: Level, order: ByteOrder, count: Size) -> List<i32>? {
  require count > 0

  var differences = List<i32>()
  for at in 0..data.size / frame_size {
    frame = data[at * frame_size..][..frame_size]
    codes = word_at(frame, 0, order)
    for index in (if at == 0 { 3 } else { 1 })..16 {
      if differences.size >= count { break }
      word = word_at(frame, index, order)
      code = (codes >> (30 - 2 * index)) & 3
      unpack(word, try packing(level, code, word >> 30), order, edit differences)
    }
  }

  if differences.size < count { return none }

  // The first difference is from the previous record. Encoders subtract in 32 bits, so sums wrap.
  var samples: List<i32> = [i32.wrap(word_at(data, 1, order))]
  for i in 1..count { samples.push(samples[i - 1] +% differences[i]) }
  if samples[count - 1] == i32.wrap(word_at(data, 2, order)) { samples } else { none }
}
