// The words in these tests were packed by hand from the SEED manual.
fn frame(words: [u32], order: ByteOrder = :big) -> List<u8> {
  var bytes = List<u8>()
  for word in words {
    bytes.extend(if order is :big { word.be_bytes() } else { word.le_bytes() })
  }

  bytes.grow_to(frame_size, 0)
  bytes
}

test "level one has differences of 8, 16 and 32 bits" {
  // The differences are 9 (unused), 1, -1, -128; 256, -2; 65536.
  expected: List<i32> = [10, 11, 10, -118, 138, 136, 65672]
  big = frame([0x01b0_0000, 10, 65672, 0x0901_ff80, 0x0100_fffe, 0x0001_0000])
  expect decode(big, :one, :big, 7) == expected

  little = frame([0x01b0_0000, 10, 65672, 0x80ff_0109, 0xfffe_0100, 0x0001_0000], :little)
  expect decode(little, :one, :little, 7) == expected
}

test "level two has differences of 4 to 30 bits, in either byte order" {
  order = each(ByteOrder.big, ByteOrder.little)
  (code, word, differences) = each(
    (2, 0x6000_0000, copy [-536_870_912][..]),
    (2, 0x9fff_ffff, copy [16_383, -1][..]),
    (2, 0xc01f_fe00, copy [1, -1, -512][..]),
    (3, 0x010b_f7e0, copy [1, 2, -1, 31, -32][..]),
    (3, 0x422f_be03, copy [1, 2, -1, 15, -16, 3][..]),
    (3, 0x812f_7834, copy [1, 2, -1, 7, -8, 3, 4][..]),
  )
  var expected: List<i32> = [5]
  for difference in differences { expected.push(expected[expected.size - 1] + i32(difference)) }

  // Word 3 has just the unused difference.
  last = u32.wrap(expected[expected.size - 1])
  data = frame([u32(0x0200_0000 + (code << 22)), 5, last, 0x4000_0000, u32(word)], order)
  expect decode(data, :two, order, expected.size) == expected
}

test "a later frame has differences from its second word on" {
  data = frame([0x0100_0000, 0, 7, 0x0001_0101]) + frame([0x1000_0000, 0x0101_0101])
  expect decode(data, :two, :big, 8) == [0, 1, 2, 3, 4, 5, 6, 7]
}

test "a difference may wrap around" {
  data = frame([0x03c0_0000, 0x7fff_ffff, 0x8000_0000, 0, 1])
  expect decode(data, :one, :big, 2) == [2_147_483_647, -2_147_483_648]
}

test "a wrong last sample, too few differences or an unknown code is damage" {
  expect decode(frame([0x0100_0000, 0, 3, 0x0001_0101]), :two, :big, 4) is not none
  expect decode(frame([0x0100_0000, 0, 4, 0x0001_0101]), :two, :big, 4) is none
  expect decode(frame([0x0100_0000, 0, 3, 0x0001_0101]), :two, :big, 5) is none
  expect decode(frame([0x0200_0000, 0, 0, 0]), :two, :big, 1) is none
  expect decode([], :two, :big, 1) is none
}
