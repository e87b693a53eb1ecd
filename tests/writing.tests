import chunkchain { ByteOrder, Chain, Chunk, DoesNotFit, Width }
import ./helpers { chain_of, counts, flat, hex }

test "integers go at either end, in either order" {
  var chain = chain_of(["hi"], copy_threshold: each(0, 256))
  chain.append_unsigned(0x010203, 3, :little)
  chain.prepend_unsigned(0x0405, 2, :big)
  chain.append_signed(-2, 2, :little)
  chain.prepend_signed(-3, 3, :big)
  expect flat(chain) == hex("FF FF FD 04 05 68 69 03 02 01 FE FF")
}

test "an integer is copied and counted, and the payload beside it isn't" {
  var chain = chain_of(["a long payload"], copy_threshold: 8)
  chain.prepend_unsigned(14, 4, :big)
  chain.append_signed(-1, 8, :big)
  expect counts(chain) == (26, 26, 12)
}

test "each width takes the ends of its range, and refuses what's just beyond them" {
  (width, order) = (each(1..8), each(ByteOrder.all))
  range = 1 << (8 * width)
  var chain = chain_of(["hi"], copy_threshold: 256)
  expect chain.append_unsigned(u64(range), width, order) fails DoesNotFit { .. }
  expect chain.prepend_unsigned(u64(range), width, order) fails DoesNotFit { .. }
  for value in [range / 2, -range / 2 - 1, Int.max_value(), Int.min_value()] {
    expect chain.append_signed(value, width, order) fails DoesNotFit { .. }
    expect chain.prepend_signed(value, width, order) fails DoesNotFit { .. }
  }

  expect flat(chain) == "hi".bytes and counts(chain) == (2, 2, 0)

  chain.prepend_unsigned(u64(range - 1), width, order)
  expect chain.unsigned(0, width, order) == u64(range - 1)
  for value in [range / 2 - 1, -range / 2] {
    chain.prepend_signed(value, width, order)
    expect chain.signed(0, width, order) == value
  }
}

test "an integer reads back as it was written" (bits: u64, width: Width, order: ByteOrder) {
  unused_bits = 64 - 8 * width
  (unsigned, signed) = (bits >> unused_bits, Int.wrap(bits) >> unused_bits)
  var chain = Chain()
  chain.append_unsigned(unsigned, width, order)
  chain.append_signed(signed, width, order)
  expect chain.unsigned(0, width, order) == unsigned and chain.signed(width, width, order) == signed
  expect chain.size() == 2 * width
}

test "a refusal says what didn't fit" {
  expect "{DoesNotFit { value: -129, width: 1 }}" == "-129 doesn't fit in 1 byte"
}

test "a varint takes its shortest form" {
  (value, bytes) = each(
    (u64(0), "00"),
    (127, "7F"),
    (128, "80 01"),
    (16_383, "FF 7F"),
    (16_384, "80 80 01"),
    (u64.max_value(), "FF FF FF FF FF FF FF FF FF 01"),
  )
  var chain = chain_of(["-"])
  chain.append_varint(value)
  chain.prepend_varint(value)
  expect flat(chain) == hex("{bytes} 2D {bytes}") and chain.copied() == chain.size() - 1
}

test "a signed varint is zigzag" {
  (value, bytes) = each(
    (0, "00"),
    (-1, "01"),
    (1, "02"),
    (-65, "81 01"),
    (Int.max_value(), "FE FF FF FF FF FF FF FF FF 01"),
    (Int.min_value(), "FF FF FF FF FF FF FF FF FF 01"),
  )
  var chain = chain_of(["-"])
  chain.append_signed_varint(value)
  chain.prepend_signed_varint(value)
  expect flat(chain) == hex("{bytes} 2D {bytes}")
}

test "a message is built from the inside out, and what doesn't fit leaves it alone" {
  var chain = chain_of(["hi"], copy_threshold: 256)
  chain.append_varint(300)
  chain.prepend_signed(-2, 3, :big)
  chain.prepend_size(:varint)
  expect flat(chain) == hex("07 FF FF FE 68 69 AC 02")

  before = counts(chain)
  expect chain.append_unsigned(256, 1, :big) fails DoesNotFit { value: 256, width: 1 }
  expect chain.append_signed(128, 1, :big) fails DoesNotFit { value: 128, width: 1 }
  expect chain.prepend_signed(-129, 1, :big) fails DoesNotFit { value: -129, width: 1 }
  expect flat(chain) == hex("07 FF FF FE 68 69 AC 02") and counts(chain) == before
}

test "a size has to fit in its count" {
  var chain = Chain()
  chain.append(Chunk(List.filled(256, u8(7))))
  expect chain.prepend_size(:fixed(1, :big)) fails DoesNotFit { value: 256, width: 1 }
  expect flat(chain) == List.filled(256, u8(7)) and counts(chain) == (256, 256, 0)

  chain.prepend_size(:fixed(3, :little))
  expect chain.starts_with(hex("00 01 00 07")) and counts(chain) == (259, 259, 3)
}
