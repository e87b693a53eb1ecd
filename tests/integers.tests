import chunkchain { ByteOrder, Chain, Chunk, Width }
import ./helpers { cut_up }

const sample: [u8] = [0x01, 0x02, 0x03, 0x04, 0x85, 0x86, 0x87, 0x88, 0xff, 0xfe]

test "integers read the same wherever the seams are" {
  chain = cut_up(sample, seams: each(0..1 << 9))
  for at in -1..=sample.size {
    expect chain.get(at) == sample.get(at)
    expect chain.be16(at) == sample.be16(at) and chain.le16(at) == sample.le16(at)
    expect chain.be32(at) == sample.be32(at) and chain.le32(at) == sample.le32(at)
    expect chain.be64(at) == sample.be64(at) and chain.le64(at) == sample.le64(at)
  }
}

test "odd widths and signs" {
  chain = cut_up(sample, seams: each(0, 0b10, 0b1_1111_1111))
  expect chain.unsigned(0, 3, :big) == 0x010203 and chain.unsigned(0, 3, :little) == 0x030201
  expect chain.signed(8, 2, :big) == -2 and chain.signed(8, 2, :little) == -257
  expect chain.signed(3, 1, :big) == 4 and chain.signed(4, 1, :big) == -123
}

test "a read that's far out of range gives none" {
  chain = cut_up(sample, seams: 1)
  at = each(Int.min_value(), Int.max_value())
  expect chain.get(at) is none and chain.be64(at) is none and chain.signed(at, 1, :big) is none
  expect Chain().get(0) is none and Chain().le16(0) is none
}

fn plain_unsigned(bytes: [u8], order: ByteOrder) -> i128 {
  var value: i128 = 0
  for byte in if order is :big { copy bytes } else { bytes.reversed() } {
    value = value * 256 + byte
  }

  value
}

test "every width agrees with plain arithmetic" (
  flat: List<u8>,
  seams: Int,
  width: Width,
  order: ByteOrder,
) {
  chain = cut_up(flat, seams)
  for at in 0..=flat.size {
    bytes = flat.slice(at, at + width) else {
      expect chain.unsigned(at, width, order) is none and chain.signed(at, width, order) is none
      continue
    }

    value = plain_unsigned(bytes, order)
    range = i128(1) << (8 * width)
    expect chain.unsigned(at, width, order) == u64(value)
    expect chain.signed(at, width, order)
      == Int(if value < range / 2 { value } else { value - range })
  }
}

test "every byte is found among pieces of very uneven sizes" {
  flat = List.filled_by(3000, at => u8(at % 251))
  long_start = each(0, 500, 1000)
  var chain = cut_up(flat[..long_start], seams: -1)
  chain.append(Chunk(copy flat[long_start..long_start + 2000]))
  chain.append_chain(cut_up(flat[long_start + 2000..], seams: -1))
  for at, byte in flat { expect chain.get(at) == byte }
}
