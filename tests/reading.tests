import chunkchain { ByteOrder, Chain, ReadError, ReadErrorKind, Reader, Width }
import ./helpers { arrived, chain_of, counts, flat, hex, shown }

const nine_ff = "FF FF FF FF FF FF FF FF FF"

test "fields are read in order, and the chain is left alone" {
  chain = arrived(hex("CA FE FE FF 01 02 03 AC 02 03 00 00 61 62 63"))
  before = counts(chain)
  var reader = Reader(chain)
  reader.literal(hex("CA FE"))
  expect reader.signed(2, :little) == -2 and reader.unsigned(3, :big) == 0x010203
  expect reader.varint() == 300 and reader.signed_varint() == -2 and reader.place() == 10
  reader.skip(2)
  expect flat(reader.bytes(3)) == "abc".bytes and reader.bytes(0).is_empty()
  expect reader.place() == 15 and counts(chain) == before
}

test "a read that fails says where its field starts, and keeps the place" {
  chain = arrived(hex("00 80 80"))
  var reader = Reader(chain)
  reader.skip(1)
  expect reader.unsigned(3, :big) fails ReadError { kind: :incomplete, at: 1 }
  expect reader.signed(3, :little) fails ReadError { kind: :incomplete, at: 1 }
  expect reader.varint() fails ReadError { kind: :incomplete, at: 1 }
  for count in [3, Int.max_value()] {
    expect reader.bytes(count) fails ReadError { kind: :incomplete, at: 1 }
    expect reader.skip(count) fails ReadError { kind: :incomplete, at: 1 }
  }

  for count in [-1, Int.min_value()] {
    expect reader.bytes(count) fails ReadError { kind: :malformed, at: 1 }
    expect reader.skip(count) fails ReadError { kind: :malformed, at: 1 }
  }

  expect reader.place() == 1 and reader.unsigned(2, :big) == 0x8080
}

test "a varint may be padded, and may have all 64 bits" {
  (bytes, value) = each(
    ("00", u64(0)),
    ("80 00", 0),
    ("81 80 80 80 80 80 80 80 80 00", 1),
    ("{nine_ff} 01", u64.max_value()),
  )
  chain = arrived(hex("{bytes} {each("", "FF")}"))
  var reader = Reader(chain)
  expect reader.varint() == value and reader.place() == hex(bytes).size
}

test "a varint is incomplete until its tenth byte shows that it's malformed" {
  (bytes, kind) = each<(Text, ReadErrorKind)>(
    ("", :incomplete),
    (nine_ff, :incomplete),
    ("{nine_ff} 02", :malformed),
    ("80".repeat(10), :malformed),
  )
  chain = arrived(hex(bytes))
  var reader = Reader(chain)
  expect reader.varint() fails ReadError { kind: found, at: 0 } and found == kind
  expect reader.place() == 0
}

test "a signed varint is zigzag" {
  chain = arrived(hex("01 02 {nine_ff} 01"))
  var reader = Reader(chain)
  for value in [-1, 1, Int.min_value()] { expect reader.signed_varint() == value }
}

test "required bytes are malformed as soon as one that has arrived differs" {
  chain = arrived("-GE")
  var reader = Reader(chain)
  reader.literal("")
  reader.literal("-")
  expect reader.literal("GET") fails ReadError { kind: :incomplete, at: 1 }
  expect reader.literal(each("PUT", "GOT", "GO", "X")) fails ReadError { kind: :malformed, at: 1 }
  expect reader.place() == 1
}

test "a field is a slice, which outlasts its source" {
  var chain = chain_of(["a first chunk", "and a second"], copy_threshold: 4)
  var reader = Reader(chain)
  reader.skip(2)
  field = reader.bytes(16)
  expect counts(field) == counts(try chain.slice(2, 18))
  chain.advance(chain.size())
  expect shown(field) == "first chunk|and a" and counts(field) == (16, 25, 0)
}

test "whatever is written reads back" (
  unsigned: u64,
  signed: Int,
  shift: u8,
  width: Width,
  order: ByteOrder,
) {
  (short_unsigned, short_signed) = (unsigned >> (shift % 64), signed >> (shift % 64))
  narrow = signed >> (64 - 8 * width)
  var chain = Chain()
  chain.append_varint(short_unsigned)
  chain.append_signed_varint(short_signed)
  chain.append_signed(narrow, width, order)
  chain.prepend_signed_varint(signed)
  chain.prepend_varint(unsigned)

  var reader = Reader(chain)
  expect reader.varint() == unsigned and reader.signed_varint() == signed
  expect reader.varint() == short_unsigned and reader.signed_varint() == short_signed
  expect reader.signed(width, order) == narrow and reader.place() == chain.size()
}

test "a failure says what's wrong, and where" {
  expect "{ReadError { kind: :too_long, at: 6 }}" == "the field at byte 6 is too long"
}
