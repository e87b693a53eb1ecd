import chunkchain { Chain, Chunk, CountKind, ReadError, ReadErrorKind, Reader }
import ./helpers { arrived, counts, cut_up, flat, hex }

test "a counted field is refused by its count alone" {
  (width, bytes, kind) = each<(Int, Text, ReadErrorKind)>(
    (4, "00 00 03 E8", :incomplete),
    (4, "00 00 03 E9", :too_long),
    (4, "FF FF FF", :incomplete),
    (8, "FF".repeat(8), :too_long),
  )
  chain = arrived(hex(bytes))
  var reader = Reader(chain)
  expect reader.counted(:fixed(width, :big), 1000) fails ReadError { kind: found, at: 0 }
    and found == kind
  expect reader.place() == 0
}

test "a count may be 0, or the limit" {
  chain = arrived(hex("00 00 00 00 02 00 61 62 81 00 63"))
  var reader = Reader(chain)
  expect reader.counted(:fixed(4, :big), each(0, 1000)).is_empty() and reader.place() == 4
  expect flat(reader.counted(:fixed(2, :little), 2)) == "ab".bytes and reader.place() == 8
  expect flat(reader.counted(:varint, 1)) == "c".bytes and reader.place() == 11
}

test "the largest counts and limits don't overflow" {
  chain = arrived(hex("00 7F {"FF".repeat(16)}"))
  var reader = Reader(chain)
  limit = Int.max_value()
  reader.skip(1)
  expect reader.counted(:fixed(8, :big), limit) fails ReadError { kind: :incomplete, at: 1 }
  expect reader.delimited("\r\n", limit) fails ReadError { kind: :incomplete, at: 1 }
  reader.skip(1)
  expect reader.counted(:fixed(8, :big), limit) fails ReadError { kind: :too_long, at: 2 }
  expect reader.counted(:varint, limit) fails ReadError { kind: :malformed, at: 2 }
}

test "a delimiter is passed over, and isn't counted against the limit" {
  (bytes, field) = each(("abcd\r\nx", "abcd"), ("\r\n", ""), ("\r\r\n\r\n", "\r"))
  chain = arrived(bytes)
  var reader = Reader(chain)
  expect flat(reader.delimited("\r\n", 4)) == field.bytes and reader.place() == field.size + 2
}

test "a delimited field is too long once no match could be within the limit" {
  (bytes, kind) = each<(Text, ReadErrorKind)>(
    ("abcd\r", :incomplete),
    ("abcde", :incomplete),
    ("abcde\r", :too_long),
    ("abcde\r\n", :too_long),
  )
  chain = arrived(bytes)
  var reader = Reader(chain)
  expect reader.delimited("\r\n", 4) fails ReadError { kind: found, at: 0 } and found == kind
  expect reader.place() == 0
}

test "an empty delimiter matches at once" {
  chain = arrived(each("", "abc"))
  var reader = Reader(chain)
  expect reader.delimited("", each(0, 9)).is_empty() and reader.place() == 0
}

test "a negative limit is malformed, whatever has arrived" {
  chain = arrived(each("", "abcd\r\nx", "\r\n", "abcd\r", "abcde", "abcde\r", "abcde\r\n"))
  var reader = Reader(chain)
  limit = each(-1, Int.min_value())
  expect reader.delimited(each("\r\n", ""), limit) fails ReadError { kind: :malformed, at: 0 }
  expect reader.counted(:varint, limit) fails ReadError { kind: :malformed, at: 0 }
}

test "a chain that's given its size reads back as a counted field" (
  body: List<u8>,
  seams: Int,
  kind: CountKind,
) {
  var chain = cut_up(body.first_items(255), seams)
  chain.prepend_size(kind)
  var reader = Reader(chain)
  expect flat(reader.counted(kind, 255)) == body.first_items(255)
  expect reader.place() == chain.size()
}

test "framing a payload and reading it back copies only the frame" {
  var chain = Chain()
  chain.append(Chunk(List.filled(100_000, u8(7))))
  chain.append_copy("\r\n")
  chain.prepend_size(:varint)
  expect counts(chain) == (100_005, 100_005, 5)

  var reader = Reader(chain)
  expect reader.varint() == 100_002
  expect counts(reader.delimited("\r\n", 100_000)) == (100_000, 100_000, 0)
}
