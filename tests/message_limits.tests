import chunkchain { Chain, Chunk, Inbox, ReadError, Reader }
import ./helpers { arrived, counts, flat, hex, integer_inside }

// Reads lines up to the first empty one.
fn head(edit reader: Reader) -> List<Text> {
  var lines = List<Text>()
  loop {
    line = reader.delimited("\n", 100)
    if line.is_empty() { return lines }
    lines.push(flat(line).utf8_lossy())
  }
}

fn tagged(edit reader: Reader) -> Chain {
  reader.literal([0xca, 0xfe])
  reader.counted(:fixed(1, :big), 20)
}

fn no_fields(edit reader: Reader) -> Size { reader.place() }

fn one_byte(edit reader: Reader) -> u64 { reader.unsigned(1, :big) }

test "a message may be exactly at the limit" {
  var inbox = Inbox(head, arrived("ab\ncde\n\n"), limit: 8)
  expect inbox.read() == ["ab", "cde"]
  inbox.accept()
  expect inbox.chain.is_empty()
}

test "a longer message is too long at 0, and nothing is consumed" {
  var inbox = Inbox(head, arrived("ab\ncde\n\n"), limit: 7)
  before = counts(inbox.chain)
  expect inbox.read() fails ReadError { kind: :too_long, at: 0 }
  inbox.accept()
  expect inbox.next() fails ReadError { kind: :too_long, at: 0 }
  expect flat(inbox.chain) == "ab\ncde\n\n".bytes and counts(inbox.chain) == before
}

test "a message that's still incomplete at the limit is too long" {
  var inbox = Inbox(head, arrived("ab\ncd\ne"), limit: 8)
  expect inbox.read() fails ReadError { kind: :incomplete, at: 6 }
  inbox.append_copy("f")
  expect inbox.read() fails ReadError { kind: :too_long, at: 0 }
  expect flat(inbox.chain) == "ab\ncd\nef".bytes
}

test "the limit is for each message, however many are waiting" {
  var inbox = Inbox(head, limit: 8)
  inbox.append(Chunk(concat(["ab\n\n".repeat(1000), "c"])))
  for _ in 0..1000 { expect (try inbox.next()) == ["ab"] }
  expect inbox.read() fails ReadError { kind: :incomplete, at: 0 }
  expect flat(inbox.chain) == "c".bytes
}

test "required bytes and counts are part of a message's size" {
  var inbox = Inbox(tagged, arrived(hex("CA FE 07 01 02 03 04 05 06 07")), limit: 10)
  expect flat(try inbox.next()) == [1, 2, 3, 4, 5, 6, 7] and inbox.chain.is_empty()

  // The count shows that this one won't fit, but it's only refused once ten bytes have arrived.
  inbox.append_copy(hex("CA FE 08 01 02 03 04 05 06"))
  expect inbox.read() fails ReadError { kind: :incomplete, at: 2 }
  inbox.append_copy([7])
  expect inbox.read() fails ReadError { kind: :too_long, at: 0 }
}

test "a field that's refused within the limit is reported as it is without one" {
  (bytes, expected) = each(
    ("CA FE 15", ReadError { kind: :too_long, at: 2 }),
    ("CA 00", ReadError { kind: :malformed, at: 0 }),
  )
  var inbox = Inbox(tagged, arrived(hex(bytes + " 00".repeat(each(0, 20)))), limit: 10)
  expect inbox.read() fails ReadError(error) and error == expected
}

test "a fault beyond the limit makes no difference, even if it has already arrived" {
  var inbox = Inbox(tagged, arrived(hex(each("CA FE 15", "CA 00"))), limit: 1)
  expect inbox.read() fails ReadError { kind: :too_long, at: 0 }
}

test "with a limit of 0, only a message of no bytes fits" {
  var empty = Inbox(no_fields, limit: 0), number = Inbox(one_byte, limit: 0)
  expect empty.read() == 0
  expect number.read() fails ReadError { kind: :too_long, at: 0 }
}

test "with a negative limit, every try is malformed" {
  (limit, bytes) = (each(-1, Int.min_value()), each("", "a"))
  var empty = Inbox(no_fields, arrived(bytes), limit)
  var number = Inbox(one_byte, arrived(bytes), limit)
  expect empty.read() fails ReadError { kind: :malformed, at: 0 }
  expect number.read() fails ReadError { kind: :malformed, at: 0 }
}

test "a limit stays with its inbox, and doesn't go with the chain" {
  var first = Inbox(head, arrived("ab\ncde\n\n"), limit: 7)
  expect first.read() fails ReadError { kind: :too_long, at: 0 }

  var second = Inbox(head, first.take_chain(), limit: 8)
  expect second.read() == ["ab", "cde"]

  first.append_copy("ab\ncde\n\n")
  expect first.read() fails ReadError { kind: :too_long, at: 0 }
}

test "endless header lines are refused by the packet that reaches the limit" {
  stream = "X-Header: value\n".repeat(5000)
  var limited = Inbox(head, limit: 65_536), unlimited = Inbox(head)
  for index, packet in stream.bytes[..45 * 1460].chunks(1460) {
    limited.append(Chunk(packet))
    unlimited.append(Chunk(packet))
    if index < 44 { expect limited.next() is none and unlimited.next() is none }
  }

  expect limited.read() fails ReadError { kind: :too_long, at: 0 }
  expect unlimited.read() fails ReadError { kind: :incomplete, at: 65_696 }
}

test "a whole field that's too short for what's inside it is still malformed at the limit" {
  var inbox = Inbox(integer_inside(_, 2), arrived(hex(each("02 61 62", "02 61 62 63"))), limit: 3)
  expect inbox.read() fails ReadError { kind: :malformed, at: 1 }
}

// Passes over a comment mark, if one comes after the line.
fn line_and_mark(edit reader: Reader) -> Chain {
  line = reader.delimited("\n", 100)
  reader.literal("#") catch ReadError { kind: :malformed, .. } {}
  line
}

test "a message is too long if only a byte beyond the limit could tell where it ends" {
  var inbox = Inbox(line_and_mark, arrived(each("ab\n", "ab\nc")), limit: 3)
  expect inbox.read() fails ReadError { kind: :too_long, at: 0 }

  var roomier = Inbox(line_and_mark, arrived("ab\nc"), limit: 4)
  expect flat(try roomier.next()) == "ab".bytes and flat(roomier.chain) == "c".bytes
}

// Goes on whether the trailer is missing or only incomplete.
fn line_and_trailer(edit reader: Reader) -> Size {
  _ = reader.delimited("\n", 100)
  reader.literal("END") catch _ {}
  reader.place()
}

test "a format that goes on past an incomplete field doesn't have its message cut short" {
  var inbox = Inbox(line_and_trailer, arrived("ab\nEND"), limit: each(3..6))
  expect inbox.read() fails ReadError { kind: :too_long, at: 0 }
}

test "a format that goes on past an incomplete field is read if its message fits" {
  bytes = each("ab\n", "ab\nEN", "ab\ncd\n")
  var inbox = Inbox(line_and_trailer, arrived(bytes), limit: each(3..6))
  expect inbox.read() == 3
}

fn strict_line(edit reader: Reader) -> Chain {
  reader.delimited("\n", 100) catch _ { fail ReadError { kind: :malformed, at: 1 } }
}

test "a longer message is too long, even if its format would refuse an incomplete one" {
  var inbox = Inbox(strict_line, arrived("abc\n"), limit: 3)
  expect inbox.read() fails ReadError { kind: :too_long, at: 0 }
}

fn marker_or_skip(edit reader: Reader) -> Size {
  reader.literal("ABCD") catch error {
    reader.skip(if error.kind is :incomplete { 4 } else { 1 })
  }

  reader.place()
}

test "a format that catches an incomplete field is too long if it's incomplete all the same" {
  var unlimited = Inbox(marker_or_skip, arrived("ABCX"))
  expect unlimited.read() == 1

  var at_once = Inbox(marker_or_skip, arrived("ABCX"), limit: 3)
  expect at_once.read() fails ReadError { kind: :too_long, at: 0 }

  var bytewise = Inbox(marker_or_skip, limit: 3)
  for byte in "AB".bytes {
    bytewise.append_copy([byte])
    expect bytewise.next() is none
  }

  for byte in "CX".bytes {
    bytewise.append_copy([byte])
    expect bytewise.read() fails ReadError { kind: :too_long, at: 0 }
  }
}

fn word_in_a_field(edit reader: Reader) -> Chain {
  reader.literal("0123456789")
  body = reader.counted(:fixed(1, :big), 255)
  var inner = Reader(body)
  inner.delimited(",", 2)
}

test "a fault inside a field is reported at its place in that field" {
  stream = concat(["0123456789", hex("06"), "abcdef"])
  var inbox = Inbox(word_in_a_field, arrived(stream), limit: 100)
  expect inbox.next() fails ReadError { kind: :too_long, at: 0 }
  expect flat(inbox.chain) == stream
}
