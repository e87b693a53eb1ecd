// Formats that take a width or a size from the peer, and pass it on unconverted.

import chunkchain { Chain, Inbox, ReadError, Reader }
import ./helpers { arrived, flat, hex }

fn sized_integer(edit reader: Reader, is_signed: Bool) -> i128 {
  width = reader.unsigned(1, :big)
  if is_signed { reader.signed(width, :big) } else { reader.unsigned(width, :big) }
}

test "an integer may have a width that the peer gives" {
  var inbox = Inbox(sized_integer(_, each(true, false)), arrived(hex("02 01 00 08")))
  expect inbox.next() == 256
  expect inbox.read() fails ReadError { kind: :incomplete, at: 1 }
}

test "a width outside 1 to 8 is malformed, without waiting for its bytes" {
  bytes = hex(each("09", "00", "FF"))
  var inbox = Inbox(sized_integer(_, each(true, false)), arrived(bytes))
  expect inbox.next() fails ReadError { kind: :malformed, at: 1 }
  expect flat(inbox.chain) == bytes
}

fn masked(edit reader: Reader) -> Chain {
  size = reader.varint()
  reader.skip(4)
  reader.bytes(size)
}

test "a field may have a size that the peer gave earlier" {
  var inbox = Inbox(masked, arrived(concat([hex("02"), "maskhi"])), limit: 20)
  expect flat(try inbox.next()) == "hi".bytes
}

test "a huge size is incomplete until the message's limit refuses it" {
  var inbox = Inbox(masked, arrived(concat([hex("FF".repeat(9) + "01"), "mask"])), limit: 20)
  expect inbox.read() fails ReadError { kind: :incomplete, at: 14 }
  inbox.append_copy("123456")
  expect inbox.next() fails ReadError { kind: :too_long, at: 0 }
  expect inbox.chain.size() == 20
}
