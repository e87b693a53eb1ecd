// Receives long messages in small packets, with a try after each. If a try went back over what had
// already arrived, each of these would take from minutes to days.

import chunkchain { Chain, Chunk, Inbox, ReadError, Reader }
import ./checks { check, check_growth }

const mebibyte = 1 << 20

// Returns the message, which has to be incomplete until the last packet.
fn receive<Message: Owned>(edit inbox: Inbox<Message>, stream: [u8], packet_size: Size) -> Message {
  for packet in stream.chunks(packet_size) {
    check(inbox.next() is none, "a try before the last packet")
    inbox.append(Chunk(packet))
  }

  message = inbox.next() else panic("the message is still incomplete")
  check(inbox.chain.is_empty(), "what's left after the message")
  message
}

fn filler(size: Size) -> List<u8> { List.filled(size, u8('x')) }

fn is_filler(field: Chain, size: Size) -> Bool {
  field.size() == size
    and field.slices(field.piece_count()).all(bytes => bytes.all(byte => byte == 'x'))
}

const terminator = "\r\n.\r\n"

fn two_fields(edit reader: Reader) -> (Chain, Chain) {
  (reader.delimited(terminator, 64 * mebibyte), reader.delimited(terminator, 64 * mebibyte))
}

fn time_two_fields(size: Size, packet_size: Size) -> Duration {
  stream = concat([filler(size), terminator, filler(size), terminator])
  var inbox = Inbox(two_fields)
  start = Clock.monotonic()
  (first, second) = receive(edit inbox, stream, packet_size)
  elapsed = Clock.monotonic() - start
  check(is_filler(first, size) and is_filler(second, size), "the two fields")
  elapsed
}

fn every_long_kind(edit reader: Reader, marker: [u8]) -> List<Chain> {
  counted = reader.counted(:fixed(4, :big), mebibyte)
  taken = reader.bytes(mebibyte)
  reader.literal(marker)
  [counted, taken, reader.delimited(marker, mebibyte)]
}

// The marker is long too, and nearly matches at every byte.
fn a_byte_at_a_time() {
  body = filler(mebibyte)
  marker = concat([body, "y"])
  var inbox = Inbox(every_long_kind(_, marker))
  stream = concat([u32(mebibyte).be_bytes(), body, body, marker, body, marker])
  for field in receive(edit inbox, stream, 1) { check(is_filler(field, mebibyte), "a field") }
}

fn short_line(edit reader: Reader) -> Chain? {
  reader.delimited("\n", 10) catch ReadError { kind: :too_long, .. } {
    reader.skip(10)
    return none
  }
}

// A search stops at its limit, however much has arrived behind it.
fn a_backlog_with_no_delimiter() {
  var inbox = Inbox(short_line), refused = 0
  inbox.append(Chunk(filler(20 * mebibyte + 1)))
  while inbox.next() is not none { refused += 1 }
  check(refused == 2 * mebibyte, "the lines that were too long")
}

fn head(edit reader: Reader) -> Size {
  var lines = 0
  while not reader.delimited("\n", 100).is_empty() { lines += 1 }
  lines
}

fn is_too_long(edit inbox: Inbox<Size>) -> Bool {
  _ = inbox.next() catch error { return error == ReadError { kind: :too_long, at: 0 } }
  false
}

// Nothing beyond the limit is read, even by a user who goes on trying after a refusal.
fn lines_that_never_end() {
  packet = Chunk("X-Header: value\n".repeat(100).into_bytes())
  var inbox = Inbox(head, limit: 65_536)
  for _ in 0..500_000 {
    inbox.append(packet)
    check(is_too_long(edit inbox) == (inbox.chain.size() >= 65_536), "a try at endless lines")
  }

  for _ in 0..1000 {
    inbox = Inbox(head, inbox.take_chain(), limit: 65_536)
    check(is_too_long(edit inbox), "a first try at a backlog of endless lines")
  }
}

// A short message costs no more for having a large limit, and many pieces within it.
fn a_backlog_beyond_the_limit() {
  packet = Chunk("X-Header: val\n\n".repeat(20).into_bytes())
  var inbox = Inbox(head, limit: 16 * mebibyte), heads = 0
  for _ in 0..100_000 { inbox.append(packet) }
  while inbox.next() == 1 { heads += 1 }
  check(heads == 2_000_000 and inbox.chain.is_empty(), "the heads in a backlog")
}

fn main() {
  check_growth("MiB in each field", [4, 16, 32, 64], size => time_two_fields(size * mebibyte, 1460))
  _ = time_two_fields(2 * mebibyte, 1)
  a_byte_at_a_time()
  a_backlog_with_no_delimiter()
  lines_that_never_end()
  a_backlog_beyond_the_limit()
}
