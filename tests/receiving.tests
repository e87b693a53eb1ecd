import chunkchain { Chain, Chunk, Inbox, Policy, ReadError, Reader }
import sim
import ./helpers { chain_of, chunk_of, counts, cut_up, flat, hex, integer_inside, shown }

fn reading(edit reader: Reader) -> (Int, u64, Chain) {
  reader.literal([0xca, 0xfe])
  (reader.signed(2, :little), reader.varint(), reader.counted(:fixed(1, :big), 3))
}

fn ended_by(edit reader: Reader, delimiter: [u8], limit: Int) -> Chain {
  reader.delimited(delimiter, limit)
}

fn frame(edit reader: Reader) -> Chain { reader.counted(:varint, 100_000) }

test "a message that arrives a byte at a time is left alone until it's whole" {
  bytes = hex("CA FE FE FF AC 02 03 61 62 63")
  var inbox = Inbox(reading)
  for index, start in [0, 2, 2, 4, 4, 6, 6, 6, 6] {
    inbox.append(Chunk([bytes[index]]))
    expect inbox.read() fails ReadError { kind: :incomplete, at } and at == start
    inbox.accept()
    expect flat(inbox.chain) == bytes[..index + 1]
  }

  inbox.append(Chunk([bytes[9]]))
  (signed, unsigned, field) = inbox.read()
  expect signed == -2 and unsigned == 300 and flat(inbox.chain) == bytes
  inbox.accept()
  expect inbox.chain.is_empty() and shown(field) == "abc"

  inbox.append(Chunk([0x99]))
  expect inbox.read() fails ReadError { kind: :malformed, at: 0 }
  expect inbox.next() fails ReadError { kind: :malformed, at: 0 }
  inbox.accept()
  expect flat(inbox.chain) == [0x99]
}

test "accepting removes just the bytes that were read, and only once" {
  var inbox = Inbox(ended_by(_, "\r\n", 4), chain_of(["abcd\r\nx"], copy_threshold: 256))
  expect shown(inbox.read()) == "abcd"
  inbox.append_copy("yz123")
  for _ in 0..2 { inbox.accept() }
  expect shown(inbox.chain) == "xyz123"
}

test "backing out leaves the counts alone, and a large field is never copied" {
  var chain = Chain()
  chain.append(Chunk(List.filled(100_000, u8(7))))
  chain.prepend_size(:varint)
  expect chain.starts_with(hex("A0 8D 06")) and counts(chain) == (100_003, 100_003, 3)

  var inbox = Inbox(frame, chain)
  expect inbox.read().size() == 100_000
  inbox.back_out()
  inbox.accept()
  expect counts(inbox.chain) == (100_003, 100_003, 3)

  field = inbox.read()
  inbox.accept()
  expect counts(inbox.chain) == (0, 0, 3) and counts(field) == (100_000, 100_000, 0)
}

test "a chain that's changed between tries is read afresh" {
  line = ended_by(_, "\n", 100)
  var inbox = Inbox(line, chain_of(["abcdef"], copy_threshold: 256))
  expect inbox.read() fails ReadError { kind: :incomplete, at: 0 }
  inbox.back_out()

  var chain = inbox.take_chain()
  chain.drop_back(4)
  chain.append(chunk_of("\nxyzw"))
  if each(true, false) { inbox = Inbox(line, chain) } else { inbox.append_chain(chain) }
  expect shown(inbox.read()) == "ab"
  inbox.accept()
  expect shown(inbox.chain) == "xyzw"
}

test "the rest of a stream can be read in another format" {
  var inbox = Inbox(ended_by(_, "\n", 100), Chain(Policy { copy_threshold: 0 }))
  inbox.append_copy("one\ntwo\nthree;")
  expect shown(try inbox.next()) == "one" and shown(inbox.read()) == "two"

  var rest = Inbox(ended_by(_, ";", 100), inbox.take_chain())
  expect shown(try rest.next()) == "two\nthree" and rest.next() is none

  for part in ["a", "b"] { inbox.append_copy(part) }
  inbox.accept()
  expect shown(inbox.chain) == "a|b"
}

test "a whole field that's too short for what's inside it is malformed, and isn't waited for" {
  var inbox = Inbox(integer_inside(_, 2))
  inbox.append_copy(hex("03 00 01 02 02 00"))
  expect inbox.next() == 0x0102 and inbox.next() is none
  inbox.append_copy(hex("01 02 03"))
  expect inbox.next() fails ReadError { kind: :malformed, at: 1 }
}

fn body_and_trailer(edit reader: Reader, trailer: Trailer) -> Chain {
  body = reader.bytes(1000)
  match trailer {
    :skipped => reader.skip(100)
    :counted => _ = reader.counted(:varint, 200)
    :literal => reader.literal("x".repeat(100))
    :delimited => _ = reader.delimited("xxxy", 200)
  }

  body
}

type Trailer = skipped | counted | literal | delimited

// Slicing the body would allocate, since it has many pieces.
test "a try that's still incomplete doesn't read the earlier fields again" {
  var inbox = Inbox(body_and_trailer(_, each(Trailer.all)), cut_up("x".repeat(1001), seams: -1))
  expect inbox.next() is none
  for _ in 0..90 {
    inbox.append_copy("x")
    inbox.back_out()
    expect sim.bytes_allocated(() => _ = inbox.next()) == 0
  }
}

fn fixed_size(edit reader: Reader, size: Size) -> Chain { reader.bytes(size) }

test "a message of no bytes is given again and again" {
  var inbox = Inbox(fixed_size(_, 0), chain_of(["ab"]))
  for _ in 0..3 { expect inbox.next() is not none }
  expect shown(inbox.chain) == "ab"
}

test "a field just above the threshold keeps its whole chunk, until it's compacted" {
  var inbox = Inbox(fixed_size(_, 257), limit: 1000)
  inbox.append(Chunk(List.filled(1 << 20, u8(7))))
  var field = inbox.read()
  expect counts(field) == (257, 1 << 20, 0)
  field.compact()
  expect counts(field) == (257, 257, 257)
  expect inbox.chain.size() == 1 << 20 and inbox.chain.copied() == 0
}
