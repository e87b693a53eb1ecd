// Draws messages of a few fields and lists, and receives each at two sizes in small packets. Every
// field that's read is copied to a list, so the allocator shows how much reading the tries have
// done.

import chunkchain { Chain, Inbox, ReadError, Reader }
import random
import sim
import ./helpers { flat }

type Field = integer | varint | bytes | literal | counted | delimited
type Section = field(Field) | counted_list(List<Field>) | ended_list(List<Field>)

// The size of an item's fields of bytes. A message's own fields grow with its lists.
const short_size = 3

fn filler(size: Size) -> Text { "x".repeat(size) }

fn write_field(edit stream: Chain, field: Field, size: Size) {
  match field {
    :integer => stream.append_unsigned(7, 2, :big)
    :varint => stream.append_varint(100_000)
    :bytes | :literal => stream.append_copy(filler(size))
    :counted => stream.append_copy(concat([u16(size).be_bytes(), filler(size)]))
    :delimited => stream.append_copy("{filler(size)}\r\n")
  }
}

fn read_field(edit reader: Reader, field: Field, size: Size) -> List<u8> fails ReadError {
  match field {
    :integer => reader.unsigned(2, :big).be_bytes()
    :varint => reader.varint().be_bytes()
    :bytes => flat(reader.bytes(size))
    :counted => flat(reader.counted(:fixed(2, :big), size))
    :delimited => flat(reader.delimited("\r\n", size))
    :literal => {
      reader.literal(filler(size))
      []
    }
  }
}

// An item ends with a byte that says whether it's the last.
fn read_item(edit reader: Reader, fields: [Field]) -> Bool fails ReadError {
  for field in fields { _ = read_field(edit reader, field, short_size) }
  flat(reader.bytes(1)) == [1]
}

fn is_last(flag: Bool) -> Bool { flag }

fn read_sections(edit reader: Reader, sections: [Section], scale: Size) -> List<Size> {
  sections.map(section => match section {
    :field(field) => read_field(edit reader, field, short_size * scale).size
    :counted_list(fields) => reader.list(scale, read_item(_, fields)).size
    :ended_list(fields) => reader.list_until(read_item(_, fields), is_last).size
  })
}

fn message_of(sections: [Section], scale: Size) -> List<u8> {
  var stream = Chain()
  for section in sections {
    match section {
      :field(field) => write_field(edit stream, field, short_size * scale)
      :counted_list(fields) | :ended_list(fields) => for number in 1..=scale {
        for field in fields { write_field(edit stream, field, short_size) }
        stream.append_copy([u8(number == scale)])
      }
    }
  }

  stream.to_list()
}

fn work_to_receive(sections: [Section], scale: Size, packet_size: Size) -> Int {
  stream = message_of(sections, scale)
  var inbox = Inbox(read_sections(_, sections, scale), limit: stream.size), work = 0
  for packet in stream.chunks(packet_size) {
    inbox.append_copy(packet)
    work += sim.bytes_allocated(() => _ = inbox.next())
  }

  expect inbox.chain.is_empty()
  work
}

fn any_list(edit rng: random.Rng) -> Section {
  fields = List.filled_by(rng.between(1, 3), _ => Field.all[rng.below(Field.all.size)])
  if rng.below(2) == 0 { :counted_list(fields) } else { :ended_list(fields) }
}

// Linear work grows 8 times, and quadratic work 64 times.
test "the work of all the tries is linear in a message's size" (seed: u8) with chunkchain {
  var rng = random.new(seed)
  var sections = List.filled_by(rng.below(4), _ => {
    if rng.below(3) == 0 {
      any_list(edit rng)
    } else {
      :field(Field.all[rng.below(Field.all.size)])
    }
  })

  sections.insert(rng.below(sections.size + 1), any_list(edit rng))
  packet_size = rng.between(1, 9)
  expect work_to_receive(sections, 160, packet_size)
    <= 12 * work_to_receive(sections, 20, packet_size)
}
