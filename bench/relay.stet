// Times the traffic of a relay with 200 connections. Each takes whole messages off the front of its
// input, puts two headers on them and writes them out.
//
// Usage: relay [MESSAGES [LARGEST_ARRIVAL]]
//
// The traffic is the same in every run. What's printed depends on every count, integer and slice
// that the chains gave, so two builds can be compared. The time goes to standard error.

import chunkchain { Chain, Chunk }
import random

const connection_count = 200
const max_slices = 64
const max_backlog = 8 << 20
const header_bytes: Str = "relayed-by:proxy"

type Framing = lengths | lines

// Whole messages, which a connection receives over and over.
type Stream { bytes: List<u8> = [], starts: List<Size> = [] }

fn Stream.new(framing: Framing, edit rng: random.Rng) -> Stream {
  var stream = Stream {}
  while stream.bytes.size < 4 << 20 {
    stream.starts.push(stream.bytes.size)
    match framing {
      :lengths => {
        size = framed_size(edit rng)
        stream.bytes.put_be32(u32(size - 4))
        stream.bytes.extend(rng.bytes(size - 4))
      }
      :lines => {
        for _ in 0..rng.between(10, 120) - 2 { stream.bytes.push(u8(rng.between(' ', '~'))) }
        stream.bytes.extend("\r\n")
      }
    }
  }

  stream
}

fn framed_size(edit rng: random.Rng) -> Size {
  match rng.below(100) {
    0..=79 => rng.between(20, 200)
    80..=98 => rng.between(200, 4 << 10)
    else => rng.between(16 << 10, 128 << 10)
  }
}

type Totals { messages: Int = 0, digest: u64 = 0 }

fn Totals.note(edit self, number: u64) { @digest = (@digest +% number) *% 0x9e37_79b9_7f4a_7c15 }

type Connection {
  framing: Framing,
  is_slow: Bool,
  stream_position: Size,
  input: Chain = Chain(),
  output: Chain = Chain(),
}

// Stands for a read from a socket, which fills a new list.
fn Connection.receive(edit self, stream: Stream, size: Size) {
  var bytes = List<u8>()
  bytes.reserve_exact(size)
  while bytes.size < size {
    arrived = stream.bytes[@stream_position..].first_items(size - bytes.size)
    bytes.extend(arrived)
    @stream_position = (@stream_position + arrived.size) % stream.bytes.size
  }

  @input.append(Chunk(bytes))
}

fn Connection.next_message(edit self) -> Chain? {
  size = match @framing {
    :lengths => 4 + Int(try @input.be32(0))
    :lines => 2 + try @input.find_bytes("\r\n")
  }

  @input.split_front(size)
}

fn Connection.forward_messages(edit self, edit rng: random.Rng, edit totals: Totals) {
  loop {
    var message = @next_message() else return
    choices = rng.next()
    for field in 0..3 {
      width = 1 + Int((choices >> (3 * field)) & 7)
      at = Int((choices >> (16 + 8 * field)) & 255) * (message.size() - width + 1) / 256
      totals.note(message.unsigned(at, width, :big) else panic("the message has those bytes"))
    }

    message.prepend_copy(header_bytes.bytes[..4 + Int((choices >> 40) & 255) * 13 / 256])
    message.prepend_copy(header_bytes.bytes[..4 + Int((choices >> 48) & 255) * 13 / 256])
    @output.append_chain(message)
    totals.messages += 1
  }
}

fn Connection.read_counts(self, edit totals: Totals) {
  for count in [@input.size(), @input.retained(), @input.copied()] { totals.note(u64(count)) }
  for count in [@output.size(), @output.retained(), @output.copied()] { totals.note(u64(count)) }
}

// Stands for a gathering write, which accepts some of what it's offered.
fn Connection.write(edit self, room: Size, edit totals: Totals) {
  var offered = 0
  for bytes in @output.slices(max_slices) { offered += bytes.size }
  totals.note(u64(offered) + (@output.get(0) else 0))
  @output.advance(min(offered, room)) catch _ { panic("those bytes were offered") }
}

fn Connection.send(edit self, edit rng: random.Rng, edit totals: Totals) {
  if @is_slow and @output.size() < max_backlog {
    @write(rng.between(1, 100), edit totals)
  } else {
    while not @output.is_empty() { @write(rng.between(1, 32 << 10), edit totals) }
  }
}

fn number_argument(index: Int, usual: Size) -> Size {
  argument = Env.args().get(index) else return usual
  argument.to_int() else panic("usage: relay [MESSAGES [LARGEST_ARRIVAL]]")
}

fn main() {
  message_count = number_argument(0, 20_000_000)
  largest_arrival = number_argument(1, 64 << 10)

  var rng = random.new(1), totals = Totals {}, connections = List<Connection>()
  streams = Framing.all.map(framing => Stream(framing, edit rng))
  for index in 0..connection_count {
    starts = streams[index % 2].starts
    connections.push(Connection {
      framing: Framing.all[index % 2],
      is_slow: index / 2 % 10 == 0,
      stream_position: starts[rng.below(starts.size)],
    })
  }

  start = Clock.monotonic()
  while totals.messages < message_count {
    for edit connection in connections {
      connection.receive(streams[Int(connection.framing)], rng.between(100, largest_arrival))
      connection.forward_messages(edit rng, edit totals)
      connection.read_counts(edit totals)
      connection.send(edit rng, edit totals)
    }
  }

  Log.line("took {Clock.monotonic() - start}")
  Console.print("{totals.messages} messages, digest {totals.digest.hex(16)}")
}
