// A program that uses the package. One side puts a length before each payload and writes it out.
// The other takes whole messages off the front of whatever has arrived.

import chunkchain { Chain, Chunk, ReadError }

// The pretend socket accepts this many bytes in a write, so messages arrive in parts.
const socket_room = 1460

fn framed(payload: Chunk) -> Chain {
  var frame = Chain()
  frame.append(payload)
  frame.prepend_copy(u32(payload.size()).be_bytes())
  frame
}

// Returns the next message, or none if some of it has yet to arrive. A real server would also
// refuse a length that's more than it's willing to hold.
fn next_message(edit input: Chain) -> Chain? {
  // A message is the bytes that its header counts, and an unfinished one is left where it is.
  spec arrived = old input.contents()
  claim if result is some(body) {
    arrived.size >= 4
      and body.size() == big_endian(arrived[..4])
      and body.contents() + input.contents() == arrived[4..]
  } else {
    input.contents() == arrived
      and (arrived.size < 4 or arrived.size < 4 + big_endian(arrived[..4]))
  }

  length = Int(try input.be32(0))
  var message = try input.split_front(4 + length)
  message.advance(4) catch _ { panic("a frame has a header") }
  message
}

// Stands for a gathering write, and returns the bytes that the other side would then read.
fn write(slices: [[u8]]) -> List<u8> {
  var accepted = List<u8>()
  for bytes in slices {
    accepted.extend(bytes.first_items(socket_room - accepted.size))
  }

  accepted
}

fn counts(chain: Chain) -> Text {
  "live {chain.size()}, retained {chain.retained()}, copied {chain.copied()}"
}

fn main() {
  var output = Chain(), input = Chain()
  for text in ["hello", "{"la".repeat(2500)} the end", "bye"] {
    output.append_chain(framed(Chunk(text.into_bytes())))
  }

  Console.print("to send: {counts(output)}")

  while not output.is_empty() {
    arrived = write(output.slices(16))
    output.advance(arrived.size)
    input.append(Chunk(arrived))

    while next_message(edit input) is some(message) {
      ending = if message.find_bytes("the end") is some(at) { ", ends at {at}" } else { "" }
      Console.print("received: {counts(message)}{ending}")
    }
  }

  // Any bytes that are left when the stream ends are an unfinished message.
  if not input.is_empty() { fail ReadError { kind: :incomplete, at: 0 } }
}
