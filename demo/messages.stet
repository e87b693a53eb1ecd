// README.md's example of receiving and sending messages. A test keeps the two the same.

import chunkchain { Chain, Chunk, Inbox, Reader }

const max_topic = 100
const max_message = 1 << 20

type Message { topic: Chain, body: Chain }

// This is a format, which reads one message's fields in order.
fn read_message(edit reader: Reader) -> Message {
  reader.literal("PUB ")
  topic = reader.delimited("\r\n", max_topic)
  body = reader.counted(:varint, max_message)
  Message { topic, body }
}

// This fails with a ReadError if a message is too long or malformed, or is incomplete when the
// stream ends. Then close the connection.
fn receive(packets: [Chunk]) {
  var inbox = Inbox(read_message, limit: max_message)
  for packet in packets {
    inbox.append(packet)
    while inbox.next() is some(message) {
      Console.print("{message.topic.size()} bytes of topic, {message.body.size()} of body")
    }
  }

  // Any bytes that are left are an unfinished message, so reading it fails and says where.
  if not inbox.chain.is_empty() { _ = inbox.read() }
}

// The headers go in front of the body, which isn't copied.
fn queue(edit output: Chain, topic: Str, body: Chunk) {
  var message = Chain()
  message.append(body)
  message.prepend_size(:varint)
  message.prepend_copy("PUB {topic}\r\n")
  output.append_chain(message)
}

// Offers up to 16 slices to each write, and drops just the bytes that it took.
fn send(edit output: Chain, edit packets: List<Chunk>) {
  while not output.is_empty() {
    written = write(output.slices(16), edit packets)
    output.advance(written)
  }
}

// Stands for a socket, which may take only some of the bytes that it's offered.
fn write(slices: [[u8]], edit packets: List<Chunk>) -> Size {
  taken = slices[0].first_items(1460)
  packets.push(Chunk(taken))
  taken.size
}

// This prints "4 bytes of topic, 5000 of body".
fn main() {
  var output = Chain(), packets = List<Chunk>()
  queue(edit output, "news", Chunk(List.filled(5000, u8('x'))))
  send(edit output, edit packets)
  receive(packets)
}
