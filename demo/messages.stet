// README.md's example of an inbox. A test keeps the two the same.

import chunkchain { Chain, Chunk, Inbox, Reader }

const max_topic = 100
const max_message = 1 << 20

type Message { topic: Chain, body: Chain }

fn read_message(edit reader: Reader) -> Message {
  reader.literal("PUB ")
  topic = reader.delimited("\r\n", max_topic)
  body = reader.counted(:varint, max_message)
  Message { topic, body }
}

// This fails with a ReadError if a message is too long or malformed, or is incomplete when the
// stream ends. Then close the connection.
fn receive(packets: [Chunk]) {
  var inbox = Inbox(read_message, limit: max_message)
  for packet in packets {
    inbox.append(packet)
    while inbox.next() is some(message) {
      Console.print("{message.topic.size()} bytes of topic, {message.body.size()} of body")
    }
  }

  // Any bytes that are left are an unfinished message, so reading it fails and says where.
  if not inbox.chain.is_empty() { _ = inbox.read() }
}

fn main() {
  var output = Chain()
  output.append(Chunk(List.filled(5000, u8('x'))))
  output.prepend_size(:varint)
  output.prepend_copy("PUB news\r\n")

  // This prints "4 bytes of topic, 5000 of body".
  receive(output.to_list().chunks(1460).map(bytes => Chunk(bytes)))
}
