import chunkchain { ReadError }
import system { FakeLog, FakeStdout }

const readme: Str = embed "../README.md"
const source: Str = embed "messages.stet"

test "README.md shows this program" {
  (_, after_import) = source.cut_text("import chunkchain")
  expect readme.contains("import me/chunkchain{try after_import}```")
}

test "the example prints its message's sizes" {
  var stdout = FakeStdout.new()
  code = with Console = edit stdout, Log = FakeLog.new() { main() }
  expect code == 0 and stdout.out.utf8_lossy() == "4 bytes of topic, 5000 of body\n"
}

fn message_with(topic: Str, body_size: Size) -> List<u8> {
  var output = Chain()
  output.append(Chunk(List.filled(body_size, u8('x'))))
  output.prepend_size(:varint)
  output.prepend_copy("PUB {topic}\r\n")
  output.to_list()
}

test "short writes send every byte of the queued messages once, and in order" {
  var output = Chain(), packets = List<Chunk>(), expected = List<u8>()
  for size in [5000, 0, 3, 1460] {
    queue(edit output, "news", Chunk(List.filled(size, u8('x'))))
    expected.extend(message_with("news", size))
  }

  send(edit output, edit packets)
  expect packets.flat_map(packet => packet.bytes()) == expected and output.is_empty()
}

// Returns the number of messages that were printed, and any failure that came after them.
fn received(stream: [u8], packet_size: Size) -> (Size, ReadError?) {
  var stdout = FakeStdout.new(), failure: ReadError? = none
  with Console = edit stdout {
    receive(stream.chunks(packet_size).map(bytes => Chunk(bytes))) catch error { failure = error }
  }

  (stdout.out.utf8_lossy().lines().size, failure)
}

test "a stream that lacks its last byte is incomplete" {
  stream = message_with("news", 5000)
  (printed, failure) = received(stream[..stream.size - 1], 1460)
  expect printed == 0 and failure == ReadError { kind: :incomplete, at: 10 }
}

test "a stream with no packets is no error" { expect received([], 1460) == (0, none) }

test "wherever a stream ends, each message that it began is printed or reported" {
  // The size of each field of three messages. A topic has its delimiter, and a body has its count.
  field_sizes = [[4, 6, 4], [4, 2, 1], [4, 3, 202]]
  stream = concat([message_with("news", 3), message_with("", 0), message_with("a", 200)])
  packet_size = each(1, 7, 1460)
  var end = 0
  for earlier, sizes in field_sizes {
    var at = 0
    for size in sizes {
      for arrived in 0..size {
        failure: ReadError? = if at + arrived > 0 {
          ReadError { kind: :incomplete, at }
        } else {
          none
        }

        expect received(stream[..end], packet_size) == (earlier, failure)
        end += 1
      }

      at += size
    }
  }

  expect end == stream.size and received(stream, packet_size) == (3, none)
}
