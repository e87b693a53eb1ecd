import chunkchain { ReadError }
import system { FakeLog, FakeStdout }

const readme: Str = embed "../README.md"
const source: Str = embed "messages.stet"

test "README.md shows this program" {
  (_, after_import) = source.cut_text("import chunkchain")
  expect readme.contains("import me/chunkchain{try after_import}```")
}

test "the example prints its message's sizes" {
  var stdout = FakeStdout.new()
  code = with Console = edit stdout, Log = FakeLog.new() { main() }
  expect code == 0 and stdout.out.utf8_lossy() == "4 bytes of topic, 5000 of body\n"
}

fn message_with(topic: Str, body_size: Size) -> List<u8> {
  var output = Chain()
  output.append(Chunk(List.filled(body_size, u8('x'))))
  output.prepend_size(:varint)
  output.prepend_copy("PUB {topic}\r\n")
  output.to_list()
}

// Returns the number of messages that were printed, and any failure that came after them.
fn received(stream: [u8], packet_size: Size) -> (Size, ReadError?) {
  var stdout = FakeStdout.new(), failure: ReadError? = none
  with Console = edit stdout {
    receive(stream.chunks(packet_size).map(bytes => Chunk(bytes))) catch error { failure = error }
  }

  (stdout.out.utf8_lossy().lines().size, failure)
}

test "a stream that lacks its last byte is incomplete" {
  stream = message_with("news", 5000)
  (printed, failure) = received(stream[..stream.size - 1], 1460)
  expect printed == 0 and failure == ReadError { kind: :incomplete, at: 10 }
}

test "a stream with no packets is no error" { expect received([], 1460) == (0, none) }
