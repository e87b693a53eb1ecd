// Receives long lists in small packets, with a try after each. If a try went back over the items
// that had already arrived, each of these would take from seconds to minutes.

import chunkchain { Chain, Chunk, Inbox, ReadError, Reader }
import ./checks { check, check_growth }

const mebibyte = 1 << 20
const part_size = 4096

fn part(edit reader: Reader) -> Chain { reader.counted(:fixed(2, :big), part_size) }

fn line_and_parts(edit reader: Reader, line_size: Size) -> List<Chain> {
  if line_size > 0 { _ = reader.delimited("\n", line_size) }
  reader.list_until(part, Chain.is_empty)
}

fn part_bytes(index: Size) -> List<u8> { List.filled(part_size, u8(index % 251)) }

fn time_parts(count: Size, line_size: Size) -> Duration {
  var stream = List.filled(line_size, u8('x'))
  if line_size > 0 { stream.push('\n') }
  for index in 0..count {
    stream.put_be16(part_size)
    stream.extend(part_bytes(index))
  }

  stream.put_be16(0)

  packets = stream.chunks(1460).map(bytes => Chunk(bytes))
  var inbox = Inbox(line_and_parts(_, line_size), limit: 100 * mebibyte)
  start = Clock.monotonic()
  for packet in packets {
    check(inbox.next() is none, "a try before the last packet")
    inbox.append(packet)
  }

  parts = inbox.next() else panic("the message is still incomplete")
  elapsed = Clock.monotonic() - start
  check(parts.size == count + 1 and inbox.chain.is_empty(), "the number of parts")
  for index, field in parts[..count] {
    check(concat(field.slices(field.piece_count())) == part_bytes(index), "a part")
  }

  elapsed
}

fn line(edit reader: Reader) -> Chain { reader.delimited("\n", 100) }

fn head(edit reader: Reader) -> List<Chain> { reader.list_until(line, Chain.is_empty) }

// The peer sends "a\n" for ever, and the try after the packet that reaches the limit refuses it.
fn time_endless_lines(limit: Size, packet_size: Size) -> Duration {
  stream = "a\n".repeat(limit)
  var inbox = Inbox(head, limit: limit), tries = 0
  start = Clock.monotonic()
  for packet in stream.bytes.chunks(packet_size) {
    inbox.append(Chunk(packet))
    tries += 1
    message = inbox.next() catch error {
      check(error == ReadError { kind: :too_long, at: 0 }, "the refusal")
      break
    }

    check(message is none, "a try before the limit")
  }

  check(tries == limit.ceil_div(packet_size), "the number of tries")
  Clock.monotonic() - start
}

fn main() {
  check_growth("parts", [1024, 8192, 16_384], count => time_parts(count, 0))

  // The line grows too, so that going back over it would show.
  check_growth("parts after a line", [1024, 8192, 16_384], count => time_parts(count, 64 * count))
  check_growth("bytes of lines", [65_536, mebibyte], limit => time_endless_lines(limit, 1460))
  check_growth("single bytes of lines", [4096, 65_536], limit => time_endless_lines(limit, 1))
}
