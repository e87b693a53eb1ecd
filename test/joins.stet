// Gathers packets by joining all that's been gathered to each new one. If a join moved the longer
// chain's pieces, that would take half a minute.

import chunkchain { Chain, Chunk }
import ./checks { check, check_growth }

type End = front | back

fn time_gathering(count: Size, end: End) -> Duration {
  chunks = List.filled_by(count, _ => Chunk(List.filled(1460, u8(0))))
  var gathered = Chain()
  start = Clock.monotonic()
  for chunk in chunks {
    var packet = Chain()
    packet.append(chunk)
    if end is :front { packet.prepend_chain(gathered) } else { packet.append_chain(gathered) }
    gathered = packet
  }

  elapsed = Clock.monotonic() - start
  check(gathered.size() == count * 1460 and gathered.retained() == count * 1460, "the bytes")
  check(gathered.piece_count() == count and gathered.copied() == 0, "the pieces and the copies")
  elapsed
}

fn main() {
  for end in End.all {
    sizes: List<Size> = [1250, 10_000, 20_000]
    check_growth("packets joined at the {end}", sizes, count => time_gathering(count, end))
  }
}
