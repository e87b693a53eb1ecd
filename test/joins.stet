// Gathers packets by joining all that's been gathered to each new one. If a join moved the longer
// chain's pieces, that would take half a minute.

import chunkchain { Chain, Chunk }

type End = front | back

fn check(holds: Bool, what: Str) {
  if not holds {
    Log.line("failed: {what}")
    panic("a check failed")
  }
}

fn time_gathering(count: Size, end: End) -> Duration {
  chunks = List.filled_by(count, _ => Chunk(List.filled(1460, u8(0))))
  var gathered = Chain()
  start = Clock.monotonic()
  for chunk in chunks {
    var packet = Chain()
    packet.append(chunk)
    if end is :front { packet.prepend_chain(gathered) } else { packet.append_chain(gathered) }
    gathered = packet
  }

  elapsed = Clock.monotonic() - start
  check(gathered.size() == count * 1460 and gathered.retained() == count * 1460, "the bytes")
  check(gathered.piece_count() == count and gathered.copied() == 0, "the pieces and the copies")
  elapsed
}

// Linear work takes 16 times as long for the most packets, and quadratic work 256 times. The best
// of three runs leaves out the machine's pauses.
fn main() {
  for end in End.all {
    times = [1250, 10_000, 20_000].map(count => {
      best = List.filled_by(3, _ => time_gathering(count, end)).min() else never
      Console.print("{count} packets, joined at the {end}: {best}")
      best
    })

    check(times[2] < times[0] * 100, "the time for the most packets")
  }
}
