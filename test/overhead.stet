// Checks that the memory which a chain holds, beyond what it counts as retained, depends on the
// pieces that it has now and not on those that it once had.

import chunkchain { Chain, Chunk, OutOfRange }
import runtime
import tasks

const backlog = 10_000
const allowed_per_chain = 64 << 10
const allowed_per_piece = 1 << 10

type Growth = append | prepend | one_chunk | small_copies | joins
type Cut = advance | drop_back | split_front | split_back | make_contiguous | compact

fn grown(growth: Growth) -> Chain {
  bytes = List.filled(300, u8(7))
  reused = Chunk(bytes)
  var chain = Chain()
  for _ in 0..backlog {
    match growth {
      :append => chain.append(Chunk(copy bytes))
      :prepend => chain.prepend(Chunk(copy bytes))
      :one_chunk => chain.append(reused)
      :small_copies => chain.append_copy(bytes[..200])
      :joins => {
        var other = Chain()
        other.append_copy(bytes)
        chain.append_chain(other)
      }
    }
  }

  chain
}

fn cut_down(edit chain: Chain, cut: Cut, pieces_left: Size) fails OutOfRange {
  count = chain.size() / backlog * (backlog - pieces_left)
  match cut {
    :advance => chain.advance(count)
    :drop_back => chain.drop_back(count)
    :split_front => _ = chain.split_front(count)
    :split_back => _ = chain.split_back(count)
    :make_contiguous => chain.make_contiguous(count)
    :compact => {
      chain.advance(1)
      chain.compact()
    }
  }
}

fn memory_left() -> Int { runtime.read(:memory_left) else panic("there's a limit") }

// Work that has a memory limit is told how much of it is left. That rounds a large chunk down, by
// as much as a fifth.
fn is_count_close(growth: Growth, cut: Cut, pieces_left: Size) -> Bool {
  tasks.isolated(limits: tasks.Limits { memory: 1 << 30 }, () => {
    before = memory_left()
    var chain = grown(growth)
    cut_down(edit chain, cut, pieces_left)
    held = before - memory_left()
    allowed = allowed_per_chain + allowed_per_piece * chain.piece_count()
    chain.retained() * 4 / 5 <= held <= chain.retained() + allowed
  })
}

fn main() -> u8 {
  var failures = 0
  for growth in Growth.all {
    for cut in Cut.all {
      for pieces_left in [0, 3, 100, 700, 2600, backlog] {
        if is_count_close(growth, cut, pieces_left) { continue }
        Log.line("retained() is far out after {growth}, then {cut} to {pieces_left} pieces")
        failures += 1
      }
    }
  }

  if failures == 0 { 0 } else { 1 }
}
