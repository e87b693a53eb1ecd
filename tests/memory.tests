// Compares a chain's counts with what it really asks of the allocator. These chains have at most
// two pieces, so they allocate no list of them.

import chunkchain { Chain, Chunk, Policy }
import sim

type Addition = append | prepend | append_copy | prepend_copy

test "a growing piece allocates just when it counts a move, and just what it then retains" {
  addition = each(Addition.all)
  added = Chunk(List.filled(each(1, 7, 40), u8(7)))
  copy_threshold = each(100, 256, 1000)
  var chain = Chain(Policy { copy_threshold })
  chain.append(added)
  while chain.size() + added.size() <= copy_threshold {
    (retained, copied) = (chain.retained(), chain.copied())
    allocated = sim.bytes_allocated(() => match addition {
      :append => chain.append(added)
      :prepend => chain.prepend(added)
      :append_copy => chain.append_copy(added.bytes())
      :prepend_copy => chain.prepend_copy(added.bytes())
    })

    if allocated == 0 {
      expect chain.retained() == retained and chain.copied() == copied + added.size()
    } else {
      expect allocated == chain.retained()
      expect chain.copied() == copied + chain.size()
    }
  }
}

test "a sliver that's copied out allocates just what it retains" {
  kept = each(1, 17, 256)
  var chain = Chain()
  chain.append(Chunk(List.filled(20_000, u8(7))))
  expect sim.bytes_allocated(() => chain.advance(20_000 - kept)) == kept
  expect chain.retained() == kept and chain.copied() == kept
}

// Returns what it takes to compact two pieces, beyond the bytes that the chain then retains.
fn overhead_of_compacting(piece_size: Size) -> Int {
  var chain = Chain()
  for _ in 0..2 { chain.append(Chunk(List.filled(piece_size, u8(7)))) }
  chain.drop_back(piece_size / 3)
  sim.bytes_allocated(() => chain.compact()) - chain.retained()
}

// The same for joining a buffer to a chain where it's large, so that it has to become a chunk.
fn overhead_of_sharing(size: Size) -> Int {
  var chain = Chain(), merged = Chain(Policy { copy_threshold: 4 * size })
  for _ in 0..2 { merged.append_copy(List.filled(size, u8(7))) }
  sim.bytes_allocated(() => chain.append_chain(replace(edit merged, Chain())))
}

test "a copy that becomes a chunk has no spare room, and isn't copied again" with chunkchain {
  expect overhead_of_compacting(100_000) == overhead_of_compacting(300)
  expect overhead_of_sharing(100_000) == overhead_of_sharing(300)
}
