import chunkchain { Chain, Chunk, Policy }

pub fn chunk_of(text: Str) -> Chunk { Chunk(copy text.bytes) }

// By default nothing is merged, so there's a seam after each part.
pub fn chain_of(parts: [Str], copy_threshold: Size = 0) -> Chain {
  var chain = Chain(Policy { copy_threshold })
  for part in parts { chain.append(chunk_of(part)) }
  chain
}

// Shows slices with a bar at each seam.
pub fn show(slices: [[u8]]) -> Text { slices.map(bytes => bytes.utf8_lossy()).join("|") }

pub fn shown(chain: Chain) -> Text { show(chain.slices(chain.piece_count())) }
