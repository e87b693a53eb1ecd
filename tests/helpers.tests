import chunkchain { Chain, Chunk }

pub fn chunk_of(text: Str) -> Chunk { Chunk(copy text.bytes) }

pub fn chain_of(parts: [Str]) -> Chain {
  var chain = Chain()
  for part in parts { chain.append(chunk_of(part)) }
  chain
}

// Shows slices with a bar at each seam.
pub fn show(slices: [[u8]]) -> Text { slices.map(bytes => bytes.utf8_lossy()).join("|") }

pub fn shown(chain: Chain) -> Text { show(chain.slices(chain.piece_count())) }
