import chunkchain { Chain }
import ./helpers { chain_of, chunk_of, shown }

test "chunks can be added at either end, and empty ones leave no trace" {
  var chain = chain_of(["body", "", "tail"])
  chain.prepend(chunk_of("head"))
  chain.prepend(chunk_of(""))
  expect shown(chain) == "head|body|tail" and chain.size() == 12
  expect Chain().is_empty() and not chain.is_empty()
}
