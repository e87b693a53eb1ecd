import chunkchain { Chain, Chunk }
import ./helpers { chain_of, chunk_of }

fn zeros(size: Size) -> Chunk { Chunk(List.filled(size, u8(0))) }

test "a chunk is retained in full until the last of its bytes is dropped" {
  var chain = chain_of(["head", "a long body"])
  chain.advance(3)
  expect chain.size() == 12 and chain.retained() == 15
  chain.advance(1)
  expect chain.size() == 11 and chain.retained() == 11
  chain.advance(11)
  expect chain.retained() == 0
}

test "a chunk that's added twice counts once, and an equal chunk counts separately" (size: u8)
    with chunkchain {
  payload = zeros(1000 + Int(size))
  var chain = Chain()
  chain.append(payload)
  chain.append(zeros(payload.size()))
  chain.append(payload)
  expect chain.size() == 3 * payload.size() and chain.retained() == 2 * payload.size()
}

test "a payload that's cut into frames and put together again counts once" {
  var payload = Chain(), output = Chain()
  payload.append(zeros(10_000))
  while payload.split_front(1000) is some(frame) {
    output.append(chunk_of("head"))
    output.append_chain(frame)
  }

  expect output.size() == 10_040 and output.retained() == 10_040 and output.copied() == 0
}

test "a merged piece retains its whole buffer, and not the chunks that it came from" {
  chain = chain_of(["abc", "de"], copy_threshold: 8)
  expect chain.retained() == 4 + 5 + 4
}
