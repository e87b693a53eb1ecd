import chunkchain { Chain, Chunk, Policy }
import ./helpers { chain_of, chunk_of }

fn zeros(size: Size) -> Chunk { Chunk(List.filled(size, u8(0))) }

test "a chunk is retained in full until the last of its bytes is dropped" {
  var chain = chain_of(["head", "a long body"])
  chain.advance(3)
  expect chain.size() == 12 and chain.retained() == 15
  chain.advance(1)
  expect chain.size() == 11 and chain.retained() == 11
  chain.advance(11)
  expect chain.retained() == 0
}

test "a chunk that's added twice counts once, and an equal chunk counts separately" (size: u8)
    with chunkchain {
  payload = zeros(1000 + Int(size))
  var chain = Chain()
  chain.append(payload)
  chain.append(zeros(payload.size()))
  chain.append(payload)
  expect chain.size() == 3 * payload.size() and chain.retained() == 2 * payload.size()
}

test "a payload that's cut into frames and put together again counts once" {
  var payload = Chain(), output = Chain()
  payload.append(zeros(10_000))
  while payload.split_front(1000) is some(frame) {
    output.append(chunk_of("head"))
    output.append_chain(frame)
  }

  expect output.size() == 10_040 and output.retained() == 10_040 and output.copied() == 0
}

test "a merged piece retains its whole buffer, and not the chunks that it came from" {
  chain = chain_of(["abc", "de"], copy_threshold: 8)
  expect chain.retained() == 4 + 5 + 4
}

type Cut = advance | drop_back | split_front | split_back | slice

// Returns a chain that has only `kept` bytes of a chunk.
fn remnant(chunk_size: Size, kept: Size, cut: Cut) -> Chain {
  var chain = Chain()
  chain.append(zeros(chunk_size))
  match cut {
    :advance => chain.advance(chunk_size - kept)
    :drop_back => chain.drop_back(chunk_size - kept)
    :split_front => return chain.split_front(kept) else panic("it's in range")
    :split_back => return chain.split_back(kept) else panic("it's in range")
    :slice => return chain.slice(100, 100 + kept) else panic("it's in range")
  }

  chain
}

test "a sliver is copied out of a huge chunk, however it was cut" {
  kept = each(1, 256)
  sliver = remnant(16_384, kept, each(Cut.all))
  expect sliver.size() == kept and sliver.retained() == kept and sliver.copied() == kept
}

test "a piece above the threshold stays in a huge chunk" {
  piece = remnant(1_000_000, 257, each(Cut.all))
  expect piece.size() == 257 and piece.retained() == 1_000_000 and piece.copied() == 0
}

test "a small piece stays in a chunk that isn't huge" {
  piece = remnant(16_383, 1, each(Cut.all))
  expect piece.size() == 1 and piece.retained() == 16_383 and piece.copied() == 0
}

test "what a split leaves behind can be a sliver too" {
  var chain = Chain()
  chain.append(zeros(20_000))
  message = try chain.split_front(19_990)
  expect chain.retained() == 10 and chain.copied() == 10
  expect message.retained() == 20_000 and message.copied() == 0
}

test "the largest policy doesn't overflow" {
  var chain = Chain(Policy { copy_threshold: 1 << 56, huge_ratio: Int.max_value() })
  chain.append(zeros(1000))
  chain.append(zeros(1000))
  chain.advance(1)
  expect chain.size() == 1999 and chain.piece_count() == 1 and chain.copied() == 2000
}

test "a chunk counts once however long the chain grows, and until its last piece goes" {
  pieces = each(1..=14)
  payload = zeros(1000)
  var chain = Chain()
  for added in 1..=pieces {
    chain.append(payload)
    chain.append(zeros(300))
    expect chain.retained() == 1000 + 300 * added
  }

  from_front = each(true, false)
  for left in reverse 0..pieces {
    if from_front { chain.advance(1300) } else { chain.drop_back(1300) }
    expect chain.retained() == if left == 0 { 0 } else { 1000 + 300 * left }
  }
}
