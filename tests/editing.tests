import chunkchain { Chain, OutOfRange }
import ./helpers { chain_of, chunk_of, shown }

test "chunks can be added at either end, and empty ones leave no trace" {
  var chain = chain_of(["body", "", "tail"])
  chain.prepend(chunk_of("head"))
  chain.prepend(chunk_of(""))
  expect shown(chain) == "head|body|tail" and chain.size() == 12
  expect Chain().is_empty() and not chain.is_empty()
}

test "bytes can be dropped from either end" {
  var chain = chain_of(["head", "body", "tail"])
  chain.advance(5)
  chain.drop_back(1)
  expect shown(chain) == "ody|tai"
  chain.drop_back(3)
  expect shown(chain) == "ody"
  chain.advance(3)
  expect chain.is_empty() and chain.piece_count() == 0
}

test "a count that's out of range drops nothing" {
  var chain = chain_of(["head", "body"])
  count = each(-1, 9, Int.min_value(), Int.max_value())
  expect chain.advance(count) fails OutOfRange { count: _, size: 8 }
  expect chain.drop_back(count) fails OutOfRange { count: _, size: 8 }
  expect shown(chain) == "head|body"
}

test "a refusal says what was asked for" {
  expect "{OutOfRange { count: 9, size: 8 }}" == "asked for 9 bytes of a chain that has 8"
}

test "a chain can be split at either end, and joined again" {
  var chain = chain_of(["head", "body", "tail"])
  front = try chain.split_front(6)
  back = try chain.split_back(1)
  expect shown(front) == "head|bo" and shown(chain) == "dy|tai" and shown(back) == "l"
  chain.append_chain(front)
  chain.prepend_chain(back)
  expect shown(chain) == "l|dy|tai|head|bo"
}

test "a slice and its chain don't affect each other" {
  var chain = chain_of(["head", "body", "tail"])
  var middle = try chain.slice(2, 9)
  middle.advance(1)
  expect shown(chain) == "head|body|tail"
  chain.advance(12)
  expect shown(middle) == "d|body|t"
}

test "a split or a slice that's out of range gives none, and changes nothing" {
  var chain = chain_of(["head", "body"])
  count = each(-1, 9, Int.min_value(), Int.max_value())
  expect chain.split_front(count) is none and chain.split_back(count) is none
  expect chain.slice(0, count) is none and chain.slice(count, 8) is none
  expect shown(chain) == "head|body"
}
