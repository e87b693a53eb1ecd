import chunkchain { Chain, Chunk }
import ./helpers { chain_of, cut_up, show }

test "slices keeps to both of its limits" {
  chain = chain_of(["head", "body", "tail"])
  expect show(chain.slices(2)) == "head|body"
  expect show(chain.slices(9, max_bytes: 5)) == "head|b"
  expect show(chain.slices(9, max_bytes: 8)) == "head|body"
  expect chain.slices(0).is_empty() and chain.slices(9, max_bytes: 0).is_empty()
}

fn listed_sizes(max_count: i128, max_bytes: i128) -> List<Size> {
  var chain = Chain()
  for _ in 0..3 { chain.append(Chunk(List.filled(1000, u8(0)))) }
  chain.slices(max_count, max_bytes).map(bytes => bytes.size)
}

test "a negative limit acts as 0" {
  expect listed_sizes(16, -1) == [] and listed_sizes(-1, 100) == []
}

test "a limit that's larger than the chain is no limit" {
  expect listed_sizes(16, 1500) == [1000, 500]
  largest = each<i128>(Int.max_value(), u64.max_value())
  expect listed_sizes(largest, largest) == [1000, 1000, 1000]
}

test "any two limits list as much of the front as both allow" (
  bytes: List<u8>,
  seams: Int,
  max_count: i128,
  max_bytes: i128,
) {
  chain = cut_up(bytes, seams)
  var expected = List<[u8]>(), total = 0
  for piece in chain.slices(chain.piece_count()) {
    if expected.size >= max_count or total >= max_bytes { break }
    expected.push(
      if total + piece.size > max_bytes { piece[..Int(max_bytes) - total] } else { piece }
    )
    total += piece.size
  }

  expect chain.slices(max_count, max_bytes) == expected
}

test "short writes send every byte once, and in order" {
  var chain = chain_of(["head", "-", "a longer body", "-", "tail"]), sent = List<u8>()
  max_count = each(1..=3)
  accepted_each_time = each(1..=24)
  while not chain.is_empty() {
    offered = chain.slices(max_count)
    expect 1 <= offered.size <= max_count
    accepted = copy concat(offered).first_items(accepted_each_time)
    sent.extend(accepted)
    chain.advance(accepted.size)
  }

  expect sent.utf8_lossy() == "head-a longer body-tail"
}
