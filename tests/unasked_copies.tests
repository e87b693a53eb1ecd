// The copies that a chain makes by itself, under its policy.

import chunkchain { Chain, Chunk }
import sim
import ./helpers { chain_of, chunk_of, counts, shown }

test "neighbors are merged if they fit in the threshold together, and not otherwise" {
  fits = chain_of(["abcde", "fgh"], copy_threshold: 8)
  expect shown(fits) == "abcdefgh" and fits.copied() == 8

  too_long = chain_of(["abcde", "fghi"], copy_threshold: 8)
  expect shown(too_long) == "abcde|fghi" and too_long.copied() == 0
}

test "a merged piece grows at either end without being copied again" {
  var chain = chain_of(["c", "d"], copy_threshold: 8)
  chain.append(chunk_of("ef"))
  chain.prepend(chunk_of("ab"))
  expect shown(chain) == "abcdef" and chain.copied() == 6
}

test "a merged piece that runs out of room is copied again, and that's counted" {
  var chain = chain_of(["a", "b", "cd", "ef"], copy_threshold: 8)
  expect chain.copied() == 6
  chain.append(chunk_of("g"))
  expect shown(chain) == "abcdefg" and chain.copied() == 6 + 7
}

test "a piece that's been trimmed is merged with its neighbor" {
  var chain = chain_of(["a long head", "xy", "a long tail"], copy_threshold: 8)
  chain.advance(10)
  expect shown(chain) == "dxy|a long tail" and chain.copied() == 3
  chain.drop_back(10)
  expect shown(chain) == "dxya" and chain.copied() == 4
}

test "a split counts the copies that made it, and a join adds up the counts" {
  var chain = chain_of(["abc", "def"], copy_threshold: 8)
  front = try chain.split_front(2)
  expect front.copied() == 2 and chain.copied() == 6

  var other = chain_of(["a long tail"], copy_threshold: 8)
  other.prepend_chain(front)
  other.append_chain(chain)
  expect shown(other) == "ab|a long tail|cdef" and other.copied() == 8
}

test "a piece that was merged under a higher threshold isn't copied under a lower one" {
  var chain = chain_of([], copy_threshold: 2)
  chain.append_chain(chain_of(["abcd", "efgh"], copy_threshold: 8))
  front = try chain.split_front(4)
  expect shown(front) == "abcd" and front.copied() == 0 and chain.copied() == 8
}

type Traffic = appends | prepends | both_ends | queue

test "single bytes are copied a few times each, whichever end they come and go at" {
  traffic = each(Traffic.all)
  queue_size = if traffic is :queue { each(1, 100, 255, 256, 257) } else { 0 }
  byte = chunk_of("x")
  var chain = Chain()
  for step in 0..5_000 {
    is_prepend = traffic is :prepends or (traffic is :both_ends and step % 2 == 0)
    if is_prepend { chain.prepend(byte) } else { chain.append(byte) }
    if traffic is :queue and chain.size() > queue_size { chain.advance(1) }
  }

  expect chain.copied() <= 4 * 5_000
  expect chain.piece_count() <= chain.size() / 256 + 2
}

// This asks the allocator, so it would notice a copy that the chain didn't count.
test "nothing that's done to a large payload allocates enough to copy it" {
  var payload = List.filled(1 << 20, u8(7)), chain = Chain()
  allocated = sim.bytes_allocated(() => {
    chain.append(Chunk(payload.take()))
    chain.prepend_copy("head")
    chain.append_chain(chain.slice(100_000, 900_000) else panic("it's in range"))
    chain.append_chain(chain.split_front(300_000) else panic("it's in range"))
    chain.prepend_chain(chain.split_back(200_000) else panic("it's in range"))
    chain.advance(50_000)
    chain.drop_back(50_000)
    chain.make_contiguous(100_000)
    expect chain.slices(16).size == 5 and chain.find_bytes("head") is not none
  })

  expect allocated < 20_000 and chain.copied() == 4 and chain.retained() == (1 << 20) + 4
}

test "cutting into a merged piece copies the part that's taken, and counts it there" {
  var chain = chain_of(["abc", "def"], copy_threshold: 8)
  middle = try chain.slice(1, 4)
  back = try chain.split_back(2)
  expect shown(middle) == "bcd" and middle.copied() == 3
  expect shown(back) == "ef" and back.copied() == 2
  expect shown(chain) == "abcd" and chain.copied() == 6
}

test "a joined buffer that's huge under its new policy is merged into, and then copied out" {
  var chain = chain_of(["a"], copy_threshold: 3)
  var roomy = chain_of(["x".repeat(100), "bc"], copy_threshold: 1000)
  roomy.advance(100)
  chain.append_chain(roomy)
  expect shown(chain) == "abc" and chain.retained() == 3 and chain.copied() == 102 + 1 + 3
}

test "pieces that were apart under another policy are merged when they're joined" {
  var chain = chain_of(["x"], copy_threshold: 256)
  other = chain_of(["ab", "cd", "ef"])
  at_back = each(true, false)
  if at_back { chain.append_chain(other) } else { chain.prepend_chain(other) }
  expect shown(chain) == if at_back { "xabcdef" } else { "abcdefx" }
  expect counts(chain) == (7, 41, 7)
}
