// Runs the package on far more data than the tests do. Work that grew faster than its input would
// keep any of these going for hours.

import chunkchain { Chain, Chunk, Policy }
import ./checks { check }

const piece_count = 500_000

// The chain is far larger than the memory that's behind it, and its positions don't fit in 32 bits.
fn half_a_terabyte() {
  megabyte = Chunk(List.filled_by(1 << 20, at => u8(at % 256)))
  var chain = Chain()
  for _ in 0..piece_count { chain.prepend(megabyte) }
  check(chain.size() == piece_count << 20 and chain.retained() == 1 << 20, "the counts")

  for seam in 1..piece_count { check(chain.be32((seam << 20) - 2) == 0xfeff_0001, "a read") }

  var received = 0
  while chain.split_front(1_000_000) is some(message) {
    check(message.get(0) == u8(received % 256), "a message's first byte")
    received += message.size()
  }

  check(received + chain.size() == piece_count << 20, "the bytes that were received")
}

// A search that started over at each byte would compare most of the needle each time.
fn a_long_needle_in_single_bytes() {
  letter = Chunk(['a'])
  var chain = Chain(Policy { copy_threshold: 0 })
  for _ in 0..piece_count { chain.append(letter) }
  chain.append_copy("b")

  needle = "{"a".repeat(piece_count / 2)}b"
  check(chain.find_bytes(needle) == piece_count / 2, "the needle's position")

  var sent = 0
  while not chain.is_empty() {
    accepted = min(chain.slices(4).size, 3)
    chain.advance(accepted)
    sent += accepted
  }

  check(sent == piece_count + 1, "the bytes that were sent")
}

fn a_byte_at_a_time() {
  size = 4 * piece_count
  var chain = Chain()
  for at in 0..size { chain.append_copy([u8(at % 251)]) }
  check(chain.piece_count() == size.ceil_div(256), "the number of pieces")
  check(chain.copied() <= 2 * size and chain.retained() <= 2 * size, "the cost of merging")

  chain.compact()
  check(chain.front() == List.filled_by(size, at => u8(at % 251)), "the compacted bytes")
}

// The count is read at every step, while the chain has up to half a million chunks.
fn counts_of_a_long_backlog() {
  var chain = Chain()
  for added in 1..=piece_count {
    chain.append(Chunk(List.filled(300, u8(0))))
    check(chain.retained() == 300 * added, "the count as the backlog grows")
  }

  while not chain.is_empty() {
    chain.advance(min(170, chain.size()))
    check(0 <= chain.retained() - chain.size() < 300, "the count as the backlog drains")
  }
}

fn main() {
  counts_of_a_long_backlog()
  half_a_terabyte()
  a_long_needle_in_single_bytes()
  a_byte_at_a_time()
}
