// What the tests in this folder share. They call the package as a user would, and run on every
// `stet test`. The scripts in test/ need `--scripts`.

import chunkchain { Chain, Chunk, Policy, Reader }
import codec

pub fn chunk_of(text: Str) -> Chunk { Chunk(copy text.bytes) }

// By default nothing is merged, so there's a seam after each part.
pub fn chain_of(parts: [Str], copy_threshold: Size = 0) -> Chain {
  var chain = Chain(Policy { copy_threshold })
  for part in parts { chain.append(chunk_of(part)) }
  chain
}

// Shows slices with a bar at each seam.
pub fn show(slices: [[u8]]) -> Text { slices.map(bytes => bytes.utf8_lossy()).join("|") }

pub fn shown(chain: Chain) -> Text { show(chain.slices(chain.piece_count())) }

// Makes a chain that has a seam after byte n if bit n of `seams` is set, starting over at 64.
pub fn cut_up(bytes: [u8], seams: Int) -> Chain {
  var chain = Chain(Policy { copy_threshold: 0 }), start = 0
  for at in 0..bytes.size {
    if at == bytes.size - 1 or ((seams >> (at % 64)) & 1) == 1 {
      chain.append(Chunk(copy bytes[start..at + 1]))
      start = at + 1
    }
  }

  chain
}

pub fn flat(chain: Chain) -> List<u8> { concat(chain.slices(chain.piece_count())) }

// The live, retained and copied bytes.
pub fn counts(chain: Chain) -> (Int, Int, Int) { (chain.size(), chain.retained(), chain.copied()) }

// Reads bytes that are written as in "CA FE".
pub fn hex(text: Str) -> List<u8> {
  codec.from_hex(text.replace(" ", "")) else panic("it isn't hex")
}

// A test that uses this runs with no seam, and again with one after every byte.
pub fn arrived(bytes: [u8]) -> Chain { cut_up(bytes, seams: each(0, -1)) }

// A format that reads inside a counted field, with a reader of its own. It passes over the field's
// first byte, and reads an integer.
pub fn integer_inside(edit reader: Reader, width: Int) -> u64 {
  body = reader.counted(:varint, 100)
  var inner = Reader(body)
  inner.skip(1)
  inner.unsigned(width, :big)
}
