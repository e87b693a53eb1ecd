// Reads integers from a chain, across its seams. Each returns none unless all of its bytes are
// there.

part of chunkchain

pub type ByteOrder = big | little

// The number of bytes in an integer.
pub type Width = Int where 1 <= it <= 8

pub fn Chain.get(self, at: Int) -> u8? {
  if not 0 <= at < @size() { return none }
  place = @pieces.locate(at)
  @pieces.piece(place.index).bytes()[place.offset]
}

pub fn Chain.be16(self, at: Int) -> u16? { u16(try @unsigned(at, 2, :big)) }
pub fn Chain.be32(self, at: Int) -> u32? { u32(try @unsigned(at, 4, :big)) }
pub fn Chain.be64(self, at: Int) -> u64? { @unsigned(at, 8, :big) }
pub fn Chain.le16(self, at: Int) -> u16? { u16(try @unsigned(at, 2, :little)) }
pub fn Chain.le32(self, at: Int) -> u32? { u32(try @unsigned(at, 4, :little)) }
pub fn Chain.le64(self, at: Int) -> u64? { @unsigned(at, 8, :little) }

// Reads an unsigned integer of any width, such as a length of three bytes.
pub fn Chain.unsigned(self, at: Int, width: Width, order: ByteOrder) -> u64? {
  (try @top_aligned(at, width, order)) >> (64 - 8 * width)
}

// Reads an integer in two's complement.
pub fn Chain.signed(self, at: Int, width: Width, order: ByteOrder) -> Int? {
  Int.wrap(try @top_aligned(at, width, order)) >> (64 - 8 * width)
}

// Returns a word that has the integer in its top bytes. Its other bytes could be anything.
fn Chain.top_aligned(self, at: Int, width: Width, order: ByteOrder) -> u64? {
  if not 0 <= at <= @size() - width { return none }

  place = @pieces.locate(at)
  bytes = @pieces.piece(place.index).bytes()
  word = bytes.le64(place.offset) else gather_word(@pieces, place, width)
  match order {
    :big => word.swap_bytes()
    :little => word <<% (64 - 8 * width)
  }
}

// Collects bytes one at a time, with the first in the lowest bits.
fn gather_word(pieces: PieceList, first: Place, width: Width) -> u64 {
  var word: u64 = 0, index = first.index, offset = first.offset
  for count in 0..width {
    if offset == pieces.piece(index).size() {
      index += 1
      offset = 0
    }

    word |= u64(pieces.piece(index).bytes()[offset]) << (8 * count)
    offset += 1
  }

  word
}
