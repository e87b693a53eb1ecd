// Reads integers from a chain, across its seams. A read gives none unless all its bytes are there.

part of chunkchain

pub type ByteOrder = big | little

// The number of bytes in an integer.
pub type Width = Int where 1 <= it <= 8

// How the size of a counted field is written before it.
pub type CountKind = fixed(Width, ByteOrder) | varint

pub fn Chain.get(self, at: Int) -> u8? {
  claim result == @contents().get(at)

  if @pieces.front().get(at) is some(byte) { return byte }
  if not 0 <= at < @size() { return none }
  place = @pieces.locate(at)
  proof piece_list.piece_is_in_place(@pieces, place.index)
  @pieces.piece(place.index).bytes()[place.offset]
}

pub fn Chain.be16(self, at: Int) -> u16? {
  claim (result is not none) == (0 <= at <= @size() - 2)
  claim if result is some(value) { value == big_endian(@contents()[at..at + 2]) }

  u16(try @unsigned(at, 2, :big))
}

pub fn Chain.be32(self, at: Int) -> u32? {
  claim (result is not none) == (0 <= at <= @size() - 4)
  claim if result is some(value) { value == big_endian(@contents()[at..at + 4]) }

  u32(try @unsigned(at, 4, :big))
}

pub fn Chain.be64(self, at: Int) -> u64? {
  claim (result is not none) == (0 <= at <= @size() - 8)
  claim if result is some(value) { value == big_endian(@contents()[at..at + 8]) }

  @unsigned(at, 8, :big)
}

pub fn Chain.le16(self, at: Int) -> u16? {
  claim (result is not none) == (0 <= at <= @size() - 2)
  claim if result is some(value) { value == little_endian(@contents()[at..at + 2]) }

  u16(try @unsigned(at, 2, :little))
}

pub fn Chain.le32(self, at: Int) -> u32? {
  claim (result is not none) == (0 <= at <= @size() - 4)
  claim if result is some(value) { value == little_endian(@contents()[at..at + 4]) }

  u32(try @unsigned(at, 4, :little))
}

pub fn Chain.le64(self, at: Int) -> u64? {
  claim (result is not none) == (0 <= at <= @size() - 8)
  claim if result is some(value) { value == little_endian(@contents()[at..at + 8]) }

  @unsigned(at, 8, :little)
}

// Reads an unsigned integer of any width, such as a length of three bytes.
pub inline fn Chain.unsigned(self, at: Int, width: Width, order: ByteOrder) -> u64? {
  claim (result is not none) == (0 <= at <= @size() - width)
  claim if result is some(value) { value == number_in(@contents()[at..at + width], order) }

  front = @pieces.front()
  word = if 0 <= at <= front.size - width and front.size >= 8 {
    word_in(front, at)
  } else if 0 <= at <= @size() - width {
    load_word(@pieces, at, width)
  } else {
    return none
  }

  proof low_bytes_are_number(word, @contents()[at..at + width], order)
  number_in_low_bytes(word, width, order)
}

// Reads an integer in two's complement.
pub fn Chain.signed(self, at: Int, width: Width, order: ByteOrder) -> Int? {
  claim (result is not none) == (0 <= at <= @size() - width)
  claim if result is some(value) {
    value == twos_complement(number_in(@contents()[at..at + width], order), width)
  }

  sign_extended(try @unsigned(at, width, order), width)
}

// Returns a word whose low bytes are those from `at` on. Near the end it loads the last eight bytes
// and shifts them, since a branch on that would often be mispredicted in a short message.
inline fn word_in(bytes: [u8], at: Size) -> u64 {
  require at < bytes.size, bytes.size >= 8

  start = min(at, bytes.size - 8)
  bytes.load_le64(start) >> (8 * (at - start))
}

// Returns a word whose low bytes are those at `at`, with the first lowest. The rest may be
// anything.
fn load_word(pieces: PieceList, at: Int, width: Width) -> u64 {
  require 0 <= at <= pieces.size - width
  claim every k in 0..width { byte_of(result, k) == pieces.contents()[at + k] }

  place = pieces.locate(at)
  proof piece_list.piece_is_in_place(pieces, place.index)
  if pieces.piece(place.index).bytes().le64(place.offset) is some(word) { return word }

  var gathered = [u8(0); 8], index = place.index, offset = place.offset
  for k in 0..width {
    invariant pieces.bytes_before(index).size + offset == at + k
    invariant 0 <= index < pieces.count() and 0 <= offset <= pieces.piece(index).size()
    invariant every j in 0..k { gathered[j] == pieces.contents()[at + j] }

    proof piece_list.piece_is_in_place(pieces, index)
    if offset == pieces.piece(index).size() {
      index += 1
      offset = 0
    }

    proof piece_list.piece_is_in_place(pieces, index)
    gathered[k] = pieces.piece(index).bytes()[offset]
    offset += 1
  }

  gathered.load_le64(0)
}

fn number_in_low_bytes(word: u64, width: Width, order: ByteOrder) -> u64 {
  unused_bits = 64 - 8 * width
  match order {
    :big => word.swap_bytes() >> unused_bits
    :little => (word <<% unused_bits) >> unused_bits
  }
}

fn sign_extended(value: u64, width: Width) -> Int {
  claim if value < (1 << (8 * width)) { result == twos_complement(value, width) }

  unused_bits = 64 - 8 * width
  Int.wrap(value <<% unused_bits) >> unused_bits
}

pub spec fn number_in(bytes: [u8], order: ByteOrder) -> Int {
  match order {
    :big => big_endian(bytes)
    :little => little_endian(bytes)
  }
}

pub spec fn twos_complement(value: Int, width: Width) -> Int {
  if value < (1 << (8 * width - 1)) { value } else { value - (1 << (8 * width)) }
}

proof fn low_bytes_are_number(word: u64, bytes: [u8], order: ByteOrder) {
  require 1 <= bytes.size <= 8, every k in 0..bytes.size { byte_of(word, k) == bytes[k] }
  claim number_in_low_bytes(word, bytes.size, order) == number_in(bytes, order) by {
    cases bytes.size
  }
}
