// A run of bytes that are next to each other in memory.

import ./chunk { Chunk }

// It's unique so that the compiler never copies one behind a chain's back.
pub unique type Piece { chunk: Chunk, start: Size, end: Size } where start < end <= chunk.size()

pub fn Piece.whole(chunk: Chunk) -> Piece {
  require chunk.size() > 0

  Piece { chunk, start: 0, end: chunk.size() }
}

pub fn Piece.size(self) -> Size { @end - @start }

pub fn Piece.bytes(self) -> [u8] { @chunk.bytes()[@start..@end] }

pub fn Piece.drop_front(edit self, count: Size) {
  require count < @size()

  @start += count
}

pub fn Piece.drop_back(edit self, count: Size) {
  require count < @size()

  @end -= count
}

// Returns another piece with some of this one's bytes.
pub fn Piece.part(self, start: Size, end: Size) -> Piece {
  require start < end <= @size()

  Piece { chunk: @chunk, start: @start + start, end: @start + end }
}
