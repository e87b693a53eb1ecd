// Pieces in order. This module keeps track of where each one is, and never copies their bytes.

import ./chunk { ChunkId }
import ./piece { Piece }

// A position counts from a fixed origin and not from the front, so it stays right as pieces come
// and go at either end. It's negative for a piece that was added before the origin.
type Entry { position: Int, piece: Piece }

pub type PieceList {
  entries: Deque<Entry> = Deque(),
  front_position: Int = 0,
  pub readonly size: Size = 0,
}

// Where a byte is: the index of its piece, and its offset in that piece.
pub data Place { index: Size, offset: Size }

pub fn PieceList.new() -> PieceList { PieceList {} }

pub fn PieceList.count(self) -> Size { @entries.size }

pub fn PieceList.piece(self, index: Int) -> read Piece {
  require 0 <= index < @count()

  @entries[index].piece
}

// The total size of the storage that the pieces keep alive, with each chunk counted once.
pub fn PieceList.storage_size(self) -> Size {
  var total = 0, seen = Set<ChunkId>()
  for entry in @entries {
    if entry.piece.chunk_id() is some(id) and not seen.add(id) { continue }
    total += entry.piece.storage_size()
  }

  total
}

// Finds the byte that's `at` bytes from the front, in at most logarithmic time.
pub fn PieceList.locate(self, at: Int) -> Place {
  require 0 <= at < @size

  // Parsers mostly read near the front.
  if at < @piece(0).size() { return Place { index: 0, offset: at } }

  position = @front_position + at

  // Pieces tend to be of like sizes, so start where the byte would be if they were all equal, and
  // widen the range until it has the byte. On a long list that saves most of the cache misses.
  var low = at / @size.ceil_div(@count()), high = low + 1, stride = 1
  while @entries[low].position > position {
    (low, high) = (max(low - stride, 0), low)
    stride *= 2
  }

  while high < @count() and @entries[high].position <= position {
    (low, high) = (high, min(high + stride, @count()))
    stride *= 2
  }

  while high - low > 1 {
    middle = (low + high) / 2
    if @entries[middle].position <= position { low = middle } else { high = middle }
  }

  Place { index: low, offset: position - @entries[low].position }
}

pub fn PieceList.push_back(edit self, take piece: Piece) {
  position = @front_position + @size
  @size += piece.size()
  @entries.push_back(Entry { position, piece })
}

pub fn PieceList.push_front(edit self, take piece: Piece) {
  @front_position -= piece.size()
  @size += piece.size()
  @entries.push_front(Entry { position: @front_position, piece })
}

pub fn PieceList.pop_back(edit self) -> Piece {
  require @size > 0

  Entry { piece, .. } = @entries.pop_back() else panic("a list with bytes has a piece")
  @size -= piece.size()
  piece
}

pub fn PieceList.pop_front(edit self) -> Piece {
  require @size > 0

  Entry { piece, .. } = @entries.pop_front() else panic("a list with bytes has a piece")
  @front_position += piece.size()
  @size -= piece.size()
  piece
}
