// A run of bytes that are next to each other in memory.

import ./chunk { Chunk, ChunkId }

// A buffer belongs to one piece, which may grow into the room on either side of its bytes.
type Storage = chunk(Chunk) | buffer(List<u8>)

fn Storage.bytes(self) -> [u8] {
  match self {
    :chunk(chunk) => chunk.bytes()
    :buffer(buffer) => buffer
  }
}

// It's unique so that the compiler never copies a buffer behind a chain's back.
pub unique type Piece { storage: Storage, start: Size, end: Size }
  where start < end <= storage.bytes().size

pub fn Piece.whole(chunk: Chunk) -> Piece {
  require chunk.size() > 0

  Piece { storage: :chunk(chunk), start: 0, end: chunk.size() }
}

pub fn Piece.in_buffer(take buffer: List<u8>) -> Piece {
  require buffer.size > 0

  end = buffer.size
  Piece { storage: :buffer(buffer), start: 0, end }
}

// Copies bytes into a new buffer, with some room on each side.
pub fn Piece.copy_of(bytes: [u8], room_before: Size, room_after: Size) -> Piece {
  require bytes.size > 0
  tested claim result.bytes() == bytes

  end = room_before + bytes.size
  var buffer = List<u8>()
  buffer.reserve_exact(end + room_after)
  buffer.grow_by(room_before, 0)
  buffer.extend(bytes)
  buffer.grow_by(room_after, 0)
  Piece { storage: :buffer(buffer), start: room_before, end }
}

pub fn Piece.size(self) -> Size { @end - @start }

pub fn Piece.bytes(self) -> [u8] { @storage.bytes()[@start..@end] }

// The size of the chunk or the buffer that this piece keeps alive.
pub fn Piece.storage_size(self) -> Size { @storage.bytes().size }

// Returns none for a piece that has its own buffer.
pub fn Piece.chunk_id(self) -> ChunkId? {
  :chunk(chunk) = @storage else return none
  chunk.id()
}

pub fn Piece.drop_front(edit self, count: Size) {
  require count < @size()

  @start += count
}

pub fn Piece.drop_back(edit self, count: Size) {
  require count < @size()

  @end -= count
}

// Copies bytes into the room before the piece. Returns false if there isn't enough.
pub fn Piece.grow_front(edit self, bytes: [u8]) -> Bool {
  tested claim @bytes() == if result { bytes + old @bytes() } else { old @bytes() }

  if edit @storage is :buffer(buffer) and bytes.size <= @start {
    buffer[@start - bytes.size..@start].copy_from(bytes)
    @start -= bytes.size
    return true
  }

  false
}

// Copies bytes into the room after the piece. Returns false if there isn't enough.
pub fn Piece.grow_back(edit self, bytes: [u8]) -> Bool {
  tested claim @bytes() == if result { old @bytes() + bytes } else { old @bytes() }

  if edit @storage is :buffer(buffer) and bytes.size <= buffer.size - @end {
    buffer[@end..@end + bytes.size].copy_from(bytes)
    @end += bytes.size
    return true
  }

  false
}

// Returns another piece that refers to some of these bytes, or none if they're in a buffer.
pub fn Piece.shared_part(self, start: Size, end: Size) -> Piece? {
  require start < end <= @size()

  :chunk(chunk) = @storage else return none
  Piece { storage: :chunk(chunk), start: @start + start, end: @start + end }
}

// Turns a buffer into a chunk where it is, so that its parts can be shared.
pub fn Piece.frozen(take self) -> Piece {
  Piece { storage, start, end } = take self
  match take storage {
    :chunk(chunk) => Piece { storage: :chunk(chunk), start, end }
    :buffer(buffer) => Piece { storage: :chunk(Chunk(buffer)), start, end }
  }
}
