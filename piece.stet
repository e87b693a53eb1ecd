// A run of bytes that are next to each other in memory.

import ./buffer { Buffer }
import ./chunk { Chunk, ChunkId }
import ./copy_log { CopyLog }
import ./home { Home }

// The bytes are those of a chunk up to some end, or all that's been written to a buffer. A buffer
// belongs to one piece, which may grow into the room on either side of its bytes.
type Storage = chunk(Chunk, Size) | buffer(Buffer)

inline fn Storage.bytes(self) -> [u8] {
  match self {
    :chunk(chunk, end) => chunk.bytes()[..end]
    :buffer(buffer) => buffer.bytes
  }
}

inline fn Storage.end(self) -> Size {
  match self {
    :chunk(_, end) => end
    :buffer(buffer) => buffer.bytes.size
  }
}

fn Storage.is_in_bounds(self) -> Bool { self is not :chunk(chunk, end) or end <= chunk.size() }

// It's unique so that the compiler never copies a buffer behind a chain's back.
// Its bytes are the last `length` of those in its storage.
pub unique type Piece { storage: Storage, length: Size }
  where 0 < length <= storage.end() and storage.is_in_bounds()

pub fn Piece.whole(chunk: Chunk) -> Piece {
  require chunk.size() > 0

  Piece { storage: :chunk(chunk, chunk.size()), length: chunk.size() }
}

pub fn Piece.in_buffer(take bytes: List<u8>) -> Piece {
  require bytes.size > 0

  length = bytes.size
  Piece { storage: :buffer(Buffer.full(bytes)), length }
}

// Copies bytes into a new buffer that they fill.
pub inline fn Piece.copy_of(bytes: [u8], edit log: CopyLog) -> Piece {
  require bytes.size > 0
  claim result.bytes() == bytes

  Piece { storage: :buffer(Buffer.copy_of(bytes, edit log)), length: bytes.size }
}

pub inline fn Piece.size(self) -> Size { @length }

pub inline fn Piece.bytes(self) -> [u8] { @storage.bytes()[@storage.end() - @length..] }

// The size of the chunk or the buffer that this piece keeps alive.
pub inline fn Piece.storage_size(self) -> Size {
  match @storage {
    :chunk(chunk, _) => chunk.size()
    :buffer(buffer) => buffer.capacity
  }
}

pub spec fn Piece.home(self) -> Home {
  match @storage {
    :chunk(chunk, _) => :chunk(chunk.id())
    :buffer(buffer) => :buffer(buffer.capacity)
  }
}

// Returns none for a piece that has its own buffer.
pub inline fn Piece.chunk_id(self) -> ChunkId? {
  :chunk(chunk, _) = @storage else return none
  chunk.id()
}

pub inline fn Piece.drop_front(edit self, count: Size) {
  require count < @size()

  @length -= count
}

pub fn Piece.drop_back(edit self, count: Size) {
  require count < @size()

  @length -= count
  match edit @storage {
    :chunk(_, end) => end -= count
    :buffer(buffer) => buffer.truncate(buffer.bytes.size - count)
  }
}

// Copies bytes into the room before the piece. Returns false if there isn't enough.
pub inline fn Piece.grow_front(edit self, bytes: [u8], edit log: CopyLog) -> Bool {
  claim @bytes() == if result { bytes + old @bytes() } else { old @bytes() }

  length = @length + bytes.size
  if edit @storage is :buffer(buffer) and length <= buffer.bytes.size {
    buffer.overwrite(buffer.bytes.size - length, bytes, edit log)
    @length = length
    return true
  }

  false
}

// Copies bytes into the room after the piece. Returns false if there isn't enough.
pub inline fn Piece.grow_back(edit self, bytes: [u8], edit log: CopyLog) -> Bool {
  claim @bytes() == if result { old @bytes() + bytes } else { old @bytes() }

  length = @length + bytes.size
  if edit @storage is :buffer(buffer) and bytes.size <= buffer.room() {
    buffer.extend(bytes, edit log)
    @length = length
    return true
  }

  false
}

// Copies bytes and then the piece's own to a new buffer, which has spare room on each side.
pub fn Piece.move_and_grow_front(edit self, bytes: [u8], spare: Size, edit log: CopyLog) {
  claim @bytes() == bytes + old @bytes()

  var buffer = Buffer.with_room(spare + bytes.size, @bytes(), spare, edit log)
  buffer.overwrite(spare, bytes, edit log)
  self = Piece { storage: :buffer(buffer), length: bytes.size + @length }
}

// Copies the piece's own bytes and then these to a new buffer, which has spare room on each side.
pub fn Piece.move_and_grow_back(edit self, bytes: [u8], spare: Size, edit log: CopyLog) {
  claim @bytes() == old @bytes() + bytes

  var buffer = Buffer.with_room(spare, @bytes(), bytes.size + spare, edit log)
  buffer.extend(bytes, edit log)
  self = Piece { storage: :buffer(buffer), length: @length + bytes.size }
}

// Copies the piece's bytes to a new buffer that they fill.
pub fn Piece.move_out(edit self, edit log: CopyLog) { self = Piece.copy_of(@bytes(), edit log) }

// Returns another piece that refers to some of these bytes, or none if they're in a buffer.
pub inline fn Piece.shared_part(self, start: Size, end: Size) -> Piece? {
  require start < end <= @size()

  :chunk(chunk, own_end) = @storage else return none
  Piece { storage: :chunk(chunk, own_end - @length + end), length: end - start }
}

// Turns a buffer into a chunk where it is, so that its parts can be shared. In a pool task or an
// isolated task Stet copies it, and that copy isn't counted.
pub fn Piece.frozen(take self) -> Piece {
  Piece { storage, length } = take self
  end = storage.end()
  match take storage {
    :chunk(chunk, _) => Piece { storage: :chunk(chunk, end), length }
    :buffer(buffer) => Piece { storage: :chunk(Chunk(buffer.into_padded()), end), length }
  }
}
