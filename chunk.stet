// Immutable bytes that any number of pieces and chains can refer to.

pub module

// Tells chunks apart, even if their bytes are equal. Stet has neither addresses nor a global
// counter, so it's random. Only the count of retained bytes depends on it, and never the bytes
// themselves. It includes the size, so the count is the same whichever piece a chunk is met by.
internal data ChunkId { tag: (Int, Int), size: Size }

type Contents { tag: (Int, Int), bytes: List<u8> }

// A chunk of bytes that never changes. Copying a Chunk only adds a reference to it.
pub type Chunk { contents: Frozen<Contents> }

// Takes over a list without copying it, except in a pool task or an isolated task, where Stet
// does. Shrink the list first if it has much spare capacity, since a chain can't see that capacity,
// and so neither counts it nor frees it.
pub fn Chunk.new(take bytes: List<u8>) -> Chunk uses Random {
  tag = (Random.below(Int.max_value()), Random.below(Int.max_value()))
  Chunk { contents: Frozen.of(Contents { tag, bytes }) }
}

pub fn Chunk.bytes(self) -> [u8] { @contents.bytes }

pub fn Chunk.size(self) -> Size { @contents.bytes.size }

internal fn Chunk.id(self) -> ChunkId { ChunkId { tag: @contents.tag, size: @size() } }
