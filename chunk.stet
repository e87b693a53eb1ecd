// Immutable bytes that any number of pieces and chains can refer to.

// A chunk of bytes that never changes. Copying a Chunk only adds a reference to it.
pub type Chunk { contents: Frozen<List<u8>> }

// Takes over a list without copying it. Shrink the list first if it has much spare capacity, since
// a chain can't see that capacity, and so neither counts it nor frees it.
pub fn Chunk.new(take bytes: List<u8>) -> Chunk { Chunk { contents: Frozen.of(bytes) } }

pub fn Chunk.bytes(self) -> [u8] { @contents.value }

pub fn Chunk.size(self) -> Size { @contents.size }
