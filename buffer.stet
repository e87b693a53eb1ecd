// The memory that a chain copies small pieces to.
//
// A general copy or fill branches on its size, and the sizes of messages are too mixed for that to
// be predicted. So the common sizes are done as a fixed number of blocks, which overlap as needed.

import ./copy_log { CopyLog }
import ./overflow { checked_size }

// The room after the bytes is the list's spare capacity, so it's never touched until it's used.
pub unique type Buffer { pub readonly bytes: List<u8>, pub readonly capacity: Size }
  where bytes.size <= capacity

pub fn Buffer.full(take bytes: List<u8>) -> Buffer {
  capacity = bytes.size
  Buffer { bytes, capacity }
}

pub inline fn Buffer.copy_of(source: [u8], edit log: CopyLog) -> Buffer {
  var bytes = List<u8>()
  bytes.reserve_exact(source.size)
  bytes.extend(source)
  log.add(source)
  Buffer { bytes, capacity: source.size }
}

// Three blocks cover the most room that the default policy leaves, and a header of 16 bytes.
const block_size = 48

// The room on each side is at most the sum of two Sizes.
const max_room = 2 << 56

// Makes a buffer that has `before` zeros, then a copy of source, and then room for `after` more.
pub inline fn Buffer.with_room(before: Int, source: [u8], after: Int, edit log: CopyLog) -> Buffer {
  require 0 <= before <= max_room, 0 <= after <= max_room

  capacity = checked_size(before + source.size + after)
  var bytes = List<u8>()
  bytes.reserve_exact(capacity)
  if capacity >= block_size and before <= 3 * block_size {
    bytes.grow_by(block_size, 0)
    for block in 1..3 {
      bytes.truncate(min(block * block_size, capacity - block_size))
      bytes.grow_by(block_size, 0)
    }

    bytes.truncate(before)
  } else {
    bytes.grow_by(before, 0)
  }

  bytes.extend(source)
  log.add(source)
  Buffer { bytes, capacity }
}

pub inline fn Buffer.room(self) -> Size { @capacity - @bytes.size }

pub inline fn Buffer.extend(edit self, source: [u8], edit log: CopyLog) {
  require source.size <= @room()

  @bytes.extend(source)
  log.add(source)
}

pub inline fn Buffer.overwrite(edit self, at: Size, source: [u8], edit log: CopyLog) {
  require at + source.size <= @bytes.size

  log.add(source)
  edit target = @bytes[at..at + source.size]
  if not 4 <= source.size <= 16 { return target.copy_from(source) }
  for word in 0..4 {
    offset = min(4 * word, source.size - 4)
    target.store_le32(offset, source.load_le32(offset))
  }
}

pub fn Buffer.truncate(edit self, size: Size) { @bytes.truncate(size) }

// Returns the bytes and then the room, as zeros, without moving them.
pub fn Buffer.into_padded(take self) -> List<u8> {
  Buffer { bytes, capacity } = take self
  var padded = bytes
  padded.grow_to(capacity, 0)
  padded
}
