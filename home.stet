// Says what it means to retain bytes. Only claims use this module.

import ./chunk { ChunkId }

// Where a piece's bytes are: in a chunk that others may share, or in its own buffer of some size.
pub type Home = chunk(ChunkId) | buffer(Size)

// The size of every buffer, and of each different chunk.
pub spec fn total_size(homes: [Home]) -> Int {
  claim result >= 0

  last = homes.last() else return 0
  others = homes[..homes.size - 1]
  total_size(others) + size_beyond(others, last)
}

// What a home keeps alive that some others don't.
pub spec fn size_beyond(others: [Home], home: Home) -> Int {
  match home {
    :chunk(id) => if others.count_of(home) > 0 { 0 } else { id.size }
    :buffer(capacity) => capacity
  }
}

// It makes no difference which end a home is added at.
pub proof fn total_with_first(first: Home, others: [Home]) {
  claim total_size([first] + others) == total_size(others) + size_beyond(others, first)

  if others.last() is some(last) {
    middle = others[..others.size - 1]
    total_with_first(first, middle)
  }
}

// No piece's storage is left out.
pub proof fn total_covers(homes: [Home], index: Int) {
  require 0 <= index < homes.size
  claim total_size(homes) >= size_beyond([], homes[index])
  decreases homes.size

  others = homes[..homes.size - 1]
  if others.find_where(other => other == homes[index]) is some(earlier) {
    total_covers(others, earlier)
  }
}
