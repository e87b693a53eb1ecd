// When a chain copies bytes without being asked to.

// The lower limit keeps a chain's own buffers from counting as huge.
pub type HugeRatio = Int where it >= 3

pub data Policy {
  // A piece of up to this many bytes may be copied. With 0, nothing is copied unless you ask.
  copy_threshold: Size = 256,
  // A chunk is huge if it's at least this many times the threshold.
  huge_ratio: HugeRatio = 64,
}

internal fn Policy.is_small(self, size: Size) -> Bool { size <= @copy_threshold }

// Two neighbors are merged if the result is still small, so that it can be copied in its turn.
internal fn Policy.should_merge(self, first: Size, second: Size) -> Bool {
  first + second <= @copy_threshold
}

// A sliver is a small piece of a huge chunk. The product may not fit in an Int.
internal fn Policy.is_sliver(self, size: Size, storage_size: Size) -> Bool {
  @is_small(size)
    and @huge_ratio.checked_mul(@copy_threshold) is some(huge)
    and storage_size >= huge
}

// The room to leave on each side of a merged piece. It grows with the piece, so that a run of tiny
// additions moves the piece only a few times. A buffer is at most twice the threshold.
internal fn Policy.spare_room(self, first: Size, second: Size) -> Size {
  min(first + second + 16, @copy_threshold / 2)
}
