// Looks for a needle near the start of some bytes, which is where a delimiter usually is.
//
// The standard search stops at the vector that has a match, and that branch is mispredicted about
// once a line. This compares a whole window, and then picks the first match without a branch.

import masks

pub const window = 128

// Returns the first position in the window that has the needle's first byte, and its last byte in
// the right place. Returns the window's size if there's none.
pub simd fn first_candidate(bytes: [u8], needle: [u8]) -> Size {
  require needle.size > 0, bytes.size >= window + needle.size - 1
  claim result == window or (result < window and is_candidate(bytes, needle, result))
  claim every at in 0..result { not is_candidate(bytes, needle, at) }

  bytes.prefetch(4 * window)  // The next few searches will want these.
  (first, last) = (needle[0], needle[needle.size - 1])
  starts = bytes[..window]
  ends = bytes[needle.size - 1..][..window]
  low = masks.bitmask_x64(k => (starts[k] == first) & (ends[k] == last))
  high = masks.bitmask_x64(k => (starts[64 + k] == first) & (ends[64 + k] == last))
  masks.first_set_bit(low) + Int(low == 0) * masks.first_set_bit(high)
}

pub spec fn is_candidate(bytes: [u8], needle: [u8], at: Int) -> Bool {
  0 <= at
    and 0 < needle.size <= bytes.size - at
    and bytes[at] == needle[0]
    and bytes[at + needle.size - 1] == needle[needle.size - 1]
}
