// Finds a needle in bytes that come in pieces, in linear time and without joining the pieces.
//
// Inside a piece it uses the standard search. Near a seam it goes a byte at a time, by the method
// of Knuth, Morris and Pratt, which only has to remember how much of the needle it has just seen.

part proofs/matcher

// How far the needle moves on after a mismatch.
type Shift = Size where it > 0

// It borrows nothing, so it can be kept until more bytes arrive. Each call is given the needle.
pub type Matcher {
  pub readonly needle: ProofOnly<List<u8>>,
  // The size of the longest start of the needle that the bytes so far end with.
  matched: Size = 0,
  // It's built at the first seam, so a search that ends in its first piece doesn't allocate.
  shifts: List<Shift> = [],
  // The pieces that have been searched in vain.
  pub readonly seen: ProofOnly<List<u8>> = proof_only([]),
}
  claim @matched < @needle.size
  claim is_longest_overlap(@seen, 0, @seen.size, @needle, @matched)
  claim if @shifts.size == 0 { @matched == 0 } else { are_shifts(@shifts, @needle, @needle.size) }
  claim every at in 0..@seen.size { not appears_at(@seen, @needle, at) }

pub fn Matcher.new(needle: [u8]) -> Matcher {
  require needle.size > 0

  Matcher { needle: proof_only(needle) }
}

// Searches the next piece, and returns the offset in it at which the first match ends. A matcher
// that has found its match isn't to be fed again.
pub fn Matcher.feed(edit self, needle: [u8], bytes: [u8]) -> Size? {
  proved require needle == @needle
  spec text = old @seen + bytes
  claim @needle == old @needle
  claim if result is some(end) {
    end <= bytes.size and is_first_match(text, needle, old @seen.size + end - needle.size)
  } else {
    @seen == text
  }

  // Follow a partial match for as long as it begins in an earlier piece.
  var at = 0, matched = @matched
  while matched > at {
    // No longer partial match has been missed, and nor has a whole one.
    invariant is_longest_overlap(text, 0, @seen.size + at, needle, matched)
    invariant every start in 0..@seen.size + at - needle.size + 1 {
      not appears_at(text, needle, start)
    }

    decreases bytes.size - at

    if at == bytes.size {
      (@matched, @seen) = (matched, proof_only(text))
      return none
    }

    proof step_keeps_longest(text, 0, @seen.size + at, needle, matched)
    matched = extended(needle, @shifts, matched, bytes[at])
    at += 1
    if matched == needle.size { return at }
  }

  prove every start in 0..@seen.size { not appears_at(text, needle, start) } by {
    no_match_before_overlap(text, @seen.size + at, needle, matched, start)
  }

  if bytes.find_bytes(needle) is some(start) { return start + needle.size }

  // A match may still begin in the last few bytes.
  if @shifts.is_empty() { @shifts = shifts_of(needle) }
  tail_start = max(bytes.size - needle.size + 1, 0)
  spec tail = @seen.size + tail_start
  spec followed = matched
  matched = 0
  for index in tail_start..bytes.size {
    proof step_keeps_longest(text, tail, @seen.size + index, needle, matched)
    matched = extended(needle, @shifts, matched, bytes[index])
  }

  proof tail_is_enough(text, @seen.size + at, tail, needle, followed, matched)
  (@matched, @seen) = (matched, proof_only(text))
  none
}

// Item n is the least that the needle can move on and still agree with its own first n + 1 bytes.
fn shifts_of(needle: [u8]) -> List<Shift> {
  require needle.size > 0
  claim result.size == needle.size and are_shifts(result, needle, needle.size)

  var shifts = List.filled(needle.size, Shift(1)), matched = 0
  for at in 1..needle.size {
    invariant are_shifts(shifts, needle, at)
    invariant 0 <= matched < at and is_longest_overlap(needle, 1, at, needle, matched)

    proof step_keeps_longest(needle, 1, at, needle, matched)
    matched = extended(needle, shifts, matched, needle[at])
    shifts[at] = at + 1 - matched
  }

  shifts
}

// Returns how much of the needle is matched after one more byte.
fn extended(needle: [u8], shifts: [Shift], matched: Size, byte: u8) -> Size {
  require matched < needle.size
  proved require are_shifts(shifts, needle, matched)
  claim is_next_overlap(needle, matched, byte, result)

  var kept = matched
  while kept > 0 and needle[kept] != byte {
    // What's kept still matches.
    invariant overlaps(needle, matched, needle, kept)

    // Nothing longer could go on with this byte.
    invariant every size in kept + 1..matched + 1 {
      not (overlaps(needle, matched, needle, size) and needle[size] == byte)
    }

    decreases kept

    kept -= shifts[kept - 1]
  }

  if needle[kept] == byte { kept + 1 } else { 0 }
}

pub spec fn is_first_match(text: [u8], needle: [u8], at: Int) -> Bool {
  appears_at(text, needle, at) and every earlier in 0..at { not appears_at(text, needle, earlier) }
}

// Whether text[..end] ends with the first `size` bytes of the needle.
spec fn overlaps(text: [u8], end: Int, needle: [u8], size: Int) -> Bool {
  0 <= size <= end <= text.size
    and size <= needle.size
    and every k in 0..size { text[end - size + k] == needle[k] }
}

// Whether that's the longest start of the needle that text[start..end] ends with.
spec fn is_longest_overlap(text: [u8], start: Int, end: Int, needle: [u8], size: Int) -> Bool {
  size <= end - start
    and overlaps(text, end, needle, size)
    and every longer in size + 1..end - start + 1 { not overlaps(text, end, needle, longer) }
}

// Whether the first `count` items of the table are right.
spec fn are_shifts(shifts: [Shift], needle: [u8], count: Int) -> Bool {
  count <= needle.size and shifts.size == needle.size and every n in 0..count {
    is_longest_overlap(needle, 1, n + 1, needle, n + 1 - shifts[n])
  }
}

// Whether `next` is the longest start of the needle that needle[..matched] + [byte] ends with.
spec fn is_next_overlap(needle: [u8], matched: Int, byte: u8, next: Int) -> Bool {
  0 <= next <= matched + 1 <= needle.size
    and (next == 0 or (overlaps(needle, matched, needle, next - 1) and needle[next - 1] == byte))
    and every size in next..matched + 1 {
      not (overlaps(needle, matched, needle, size) and needle[size] == byte)
    }
}
