// Steps that show the prover why the matcher finds the first match. The claims are in matcher.stet.

part of matcher

proof fn overlap_grows(text: [u8], end: Int, needle: [u8], size: Int) {
  require 0 <= end < text.size, 0 <= size
  claim overlaps(text, end + 1, needle, size + 1)
    == (overlaps(text, end, needle, size) and size < needle.size and needle[size] == text[end])
}

proof fn step_keeps_longest(text: [u8], start: Int, end: Int, needle: [u8], matched: Int) {
  require is_longest_overlap(text, start, end, needle, matched), end < text.size
  claim every next in 0..needle.size + 1 {
    if is_next_overlap(needle, matched, text[end], next) {
      is_longest_overlap(text, start, end + 1, needle, next)
    }
  } by {
    next_is_longest(text, start, end, needle, matched, next)
  }
}

proof fn next_is_longest(text: [u8], start: Int, end: Int, needle: [u8], matched: Int, next: Int) {
  require is_longest_overlap(text, start, end, needle, matched), end < text.size
  require is_next_overlap(needle, matched, text[end], next)
  claim is_longest_overlap(text, start, end + 1, needle, next)

  prove every longer in next + 1..end - start + 2 {
    not overlaps(text, end + 1, needle, longer)
  } by {
    overlap_grows(text, end, needle, longer - 1)
  }
}

// A match that's under way at `end` begins inside the longest overlap there.
proof fn no_match_before_overlap(text: [u8], end: Int, needle: [u8], matched: Int, start: Int) {
  require is_longest_overlap(text, 0, end, needle, matched)
  claim if end - needle.size <= start < end - matched { not appears_at(text, needle, start) }

  if end - needle.size <= start < end - matched and appears_at(text, needle, start) {
    prove overlaps(text, end, needle, end - start)
  }
}

// An overlap that began before the tail would be a whole match, or longer than the one at `end`.
proof fn tail_is_enough(text: [u8], end: Int, tail: Int, needle: [u8], earlier: Int, matched: Int) {
  require is_longest_overlap(text, 0, end, needle, earlier), 0 <= tail, needle.size > 0
  require is_longest_overlap(text, tail, text.size, needle, matched)
  require tail <= end - earlier or tail <= text.size - needle.size + 1
  require not appears_at(text, needle, text.size - needle.size)
  claim is_longest_overlap(text, 0, text.size, needle, matched)

  prove every size in text.size - tail + 1..text.size + 1 {
    not overlaps(text, text.size, needle, size)
  } by {
    if size < needle.size and overlaps(text, text.size, needle, size) {
      prove overlaps(text, end, needle, size - (text.size - end))
    }
  }
}
