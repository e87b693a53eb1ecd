// Says what reading each kind of field comes to, on a flat array of the bytes that have arrived.
// Only claims use this module.

import leb128
import ./chunkchain { CountKind, number_in }
import ./reader { ReadErrorKind }

// A whole field takes this many bytes, with its count or its delimiter.
pub spec type Verdict = whole(Int) | failed(ReadErrorKind)

pub spec fn for_bytes(rest: [u8], count: Int) -> Verdict {
  if count < 0 { return :failed(:malformed) }
  if count <= rest.size { :whole(count) } else { :failed(:incomplete) }
}

pub spec fn for_integer(rest: [u8], width: Int) -> Verdict {
  if 1 <= width <= 8 { for_bytes(rest, width) } else { :failed(:malformed) }
}

pub spec fn for_literal(rest: [u8], expected: [u8]) -> Verdict {
  agrees = every k in 0..min(rest.size, expected.size) { rest[k] == expected[k] }
  if agrees { for_bytes(rest, expected.size) } else { :failed(:malformed) }
}

pub spec fn for_varint(rest: [u8]) -> Verdict {
  size = leb128.end(rest, 0)
  if size > 0 { return :whole(size) }
  :failed(if rest.size < 10 { :incomplete } else { :malformed })
}

pub spec fn for_count(rest: [u8], kind: CountKind) -> Verdict {
  match kind {
    :fixed(width, _) => for_bytes(rest, width)
    :varint => for_varint(rest)
  }
}

// The number in a count that has these bytes.
pub spec fn count_in(bytes: [u8], kind: CountKind) -> Int {
  match kind {
    :fixed(_, order) => number_in(bytes, order)
    :varint => leb128.value(bytes, bytes.size)
  }
}

pub spec fn for_counted(rest: [u8], kind: CountKind, limit: Int) -> Verdict {
  if limit < 0 { return :failed(:malformed) }
  :whole(size) = for_count(rest, kind) else return for_count(rest, kind)
  count = count_in(rest[..size], kind)
  if count > limit { :failed(:too_long) } else { for_bytes(rest, size + count) }
}

pub spec fn for_delimited(rest: [u8], delimiter: [u8], limit: Int) -> Verdict {
  if limit < 0 { return :failed(:malformed) }
  at = first_match(rest, delimiter, 0)
  if at <= min(limit, rest.size) { return :whole(at + delimiter.size) }
  :failed(if rest.size >= limit + delimiter.size { :too_long } else { :incomplete })
}

// The first position from start on at which the needle appears, or one past the end if it doesn't.
pub spec fn first_match(text: [u8], needle: [u8], start: Int) -> Int {
  claim result == text.size + 1 or (start <= result and appears_at(text, needle, result))
  claim every at in start..result { not appears_at(text, needle, at) }
  decreases text.size + 1 - start

  if start > text.size { return text.size + 1 }
  if appears_at(text, needle, start) { start } else { first_match(text, needle, start + 1) }
}

// A varint ends at its first byte that's below 128.
pub proof fn varint_ends_at(bytes: [u8], start: Int, last: Int) {
  require 0 <= start <= last <= min(10, bytes.size), every k in start..last { bytes[k] >= 128 }
  require last == min(10, bytes.size) or bytes[last] < 128
  claim leb128.end(bytes, start)
    == if last == min(10, bytes.size) or (last == 9 and bytes[9] > 1) { 0 } else { last + 1 }
  decreases last - start

  if start < last { varint_ends_at(bytes, start + 1, last) }
}

// A varint's value depends on its own bytes alone.
pub proof fn varints_agree(first: [u8], second: [u8], size: Int) {
  require 0 <= size <= min(first.size, second.size), every k in 0..size { first[k] == second[k] }
  claim leb128.value(first, size) == leb128.value(second, size)
  decreases size

  if size > 0 { varints_agree(first, second, size - 1) }
}
