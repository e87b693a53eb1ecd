// Searches a chain, across its seams.

part of chunkchain

// Returns the first position at or after start that has this byte.
pub fn Chain.find(self, byte: u8, start: Int = 0) -> Int? {
  claim if result is some(at) { start <= at and @contents().get(at) == byte }
  claim every at in max(start, 0)..(result else @size()) { @contents()[at] != byte }

  first = max(start, 0)
  if first >= @size() { return none }

  place = @pieces.locate(first)
  var position = first
  for index in place.index..@pieces.count() {
    invariant position == max(first, @pieces.bytes_before(index).size) and position <= @size()
    invariant index == place.index or first < @pieces.bytes_before(index).size
    invariant every at in first..position { @contents()[at] != byte }

    proof piece_list.piece_is_in_place(@pieces, index)
    bytes = bytes_from(@pieces, place, index)
    prove every at in position..position + bytes.size { @contents()[at] == bytes[at - position] }
    if bytes.find(byte) is some(offset) { return position + offset }
    position += bytes.size
  }

  none
}

// Returns the first position at or after start where the needle begins. To carry on once more bytes
// have arrived, start at the earlier size minus the needle's, even if that's negative.
pub inline fn Chain.find_bytes(self, needle: [u8], start: Int = 0) -> Int? {
  claim if result is some(at) { start <= at and appears_at(@contents(), needle, at) }
  claim every at in max(start, 0)..(result else @size() + 1) {
    not appears_at(@contents(), needle, at)
  }

  first = max(start, 0)
  front = @pieces.front()
  if needle.size > 0 and first <= front.size - needle.size - scan.window {
    offset = scan.first_candidate(front[first..], needle)
    if offset < scan.window and (needle.size <= 2 or front[first + offset..].starts_with(needle)) {
      return first + offset
    }
  }

  @find_across_seams(needle, first)
}

fn Chain.find_across_seams(self, needle: [u8], first: Int) -> Int? {
  require first >= 0
  claim if result is some(at) { first <= at and appears_at(@contents(), needle, at) }
  claim every at in first..(result else @size() + 1) { not appears_at(@contents(), needle, at) }

  if first > @size() - needle.size { return none }
  if needle.is_empty() { return first }

  var matcher = Matcher(needle)
  found = @feed(edit matcher, needle, first, @size())
  proof appears_in_part(@contents(), first, @contents()[first..], needle)
  (try found) - needle.size
}

// Gives a matcher the bytes in start..end, and returns the position at which its first match ends.
internal fn Chain.feed(self, edit matcher: Matcher, needle: [u8], start: Size, end: Size) -> Size? {
  require start <= end <= @size()
  proved require needle == matcher.needle
  spec text = old matcher.seen + @contents()[start..end]
  claim matcher.needle == needle
  claim if result is some(stop) {
    start < stop <= end
      and is_first_match(text, needle, old matcher.seen.size + stop - start - needle.size)
  } else {
    matcher.seen == text
  }

  if start == end { return none }

  place = @pieces.locate(start)
  var position = start
  for index in place.index..@pieces.count() {
    invariant position == min(end, max(start, @pieces.bytes_before(index).size))
    invariant index == place.index or start < @pieces.bytes_before(index).size
    invariant matcher.seen == old matcher.seen + @contents()[start..position]

    proof piece_list.piece_is_in_place(@pieces, index)
    if position == end { break }
    bytes = bytes_from(@pieces, place, index).first_items(end - position)
    proof appears_in_part(text, 0, matcher.seen + bytes, needle)
    if matcher.feed(needle, bytes) is some(offset) { return position + offset }
    position += bytes.size
  }

  none
}

pub fn Chain.starts_with(self, prefix: [u8]) -> Bool {
  claim result == prefix.is_prefix_of(@contents())

  var rest = prefix
  for index in 0..@pieces.count() {
    invariant @pieces.bytes_before(index) + rest == prefix

    proof piece_list.piece_is_in_place(@pieces, index)
    bytes = @pieces.piece(index).bytes()
    if rest.size <= bytes.size { return bytes.starts_with(rest) }
    rest = rest.strip_prefix(bytes) else return false
  }

  rest.is_empty()
}

// Whether the bytes from start on are the expected ones, as far as they've arrived.
internal fn Chain.agrees_with(self, expected: [u8], start: Size) -> Bool {
  claim result
    == every k in 0..min(expected.size, @size() - start) { @contents()[start + k] == expected[k] }

  for index, byte in expected {
    arrived = @get(start + index) else break
    if arrived != byte { return false }
  }

  true
}

// The part of a piece that a search from `start` covers.
inline fn bytes_from(pieces: PieceList, start: Place, index: Int) -> [u8] {
  offset = if index == start.index { start.offset } else { 0 }
  pieces.piece(index).bytes()[offset..]
}

internal proof fn appears_in_part(text: [u8], start: Int, part: [u8], needle: [u8]) {
  require 0 <= start <= text.size - part.size, part == text[start..start + part.size]
  claim every at in start..start + part.size - needle.size + 1 {
    appears_at(text, needle, at) == appears_at(part, needle, at - start)
  }
}
