// Searches a chain, across its seams.

part of chunkchain

// Returns the first position at or after start that has this byte.
pub fn Chain.find(self, byte: u8, start: Int = 0) -> Int? {
  claim if result is some(at) { start <= at and @contents().get(at) == byte }
  claim every at in max(start, 0)..(result else @size()) { @contents()[at] != byte }

  @find_in_pieces(max(start, 0), bytes => bytes.find(byte))
}

// Returns the first position at or after start where the needle begins. To carry on once more bytes
// have arrived, start at the earlier size minus the needle's, even if that's negative.
pub inline fn Chain.find_bytes(self, needle: [u8], start: Int = 0) -> Int? {
  tested claim if result is some(at) { start <= at and appears_at(@contents(), needle, at) }
  tested claim every at in max(start, 0)..(result else @size() + 1) {
    not appears_at(@contents(), needle, at)
  }

  first = max(start, 0)
  front = @pieces.front()
  if needle.size > 0 and first <= front.size - needle.size - scan.window {
    offset = scan.first_candidate(front[first..], needle)
    if offset < scan.window and (needle.size <= 2 or front[first + offset..].starts_with(needle)) {
      return first + offset
    }
  }

  @find_across_seams(needle, first)
}

fn Chain.find_across_seams(self, needle: [u8], first: Int) -> Int? {
  require first >= 0

  if first > @size() - needle.size { return none }
  if needle.is_empty() { return first }

  var matcher = Matcher(needle)
  end = try @find_in_pieces(first, bytes => try matcher.feed(bytes))
  end - needle.size
}

pub fn Chain.starts_with(self, prefix: [u8]) -> Bool {
  claim result == prefix.is_prefix_of(@contents())

  var rest = prefix
  for index in 0..@pieces.count() {
    invariant @pieces.bytes_before(index) + rest == prefix

    proof piece_list.piece_is_in_place(@pieces, index)
    bytes = @pieces.piece(index).bytes()
    if rest.size <= bytes.size { return bytes.starts_with(rest) }
    rest = rest.strip_prefix(bytes) else return false
  }

  rest.is_empty()
}

// Passes the bytes from start on to `search`, a piece at a time, until it returns an offset in one.
// Returns that as a position in the chain.
fn Chain.find_in_pieces(self, start: Int, search: fn([u8]) -> Int?) -> Int? {
  require start >= 0

  if start >= @size() { return none }

  first = @pieces.locate(start)
  var position = start
  for index in first.index..@pieces.count() {
    invariant position == max(start, @pieces.bytes_before(index).size)
    invariant index == first.index or start < @pieces.bytes_before(index).size

    proof piece_list.piece_is_in_place(@pieces, index)
    offset = if index == first.index { first.offset } else { 0 }
    bytes = @pieces.piece(index).bytes()[offset..]
    if search(bytes) is some(found) { return position + found }
    position += bytes.size
  }

  none
}
