// Finds a needle in bytes that come in pieces, in linear time and without joining the pieces.
//
// Inside a piece it uses the standard search. Near a seam it goes a byte at a time, by the method
// of Knuth, Morris and Pratt, which only has to remember how much of the needle it has just seen.

pub type Matcher {
  needle: [u8],
  // The size of the longest start of the needle that the bytes so far end with.
  matched: Size = 0,
  // It's built at the first seam, so a search that ends in its first piece doesn't allocate.
  fallbacks: List<Size> = [],
}

pub fn Matcher.new(needle: [u8]) -> Matcher {
  require needle.size > 0

  Matcher { needle }
}

// Searches the next piece, and returns the offset in it at which the first match ends. A matcher
// that has found its match isn't to be fed again.
pub fn Matcher.feed(edit self, bytes: [u8]) -> Size? {
  // Follow a partial match for as long as it begins in an earlier piece.
  var at = 0
  while @matched > at {
    decreases bytes.size - at

    @step(try bytes.get(at))
    at += 1
    if @matched == @needle.size { return at }
  }

  if bytes.find_bytes(@needle) is some(start) { return start + @needle.size }

  // A match may still begin in the last few bytes.
  if @fallbacks.is_empty() { @fallbacks = fallbacks_of(@needle) }
  @matched = 0
  for byte in bytes.last_items(@needle.size - 1) { @step(byte) }
  none
}

fn Matcher.step(edit self, byte: u8) { @matched = extended(@needle, @fallbacks, @matched, byte) }

// Item n is the size of the longest shorter start of the needle that its first n + 1 bytes end
// with.
fn fallbacks_of(needle: [u8]) -> List<Size> {
  var fallbacks = List.filled(needle.size, Size(0))
  for at in 1..needle.size {
    fallbacks[at] = extended(needle, fallbacks, fallbacks[at - 1], needle[at])
  }

  fallbacks
}

// Returns how much of the needle is matched after one more byte.
fn extended(needle: [u8], fallbacks: [Size], matched: Size, byte: u8) -> Size {
  var kept = matched
  while kept > 0 and needle[kept] != byte { kept = fallbacks[kept - 1] }
  if needle[kept] == byte { kept + 1 } else { 0 }
}
