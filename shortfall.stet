// What an incomplete field is waiting for. It tells whether reading that field again could give
// another answer, and looks at each byte that arrives just once to do so.

import ./chunkchain { Chain }
import ./matcher { Matcher }

// What can settle a field before it has all the bytes that it may need.
pub type Watch =
  | nothing
  // A byte that differs from these, which have to come at this position.
  | mismatch(List<u8>, Size)
  // A match of this delimiter, and the search so far.
  | delimiter(List<u8>, Matcher)

pub type Shortfall {
  // The number of the chain's bytes that have been looked at.
  checked: Size,
  // The field is worth another read once the chain has this size. With a peer's count or a user's
  // limit in it, that may not fit in an Int.
  enough: i128,
  watch: Watch,
}
  claim @watch.fits(@checked, @enough)

pub spec fn Watch.fits(self, checked: Int, enough: Int) -> Bool {
  match self {
    :nothing => true
    :mismatch(expected, at) => at <= checked and enough == at + expected.size
    :delimiter(needle, search) => needle == search.needle
  }
}

pub fn Shortfall.new(checked: Size, enough: i128, take watch: Watch) -> Shortfall {
  proved require watch.fits(checked, enough)

  Shortfall { checked, enough, watch }
}

// Looks at the bytes that have been appended since the last call. Once it has returned false, it
// isn't to be called again.
pub fn Shortfall.remains(edit self, chain: Chain) -> Bool {
  if not @checked <= chain.size() < @enough { return false }

  start = replace(edit @checked, chain.size())
  match edit @watch {
    :nothing => true
    :mismatch(expected, at) => chain.agrees_with(expected[start - at..], start)
    :delimiter(needle, search) => chain.feed(edit search, needle, start, chain.size()) is none
  }
}

pub inline fn all_remain(edit shortfalls: List<Shortfall>, chain: Chain) -> Bool {
  for edit awaited in shortfalls {
    if not awaited.remains(chain) { return false }
  }

  true
}
