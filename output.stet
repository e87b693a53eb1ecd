// Lends a chain's first bytes to a write, without copying them.

part of chunkchain

// The bytes up to the first seam. It's empty only if the chain is.
pub fn Chain.front(self) -> [u8] {
  claim result.is_prefix_of(@contents()) and result.is_empty() == @is_empty()

  @pieces.front()
}

// Lists the front of the chain for a gathering write, as at most max_count slices that hold at most
// max_bytes between them. None of the slices is empty. A limit may be any integer, such as a peer's
// send window, and a negative one acts as 0.
pub fn Chain.slices(self, max_count: i128, max_bytes: i128? = none) -> List<[u8]> {
  claim result.size <= max(max_count, 0) and every bytes in result { bytes.size > 0 }
  claim result.flat_map(bytes => bytes).is_prefix_of(@contents())
  spec limit = min(max(max_bytes else @size(), 0), @size())
  claim result.flat_map(bytes => bytes).size <= limit
  claim result.size == max(max_count, 0) or result.flat_map(bytes => bytes).size == limit
  claim if max_count >= @piece_count() { result.flat_map(bytes => bytes).size == limit }

  count = Size(max_count.clamp(0, @pieces.count()))
  var listed = List<[u8]>(), room = Size((max_bytes else @size()).clamp(0, @size()))
  listed.reserve(min(count, room))
  for index in 0..count {
    invariant listed.flat_map(bytes => bytes)
      == @contents()[..min(limit, @pieces.bytes_before(index).size)]
    invariant listed.flat_map(bytes => bytes).size + room == limit

    proof piece_list.piece_is_in_place(@pieces, index)
    if room == 0 { break }
    bytes = @pieces.piece(index).bytes().first_items(room)
    listed.push(bytes)
    room -= bytes.size
  }

  listed
}
