// Drops bytes from either end of a chain.

part of chunkchain

// Drops the first count bytes, such as those that a write has accepted.
pub fn Chain.advance(edit self, count: Int) fails OutOfRange {
  claim succeeds == (0 <= count <= old @size())
  claim if succeeds { @contents() == (old @contents())[count..] } else { identical(self, old self) }
  claim 0 <= @copied() - old @copied() <= @max_copy_for(@front().size)

  if not 0 <= count <= @size() { fail OutOfRange { count, size: @size() } }
  @drop_front(count)
}

fn Chain.drop_front(edit self, count: Size) {
  require count <= @size()
  claim @contents() == (old @contents())[count..]
  claim 0 <= @copied() - old @copied() <= @max_copy_for(@pieces.first_size())

  var left = count
  while left > 0 {
    invariant 0 <= left <= count and @contents() == (old @contents())[count - left..]
    decreases left

    size = @pieces.first_size()
    if left < size { return @trim_first(left) }
    _ = @pieces.pop_front()
    left -= size
  }
}

// Drops some of the first piece. If what's left is small, it may have to be merged or copied out.
inline fn Chain.trim_first(edit self, count: Size) {
  require count < @pieces.first_size()
  claim @contents() == (old @contents())[count..]
  claim 0 <= @copied() - old @copied() <= @max_copy_for(@pieces.first_size())

  if @copier.policy.is_small(@pieces.first_size() - count) { return @trim_first_to_small(count) }
  @pieces.edit_first((edit first) => first.drop_front(count))
}

fn Chain.trim_first_to_small(edit self, count: Size) {
  require count < @pieces.first_size()
  claim @contents() == (old @contents())[count..]
  claim 0 <= @copied() - old @copied() <= @max_copy_for(@pieces.first_size())

  var piece = @pieces.pop_front()
  piece.drop_front(count)
  @add_front(piece)
}

// Drops the last count bytes.
pub fn Chain.drop_back(edit self, count: Int) fails OutOfRange {
  claim succeeds == (0 <= count <= old @size())
  claim 0 <= @copied() - old @copied() <= @max_copy_for(@pieces.last_size())
  claim if succeeds {
    @contents() == (old @contents())[..old @size() - count]
  } else {
    identical(self, old self)
  }

  if not 0 <= count <= @size() { fail OutOfRange { count, size: @size() } }

  var left = count
  while left > 0 {
    invariant 0 <= left <= count and @contents() == (old @contents())[..old @size() - count + left]
    decreases left

    if left < @pieces.last_size() { return @trim_last(left) }
    left -= @pieces.pop_back().size()
  }
}

fn Chain.trim_last(edit self, count: Size) {
  require count < @pieces.last_size()
  claim @contents() == (old @contents())[..old @size() - count]
  claim 0 <= @copied() - old @copied() <= @max_copy_for(@pieces.last_size())

  var piece = @pieces.pop_back()
  prove copier.is_admissible(@copier.policy, piece)
    and not copier.pins_huge_storage(@copier.policy, piece)
  piece.drop_back(count)
  @add_back(piece)
}
