// Makes a new chain from some of a chain's bytes, which a split removes and a slice shares.

part of chunkchain

// Removes the first count bytes and returns them, or returns none if there aren't that many.
pub inline fn Chain.split_front(edit self, count: Int) -> Chain? {
  claim (result is not none) == (0 <= count <= old @size())
  claim 0 <= @copied() - old @copied() <= @max_copy_for(@front().size)
  claim if result is some(front) { front.is_cut_from(self, shared_pieces: 1) }
  claim if result is some(front) {
    front.copied() <= 2 * @max_copy_for(front.pieces.last_size())
  }

  claim if result is some(front) {
    front.size() == count and front.contents() + @contents() == old @contents()
  } else {
    identical(self, old self)
  }

  if 0 < count < @pieces.first_size() { return @split_first_piece(count) }
  if not 0 <= count <= @size() { return none }
  @split_off_pieces(count)
}

// A shortcut for the commonest split, which takes a message from inside the packet at the front. It
// gives what `split_off_pieces` would, but needs no loop and has nothing to merge with. Without it,
// bench/relay.stet takes 11% more instructions.
inline fn Chain.split_first_piece(edit self, count: Size) -> Chain {
  require 0 < count < @pieces.first_size()

  var front = Chain(@copier.policy)
  front.pieces.push_back(front.copier.unpinned_part(@pieces.piece(0), 0, count))
  @trim_first(count)
  front
}

fn Chain.split_off_pieces(edit self, count: Size) -> Chain {
  require count <= @size()
  claim result.size() == count and result.contents() + @contents() == old @contents()
  claim 0 <= @copied() - old @copied() <= @max_copy_for(@pieces.first_size())
  claim result.is_cut_from(self, shared_pieces: 1)
  claim result.copied() <= 2 * @max_copy_for(result.pieces.last_size())

  var front = Chain(@copier.policy)
  while front.size() < count {
    invariant front.size() <= count and front.contents() + @contents() == old @contents()
    invariant identical(@copier, old @copier) and front.is_cut_from(self, shared_pieces: 0)

    // Pieces that were neighbors are too large to merge.
    invariant @size() == 0 or not front.merges_at_back(@pieces.first_size())
    decreases @size()

    wanted = count - front.size()
    if @pieces.first_size() <= wanted {
      front.add_back(@pieces.pop_front())
    } else {
      front.add_part(@pieces.piece(0), 0, wanted)
      @trim_first(wanted)
      break
    }
  }

  front
}

// Removes the last count bytes and returns them, or returns none if there aren't that many.
pub fn Chain.split_back(edit self, count: Int) -> Chain? {
  claim (result is not none) == (0 <= count <= old @size())
  claim 0 <= @copied() - old @copied() <= @max_copy_for(@pieces.last_size())
  claim if result is some(back) { back.is_cut_from(self, shared_pieces: 1) }
  claim if result is some(back) { back.copied() <= 2 * @max_copy_for(back.pieces.first_size()) }
  claim if result is some(back) {
    back.size() == count and @contents() + back.contents() == old @contents()
  } else {
    identical(self, old self)
  }

  if not 0 <= count <= @size() { return none }

  var back = Chain(@copier.policy)
  while back.size() < count {
    // Bytes only move from one chain to the other.
    invariant back.size() <= count and @contents() + back.contents() == old @contents()
    invariant identical(@copier, old @copier) and back.is_cut_from(self, shared_pieces: 0)
    invariant @size() == 0 or not back.merges_at_front(@pieces.last_size())
    decreases @size()

    wanted = count - back.size()
    if @pieces.last_size() <= wanted {
      back.add_front(@pieces.pop_back())
    } else {
      last = @pieces.piece(@pieces.count() - 1)
      back.add_front(back.copier.part(last, last.size() - wanted, last.size()))
      @trim_last(wanted)
      break
    }
  }

  back
}

// Returns a chain that shares the bytes in start..end, or none if they aren't all there.
pub fn Chain.slice(self, start: Int, end: Int) -> Chain? {
  claim (result is not none) == (0 <= start <= end <= @size())
  claim if result is some(part) { part.contents() == @contents()[start..end] }
  claim if result is some(part) { part.is_cut_from(self, shared_pieces: @piece_count()) }

  if not 0 <= start <= end <= @size() { return none }

  var part = Chain(@copier.policy)
  if start == end { return part }

  first = @pieces.locate(start)
  for index in first.index..@pieces.count() {
    invariant part.contents()
      == @contents()[start..min(end, max(start, @pieces.bytes_before(index).size))]
    invariant index == first.index or start < @pieces.bytes_before(index).size
    invariant part.is_cut_from(self, shared_pieces: index - first.index)

    proof piece_list.piece_is_in_place(@pieces, index)
    wanted = end - start - part.size()
    if wanted == 0 { break }
    piece = @pieces.piece(index)
    offset = if index == first.index { first.offset } else { 0 }
    part.add_part(piece, offset, min(offset + wanted, piece.size()))
  }

  part
}

// Adds some of another chain's piece at the back.
inline fn Chain.add_part(edit self, piece: Piece, start: Size, end: Size) {
  require start < end <= piece.size()
  proved require copier.is_admissible(@copier.policy, piece)
  claim @contents() == old @contents() + piece.bytes()[start..end]
  claim 0
    <= @copied() - old @copied()
    <= (if end - start <= @threshold() { 2 * @threshold() } else { 0 })

  @add_back(@copier.part(piece, start, end))
}
