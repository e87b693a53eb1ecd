// Moves one chain's bytes to either end of another.

part of chunkchain

// Moves another chain's bytes to the back of this one.
pub inline fn Chain.append_chain(edit self, take other: Chain) uses Random {
  claim @contents() == old @contents() + old other.contents()
  claim @large_copies() == old @large_copies() + (old other.copier.log).count_above(@threshold())
  claim 0
    <= @copied() - old @copied() - old other.copied()
    <= 2 * old other.piece_count() * @threshold()

  Chain { pieces, copier: other_copier } = take other
  @copier.absorb(other_copier)
  if pieces.count() > 2 {
    if not @should_move_into(pieces, other_copier.policy) { return @append_pieces(pieces) }
    own = replace(edit @pieces, pieces)
    return @prepend_pieces(own)
  }

  (first, last) = pieces.into_ends()
  if take first is some(piece) { @add_back(@copier.admitted(piece)) }
  if take last is some(piece) { @add_back(@copier.admitted(piece)) }
}

fn Chain.append_pieces(edit self, take added: PieceList) {
  claim @contents() == old @contents() + old added.contents()
  claim 0 <= @copied() - old @copied() <= 2 * old added.count() * @threshold()

  while added.size > 0 {
    invariant @contents() + added.contents() == old @contents() + old added.contents()
    invariant @large_copies() == old @large_copies()
    invariant 0
      <= @copied() - old @copied()
      <= 2 * (old added.count() - added.count()) * @threshold()
    decreases added.size

    @add_back(@copier.admitted(added.pop_front()))
  }
}

// Moves another chain's bytes to the front of this one.
pub fn Chain.prepend_chain(edit self, take other: Chain) uses Random {
  claim @contents() == old other.contents() + old @contents()
  claim @large_copies() == old @large_copies() + (old other.copier.log).count_above(@threshold())
  claim 0
    <= @copied() - old @copied() - old other.copied()
    <= 2 * old other.piece_count() * @threshold()

  Chain { pieces, copier: other_copier } = take other
  @copier.absorb(other_copier)
  if not @should_move_into(pieces, other_copier.policy) { return @prepend_pieces(pieces) }
  own = replace(edit @pieces, pieces)
  @append_pieces(own)
}

// Whether a join should keep the other chain's list, and move this one's pieces to it. Under one
// policy, only the two pieces that meet can change, so the result is the same either way round.
inline fn Chain.should_move_into(self, other: PieceList, other_policy: Policy) -> Bool {
  other.count() > @pieces.count() and other_policy == @copier.policy
}

fn Chain.prepend_pieces(edit self, take added: PieceList) {
  claim @contents() == old added.contents() + old @contents()
  claim 0 <= @copied() - old @copied() <= 2 * old added.count() * @threshold()

  while added.size > 0 {
    invariant added.contents() + @contents() == old added.contents() + old @contents()
    invariant 0
      <= @copied() - old @copied()
      <= 2 * (old added.count() - added.count()) * @threshold()
    decreases added.size

    @add_front(@copier.admitted(added.pop_back()))
  }
}
