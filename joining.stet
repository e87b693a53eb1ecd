// Moves one chain's bytes to either end of another.

part of chunkchain

type End = front | back

// Moves another chain's bytes to the back of this one.
pub inline fn Chain.append_chain(edit self, take other: Chain) uses Random {
  claim @contents() == old @contents() + old other.contents()
  claim @large_copies() == old @large_copies() + (old other.copier.log).count_above(@threshold())
  claim 0
    <= @copied() - old @copied() - old other.copied()
    <= 2 * old other.piece_count() * @threshold()

  Chain { pieces, copier: other_copier } = take other
  @copier.absorb(other_copier)

  // Queuing a message for output is the commonest join, and most messages have one or two pieces.
  // Without a shortcut for those, bench/relay.stet takes 6% more instructions. Nothing is queued
  // at the front, so `prepend_chain` has none.
  if pieces.count() > 2 { @join(:back, pieces, other_copier.policy) } else { @append_ends(pieces) }
}

// Moves another chain's bytes to the front of this one.
pub fn Chain.prepend_chain(edit self, take other: Chain) uses Random {
  claim @contents() == old other.contents() + old @contents()
  claim @large_copies() == old @large_copies() + (old other.copier.log).count_above(@threshold())
  claim 0
    <= @copied() - old @copied() - old other.copied()
    <= 2 * old other.piece_count() * @threshold()

  Chain { pieces, copier: other_copier } = take other
  @copier.absorb(other_copier)
  @join(:front, pieces, other_copier.policy)
}

// Joins another chain's pieces to one end of this chain. Under one policy, only the two pieces that
// meet can change, so it's the same to join this chain to the other's opposite end. That's done if
// it moves fewer pieces.
inline fn Chain.join(edit self, end: End, take other: PieceList, other_policy: Policy) {
  proved require follows_policy(other, other_policy)
  claim if end is :front { @contents() == old other.contents() + old @contents() }
  claim if end is :back { @contents() == old @contents() + old other.contents() }
  claim 0 <= @copied() - old @copied() <= 2 * old other.count() * @threshold()

  if other.count() > @pieces.count() and other_policy == @copier.policy {
    own = replace(edit @pieces, other)
    @add_pieces(end.opposite(), own)
  } else {
    @add_pieces(end, other)
  }
}

inline fn End.opposite(self) -> End {
  if self is :front { :back } else { :front }
}

inline fn Chain.add_pieces(edit self, end: End, take added: PieceList) {
  match end {
    :front => @prepend_pieces(added)
    :back => @append_pieces(added)
  }
}

fn Chain.append_pieces(edit self, take added: PieceList) {
  claim @contents() == old @contents() + old added.contents()
  claim 0 <= @copied() - old @copied() <= 2 * old added.count() * @threshold()

  while added.size > 0 {
    invariant @contents() + added.contents() == old @contents() + old added.contents()
    invariant @large_copies() == old @large_copies()
    invariant 0
      <= @copied() - old @copied()
      <= 2 * (old added.count() - added.count()) * @threshold()
    decreases added.size

    @add_back(@copier.admitted(added.pop_front()))
  }
}

fn Chain.prepend_pieces(edit self, take added: PieceList) {
  claim @contents() == old added.contents() + old @contents()
  claim 0 <= @copied() - old @copied() <= 2 * old added.count() * @threshold()

  while added.size > 0 {
    invariant added.contents() + @contents() == old added.contents() + old @contents()
    invariant 0
      <= @copied() - old @copied()
      <= 2 * (old added.count() - added.count()) * @threshold()
    decreases added.size

    @add_front(@copier.admitted(added.pop_back()))
  }
}

// The same as `append_pieces` for one or two pieces, but with no loop and no call.
inline fn Chain.append_ends(edit self, take added: PieceList) {
  require added.count() <= 2
  claim @contents() == old @contents() + old added.contents()
  claim 0 <= @copied() - old @copied() <= 2 * old added.count() * @threshold()

  (first, last) = added.into_ends()
  if take first is some(piece) { @add_back(@copier.admitted(piece)) }
  if take last is some(piece) { @add_back(@copier.admitted(piece)) }
}
