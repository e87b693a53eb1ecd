// Keeps a chain to its policy as pieces are added, and says for the claims how much that may copy.

part of chunkchain

// Every piece that's new or has been trimmed goes in by add_back or add_front, so the policy holds
// for the whole chain. One merge is enough, since it only makes the piece at the end larger.
fn Chain.add_back(edit self, take piece: Piece) {
  proved require copier.is_admissible(@copier.policy, piece)
  claim @contents() == old @contents() + old piece.bytes()
  claim @pieces.last_size() >= old piece.size()
  claim 0 <= @copied() - old @copied() <= @max_copy_to_add(old piece, @pieces.last_size())
  claim @copied() == old @copied()
    or old @merges_at_back(piece.size())
    or copier.pins_huge_storage(@copier.policy, old piece)

  if @merges_at_back(piece.size()) {
    @pieces.edit_last((edit last) => {
      @copier.merge(edit last, edit piece)
      @copier.unpin(edit last)
    })
  } else {
    @copier.unpin(edit piece)
    @pieces.push_back(piece)
  }
}

fn Chain.add_front(edit self, take piece: Piece) {
  proved require copier.is_admissible(@copier.policy, piece)
  claim @contents() == old piece.bytes() + old @contents()
  claim @pieces.first_size() >= old piece.size()
  claim 0 <= @copied() - old @copied() <= @max_copy_to_add(old piece, @pieces.first_size())
  claim @copied() == old @copied()
    or old @merges_at_front(piece.size())
    or copier.pins_huge_storage(@copier.policy, old piece)
  claim if old @size() == 0 and old piece.storage_size() == old piece.size() {
    @pieces.count() == 1 and @pieces.piece(0).storage_size() == @size()
  }

  if @merges_at_front(piece.size()) {
    var next = @pieces.pop_front()
    @copier.merge(edit piece, edit next)
  }

  @copier.unpin(edit piece)
  @pieces.push_front(piece)
}

fn Chain.merges_at_back(self, size: Size) -> Bool {
  @size() > 0 and @copier.policy.should_merge(@pieces.last_size(), size)
}

fn Chain.merges_at_front(self, size: Size) -> Bool {
  @size() > 0 and @copier.policy.should_merge(size, @pieces.first_size())
}

// The most that's copied unasked to make a piece of this size.
pub spec fn Chain.max_copy_for(self, size: Int) -> Int {
  if size <= @threshold() { size } else { 0 }
}

// The earlier name, which a user's claims may still have.
pub spec fn Chain.limit_for(self, size: Int) -> Int { @max_copy_for(size) }

// A buffer from a chain with a higher threshold may be huge here. Then a neighbor can be merged
// into it, and both be copied out.
spec fn Chain.max_copy_to_add(self, piece: Piece, merged_size: Int) -> Int {
  once = @max_copy_for(merged_size)
  if copier.is_huge_buffer(@copier.policy, piece) { 2 * once } else { once }
}

// A split or a slice has its source's policy. It's made without a large copy, and each piece that
// it shares with its source costs at most a small copy and a merge.
pub spec fn Chain.is_cut_from(self, source: Chain, shared_pieces: Int) -> Bool {
  @copier.policy == source.copier.policy
    and @large_copies() == 0
    and 0 <= @copier.copied <= 2 * shared_pieces * @threshold()
}

// No two neighbors would fit in the threshold together. Each piece above the threshold is shared,
// and no other piece keeps a huge chunk alive.
spec fn follows_policy(pieces: PieceList, rules: Policy) -> Bool {
  (every index in 1..pieces.count() {
    pieces.piece(index - 1).size() + pieces.piece(index).size() > rules.copy_threshold
  })
    and every index in 0..pieces.count() {
      copier.is_admissible(rules, pieces.piece(index))
        and not copier.pins_huge_storage(rules, pieces.piece(index))
    }
}
