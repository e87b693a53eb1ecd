// Makes and counts a chain's copies. No other module calls a function that copies a piece's bytes.

import ./copy_log { CopyLog }
import ./overflow { running_sum }
import ./piece { Piece }
import ./piece_list { PieceList }
import ./policy { Policy }

pub type Copier {
  pub readonly policy: Policy,
  pub readonly copied: Int = 0,
  pub readonly log: CopyLog = CopyLog(),
}
  claim @copied == @log.sizes.sum()
  claim every method except [absorb, copy_of, concatenated] {
    @large_copies() == old @large_copies()
  }

// The number of copies that were of more bytes than the threshold.
pub spec fn Copier.large_copies(self) -> Int { @log.count_above(@policy.copy_threshold) }

pub fn Copier.new(policy: Policy) -> Copier { Copier { policy } }

// Takes over the count of a chain that's been joined to this one.
pub fn Copier.absorb(edit self, other: Copier) {
  @copied = running_sum(@copied, other.copied)
  @log.add_all(other.log)
}

pub inline fn Copier.copy_of(edit self, bytes: [u8]) -> Piece {
  require bytes.size > 0

  @copied = running_sum(@copied, bytes.size)
  Piece.copy_of(bytes, edit @log)
}

// Every copy that the user didn't ask for is made here, or by prepend, append or unpin.
inline fn Copier.copy_small(edit self, bytes: [u8]) -> Piece {
  require bytes.size > 0
  proved require bytes.size <= @policy.copy_threshold

  @copy_of(bytes)
}

// Copies the first count bytes of some pieces to one list.
pub fn Copier.concatenated(edit self, pieces: PieceList, count: Size) -> List<u8> {
  require count <= pieces.size
  claim result == pieces.contents()[..count]

  var bytes = List<u8>()
  bytes.reserve_exact(count)
  for index in 0..pieces.count() {
    invariant bytes == pieces.contents()[..min(count, pieces.bytes_before(index).size)]

    if bytes.size == count { break }
    bytes.extend(pieces.piece(index).bytes().first_items(count - bytes.size))
  }

  @copied = running_sum(@copied, bytes.size)
  @log.add(bytes)
  bytes
}

// Copies bytes to the front of a piece, which first moves to a new buffer if it has no room.
pub inline fn Copier.prepend(edit self, edit piece: Piece, bytes: [u8]) {
  proved require piece.size() + bytes.size <= @policy.copy_threshold
  claim piece.bytes() == bytes + old piece.bytes()
  claim if not pins_huge_storage(@policy, old piece) { not pins_huge_storage(@policy, piece) }

  if piece.grow_front(bytes, edit @log) {
    @copied = running_sum(@copied, bytes.size)
  } else {
    piece.move_and_grow_front(bytes, @policy.spare_room(piece.size(), bytes.size), edit @log)
    @copied = running_sum(@copied, piece.size())
  }
}

// Copies bytes to the back of a piece, which first moves to a new buffer if it has no room.
pub inline fn Copier.append(edit self, edit piece: Piece, bytes: [u8]) {
  proved require piece.size() + bytes.size <= @policy.copy_threshold
  claim piece.bytes() == old piece.bytes() + bytes
  claim if not pins_huge_storage(@policy, old piece) { not pins_huge_storage(@policy, piece) }

  if piece.grow_back(bytes, edit @log) {
    @copied = running_sum(@copied, bytes.size)
  } else {
    piece.move_and_grow_back(bytes, @policy.spare_room(piece.size(), bytes.size), edit @log)
    @copied = running_sum(@copied, piece.size())
  }
}

// Makes one piece out of two, by copying the smaller to the larger.
pub inline fn Copier.merge(edit self, edit first: Piece, edit second: Piece) {
  proved require first.size() + second.size() <= @policy.copy_threshold
  claim first.bytes() == old first.bytes() + old second.bytes()
  claim 0 <= @copied - old @copied <= first.size()
  claim if pins_huge_storage(@policy, first) {
    is_huge_buffer(@policy, old first) or is_huge_buffer(@policy, old second)
  }

  if first.size() >= second.size() {
    @append(edit first, second.bytes())
  } else {
    @prepend(edit second, first.bytes())
    swap(edit first, edit second)
  }
}

// Returns some of a piece's bytes, which are copied only if they're in a buffer.
pub fn Copier.part(edit self, piece: Piece, start: Size, end: Size) -> Piece {
  require start < end <= piece.size()
  proved require is_admissible(@policy, piece)
  claim result.bytes() == piece.bytes()[start..end]
  claim is_admissible(@policy, result)
  claim if piece.size() > @policy.copy_threshold { @copied == old @copied }
  claim @copied == old @copied + (if piece.chunk_id() is none { end - start } else { 0 })
  claim result.chunk_id() == piece.chunk_id() and not is_huge_buffer(@policy, result)

  piece.shared_part(start, end) else @copy_small(piece.bytes()[start..end])
}

// The same as `part` and then `unpin`, but faster, since a sliver never takes a reference to its
// chunk. That's only right for a piece that won't be merged, which would copy it a second time.
pub inline fn Copier.unpinned_part(edit self, piece: Piece, start: Size, end: Size) -> Piece {
  require start < end <= piece.size()
  proved require is_admissible(@policy, piece)

  if piece.chunk_id() is none or @policy.is_sliver(end - start, piece.storage_size()) {
    return @copy_small(piece.bytes()[start..end])
  }

  piece.shared_part(start, end) else never
}

// Copies a sliver out of its chunk, and leaves any other piece as it is.
pub inline fn Copier.unpin(edit self, edit piece: Piece) {
  claim piece.bytes() == old piece.bytes()
  claim not pins_huge_storage(@policy, piece)
  claim @copied
    == old @copied + (if pins_huge_storage(@policy, old piece) { piece.size() } else { 0 })
  claim if old piece.size() > @policy.copy_threshold {
    identical(piece, old piece) and @copied == old @copied
  }

  if @policy.is_sliver(piece.size(), piece.storage_size()) {
    @copied = running_sum(@copied, piece.size())
    piece.move_out(edit @log)
  }
}

// Readies a piece from outside the chain. A split would have to copy from a buffer, so only a
// small piece may stay in one.
pub inline fn Copier.admitted(self, take piece: Piece) -> Piece {
  claim result.bytes() == old piece.bytes() and result.storage_size() == old piece.storage_size()
  claim is_admissible(@policy, result)

  if @policy.is_small(piece.size()) { piece } else { piece.frozen() }
}

// Whether a piece is small, or can be split without a copy.
pub spec fn is_admissible(policy: Policy, piece: Piece) -> Bool {
  piece.size() <= policy.copy_threshold or piece.chunk_id() is not none
}

pub spec fn pins_huge_storage(policy: Policy, piece: Piece) -> Bool {
  piece.size() <= policy.copy_threshold
    and piece.storage_size() >= policy.huge_ratio * policy.copy_threshold
}

pub spec fn is_huge_buffer(policy: Policy, piece: Piece) -> Bool {
  piece.chunk_id() is none and pins_huge_storage(policy, piece)
}
