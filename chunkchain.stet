// Treats many separate chunks of bytes as one buffer.

pub module

part copying, integers, searching

import ./chunk
import ./copier { Copier }
import ./home
import ./matcher { Matcher }
import ./piece { Piece }
import ./piece_list { PieceList }
import ./piece_queue { Place }
import ./policy
import ./scan

pub type Chunk = chunk.Chunk
pub type Policy = policy.Policy
pub type HugeRatio = policy.HugeRatio

// A chain of `size` bytes was asked for `count`, which is negative or more than it has.
pub data OutOfRange { count: Int, size: Size }

OutOfRange is Shown {
  fn text(self) -> Text { "asked for {@count} bytes of a chain that has {@size}" }
}

// A sequence of bytes, held as pieces of chunks. It's unique so that it's never copied unnoticed.
// To get a second chain with the same bytes, use `slice`.
pub unique type Chain { pieces: PieceList, copier: Copier }
  claim follows_policy(@pieces, @copier.policy)

// The chain's bytes as one flat array, in terms of which its claims are written.
pub spec fn Chain.contents(self) -> [u8] { @pieces.contents() }

// The size of each copy that's been made for the chain, and for those that were joined to it.
pub spec fn Chain.copies(self) -> [Size] { @copier.log.sizes }

pub fn Chain.new(copying: Policy = Policy {}) -> Chain {
  claim result.contents() == []

  Chain { pieces: PieceList(), copier: Copier(copying) }
}

// The number of live bytes, which are those that can be read.
pub fn Chain.size(self) -> Size {
  claim result == @contents().size

  @pieces.size
}

pub fn Chain.is_empty(self) -> Bool {
  claim result == (@contents().size == 0)

  @size() == 0
}

// The number of bytes that this chain keeps alive: the whole of each chunk that it refers to,
// counted once, and the whole of each buffer that it has copied small pieces to. It can be less
// than the size if the chain has the same bytes twice.
pub fn Chain.retained(self) -> Size {
  claim result == home.total_size(@pieces.homes())
  claim (result == 0) == @is_empty()

  prove if not @is_empty() { home.total_size(@pieces.homes()) > 0 } by {
    home.total_covers(@pieces.homes(), 0)
  }

  @pieces.storage_size()
}

// The number of bytes that have been copied for this chain, and for those that were joined to it.
// A split or a slice starts with just the copies that it took to make it.
pub fn Chain.copied(self) -> Int {
  claim result == @copies().sum()

  @copier.copied
}

// The number of slices that it takes to list the whole chain.
pub fn Chain.piece_count(self) -> Size { @pieces.count() }

// Adds a chunk at the back, by reference.
pub fn Chain.append(edit self, added: Chunk) {
  claim @contents() == old @contents() + added.bytes()
  claim if added.size() > @copier.policy.copy_threshold { @copied() == old @copied() }

  if added.size() > 0 { @add_back(Piece.whole(added)) }
}

// Adds a chunk at the front, by reference.
pub fn Chain.prepend(edit self, added: Chunk) {
  claim @contents() == added.bytes() + old @contents()
  claim if added.size() > @copier.policy.copy_threshold { @copied() == old @copied() }

  if added.size() > 0 { @add_front(Piece.whole(added)) }
}

// Moves another chain's bytes to the back of this one.
pub inline fn Chain.append_chain(edit self, take other: Chain) uses Random {
  claim @contents() == old @contents() + old other.contents()

  Chain { pieces, copier: other_copier } = take other
  @copier.absorb(other_copier)
  if pieces.count() > 2 { return @append_pieces(pieces) }

  (first, last) = pieces.into_ends()
  if take first is some(piece) { @add_back(@copier.admitted(piece)) }
  if take last is some(piece) { @add_back(@copier.admitted(piece)) }
}

fn Chain.append_pieces(edit self, take added: PieceList) {
  claim @contents() == old @contents() + old added.contents()

  while added.size > 0 {
    invariant @contents() + added.contents() == old @contents() + old added.contents()
    decreases added.size

    @add_back(@copier.admitted(added.pop_front()))
  }
}

// Moves another chain's bytes to the front of this one.
pub fn Chain.prepend_chain(edit self, take other: Chain) uses Random {
  claim @contents() == old other.contents() + old @contents()

  @copier.absorb(other.copier)
  while not other.is_empty() {
    invariant other.contents() + @contents() == old other.contents() + old @contents()
    decreases other.size()

    @add_front(@copier.admitted(other.pieces.pop_back()))
  }
}

// The bytes up to the first seam. It's empty only if the chain is.
pub fn Chain.front(self) -> [u8] {
  claim result.is_prefix_of(@contents()) and result.is_empty() == @is_empty()

  @pieces.front()
}

// Lists the front of the chain for a gathering write, as at most max_count slices that hold at most
// max_bytes between them. None of the slices is empty.
pub fn Chain.slices(self, max_count: Size, max_bytes: Size? = none) -> List<[u8]> {
  claim result.size <= max_count and every bytes in result { bytes.size > 0 }
  claim result.flat_map(bytes => bytes).is_prefix_of(@contents())
  spec limit = min(max_bytes else @size(), @size())
  claim result.flat_map(bytes => bytes).size <= limit
  claim result.size == max_count or result.flat_map(bytes => bytes).size == limit

  var listed = List<[u8]>(), room = max_bytes else @size()
  listed.reserve(min(min(max_count, @pieces.count()), room))
  for index in 0..min(max_count, @pieces.count()) {
    invariant listed.flat_map(bytes => bytes)
      == @contents()[..min(limit, @pieces.bytes_before(index).size)]
    invariant listed.flat_map(bytes => bytes).size + room == (max_bytes else @size())

    proof piece_list.piece_is_in_place(@pieces, index)
    if room == 0 { break }
    bytes = @pieces.piece(index).bytes().first_items(room)
    listed.push(bytes)
    room -= bytes.size
  }

  listed
}

// Drops the first count bytes, such as those that a write has accepted.
pub fn Chain.advance(edit self, count: Int) fails OutOfRange {
  claim succeeds == (0 <= count <= old @size())
  claim if succeeds { @contents() == (old @contents())[count..] } else { identical(self, old self) }

  if not 0 <= count <= @size() { fail OutOfRange { count, size: @size() } }
  @drop_front(count)
}

fn Chain.drop_front(edit self, count: Size) {
  require count <= @size()
  claim @contents() == (old @contents())[count..]

  var left = count
  while left > 0 {
    invariant 0 <= left <= count and @contents() == (old @contents())[count - left..]
    decreases left

    size = @pieces.first_size()
    if left < size { return @trim_first(left) }
    _ = @pieces.pop_front()
    left -= size
  }
}

// Drops some of the first piece. If what's left is small, it may have to be merged or copied out.
inline fn Chain.trim_first(edit self, count: Size) {
  require count < @pieces.first_size()

  if @copier.policy.is_small(@pieces.first_size() - count) { return @trim_first_to_small(count) }
  @pieces.edit_first((edit first) => first.drop_front(count))
}

fn Chain.trim_first_to_small(edit self, count: Size) {
  require count < @pieces.first_size()

  var piece = @pieces.pop_front()
  piece.drop_front(count)
  @add_front(piece)
}

// Drops the last count bytes.
pub fn Chain.drop_back(edit self, count: Int) fails OutOfRange {
  claim succeeds == (0 <= count <= old @size())
  claim if succeeds {
    @contents() == (old @contents())[..old @size() - count]
  } else {
    identical(self, old self)
  }

  if not 0 <= count <= @size() { fail OutOfRange { count, size: @size() } }

  var left = count
  while left > 0 {
    invariant 0 <= left <= count and @contents() == (old @contents())[..old @size() - count + left]
    decreases left

    var piece = @pieces.pop_back()
    if piece.size() > left {
      piece.drop_back(left)
      @add_back(piece)
      return
    }

    left -= piece.size()
  }
}

// Removes the first count bytes and returns them, or returns none if there aren't that many.
pub inline fn Chain.split_front(edit self, count: Int) -> Chain? {
  claim (result is not none) == (0 <= count <= old @size())
  claim if result is some(front) {
    front.size() == count and front.contents() + @contents() == old @contents()
  } else {
    identical(self, old self)
  }

  if 0 < count < @pieces.first_size() {
    var front = Chain(@copier.policy)
    front.pieces.push_back(front.copier.unpinned_part(@pieces.piece(0), 0, count))
    @trim_first(count)
    return front
  }

  if not 0 <= count <= @size() { return none }
  @split_off_pieces(count)
}

fn Chain.split_off_pieces(edit self, count: Size) -> Chain {
  require count <= @size()
  claim result.size() == count and result.contents() + @contents() == old @contents()

  var front = Chain(@copier.policy)
  while front.size() < count {
    invariant front.size() <= count and front.contents() + @contents() == old @contents()
    decreases count - front.size()

    wanted = count - front.size()
    if @pieces.first_size() <= wanted {
      front.add_back(@pieces.pop_front())
    } else {
      front.add_back(front.copier.part(@pieces.piece(0), 0, wanted))
      @trim_first(wanted)
    }
  }

  front
}

// Removes the last count bytes and returns them, or returns none if there aren't that many.
pub fn Chain.split_back(edit self, count: Int) -> Chain? {
  claim (result is not none) == (0 <= count <= old @size())
  claim if result is some(back) {
    back.size() == count and @contents() + back.contents() == old @contents()
  } else {
    identical(self, old self)
  }

  if not 0 <= count <= @size() { return none }

  var back = Chain(@copier.policy)
  while back.size() < count {
    // Bytes only move from one chain to the other.
    invariant back.size() <= count and @contents() + back.contents() == old @contents()
    decreases count - back.size()

    wanted = count - back.size()
    var piece = @pieces.pop_back()
    if piece.size() <= wanted {
      back.add_front(piece)
    } else {
      back.add_front(back.copier.part(piece, piece.size() - wanted, piece.size()))
      piece.drop_back(wanted)
      @add_back(piece)
    }
  }

  back
}

// Returns a chain that shares the bytes in start..end, or none if they aren't all there.
pub fn Chain.slice(self, start: Int, end: Int) -> Chain? {
  claim (result is not none) == (0 <= start <= end <= @size())
  claim if result is some(part) { part.contents() == @contents()[start..end] }

  if not 0 <= start <= end <= @size() { return none }

  var part = Chain(@copier.policy)
  if start == end { return part }

  first = @pieces.locate(start)
  for index in first.index..@pieces.count() {
    invariant part.contents()
      == @contents()[start..min(end, max(start, @pieces.bytes_before(index).size))]
    invariant index == first.index or start < @pieces.bytes_before(index).size

    proof piece_list.piece_is_in_place(@pieces, index)
    wanted = end - start - part.size()
    if wanted == 0 { break }
    piece = @pieces.piece(index)
    offset = if index == first.index { first.offset } else { 0 }
    part.add_back(part.copier.part(piece, offset, min(offset + wanted, piece.size())))
  }

  part
}

// Every piece that's new or has been trimmed goes in by add_back or add_front, so the policy holds
// for the whole chain. One merge is enough, since it only makes the piece at the end larger.
fn Chain.add_back(edit self, take piece: Piece) {
  proved require copier.is_admissible(@copier.policy, piece)
  claim @contents() == old @contents() + old piece.bytes()
  claim @copier.policy == old @copier.policy

  if @merges_at_back(piece.size()) {
    @pieces.edit_last((edit last) => {
      @copier.merge(edit last, edit piece)
      @copier.unpin(edit last)
    })
  } else {
    @copier.unpin(edit piece)
    @pieces.push_back(piece)
  }
}

fn Chain.add_front(edit self, take piece: Piece) {
  proved require copier.is_admissible(@copier.policy, piece)
  claim @contents() == old piece.bytes() + old @contents()
  claim @copier.policy == old @copier.policy
  claim if old @size() == 0 and old piece.storage_size() == old piece.size() {
    @pieces.count() == 1 and @pieces.piece(0).storage_size() == @size()
  }

  if @merges_at_front(piece.size()) {
    var next = @pieces.pop_front()
    @copier.merge(edit piece, edit next)
  }

  @copier.unpin(edit piece)
  @pieces.push_front(piece)
}

fn Chain.merges_at_back(self, size: Size) -> Bool {
  @size() > 0 and @copier.policy.should_merge(@pieces.last_size(), size)
}

fn Chain.merges_at_front(self, size: Size) -> Bool {
  @size() > 0 and @copier.policy.should_merge(size, @pieces.first_size())
}

// No two neighbors would fit in the threshold together. Each piece above the threshold is shared,
// and no other piece keeps a huge chunk alive.
spec fn follows_policy(pieces: PieceList, rules: Policy) -> Bool {
  (every index in 1..pieces.count() {
    pieces.piece(index - 1).size() + pieces.piece(index).size() > rules.copy_threshold
  })
    and every index in 0..pieces.count() {
      copier.is_admissible(rules, pieces.piece(index))
        and not copier.pins_huge_storage(rules, pieces.piece(index))
    }
}
