// Treats many separate chunks of bytes as one buffer.

pub module

must be proved
must only panic explicitly
must terminate

part copying, integers, searching, writing

import leb128
import ./chunk
import ./copier { Copier }
import ./home
import ./inbox
import ./matcher { Matcher, is_first_match }
import ./piece { Piece }
import ./piece_list { PieceList }
import ./piece_queue { Place }
import ./policy
import ./reader
import ./scan

pub type Chunk = chunk.Chunk
pub type Policy = policy.Policy
pub type HugeRatio = policy.HugeRatio
pub type Inbox<Message: Owned> = inbox.Inbox<Message>
pub type Reader = reader.Reader
pub type ReadError = reader.ReadError
pub type ReadErrorKind = reader.ReadErrorKind

// A chain of `size` bytes was asked for `count`, which is negative or more than it has.
pub data OutOfRange { count: Int, size: Size }

OutOfRange is Shown {
  fn text(self) -> Text { "asked for {@count} bytes of a chain that has {@size}" }
}

// A sequence of bytes, held as pieces of chunks. It's unique so that it's never copied unnoticed.
// To get a second chain with the same bytes, use `slice`.
pub unique type Chain { pieces: PieceList, copier: Copier }
  claim follows_policy(@pieces, @copier.policy)
  claim every method { @copier.policy == old @copier.policy }
  // Only the calls that ask for a copy make a large one. A join just takes over the other chain's.
  claim every method except [
    append_copy,
    prepend_copy,
    to_list,
    make_contiguous,
    compact,
    replace_front_with_copy,
    append_chain,
    prepend_chain,
    append_unsigned,
    prepend_unsigned,
    append_signed,
    prepend_signed,
    append_varint,
    prepend_varint,
    append_signed_varint,
    prepend_signed_varint,
    prepend_size,
  ] { @large_copies() == old @large_copies() }

// The chain's bytes as one flat array, in terms of which its claims are written.
pub spec fn Chain.contents(self) -> [u8] { @pieces.contents() }

// The size of each copy that's been made for the chain, and for those that were joined to it.
pub spec fn Chain.copies(self) -> [Size] { @copier.log.sizes }

pub spec fn Chain.threshold(self) -> Int { @copier.policy.copy_threshold }

// The number of those copies that were of more bytes than the threshold.
pub spec fn Chain.large_copies(self) -> Int { @copier.large_copies() }

pub fn Chain.new(copying: Policy = Policy {}) -> Chain {
  claim result.contents() == [] and result.copies() == []
  claim result.threshold() == copying.copy_threshold

  Chain { pieces: PieceList(), copier: Copier(copying) }
}

// The number of live bytes, which are those that can be read.
pub fn Chain.size(self) -> Size {
  claim result == @contents().size

  @pieces.size
}

pub fn Chain.is_empty(self) -> Bool {
  claim result == (@contents().size == 0)

  @size() == 0
}

// The number of bytes that this chain keeps alive: the whole of each chunk that it refers to,
// counted once, and the whole of each buffer that it has copied small pieces to. It can be less
// than the size if the chain has the same bytes twice.
pub fn Chain.retained(self) -> Size {
  claim result == home.total_size(@pieces.homes())
  claim (result == 0) == @is_empty()

  prove if not @is_empty() { home.total_size(@pieces.homes()) > 0 } by {
    home.total_covers(@pieces.homes(), 0)
  }

  @pieces.storage_size()
}

// The number of bytes that have been copied for this chain, and for those that were joined to it.
// A split or a slice starts with just the copies that it took to make it.
pub fn Chain.copied(self) -> Int {
  claim result == @copies().sum()

  @copier.copied
}

// The number of slices that it takes to list the whole chain.
pub fn Chain.piece_count(self) -> Size { @pieces.count() }

// Adds a chunk at the back, by reference.
pub fn Chain.append(edit self, added: Chunk) {
  claim @contents() == old @contents() + added.bytes()
  claim 0 <= @copied() - old @copied() <= @threshold()
  claim if added.size() > @threshold() { @copied() == old @copied() }

  if added.size() > 0 { @add_back(Piece.whole(added)) }
}

// Adds a chunk at the front, by reference.
pub fn Chain.prepend(edit self, added: Chunk) {
  claim @contents() == added.bytes() + old @contents()
  claim 0 <= @copied() - old @copied() <= @threshold()
  claim if added.size() > @threshold() { @copied() == old @copied() }

  if added.size() > 0 { @add_front(Piece.whole(added)) }
}

// Moves another chain's bytes to the back of this one.
pub inline fn Chain.append_chain(edit self, take other: Chain) uses Random {
  claim @contents() == old @contents() + old other.contents()
  claim @large_copies() == old @large_copies() + (old other.copier.log).count_above(@threshold())
  claim 0
    <= @copied() - old @copied() - old other.copied()
    <= 2 * old other.piece_count() * @threshold()

  Chain { pieces, copier: other_copier } = take other
  @copier.absorb(other_copier)
  if pieces.count() > 2 {
    if not @should_move_into(pieces, other_copier.policy) { return @append_pieces(pieces) }
    own = replace(edit @pieces, pieces)
    return @prepend_pieces(own)
  }

  (first, last) = pieces.into_ends()
  if take first is some(piece) { @add_back(@copier.admitted(piece)) }
  if take last is some(piece) { @add_back(@copier.admitted(piece)) }
}

fn Chain.append_pieces(edit self, take added: PieceList) {
  claim @contents() == old @contents() + old added.contents()
  claim 0 <= @copied() - old @copied() <= 2 * old added.count() * @threshold()

  while added.size > 0 {
    invariant @contents() + added.contents() == old @contents() + old added.contents()
    invariant @large_copies() == old @large_copies()
    invariant 0
      <= @copied() - old @copied()
      <= 2 * (old added.count() - added.count()) * @threshold()
    decreases added.size

    @add_back(@copier.admitted(added.pop_front()))
  }
}

// Moves another chain's bytes to the front of this one.
pub fn Chain.prepend_chain(edit self, take other: Chain) uses Random {
  claim @contents() == old other.contents() + old @contents()
  claim @large_copies() == old @large_copies() + (old other.copier.log).count_above(@threshold())
  claim 0
    <= @copied() - old @copied() - old other.copied()
    <= 2 * old other.piece_count() * @threshold()

  Chain { pieces, copier: other_copier } = take other
  @copier.absorb(other_copier)
  if not @should_move_into(pieces, other_copier.policy) { return @prepend_pieces(pieces) }
  own = replace(edit @pieces, pieces)
  @append_pieces(own)
}

// Whether a join should keep the other chain's list, and move this one's pieces to it. Under one
// policy, only the two pieces that meet can change, so the result is the same either way round.
inline fn Chain.should_move_into(self, other: PieceList, other_policy: Policy) -> Bool {
  other.count() > @pieces.count() and other_policy == @copier.policy
}

fn Chain.prepend_pieces(edit self, take added: PieceList) {
  claim @contents() == old added.contents() + old @contents()
  claim 0 <= @copied() - old @copied() <= 2 * old added.count() * @threshold()

  while added.size > 0 {
    invariant added.contents() + @contents() == old added.contents() + old @contents()
    invariant 0
      <= @copied() - old @copied()
      <= 2 * (old added.count() - added.count()) * @threshold()
    decreases added.size

    @add_front(@copier.admitted(added.pop_back()))
  }
}

// The bytes up to the first seam. It's empty only if the chain is.
pub fn Chain.front(self) -> [u8] {
  claim result.is_prefix_of(@contents()) and result.is_empty() == @is_empty()

  @pieces.front()
}

// Lists the front of the chain for a gathering write, as at most max_count slices that hold at most
// max_bytes between them. None of the slices is empty. A limit may be any integer, such as a peer's
// send window, and a negative one acts as 0.
pub fn Chain.slices(self, max_count: i128, max_bytes: i128? = none) -> List<[u8]> {
  claim result.size <= max(max_count, 0) and every bytes in result { bytes.size > 0 }
  claim result.flat_map(bytes => bytes).is_prefix_of(@contents())
  spec limit = min(max(max_bytes else @size(), 0), @size())
  claim result.flat_map(bytes => bytes).size <= limit
  claim result.size == max(max_count, 0) or result.flat_map(bytes => bytes).size == limit
  claim if max_count >= @piece_count() { result.flat_map(bytes => bytes).size == limit }

  count = Size(max_count.clamp(0, @pieces.count()))
  var listed = List<[u8]>(), room = Size((max_bytes else @size()).clamp(0, @size()))
  listed.reserve(min(count, room))
  for index in 0..count {
    invariant listed.flat_map(bytes => bytes)
      == @contents()[..min(limit, @pieces.bytes_before(index).size)]
    invariant listed.flat_map(bytes => bytes).size + room == limit

    proof piece_list.piece_is_in_place(@pieces, index)
    if room == 0 { break }
    bytes = @pieces.piece(index).bytes().first_items(room)
    listed.push(bytes)
    room -= bytes.size
  }

  listed
}

// Drops the first count bytes, such as those that a write has accepted.
pub fn Chain.advance(edit self, count: Int) fails OutOfRange {
  claim succeeds == (0 <= count <= old @size())
  claim if succeeds { @contents() == (old @contents())[count..] } else { identical(self, old self) }
  claim 0 <= @copied() - old @copied() <= @limit_for(@front().size)

  if not 0 <= count <= @size() { fail OutOfRange { count, size: @size() } }
  @drop_front(count)
}

fn Chain.drop_front(edit self, count: Size) {
  require count <= @size()
  claim @contents() == (old @contents())[count..]
  claim 0 <= @copied() - old @copied() <= @limit_for(@pieces.first_size())

  var left = count
  while left > 0 {
    invariant 0 <= left <= count and @contents() == (old @contents())[count - left..]
    decreases left

    size = @pieces.first_size()
    if left < size { return @trim_first(left) }
    _ = @pieces.pop_front()
    left -= size
  }
}

// Drops some of the first piece. If what's left is small, it may have to be merged or copied out.
inline fn Chain.trim_first(edit self, count: Size) {
  require count < @pieces.first_size()
  claim @contents() == (old @contents())[count..]
  claim 0 <= @copied() - old @copied() <= @limit_for(@pieces.first_size())

  if @copier.policy.is_small(@pieces.first_size() - count) { return @trim_first_to_small(count) }
  @pieces.edit_first((edit first) => first.drop_front(count))
}

fn Chain.trim_first_to_small(edit self, count: Size) {
  require count < @pieces.first_size()
  claim @contents() == (old @contents())[count..]
  claim 0 <= @copied() - old @copied() <= @limit_for(@pieces.first_size())

  var piece = @pieces.pop_front()
  piece.drop_front(count)
  @add_front(piece)
}

// Drops the last count bytes.
pub fn Chain.drop_back(edit self, count: Int) fails OutOfRange {
  claim succeeds == (0 <= count <= old @size())
  claim 0 <= @copied() - old @copied() <= @limit_for(@pieces.last_size())
  claim if succeeds {
    @contents() == (old @contents())[..old @size() - count]
  } else {
    identical(self, old self)
  }

  if not 0 <= count <= @size() { fail OutOfRange { count, size: @size() } }

  var left = count
  while left > 0 {
    invariant 0 <= left <= count and @contents() == (old @contents())[..old @size() - count + left]
    decreases left

    if left < @pieces.last_size() { return @trim_last(left) }
    left -= @pieces.pop_back().size()
  }
}

fn Chain.trim_last(edit self, count: Size) {
  require count < @pieces.last_size()
  claim @contents() == (old @contents())[..old @size() - count]
  claim 0 <= @copied() - old @copied() <= @limit_for(@pieces.last_size())

  var piece = @pieces.pop_back()
  prove copier.is_admissible(@copier.policy, piece)
    and not copier.pins_huge_storage(@copier.policy, piece)
  piece.drop_back(count)
  @add_back(piece)
}

// Removes the first count bytes and returns them, or returns none if there aren't that many.
pub inline fn Chain.split_front(edit self, count: Int) -> Chain? {
  claim (result is not none) == (0 <= count <= old @size())
  claim 0 <= @copied() - old @copied() <= @limit_for(@front().size)
  claim if result is some(front) { front.is_cut_from(self, shared_pieces: 1) }
  claim if result is some(front) { front.copied() <= 2 * @limit_for(front.pieces.last_size()) }
  claim if result is some(front) {
    front.size() == count and front.contents() + @contents() == old @contents()
  } else {
    identical(self, old self)
  }

  if 0 < count < @pieces.first_size() {
    var front = Chain(@copier.policy)
    front.pieces.push_back(front.copier.unpinned_part(@pieces.piece(0), 0, count))
    @trim_first(count)
    return front
  }

  if not 0 <= count <= @size() { return none }
  @split_off_pieces(count)
}

fn Chain.split_off_pieces(edit self, count: Size) -> Chain {
  require count <= @size()
  claim result.size() == count and result.contents() + @contents() == old @contents()
  claim 0 <= @copied() - old @copied() <= @limit_for(@pieces.first_size())
  claim result.is_cut_from(self, shared_pieces: 1)
  claim result.copied() <= 2 * @limit_for(result.pieces.last_size())

  var front = Chain(@copier.policy)
  while front.size() < count {
    invariant front.size() <= count and front.contents() + @contents() == old @contents()
    invariant identical(@copier, old @copier) and front.is_cut_from(self, shared_pieces: 0)

    // Pieces that were neighbors are too large to merge.
    invariant @size() == 0 or not front.merges_at_back(@pieces.first_size())
    decreases @size()

    wanted = count - front.size()
    if @pieces.first_size() <= wanted {
      front.add_back(@pieces.pop_front())
    } else {
      front.add_part(@pieces.piece(0), 0, wanted)
      @trim_first(wanted)
      break
    }
  }

  front
}

// Removes the last count bytes and returns them, or returns none if there aren't that many.
pub fn Chain.split_back(edit self, count: Int) -> Chain? {
  claim (result is not none) == (0 <= count <= old @size())
  claim 0 <= @copied() - old @copied() <= @limit_for(@pieces.last_size())
  claim if result is some(back) { back.is_cut_from(self, shared_pieces: 1) }
  claim if result is some(back) { back.copied() <= 2 * @limit_for(back.pieces.first_size()) }
  claim if result is some(back) {
    back.size() == count and @contents() + back.contents() == old @contents()
  } else {
    identical(self, old self)
  }

  if not 0 <= count <= @size() { return none }

  var back = Chain(@copier.policy)
  while back.size() < count {
    // Bytes only move from one chain to the other.
    invariant back.size() <= count and @contents() + back.contents() == old @contents()
    invariant identical(@copier, old @copier) and back.is_cut_from(self, shared_pieces: 0)
    invariant @size() == 0 or not back.merges_at_front(@pieces.last_size())
    decreases @size()

    wanted = count - back.size()
    if @pieces.last_size() <= wanted {
      back.add_front(@pieces.pop_back())
    } else {
      last = @pieces.piece(@pieces.count() - 1)
      back.add_front(back.copier.part(last, last.size() - wanted, last.size()))
      @trim_last(wanted)
      break
    }
  }

  back
}

// Returns a chain that shares the bytes in start..end, or none if they aren't all there.
pub fn Chain.slice(self, start: Int, end: Int) -> Chain? {
  claim (result is not none) == (0 <= start <= end <= @size())
  claim if result is some(part) { part.contents() == @contents()[start..end] }
  claim if result is some(part) { part.is_cut_from(self, shared_pieces: @piece_count()) }

  if not 0 <= start <= end <= @size() { return none }

  var part = Chain(@copier.policy)
  if start == end { return part }

  first = @pieces.locate(start)
  for index in first.index..@pieces.count() {
    invariant part.contents()
      == @contents()[start..min(end, max(start, @pieces.bytes_before(index).size))]
    invariant index == first.index or start < @pieces.bytes_before(index).size
    invariant part.is_cut_from(self, shared_pieces: index - first.index)

    proof piece_list.piece_is_in_place(@pieces, index)
    wanted = end - start - part.size()
    if wanted == 0 { break }
    piece = @pieces.piece(index)
    offset = if index == first.index { first.offset } else { 0 }
    part.add_part(piece, offset, min(offset + wanted, piece.size()))
  }

  part
}

// Adds some of another chain's piece at the back.
inline fn Chain.add_part(edit self, piece: Piece, start: Size, end: Size) {
  require start < end <= piece.size()
  proved require copier.is_admissible(@copier.policy, piece)
  claim @contents() == old @contents() + piece.bytes()[start..end]
  claim 0
    <= @copied() - old @copied()
    <= (if end - start <= @threshold() { 2 * @threshold() } else { 0 })

  @add_back(@copier.part(piece, start, end))
}

// Every piece that's new or has been trimmed goes in by add_back or add_front, so the policy holds
// for the whole chain. One merge is enough, since it only makes the piece at the end larger.
fn Chain.add_back(edit self, take piece: Piece) {
  proved require copier.is_admissible(@copier.policy, piece)
  claim @contents() == old @contents() + old piece.bytes()
  claim @pieces.last_size() >= old piece.size()
  claim 0 <= @copied() - old @copied() <= @limit_for_adding(old piece, @pieces.last_size())
  claim @copied() == old @copied()
    or old @merges_at_back(piece.size())
    or copier.pins_huge_storage(@copier.policy, old piece)

  if @merges_at_back(piece.size()) {
    @pieces.edit_last((edit last) => {
      @copier.merge(edit last, edit piece)
      @copier.unpin(edit last)
    })
  } else {
    @copier.unpin(edit piece)
    @pieces.push_back(piece)
  }
}

fn Chain.add_front(edit self, take piece: Piece) {
  proved require copier.is_admissible(@copier.policy, piece)
  claim @contents() == old piece.bytes() + old @contents()
  claim @pieces.first_size() >= old piece.size()
  claim 0 <= @copied() - old @copied() <= @limit_for_adding(old piece, @pieces.first_size())
  claim @copied() == old @copied()
    or old @merges_at_front(piece.size())
    or copier.pins_huge_storage(@copier.policy, old piece)
  claim if old @size() == 0 and old piece.storage_size() == old piece.size() {
    @pieces.count() == 1 and @pieces.piece(0).storage_size() == @size()
  }

  if @merges_at_front(piece.size()) {
    var next = @pieces.pop_front()
    @copier.merge(edit piece, edit next)
  }

  @copier.unpin(edit piece)
  @pieces.push_front(piece)
}

fn Chain.merges_at_back(self, size: Size) -> Bool {
  @size() > 0 and @copier.policy.should_merge(@pieces.last_size(), size)
}

fn Chain.merges_at_front(self, size: Size) -> Bool {
  @size() > 0 and @copier.policy.should_merge(size, @pieces.first_size())
}

// The most that's copied unasked to make a piece of this size.
pub spec fn Chain.limit_for(self, size: Int) -> Int {
  if size <= @threshold() { size } else { 0 }
}

// A buffer from a chain with a higher threshold may be huge here. Then a neighbor can be merged
// into it, and both be copied out.
spec fn Chain.limit_for_adding(self, piece: Piece, merged_size: Int) -> Int {
  limit = @limit_for(merged_size)
  if copier.is_huge_buffer(@copier.policy, piece) { 2 * limit } else { limit }
}

// A split or a slice has its source's policy. It's made without a large copy, and each piece that
// it shares with its source costs at most a small copy and a merge.
pub spec fn Chain.is_cut_from(self, source: Chain, shared_pieces: Int) -> Bool {
  @copier.policy == source.copier.policy
    and @large_copies() == 0
    and 0 <= @copier.copied <= 2 * shared_pieces * @threshold()
}

// No two neighbors would fit in the threshold together. Each piece above the threshold is shared,
// and no other piece keeps a huge chunk alive.
spec fn follows_policy(pieces: PieceList, rules: Policy) -> Bool {
  (every index in 1..pieces.count() {
    pieces.piece(index - 1).size() + pieces.piece(index).size() > rules.copy_threshold
  })
    and every index in 0..pieces.count() {
      copier.is_admissible(rules, pieces.piece(index))
        and not copier.pins_huge_storage(rules, pieces.piece(index))
    }
}
