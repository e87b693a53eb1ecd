// Treats many separate chunks of bytes as one buffer.

pub module

must be proved
must only panic explicitly
must terminate

part asked_copies
part dropping
part integers
part joining
part output
part searching
part splitting
part unasked_copies
part writing

import leb128
import ./chunk
import ./copier { Copier }
import ./home
import ./inbox
import ./matcher { Matcher, is_first_match }
import ./piece { Piece }
import ./piece_list { PieceList }
import ./piece_queue { Place }
import ./policy
import ./reader
import ./scan

pub type Chunk = chunk.Chunk
pub type Policy = policy.Policy
pub type HugeRatio = policy.HugeRatio
pub type Inbox<Message: Owned> = inbox.Inbox<Message>
pub type Reader = reader.Reader
pub type ReadError = reader.ReadError
pub type ReadErrorKind = reader.ReadErrorKind

// A chain of `size` bytes was asked for `count`, which is negative or more than it has.
pub data OutOfRange { count: Int, size: Size }

OutOfRange is Shown {
  fn text(self) -> Text { "asked for {@count} bytes of a chain that has {@size}" }
}

// A sequence of bytes, held as pieces of chunks. It's unique so that it's never copied unnoticed.
// To get a second chain with the same bytes, use `slice`.
pub unique type Chain { pieces: PieceList, copier: Copier }
  claim follows_policy(@pieces, @copier.policy)
  claim every method { @copier.policy == old @copier.policy }
  // Only the calls that ask for a copy make a large one. A join just takes over the other chain's.
  claim every method except [
    append_copy,
    prepend_copy,
    to_list,
    make_contiguous,
    compact,
    replace_front_with_copy,
    append_chain,
    prepend_chain,
    append_unsigned,
    prepend_unsigned,
    append_signed,
    prepend_signed,
    append_varint,
    prepend_varint,
    append_signed_varint,
    prepend_signed_varint,
    prepend_size,
  ] { @large_copies() == old @large_copies() }

// The chain's bytes as one flat array, in terms of which its claims are written.
pub spec fn Chain.contents(self) -> [u8] { @pieces.contents() }

// The size of each copy that's been made for the chain, and for those that were joined to it.
pub spec fn Chain.copies(self) -> [Size] { @copier.log.sizes }

pub spec fn Chain.threshold(self) -> Int { @copier.policy.copy_threshold }

// The number of those copies that were of more bytes than the threshold.
pub spec fn Chain.large_copies(self) -> Int { @copier.large_copies() }

pub fn Chain.new(copying: Policy = Policy {}) -> Chain {
  claim result.contents() == [] and result.copies() == []
  claim result.threshold() == copying.copy_threshold

  Chain { pieces: PieceList(), copier: Copier(copying) }
}

// The number of live bytes, which are those that can be read.
pub fn Chain.size(self) -> Size {
  claim result == @contents().size

  @pieces.size
}

pub fn Chain.is_empty(self) -> Bool {
  claim result == (@contents().size == 0)

  @size() == 0
}

// The number of bytes that this chain keeps alive: the whole of each chunk that it refers to,
// counted once, and the whole of each buffer that it has copied small pieces to. It can be less
// than the size if the chain has the same bytes twice.
pub fn Chain.retained(self) -> Size {
  claim result == home.total_size(@pieces.homes())
  claim (result == 0) == @is_empty()

  prove if not @is_empty() { home.total_size(@pieces.homes()) > 0 } by {
    home.total_covers(@pieces.homes(), 0)
  }

  @pieces.storage_size()
}

// The number of bytes that have been copied for this chain, and for those that were joined to it.
// A split or a slice starts with just the copies that it took to make it.
pub fn Chain.copied(self) -> Int {
  claim result == @copies().sum()

  @copier.copied
}

// The number of slices that it takes to list the whole chain.
pub fn Chain.piece_count(self) -> Size { @pieces.count() }

// Adds a chunk at the back, by reference.
pub fn Chain.append(edit self, added: Chunk) {
  claim @contents() == old @contents() + added.bytes()
  claim 0 <= @copied() - old @copied() <= @threshold()
  claim if added.size() > @threshold() { @copied() == old @copied() }

  if added.size() > 0 { @add_back(Piece.whole(added)) }
}

// Adds a chunk at the front, by reference.
pub fn Chain.prepend(edit self, added: Chunk) {
  claim @contents() == added.bytes() + old @contents()
  claim 0 <= @copied() - old @copied() <= @threshold()
  claim if added.size() > @threshold() { @copied() == old @copied() }

  if added.size() > 0 { @add_front(Piece.whole(added)) }
}
