// Collects what arrives from a peer, and takes whole messages off its front.

pub module

import ./chunkchain { Chain, Chunk }
import ./reader { ReadError, Reader }

// A chain, and the format of the messages in it. A format is a function that reads one message.
pub unique type Inbox<Message: Owned> {
  format: fn(edit Reader) -> Message fails ReadError,
  pub readonly chain: Chain,
  // The size of the message that's been read, and neither accepted nor backed out of.
  read_size: Size = 0,
}
  claim @read_size <= @chain.size()

pub fn Inbox.new(
  take format: fn(edit Reader) -> Message fails ReadError,
  take chain: Chain = Chain(),
) -> Inbox<Message> {
  Inbox { format, chain }
}

pub fn Inbox.append(edit self, added: Chunk) { @chain.append(added) }

pub fn Inbox.append_copy(edit self, bytes: [u8]) uses Random { @chain.append_copy(bytes) }

pub fn Inbox.append_chain(edit self, take other: Chain) uses Random { @chain.append_chain(other) }

// Tries to read the first message, and leaves it in the chain.
pub fn Inbox.read(edit self) -> Message fails ReadError {
  @read_size = 0
  var fields = Reader(@chain)
  message = @format(edit fields)
  @read_size = fields.place()
  message
}

// Removes the message that the last `read` returned. It does nothing if that read failed, or if its
// message has been accepted or backed out of.
pub fn Inbox.accept(edit self) {
  @chain.advance(@read_size) catch _ { never }
  @read_size = 0
}

// Leaves the message that was read where it is, so that `accept` won't remove it.
pub fn Inbox.back_out(edit self) { @read_size = 0 }

// Reads and accepts the first message, or returns none if it's incomplete.
pub fn Inbox.next(edit self) -> Message? fails ReadError {
  message = @read() catch ReadError { kind: :incomplete, .. } { return none }
  @accept()
  message
}

// Backs out, and hands over the chain, so that it can be changed or read in another format. The
// inbox is left with an empty one that has the same policy.
pub fn Inbox.take_chain(edit self) -> Chain {
  @read_size = 0
  empty = @chain.slice(0, 0) else never
  replace(edit @chain, empty)
}
