// Collects what arrives from a peer, and takes whole messages off its front.
//
// Running a format after every packet would slice and search its earlier fields each time. But a
// format is a stored function, whose answer depends only on its reads, and between tries the chain
// only grows. So a try that failed would fail the same way until one of its incomplete reads gets
// what it was waiting for, and the format isn't run again until then. If it passed on an incomplete
// list's error, it's taken to do so for each later item, and isn't run until the list is settled.
//
// A format is shown only the bytes within the limit. If they'd come one at a time, those would have
// had to settle the message, so later ones mustn't change its answer. But a format that catches an
// incomplete read could then cut a longer message short, so that one is run again on all the bytes.

pub module

must be proved
must only panic explicitly
must terminate

import ./chunkchain { Chain, Chunk }
import ./reader { Bookmark, ReadError, Reader }
import ./shortfall { Shortfall, all_remain }

// It's about the whole message, so it's reported at the start.
const over_limit = ReadError { kind: :too_long, at: 0 }

type LastTry =
  // There's been none, or its message has been accepted or backed out of.
  | settled
  | read(Size)
  | failed(ReadError, List<Shortfall>)
  // The message is incomplete at an item of a list, and is still short of the limit.
  | in_list(Bookmark)

// A chain, and the format of the messages in it. A format is a function that reads one message.
pub unique type Inbox<Message: Owned> {
  format: fn(edit Reader) -> Message fails ReadError,
  pub readonly chain: Chain,
  // The most bytes that one message may take.
  pub readonly limit: Int,
  last_try: LastTry = :settled,
}
  claim if @last_try is :read(size) { size <= @chain.size() and size <= @limit }
  claim every method { @limit == old @limit }

// The number of bytes that `accept` would remove.
pub spec fn Inbox.pending(self) -> Int {
  if @last_try is :read(size) { size } else { 0 }
}

// No chain can reach the default limit.
pub fn Inbox.new(
  take format: fn(edit Reader) -> Message fails ReadError,
  take chain: Chain = Chain(),
  limit: Int = Int.max_value(),
) -> Inbox<Message> {
  claim result.limit == limit

  Inbox { format, chain, limit }
}

pub fn Inbox.append(edit self, added: Chunk) {
  claim @chain.contents() == old @chain.contents() + added.bytes() and @pending() == old @pending()

  @chain.append(added)
}

pub fn Inbox.append_copy(edit self, bytes: [u8]) uses Random {
  claim @chain.contents() == old @chain.contents() + bytes and @pending() == old @pending()

  @chain.append_copy(bytes)
}

pub fn Inbox.append_chain(edit self, take other: Chain) uses Random {
  claim @chain.contents() == old @chain.contents() + old other.contents()
    and @pending() == old @pending()

  @chain.append_chain(other)
}

// Tries to read the first message, and leaves it in the chain.
pub fn Inbox.read(edit self) -> Message fails ReadError {
  claim identical(@chain, old @chain)
  claim if fails { @pending() == 0 }
  claim if succeeds { @pending() <= @limit }
  claim if fails ReadError { kind: :incomplete, .. } { @chain.size() < @limit }
  claim if @limit < 0 { fails ReadError { kind: :malformed, at: 0 } }

  if @limit < 0 { fail ReadError { kind: :malformed, at: 0 } }
  if edit @last_try is :failed(error, shortfalls) and all_remain(edit shortfalls, @chain) {
    fail @under_limit(error)
  }

  if @chain.size() < @limit and edit @last_try is :in_list(list) and list.remains(@chain) {
    fail list.error
  }

  if @run_format(min(@limit, @chain.size())) is some(message) { return message }
  @run_format(@chain.size()) else never
}

// Shows the format the chain's first bytes. Returns none if its answer can't be trusted, because it
// caught a read that was incomplete and the bytes that it wasn't shown might have settled that.
fn Inbox.run_format(edit self, shown: Size) -> Message? fails ReadError {
  require shown <= @chain.size()

  hides_bytes = shown < @chain.size()
  var fields = Reader.up_to(@chain, shown)
  message = @format(edit fields) catch reported {
    if @chain.size() < @limit and fields.take_bookmark(reported) is some(list) {
      @last_try = :in_list(list)
      fail reported
    }

    shortfalls = fields.into_shortfalls()
    error = final_error(reported, shortfalls)
    if hides_bytes and not shortfalls.is_empty() {
      if error.kind is not :incomplete { return none }
      @last_try = :failed(over_limit, [])  // Nothing that arrives can change this.
      fail over_limit
    }

    @last_try = :failed(error, shortfalls)
    fail @under_limit(error)
  }

  size = fields.place()
  shortfalls = fields.into_shortfalls()
  if hides_bytes and not shortfalls.is_empty() { return none }

  if size > @chain.size() { reader.was_replaced() }
  if size > @limit {
    @last_try = :failed(over_limit, shortfalls)
    fail over_limit
  }

  @last_try = :read(size)
  some(message)
}

// A message isn't waited for once as many bytes as the limit have arrived.
fn Inbox.under_limit(self, error: ReadError) -> ReadError {
  if error.kind is :incomplete and @chain.size() >= @limit { over_limit } else { error }
}

// A format may read inside one of its fields, with a reader of its own. If that runs out of bytes,
// no packet can mend it, and to call it incomplete would have the user wait for ever.
fn final_error(reported: ReadError, shortfalls: [Shortfall]) -> ReadError {
  is_hopeless = reported.kind is :incomplete and shortfalls.is_empty()
  if is_hopeless { ReadError { ..reported, kind: :malformed } } else { reported }
}

// Removes the message that the last `read` returned. It does nothing if that read failed, or if its
// message has been accepted or backed out of.
pub fn Inbox.accept(edit self) {
  claim @chain.contents() == (old @chain.contents())[old @pending()..] and @pending() == 0
  claim @chain.large_copies() == old @chain.large_copies()

  :read(size) = @last_try else return
  @chain.advance(size) catch _ { never }
  @last_try = :settled
}

// Leaves the message that was read where it is, so that `accept` won't remove it.
pub fn Inbox.back_out(edit self) {
  claim identical(@chain, old @chain) and @pending() == 0

  if @last_try is :read(_) { @last_try = :settled }
}

// Reads and accepts the first message, or returns none if it's incomplete.
pub fn Inbox.next(edit self) -> Message? fails ReadError {
  claim if fails or result is none { identical(@chain, old @chain) }
  claim if succeeds { old @chain.size() - @chain.size() <= @limit }
  claim if succeeds and result is none { @chain.size() < @limit }

  message = @read() catch ReadError { kind: :incomplete, .. } { return none }
  @accept()
  message
}

// Backs out, and hands over the chain, so that it can be changed or read in another format. The
// inbox is left with an empty one that has the same policy, and keeps its limit.
pub fn Inbox.take_chain(edit self) -> Chain {
  claim identical(result, old @chain) and @chain.is_empty() and @last_try is :settled

  @last_try = :settled
  empty = @chain.slice(0, 0) else never
  replace(edit @chain, empty)
}
