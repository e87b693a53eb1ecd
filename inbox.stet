// Collects what arrives from a peer, and takes whole messages off its front.

pub module

must be proved
must only panic explicitly
must terminate

import ./chunkchain { Chain, Chunk }
import ./failure { Failure, Outlook }
import ./reader { ReadError, Reader }

// It's about the whole message, so it's reported at the start.
const over_limit = ReadError { kind: :too_long, at: 0 }

// A message comes with the number of bytes that it takes.
type Answer<Message: Owned> = message(Message, Size) | failed(ReadError)

// What came of running a format once.
type Run<Message: Owned> { answer: Answer<Message>, outlook: Outlook }

type LastTry =
  // There's been none, or its message has been accepted or backed out of.
  | forgotten
  | read(Size)
  | failed(Failure)

// A chain, and the format of the messages in it. A format is a function that reads one message.
pub unique type Inbox<Message: Owned> {
  format: fn(edit Reader) -> Message fails ReadError,
  pub readonly chain: Chain,
  // The most bytes that one message may take.
  pub readonly limit: Int,
  last_try: LastTry = :forgotten,
}
  claim if @last_try is :read(size) { size <= @chain.size() and size <= @limit }
  claim every method { @limit == old @limit }

// The number of bytes that `accept` would remove.
pub spec fn Inbox.pending(self) -> Int {
  if @last_try is :read(size) { size } else { 0 }
}

// No chain can reach the default limit.
pub fn Inbox.new(
  take format: fn(edit Reader) -> Message fails ReadError,
  take chain: Chain = Chain(),
  limit: Int = Int.max_value(),
) -> Inbox<Message> {
  claim result.limit == limit

  Inbox { format, chain, limit }
}

pub fn Inbox.append(edit self, added: Chunk) {
  claim @chain.contents() == old @chain.contents() + added.bytes() and @pending() == old @pending()

  @chain.append(added)
}

pub fn Inbox.append_copy(edit self, bytes: [u8]) uses Random {
  claim @chain.contents() == old @chain.contents() + bytes and @pending() == old @pending()

  @chain.append_copy(bytes)
}

pub fn Inbox.append_chain(edit self, take other: Chain) uses Random {
  claim @chain.contents() == old @chain.contents() + old other.contents()
    and @pending() == old @pending()

  @chain.append_chain(other)
}

// Tries to read the first message, and leaves it in the chain.
pub fn Inbox.read(edit self) -> Message fails ReadError {
  claim identical(@chain, old @chain)
  claim if fails { @pending() == 0 }
  claim if succeeds { @pending() <= @limit }
  claim if fails ReadError { kind: :incomplete, .. } { @chain.size() < @limit }
  claim if @limit < 0 { fails ReadError { kind: :malformed, at: 0 } }

  if @limit < 0 { fail ReadError { kind: :malformed, at: 0 } }
  if @repeated_error() is some(error) {
    fail if @is_over_limit(:failed(error)) { over_limit } else { error }
  }

  var run = @trusted_run()
  if @is_over_limit(run.answer) {
    run.answer = :failed(over_limit)
    run.outlook.drop_bookmark()  // The error is no longer a list's.
  }

  @record(run)
}

// Returns the last try's error, if running the format again would only repeat it.
inline fn Inbox.repeated_error(edit self) -> ReadError? {
  :failed(last) = edit @last_try else return none

  // Carrying on with a list would show its items the bytes beyond the limit.
  if last.outlook.has_bookmark() and @chain.size() >= @limit { return none }
  if last.stands(@chain) { last.error } else { none }
}

// A message is refused if it's larger than the limit, or can only end beyond it.
inline fn Inbox.is_over_limit(self, answer: Answer<Message>) -> Bool {
  match answer {
    :message(_, size) => size > @limit
    :failed(error) => error.kind is :incomplete and @chain.size() >= @limit
  }
}

// Runs the format on the bytes within the limit. If they'd come one at a time, those would have had
// to decide the message, so later ones mustn't change its answer. But a format that goes on past an
// incomplete read could then cut a longer message short, so that one is run again on all the bytes.
inline fn Inbox.trusted_run(self) -> Run<Message> {
  require @limit >= 0

  var run = @run_format(min(@limit, @chain.size()))
  if @chain.size() > @limit and run.outlook is :open(_, _) {
    if run.answer is :failed(ReadError { kind: :incomplete, .. }) {
      run.outlook = :final  // What it's waiting for is beyond the limit, so it never sees that.
    } else {
      run = @run_format(@chain.size())
    }
  }

  if run.answer is :message(_, size) and size > @chain.size() { reader.was_replaced() }
  run
}

// Runs the format on the chain's first bytes, as though no others had arrived.
inline fn Inbox.run_format(self, shown: Size) -> Run<Message> {
  require shown <= @chain.size()

  var fields = Reader.up_to(@chain, shown)
  message = @format(edit fields) catch reported {
    Failure { error, outlook } = fields.into_failure(reported)
    return Run { answer: :failed(error), outlook }
  }

  Run { answer: :message(message, fields.place()), outlook: fields.into_outlook() }
}

// Remembers a run for `accept` or for the next try, and gives its answer.
inline fn Inbox.record(edit self, take run: Run<Message>) -> Message fails ReadError {
  proved require run.answer is not :message(_, size) or size <= min(@chain.size(), @limit)

  Run { answer, outlook } = take run
  match take answer {
    :message(message, size) => {
      @last_try = :read(size)
      message
    }
    :failed(error) => {
      @last_try = :failed(Failure { error, outlook })
      fail error
    }
  }
}

// Removes the message that the last `read` returned. It does nothing if that read failed, or if its
// message has been accepted or backed out of.
pub fn Inbox.accept(edit self) {
  claim @chain.contents() == (old @chain.contents())[old @pending()..] and @pending() == 0
  claim @chain.large_copies() == old @chain.large_copies()

  :read(size) = @last_try else return
  @chain.advance(size) catch _ { never }
  @last_try = :forgotten
}

// Leaves the message that was read where it is, so that `accept` won't remove it.
pub fn Inbox.back_out(edit self) {
  claim identical(@chain, old @chain) and @pending() == 0

  if @last_try is :read(_) { @last_try = :forgotten }
}

// Reads and accepts the first message, or returns none if it's incomplete.
pub fn Inbox.next(edit self) -> Message? fails ReadError {
  claim if fails or result is none { identical(@chain, old @chain) }
  claim if succeeds { old @chain.size() - @chain.size() <= @limit }
  claim if succeeds and result is none { @chain.size() < @limit }

  message = @read() catch ReadError { kind: :incomplete, .. } { return none }
  @accept()
  message
}

// Backs out, and hands over the chain, so that it can be changed or read in another format. The
// inbox is left with an empty one that has the same policy, and keeps its limit.
pub fn Inbox.take_chain(edit self) -> Chain {
  claim identical(result, old @chain) and @chain.is_empty() and @last_try is :forgotten

  @last_try = :forgotten
  empty = @chain.slice(0, 0) else never
  replace(edit @chain, empty)
}
