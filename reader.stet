// Reads a message's fields in order, from the front of a chain.
//
// A width or a count of bytes is an i128, since both a u64 and an Int widen to that. So a format
// can pass on any number that it has read, with no conversion that a peer could make panic.

pub module

must be proved
must only panic explicitly
must terminate

part lists

import leb128
import ./chunkchain { ByteOrder, Chain, CountKind, Width, number_in, twos_complement }
import ./failure { Failure, Outlook }
import ./matcher { Matcher }
import ./shortfall { Shortfall, Watch }
import ./verdict

// `Reader.reports` names this type, so a user's claims need it too, and its own module is private.
pub type Verdict = verdict.Verdict

// Only an incomplete field can be mended by more bytes.
pub type ReadErrorKind = incomplete | too_long | malformed

// A field couldn't be read. It starts `at` bytes into the message.
pub data ReadError { kind: ReadErrorKind, at: Size }

ReadError is Shown {
  fn text(self) -> Text {
    problem = match @kind {
      :incomplete => "incomplete"
      :too_long => "too long"
      :malformed => "malformed"
    }

    "the field at byte {@at} is {problem}"
  }
}

// A place in a chain, which it borrows and never changes. A read moves the place past its field, or
// fails and leaves it where it was. It's unique so that a copy can't hide a shortfall from an
// inbox.
pub unique type Reader {
  chain: read Chain,
  place: Size = 0,
  // Bytes from here on are treated as though they hadn't arrived.
  end: Size,
  // What the reads that have been incomplete are waiting for.
  outlook: Outlook = :final,
  // The number of items that have had no bytes, and haven't been the last of their lists.
  empty_items: Size = 0,
}
  claim @place <= @end <= @chain.size()
  // For why lists are left out, see `read_list`.
  claim every method except [list, list_until] {
    identical(@chain, old @chain) and @end == old @end
  }
  claim every method except [list, list_until] {
    if fails { @place == old @place }
  }

// The bytes that have arrived and haven't been read, in terms of which the claims are written.
pub spec fn Reader.rest(self) -> [u8] { @chain.contents()[@place..@end] }

// The bytes that have been read since the reader was at an earlier place.
pub spec fn Reader.since(self, place: Int) -> [u8] { @chain.contents()[place..@place] }

// Whether an error is of the right kind, and says where the next field starts.
pub spec fn Reader.reports(self, error: ReadError, outcome: Verdict) -> Bool {
  outcome == :failed(error.kind) and error.at == @place
}

// Whether a field has these bytes, and was made as a slice is, without a large copy.
pub spec fn Reader.gives(self, field: Chain, bytes: [u8]) -> Bool {
  field.contents() == bytes and field.is_cut_from(@chain, shared_pieces: @chain.piece_count())
}

pub fn Reader.new(chain: Chain) -> Reader {
  claim result.place == 0 and result.rest() == chain.contents()

  Reader { chain, end: chain.size() }
}

// A reader that sees only the chain's first bytes. Unlike a slice, it takes no time to make.
internal fn Reader.up_to(chain: Chain, end: Size) -> Reader {
  require end <= chain.size()
  claim result.place == 0 and result.rest() == chain.contents()[..end]

  Reader { chain, end }
}

// The number of bytes that have been read.
pub fn Reader.place(self) -> Size { @place }

// The number of bytes that have arrived and haven't been read. It's private so that a message can't
// depend on how its bytes were cut into packets.
fn Reader.unread(self) -> Size { @end - @place }

fn Reader.error(self, kind: ReadErrorKind) -> ReadError { ReadError { kind, at: @place } }

// Notes that the next field is incomplete until it has `size` bytes, or what's watched for arrives.
fn Reader.incomplete(edit self, size: i128, take watch: Watch = :nothing) -> ReadError {
  require 0 <= size <= u64.max_value()
  proved require watch.fits(@end, @place + size)

  @outlook.add(Shortfall(@end, size + @place, watch))
  @error(:incomplete)
}

// Fails as incomplete unless the next field's `size` bytes have all arrived.
inline fn Reader.need(edit self, size: i128) fails ReadError {
  require size >= 0

  // No chain can reach the largest u64, so waiting for that many bytes is waiting for any more.
  if size > @unread() { fail @incomplete(min(size, u64.max_value())) }
}

// Passes over some bytes that have arrived, and returns them.
inline fn Reader.take_bytes(edit self, count: Size) -> Chain {
  require count <= @unread()

  start = @place
  @place += count
  @chain.slice(start, @place) else never
}

// Whether more bytes could mend an error. A format may read inside one of its fields, with a reader
// of its own. If that's the one that ran out of bytes, no packet can help.
fn Reader.awaits_bytes(self, error: ReadError) -> Bool {
  error.kind is :incomplete and @outlook is not :final
}

// What could change the answer of the format that has used this reader.
internal inline fn Reader.into_outlook(take self) -> Outlook { take @outlook }

// What an inbox is to report and remember, once a format has failed with this reader.
internal inline fn Reader.into_failure(take self, reported: ReadError) -> Failure {
  // If no bytes could mend it, to call it incomplete would have the user wait for ever.
  is_hopeless = reported.kind is :incomplete and not @awaits_bytes(reported)
  error = if is_hopeless { ReadError { ..reported, kind: :malformed } } else { reported }

  if @outlook is :open(_, some(list)) and not list.is_passed_on(error, @place) {
    @outlook.drop_bookmark()
  }

  Failure { error, outlook: take @outlook }
}

// No read can go past the end, but a proof can't see that the user's code only makes reads.
internal fn was_replaced() -> never { panic("a format replaced the reader that it was given") }

// Reads an integer of 1 to 8 bytes. Any other width is malformed.
pub inline fn Reader.unsigned(edit self, width: i128, order: ByteOrder) -> u64 fails ReadError {
  spec outcome = verdict.for_integer(old @rest(), width)
  claim if fails ReadError(error) { @reports(error, outcome) }
  claim if succeeds { outcome == :whole(@place - old @place) }
  claim if succeeds { result == number_in(@since(old @place), order) }

  size = @checked_width(width)
  value = @peek_unsigned(size, order)
  @place += size
  value
}

inline fn Reader.checked_width(self, width: i128) -> Width fails ReadError {
  if 1 <= width <= 8 { Width(width) } else { fail @error(:malformed) }
}

inline fn Reader.peek_unsigned(edit self, width: Width, order: ByteOrder) -> u64 fails ReadError {
  @need(width)
  @chain.unsigned(@place, width, order) else never
}

// Reads an integer in two's complement.
pub inline fn Reader.signed(edit self, width: i128, order: ByteOrder) -> Int fails ReadError {
  spec outcome = verdict.for_integer(old @rest(), width)
  claim if fails ReadError(error) { @reports(error, outcome) }
  claim if succeeds { outcome == :whole(@place - old @place) }
  claim if succeeds {
    result == twos_complement(number_in(@since(old @place), order), width)
  }

  size = @checked_width(width)
  @need(size)
  value = @chain.signed(@place, size, order) else never
  @place += size
  value
}

// Reads a varint, which may be padded. A tenth byte above 1 is malformed.
pub fn Reader.varint(edit self) -> u64 fails ReadError {
  spec outcome = verdict.for_varint(old @rest())
  claim if fails ReadError(error) { @reports(error, outcome) }
  claim if succeeds { outcome == :whole(@place - old @place) }
  claim if succeeds { result == verdict.count_in(@since(old @place), :varint) }

  (value, size) = @peek_varint()
  @place += size
  value
}

// Reads a varint in zigzag form, which counts 0, -1, 1, -2 and so on.
pub fn Reader.signed_varint(edit self) -> Int fails ReadError {
  spec outcome = verdict.for_varint(old @rest())
  claim if fails ReadError(error) { @reports(error, outcome) }
  claim if succeeds { outcome == :whole(@place - old @place) }
  claim if succeeds {
    leb128.zigzag(result) == verdict.count_in(@since(old @place), :varint)
  }

  leb128.from_zigzag(@varint())
}

// Returns the next varint and its size.
inline fn Reader.peek_varint(edit self) -> (u64, Size) fails ReadError {
  spec outcome = verdict.for_varint(old @rest())
  claim if fails ReadError(error) { @reports(error, outcome) }
  claim if succeeds { outcome == :whole(result.1) }
  claim if succeeds { result.0 == verdict.count_in(@rest()[..result.1], :varint) }

  var gathered = [u8(0); leb128.max_size], continued = 0
  while continued < leb128.max_size {
    // Each byte so far says that another follows.
    invariant every k in 0..continued { gathered[k] == @rest()[k] >= 0x80 }
    decreases leb128.max_size - continued

    if continued >= @unread() {
      proof verdict.varint_ends_at(@rest(), 0, continued)
      fail @incomplete(continued + 1)
    }

    gathered[continued] = @chain.get(@place + continued) else never
    if gathered[continued] < 0x80 { break }
    continued += 1
  }

  proof verdict.varint_ends_at(@rest(), 0, continued)
  proof verdict.varint_ends_at(gathered, 0, continued)
  var size = 0
  value = leb128.read(gathered, edit size) else fail @error(:malformed)
  proof verdict.varints_agree(gathered, @rest()[..size], size)
  (value, size)
}

// Returns the next count bytes, as a slice of the chain.
pub inline fn Reader.bytes(edit self, count: i128) -> Chain fails ReadError {
  spec outcome = verdict.for_bytes(old @rest(), count)
  claim if fails ReadError(error) { @reports(error, outcome) }
  claim if succeeds { outcome == :whole(@place - old @place) }
  claim if succeeds { @gives(result, @since(old @place)) }

  @take_bytes(@checked_count(count))
}

pub fn Reader.skip(edit self, count: i128) fails ReadError {
  spec outcome = verdict.for_bytes(old @rest(), count)
  claim if fails ReadError(error) { @reports(error, outcome) }
  claim if succeeds { outcome == :whole(@place - old @place) }

  @place += @checked_count(count)
}

// Returns a number of bytes that have all arrived.
inline fn Reader.checked_count(edit self, count: i128) -> Size fails ReadError {
  if count < 0 { fail @error(:malformed) }
  @need(count)
  Size(count)
}

// Passes over bytes that must come next. They're malformed as soon as one that has arrived differs.
pub fn Reader.literal(edit self, expected: [u8]) fails ReadError {
  spec outcome = verdict.for_literal(old @rest(), expected)
  claim if fails ReadError(error) { @reports(error, outcome) }
  claim if succeeds { outcome == :whole(@place - old @place) }

  if not @chain.agrees_with(expected.first_items(@unread()), @place) { fail @error(:malformed) }
  if expected.size > @unread() { fail @incomplete(expected.size, :mismatch(expected, @place)) }
  @place += expected.size
}

// Reads a count, and returns that many bytes. A count above the limit is too long, whether or not
// any of those bytes have arrived.
pub fn Reader.counted(edit self, kind: CountKind, limit: Int) -> Chain fails ReadError {
  spec outcome = verdict.for_counted(old @rest(), kind, limit)
  claim if fails ReadError(error) { @reports(error, outcome) }
  claim if succeeds { outcome == :whole(@place - old @place) }
  claim if succeeds {
    verdict.for_count(old @rest(), kind) is :whole(size)
      and @gives(result, @since(old @place + size))
  }

  claim if succeeds { result.size() <= limit }

  if limit < 0 { fail @error(:malformed) }
  (count, count_size) = match kind {
    :fixed(width, order) => (@peek_unsigned(width, order), width)
    :varint => @peek_varint()
  }

  if count > u64(limit) { fail @error(:too_long) }

  // The place stays at the count until the body has arrived, since that's where the field starts.
  @need(i128(count) + count_size)
  @place += count_size
  @take_bytes(Size(count))
}

// Returns the bytes before the first match of a delimiter, and passes over that too. The limit is
// on the field alone, and no search goes further than it allows.
pub fn Reader.delimited(edit self, delimiter: [u8], limit: Int) -> Chain fails ReadError {
  spec outcome = verdict.for_delimited(old @rest(), delimiter, limit)
  claim if fails ReadError(error) { @reports(error, outcome) }
  claim if succeeds { outcome == :whole(@place - old @place) }
  claim if succeeds {
    @gives(result, (old @rest())[..@place - old @place - delimiter.size])
  }

  claim if succeeds { result.size() <= limit }
  claim if fails ReadError { kind: :incomplete, .. } { @rest().size < limit + delimiter.size }

  if limit < 0 { fail @error(:malformed) }
  if delimiter.is_empty() { return @take_bytes(0) }

  window = i128(limit) + delimiter.size
  var search = Matcher(delimiter)
  search_end = @place + Int(min(window, @unread()))
  proof chunkchain.appears_in_part(@rest(), 0, @chain.contents()[@place..search_end], delimiter)
  match_end = @chain.feed(edit search, delimiter, @place, search_end) else {
    if window <= @unread() { fail @error(:too_long) }
    fail @incomplete(window, :delimiter(delimiter, search))
  }

  field = @take_bytes(match_end - delimiter.size - @place)
  @place = match_end
  field
}
