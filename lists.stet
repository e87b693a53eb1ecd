// Reads lists. An item is read by a stored function, just as a message is, so an inbox can keep
// that function and carry on with an incomplete list, without running the whole format again.

part of reader

// Neither the bytes that arrive nor a message's limit can bound the number of items that have no
// bytes. Without this, a peer's count of them could use up all of memory.
const max_empty_items = 1 << 16

// What's left of a list. Its type doesn't say what the items are, so that an inbox can keep it.
type Remainder {
  // The number of items that are left, if the list has a count.
  count: i128?,
  // Reads those items, and drops them.
  pass_over: fn(edit Reader, Remainder) fails ReadError,
}

// Reads count items, or none if it's negative, as a loop over 0..count would.
pub fn Reader.list<Item: Owned>(
  edit self,
  count: i128,
  take read_item: fn(edit Reader) -> Item fails ReadError,
) -> List<Item> fails ReadError {
  read_list(edit self, count, read_item, none)
}

// Reads items up to and including the first one that's recognized as the last.
pub fn Reader.list_until<Item: Owned>(
  edit self,
  take read_item: fn(edit Reader) -> Item fails ReadError,
  take is_last: fn(Item) -> Bool,
) -> List<Item> fails ReadError {
  read_list(edit self, none, read_item, is_last)
}

// Reads a whole list. Its remainder gets a copy of the two functions, to carry on with later.
//
// The prover forces this shape. It can't read a stored function that only unused code makes, as
// `pass_over` is in a program that reads no list. So that's made here, and the claims are on
// `items`. For the same reason, the two can't share a record, and `items` has to take `read_item`.
inline fn read_list<Item: Owned>(
  edit reader: Reader,
  count: i128?,
  take read_item: fn(edit Reader) -> Item fails ReadError,
  is_last: (fn(Item) -> Bool)?,
) -> List<Item> fails ReadError {
  whole = Remainder { count, pass_over: pass_items<Item>(_, _, read_item, is_last) }
  reader.items(whole, read_item, is_last)
}

fn pass_items<Item: Owned>(
  edit reader: Reader,
  rest: Remainder,
  take read_item: fn(edit Reader) -> Item fails ReadError,
  is_last: (fn(Item) -> Bool)?,
) fails ReadError {
  _ = reader.items(rest, read_item, is_last)
}

fn Reader.items<Item: Owned>(
  edit self,
  take rest: Remainder,
  take read_item: fn(edit Reader) -> Item fails ReadError,
  is_last: (fn(Item) -> Bool)?,
) -> List<Item> fails ReadError {
  claim if succeeds and is_last is none and old rest.count is some(count) {
    result.size == max(count, 0)
  }

  start = @place
  var items = List<Item>()
  {
    while not rest.is_empty() {
      decreases Size.largest() - items.size

      item_start = @place
      item = @item(read_item, rest)
      if edit rest.count is some(count) { count -= 1 }
      ends_list = (is_last is some(recognizes) and recognizes(item)) or rest.is_empty()
      items.push(item)
      if ends_list { break }
      if @place == item_start { @count_empty_item() }
    }
  } catch error {
    @place = start
    fail error
  }

  items
}

fn Remainder.is_empty(self) -> Bool { @count is some(count) and count <= 0 }

// The last item of a list isn't counted, since no more can follow it.
fn Reader.count_empty_item(edit self) fails ReadError {
  if @empty_items >= max_empty_items { fail @error(:too_long) }
  @empty_items += 1
}

// An item gets a reader of its own, so this one keeps its chain and its end whatever the user does.
fn Reader.item<Item: Owned>(
  edit self,
  read_item: fn(edit Reader) -> Item fails ReadError,
  rest: Remainder,
) -> Item fails ReadError {
  var fields = Reader { chain: @chain, place: @place, end: @end, empty_items: @empty_items }
  item = read_item(edit fields) catch error {
    @note_failed_item(fields, error, rest)
    fail error
  }

  if not @place <= fields.place <= @end { was_replaced() }
  (@place, @empty_items) = (fields.place, fields.empty_items)
  @outlook.add_all(fields.into_outlook())
  item
}

// Leaves a bookmark at an item that's waiting for bytes. But if an earlier read was incomplete,
// more bytes may change everything that came after it, so there's no carrying on from here.
fn Reader.note_failed_item(edit self, take item: Reader, error: ReadError, rest: Remainder) {
  can_carry_on = item.awaits_bytes(error) and @outlook is :final
  @outlook.add_all(item.into_outlook())
  if can_carry_on and edit @outlook is :open(_, bookmark) {
    bookmark = Box.of(Bookmark { place: @place, empty_items: @empty_items, rest, error })
  }
}

// The item at which a list was incomplete. It holds none of the earlier items, whose type an inbox
// doesn't know, so the format reads those again once the list is whole.
internal type Bookmark { place: Size, empty_items: Size, rest: Remainder, error: ReadError }

// Whether a format that has failed with this error, at this place, just passed on the list's.
//
// A format that rewrites errors often reports the start of the message or of the list. While the
// list is at its first item, that can't be told from passing the error on.
fn Bookmark.is_passed_on(self, reported: ReadError, format_place: Size) -> Bool {
  reported == @error and @place > format_place
}

// Reads on from here, and returns the failure of the item that's now incomplete. Returns none if
// the format has to be run again, as when the list is whole or refused.
internal fn Bookmark.next_failure(self, chain: Chain) -> Failure? {
  if @place > chain.size() { return none }

  var fields = Reader { chain, place: @place, end: chain.size(), empty_items: @empty_items }
  @rest.pass_over(edit fields, @rest) catch error {
    if fields.outlook.has_bookmark() { return Failure { error, outlook: fields.into_outlook() } }
  }

  none
}
