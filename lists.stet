// Reads lists. An item is read by a stored function, just as a message is, so an inbox can keep
// that function and carry on with an incomplete list, without running the whole format again.

part of reader

// Neither the bytes that arrive nor a message's limit can bound the number of items that have no
// bytes. Without this, a peer's count of them could use up all of memory.
const max_empty_items = 1 << 16

// Reads count items, or none if it's negative, as a loop over 0..count would.
pub fn Reader.list<Item: Owned>(
  edit self,
  count: i128,
  take read_item: fn(edit Reader) -> Item fails ReadError,
) -> List<Item> fails ReadError {
  @items(count, read_item, none, pass_items<Item>(_, _, read_item, none))
}

// Reads items up to and including the first one that's recognized as the last.
pub fn Reader.list_until<Item: Owned>(
  edit self,
  take read_item: fn(edit Reader) -> Item fails ReadError,
  take is_last: fn(Item) -> Bool,
) -> List<Item> fails ReadError {
  @items(i128.max_value(), read_item, is_last, pass_items<Item>(_, _, read_item, is_last))
}

// Passes over up to some number of a list's items. Its type doesn't say what they are.
type PassItems = fn(edit Reader, i128) fails ReadError

fn pass_items<Item: Owned>(
  edit reader: Reader,
  max_count: i128,
  take read_item: fn(edit Reader) -> Item fails ReadError,
  is_last: (fn(Item) -> Bool)?,
) fails ReadError {
  _ = reader.items(max_count, read_item, is_last, pass_items<Item>(_, _, read_item, is_last))
}

// Its callers make `pass`, since a proof can't read a stored function that only unused code makes,
// and so this couldn't be proved in a program that reads no list.
fn Reader.items<Item: Owned>(
  edit self,
  max_count: i128,
  take read_item: fn(edit Reader) -> Item fails ReadError,
  is_last: (fn(Item) -> Bool)?,
  take pass: PassItems,
) -> List<Item> fails ReadError {
  claim if succeeds and is_last is none { result.size == max(max_count, 0) }

  start = @place
  var items = List<Item>()
  while items.size < max_count {
    decreases max_count - items.size

    (item_start, is_settled_so_far) = (@place, @outlook is :final)
    item = @item(read_item) catch error {
      // If an earlier read was incomplete, more bytes may change everything that came after it.
      if is_settled_so_far and @awaits_bytes(error) {
        @set_bookmark(error, max_count - items.size, pass)
      }

      @place = start
      fail error
    }

    ends_list = is_last is some(recognizes) and recognizes(item)
    items.push(item)
    if ends_list or items.size == max_count { break }
    if @place == item_start {
      if @empty_items >= max_empty_items {
        @place = start
        fail ReadError { kind: :too_long, at: item_start }
      }

      @empty_items += 1
    }
  }

  items
}

// An item gets a reader of its own, so this one keeps its chain and its end whatever the user does.
fn Reader.item<Item: Owned>(edit self, read_item: fn(edit Reader) -> Item fails ReadError) -> Item
    fails ReadError {
  var fields = Reader { chain: @chain, place: @place, end: @end, empty_items: @empty_items }
  item = read_item(edit fields) catch error {
    @outlook.add_all(fields.into_outlook())
    fail error
  }

  if not @place <= fields.place <= @end { was_replaced() }
  (@place, @empty_items) = (fields.place, fields.empty_items)
  @outlook.add_all(fields.into_outlook())
  item
}

// The item at which a list was incomplete. It holds none of the earlier items, whose type an inbox
// doesn't know, so the format reads those again once the list is whole.
internal type Bookmark {
  place: Size,
  empty_items: Size,
  // The most items that the list may still have, including this one.
  max_count: i128,
  pass: PassItems,
  error: ReadError,
}

fn Reader.set_bookmark(edit self, error: ReadError, max_count: i128, take pass: PassItems) {
  :open(_, bookmark) = edit @outlook else return
  bookmark = Box.of(Bookmark { place: @place, empty_items: @empty_items, max_count, pass, error })
}

// Whether a format that has failed with this error, at this place, just passed on the list's.
//
// A format that rewrites errors often reports the start of the message or of the list. While the
// list is at its first item, that can't be told from passing the error on.
fn Bookmark.is_passed_on(self, reported: ReadError, format_place: Size) -> Bool {
  reported == @error and @place > format_place
}

// Reads on from here, and returns the failure of the item that's now incomplete. Returns none if
// the format has to be run again, as when the list is whole or refused.
internal fn Bookmark.next_failure(self, chain: Chain) -> Failure? {
  if @place > chain.size() { return none }

  var rest = Reader { chain, place: @place, end: chain.size(), empty_items: @empty_items }
  @pass(edit rest, @max_count) catch error {
    if rest.outlook.has_bookmark() { return Failure { error, outlook: rest.into_outlook() } }
  }

  none
}
