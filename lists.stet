// Reads lists. An item is read by a stored function, just as a message is.

part of reader

// Neither the bytes that arrive nor a message's limit can bound the number of items that have no
// bytes. Without this, a peer's count of them could use up all of memory.
const max_empty_items = 1 << 16

// Reads count items, or none if it's negative, as a loop over 0..count would.
pub fn Reader.list<Item: Owned>(
  edit self,
  count: i128,
  take read_item: fn(edit Reader) -> Item fails ReadError,
) -> List<Item> fails ReadError {
  claim if succeeds { result.size == max(count, 0) }

  @items(count, read_item, none)
}

// Reads items up to and including the first one that's recognized as the last.
pub fn Reader.list_until<Item: Owned>(
  edit self,
  take read_item: fn(edit Reader) -> Item fails ReadError,
  take is_last: fn(Item) -> Bool,
) -> List<Item> fails ReadError {
  @items(i128.max_value(), read_item, is_last)
}

fn Reader.items<Item: Owned>(
  edit self,
  max_count: i128,
  take read_item: fn(edit Reader) -> Item fails ReadError,
  take is_last: (fn(Item) -> Bool)?,
) -> List<Item> fails ReadError {
  claim if succeeds and is_last is none { result.size == max(max_count, 0) }

  start = @place
  var items = List<Item>()
  while items.size < max_count {
    decreases max_count - items.size

    item_start = @place
    item = @item(read_item) catch error {
      @place = start
      fail error
    }

    ends_list = is_last is some(recognizes) and recognizes(item)
    items.push(item)
    if ends_list or items.size == max_count { break }
    if @place == item_start {
      if @empty_items >= max_empty_items {
        @place = start
        fail ReadError { kind: :too_long, at: item_start }
      }

      @empty_items += 1
    }
  }

  items
}

// An item gets a reader of its own, so this one keeps its chain and its end whatever the user does.
fn Reader.item<Item: Owned>(edit self, read_item: fn(edit Reader) -> Item fails ReadError) -> Item
    fails ReadError {
  var fields = Reader { chain: @chain, place: @place, end: @end, empty_items: @empty_items }
  item = read_item(edit fields) catch error {
    @shortfalls.append(fields.into_shortfalls())
    fail error
  }

  if not @place <= fields.place <= @end { was_replaced() }
  (@place, @empty_items) = (fields.place, fields.empty_items)
  @shortfalls.append(fields.into_shortfalls())
  item
}
