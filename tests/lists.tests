import chunkchain { Chain, Inbox, ReadError, Reader }
import ./helpers { arrived, cut_up, flat, hex, integer_inside }

fn word(edit reader: Reader) -> Text { flat(reader.delimited(",", 3)).utf8_lossy() }

fn is_empty(text: Text) -> Bool { text.is_empty() }

fn counted_words(edit reader: Reader) -> List<Text> {
  words = reader.list(reader.unsigned(1, :big), word)
  reader.literal("!")
  words
}

fn ended_words(edit reader: Reader) -> List<Text> { reader.list_until(word, is_empty) }

// A test that uses this runs once for each way of cutting the bytes. It tries after each packet.
fn cut_anyhow<Message: Owned>(edit inbox: Inbox<Message>, bytes: [u8]) {
  seams = each(0..1 << (bytes.size - 1))
  var start = 0
  for end in 1..bytes.size {
    if ((seams >> (end - 1)) & 1) == 0 { continue }
    inbox.append_copy(bytes[start..end])
    start = end
    expect inbox.next() is none
  }

  inbox.append_copy(bytes[start..])
}

test "a list has as many items as its count, however it's cut" {
  (count, text, words) = each<(u8, Str, List<Text>)>((2, "ab,c,!", ["ab", "c"]), (0, "!", []))
  var inbox = Inbox(counted_words)
  cut_anyhow(edit inbox, concat([[count], text]))
  expect (try inbox.next()) == words and inbox.chain.is_empty()
}

test "a failure in or after a list is at its field, and consumes nothing, however it's cut" {
  (text, expected) = each(
    ("ab,c", ReadError { kind: :incomplete, at: 4 }),
    ("ab,cdef", ReadError { kind: :too_long, at: 4 }),
    ("ab,c,?", ReadError { kind: :malformed, at: 6 }),
  )
  bytes = concat([hex("02"), text])
  var inbox = Inbox(counted_words)
  cut_anyhow(edit inbox, bytes)
  expect inbox.read() fails ReadError(error) and error == expected
  inbox.accept()
  expect flat(inbox.chain) == bytes
}

test "a list goes up to and includes its last item, however it's cut" {
  var inbox = Inbox(ended_words)
  cut_anyhow(edit inbox, "a,b,c,,")
  inbox.append_copy("d,")
  expect inbox.read() == ["a", "b", "c", ""] and inbox.chain.size() == 9
  inbox.accept()
  expect inbox.read() fails ReadError { kind: :incomplete, at: 2 }
}

test "a list counts toward its message's limit, however it's cut" {
  var exact = Inbox(ended_words, arrived("a,b,c,,"), limit: 7), short = Inbox(ended_words, limit: 6)
  expect exact.read().size == 4
  cut_anyhow(edit short, "a,b,c,")
  expect short.read() fails ReadError { kind: :too_long, at: 0 }
  short.append_copy(",")
  expect short.read() fails ReadError { kind: :too_long, at: 0 }
}

test "a list's count may be any integer, and a list that fails keeps the place" {
  chain = arrived("-a,b,c")
  var reader = Reader(chain)
  reader.skip(1)
  expect reader.list(each<i128>(0, -1, Int.min_value()), word) == []
  expect reader.list(u64.max_value(), word) fails ReadError { kind: :incomplete, at: 5 }
  expect reader.place() == 1 and reader.list(2, word) == ["a", "b"]
}

fn word_place(edit reader: Reader) -> Size {
  place = reader.place()
  _ = word(edit reader)
  place
}

test "an item's places count from the start of the message" {
  chain = arrived("-a,bc,,")
  var reader = Reader(chain)
  reader.skip(1)
  expect reader.list(3, word_place) == [1, 3, 6]
}

fn nested_bytes(edit reader: Reader) -> List<u64> { reader.list(9, integer_inside(_, 1)) }

test "an item's field that's too short for what's inside it is malformed, however it's cut" {
  var inbox = Inbox(nested_bytes)
  cut_anyhow(edit inbox, hex("02 00 00 02 00 00 01 00"))
  expect inbox.next() fails ReadError { kind: :malformed, at: 1 }
}

fn cell(edit reader: Reader) -> u64 { reader.unsigned(1, :big) }

fn row(edit reader: Reader, columns: u64) -> List<u64> { reader.list(columns, cell) }

// With no columns, a row has no bytes.
fn grid(edit reader: Reader) -> List<List<u64>> {
  (rows, columns) = (reader.varint(), reader.varint())
  reader.list(rows, row(_, columns))
}

test "a list may be inside an item, however it's cut" {
  var inbox = Inbox(grid)
  cut_anyhow(edit inbox, hex("03 02 01 02 03 04 05 06"))
  expect (try inbox.next()) == [[1, 2], [3, 4], [5, 6]]
}

fn rows_with_no_columns(count: u64) -> Chain {
  var chain = Chain()
  for number in [count, 0] { chain.append_varint(number) }
  chain
}

test "items may have no bytes" {
  count = each<u64>(3, 65_537)
  var inbox = Inbox(grid, rows_with_no_columns(count), limit: 20)
  expect u64(inbox.read().size) == count
}

test "a peer's count of items that have no bytes can't use up memory" {
  var inbox = Inbox(grid, rows_with_no_columns(each<u64>(65_538, u64.max_value())))
  expect inbox.read() fails ReadError { kind: :too_long, at } and at == inbox.chain.size()
}

fn grids(edit reader: Reader) -> Size { reader.list(9, grid).size }

test "items that have no bytes are counted for the whole message" {
  var inbox = Inbox(grids)
  for _ in 0..3 {
    expect inbox.next() is none
    inbox.append_chain(rows_with_no_columns(30_000))
  }

  expect inbox.read() fails ReadError { kind: :too_long, at: 12 }
}

fn is_never_last(_row: List<u64>) -> Bool { false }

test "a list whose items have no bytes and are never the last still ends" {
  chain = Chain()
  var reader = Reader(chain)
  expect reader.list_until(row(_, 0), is_never_last) fails ReadError { kind: :too_long, at: 0 }
}

type Handling = report_start | report_later | refuse | go_on | wait_for_more

fn handled_words(edit reader: Reader, handling: Handling) -> List<Text> {
  reader.list_until(word, is_empty) catch error {
    match handling {
      :report_start => fail ReadError { ..error, at: 0 }
      :report_later => fail ReadError { ..error, at: error.at + 2 }
      :refuse => fail ReadError { ..error, kind: :malformed }
      :go_on => []
      :wait_for_more => {
        reader.skip(7) catch _ { fail error }
        ["seven"]
      }
    }
  }
}

fn outcome(edit inbox: Inbox<List<Text>>) -> Text {
  "{inbox.read() catch error { return "{error}" }}"
}

test "a format that catches a list's error gives what a new inbox would, at every try" {
  format = handled_words(_, each(Handling.all))
  stream = "a,b,cd,e,f,,"
  var inbox = Inbox(format)
  for size in 1..=stream.size {
    inbox.append_copy(stream[size - 1..size])
    var fresh = Inbox(format, cut_up(stream[..size], seams: 0))
    expect outcome(edit inbox) == outcome(edit fresh)
  }
}

test "a chain that's changed in the middle of a list is read afresh" {
  var inbox = Inbox(ended_words, arrived("a,b,c"))
  expect inbox.read() fails ReadError { kind: :incomplete, at: 4 }
  _ = inbox.take_chain()
  inbox.append_copy("xy,,zz")
  expect inbox.read() == ["xy", ""]
}

// README.md's example of lists.
type Upload { headers: List<Chain>, parts: List<Chain> }

fn read_line(edit reader: Reader) -> Chain { reader.delimited("\r\n", 1000) }

fn read_part(edit reader: Reader, limit: Int) -> Chain { reader.counted(:fixed(2, :big), limit) }

fn read_upload(edit reader: Reader) -> Upload {
  headers = reader.list_until(read_line, Chain.is_empty)
  parts = reader.list(reader.varint(), read_part(_, 4096))
  Upload { headers, parts }
}

fn texts(fields: [Chain]) -> List<Text> { fields.map(field => flat(field).utf8_lossy()) }

test "a message of two lists is incomplete at each field in turn, until it's whole or too long" {
  stream = concat(["a\r\n\r\n", hex("02 00 01"), "x", hex("00 02"), "yz"])
  var exact = Inbox(read_upload, limit: 13), short = Inbox(read_upload, limit: 12)
  for index, start in [0, 0, 3, 3, 5, 6, 6, 6, 9, 9, 9, 9] {
    exact.append_copy([stream[index]])
    short.append_copy([stream[index]])
    expect exact.read() fails ReadError { kind: :incomplete, at } and at == start
    if index < 11 {
      expect short.read() fails ReadError { kind: :incomplete, at } and at == start
    }
  }

  expect short.next() fails ReadError { kind: :too_long, at: 0 }
  expect flat(short.chain) == stream[..12]

  exact.append_copy(stream[12..])
  upload = try exact.next()
  expect texts(upload.headers) == ["a", ""] and texts(upload.parts) == ["x", "yz"]
}

fn two_words_or_five_bytes(edit reader: Reader) -> List<Text> {
  reader.literal("-")
  reader.list(2, word) catch ReadError { kind: :too_long, .. } { texts([reader.bytes(5)]) }
}

test "a format can read a refused list's bytes in another way, however they're cut" {
  var inbox = Inbox(two_words_or_five_bytes)
  cut_anyhow(edit inbox, "-a,bcd")
  if each(true, false) { expect inbox.next() is none }
  inbox.append_copy("ef")
  expect (try inbox.next()) == ["a,bcd"] and flat(inbox.chain) == "ef".bytes
}

fn signed_size(edit reader: Reader) -> Chain { reader.bytes(reader.signed_varint()) }

fn signed_count(edit reader: Reader) -> List<Text> { reader.list(reader.signed_varint(), word) }

test "a peer's -1 is malformed as a size, and is an empty list as a count" {
  var sized = Inbox(signed_size, arrived([1])), counted = Inbox(signed_count, arrived([1]))
  expect sized.read() fails ReadError { kind: :malformed, at: 1 }
  expect (try counted.next()) == [] and counted.chain.is_empty()
}
