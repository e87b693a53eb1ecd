// The plain version of reading a message, from one flat array. It remembers nothing between tries,
// and shares no code with the real one.

import chunkchain { ByteOrder, CountKind, ReadError, ReadErrorKind }

// A width or a count may be any number that a read returns, whether it's signed or unsigned.
pub type Field =
  | unsigned(i128, ByteOrder)
  | signed(i128, ByteOrder)
  | varint
  | signed_varint
  | bytes(i128)
  | skip(i128)
  | literal(List<u8>)
  | counted(CountKind, Int)
  | delimited(List<u8>, Int)
  // Each item is read by the same rules. With no count, `is_last` says where the list ends.
  | list(ItemCount?, List<Rule>)

// Items may have no bytes, so nothing else would keep nested lists short.
pub type ItemCount = Int where -1 <= it <= 6

// A message goes on past an optional field that fails, even if it's only incomplete.
pub data Rule { field: Field, is_optional: Bool }

pub type Value = number(i128) | bytes(List<u8>) | items(List<Item>) | nothing | failed(ReadError)

pub data Item { values: List<Value>, start: Size, end: Size }

pub fn is_last(item: Item) -> Bool { item.start == item.end or item.end % 5 == 0 }

pub type Outcome = message(List<Value>, Size) | failed(ReadError)

pub fn read_message(bytes: [u8], rules: [Rule], limit: Int?) -> Outcome {
  outcome = read_fields(bytes, rules)
  most = limit else return outcome
  if most < 0 { return :failed(ReadError { kind: :malformed, at: 0 }) }
  if bytes.size < most { return outcome }

  is_too_long = (outcome is :message(_, size) and size > most)
    or is_incomplete(outcome)
    or is_incomplete(read_fields(bytes[..most], rules))
  if is_too_long { :failed(ReadError { kind: :too_long, at: 0 }) } else { outcome }
}

pub fn is_incomplete(outcome: Outcome) -> Bool {
  outcome is :failed(error) and error.kind is :incomplete
}

fn read_fields(bytes: [u8], rules: [Rule]) -> Outcome {
  whole = read_item(bytes, 0, rules) catch error { return :failed(error) }
  :message(whole.values, whole.end)
}

fn read_item(bytes: [u8], start: Size, rules: [Rule]) -> Item fails ReadError {
  var values = List<Value>(), place = start
  for rule in rules {
    (value, size) = read_list_or_field(bytes, place, rule.field) catch error {
      if not rule.is_optional { fail error }
      (Value.failed(error), 0)
    }

    values.push(value)
    place += size
  }

  Item { values, start, end: place }
}

fn read_list_or_field(bytes: [u8], start: Size, field: Field) -> (Value, Int) fails ReadError {
  :list(count, rules) = field else {
    return read_field(bytes[start..], field) catch kind { fail ReadError { kind, at: start } }
  }

  var items = List<Item>(), place = start
  for _ in 0..(count else Int.max_value()) {
    item = read_item(bytes, place, rules)
    items.push(item)
    place = item.end
    if count is none and is_last(item) { break }
  }

  (:items(items), place - start)
}

// Returns the field's value and the number of bytes that it takes.
fn read_field(rest: [u8], field: Field) -> (Value, Int) fails ReadErrorKind {
  match field {
    :unsigned(width, order) => (:number(unsigned(rest, width, order)), Int(width))
    :signed(width, order) => {
      (number, range) = (unsigned(rest, width, order), i128(1) << (8 * width))
      (:number(if number < range / 2 { number } else { number - range }), Int(width))
    }
    :varint => {
      (number, size) = varint(rest)
      (:number(number), size)
    }
    :signed_varint => {
      (number, size) = varint(rest)
      (:number(if number % 2 == 0 { number / 2 } else { -(number + 1) / 2 }), size)
    }
    :bytes(count) => (:bytes(first(rest, count)), Int(count))
    :skip(count) => (:nothing, first(rest, count).size)
    :literal(expected) => {
      if not expected.starts_with(rest.first_items(expected.size)) { fail :malformed }
      (:nothing, first(rest, expected.size).size)
    }
    :counted(kind, limit) => counted(rest, kind, limit)
    :delimited(delimiter, limit) => delimited(rest, delimiter, limit)
    :list(_, _) => panic("a list isn't one field")
  }
}

fn first(rest: [u8], count: i128) -> [u8] fails ReadErrorKind {
  if count < 0 { fail :malformed }
  if count > rest.size { fail :incomplete }
  rest[..Int(count)]
}

fn unsigned(rest: [u8], width: i128, order: ByteOrder) -> i128 fails ReadErrorKind {
  if width < 1 or width > 8 { fail :malformed }

  var number: i128 = 0
  for index, byte in first(rest, width) {
    number += i128(byte) << (8 * if order is :little { index } else { width - 1 - index })
  }

  number
}

fn varint(rest: [u8]) -> (i128, Int) fails ReadErrorKind {
  var number: i128 = 0
  for index, byte in rest {
    if index == 9 and byte > 1 { fail :malformed }
    number += i128(byte % 128) << (7 * index)
    if byte < 128 { return (number, index + 1) }
  }

  fail :incomplete
}

fn counted(rest: [u8], kind: CountKind, limit: Int) -> (Value, Int) fails ReadErrorKind {
  if limit < 0 { fail :malformed }
  (count, size) = match kind {
    :fixed(width, order) => (unsigned(rest, width, order), Int(width))
    :varint => varint(rest)
  }

  if count > limit { fail :too_long }
  (:bytes(first(rest[size..], count)), size + Int(count))
}

fn delimited(rest: [u8], delimiter: [u8], limit: Int) -> (Value, Int) fails ReadErrorKind {
  if limit < 0 { fail :malformed }
  for size in 0..=min(limit, rest.size) {
    if rest[size..].starts_with(delimiter) { return (:bytes(rest[..size]), size + delimiter.size) }
  }

  fail if rest.size - delimiter.size >= limit { :too_long } else { :incomplete }
}
