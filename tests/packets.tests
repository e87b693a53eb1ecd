// Cuts streams into packets. Every try has to give what the plain version reads from the bytes that
// have arrived, and the whole stream has to give the same messages however it's cut.

import chunkchain { ByteOrder, Chain, Chunk, CountKind, Inbox, Policy, ReadError, Reader }
import random
import ./helpers { counts, flat }
import ./plain_fields { Field, Item, Outcome, Rule, Value, is_incomplete, is_last, read_message }

fn read_value(edit reader: Reader, field: Field) -> Value fails ReadError {
  match field {
    :unsigned(width, order) => return :number(reader.unsigned(width, order))
    :signed(width, order) => return :number(reader.signed(width, order))
    :varint => return :number(reader.varint())
    :signed_varint => return :number(reader.signed_varint())
    :bytes(count) => return :bytes(flat(reader.bytes(count)))
    :counted(kind, limit) => return :bytes(flat(reader.counted(kind, limit)))
    :delimited(delimiter, limit) => return :bytes(flat(reader.delimited(delimiter, limit)))
    :list(some(count), rules) => return :items(reader.list(count, read_item(_, rules)))
    :list(none, rules) => return :items(reader.list_until(read_item(_, rules), is_last))
    :skip(count) => reader.skip(count)
    :literal(expected) => reader.literal(expected)
  }

  :nothing
}

fn read_item(edit reader: Reader, rules: [Rule]) -> Item fails ReadError {
  start = reader.place()
  var values = List<Value>()
  for rule in rules {
    values.push(read_value(edit reader, rule.field) catch error {
      if not rule.is_optional { fail error }
      Value.failed(error)
    })
  }

  Item { values, start, end: reader.place() }
}

fn read_values(edit reader: Reader, rules: [Rule]) -> Outcome {
  whole = read_item(edit reader, rules)
  :message(whole.values, whole.end)
}

fn has_optional(rules: [Rule]) -> Bool {
  rules.any(rule => rule.is_optional or (rule.field is :list(_, inner) and has_optional(inner)))
}

// Returns the stream's messages, and then the failure that it ends with. An empty message ends it
// too. Each packet is added in one of three ways, and has at most max_packet bytes.
fn receive(
  stream: [u8],
  rules: [Rule],
  limit: Int?,
  max_packet: Size,
  edit rng: random.Rng,
) -> List<Outcome> {
  policy = Policy { copy_threshold: rng.below(3) * rng.below(9), huge_ratio: 3 }
  format = read_values(_, rules)
  var inbox = if limit is some(most) {
    Inbox(format, Chain(policy), most)
  } else {
    Inbox(format, Chain(policy))
  }

  var outcomes = List<Outcome>(), consumed = 0, sent = 0
  loop {
    before = counts(inbox.chain)
    outcome = inbox.read() catch error { Outcome.failed(error) }
    expect outcome == read_message(stream[consumed..sent], rules, limit)
    expect flat(inbox.chain) == stream[consumed..sent] and counts(inbox.chain) == before
    if limit is some(most) {
      if outcome is :message(_, size) { expect size <= most }
      if is_incomplete(outcome) { expect sent - consumed < most }
    }

    if rng.below(4) == 0 {
      inbox.back_out()
      if rng.below(2) == 0 { inbox.accept() }
    } else if outcome is :message(_, size) and size > 0 {
      inbox.accept()
      consumed += size
      outcomes.push(outcome)
    } else if sent < stream.size {
      packet = stream[sent..].first_items(rng.below(max_packet + 1))
      add_packet(edit inbox, packet, edit rng)
      sent += packet.size
    } else {
      return outcomes + [outcome]
    }
  }
}

fn add_packet(edit inbox: Inbox<Outcome>, packet: [u8], edit rng: random.Rng) {
  match rng.below(3) {
    0 => inbox.append(Chunk(packet))
    1 => inbox.append_copy(packet)
    else => {
      var parts = Chain(Policy { copy_threshold: 0 })
      for part in packet.chunks(2) { parts.append_copy(part) }
      inbox.append_chain(parts)
    }
  }
}

fn check_stream(stream: [u8], rules: [Rule], limit: Int?, edit rng: random.Rng) {
  whole = receive(stream, rules, limit, 10 * stream.size, edit rng)
  for max_packet in [1, 3, 12] {
    outcomes = receive(stream, rules, limit, max_packet, edit rng)

    // A format that goes on past an incomplete field has chosen to depend on what's arrived.
    if not has_optional(rules) { expect outcomes == whole }
  }
}

test "any bytes, in any format" (stream: List<u8>, rules: List<Rule>, seed: u8) with chunkchain {
  var rng = random.new(seed)
  check_stream(stream, rules, none, edit rng)
}

test "any bytes, in any format, with any limit" (
  stream: List<u8>,
  rules: List<Rule>,
  limit: Int,
  seed: u8,
) with chunkchain {
  var rng = random.new(seed)
  check_stream(stream, rules, limit, edit rng)
}

// A wrong conversion would show near a power of two.
test "any number that a peer can send, as a width or a size" {
  power = each<i128>(0, 8, 1 << 32, 1 << 56, 1 << 63, 1 << 64, -(1 << 63), 1 << 126)
  number = power + each(-1..=1)
  fields: List<Field> = [
    :unsigned(number, :big),
    :signed(number, :little),
    :bytes(number),
    :skip(number),
  ]

  var rng = random.new(0)
  for sized in fields {
    rules = [Field.skip(1), sized].map(field => Rule { field, is_optional: false })
    stream = rng.bytes(20)
    check_stream(stream, rules, none, edit rng)
    check_stream(stream, rules, 10, edit rng)
  }
}

// With so few different bytes, counts are often within their limits and delimiters often match.
fn likely_bytes(edit rng: random.Rng, size: Size) -> List<u8> {
  common: [u8; 8] = [0, 0, 0, 1, 1, 1, 3, 0x80]
  List.filled_by(size, _ => common[rng.below(common.size)])
}

fn likely_field(edit rng: random.Rng) -> Field {
  (width, order) = (1 + rng.below(2) * rng.below(8), ByteOrder.all[rng.below(2)])
  (count, limit) = (rng.below(20) - 1, rng.below(60) - 1)
  kind: CountKind = if rng.below(2) == 0 { :varint } else { :fixed(width, order) }
  match rng.below(12) {
    0 => :unsigned(width, order)
    1 => :signed(width, order)
    2 => :varint
    3 => :signed_varint
    4 => :bytes(count)
    5 => :skip(count)
    6 => :literal(likely_bytes(edit rng, rng.below(4)))
    7 | 8 => :counted(kind, limit)
    else => :delimited(likely_bytes(edit rng, rng.below(5)), limit)
  }
}

fn likely_rules(edit rng: random.Rng) -> List<Rule> {
  List.filled_by(1 + rng.below(4), _ => {
    Rule { field: likely_field(edit rng), is_optional: rng.below(8) == 0 }
  })
}

test "streams that often hold several messages" (seed: u16) with chunkchain {
  var rng = random.new(seed)
  for _ in 0..5 {
    rules = likely_rules(edit rng)
    check_stream(likely_bytes(edit rng, 80), rules, none, edit rng)
  }
}

test "messages that are often near their limit" (seed: u16) with chunkchain {
  var rng = random.new(seed)
  for _ in 0..10 {
    (rules, limit) = (likely_rules(edit rng), rng.below(20))
    check_stream(likely_bytes(edit rng, 40), rules, limit, edit rng)
  }
}

// Most fields are short and are seldom refused, so that a list gets past its first few items.
fn rules_with_lists(edit rng: random.Rng, depth: Size) -> List<Rule> {
  List.filled_by(1 + rng.below(3), _ => {
    field: Field = match rng.below(if depth == 0 { 6 } else { 6 + 2 * depth * depth }) {
      0 => likely_field(edit rng)
      1 | 2 => :unsigned(1 + rng.below(2), :big)
      3 => :counted(:varint, 2 + rng.below(2) * 200)
      4 | 5 => :delimited([u8(rng.below(2))], 8)
      else => {
        count: Int? = if rng.below(2) == 0 { rng.between(-1, 6) } else { none }
        :list(count, rules_with_lists(edit rng, depth - 1))
      }
    }

    Rule { field, is_optional: rng.below(12) == 0 }
  })
}

test "messages with lists, and lists inside their items" (seed: u16) with chunkchain {
  var rng = random.new(seed)
  for limit in [none, some(rng.below(40))] {
    rules = rules_with_lists(edit rng, depth: 2)
    check_stream(likely_bytes(edit rng, 70), rules, limit, edit rng)
  }
}
