// Times a chain against a flat list on the same jobs. Each job returns a number that both have to
// agree on.

import chunkchain { Chain, Chunk }

const stream_size = 256 << 20
const read_size = 64 << 10

fn compare(job: Str, count: Int, with_chain: fn() -> Int, with_list: fn() -> Int) {
  (chain_answer, chain_time) = timed(count, with_chain)
  (list_answer, list_time) = timed(count, with_list)
  if chain_answer != list_answer { panic("the chain and the list disagree") }
  Console.print("{job.pad_end(44)} chain {chain_time}   list {list_time}")
}

fn timed(count: Int, work: fn() -> Int) -> (Int, Text) {
  start = Clock.monotonic()
  answer = work()
  nanoseconds = (Clock.monotonic() - start).float_seconds() * 1e9 / F64(count)
  (answer, "{nanoseconds.to_fixed(1).pad_start(9)} ns")
}

// One read's worth of frames, each a length of four bytes and then a payload.
fn frames(frame_size: Size) -> Chunk {
  var bytes = List<u8>()
  while bytes.size < read_size {
    bytes.put_be32(u32(frame_size - 4))
    bytes.grow_by(frame_size - 4, 7)
  }

  Chunk(bytes)
}

fn split_chain(arrival: Chunk) -> Int {
  var input = Chain(), total = 0
  for _ in 0..stream_size / arrival.size() {
    input.append(arrival)
    while input.be32(0) is some(length) and input.split_front(4 + Int(length)) is some(message) {
      total += message.size() + (message.get(4) else 0)
    }
  }

  total
}

fn split_list(arrival: Chunk) -> Int {
  var input = List<u8>(), total = 0
  for _ in 0..stream_size / arrival.size() {
    input.extend(arrival.bytes())
    var at = 0
    while input.be32(at) is some(length) and input.slice(at, at + 4 + length) is some(bytes) {
      var message = copy bytes
      message.push(0)  // Without an edit, the compiler may leave the copy out.
      total += message.size - 1 + message[4]
      at += bytes.size
    }

    input.remove_range(0, at)
  }

  total
}

fn wrap_chain(payload: Chunk, count: Int) -> Int {
  var total = 0
  for _ in 0..count {
    var packet = Chain()
    packet.append(payload)
    for _ in 0..3 { packet.prepend_copy(packet_header(packet.size())) }
    total += packet.slices(16).sum(bytes => bytes.size)
  }

  total
}

fn wrap_list(payload: Chunk, count: Int) -> Int {
  var total = 0
  for _ in 0..count {
    var packet = copy payload.bytes()
    for _ in 0..3 { packet = concat([packet_header(packet.size), packet]) }
    total += packet.size
  }

  total
}

fn packet_header(size: Size) -> [u8; 8] { u64(size).be_bytes() }

fn append_to_chain(count: Int) -> Int {
  var chain = Chain()
  for number in 0..count { chain.append_copy(u32(number).be_bytes()) }
  chain.size()
}

fn append_to_list(count: Int) -> Int {
  var list = List<u8>()
  for number in 0..count { list.put_be32(u32(number)) }
  list.size
}

fn sum_of_reads(count: Int, size: Size, read: fn(Int) -> u32?) -> Int {
  var total = 0
  for number in 0..count {
    total += read(number * 1_000_003 % (size - 4)) else panic("in range")
  }

  total
}

fn compare_reading() {
  var chain = Chain()
  for _ in 0..stream_size / 1460 {
    chain.append(Chunk(List.filled_by(1460, at => u8('a' + at % 26))))
  }

  chain.append_copy("\r\n\r\n")
  flat = chain.to_list()
  compare(
    "search pieces of 1,460 bytes, per KiB",
    flat.size >> 10,
    () => chain.find_bytes("\r\n\r\n") else -1,
    () => flat.find_bytes("\r\n\r\n") else -1,
  )

  reads = 1_000_000
  compare(
    "read an integer anywhere in them",
    reads,
    () => sum_of_reads(reads, flat.size, at => chain.be32(at)),
    () => sum_of_reads(reads, flat.size, at => flat.be32(at)),
  )
}

fn main() {
  for size in [64, 1024, 16_384] {
    arrival = frames(size)
    compare(
      "split off a message of {size} bytes",
      stream_size / size,
      () => split_chain(arrival),
      () => split_list(arrival),
    )
  }

  for size in [1460, 65_536] {
    payload = Chunk(List.filled(size, u8(7)))
    compare(
      "put three headers on {size} bytes",
      100_000,
      () => wrap_chain(payload, 100_000),
      () => wrap_list(payload, 100_000),
    )
  }

  appends = 10_000_000
  compare(
    "append four bytes",
    appends,
    () => append_to_chain(appends),
    () => append_to_list(appends),
  )
  compare_reading()
}
