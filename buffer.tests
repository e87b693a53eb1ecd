// A list doesn't say how much room it has, so no claim can tie `capacity` to it. These tests ask
// the allocator.

import sim

// Checks that making the buffer took just its capacity, and that using all of that takes no more.
fn check_capacity(capacity: Size, make: fn(edit CopyLog) -> Buffer) {
  var buffer = Buffer.full([]), padded = List<u8>(), log = CopyLog()
  expect sim.bytes_allocated(() => { buffer = make(edit log) }) == capacity
  expect buffer.capacity == capacity

  filling = List.filled(buffer.room(), u8(1))
  expect sim.bytes_allocated(() => {
    buffer.extend(filling, edit log)
    buffer.truncate(1)
    padded = replace(edit buffer, Buffer.full([])).into_padded()
  }) == 0

  expect padded.size == capacity
}

// The sizes are on both sides of each number of blocks.
test "a buffer with room holds as much memory as its capacity" {
  source = List.filled(each(1, 16, 47, 200), u8(7))
  before = each(0, 1, 47, 48, 96, 143, 144, 145, 5000)
  after = each(0, 1, 46, 128, 5000)
  capacity = before + source.size + after
  check_capacity(capacity, (edit log) => Buffer.with_room(before, source, after, edit log))
}

test "a copy holds as much memory as it has bytes" {
  source = List.filled(each(1, 15, 16, 17, 100, 257, 5000), u8(7))
  check_capacity(source.size, (edit log) => Buffer.copy_of(source, edit log))
}
