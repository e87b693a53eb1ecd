// It takes a minute to pass 2^63 bytes through a chain, so these queues start part of the way.

fn piece_of(text: Str) -> Piece { Piece.in_buffer(copy text.bytes) }

test "a queue goes on working once 2^63 bytes have passed through it" {
  var queue = PieceQueue { front_position: Int.max_value() - 5 }
  queue.push_back(piece_of("head"))
  queue.push_back(piece_of("body"))
  expect queue.locate(6) == Place { index: 1, offset: 2 }
}

type PieceSize = Int where 1 <= it <= 9
type Step = push_front(PieceSize) | push_back(PieceSize) | pop_front | pop_back

test "every byte is found, however many have passed either way" (margin: u8, steps: List<Step>) {
  start = each(Int.min_value() + margin % 32, 0, Int.max_value() - margin % 32)
  var queue = PieceQueue { front_position: start }, sizes = Deque<Int>()
  for step in steps {
    match step {
      :push_front(size) => {
        queue.push_front(piece_of("x".repeat(size)))
        sizes.push_front(size)
      }
      :push_back(size) => {
        queue.push_back(piece_of("x".repeat(size)))
        sizes.push_back(size)
      }
      :pop_front => if sizes.pop_front() is some(size) { expect queue.pop_front().size() == size }
      :pop_back => if sizes.pop_back() is some(size) { expect queue.pop_back().size() == size }
    }

    var at = 0
    for index, size in sizes {
      for offset in 0..size { expect queue.locate(at + offset) == Place { index, offset } }
      at += size
    }

    expect queue.size == at
  }
}
