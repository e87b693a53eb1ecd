// It takes a minute to pass 2^63 bytes through a chain, so these queues start part of the way.

fn piece_of(text: Str) -> Piece { Piece.in_buffer(copy text.bytes) }

test "a queue goes on working once 2^63 bytes have passed through it" {
  var queue = PieceQueue { front_position: Int.max_value() - 5 }
  queue.push_back(piece_of("head"))
  queue.push_back(piece_of("body"))
  expect queue.locate(6) == Place { index: 1, offset: 2 }
}
