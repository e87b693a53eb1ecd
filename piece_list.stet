// A chain's pieces, in order. Most messages are one piece, and most work is at the front, so the
// first piece is held inline. A queue for the others is only allocated once there's a second.

import ./piece { Piece }
import ./piece_queue { PieceQueue, Place }

pub type PieceList {
  first: Piece? = none,
  rest: Box<PieceQueue>? = none,
  pub readonly size: Size = 0,
}
  tested claim @size == @contents().size
  tested claim @first is not none or @rest_count() == 0

pub fn PieceList.new() -> PieceList {
  tested claim result.contents() == []

  PieceList {}
}

pub fn PieceList.count(self) -> Size {
  if @first is none { 0 } else { 1 + @rest_count() }
}

fn PieceList.rest_count(self) -> Size { @rest?.count() else 0 }

pub fn PieceList.piece(self, index: Int) -> read Piece {
  require 0 <= index < @count()

  if index == 0 { return @first else panic("a list with pieces has a first") }
  rest = @rest else panic("a list with a second piece has a queue")
  rest.piece(index - 1)
}

// The first piece's bytes, which are empty only if the list is.
pub inline fn PieceList.front(self) -> [u8] {
  first = @first else return []
  first.bytes()
}

// The size of the first piece, or 0 if there's none.
pub inline fn PieceList.first_size(self) -> Size { @first?.size() else 0 }

// The size of the last piece, or 0 if there's none.
pub inline fn PieceList.last_size(self) -> Size {
  if @rest is some(rest) and rest.count() > 0 { return rest.piece(rest.count() - 1).size() }
  @first_size()
}

// The total size of the storage that the pieces keep alive, with each chunk counted once.
pub fn PieceList.storage_size(self) -> Size {
  first = @first else return 0
  rest = @rest else return first.storage_size()
  if first.chunk_id() is some(id) and rest.has_chunk(id) { return rest.storage_size() }
  first.storage_size() + rest.storage_size()
}

// Finds the byte that's `at` bytes from the front, in at most logarithmic time.
pub fn PieceList.locate(self, at: Int) -> Place {
  require 0 <= at < @size
  tested claim result.index < @count() and result.offset < @piece(result.index).size()
  tested claim @bytes_before(result.index).size + result.offset == at

  if at < @first_size() { return Place { index: 0, offset: at } }

  rest = @rest else panic("bytes past the first piece are in the queue")
  place = rest.locate(at - @first_size())
  Place { index: place.index + 1, offset: place.offset }
}

pub inline fn PieceList.push_back(edit self, take piece: Piece) {
  tested claim @contents() == old @contents() + old piece.bytes()
  tested claim @count() == old @count() + 1 and identical(@piece(@count() - 1), old piece)
  tested claim every index in 0..old @count() { identical(@piece(index), (old self).piece(index)) }

  @size += piece.size()
  if @first is none { @first = piece } else { queue_in(edit @rest).push_back(piece) }
}

pub fn PieceList.push_front(edit self, take piece: Piece) {
  tested claim @contents() == old piece.bytes() + old @contents()
  tested claim @count() == old @count() + 1 and identical(@piece(0), old piece)
  tested claim every index in 1..@count() { identical(@piece(index), (old self).piece(index - 1)) }

  @size += piece.size()
  if @first.take() is some(second) { queue_in(edit @rest).push_front(second) }
  @first = piece
}

fn queue_in(edit rest: Box<PieceQueue>?) -> edit PieceQueue {
  if rest is none { rest = Box.of(PieceQueue()) }
  edit queue = rest else panic("it's just been made")
  queue.value
}

pub fn PieceList.pop_back(edit self) -> Piece {
  require @size > 0
  tested claim @contents() + result.bytes() == old @contents()
  tested claim @count() == old @count() - 1 and identical(result, (old self).piece(@count()))
  tested claim every index in 0..@count() { identical(@piece(index), (old self).piece(index)) }

  piece = if edit @rest is some(rest) and rest.size > 0 {
    rest.pop_back()
  } else {
    @first.take() else panic("a list with bytes has a piece")
  }

  @size -= piece.size()
  piece
}

pub inline fn PieceList.pop_front(edit self) -> Piece {
  require @size > 0
  tested claim result.bytes() + @contents() == old @contents()
  tested claim @count() == old @count() - 1 and identical(result, (old self).piece(0))
  tested claim every index in 0..@count() { identical(@piece(index), (old self).piece(index + 1)) }

  piece = @first.take() else panic("a list with bytes has a piece")
  if edit @rest is some(rest) and rest.size > 0 { @first = rest.pop_front() }
  @size -= piece.size()
  piece
}

// Changes the first piece where it is.
pub inline fn PieceList.edit_first(edit self, change: fn(edit Piece)) {
  require @size > 0

  edit first = @first else panic("a list with bytes has a piece")
  others = @size - first.size()
  change(edit first)
  @size = others + first.size()
}

// Changes the last piece where it is.
pub inline fn PieceList.edit_last(edit self, change: fn(edit Piece)) {
  require @size > 0

  if edit @rest is some(rest) and rest.size > 0 {
    first_size = @size - rest.size
    rest.edit_last(change)
    @size = first_size + rest.size
  } else {
    @edit_first(change)
  }
}

// All the bytes, as one flat array.
pub spec fn PieceList.contents(self) -> [u8] {
  first = @first else return []
  rest = @rest else return first.bytes()
  first.bytes() + rest.contents()
}

pub spec fn PieceList.bytes_before(self, index: Int) -> [u8] {
  if index <= 0 { return [] }
  first = @first else return []
  rest = @rest else return first.bytes()
  first.bytes() + rest.bytes_before(index - 1)
}

// A piece's bytes are where bytes_before says.
pub proof fn piece_is_in_place(list: PieceList, index: Int) {
  require 0 <= index < list.count()
  claim list.bytes_before(index + 1) == list.bytes_before(index) + list.piece(index).bytes()
  claim list.bytes_before(index + 1).size <= list.size
  claim list.bytes_before(index + 1) == list.contents()[..list.bytes_before(index + 1).size]
  claim list.piece(index).bytes()
    == list.contents()[list.bytes_before(index).size..list.bytes_before(index + 1).size]

  if index > 0 and list.rest is some(rest) { piece_queue.piece_is_in_place(rest.value, index - 1) }
}
