// A chain's pieces, in order. Most messages have one or two, and most work is at the ends, so the
// first and the last are held inline. A queue for the others is only allocated once there's a
// third.

import ./home { Home }
import ./overflow { checked_size }
import ./piece { Piece }
import ./piece_queue { PieceQueue, Place }

// A piece that's alone is the first, and not the last.
pub type PieceList {
  first: Piece? = none,
  middle: Box<PieceQueue>? = none,
  last: Piece? = none,
  pub readonly size: Size = 0,
}
  claim @size == @contents().size
  claim if @first is none { @last is none }
  claim if @last is none { count_of(@middle) == 0 }

pub fn PieceList.new() -> PieceList {
  claim result.contents() == []

  PieceList {}
}

pub inline fn PieceList.count(self) -> Size {
  if @last is none { Int(@first is not none) } else { 2 + count_of(@middle) }
}

inline fn count_of(middle: Box<PieceQueue>?) -> Size { middle?.count() else 0 }

pub inline fn PieceList.piece(self, index: Int) -> read Piece {
  require 0 <= index < @count()

  if index == 0 { return @first else never }
  if @middle is some(middle) and index <= middle.count() { return middle.piece(index - 1) }
  @last else never
}

// The first piece's bytes, which are empty only if the list is.
pub inline fn PieceList.front(self) -> [u8] {
  first = @first else return []
  first.bytes()
}

// The size of the first piece, or 0 if there's none.
pub inline fn PieceList.first_size(self) -> Size { @first?.size() else 0 }

// The size of the last piece, or 0 if there's none.
pub inline fn PieceList.last_size(self) -> Size { @last?.size() else @first_size() }

// The total size of the storage that the pieces keep alive, with each chunk counted once.
pub fn PieceList.storage_size(self) -> Size {
  claim result == home.total_size(@homes())

  first = @first else return 0
  last = @last else return first.storage_size()
  prove @homes() == [first.home()] + homes_in(@middle) + [last.home()]
  proof home.total_with_first(first.home(), homes_in(@middle))
  var total: Size = @middle?.storage_size() else 0
  if not is_counted_in(@middle, first) { total = checked_size(total + first.storage_size()) }
  shares_first_chunk = last.chunk_id() is some(id) and first.chunk_id() == id
  if not shares_first_chunk and not is_counted_in(@middle, last) {
    total = checked_size(total + last.storage_size())
  }

  total
}

fn is_counted_in(middle: Box<PieceQueue>?, piece: Piece) -> Bool {
  middle is some(queue) and piece.chunk_id() is some(id) and queue.has_chunk(id)
}

// Finds the byte that's `at` bytes from the front, in at most logarithmic time.
pub fn PieceList.locate(self, at: Int) -> Place {
  require 0 <= at < @size
  claim result.index < @count() and result.offset < @piece(result.index).size()
  claim @bytes_before(result.index).size + result.offset == at

  if at < @first_size() { return Place { index: 0, offset: at } }

  last_start = @size - @last_size()
  if at >= last_start {
    return Place { index: @count() - 1, offset: at - last_start }
  }

  middle = @middle else never
  place = middle.locate(at - @first_size())
  Place { index: place.index + 1, offset: place.offset }
}

pub inline fn PieceList.push_back(edit self, take piece: Piece) {
  claim @contents() == old @contents() + old piece.bytes()
  claim @count() == old @count() + 1 and identical(@piece(@count() - 1), old piece)
  claim every index in 0..old @count() { identical(@piece(index), (old self).piece(index)) }

  @size = checked_size(@size + piece.size())
  if @first is none {
    @first = piece
  } else if replace(edit @last, piece) is some(previous) {
    queue_in(edit @middle).push_back(previous)
  }
}

pub inline fn PieceList.push_front(edit self, take piece: Piece) {
  claim @contents() == old piece.bytes() + old @contents()
  claim @count() == old @count() + 1 and identical(@piece(0), old piece)
  claim every index in 1..@count() { identical(@piece(index), (old self).piece(index - 1)) }

  @size = checked_size(@size + piece.size())
  next = replace(edit @first, piece) else return
  if @last is none { @last = next } else { queue_in(edit @middle).push_front(next) }
}

inline fn queue_in(edit middle: Box<PieceQueue>?) -> edit PieceQueue {
  if middle is none { middle = Box.of(PieceQueue()) }
  edit queue = middle else never
  queue.value
}

pub fn PieceList.pop_back(edit self) -> Piece {
  require @size > 0
  claim @contents() + result.bytes() == old @contents() and @size == old @size - result.size()
  claim @count() == old @count() - 1 and identical(result, (old self).piece(@count()))
  claim every index in 0..@count() { identical(@piece(index), (old self).piece(index)) }

  piece = @last.take() else @first.take() else never
  if edit @middle is some(middle) and middle.size > 0 { @last = middle.pop_back() }
  @size -= piece.size()
  piece
}

pub inline fn PieceList.pop_front(edit self) -> Piece {
  require @size > 0
  claim result.bytes() + @contents() == old @contents()
  claim @count() == old @count() - 1 and identical(result, (old self).piece(0))
  claim every index in 0..@count() { identical(@piece(index), (old self).piece(index + 1)) }

  next: Piece? = if edit @middle is some(middle) and middle.size > 0 {
    middle.pop_front()
  } else {
    @last.take()
  }

  piece = replace(edit @first, next) else never
  @size -= piece.size()
  piece
}

// Gives up the first and the last piece of a list that has no others.
pub inline fn PieceList.into_ends(take self) -> (Piece?, Piece?) {
  require @count() <= 2

  PieceList { first, last, .. } = take self
  (first, last)
}

// Changes the first piece where it is.
pub inline fn PieceList.edit_first(edit self, change: fn(edit Piece)) {
  require @first_size() > 0

  edit first = @first else never
  others = @size - first.size()
  change(edit first)
  @size = checked_size(others + first.size())
}

// Changes the last piece where it is.
pub inline fn PieceList.edit_last(edit self, change: fn(edit Piece)) {
  require @last_size() > 0

  edit end = if @last is none { @first } else { @last }
  edit last = end else never
  others = @size - last.size()
  change(edit last)
  @size = checked_size(others + last.size())
}

// All the bytes, as one flat array.
pub spec fn PieceList.contents(self) -> [u8] {
  bytes_of(@first) + bytes_in(@middle) + bytes_of(@last)
}

spec fn bytes_of(end: Piece?) -> [u8] {
  if end is some(piece) { piece.bytes() } else { [] }
}

spec fn bytes_in(middle: Box<PieceQueue>?) -> [u8] {
  if middle is some(queue) { queue.contents() } else { [] }
}

// The home of each piece, in order.
pub spec fn PieceList.homes(self) -> [Home] {
  range_list(0, @count()).map(index => @piece(index).home())
}

spec fn homes_in(middle: Box<PieceQueue>?) -> [Home] {
  if middle is some(queue) { queue.homes() } else { [] }
}

pub spec fn PieceList.bytes_before(self, index: Int) -> [u8] {
  if index <= 0 { return [] }
  if index >= @count() { return @contents() }
  bytes_of(@first) + if @middle is some(middle) { middle.bytes_before(index - 1) } else { [] }
}

// A piece's bytes are where bytes_before says.
pub proof fn piece_is_in_place(list: PieceList, index: Int) {
  require 0 <= index < list.count()
  claim list.bytes_before(index + 1) == list.bytes_before(index) + list.piece(index).bytes()
  claim list.bytes_before(index + 1).size <= list.size
  claim list.bytes_before(index + 1) == list.contents()[..list.bytes_before(index + 1).size]
  claim list.piece(index).bytes()
    == list.contents()[list.bytes_before(index).size..list.bytes_before(index + 1).size]

  if list.middle is some(middle) and 0 < index <= middle.count() {
    piece_queue.piece_is_in_place(middle.value, index - 1)
  }
}
