// The pieces between a chain's first and its last. This module keeps track of where each one is,
// and never copies their bytes.

import ./chunk { ChunkId }
import ./home { Home }
import ./ledger { Ledger }
import ./overflow { checked_size }
import ./piece { Piece }

// Up to this many pieces are quicker to look through, when they're counted, than to keep track of.
const max_unrecorded = 8

// A queue may keep room for this many pieces, so that short bursts don't allocate each time.
const max_idle_room = 256

// A position counts from a fixed origin and not from the front, so it stays right as pieces come
// and go at either end. Positions wrap around, so only the distance between two means anything.
type Entry { position: Int, piece: Piece }

pub type PieceQueue {
  entries: Deque<Entry> = Deque(),
  front_position: Int = 0,
  // It's started when the queue first grows past max_unrecorded, and then has every piece.
  ledger: Ledger? = none,
  // The most pieces that a pop has left, since the queue last gave back its room.
  peak: Size = 0,
  pub readonly size: Size = 0,
}
  claim @size == @contents().size
  claim are_end_to_end(@entries.items(), @front_position, @size)
  claim if @ledger is some(kept) { kept.agrees_with(@homes()) }

// Where a byte is: the index of its piece, and its offset in that piece.
pub data Place { index: Size, offset: Size }

pub fn PieceQueue.new() -> PieceQueue {
  claim result.contents() == []

  PieceQueue {}
}

pub fn PieceQueue.count(self) -> Size { @entries.size }

pub fn PieceQueue.piece(self, index: Int) -> read Piece {
  require 0 <= index < @count()

  @entries[index].piece
}

pub fn PieceQueue.has_chunk(self, id: ChunkId) -> Bool {
  claim result == (@homes().count_of(:chunk(id)) > 0)

  if @ledger is some(kept) { kept.has_chunk(id) } else { @has_chunk_before(@count(), id) }
}

fn PieceQueue.has_chunk_before(self, end: Size, id: ChunkId) -> Bool {
  require end <= @count()
  claim result == (@homes()[..end].count_of(:chunk(id)) > 0)

  for index in 0..end {
    invariant @homes()[..index].count_of(:chunk(id)) == 0

    if @piece(index).chunk_id() == id { return true }
  }

  false
}

// The total size of the storage that the pieces keep alive, with each chunk counted once.
pub fn PieceQueue.storage_size(self) -> Size {
  claim result == home.total_size(@homes())

  if @ledger is some(kept) { return kept.total }

  var total: Size = 0
  for index, entry in @entries {
    invariant total == home.total_size(@homes()[..index])

    if entry.piece.chunk_id() is some(id) and @has_chunk_before(index, id) { continue }
    total = checked_size(total + entry.piece.storage_size())
  }

  total
}

// Tells the ledger of a piece that's about to be added.
inline fn record(edit current: Ledger?, entries: Deque<Entry>, piece: Piece) {
  if current is none and entries.size >= max_unrecorded { current = ledger_of(entries) }
  if edit current is some(kept) { kept.add(piece) }
}

fn ledger_of(entries: Deque<Entry>) -> Ledger {
  claim result.agrees_with(homes_of(entries.items()))

  var started = Ledger()
  for index, entry in entries {
    invariant started.agrees_with(homes_of(entries.items())[..index])

    started.add(entry.piece)
  }

  started
}

// The number of bytes before a piece.
inline fn PieceQueue.start_of(self, index: Int) -> Int {
  require 0 <= index < @count()

  @entries[index].position -% @front_position
}

// Finds the byte that's `at` bytes from the front, in at most logarithmic time.
pub fn PieceQueue.locate(self, at: Int) -> Place {
  require 0 <= at < @size
  claim result.index < @count() and result.offset < @piece(result.index).size()
  claim @bytes_before(result.index).size + result.offset == at

  // Pieces tend to be of like sizes, so start where the byte would be if they were all equal, and
  // widen the range until it has the byte. On a long queue that saves most of the cache misses.
  var low = at / @size.ceil_div(@count()), high = low + 1, stride = 1
  while low > 0 and @start_of(low) > at {
    invariant 0 <= low < high <= @count() and stride > 0
    decreases low

    (low, high) = (max(low - stride, 0), low)
    stride *= 2
  }

  while high < @count() and @start_of(high) <= at {
    invariant 0 <= low < high <= @count() and stride > 0 and @start_of(low) <= at
    decreases @count() - high

    (low, high) = (high, min(high + stride, @count()))
    stride *= 2
  }

  while high - low > 1 {
    // The byte is in one of the pieces in low..high.
    invariant 0 <= low < high <= @count() and @start_of(low) <= at
    invariant high == @count() or at < @start_of(high)
    decreases high - low

    middle = (low + high) / 2
    if @start_of(middle) <= at { low = middle } else { high = middle }
  }

  proof start_is_offset(self, low)
  proof piece_is_in_place(self, low)
  Place { index: low, offset: at - @start_of(low) }
}

pub inline fn PieceQueue.push_back(edit self, take piece: Piece) {
  claim @contents() == old @contents() + old piece.bytes()
  claim @count() == old @count() + 1 and identical(@piece(@count() - 1), old piece)
  claim every index in 0..old @count() { identical(@piece(index), (old self).piece(index)) }

  record(edit @ledger, @entries, piece)
  position = @front_position +% @size
  @size = checked_size(@size + piece.size())
  @entries.push_back(Entry { position, piece })
}

pub fn PieceQueue.push_front(edit self, take piece: Piece) {
  claim @contents() == old piece.bytes() + old @contents()
  claim @count() == old @count() + 1 and identical(@piece(0), old piece)
  claim every index in 1..@count() { identical(@piece(index), (old self).piece(index - 1)) }

  proof home.total_with_first(piece.home(), @homes())
  record(edit @ledger, @entries, piece)
  @front_position = @front_position -% piece.size()
  @size = checked_size(@size + piece.size())
  @entries.push_front(Entry { position: @front_position, piece })
}

pub fn PieceQueue.pop_back(edit self) -> Piece {
  require @size > 0
  claim @contents() + result.bytes() == old @contents()
  claim @count() == old @count() - 1 and identical(result, (old self).piece(@count()))
  claim every index in 0..@count() { identical(@piece(index), (old self).piece(index)) }

  proof home.total_covers(@homes(), @count() - 1)
  Entry { piece, .. } = @entries.pop_back() else never
  if edit @ledger is some(kept) { kept.remove(piece) }
  @size -= piece.size()
  @shrink_after_pop()
  piece
}

pub inline fn PieceQueue.pop_front(edit self) -> Piece {
  require @size > 0
  claim result.bytes() + @contents() == old @contents()
  claim @count() == old @count() - 1 and identical(result, (old self).piece(0))
  claim every index in 0..@count() { identical(@piece(index), (old self).piece(index + 1)) }

  proof home.total_covers(@homes(), 0)
  Entry { piece, .. } = @entries.pop_front() else never
  proof home.total_with_first(piece.home(), homes_of(@entries.items()))
  if edit @ledger is some(kept) { kept.remove(piece) }
  @front_position = @front_position +% piece.size()
  @size -= piece.size()
  @shrink_after_pop()
  piece
}

// Gives back the room that a backlog took, once three quarters of it have gone. Those pops pay for
// moving the rest.
inline fn PieceQueue.shrink_after_pop(edit self) {
  @peak = max(@peak, @count())
  if @peak >= max_idle_room and @count() < @peak / 4 { @shrink() }
}

fn PieceQueue.shrink(edit self) {
  claim identical(@entries.items(), old @entries.items())

  @entries.shrink_to_fit()
  if edit @ledger is some(kept) { kept.shrink() }
  @peak = @count()
}

// All the bytes, as one flat array.
pub spec fn PieceQueue.contents(self) -> [u8] { joined(@entries.items()) }

pub spec fn PieceQueue.bytes_before(self, index: Int) -> [u8] {
  joined(@entries.items()[..index.clamp(0, @entries.size)])
}

pub spec fn PieceQueue.homes(self) -> [Home] { homes_of(@entries.items()) }

spec fn homes_of(entries: [Entry]) -> [Home] { entries.map(entry => entry.piece.home()) }

spec fn joined(entries: [Entry]) -> [u8] { entries.flat_map(entry => entry.piece.bytes()) }

// Whether the pieces cover `size` positions from `front`, each beginning where the one before it
// ends.
spec fn are_end_to_end(entries: [Entry], front: Int, size: Int) -> Bool {
  if entries.size == 0 { return size == 0 }
  last = entries[entries.size - 1]
  entries[0].position == front
    and last.position +% last.piece.size() == front +% size
    and every i in 1..entries.size {
      entries[i].position == entries[i - 1].position +% entries[i - 1].piece.size()
    }
}

proof fn start_is_offset(queue: PieceQueue, index: Int) {
  require 0 <= index < queue.count()
  claim queue.start_of(index) == queue.bytes_before(index).size

  if index > 0 {
    start_is_offset(queue, index - 1)
    piece_is_in_place(queue, index - 1)
  }
}

// A piece's bytes are where bytes_before says.
pub proof fn piece_is_in_place(queue: PieceQueue, index: Int) {
  require 0 <= index < queue.count()
  claim queue.bytes_before(index + 1) == queue.bytes_before(index) + queue.piece(index).bytes()
  claim queue.bytes_before(index + 1).size <= queue.size
  claim queue.bytes_before(index + 1) == queue.contents()[..queue.bytes_before(index + 1).size]
  claim queue.piece(index).bytes()
    == queue.contents()[queue.bytes_before(index).size..queue.bytes_before(index + 1).size]
}
