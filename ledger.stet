// Keeps the total size of the storage behind some pieces, as they come and go.

import ./chunk { ChunkId }
import ./home { Home }
import ./overflow { checked_size }
import ./piece { Piece }

// `chunks` has the number of pieces that refer to each chunk.
pub type Ledger { chunks: Map<ChunkId, Size> = Map(), pub readonly total: Size = 0 }
  claim every _, pieces in @chunks { pieces > 0 }

// Whether the ledger has just the pieces with these homes.
pub spec fn Ledger.agrees_with(self, homes: [Home]) -> Bool {
  @total == home.total_size(homes)
    and every id: ChunkId { @pieces_in(id) == homes.count_of(:chunk(id)) }
}

spec fn Ledger.pieces_in(self, id: ChunkId) -> Int { @chunks.get(id) else 0 }

pub spec fn Ledger.holds(self, held: Home) -> Bool {
  @total >= home.size_beyond([], held) and (held is not :chunk(id) or @pieces_in(id) > 0)
}

// Whether the ledger is `smaller` with one more piece.
pub spec fn Ledger.exceeds(self, smaller: Ledger, piece: Piece) -> Bool {
  is_shared = piece.chunk_id() is some(own) and smaller.pieces_in(own) > 0
  @total == smaller.total + (if is_shared { 0 } else { piece.storage_size() })
    and every id: ChunkId {
      @pieces_in(id) == smaller.pieces_in(id) + Int(piece.chunk_id() == id)
    }
}

pub fn Ledger.new() -> Ledger {
  claim result.agrees_with([])

  Ledger {}
}

pub fn Ledger.has_chunk(self, id: ChunkId) -> Bool {
  claim result == (@pieces_in(id) > 0)

  @chunks.has(id)
}

pub inline fn Ledger.add(edit self, piece: Piece) {
  claim @exceeds(old self, piece)

  if piece.chunk_id() is some(id) {
    @add_chunk(id)
  } else {
    @total = checked_size(@total + piece.storage_size())
  }
}

pub inline fn Ledger.remove(edit self, piece: Piece) {
  proved require @holds(piece.home())
  claim (old self).exceeds(self, piece)

  if piece.chunk_id() is some(id) { @remove_chunk(id) } else { @total -= piece.storage_size() }
}

pub fn Ledger.shrink(edit self) { @chunks.shrink_to_fit() }

fn Ledger.add_chunk(edit self, id: ChunkId) {
  edit pieces = @chunks.get_or_insert(id, 0)
  if pieces == 0 { @total = checked_size(@total + id.size) }
  pieces = checked_size(pieces + 1)
}

fn Ledger.remove_chunk(edit self, id: ChunkId) {
  proved require @holds(:chunk(id))

  edit pieces = @chunks.get(id) else never
  pieces -= 1
  if pieces > 0 { return }
  @total -= id.size
  _ = @chunks.swap_remove(id)
}
