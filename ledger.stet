// Keeps the total size of the storage behind some pieces, as they come and go.

import ./chunk { ChunkId }
import ./piece { Piece }

// A chunk of `size` bytes that `pieces` pieces refer to.
type Holding { pieces: Size, size: Size }

pub type Ledger { chunks: Map<ChunkId, Holding> = Map(), pub readonly total: Size = 0 }

pub fn Ledger.new() -> Ledger { Ledger {} }

pub fn Ledger.has_chunk(self, id: ChunkId) -> Bool { @chunks.has(id) }

pub inline fn Ledger.add(edit self, piece: Piece) {
  if piece.chunk_id() is some(id) {
    @add_chunk(id, piece.storage_size())
  } else {
    @total += piece.storage_size()
  }
}

pub inline fn Ledger.remove(edit self, piece: Piece) {
  if piece.chunk_id() is some(id) { @remove_chunk(id) } else { @total -= piece.storage_size() }
}

fn Ledger.add_chunk(edit self, id: ChunkId, size: Size) {
  edit holding = @chunks.get_or_insert(id, Holding { pieces: 0, size })
  if holding.pieces == 0 { @total += size }
  holding.pieces += 1
}

fn Ledger.remove_chunk(edit self, id: ChunkId) {
  edit holding = @chunks.get(id) else panic("a piece is added before it's removed")
  holding.pieces -= 1
  if holding.pieces > 0 { return }
  @total -= holding.size
  _ = @chunks.swap_remove(id)
}
