// Pieces in order. This module keeps track of where each one is, and never copies their bytes.

import ./piece { Piece }

pub type PieceList { pieces: Deque<Piece> = Deque(), pub readonly size: Size = 0 }

pub fn PieceList.new() -> PieceList { PieceList {} }

pub fn PieceList.count(self) -> Size { @pieces.size }

pub fn PieceList.piece(self, index: Int) -> read Piece {
  require 0 <= index < @count()

  @pieces[index]
}

pub fn PieceList.push_back(edit self, take piece: Piece) {
  @size += piece.size()
  @pieces.push_back(piece)
}

pub fn PieceList.push_front(edit self, take piece: Piece) {
  @size += piece.size()
  @pieces.push_front(piece)
}

pub fn PieceList.pop_back(edit self) -> Piece {
  require @size > 0

  piece = @pieces.pop_back() else panic("a list with bytes has a piece")
  @size -= piece.size()
  piece
}

pub fn PieceList.pop_front(edit self) -> Piece {
  require @size > 0

  piece = @pieces.pop_front() else panic("a list with bytes has a piece")
  @size -= piece.size()
  piece
}
