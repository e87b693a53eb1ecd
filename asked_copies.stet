// The copies that a user asks for. They may be of any size, and each adds to `copied`.

part of chunkchain

// Adds a copy of some bytes at the back. For a few bytes, that's faster than making a Chunk.
pub fn Chain.append_copy(edit self, bytes: [u8]) uses Random {
  claim @contents() == old @contents() + bytes
  claim bytes.size <= @copied() - old @copied() <= max(bytes.size, @threshold())

  if bytes.is_empty() { return }
  if @merges_at_back(bytes.size) {
    @pieces.edit_last((edit last) => @copier.append(edit last, bytes))
  } else {
    piece = @copier.copy_of(bytes)
    @add_back(@copier.admitted(piece))
  }
}

// Adds a copy of some bytes at the front, such as a header.
pub fn Chain.prepend_copy(edit self, bytes: [u8]) uses Random {
  claim @contents() == bytes + old @contents()
  claim bytes.size <= @copied() - old @copied() <= max(bytes.size, @threshold())

  if bytes.is_empty() { return }
  if @merges_at_front(bytes.size) {
    @pieces.edit_first((edit first) => @copier.prepend(edit first, bytes))
  } else {
    piece = @copier.copy_of(bytes)
    @add_front(@copier.admitted(piece))
  }
}

// Returns a copy of all the bytes. It edits the chain only to count them.
pub fn Chain.to_list(edit self) -> List<u8> {
  claim result == @contents() and @contents() == old @contents()
  claim @copied() == old @copied() + @size()

  @copier.concatenated(@pieces, @size())
}

// Makes `front` at least count bytes long. They're copied only if there's a seam among them.
pub fn Chain.make_contiguous(edit self, count: Int) fails OutOfRange uses Random {
  claim succeeds == (0 <= count <= old @size())
  claim @contents() == old @contents()
  claim if succeeds { @front().size >= count } else { identical(self, old self) }
  claim @large_copies() <= old @large_copies() + Int(count > @threshold())
  claim if succeeds and old @front().size < count {
    count <= @copied() - old @copied() <= count + 2 * @threshold()
  } else {
    identical(self, old self)
  }

  if not 0 <= count <= @size() { fail OutOfRange { count, size: @size() } }
  if @front().size < count { @replace_front_with_copy(count) }
}

// If the chain retains more bytes than are live, copies it to one piece that retains just those.
// This is the way to free a huge chunk that's held by a piece above the threshold.
pub fn Chain.compact(edit self) uses Random {
  claim @contents() == old @contents()
  claim @retained() == min(old @retained(), @size())
  claim @copied() == old @copied() + (if old @retained() > @size() { @size() } else { 0 })

  if @retained() > @size() { @replace_front_with_copy(@size()) }
}

fn Chain.replace_front_with_copy(edit self, count: Size) {
  require 0 < count <= @size()
  claim @contents() == old @contents() and @front().size >= count
  claim @large_copies() <= old @large_copies() + Int(count > @threshold())
  claim count
    <= @copied() - old @copied()
    <= count + (if count < @size() { 2 * @threshold() } else { 0 })
  claim if count == @size() {
    @pieces.count() == 1 and @pieces.piece(0).storage_size() == count
  }

  bytes = @copier.concatenated(@pieces, count)
  @drop_front(count)
  prove if @size() == 0 { @pieces.count() == 0 }
  @add_front(@copier.admitted(Piece.in_buffer(bytes)))
}
