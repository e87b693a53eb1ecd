// Runs generated steps on chains and on flat lists, and compares the two after each step.

import random
import ./chunk { ChunkId }

// Counts stay near the sizes of the chunks, and go a little out of range on both sides.
type Count = Int where -1 <= it <= 40
type ChunkSize = Int where 0 <= it <= 32
type Threshold = Int where 0 <= it <= 16

// With the lowest ratio, chunks of these sizes can be huge.
const huge_ratio = 3

// A split or a slice becomes the spare chain, and a join uses that up and leaves an empty one that
// may have another policy.
type Step =
  | add_chunk(End, ChunkSize)
  | add_last_chunk_again(End)
  | add_copy(End, ChunkSize)
  | drop(End, Count)
  | split(End, Count)
  | slice(Count, Count)
  | join(End, Threshold)
  | make_contiguous(Count)
  | compact
  | to_list
  | swap

// A byte of the flat list. Its home is the index of the chunk that it came in, or none once it's
// been copied out of there.
data Cell { byte: u8, home: Int? }

// A chain, and the flat list that it has to agree with.
type Pair { chain: Chain, cells: List<Cell>, threshold: Threshold }

fn Pair.new(threshold: Threshold) -> Pair {
  Pair { chain: Chain(Policy { copy_threshold: threshold, huge_ratio }), cells: [], threshold }
}

fn Pair.flat(self) -> List<u8> { @cells.map(cell => cell.byte) }

type Trial { current: Pair, spare: Pair, chunks: List<Chunk> = [], bytes_made: Int = 0 }

// Consecutive bytes differ, so that one that's out of place is noticed.
fn Trial.fresh_bytes(edit self, size: Size) -> List<u8> {
  first = @bytes_made
  @bytes_made += size
  List.filled_by(size, index => u8((first + index) % 251))
}

fn Pair.add_cells(edit self, end: End, added: List<Cell>) {
  @cells = match end {
    :front => added + @cells
    :back => @cells + added
  }
}

// Removes count cells from one end and returns them, if there are that many.
fn Pair.remove_cells(edit self, end: End, count: Int) -> List<Cell>? {
  if count < 0 or count > @cells.size { return none }
  match end {
    :front => {
      rest = @cells.split_off(count)
      replace(edit @cells, rest)
    }
    :back => @cells.split_off(@cells.size - count)
  }
}

fn Trial.add_last_chunk(edit self, end: End) {
  added = @chunks.last() else return
  match end {
    :front => @current.chain.prepend(added)
    :back => @current.chain.append(added)
  }

  cells = added.bytes().map(byte => Cell { byte, home: @chunks.size - 1 })
  @current.add_cells(end, cells)
}

fn Pair.add_copy(edit self, end: End, bytes: [u8]) {
  match end {
    :front => @chain.prepend_copy(bytes)
    :back => @chain.append_copy(bytes)
  }

  @add_cells(end, bytes.map(byte => Cell { byte, home: none }))
}

// The user has asked for the first count bytes to be copied, whatever pieces they're in.
fn Pair.forget_homes(edit self, count: Size) {
  for edit cell in @cells[..count] { cell.home = none }
}

fn Pair.make_contiguous(edit self, count: Int) {
  if count < 0 or count > @cells.size {
    expect @chain.make_contiguous(count) fails OutOfRange { .. }
    return
  }

  if @chain.front().size < count { @forget_homes(count) }
  @chain.make_contiguous(count)
  expect @chain.front().starts_with(@flat()[..count])
}

fn Pair.compact(edit self) {
  if @chain.retained() > @cells.size { @forget_homes(@cells.size) }
  @chain.compact()
  expect @chain.retained() <= @cells.size
}

// Returns whether the chain accepted the count.
fn Chain.dropped(edit self, end: End, count: Int) -> Bool {
  match end {
    :front => @advance(count) catch _ { return false }
    :back => @drop_back(count) catch _ { return false }
  }

  true
}

// Makes a split or a slice the spare, once it's known to exist exactly when its cells do.
fn Trial.keep(edit self, take chain: Chain?, take cells: List<Cell>?) {
  expect (chain is none) == (cells is none)
  @spare = Pair {
    chain: chain else return,
    cells: cells else return,
    threshold: @current.threshold,
  }
}

fn Trial.run(edit self, step: Step) {
  match step {
    :add_chunk(end, size) => {
      added = Chunk(@fresh_bytes(size))
      @chunks.push(added)
      @add_last_chunk(end)
    }
    :add_last_chunk_again(end) => @add_last_chunk(end)
    :add_copy(end, size) => {
      bytes = @fresh_bytes(size)
      @current.add_copy(end, bytes)
    }
    :drop(end, count) => {
      is_in_range = @current.remove_cells(end, count) is not none
      expect @current.chain.dropped(end, count) == is_in_range
    }
    :split(end, count) => {
      split = match end {
        :front => @current.chain.split_front(count)
        :back => @current.chain.split_back(count)
      }

      cells = @current.remove_cells(end, count)
      @keep(split, cells)
    }
    :slice(start, end) => {
      sliced = @current.chain.slice(start, end)
      cells: List<Cell>? = @current.cells.slice(start, end)
      @keep(sliced, cells)
    }
    :join(end, next_threshold) => {
      Pair { chain, cells, .. } = replace(edit @spare, Pair(next_threshold))
      match end {
        :front => @current.chain.prepend_chain(chain)
        :back => @current.chain.append_chain(chain)
      }

      @current.add_cells(end, cells)
    }
    :make_contiguous(count) => @current.make_contiguous(count)
    :compact => @current.compact()
    :to_list => expect @current.chain.to_list() == @current.flat()
    :swap => swap(edit @current, edit @spare)
  }
}

fn Pair.check_bytes(self) {
  slices = @chain.slices(@chain.piece_count())
  expect concat(slices) == @flat() and @chain.size() == @cells.size
  expect slices.all(bytes => not bytes.is_empty())
  for at in -1..=@cells.size { expect @chain.get(at) == @cells.get(at)?.byte }
}

// No two neighbors are small together, and no small piece keeps a huge chunk alive.
fn Pair.check_pieces(self) {
  for index in 0..@chain.piece_count() {
    piece = @chain.pieces.piece(index)
    expect index == 0 or @chain.pieces.piece(index - 1).size() + piece.size() > @threshold
    expect piece.size() > @threshold or piece.storage_size() < huge_ratio * @threshold
  }
}

// Notes which bytes have left their home chunks in this step, as only those of a small piece may.
// Returns how many did.
fn Pair.note_copies(edit self, chunks: [Chunk]) -> Int {
  var at = 0, moved = 0
  for index in 0..@chain.piece_count() {
    piece = @chain.pieces.piece(index)
    for edit cell in @cells[at..at + piece.size()] {
      if cell.home is some(home) and piece.chunk_id() != chunks[home].id() {
        expect piece.size() <= @threshold
        cell.home = none
        moved += 1
      }
    }

    at += piece.size()
  }

  moved
}

// The homes of the cells are retained, and so is the storage that the chain made for its copies.
fn Pair.check_retained(self, chunks: [Chunk]) {
  var expected = 0, own_chunks = Set<ChunkId>()
  for home, original in chunks {
    if @cells.any(cell => cell.home == home) { expected += original.size() }
  }

  for index in 0..@chain.piece_count() {
    piece = @chain.pieces.piece(index)
    is_counted = piece.chunk_id() is some(id)
      and (chunks.any(original => original.id() == id) or not own_chunks.add(id))
    if not is_counted { expected += piece.storage_size() }
  }

  expect @chain.retained() == expected
}

// Returns how many bytes have left their homes since the last check.
fn Pair.check(edit self, chunks: [Chunk]) -> Int {
  @check_bytes()
  @check_pieces()
  moved = @note_copies(chunks)
  @check_retained(chunks)
  moved
}

fn Trial.run_and_check(edit self, step: Step) {
  current_count = @current.chain.copied()
  spare_count = @spare.chain.copied()
  @run(step)
  moved = @current.check(@chunks) + @spare.check(@chunks)

  // A split or a slice may discard the old spare, and its count with it.
  earlier = if step is :split(_, _) | :slice(_, _) {
    current_count
  } else {
    current_count + spare_count
  }

  expect @current.chain.copied() + @spare.chain.copied() - earlier >= moved
}

test "a chain agrees with a flat list" (threshold: Threshold, steps: List<Step>) with chunkchain {
  var trial = Trial { current: Pair(threshold), spare: Pair(threshold) }
  for step in steps { trial.run_and_check(step) }
}

// Generated lists are short, so this makes long chains, whose deques grow and wrap around.
test "a chain agrees with a flat list over a long run" (seed: u8) with chunkchain {
  var rng = random.new(seed)
  threshold = rng.below(17)
  var trial = Trial { current: Pair(threshold), spare: Pair(threshold) }
  for _ in 0..150 {
    trial.run_and_check(random_step(edit rng, trial.current.cells.size))
  }
}

fn random_step(edit rng: random.Rng, size: Size) -> Step {
  end = End.all[rng.below(2)]
  count = rng.below(min(size, 40) + 1)
  match rng.below(16) {
    0 => :add_last_chunk_again(end)
    1 => :drop(end, count)
    2 => :split(end, count)
    3 => :slice(rng.below(count + 1), count)
    4 | 5 => :join(end, rng.below(17))
    6 => :swap
    7 | 8 => :add_chunk(end, rng.below(33))
    9 | 10 => :add_copy(end, rng.below(20))
    11 => if rng.below(8) == 0 { :compact } else { :make_contiguous(count) }
    else => :add_chunk(end, rng.below(4))
  }
}
