// Runs generated steps on chains and on flat lists, and compares the two after each step.

type End = front | back

// Counts stay near the sizes of the chunks, and go a little out of range on both sides.
type Count = Int where -1 <= it <= 40
type ChunkSize = Int where 0 <= it <= 24
type Threshold = Int where 0 <= it <= 16

// A split or a slice becomes the spare chain, and a join uses that up and leaves an empty one
// that may have another policy.
type Step =
  | add_chunk(End, ChunkSize)
  | drop(End, Count)
  | split(End, Count)
  | slice(Count, Count)
  | join(End, Threshold)
  | swap

// A chain, and the flat list that it has to agree with.
type Pair { chain: Chain, flat: List<u8>, threshold: Threshold }

fn Pair.new(threshold: Threshold) -> Pair {
  Pair { chain: Chain(Policy { copy_threshold: threshold }), flat: [], threshold }
}

type Trial { current: Pair, spare: Pair, bytes_made: Int = 0 }

// Consecutive bytes differ, so that one that's out of place is noticed.
fn Trial.fresh_bytes(edit self, size: Size) -> List<u8> {
  first = @bytes_made
  @bytes_made += size
  List.filled_by(size, index => u8((first + index) % 251))
}

fn joined(end: End, flat: [u8], added: [u8]) -> List<u8> {
  match end {
    :front => concat([added, flat])
    :back => concat([flat, added])
  }
}

// Removes count bytes from one end of a list and returns them, if it has that many.
fn removed(edit flat: List<u8>, end: End, count: Int) -> List<u8>? {
  if count < 0 or count > flat.size { return none }
  match end {
    :front => {
      rest = flat.split_off(count)
      replace(edit flat, rest)
    }
    :back => flat.split_off(flat.size - count)
  }
}

fn Pair.add_chunk(edit self, end: End, added: Chunk) {
  match end {
    :front => @chain.prepend(added)
    :back => @chain.append(added)
  }

  @flat = joined(end, @flat, added.bytes())
}

// Returns whether the chain accepted the count.
fn Chain.dropped(edit self, end: End, count: Int) -> Bool {
  match end {
    :front => @advance(count) catch _ { return false }
    :back => @drop_back(count) catch _ { return false }
  }

  true
}

// Makes a split or a slice the spare, once it's known to exist exactly when its flat list does.
fn Trial.keep(edit self, take chain: Chain?, take flat: List<u8>?) {
  expect (chain is none) == (flat is none)
  @spare = Pair { chain: chain else return, flat: flat else return, threshold: @current.threshold }
}

fn Trial.run(edit self, step: Step) {
  match step {
    :add_chunk(end, size) => {
      added = Chunk(@fresh_bytes(size))
      @current.add_chunk(end, added)
    }
    :drop(end, count) => {
      is_in_range = removed(edit @current.flat, end, count) is not none
      expect @current.chain.dropped(end, count) == is_in_range
    }
    :split(end, count) => {
      split = match end {
        :front => @current.chain.split_front(count)
        :back => @current.chain.split_back(count)
      }

      flat = removed(edit @current.flat, end, count)
      @keep(split, flat)
    }
    :slice(start, end) => {
      sliced = @current.chain.slice(start, end)
      flat: List<u8>? = @current.flat.slice(start, end)
      @keep(sliced, flat)
    }
    :join(end, next_threshold) => {
      Pair { chain, flat, .. } = replace(edit @spare, Pair(next_threshold))
      match end {
        :front => @current.chain.prepend_chain(chain)
        :back => @current.chain.append_chain(chain)
      }

      @current.flat = joined(end, @current.flat, flat)
    }
    :swap => swap(edit @current, edit @spare)
  }
}

fn Pair.check_bytes(self) {
  slices = @chain.slices(@chain.piece_count())
  expect concat(slices) == @flat and @chain.size() == @flat.size
  expect slices.all(bytes => not bytes.is_empty())
}

fn Pair.check_neighbors(self) {
  slices = @chain.slices(@chain.piece_count())
  for index in 1..slices.size {
    expect slices[index - 1].size + slices[index].size > @threshold
  }
}

fn Pair.check(self) {
  @check_bytes()
  @check_neighbors()
}

test "a chain agrees with a flat list" (threshold: Threshold, steps: List<Step>) {
  var trial = Trial { current: Pair(threshold), spare: Pair(threshold) }
  for step in steps {
    trial.run(step)
    trial.current.check()
    trial.spare.check()
  }
}
