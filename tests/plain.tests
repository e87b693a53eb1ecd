// The plain version of a chain, which is slow and shares no code with the real one. It has the same
// seams and the same counts, so it says exactly what each call has to answer.

import chunkchain { Policy }

// Where a run of bytes is kept: in a chunk of some size, or in a buffer with room on each side.
type Home = chunk(Int, Size) | buffer(Size, Size)

pub data Run { bytes: List<u8>, home: Home }

pub fn Run.new_chunk(bytes: [u8]) -> Run {
  Run { bytes, home: :chunk(Random.below(Int.max_value()), bytes.size) }
}

fn Run.copy_of(bytes: [u8]) -> Run { Run { bytes, home: :buffer(0, 0) } }

fn Run.storage_size(self) -> Size {
  match @home {
    :chunk(_, size) => size
    :buffer(before, after) => before + @bytes.size + after
  }
}

fn Run.trimmed(self, start: Size, end: Size) -> Run {
  home: Home = match @home {
    :chunk(_, _) => @home
    :buffer(before, after) => :buffer(before + start, after + @bytes.size - end)
  }

  Run { bytes: @bytes[start..end], home }
}

pub type End = front | back

pub data PlainChain { policy: Policy, runs: List<Run> = [], copied: Int = 0 }

pub fn PlainChain.flat(self) -> List<u8> { concat(@runs.map(run => run.bytes[..])) }

pub fn PlainChain.size(self) -> Size { @runs.sum(run => run.bytes.size) }

pub fn PlainChain.retained(self) -> Size {
  var total = 0, seen = Set<Int>()
  for run in @runs {
    if run.home is :chunk(id, _) and not seen.add(id) { continue }
    total += run.storage_size()
  }

  total
}

fn PlainChain.pop(edit self, end: End) -> Run {
  @runs.remove(if end is :front { 0 } else { @runs.size - 1 })
}

fn PlainChain.push(edit self, end: End, run: Run) {
  @runs.insert(if end is :front { 0 } else { @runs.size }, run)
}

fn PlainChain.merges(self, end: End, size: Size) -> Bool {
  neighbor = (if end is :front { @runs.first() } else { @runs.last() }) else return false
  neighbor.bytes.size + size <= @policy.copy_threshold
}

// Copies bytes to one end of a run, and the run too if it has no room there.
fn PlainChain.grown(edit self, run: Run, end: End, added: [u8]) -> Run {
  bytes = if end is :front { concat([added, run.bytes]) } else { concat([run.bytes, added]) }
  @copied += added.size
  if run.home is :buffer(before, after) {
    if end is :front and added.size <= before {
      return Run { bytes, home: :buffer(before - added.size, after) }
    }

    if end is :back and added.size <= after {
      return Run { bytes, home: :buffer(before, after - added.size) }
    }
  }

  @copied += run.bytes.size
  spare = min(bytes.size + 16, @policy.copy_threshold / 2)
  Run { bytes, home: :buffer(spare, spare) }
}

fn PlainChain.merged(edit self, first: Run, second: Run) -> Run {
  if first.bytes.size >= second.bytes.size {
    @grown(first, :back, second.bytes)
  } else {
    @grown(second, :front, first.bytes)
  }
}

pub fn PlainChain.add(edit self, end: End, take run: Run) {
  if run.bytes.is_empty() { return }

  threshold = @policy.copy_threshold
  if run.bytes.size > threshold and run.home is :buffer(_, _) {
    run.home = :chunk(Random.below(Int.max_value()), run.storage_size())
  }

  if @merges(end, run.bytes.size) {
    neighbor = @pop(end)
    run = if end is :front { @merged(run, neighbor) } else { @merged(neighbor, run) }
  }

  if run.bytes.size <= threshold and run.storage_size() >= threshold * @policy.huge_ratio {
    @copied += run.bytes.size
    run = Run.copy_of(run.bytes)
  }

  @push(end, run)
}

pub fn PlainChain.add_copy(edit self, end: End, bytes: [u8]) {
  if bytes.size > 0 and @merges(end, bytes.size) {
    neighbor = @pop(end)
    @push(end, @grown(neighbor, end, bytes))
  } else {
    @copied += bytes.size
    @add(end, Run.copy_of(bytes))
  }
}

pub fn PlainChain.join(edit self, end: End, other: PlainChain) {
  @copied += other.copied
  for run in if end is :front { other.runs.reversed() } else { other.runs } { @add(end, run) }
}

fn PlainChain.add_part(edit self, end: End, run: Run, start: Size, stop: Size) {
  if run.home is :chunk(_, _) { return @add(end, run.trimmed(start, stop)) }
  @copied += stop - start
  @add(end, Run.copy_of(run.bytes[start..stop]))
}

pub fn PlainChain.split(edit self, end: End, count: Size) -> PlainChain {
  var taken = PlainChain { policy: @policy }, left = count
  other_end: End = if end is :front { :back } else { :front }
  while left > 0 {
    run = @pop(end)
    size = run.bytes.size
    if size <= left {
      taken.add(other_end, run)
    } else if end is :front {
      taken.add_part(:back, run, 0, left)
      @add(:front, run.trimmed(left, size))
    } else {
      taken.add_part(:front, run, size - left, size)
      @add(:back, run.trimmed(0, size - left))
    }

    left = max(left - size, 0)
  }

  taken
}

pub fn PlainChain.slice(self, start: Size, end: Size) -> PlainChain {
  var part = PlainChain { policy: @policy }, position = 0
  for run in @runs {
    (low, high) = (max(start - position, 0), min(end - position, run.bytes.size))
    if low < high { part.add_part(:back, run, low, high) }
    position += run.bytes.size
  }

  part
}

pub fn PlainChain.to_list(edit self) -> List<u8> {
  @copied += @size()
  @flat()
}

pub fn PlainChain.make_contiguous(edit self, count: Size) {
  if (@runs.first()?.bytes.size else 0) < count { @copy_front(count) }
}

pub fn PlainChain.compact(edit self) {
  if @retained() > @size() { @copy_front(@size()) }
}

fn PlainChain.copy_front(edit self, count: Size) {
  @copied += count
  @add(:front, Run.copy_of(@split(:front, count).flat()))
}
