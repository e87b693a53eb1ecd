// Makes the same calls on a chain and on the plain version. Their seams and counts have to agree.

import chunkchain { Chain, Chunk, Policy }
import random
import sim
import ./plain { End, PlainChain, Run }

type Twins { chain: Chain, plain: PlainChain }

fn Twins.new(policy: Policy) -> Twins {
  Twins { chain: Chain(policy), plain: PlainChain { policy } }
}

fn Twins.check(self) {
  expect @chain.slices(@chain.piece_count()) == @plain.runs.map(run => run.bytes[..])
  expect @chain.size() == @plain.size() and @chain.copied() == @plain.copied
  expect @chain.retained() == @plain.retained()
}

data TwinChunks { chunk: Chunk, run: Run }

fn TwinChunks.new(bytes: [u8]) -> TwinChunks {
  TwinChunks { chunk: Chunk(bytes), run: Run.new_chunk(bytes) }
}

fn Twins.add(edit self, end: End, added: TwinChunks) {
  if end is :front { @chain.prepend(added.chunk) } else { @chain.append(added.chunk) }
  @plain.add(end, added.run)
}

fn Twins.add_copy(edit self, end: End, bytes: [u8]) {
  if end is :front { @chain.prepend_copy(bytes) } else { @chain.append_copy(bytes) }
  @plain.add_copy(end, bytes)
}

fn Twins.join(edit self, end: End, take other: Twins) {
  Twins { chain, plain } = take other
  if end is :front { @chain.prepend_chain(chain) } else { @chain.append_chain(chain) }
  @plain.join(end, plain)
}

fn Twins.drop(edit self, end: End, count: Size) {
  if end is :front { @chain.advance(count) } else { @chain.drop_back(count) }
  _ = @plain.split(end, count)
}

fn Twins.split(edit self, end: End, count: Size) -> Twins {
  split = if end is :front { @chain.split_front(count) } else { @chain.split_back(count) }
  Twins { chain: split else panic("it's in range"), plain: @plain.split(end, count) }
}

fn Twins.slice(self, start: Size, end: Size) -> Twins {
  chain = @chain.slice(start, end) else panic("it's in range")
  Twins { chain, plain: @plain.slice(start, end) }
}

fn any_policy(edit rng: random.Rng) -> Policy {
  thresholds = [0, 1, 5, 16, 40, 100, 256, 256, 300, 1000]
  Policy { copy_threshold: thresholds[rng.below(thresholds.size)], huge_ratio: rng.between(3, 5) }
}

// Sizes of every order, from nothing to a huge chunk.
fn any_size(edit rng: random.Rng, policy: Policy) -> Size {
  threshold = policy.copy_threshold
  scales = [4, 17, threshold / 2, threshold + 2, 6 * threshold]
  rng.below(scales[rng.below(scales.size)] + 1)
}

fn take_any_step(
  edit rng: random.Rng,
  edit current: Twins,
  edit spare: Twins,
  edit chunks: List<TwinChunks>,
) {
  end = End.all[rng.below(2)]
  size = any_size(edit rng, current.plain.policy)
  live = current.chain.size()
  count = if rng.below(12) == 0 { rng.below(live + 1) } else { min(size, live) }
  match rng.below(20) {
    0..=4 => {
      added = TwinChunks(rng.bytes(size))
      current.add(end, added)
      chunks.push(added)
    }
    5 | 6 => if rng.choice(chunks) is some(again) { current.add(end, again) }
    7..=9 => current.add_copy(end, rng.bytes(size))
    10 => current.drop(end, count)
    11 | 12 => spare = current.split(end, count)
    13 => spare = current.slice(rng.below(count + 1), count)
    14 | 15 => current.join(end, replace(edit spare, Twins(any_policy(edit rng))))
    16 => spare.add_copy(end, rng.bytes(size))
    17 => if rng.below(4) == 0 { swap(edit current, edit spare) }
    18 => {
      current.chain.make_contiguous(count)
      current.plain.make_contiguous(count)
    }
    else => if rng.below(8) == 0 {
      current.chain.compact()
      current.plain.compact()
    } else {
      expect current.chain.to_list() == current.plain.to_list()
    }
  }
}

test "a chain agrees with the plain version, whatever is done to it" (seed: u16) with chunkchain {
  var rng = random.new(seed), chunks = List<TwinChunks>()
  var current = Twins(any_policy(edit rng)), spare = Twins(any_policy(edit rng))
  for _ in 0..150 {
    take_any_step(edit rng, edit current, edit spare, edit chunks)
    current.check()
    spare.check()
  }
}

fn twins_with(piece_count: Size, policy: Policy, edit rng: random.Rng) -> Twins {
  var twins = Twins(policy)
  while twins.chain.piece_count() < piece_count {
    (end, bytes) = (End.all[rng.below(2)], rng.bytes(any_size(edit rng, policy)))
    if rng.below(2) == 0 { twins.add(end, TwinChunks(bytes)) } else { twins.add_copy(end, bytes) }
  }

  twins
}

test "a join agrees with the plain version, whichever chain is longer" (seed: u16) with chunkchain {
  var rng = random.new(seed)
  policy = any_policy(edit rng)
  var joined = Twins(policy)
  for _ in 0..8 {
    // The other's policy is often the same, and often differs in just its ratio.
    other_policy = Policy { ..policy, huge_ratio: policy.huge_ratio + 10 * rng.below(2) }
    joined.join(End.all[rng.below(2)], twins_with(rng.below(14), other_policy, edit rng))
    joined.check()
    joined.drop(End.all[rng.below(2)], rng.below(joined.chain.size() + 1))
    joined.check()
  }
}

// Pieces that are moved need room in their new chain, so the allocator shows how many there were.
test "a join with the same policy moves only the shorter chain" (seed: u8) with chunkchain {
  var rng = random.new(seed)
  policy = any_policy(edit rng)
  var first = twins_with(rng.below(6), policy, edit rng), second = twins_with(140, policy, edit rng)

  // Leave room in the longer chain's list and table, whose growth is paid for by earlier additions.
  for _ in 0..10 { second.chain.append(Chunk(rng.bytes(2000))) }
  second.chain.drop_back(10 * 2000)
  if rng.below(2) == 0 { swap(edit first, edit second) }

  end = End.all[rng.below(2)]
  allocated = sim.bytes_allocated(() => {
    other = replace(edit second.chain, Chain())
    if end is :front { first.chain.prepend_chain(other) } else { first.chain.append_chain(other) }
  })

  // The pieces that meet may be merged into a new buffer.
  expect allocated <= 2 * policy.copy_threshold
}

// The messages are mostly short, as in bench/relay.stet.
fn relay_message_size(edit rng: random.Rng) -> Size {
  if rng.below(8) == 0 { rng.between(200, 4096) } else { rng.between(10, 200) }
}

test "a chain agrees with the plain version on a relay's traffic" with chunkchain {
  var rng = random.new(each(0..4)), input = Twins(Policy {}), output = Twins(Policy {})
  var size = relay_message_size(edit rng)
  for arrival in [100, 20_000, 150, 3000, 16_384, 700] {
    input.add(:back, TwinChunks(rng.bytes(arrival)))
    while size <= input.chain.size() {
      var message = input.split(:front, size)
      for _ in 0..2 { message.add_copy(:front, rng.bytes(rng.between(4, 16))) }
      message.check()
      output.join(:back, message)
      size = relay_message_size(edit rng)
    }

    input.check()
    output.check()
    output.drop(:front, rng.below(output.chain.size() + 1))
    output.check()
  }
}
