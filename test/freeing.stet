// Checks that memory which a chain no longer counts as retained has really been freed.

import chunkchain { Chain, Chunk, Policy }
import tasks

const memory_limit = 32 << 20

// Keeps the first 200 bytes of each of 500 large arrivals, and returns how much is then retained.
// Returns none if that runs out of memory.
fn retained_by_slivers(policy: Policy) -> Size? {
  tasks.isolated(limits: tasks.Limits { memory: memory_limit }, () => {
    var input = Chain(policy), kept = Chain(policy)
    for _ in 0..500 {
      input.append(Chunk(List.filled(1 << 20, u8(7))))

      // A dozen arrivals wait, so that they pass through the queue and its ledger.
      if input.piece_count() <= 12 { continue }
      kept.append_chain(input.split_front(200) else panic("those bytes have arrived"))
      input.advance((1 << 20) - 200) catch _ { panic("those bytes have arrived") }
    }

    input.retained() + kept.retained()
  }) catch stop {
    if stop.reason is not :memory { panic("it stopped for another reason") }
    return none
  }
}

// Each of 50 connections has a backlog once, and then stays open with nothing to send.
fn idle_chains_fit() -> Bool {
  tasks.isolated(limits: tasks.Limits { memory: memory_limit }, () => {
    var idle = List<Chain>()
    for _ in 0..50 {
      var output = Chain()
      for _ in 0..20_000 { output.append(Chunk(List.filled(300, u8(7)))) }
      output.advance(output.size()) catch _ { panic("those bytes are there") }
      idle.push(output)
    }

    idle.all(output => output.retained() == 0)
  }) catch stop {
    if stop.reason is not :memory { panic("it stopped for another reason") }
    false
  }
}

fn main() {
  if not idle_chains_fit() { panic("empty chains kept the memory of their backlogs") }

  if retained_by_slivers(Policy {}) != (12 << 20) + 488 * 200 {
    panic("the slivers kept their chunks alive")
  }

  // With copying turned off they do keep them, which shows that the limit would notice.
  if retained_by_slivers(Policy { copy_threshold: 0 }) is not none {
    panic("the limit doesn't count chunks")
  }
}
