import chunkchain { Chain, Chunk }
import sim
import tasks

test "tasks that share a chunk each get their own bytes and counts" with chunkchain {
  payload = Chunk(List.filled_by(2000, at => u8(at % 251)))
  _ = tasks.map_index(8, f: task => {
    var output = Chain(), sent = List<u8>()
    output.append(payload)
    output.append(tasks.isolated(() => payload))
    output.prepend_copy([u8(task)])
    expect output.retained() == 2001

    while not output.is_empty() {
      accepted = concat(output.slices(2, max_bytes: 300 + task))
      sim.sleep(1ms)
      sent.extend(accepted)
      output.advance(accepted.size)
    }

    expect sent == concat([[u8(task)], payload.bytes(), payload.bytes()])
  })
}

// Stet copies a chunk as it's made in such a task, so no call may make one that it doesn't need.
test "an isolated task doesn't copy a payload that was made outside it" with chunkchain {
  payload = Chunk(List.filled(1 << 20, u8(7)))
  allocated = tasks.isolated(() => sim.bytes_allocated(() => {
    var chain = Chain()
    chain.append(payload)
    chain.prepend_copy("head")
    chain.append_chain(chain.slice(100_000, 900_000) else panic("it's in range"))
    chain.append_chain(chain.split_front(300_000) else panic("it's in range"))
    chain.prepend_chain(chain.split_back(200_000) else panic("it's in range"))
    chain.advance(50_000)
    chain.drop_back(50_000)
  }))

  expect allocated < 20_000
}
