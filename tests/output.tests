import ./helpers { chain_of, show }

test "slices keeps to both of its limits" {
  chain = chain_of(["head", "body", "tail"])
  expect show(chain.slices(2)) == "head|body"
  expect show(chain.slices(9, max_bytes: 5)) == "head|b"
  expect show(chain.slices(9, max_bytes: 8)) == "head|body"
  expect chain.slices(0).is_empty() and chain.slices(9, max_bytes: 0).is_empty()
}

test "short writes send every byte once, and in order" {
  var chain = chain_of(["head", "-", "a longer body", "-", "tail"]), sent = List<u8>()
  max_count = each(1..=3)
  accepted_each_time = each(1..=24)
  while not chain.is_empty() {
    offered = chain.slices(max_count)
    expect 1 <= offered.size <= max_count
    accepted = copy concat(offered).first_items(accepted_each_time)
    sent.extend(accepted)
    chain.advance(accepted.size)
  }

  expect sent.utf8_lossy() == "head-a longer body-tail"
}
