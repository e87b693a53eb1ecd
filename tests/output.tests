import ./helpers { chain_of, show }

test "slices keeps to both of its limits" {
  chain = chain_of(["head", "body", "tail"])
  expect show(chain.slices(2)) == "head|body"
  expect show(chain.slices(9, max_bytes: 5)) == "head|b"
  expect show(chain.slices(9, max_bytes: 8)) == "head|body"
  expect chain.slices(0).is_empty() and chain.slices(9, max_bytes: 0).is_empty()
}
