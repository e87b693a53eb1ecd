import chunkchain { Chain, OutOfRange }
import ./helpers { chain_of, shown }

test "a header is copied once, and the payload behind it isn't" {
  var chain = chain_of(["a long payload"], copy_threshold: 8)
  chain.prepend_copy("in")
  expect shown(chain) == "in|a long payload" and chain.copied() == 2
  chain.prepend_copy("out")
  expect shown(chain) == "outin|a long payload" and chain.copied() == 2 + 5
  chain.prepend_copy("<")
  chain.append_copy(">")
  chain.append_copy("")
  chain.prepend_copy("")
  expect shown(chain) == "<outin|a long payload|>" and chain.copied() == 2 + 5 + 1 + 1
}

test "a large copy is shared from then on" {
  var chain = chain_of([], copy_threshold: 2)
  if each(true, false) { chain.append_copy("abcdefgh") } else { chain.prepend_copy("abcdefgh") }
  front = try chain.split_front(4)
  expect shown(front) == "abcd" and front.copied() == 0 and chain.copied() == 8
  chain.append_chain(front)
  expect chain.retained() == 8
}

test "to_list counts its copy, and leaves the pieces alone" {
  var chain = chain_of(["head", "body"])
  expect chain.to_list().utf8_lossy() == "headbody"
  expect shown(chain) == "head|body" and chain.copied() == 8
}

test "make_contiguous copies only what's asked for, and only if there's a seam in it" {
  var chain = chain_of(["head", "body", "tail"])
  chain.make_contiguous(4)
  expect chain.front().utf8_lossy() == "head" and chain.copied() == 0
  chain.make_contiguous(6)
  expect chain.front().utf8_lossy() == "headbo" and chain.copied() == 6
  chain.make_contiguous(0)
  expect chain.make_contiguous(each(-1, 13)) fails OutOfRange { count: _, size: 12 }
  expect shown(chain) == "headbo|dy|tail" and chain.copied() == 6
}

test "compact copies only if that frees something" {
  var chain = chain_of(["head", "body"])
  chain.compact()
  expect shown(chain) == "head|body" and chain.copied() == 0
  chain.advance(1)
  chain.compact()
  expect shown(chain) == "eadbody" and chain.copied() == 7 and chain.retained() == 7

  var empty = Chain()
  empty.compact()
  expect empty.copied() == 0
}
