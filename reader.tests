import ./chunkchain { Chunk }

type Call = unsigned | signed | varint | skip | literal | counted | delimited

fn Reader.make(edit self, call: Call) {
  match call {
    :unsigned => _ = @unsigned(3, :big)
    :signed => _ = @signed(3, :big)
    :varint => _ = @varint()
    :skip => @skip(3)
    :literal => @literal([0x80, 0x80, 0])
    :counted => _ = @counted(:varint, 0)
    :delimited => _ = @delimited([0], 2)
  }
}

// A third byte of 0 would make each of these fields whole, and a 1 would have some refused.
test "bytes beyond a reader's end neither complete a field nor refuse it" {
  var chain = Chain()
  chain.append(Chunk([0x80, 0x80, each<u8>(0, 1)]))
  var reader = Reader.up_to(chain, each(0..3))
  expect reader.make(each(Call.all)) fails ReadError { kind: :incomplete, at: 0 }
}

test "a field may go right up to a reader's end" {
  var chain = Chain()
  chain.append(Chunk([0x80, 0x80, 0, 0]))
  var reader = Reader.up_to(chain, 3)
  reader.make(each(Call.all))
  expect reader.place() == 3
}
