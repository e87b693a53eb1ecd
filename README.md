# chunkchain
A Stet package that treats many separate chunks of bytes as one buffer. Put headers on a payload, take messages off the front of whatever has arrived, search, and read and write fields across the seams. Chunks are held by reference, and only small pieces are copied.

## Getting started
Add it with `stet add DIR me/chunkchain`, where DIR is this folder. Then put the line `may use Random`, indented, below its entry in your package.stet. Each chunk gets a random id, so that a chain can count it just once.

```stet
import me/chunkchain { Chain, Chunk }

fn main() {
  // Put a length before a payload, which isn't copied.
  var chain = Chain()
  chain.append(Chunk(List.filled(1000, u8('x'))))
  chain.prepend_copy(u32(chain.size()).be_bytes())

  // These slices can go to a gathering write. Then `advance` by as many bytes as it took.
  Console.print("{chain.slices(16).map(bytes => bytes.size)}")  // [4, 1000]

  // Take a message off the front, if all of it has arrived.
  if chain.be32(0) is some(length) and chain.split_front(4 + Int(length)) is some(message) {
    Console.print("{message.size()} live, {message.copied()} copied")  // 1004 live, 0 copied
  }
}
```

demo/main.stet is a longer example, with short writes. If you read a few bytes into a large list, call `shrink_to_fit()` on it before you make it a `Chunk`, since a chain can neither count nor free its spare capacity. If a test of yours has generated inputs and looks at `retained()`, write `with chunkchain` after its parameters, or its chunks will often get the same ids.

## Calls
Positions count from the front of the chain. A call that returns none or fails has changed nothing.

| Call | What it does |
|-|-|
| `Chunk(list)` | Takes over a `List<u8>`. Any number of chains can share the chunk. |
| `Chain()`, `Chain(policy)` | Makes an empty chain. |
| `append(chunk)`, `prepend(chunk)` | Adds a chunk by reference. |
| `append_chain(other)`, `prepend_chain(other)` | Moves in another chain's bytes. |
| `split_front(n)`, `split_back(n)` | Removes n bytes and returns them as a chain, or none if there aren't n. |
| `slice(start, end)` | Returns a chain that shares those bytes, or none. A Chain is never copied implicitly, so use this to get a second one. |
| `advance(n)`, `drop_back(n)` | Drops n bytes, or fails with `OutOfRange`. |
| `slices(max_count, max_bytes)` | Lists the front for a write. `max_bytes` is optional. Each limit can be any integer: a negative one acts as 0, and one that's larger than the chain is no limit. |
| `front()` | Returns the bytes up to the first seam. |
| `get(at)`, `be16(at)`, `be32`, `be64`, `le16`, `le32`, `le64` | Reads a byte or an unsigned integer, or returns none. |
| `unsigned(at, width, order)`, `signed(at, width, order)` | Reads an integer of 1 to 8 bytes, in `:big` or `:little` order. |
| `find(byte, start)`, `find_bytes(needle, start)` | Returns the first match at or after `start`, which is optional. |
| `starts_with(prefix)`, `is_empty()`, `piece_count()` | Do as they say. |

These are the ways to ask for a copy, of any size:

| Call | What it copies |
|-|-|
| `append_copy(bytes)`, `prepend_copy(bytes)` | Borrowed bytes, such as a header, into the chain. |
| `to_list()` | The whole chain, to a list. It counts the copy, so the chain has to be a `var`. |
| `make_contiguous(n)` | The first n bytes, if there's a seam among them, so that `front()` has them all. It fails as `advance` does. |
| `compact()` | The whole chain, if it retains more bytes than are live. |

`make_contiguous(n)` leaves a seam after its copy. So if you advance by less than n and call it again, it copies n bytes again, and goes on doing so. Ask for just the message that you're about to consume, and look ahead with `find_bytes` or the reads, which copy nothing.

## Messages
A *format* is a function that names a message's fields in order. An `Inbox` holds a format and a chain, and gives you each message once all of it has arrived.

```stet
import me/chunkchain { Chain, Chunk, Inbox, Reader }

const max_topic = 100
const max_message = 1 << 20

type Message { topic: Chain, body: Chain }

fn read_message(edit reader: Reader) -> Message {
  reader.literal("PUB ")
  topic = reader.delimited("\r\n", max_topic)
  body = reader.counted(:varint, max_message)
  Message { topic, body }
}

// This fails with a ReadError if a message is too long or malformed, or is incomplete when the
// stream ends. Then close the connection.
fn receive(packets: [Chunk]) {
  var inbox = Inbox(read_message, limit: max_message)
  for packet in packets {
    inbox.append(packet)
    while inbox.next() is some(message) {
      Console.print("{message.topic.size()} bytes of topic, {message.body.size()} of body")
    }
  }

  // Any bytes that are left are an unfinished message, so reading it fails and says where.
  if not inbox.chain.is_empty() { _ = inbox.read() }
}

fn main() {
  var output = Chain()
  output.append(Chunk(List.filled(5000, u8('x'))))
  output.prepend_size(:varint)
  output.prepend_copy("PUB news\r\n")

  // This prints "4 bytes of topic, 5000 of body".
  receive(output.to_list().chunks(1460).map(bytes => Chunk(bytes)))
}
```

| A `Reader`'s call | What it reads |
|-|-|
| `unsigned(width, order)`, `signed(width, order)` | An integer of 1 to 8 bytes. Any other width is malformed, without waiting for its bytes. |
| `varint()`, `signed_varint()` | A 64-bit varint, which is zigzag if it's signed. It may be padded, but a tenth byte above 1 is malformed. |
| `bytes(n)`, `skip(n)` | n bytes, which are returned or passed over. |
| `literal(bytes)` | Bytes that must come next. They're malformed as soon as one that has arrived differs. |
| `counted(kind, limit)` | A count, whose kind is `:fixed(width, order)` or `:varint`, and then that many bytes. A count above the limit is too long, without waiting for the body. |
| `delimited(delimiter, limit)` | The bytes before the first match of the delimiter, which is passed over. It's too long once the limit plus the delimiter's size have arrived with no match within them. An empty delimiter matches at once. |
| `list(count, item)`, `list_until(item, is_last)` | A list, as shown below. |
| `place()` | Nothing. It returns the number of bytes that have been read. |

A field of bytes is a chain, made as a `slice` is, and stays good whatever happens to its source. A read that fails leaves the place unchanged. Its `ReadError` has a `kind`, which is `:incomplete`, `:too_long` or `:malformed`, and `at`, which is where the field starts in the message. A negative n or limit is malformed.

A width or an n can be any integer that a read returned, so pass it on as it is, as in `reader.bytes(reader.varint())`. A huge n is incomplete like any other, until the inbox's limit refuses it. If the peer chooses a count's width, read the count with `unsigned`, since the width in `:fixed` has to be 1 to 8.

| An `Inbox`'s call | What it does |
|-|-|
| `Inbox(format)`, `Inbox(format, chain)` | Starts with an empty chain, or takes over yours. |
| `Inbox(format, limit: n)`, `Inbox(format, chain, limit: n)` | The same, and refuses any message of more than n bytes. |
| `append(chunk)`, `append_copy(bytes)`, `append_chain(other)` | Adds what has arrived. |
| `read()` | Tries the first message, and returns it or fails. It removes nothing. |
| `accept()` | Removes the bytes of the message that the last `read` returned. It does nothing if that failed, or was already accepted or backed out of. |
| `back_out()` | Leaves that message in the chain. |
| `next()` | Reads and accepts a message, or returns none if it's incomplete. |
| `chain`, `limit` | The chain and the limit, which you can look at but can't change. With no limit, that's `Int.max_value()`. |
| `take_chain()` | Backs out and hands over the chain, leaving an empty one and keeping the limit. To change the bytes in any other way, or to switch formats, take the chain and give it to a new inbox. |

- A format is a stored function, so it's named, and uses no ports. That means it can't make a `Chunk` or join chains, so return the fields and join them afterwards. Give it settings as in `Inbox(read_line(_, limit))`.
- It can choose what to read by what it has read, and refuse a message itself by failing with a `ReadError`. Have it pass `:incomplete` on, or its answer will depend on how the packets were cut.
- To read a chain that's already whole, such as a field, use `Reader(chain)`. That borrows the chain, so call `chain.advance(reader.place())` if you want to consume what was read. Its positions count from the front of its own chain. If it runs out of bytes inside a format, the inbox reports the message as malformed, since no packet could mend that.

Read a list with `list` or `list_until`, since a loop of your own is slow when a long one arrives in small packets. An item is read by a function, just as a message is.

```stet
type Upload { headers: List<Chain>, parts: List<Chain> }

fn read_line(edit reader: Reader) -> Chain { reader.delimited("\r\n", 1000) }

fn read_part(edit reader: Reader, limit: Int) -> Chain { reader.counted(:fixed(2, :big), limit) }

// Lines up to and including an empty one, then a count, and then that many parts.
fn read_upload(edit reader: Reader) -> Upload {
  headers = reader.list_until(read_line, Chain.is_empty)
  parts = reader.list(reader.varint(), read_part(_, 4096))
  Upload { headers, parts }
}
```

- `list_until` returns the last item too. The count for `list` can be any integer that a read returned, and a negative one gives an empty list, as a loop would.
- A list is part of its message. A failure is reported at the field that failed, counting from the message's start, and the place goes back to the list's start.
- `item` and `is_last` are stored functions, and may be run several times for one item.
- A message may have up to 65,536 items of no bytes, not counting the last of each list. The next is too long, since a peer's count of them could otherwise use up your memory.
- Once your format has passed on a list's `:incomplete` unchanged, it may not be run again until that list is whole or refused. So don't use that error's `at` to stop a long list. Use the inbox's limit, or have the item look at `place()`.

Give an inbox a limit whenever its format reads a list, or a peer can send fields for ever.
- A message's size is all that accepting it would remove, with its counts, delimiters, and required and skipped bytes. Any number of messages may be waiting in the chain.
- A longer message is `:too_long` at 0, and nothing is consumed. So is one that's still incomplete when as many bytes as the limit have arrived. With fewer it's incomplete, even if a count shows that it won't fit.
- The bytes within the limit have to settle the message. A field's fault that only shows beyond them is `:too_long` at 0. If your format looks past a message's end, as for a `literal` that may not be there, leave room for that in the limit.
- With a limit of 0, only a message of no bytes fits. With a negative one, every try is malformed at 0.

These write to a chain. Their bytes count as copies that you asked for, as with `append_copy`. A value that doesn't fit fails with `DoesNotFit`.

| Call | What it writes |
|-|-|
| `append_unsigned(value, width, order)`, `prepend_unsigned`, `append_signed`, `prepend_signed` | An integer of 1 to 8 bytes. |
| `append_varint(value)`, `prepend_varint`, `append_signed_varint`, `prepend_signed_varint` | A varint, in its shortest form. |
| `prepend_size(kind)` | The chain's own size, as the count that `counted(kind, limit)` reads. |

## When a chain copies by itself
A *piece* is a run of bytes between two seams. It's *small* if it has at most `copy_threshold` bytes, judged after any cut that made it. Only small pieces are copied, in three cases:
- Two neighbors that are small together are merged into a buffer, which has room to grow at both ends.
- A small piece of a huge chunk is copied out. A chunk is huge from `huge_ratio` times the threshold.
- A split or a slice that shares part of such a buffer gets a copy of that part.

The default is `Policy { copy_threshold: 256, huge_ratio: 64 }`. A threshold of 0 turns all three off.

## The counts
| Call | What it counts |
|-|-|
| `size()` | The live bytes, which are those that you can read. |
| `retained()` | The bytes that this chain keeps alive: each chunk that it refers to, whole and once, and each of its buffers, with its room. |
| `copied()` | The bytes that have been copied for this chain and those joined to it, whether or not you asked. A split or a slice starts with the copies that it took to make it. |

`retained()` leaves out the spare capacity of a list that you gave to `Chunk`, and the allocator's rounding. So 5,000 reads of 200 bytes, each cut from a list of 64 KiB and not shrunk, hold over 300 MB while it says 1 MB. It also leaves out each chunk's header, and the chain's own list of pieces and table of chunks. Those take up to 64 KiB and another 1 KiB for each piece, and shrink as the chain drains.

How much room a buffer has may change from one version to the next. The counts would then give other numbers, and still be exact.

`copied()` leaves out the copies that Stet itself makes, which the package can't see:
- `Chunk(list)` copies the list if you go on using it.
- In a pool task, such as a server's request, or in an isolated task, every new chunk is copied once. That includes those that the chain makes. So there, `append_copy`, `prepend_copy`, `make_contiguous` and `compact` copy a piece above the threshold twice, and count it once. And joining a chain that has a higher threshold copies each of its buffers whose piece is above this chain's.

## Speed
Adding a chunk takes constant time (amortized), and so do the three counts. A read takes time that's at most logarithmic in the number of pieces. Drops, splits and slices take time for each piece that they move, and a search is linear in the bytes that it passes. A join at either end takes time for the chain that has fewer pieces, if the two have the same policy. Otherwise it takes time for each piece of its argument.

A chain of one or two pieces allocates no list of them. One that grows past ten starts a table of its chunks, which is what makes `retained()` quick. That adds 20 to 90 ns for each piece of a chunk that passes through it, even if you never ask for the count.

An inbox remembers what an incomplete field is waiting for, and doesn't run your format again until that arrives. So a message of a few fields takes time that's linear in its size, however small the packets. Two delimited fields of 16 MiB, with a try after each packet of 1,460 bytes, take 36 ms, and two of 32 MiB take 68 ms.

It also remembers which item of a `list` or a `list_until` is incomplete, and carries on from there. So a few lists keep a message linear, however many items they have, if each item is a few fields. In packets of 1,460 bytes, 16,384 parts of 4 KiB take 15 ms, and endless lines of 2 bytes are refused at a limit of 1 MiB after 70 ms.

These stay slow, since each run of a format or an item starts from its first field, and so n fields may be read about n times:
- A loop of your own, over fields or over lists.
- A list inside an item. The outer list carries on from that item's start.
- A list whose `:incomplete` your format changes or catches, or that comes after an incomplete read that was caught.
- Waiting with a new `Reader` or a new inbox after each packet.

A limit bounds that work, since a format that passes `:incomplete` on is never shown a byte beyond it. But the worst case still grows with the limit's square, so keep it low for those. In a loop of your own, lines of 2 bytes take about 20 seconds in all to reach 1 MiB in packets of 1,460, or 64 KiB a byte at a time.

bench/relay.stet is the traffic of a relay with 200 connections, which splits off each message, reads three integers from it, puts two headers on it and writes it out. Its 20 million messages take about 2.7 seconds, including making the chunks. It peaks at 287 MB, when the slow connections have 141 MB waiting and the chains retain 223 MB.

These times are from one run of bench/main.stet, which `stet build bench/main.stet -o tmp/bench` builds. A chain wins on payloads of a kilobyte or more, and a flat list wins on tiny appends, on searching and on random reads.

| Job | Chain | Flat list |
|-|-:|-:|
| Split off a message of 64 bytes | 29 ns | 27 ns |
| Split off a message of 1,024 bytes | 11 ns | 75 ns |
| Split off a message of 16,384 bytes | 14 ns | 939 ns |
| Put three headers on 1,460 bytes | 63 ns | 165 ns |
| Put three headers on 65,536 bytes | 62 ns | 9,743 ns |
| Append four bytes | 15 ns | 2 ns |
| Search pieces of 1,460 bytes, per KiB | 139 ns | 99 ns |
| Read an integer anywhere in 256 MiB of those | 129 ns | 21 ns |

## What's proved
**The bytes**
- Appending, prepending, joining, splitting, slicing, dropping and the copies that you ask for give the same bytes as on a flat array, and `size()` is that array's size. They refuse just the counts that are out of range, and then change nothing.
- `get`, `be16` to `le64`, `unsigned`, `signed`, `find`, `find_bytes` and `starts_with` give a flat array's answers. Your own proofs can build on that, as `next_message` does in demo/main.stet.
- `slices` lists the first bytes in order, with no empty slice. It keeps to both limits, whatever integers they are, with a negative one taken as 0. It stops only at one of them or at the end. `piece_count()` slices are enough for the whole chain.

**Fields**
- Each of a `Reader`'s reads of one field gives the value, the size or the failure that it would on a flat array, wherever the seams are, and whatever width or number of bytes it's given. A failure says where its field starts, and keeps the place. No read changes the chain.
- The loop behind `list` and `list_until` keeps the place if it fails, and given a count, returns that many items. That they're the right items, or the right failure, is only tested.
- A field that's whole, too long or malformed stays that way, with the same size, whatever arrives after it.
- A counted or delimited field is never above its limit. A delimited one is only incomplete while fewer bytes than the limit and the delimiter have arrived.
- A write adds its bytes at the right end and keeps the others. It refuses just the values that don't fit, and then changes nothing. An integer, a varint or a size that's put before any chain reads back as the same value. An integer or a varint has the same bytes at the back as at the front.

**Inboxes.** These are proved for a few types of message, and an inbox treats every type alike.
- `read` and `back_out` leave the chain exactly as it was, and so does a `next` that's incomplete or refused. `accept` removes nothing after a `read` that failed.
- Accepting a message never removes more bytes than the limit. That's checked on every read.
- A message is never incomplete once as many bytes as the limit have arrived.
- An inbox's limit never changes. With a negative one, every `read` is malformed at 0.

That an inbox gives the right message or refusal, and removes just that message's bytes, is only tested. So is that a limit changes nothing for a message that the bytes within it settle, and that any other is too long at 0.

**Copies.** These proofs are about a log of copies, which each line that copies bytes adds to. They can't see a copy that isn't logged, such as those that Stet makes in a pool task or an isolated task. They cover a chain's and a reader's calls, and an inbox's `accept`. An inbox's `append`, `append_copy`, `append_chain` and `next` hand their work to those, but aren't proved to copy no more.
- No copy that you didn't ask for is of more bytes than the threshold. That covers adding, joining, splitting, slicing, dropping, reading a field and `accept`.
- `copied()` is the total size of the chain's copies.
- Adding a chunk above the threshold copies nothing, and adding any other copies at most the threshold.
- A drop copies no more than the piece that it leaves at that end, and nothing if that's above the threshold. The same goes for what a split leaves behind.
- For the chain that it returns, a split copies at most twice the size of the piece beside the cut, and nothing if that piece is above the threshold.
- A join or a slice copies at most twice the threshold for each piece of the chain that's joined or sliced. That they copy nothing for a piece above the threshold is only tested.
- `append_copy`, `prepend_copy` and the writes copy the bytes that they add. In all they copy no more than those bytes or the threshold, whichever is larger.
- `to_list` copies exactly the chain's size, and so does `compact` if it copies at all.
- `make_contiguous(n)` copies nothing unless there's a seam in the first n bytes. Then it copies those, and at most twice the threshold more.

**Memory**
- `retained()` is the capacity of each of the chain's buffers plus the size of each different chunk that it refers to, whether or not the chain keeps a table of them. Chunks are told apart by their sizes and random 126-bit ids, and it's assumed that no two draw the same. That different chunks get different ids is only tested.
- After `compact`, a chain retains its size or what it retained before, whichever is less.
- No two neighbors are small together, and no small piece keeps a huge chunk alive.

**Panics and loops**
- Every loop ends, and no index, conversion or sum in the package can fail, whatever bytes a peer sends.
- The package calls `panic` in just two places. One is for a size above 2^56 or a `copied()` above 2^63. The other is for a format or an item that has swapped its reader for another, and left it at a place that no read could.

That doesn't cover running out of memory, or of room in a list or a map. Nor does it cover your format's own code, or an argument outside its type, such as a width of 9 in `:fixed` or in a chain's own reads and writes. So don't convert a peer's number unchecked: `Int(reader.varint())` panics from 2^63 up.

## What's only tested
- That the counts match real memory. Tests ask the allocator: a buffer takes exactly its capacity and never grows, a piece allocates just when it counts a move, and work on a large payload allocates too little to copy it. test/freeing.stet checks, under a memory limit, that dropped chunks are freed. test/overhead.stet checks that what a chain holds beyond `retained()` shrinks with it.
- That tasks can share a chunk.
- That an inbox gives the same messages and refusals however the bytes are cut, since that depends on its knowing when to run the format again. tests/packets.tests compares every try with a plain reader that remembers nothing, on generated formats, lists, streams, limits and cuts.
- That the receive loop above reports a stream that ends inside a message, at any byte.
- Where the seams fall, and exactly how much each call copies within the limits above. Both are compared with a plain version of a chain in tests/plain.tests, on generated steps and on a relay's traffic.
- Speed. test/large.stet, test/joins.stet, test/lists.stet and test/messages.stet run inputs that would take far longer if the work grew faster than they do. Generated tests also ask the allocator how much work was done for messages with lists, and which chain a join moved.
