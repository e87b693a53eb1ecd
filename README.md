# chunkchain
This Stet package is for protocol code that receives messages from packets and sends them with short writes. It treats many separate chunks of bytes as one buffer, called a *chain*. A chain holds its chunks by reference, so you can put a header on a payload, or take a message off the front of what has arrived, without copying the payload. Only pieces up to a small *copy threshold* are copied, when that pays.

Add it with `stet add DIR me/chunkchain`, where DIR is this folder. Then put the line `may use Random`, indented, below its entry in your package.stet, since each chunk gets a random id.

## Receiving and sending messages
To receive, write a *format*, which is a function that reads one message. Give it to an `Inbox`, with a limit on a message's size. Add each packet as it arrives, and call `next` until it returns none.

To send, build each message in a chain, and join that to your output. Offer the output's `slices` to the socket, and `advance` by as many bytes as it took.

This program does both. It's also in demo/messages.stet, which `stet run` will run.

```stet
import me/chunkchain { Chain, Chunk, Inbox, Reader }

const max_topic = 100
const max_message = 1 << 20

type Message { topic: Chain, body: Chain }

// This is a format, which reads one message's fields in order.
fn read_message(edit reader: Reader) -> Message {
  reader.literal("PUB ")
  topic = reader.delimited("\r\n", max_topic)
  body = reader.counted(:varint, max_message)
  Message { topic, body }
}

// This fails with a ReadError if a message is too long or malformed, or is incomplete when the
// stream ends. Then close the connection.
fn receive(packets: [Chunk]) {
  var inbox = Inbox(read_message, limit: max_message)
  for packet in packets {
    inbox.append(packet)
    while inbox.next() is some(message) {
      Console.print("{message.topic.size()} bytes of topic, {message.body.size()} of body")
    }
  }

  // Any bytes that are left are an unfinished message, so reading it fails and says where.
  if not inbox.chain.is_empty() { _ = inbox.read() }
}

// The headers go in front of the body, which isn't copied.
fn queue(edit output: Chain, topic: Str, body: Chunk) {
  var message = Chain()
  message.append(body)
  message.prepend_size(:varint)
  message.prepend_copy("PUB {topic}\r\n")
  output.append_chain(message)
}

// Offers up to 16 slices to each write, and drops just the bytes that it took.
fn send(edit output: Chain, edit packets: List<Chunk>) {
  while not output.is_empty() {
    written = write(output.slices(16), edit packets)
    output.advance(written)
  }
}

// Stands for a socket, which may take only some of the bytes that it's offered.
fn write(slices: [[u8]], edit packets: List<Chunk>) -> Size {
  taken = slices[0].first_items(1460)
  packets.push(Chunk(taken))
  taken.size
}

// This prints "4 bytes of topic, 5000 of body".
fn main() {
  var output = Chain(), packets = List<Chunk>()
  queue(edit output, "news", Chunk(List.filled(5000, u8('x'))))
  send(edit output, edit packets)
  receive(packets)
}
```

There are two things to beware of:
- **A loop on `next` never ends if a message has no bytes,** since accepting that message removes nothing. Have your format read at least one byte, whatever sizes a peer has sent.
- **A message of tiny fields can take many times its limit in memory.** Each field of bytes takes about 130 bytes beyond what its `retained()` reports.

## What's proved, and what's only tested
These are proved for every input:
- **A chain acts as one flat array.** Its edits, reads and searches give that array's bytes and answers, wherever the seams between chunks fall. An edit refuses just the counts that are out of range, and then changes nothing.
- **`slices` lists the first bytes in order,** with no empty slice. It keeps to its limits, and stops only at one of them or at the end.
- **Each field is read as it would be from a flat array,** and that goes for its failures too. No such read changes the chain, and one that fails keeps the reader's place. A field that's whole or refused stays that way, whatever arrives later. A counted or delimited field is never above its limit.
- **What you write reads back.** A write adds its bytes at the right end, and refuses just the values that don't fit. An integer, a varint or a size that's put before a chain reads back as the same value, and an integer or a varint has the same bytes at the back.
- **An inbox consumes nothing for an unfinished or refused message.** It never calls a message incomplete once as many bytes as its limit have arrived. Accepting a message never removes more than the limit, which is checked on every read. These are proved for a few types of message, and an inbox treats every type alike.
- **No copy above the threshold is made unless you ask,** by a chain's calls, by reading a field or by `accept`. The proof is about a log that each of the package's copying lines adds to, and `copied()` is that log's total.
- **`size()` and `retained()` are exact,** assuming that no two chunks draw the same 126-bit id. No two neighboring pieces are small enough to merge, and no small piece keeps a huge chunk alive.
- **No bytes from a peer can crash the package, and each of its loops ends.** That doesn't cover running out of memory or of room in a list or a map, your format's own code, or the panics in the fine print.

These are only tested:
- An inbox gives the right message or refusal, and removes just that message's bytes, however they're cut into packets and whatever its limit. Generated formats and streams are compared with a plain reader that remembers nothing.
- A list has the right items, or the right failure. The loop behind it is proved only to keep the place if it fails, and to give as many items as its count.
- Adding to an inbox, or calling its `next`, makes no large copy that you didn't ask for.
- The seams and the exact amounts copied are those of a plain version of a chain.
- The counts match real memory, different chunks get different ids, and dropped chunks are freed.
- Tasks can share a chunk.
- The work grows with the input as "Speed" says below.
- The program above reports a stream that ends inside a message.

## The fine print
### Formats
A format is a stored function, so it has a name and uses no ports. It can't make a `Chunk` or join chains, so return the fields and join them afterwards. Give it settings as in `Inbox(read_line(_, limit))`. It can choose what to read by what it has read, and can refuse a message by failing with a `ReadError`. Have it pass `:incomplete` on, or its answer will depend on how the packets were cut.

| A `Reader`'s call | What it reads |
|-|-|
| `unsigned(width, order)`, `signed(width, order)` | It reads an integer of 1 to 8 bytes, in `:big` or `:little` order. Any other width is malformed at once. |
| `varint()`, `signed_varint()` | It reads a 64-bit varint, which is zigzag if it's signed. Padding is allowed, but a tenth byte above 1 is malformed. |
| `bytes(n)`, `skip(n)` | It returns n bytes, or passes over them. |
| `literal(bytes)` | It passes over bytes that must come next. They're malformed as soon as one differs. |
| `counted(kind, limit)` | It reads a count, of the kind `:fixed(width, order)` or `:varint`, and then that many bytes. A count above the limit is too long at once. |
| `delimited(delimiter, limit)` | It returns the bytes before the delimiter, and passes over that too. They're too long once the limit plus the delimiter's size have arrived with no match. An empty delimiter matches at once. |
| `place()` | It returns the number of bytes that have been read. |

A field of bytes is a slice of the chain, and stays good whatever happens to that chain. A `ReadError` has a `kind`, which is `:incomplete`, `:too_long` or `:malformed`, and `at`, which is where the field starts in the message. A negative n or limit is malformed, and a huge n is just incomplete.

Pass on a peer's number as it is, as in `reader.bytes(reader.varint())`, since `Int(reader.varint())` panics from 2^63 up. If the peer chooses a count's width, read that count with `unsigned`, and not as `:fixed`.

To read a chain that's already whole, such as a field, use `Reader(chain)`. Its positions, and those of its errors, count from the front of that chain. It consumes nothing, so call `chain.advance(reader.place())` if you want to. If it runs out of bytes inside a format, the message is malformed, since no packet could mend that.

### Lists
`list(count, item)` reads that many items, and a negative count gives an empty list. `list_until(item, is_last)` reads up to and including the last item. Both take stored functions, which may be run several times for one item.

```stet
type Upload { headers: List<Chain>, parts: List<Chain> }

fn read_line(edit reader: Reader) -> Chain { reader.delimited("\r\n", 1000) }

fn read_part(edit reader: Reader, limit: Int) -> Chain { reader.counted(:fixed(2, :big), limit) }

// Lines up to and including an empty one, then a count, and then that many parts.
fn read_upload(edit reader: Reader) -> Upload {
  headers = reader.list_until(read_line, Chain.is_empty)
  parts = reader.list(reader.varint(), read_part(_, 4096))
  Upload { headers, parts }
}
```

- A failure is reported at the field that failed, and the place goes back to the list's start.
- A message may have up to 65,536 items of no bytes, not counting the last of each list. The next is too long, since a peer's count of them could otherwise use up your memory.
- Once your format has passed on a list's `:incomplete` past the first item, it's taken to go on doing so, and may not be run again until the list is whole or refused. That includes a format whose rewritten error happened to equal its item's. So to stop a long list, use the inbox's limit or have the item look at `place()`, and not at that error's `at`.

### Inboxes
| Call | What it does |
|-|-|
| `Inbox(format, chain, limit: n)` | It makes an inbox that takes over your chain. The chain and the limit are optional. |
| `append(chunk)`, `append_copy(bytes)`, `append_chain(other)` | It adds what has arrived. |
| `read()` | It returns the first message or fails, and removes nothing. |
| `accept()` | It removes the message that the last `read` returned. It does nothing if that failed, or was already accepted or backed out of. |
| `back_out()` | It leaves that message in the chain. |
| `next()` | It reads and accepts a message, or returns none if that's incomplete. |
| `chain`, `limit` | You can look at these but can't change them. With no limit, that's `Int.max_value()`. |
| `take_chain()` | It backs out and hands over the chain, so that you can edit it or switch formats. The inbox is left empty, and keeps its limit. |

Give an inbox a limit whenever its format reads a list, or a peer can send fields for ever.
- The limit is on each message, and counts all the bytes that accepting it would remove. Any number of messages may be waiting.
- A longer message is `:too_long` at 0, and so is one that's still incomplete at the limit. Until then it's incomplete, even if a count shows that it won't fit.
- The bytes within the limit have to decide the message, so a field's fault that only shows beyond them is `:too_long` at 0. So is a message whose format has to look beyond them to tell where it ends, as for a `literal` that may not be there.
- With a limit of 0, only a message of no bytes fits. With a negative one, every try is malformed at 0.

### Chains
Positions count from the front. demo/main.stet frames messages with these calls alone, and builds its own proof on their claims.

| Call | What it does |
|-|-|
| `Chunk(list)` | It takes over a `List<u8>`. Any number of chains can share the chunk. |
| `Chain()`, `Chain(policy)` | It makes an empty chain. |
| `append(chunk)`, `prepend(chunk)` | It adds a chunk by reference. |
| `append_chain(other)`, `prepend_chain(other)` | It moves in another chain's bytes. |
| `split_front(n)`, `split_back(n)` | It removes n bytes and returns them as a chain, or returns none. |
| `slice(start, end)` | It returns a chain that shares those bytes, or none. A chain is never copied implicitly, so use this to get a second one. |
| `advance(n)`, `drop_back(n)` | It drops n bytes, or fails with `OutOfRange`. |
| `slices(max_count, max_bytes)` | It lists the front for a write. `max_bytes` is optional. Each limit can be any integer, and a negative one acts as 0. |
| `front()` | It returns the bytes up to the first seam. |
| `get(at)`, `be16(at)`, `be32`, `be64`, `le16`, `le32`, `le64`, `unsigned(at, width, order)`, `signed` | It reads a byte or an integer, or returns none. |
| `find(byte, start)`, `find_bytes(needle, start)` | It returns the first match at or after `start`, which is optional. |
| `starts_with(prefix)`, `is_empty()` | It does as it says. |
| `piece_count()` | It returns the number of slices that the whole chain takes. |

These calls ask for a copy, which may be of any size. A write whose value doesn't fit fails with `DoesNotFit`.

| Call | What it copies |
|-|-|
| `append_copy(bytes)`, `prepend_copy(bytes)` | It copies borrowed bytes, such as a header, into the chain. |
| `append_unsigned(value, width, order)`, `append_signed`, `prepend_unsigned`, `prepend_signed` | It writes an integer of 1 to 8 bytes. |
| `append_varint(value)`, `append_signed_varint`, `prepend_varint`, `prepend_signed_varint` | It writes a varint in its shortest form. |
| `prepend_size(kind)` | It writes the chain's size, as the count that `counted` reads. |
| `to_list()` | It copies the whole chain to a list. It counts that copy, so the chain has to be a `var`. |
| `make_contiguous(n)` | It copies the first n bytes if there's a seam among them, so that `front()` has them all. It fails as `advance` does. |
| `compact()` | It copies the whole chain, if that retains more bytes than are live. |

`make_contiguous(n)` leaves a seam after its copy, so if you advance by less than n and call it again, it copies n bytes again. Ask for just the message that you're about to consume, and look ahead with the searches and reads, which copy nothing.

### When a chain copies by itself
A *piece* is a run of bytes between two seams. It's *small* if it has at most `copy_threshold` bytes, judged after any cut that made it. Small pieces are copied in three cases:
- Two neighbors that are small together are merged into a buffer, which has room to grow at both ends.
- A small piece of a huge chunk is copied out. A chunk is huge from `huge_ratio` times the threshold. A larger piece keeps its whole chunk alive until you `compact` it.
- A split or a slice that shares part of a buffer gets a copy of that part.

The default is `Policy { copy_threshold: 256, huge_ratio: 64 }`, and a threshold of 0 turns all three off. These bounds on the copies are proved:
- Adding a chunk copies at most the threshold, and nothing if the chunk is larger.
- A drop or a split copies at most the piece that it leaves at that end. For the chain that it returns, a split copies at most twice the piece beside the cut. Neither copies anything for a piece above the threshold.
- A join or a slice copies at most twice the threshold for each piece of the chain that's joined or sliced. That it copies nothing for a piece above the threshold is only tested.
- `append_copy`, `prepend_copy` and the writes copy the bytes that they add, and in all no more than those or the threshold, whichever is larger.
- `make_contiguous` copies at most twice the threshold beyond its n bytes. `to_list` and `compact` copy just the chain's size, and a compacted chain retains no more than that.

### The counts
| Call | What it counts |
|-|-|
| `size()` | It counts the live bytes, which are those that you can read. |
| `retained()` | It counts the bytes that this one chain keeps alive: each of its chunks, whole and once, and each of its buffers, with its room. That room may change from one version to the next. |
| `copied()` | It counts the bytes that were copied for this chain and those joined to it, whether or not you asked. A split or a slice starts with the copies that made it. |

A chain can neither count nor free a list's spare capacity. So if you read a few bytes into a large list, call `shrink_to_fit()` before you make it a `Chunk`. `retained()` also leaves out the allocator's rounding and the chain's own records. Those records take up to 64 KiB and another 1 KiB for each piece, and shrink as the chain drains.

If a test of yours has generated inputs and looks at `retained()`, write `with chunkchain` after its parameters, or its chunks will often get the same ids.

`copied()` and the proofs can't see the copies that Stet itself makes:
- `Chunk(list)` copies the list if you go on using it.
- In a pool task, such as a server's request, or in an isolated task, every new chunk is copied once. So there, a copy above the threshold that you ask a chain to keep is made twice and counted once. And joining a chain that has a higher threshold copies each of its buffers whose piece is above this chain's.

### Speed
Adding a chunk takes constant time (amortized), and so do the counts. A read is at most logarithmic in the number of pieces, and a search is linear in the bytes that it passes. Drops, splits and slices take time for each piece that they move. A join moves the chain that has fewer pieces if the two have the same policy, and otherwise moves its argument. bench/README.md has measurements.

An inbox remembers which field or item is incomplete. So a message of a few fields and lists takes time that's linear in its size, however small its packets, however many its items and however long its delimiters. These are slow, since n fields may be read about n times:
- Your own loop over fields or lists starts again at each run of the format.
- A list inside an item starts again with that item.
- A list starts again if your format changes or catches its `:incomplete`, or has caught an earlier one.
- A new `Reader` or a new inbox after each packet remembers nothing.

A limit bounds that work, since a format that passes `:incomplete` on is never shown a byte beyond it. But the worst case grows with the limit's square, so keep it low for those.

### Panics
A chain panics if it would hold more than 2^56 bytes, or if `copied()` would pass 2^63. A read panics if a format or an item has swapped its reader for another, and left it at a place that no read could. An argument outside its type panics too, such as a width of 9 in `:fixed` or in a chain's own reads and writes.

## Working on the package
AGENTS.md says where things are, and NOTES.md has the rules that a change must keep.
