# Reviews

## 2027-01-07, after the limit on a whole message
**I found no bug.** I added the package to a project of my own, and tried these in optimized builds:
- README.md's two samples, which print what it says.
- 6 million random edits, searches and reads against flat lists, joining chains whose thresholds ran from 0 to 2^56, with counts at and beyond both ends.
- 20,000 streams built from known messages, each cut four ways, with delimiters of up to 200 bytes and a limit within one byte of a message's size.
- Times for 16 MiB that nearly matches a delimiter of 2 to 100,000 bytes, for 2 million messages at their limit, and for sliding and rotating a chain under five thresholds. None took much over a second.
- Formats that return none or nothing, look ahead, catch `:incomplete` or read inside a field. One that replaces its reader with a field's doesn't compile.

### For the owner to decide
README.md or NOTES.md names each of these, but each could hurt a user. The worst is first.

1. **A message of many fields takes quadratic time, and a limit doesn't help an honest one.** A body of 64 MiB in 16,384 counted parts of 4 KiB, under a limit of 100 MiB, is read in 46 ms if it arrives at once. In packets of 1,460 bytes with a try after each, it takes 98 seconds. A peer can also spend your time within the limit. Endless lines of "a\n" took 16 seconds to be refused at 1 MiB (the limit in README.md's loop) in such packets, and 54 seconds at 64 KiB a byte at a time. Should a format be able to carry on from where it stopped?
2. **A message within the limit is refused if its format looks ahead.** The ticket says that such messages are read as they are without a limit. NOTES.md departs from that to keep rule 7, and doesn't list it as an open question. Which should win?
   - The format is a line and then "#" if one is there. "ab\nc" is a message of 3 bytes with no limit, and too long at 0 with a limit of 3.
   - The format is `delimited("\r\n", 10)`, or `bytes(10)` if that's too long. Thirty x's give a message of 10 bytes with no limit, and are too long at 0 with a limit of 10 or 11.
   - NOTES.md's last rule, that a format that goes on past an incomplete field is judged by all that has arrived, gives way to this one. The format is `literal("ABCD")`, or else `skip(4)` if that's incomplete and `skip(1)` if it's malformed. "ABCX" is a message of 1 byte with no limit, and too long at 0 with a limit of 3.
3. **A peer can crash a format that passes on a number unchecked.** `reader.bytes(Int(reader.varint()))` panics on `FF` nine times and then `01`. `reader.unsigned(Int(reader.unsigned(1, :big)), :big)` panics on `09`. Both compile, and panic in the format's own code, so rule 8 holds to the letter. A negative size or limit is only malformed. Should a bad width be too?
4. **`slices` panics on a limit that's negative or above 2^56,** such as a send window of -1, or `Int.max_value()` for no limit, which is how an inbox spells that.
5. **A field just above the threshold keeps all of its chunk, whatever the inbox's limit.** A field of 257 bytes from a chunk of 64 MiB retains 64 MiB, under a limit of 1,000. Rule 2 asks for that, and `compact` is the way out.
6. **A format that catches `:incomplete` depends on the packets, with no warning.** A line and then `literal("END") catch _ {}` takes 3 bytes of "ab\nEN" and 6 of "ab\nEND".
7. **`retained()` is too low in a user's generated test that doesn't say `with chunkchain`.** Sixteen chunks of 300 bytes gave 4,500.

## 2027-01-07, a second look
**I found no bug.** I left what the review above had tried, and ran these from a project of my own:
- An echo server on real sockets, with an inbox in each pool task. Its 32 clients sent 77 MB at once and got the same bytes back. Some messages held another as their body, and some clients ended with garbage or half a message.
- Chunks made on several cores and in isolated tasks, which were each counted once. One chain that all cores sliced, one that four cores added to under a lock, and 9 GB through a task with 8 MiB of memory.
- The same program built natively and for JavaScript, with the same answers and counts. It had random edits, integers around each power of two, a field of 5 GB, and 1,000 streams of nested Redis messages near their limit. A Wasm build compiles, but I didn't run it.
- 6 million tries of formats that choose each field by what they've read, catch or rewrite failures and read inside fields. Each try gave what a new inbox gives for the same bytes.
- Lists nested a million deep, and the memory beyond `retained()` at each step of a drain, which reached 79% of what README.md allows.
- Times at three sizes for long literals, putting bytes back, very uneven pieces and a threshold of 1 GiB. They grew about as the input did, apart from items 1 and 2 below.
- An inbox with no limit, against the version before limits. Integers and counted fields take the same time. Short delimited lines take about 45 ns where they took 42, on a noisy machine.

### For the owner to decide
These are in addition to the seven above. None breaks a rule, but each could hurt a user. The worst is first.

1. **A join takes time for each piece of its argument, even if the other chain is tiny or empty.** README.md says that a join pays for the pieces that it moves, but not which way round to write one. Gathering 20,000 packets of 1,460 bytes takes 13 ms by `all.append_chain(packet)`, and 23 seconds by `packet.prepend_chain(all)`, for the same bytes. Twice the packets take three to five times as long. Should a join move the shorter chain?
2. **Only an inbox that keeps its chain waits in linear time.** With a new `Reader` after each packet of 1,460 bytes, waiting for the end of a line takes 0.3 seconds for 3.65 MB and 4.9 seconds for 14.6 MB. So does taking the chain and giving it to a new inbox after each packet, which is README.md's way to change a format's settings.
3. **README.md's receive loop loses a last message that's cut short, with no warning.** Put `output.drop_back(1)` before its call of `receive`, and the sample prints nothing and exits with 0. The bytes are still in `inbox.chain`, but README.md never says to look there when a stream ends.
4. **That loop never ends if a message has no bytes.** With the format `reader.bytes(0)`, `next` gave 10 million messages from an empty chain before I stopped it. The ticket asks that such a message is read. But a peer could cause it, if you give the format a size from an earlier header.
5. **A message can take 67 times its limit in memory.** A head of 524,287 lines of "a\n" fits a limit of 1 MiB. As a list of chains it holds 70 MB, while their `retained()` adds up to 0.5 MB. Should README.md say that each field takes about 130 bytes?
6. **A fault inside a field is reported at its place in that field.** The format is 10 required bytes, a field counted by 1 byte, and `delimited(",", 2)` on a `Reader` of that field. With "abcdef" as the field it's too long at 0, though those bytes start at 11. That's also the error for a message over its limit, though this one has 17 bytes and the limit is 100.
