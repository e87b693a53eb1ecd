# Reviews

## 2027-01-07, after the limit on a whole message
**I found no bug.** I added the package to a project of my own, and tried these in optimized builds:
- README.md's two samples, which print what it says.
- 6 million random edits, searches and reads against flat lists, joining chains whose thresholds ran from 0 to 2^56, with counts at and beyond both ends.
- 20,000 streams built from known messages, each cut four ways, with delimiters of up to 200 bytes and a limit within one byte of a message's size.
- Times for 16 MiB that nearly matches a delimiter of 2 to 100,000 bytes, for 2 million messages at their limit, and for sliding and rotating a chain under five thresholds. None took much over a second.
- Formats that return none or nothing, look ahead, catch `:incomplete` or read inside a field. One that replaces its reader with a field's doesn't compile.

### For the owner to decide
README.md or NOTES.md names each of these, but each could hurt a user. The worst is first.

1. **A message of many fields takes quadratic time, and a limit doesn't help an honest one.** A body of 64 MiB in 16,384 counted parts of 4 KiB, under a limit of 100 MiB, is read in 46 ms if it arrives at once. In packets of 1,460 bytes with a try after each, it takes 98 seconds. A peer can also spend your time within the limit. Endless lines of "a\n" took 16 seconds to be refused at 1 MiB (the limit in README.md's loop) in such packets, and 54 seconds at 64 KiB a byte at a time. Should a format be able to carry on from where it stopped?
2. **A message within the limit is refused if its format looks ahead.** The ticket says that such messages are read as they are without a limit. NOTES.md departs from that to keep rule 7, and doesn't list it as an open question. Which should win?
   - The format is a line and then "#" if one is there. "ab\nc" is a message of 3 bytes with no limit, and too long at 0 with a limit of 3.
   - The format is `delimited("\r\n", 10)`, or `bytes(10)` if that's too long. Thirty x's give a message of 10 bytes with no limit, and are too long at 0 with a limit of 10 or 11.
   - NOTES.md's last rule, that a format that goes on past an incomplete field is judged by all that has arrived, gives way to this one. The format is `literal("ABCD")`, or else `skip(4)` if that's incomplete and `skip(1)` if it's malformed. "ABCX" is a message of 1 byte with no limit, and too long at 0 with a limit of 3.
3. **A peer can crash a format that passes on a number unchecked.** `reader.bytes(Int(reader.varint()))` panics on `FF` nine times and then `01`. `reader.unsigned(Int(reader.unsigned(1, :big)), :big)` panics on `09`. Both compile, and panic in the format's own code, so rule 8 holds to the letter. A negative size or limit is only malformed. Should a bad width be too?
4. **`slices` panics on a limit that's negative or above 2^56,** such as a send window of -1, or `Int.max_value()` for no limit, which is how an inbox spells that.
5. **A field just above the threshold keeps all of its chunk, whatever the inbox's limit.** A field of 257 bytes from a chunk of 64 MiB retains 64 MiB, under a limit of 1,000. Rule 2 asks for that, and `compact` is the way out.
6. **A format that catches `:incomplete` depends on the packets, with no warning.** A line and then `literal("END") catch _ {}` takes 3 bytes of "ab\nEN" and 6 of "ab\nEND".
7. **`retained()` is too low in a user's generated test that doesn't say `with chunkchain`.** Sixteen chunks of 300 bytes gave 4,500.
