# Notes

## Open questions
- **Is one uncounted copy of each new chunk acceptable in a server's request?** Rules 2 and 3 don't fully hold in a pool task or an isolated task, where Stet copies whatever becomes shared. There, `Chunk` copies a list of 1 MB unasked, and `append_copy` of 1 MB copies 2 MB and counts 1 MB. A package can't tell that it's in such a task. The caller could say so in the `Policy`, which would mend the count of the chain's own copies but not prevent them.
- **Should `Chunk` drop its list's spare capacity?** It doesn't, since that takes a copy, and Stet doesn't say whether there's any to drop. So 5,000 reads of 200 bytes, each cut from a list of 64 KiB, hold over 300 MB while `retained()` says 1 MB. Shrinking every list would mend the count and break rule 2.
- **May `make_contiguous` copy more than it's asked to?** It copies just its count. So a parser that asks for a window of 4,096 bytes, and consumes 20 at a time, copies 204 MB to read 1 MB that had one seam. Copying twice the count would make that about 2 MB, but nobody asked for those bytes to be copied.
- **What is "retained"?** It's taken to be the memory that one chain keeps alive: the whole of each chunk that it refers to, counted once however many pieces refer to it. Stet can't tell whether two references lead to the same allocation, so each chunk gets a random 126-bit id. That's why a program has to grant this package `Random`. The other way is to have every caller number its own chunks, and a slip there would spoil the count silently. The ids come from `Random.below`, which repeats in a generated test that doesn't say `with chunkchain`. `Random.bytes` doesn't, but would take a chunk from about 55 ns to 400.
- **How small is "tiny", and how large is "huge"?** The spec gives no numbers. The copy threshold is 256 bytes, and a chunk is huge from 64 times that. A chain's `Policy` changes both.
- **May the room in a buffer change, and the counts with it?** Tuning has kept every count as it was, since a caller can see them. So a short message that gets a header is copied twice: out of its chunk, and then to a buffer with room. A trial that gave buffers their room differently kept the same bytes and seams, and took about a fifth less time and memory on bench/relay.stet. But `retained()` and `copied()` gave other numbers, so it's been left out.

## Rules that must always hold
1. I get the same bytes, integers and search results as I would from one flat array, wherever the seams fall.
2. A piece above the copy threshold is never copied unless I ask for a copy.
3. The counts of live, retained and copied bytes are exact.
4. Tiny pieces don't pile up, a sliver doesn't keep a huge chunk alive, and a backlog's memory is given back as it drains.
5. However short my writes are, every byte goes out once and in order, and I'm never given more slices than I asked for.
6. Asking for bytes that haven't arrived changes nothing, and doesn't crash.

## Other rules
- A small chunk goes by the same rules as any other piece, so adding one may copy it and its neighbor.
- A split or a slice has its source's policy. Bytes that are joined to a chain take on that chain's policy. If their buffer is huge under it, a small neighbor may be copied twice: into that buffer, and out again.
- A search may start before the front, which means the front. An empty needle is found at the start of the search, unless that's past the end.
- A negative limit for `slices` is the caller's mistake, and panics. So a send window that can go below 0 needs `max(window, 0)`.
- A chain holds at most 2^56 bytes, as any `Size` does, and at most 2^63 can be copied for it. Beyond that it panics. Any number can pass through it.
