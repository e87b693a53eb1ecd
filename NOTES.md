# Notes

## Open questions
- **What is "retained"?** It's taken to be the memory that one chain keeps alive: the whole of each chunk that it refers to, counted once however many pieces refer to it. Stet can't tell whether two references lead to the same allocation, so each chunk gets a random 126-bit id. That's why a program has to grant this package `Random`. The other way is to have every caller number its own chunks, and a slip there would spoil the count silently.
- **How small is "tiny", and how large is "huge"?** The spec gives no numbers. The copy threshold is 256 bytes, and a chunk is huge from 64 times that. A chain's `Policy` changes both.
- **May the room in a buffer change, and the counts with it?** Tuning has kept every count as it was, since a caller can see them. So a short message that gets a header is copied twice: out of its chunk, and then to a buffer with room. A trial that gave buffers their room differently kept the same bytes and seams, and took about a fifth less time and memory on bench/relay.stet. But `retained()` and `copied()` gave other numbers, so it's been left out.

## Rules that must always hold
1. I get the same bytes, integers and search results as I would from one flat array, wherever the seams fall.
2. A piece above the copy threshold is never copied unless I ask for a copy.
3. The counts of live, retained and copied bytes are exact.
4. Tiny pieces don't pile up, and a sliver doesn't keep a huge chunk alive.
5. However short my writes are, every byte goes out once and in order, and I'm never given more slices than I asked for.
6. Asking for bytes that haven't arrived changes nothing, and doesn't crash.

## Other rules
- A small chunk goes by the same rules as any other piece, so adding one may copy it and its neighbor.
- A split or a slice has its source's policy. Bytes that are joined to a chain take on that chain's policy. If their buffer is huge under it, a small neighbor may be copied twice: into that buffer, and out again.
- A search may start before the front, which means the front. An empty needle is found at the start of the search, unless that's past the end.
- A negative limit for `slices` is the caller's mistake, and panics.
- A chain holds at most 2^56 bytes, as any `Size` does, and at most 2^63 can be copied for it. Beyond that it panics. Any number can pass through it.
