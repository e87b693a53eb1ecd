# Notes

## Open questions
1. **Is 65,536 the right limit on items that have no bytes?** The ticket on lists gives none, but a peer's count of such items could use up all of memory, against rule 8. So a message with more is too long.
2. **Should a list's negative count be malformed?** It gives an empty list, as the loop over `0..count` that it replaces does. A negative number of bytes is malformed.
3. **May a format react to how far an incomplete list has got?** Not running it for each item is what makes a list linear. So one that passes on a list's `:incomplete` unchanged, past the first item, is taken to do so for the later items too.

## Rules that must always hold
1. I get the same bytes, integers and search results as I would from one flat array, wherever the seams fall.
2. A piece above the copy threshold is never copied unless I ask for a copy.
3. The counts of live, retained and copied bytes are exact.
4. Tiny pieces don't pile up, a sliver doesn't keep a huge chunk alive, and a backlog's memory is given back as it drains.
5. However short my writes are, every byte goes out once and in order, and I'm never given more slices than I asked for.
6. Asking for bytes that haven't arrived changes nothing, and doesn't crash.
7. I get the same messages and the same refusals however the bytes are cut into packets, with or without lists, and an unfinished or refused message consumes nothing.
8. Whatever I write reads back as the same value, and no bytes or numbers from a peer can crash a read or a listing of slices.
9. Reading or framing a field never copies a piece above the threshold, and the counts stay exact.
10. I'm never given a message that's larger than my limit.
11. I'm never told that a message is incomplete once as many bytes as my limit have arrived.

The owner has settled how far rules 2, 3 and 9 go, and README.md gives the limits:
- In a server's request, or any pool task or isolated task, Stet copies each new chunk once. That copy is accepted, and isn't counted.
- A chunk keeps its list's spare capacity, which isn't counted.
- `make_contiguous` copies just the bytes that it's asked for, and never reads ahead.
- "Retained" is the memory that one chain keeps alive, with each chunk counted whole and once. Chunks are told apart by random ids.
- By default the copy threshold is 256 bytes, and a chunk is huge from 64 times that.
- A buffer's room may change from one version to the next, so long as the counts stay exact.

## Other rules
- A small chunk goes by the same rules as any other piece, so adding one may copy it and its neighbor.
- A split or a slice has its source's policy. Bytes that are joined to a chain take on that chain's policy. If their buffer is huge under it, a small neighbor may be copied twice: into that buffer, and out again.
- A join gives the same bytes, seams and counts whichever chain's pieces it moves.
- A search may start before the front, which means the front. An empty needle is found at the start of the search, unless that's past the end.
- A chain holds at most 2^56 bytes, as any `Size` does, and at most 2^63 can be copied for it. Beyond that it panics. Any number can pass through it.
- A negative number of bytes, a negative limit or a width outside 1 to 8 is malformed before any byte has arrived, and even with an empty delimiter.
- A counted field starts at its count, so that's where it's reported, whether its count or its body fails.
- A message of a few fields and lists takes time that's linear in its size, however small its packets, however many its items and however long its delimiters.
- An inbox's limit is on each message, and counts all that accepting it would remove. A longer message is too long at 0, and so is one that's incomplete once that many bytes have arrived. With fewer it's incomplete, even if a count shows that it won't fit.
- With a limit of 0 only an empty message fits, and with a negative one every try is malformed at 0. An inbox keeps its limit when its chain is taken.
- By rules 7 and 11, a message has to be settled by the bytes within its limit. So a field's fault that only shows beyond the limit is too long at 0. So is a message that would fit, if its format has to look beyond the limit to tell where it ends.
- A format that goes on past an incomplete field is judged by what it makes of all that has arrived. The limit never cuts its message short.
