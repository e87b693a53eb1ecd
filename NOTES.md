# Notes

## Rules that must always hold
1. I get the same bytes, integers and search results as I would from one flat array, wherever the seams fall.
2. A piece above the copy threshold is never copied unless I ask for a copy, even to read or frame a field.
3. The counts of live, retained and copied bytes are exact after every call.
4. Tiny pieces don't pile up, a sliver doesn't keep a huge chunk alive, and a backlog's memory is given back as it drains.
5. However short my writes are, every byte goes out once and in order, and I'm never given more slices than I asked for.
6. Asking for bytes that haven't arrived changes nothing, and an unfinished or refused message consumes nothing.
7. I get the same messages and the same refusals however the bytes are cut into packets, with or without lists.
8. Whatever I write reads back as the same value.
9. Nothing that a peer sends, or has yet to send, can crash a read or a listing of slices.
10. I'm never given a message that's larger than my limit, or told that one is incomplete once that many bytes have arrived.

README.md says how far rules 2 and 3 go, and the owner has accepted that.

## Other rules
- A small chunk goes by the same rules as any other piece, so adding one may copy it and its neighbor.
- A split or a slice has its source's policy. Bytes that are joined to a chain take on that chain's policy. If their buffer is huge under it, a small neighbor may be copied twice: into that buffer, and out again.
- A search may start before the front, which means the front. An empty needle is found at the start of the search, unless that's past the end.
- Any number of bytes can pass through a chain, so long as it doesn't hold or copy too many.
- A negative number of bytes or a field's negative limit is malformed before any byte has arrived, and even with an empty delimiter.
- A counted field starts at its count, so that's where it's reported, whether its count or its body fails.
- A format that catches an incomplete read is first judged by the bytes within the inbox's limit. If it still ends as incomplete on those, the message is too long at 0, whatever comes after them. Otherwise it's judged by what it makes of all that has arrived, under the same limit, so the limit never cuts its message short.
