# Measurements
These times are from one run of bench/main.stet, which `stet build bench/main.stet -o tmp/bench` builds. A chain wins on payloads of a kilobyte or more, and a flat list wins on tiny appends, on searching and on random reads.

| Job | Chain | Flat list |
|-|-:|-:|
| Split off a message of 64 bytes | 29 ns | 27 ns |
| Split off a message of 1,024 bytes | 11 ns | 75 ns |
| Split off a message of 16,384 bytes | 14 ns | 939 ns |
| Put three headers on 1,460 bytes | 63 ns | 165 ns |
| Put three headers on 65,536 bytes | 62 ns | 9,743 ns |
| Append four bytes | 15 ns | 2 ns |
| Search pieces of 1,460 bytes, per KiB | 139 ns | 99 ns |
| Read an integer anywhere in 256 MiB of those | 129 ns | 21 ns |

A chain of one or two pieces allocates no list of them. One that grows past ten starts a table of its chunks, which is what makes `retained()` quick. That adds 20 to 90 ns for each piece of a chunk that passes through it, even if you never ask for the count.

bench/relay.stet is the traffic of a relay with 200 connections, which splits off each message, reads three integers from it, puts two headers on it and writes it out. Its 20 million messages take about 2.7 seconds, including making the chunks. It peaks at 287 MB, when the slow connections have 141 MB waiting and the chains retain 223 MB.

These times are for an inbox, with a try after each packet of 1,460 bytes:
- Two delimited fields of 16 MiB take 36 ms, and two of 32 MiB take 68 ms.
- A list of 16,384 parts of 4 KiB takes 15 ms.
- An endless list of lines of 2 bytes is refused at a limit of 1 MiB after 70 ms. In a loop of your own those lines take about 20 seconds, as do 64 KiB of them a byte at a time.
