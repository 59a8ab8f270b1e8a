# Cost
main.stet measured these on one x86-64 core, with a fifth of the packets lost. Median and 99% count the packets received until the route is complete. Forward is one relay's time for a packet, and Learn and Check are the collector's, before and after the route is complete.

| Hops | Identity bits | Field bits | Median | 99% | Forward | Learn | Check |
|-:|-:|-:|-:|-:|-:|-:|-:|
| 24 | 16 | 8 | 61 | 82 | 11 ns | 75 ns | 52 ns |
| 48 | 16 | 16 | 56 | 67 | 14 ns | 102 ns | 63 ns |
| 48 | 16 | 8 | 116 | 140 | 11 ns | 96 ns | 59 ns |
| 48 | 16 | 1 | 1025 | 1229 | 8 ns | 84 ns | 53 ns |
| 96 | 64 | 8 | 949 | 1062 | 9 ns | 134 ns | 81 ns |
| 255 | 64 | 1 | 20061 | 21848 | 8 ns | 285 ns | 153 ns |

A collector holds about 40 bytes for each piece of each hop, however many packets it sees. That's 4 KB for the third row, and 650 KB for the last.

With no room, known routes add nothing to a packet's time. Otherwise every packet takes time in proportion to the known routes, and one that's learned also replays the hops of each candidate. One that starts a route does that for every known route of its length. Add is one call of `add_route` on a complete route, which replays all that's been learned. Here the room is full of routes that are one bit from the real one, which are the slowest to rule out. The machine was a little slower than for the first table: with no room, Learn and Check took about 110 and 65 ns for 48 hops, and 385 and 180 ns for 255.

| Hops | Identity bits | Field bits | Known routes | Learn | Check | Add |
|-:|-:|-:|-:|-:|-:|-:|
| 48 | 16 | 8 | 4 | 143 ns | 75 ns | 2 µs |
| 48 | 16 | 8 | 64 | 321 ns | 133 ns | 2 µs |
| 255 | 64 | 1 | 64 | 640 ns | 244 ns | 1771 µs |

A replacement replays all that's been learned for each route that it alters, as Add does. The slowest case that was tried, with 64 altered routes on the last row's scheme, took about 150 ms.

A known route takes 8 bytes for each hop, and about 80 more. So 64 routes take 30 KB with 48 hops, and 135 KB with 255.
