# Notes

## Open questions
1. **Does a caller need the collector's claims to rule out its own panics?** It can use them in its own claims, and say `must not panic`. But under that line, Stet refuses `collector.route() else panic(…)` just after a packet, though a claim says that there's a route. It won't rest a guard on a package's claims that call ordinary code with arithmetic in it, so allowing that would take a spec copy of most of the collector. For now, README.md says to handle the none.

## Rules that must always hold
1. The field never grows, however many relays a packet passes.
2. A relay remembers nothing about the packets that it forwards.
3. On an unchanged route, every hop that's reported as known is correct, whichever packets are lost, repeated or reordered.
4. A route that didn't change is never reported as changed.
5. A packet that contradicts the route starts a new one. It's never merged into the old route, and nothing of the old route is carried into the new.
6. A hop is only reported as unknown while the route's packets leave it open.
7. A late packet leaves the route as it was. No packet is late before the first change of route, or from when a restart of the numbers is noticed until the next change.
8. Repeats never count toward confirming a route, on any lap of the counter, and even after a restart of the numbers.
9. No packet can stop a relay or a collector.
10. A change's suspects include a hop that changed, unless a wrong route was confirmed.
11. Copies of the packet that just arrived never make the collector forget a change.
12. With `number_bits` given, a packet that's sent after the one that showed the last change is never late, however often the counter wraps, so long as it isn't reset and each packet arrives less than half the range from the newest.
13. The collector's memory is bounded by its room for known routes, however many packets arrive, even where that leaves a route unconfirmed.
14. Once a packet has arrived, a known route is a candidate just when it would have sent all of the current route's packets.
15. Repeats never count toward recognizing a route.
16. Known routes never alter a hop or a status, or whether a packet is learned, agreed, late, refused or a change.
17. A planned route never gives way, no label is used twice, and no two known routes are the same.
18. Once an identity has been replaced by a different one, no known route has it, until such a route is added or remembered, or the identity is itself the spare in a later replacement.
19. A replacement never uses up a label.
20. A label that was used before saving is never given to another route after restoring.
21. A route that's out of date is never remembered.
22. A program that imports the package can rely on its claims, or say `must not panic`, and still be released.

## Other rules
- A long run of differing old numbers is a restart, even if it was really a replay. A restart forgets the last change.
- A route may be a blend of two routes until it's confirmed. Its hops are reported as known all the same.
- Packets carry a one-byte hop count as well as their number, and the link drops damaged ones.
- Every identity that fits is valid, including 0, and a route may pass the same relay twice.
- A packet that passed no relays gives an empty route, which is complete at once.
- A packet only counts toward confirming a route if it's ahead of the newest, and that route hasn't been given its number before. So overtaken packets don't count. Nor does the packet that starts the route.
- The newest packet is the one that's furthest ahead since the route began, or since the numbers last started over. So packets from before a change never count toward a restart.
- A route remembers its packets' numbers as two ranges. A new number inside one is taken for a repeat, which can delay or prevent confirming the route, but never hasten it. That only affects packets after a restart, or a whole lap or more from the route's earliest.
- Apart from its known routes, the collector keeps no history. An old route is handed to the caller once, in the change that ends it.
- A packet counts toward recognizing a route as it does toward confirming, except that the current route needn't be complete. It counts for every candidate, even while there are several. A restart of the numbers keeps the counts, and so does adding a route that's already known.
- Only the packet that confirms a route remembers it. If it found no room, or was then forgotten or gave way, it isn't remembered until it's confirmed again after a change.
- A route stays out of date through a restart of the numbers, and through any later replacement, even one that puts the failed relay back. The caller can still add it. A refused replacement doesn't put a route out of date.
- A route that's recognized because the caller added or forgot another, or replaced an identity, has been recognized as much as by a packet, when it comes to which gives way. So an altered route keeps its place in that order unless it's then recognized.
- A route with several faults is refused for the first of these: too many hops, an identity that's too wide, no room.
- A replacement with an identity that's too wide is refused for that, even if the two are equal or no route has the old one.
- Labels end at 2^63 - 1, since none is reused. After that a new route is refused, or isn't remembered.
- Saved routes don't record their scheme or room, so they restore under any that they fit. They have to be in order of label, as they were saved. Data with several faults is refused for lack of room first, then for the first faulty route, and last for its order of giving way.
