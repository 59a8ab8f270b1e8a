# Notes

## Rules that must always hold
1. The field never grows, however many relays a packet passes.
2. A relay remembers nothing about the packets that it forwards.
3. No packet can stop a relay or a collector.
4. The collector's memory is bounded by its room for known routes, however many packets arrive, even where that leaves a route unconfirmed.
5. On an unchanged route, no change is reported and every hop that's reported as known is correct, whichever packets are lost, repeated or reordered.
6. A hop is only reported as unknown while the route's packets leave it open.
7. A packet that contradicts the route starts a new one. It's never merged into the old route, and nothing of the old route is carried into the new.
8. A change's suspects include a hop that changed, unless a wrong route was confirmed.
9. A late packet leaves the route as it was. No packet is late before the first change of route, or from when a restart of the numbers is noticed until the next change. With `number_bits` given, nor is one that's sent after the packet that showed the last change, however often the counter wraps, so long as it isn't reset and each packet arrives less than half the range from the newest.
10. Copies of the packet that just arrived never make the collector forget a change.
11. Repeats never count toward confirming or recognizing a route, on any lap of the counter, and even after a restart of the numbers.
12. Known routes never alter a hop or a status, or whether a packet is learned, agreed, late, refused or a change.
13. Once a packet has arrived, a known route is a candidate just when it would have sent all of the current route's packets.
14. A planned route never gives way, and no two known routes are the same.
15. No label is used twice. One that was used before saving is never given to another route after restoring, and a replacement never uses one up.
16. Once an identity has been replaced by a different one, no known route has it, until such a route is added or remembered, or the identity is itself the spare in a later replacement. A route that's out of date is never remembered.
17. A program that imports the package can rely on its claims, or say `must not panic`, and still be released.

## Other rules
- Every identity that fits is valid, including 0, and a route may pass the same relay twice.
- A packet that passed no relays gives an empty route, which is complete at once.
- Packets that arrived before a change never count toward a restart of the numbers.
- A route remembers its packets' numbers as two ranges. A new number inside one is taken for a repeat, which can delay or prevent confirming the route, but never hasten it.
- Apart from its known routes, the collector keeps no history. An old route is handed to the caller once, in the change that ends it.
- A packet that counts toward recognizing does so for every candidate, even while there are several. A restart of the numbers keeps the counts, and so does adding a route that's already known.
- A confirmed route that found no room, or was then forgotten or gave way, isn't remembered until it's confirmed again after a change.
- When it comes to which route gives way, one that's recognized because the caller added or forgot another, or replaced an identity, has been recognized as much as by a packet.
- A route with several faults is refused for the first of these: too many hops, an identity that's too wide, no room.
- A replacement with an identity that's too wide is refused for that, even if the two are equal or no route has the old one.
- Saved routes have to be in order of label, as they were saved. Data with several faults is refused for lack of room first, then for the first faulty route, and last for its order of giving way.
