# Notes

## Open questions
- **How does a relay know its place on the route?** SPEC.md doesn't say. We assume that a packet already carries a one-byte hop count (or a hop limit to subtract from), as well as its number. That byte is why a route has at most 255 relays.
- **What if the route changes before it has been learned?** Packets from two routes of one length can agree with a third route that never existed, and no collector can tell until one contradicts the rest. We report such hops as known until then, since SPEC.md only promises correct hops on an unchanged route. A caller that needs more can wait for the status `confirmed`.
- **Is a long run of old numbers a restart, or a replay?** The packets don't say. We take more than `max_out_of_order` in a row for a restart, so that a sensor that was reset isn't ignored for good. A restart forgets the last change. So after any such run, one packet of the old route is reported as a change back. A caller whose numbers never start over can set a huge limit.
- **Must a route always be confirmed in the end?** We keep its packets' numbers in a fixed space, and would rather not confirm than count a repeat. So a sensor that restarts twice at random numbers before its route is confirmed leaves it `complete` for good, about a third of the time. Keeping every number until then would mend that, but the collector's memory would no longer be fixed.
- **Can packets be damaged or forged?** We assume that the link layer drops those. A damaged field that some route could have produced looks like a change of route.

## Rules that must always hold
1. The field never grows, however many relays a packet passes.
2. A relay remembers nothing about the packets that it forwards.
3. On an unchanged route, every hop that's reported as known is correct, whichever packets are lost, repeated or reordered.
4. A route that didn't change is never reported as changed.
5. A packet that contradicts the route starts a new one. It's never merged into the old route, and nothing of the old route is carried into the new.
6. A hop is only reported as unknown while the route's packets leave it open.
7. A late packet leaves the route as it was. No packet is late before the first change of route, or from when a restart of the numbers is noticed until the next change.
8. Repeats never count toward confirming a route, on any lap of the counter, and even after a restart of the numbers.
9. No packet can stop a relay or a collector.
10. A change's suspects include a hop that changed, unless a wrong route was confirmed.
11. Copies of the packet that just arrived never make the collector forget a change.
12. With `number_bits` given, a packet that's sent after the one that showed the last change is never late, however often the counter wraps, so long as it isn't reset and each packet arrives less than half the range from the newest.

## Other rules
- Every identity that fits is valid, including 0, and a route may pass the same relay twice.
- A packet that passed no relays gives an empty route, which is complete at once.
- A packet only counts toward confirming a route if it's ahead of the newest, and that route hasn't been given its number before. So overtaken packets don't count. Nor does the packet that starts the route.
- The newest packet is the one that's furthest ahead since the route began, or since the numbers last started over. So packets from before a change never count toward a restart.
- A route remembers its packets' numbers as two ranges. A new number inside one is taken for a repeat, which can delay or prevent confirming the route, but never hasten it. That only affects packets after a restart, or a whole lap or more from the route's earliest.
- The collector keeps no history. An old route is handed to the caller once, in the change that ends it.
