# Reviews

## 2027-01-09, at 71ea5b9
**No bug found.**

### What was tried
All of it went through a separate program that added the package with `stet add`.
- **A second collector,** written from README.md, NOTES.md and the tickets, which keeps every packet and number. It was compared call by call over 2,000 random runs, with about 4 million packets. They had fields and identities of 1 to 64 bits, routes of 0 to 255 hops, losses, copies, stragglers, noise and wraps, and routes that were added, forgotten and altered in rooms of 0 to 64. The 1,200 runs with wide counters and no restart agreed throughout. The other 800 allowed restarts and counters of as little as 1 bit. In 109 of those the package held back from confirming or recognizing a route, as NOTES.md allows, and the comparison stopped there. Nothing else differed.
- **The largest scheme,** with 64 known routes of 255 hops. Altering them all took about 70 ms, and 10,000 changes in a row took 0.3 s.
- **Regular losses.** With only every 2nd, 3rd, 16th, 256th or 2^32nd packet, a one-bit error shows about as often as README.md's odds assume.
- **README.md's examples, the demo and the benchmark.** They work, and the counts of packets match its table.

### For the owner to decide
README.md or NOTES.md allows each of these, but each could hurt a user. The field has 8 bits, identities have 16, and other settings are the defaults. A is [10, 20], B is [10, 15, 20], P is the relays 301 to 348, and L is 301 to 555.

1. **The failed relay can come back just after a replacement, and push the mended route out.** Room 1. A sends 0–199, B sends 200, and A sends 201–299. Replacing 10 by 11 gives 1. A sends 300–399, and [11, 20] sends 400–599. A is remembered as 2, label 1 gives way, and the spare's route ends up as 3. That's the new label which the call was meant to avoid. It can even happen with no later packet through the failed relay. Room 4, with P added: P sends 0–216, and 310 is replaced by 777. The spare's packet 217 then confirms P, which is remembered as 2, with 310. Should a route that was current at the call be remembered with the failed identity?
2. **One clash blocks a whole replacement** (the open question in NOTES.md). Room 4, with A, [11, 20] and B added. Replacing 10 by 11 is refused, so B stays out of date too, and the refusal doesn't say which routes clash. An operator who has mended one route by hand will meet this.
3. **A replacement can drop a label without saying so** (the same question). Room 4, with A added. [11, 20] sends 0–199, and is remembered as 2. Replacing 10 by 11 gives just 1, and 2 is gone, though records or alarms may have it by then.
4. **One restart can be enough to hold up confirming for a very long time,** where README.md spoke of two. With a width of 32, P sends the last 50 numbers and 0–49, and then restarts at 3,000,000,000. With no width, P sends 50 packets from 1,000,000 and 50 from 3,000,000, and then restarts at 0. Each is still only `:complete` 50,000 packets later.
5. **Old packets can throw away a confirmed route.** B sends 200–399, and is confirmed.
   - If A's 0–99 came first, and its 100–199 now arrive from a queue, there's a change back at 164. You've accepted that for a long run of differing numbers. But just two, A's 98 and 99, do the same if they alternate for 65 packets.
   - If the collector began with B, A's 199 alone does it, since nothing is late before the first change.
6. **Hops that are reported as known can be wrong for a while after a spare is fitted,** which you've accepted for a route that isn't confirmed. L sends 0–299, and then 300–568 with 950 at hop 200. No change has been reported, and 7 of the 111 known hops match neither route.

### What's called proved
Three slips were planted in a scratch copy: two remembered routes giving way to one new route, every route becoming planned when a known one is added again, and a refusal giving the wrong reason. All three pass the proofs, and fail tests. README.md now lists those jobs as only tested.
