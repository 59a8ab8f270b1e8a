# Reviews

## 2027-01-09, at 71ea5b9
**No bug found.**

### What was tried
All of it went through a separate program that added the package with `stet add`.
- **A second collector,** written from README.md, NOTES.md and the tickets, which keeps every packet and number. It was compared call by call over 2,000 random runs, with about 4 million packets. They had fields and identities of 1 to 64 bits, routes of 0 to 255 hops, losses, copies, stragglers, noise and wraps, and routes that were added, forgotten and altered in rooms of 0 to 64. The 1,200 runs with wide counters and no restart agreed throughout. The other 800 allowed restarts and counters of as little as 1 bit. In 109 of those the package held back from confirming or recognizing a route, as NOTES.md allows, and the comparison stopped there. Nothing else differed.
- **The largest scheme,** with 64 known routes of 255 hops. Altering them all took about 70 ms, and 10,000 changes in a row took 0.3 s.
- **Regular losses.** With only every 2nd, 3rd, 16th, 256th or 2^32nd packet, a one-bit error shows about as often as README.md's odds assume.
- **README.md's examples, the demo and the benchmark.** They work, and the counts of packets match its table.

### For the owner to decide
README.md or NOTES.md allows each of these, but each could hurt a user. The field has 8 bits, identities have 16, and other settings are the defaults. A is [10, 20], B is [10, 15, 20], P is the relays 301 to 348, and L is 301 to 555.

1. **The failed relay can come back just after a replacement, and push the mended route out.** Room 1. A sends 0–199, B sends 200, and A sends 201–299. Replacing 10 by 11 gives 1. A sends 300–399, and [11, 20] sends 400–599. A is remembered as 2, label 1 gives way, and the spare's route ends up as 3. That's the new label which the call was meant to avoid. It can even happen with no later packet through the failed relay. Room 4, with P added: P sends 0–216, and 310 is replaced by 777. The spare's packet 217 then confirms P, which is remembered as 2, with 310. Should a route that was current at the call be remembered with the failed identity?
2. **One clash blocks a whole replacement** (the open question in NOTES.md). Room 4, with A, [11, 20] and B added. Replacing 10 by 11 is refused, so B stays out of date too, and the refusal doesn't say which routes clash. An operator who has mended one route by hand will meet this.
3. **A replacement can drop a label without saying so** (the same question). Room 4, with A added. [11, 20] sends 0–199, and is remembered as 2. Replacing 10 by 11 gives just 1, and 2 is gone, though records or alarms may have it by then.
4. **One restart can be enough to hold up confirming for a very long time,** where README.md spoke of two. With a width of 32, P sends the last 50 numbers and 0–49, and then restarts at 3,000,000,000. With no width, P sends 50 packets from 1,000,000 and 50 from 3,000,000, and then restarts at 0. Each is still only `:complete` 50,000 packets later.
5. **Old packets can throw away a confirmed route.** B sends 200–399, and is confirmed.
   - If A's 0–99 came first, and its 100–199 now arrive from a queue, there's a change back at 164. You've accepted that for a long run of differing numbers. But just two, A's 98 and 99, do the same if they alternate for 65 packets.
   - If the collector began with B, A's 199 alone does it, since nothing is late before the first change.
6. **Hops that are reported as known can be wrong for a while after a spare is fitted,** which you've accepted for a route that isn't confirmed. L sends 0–299, and then 300–568 with 950 at hop 200. No change has been reported, and 7 of the 111 known hops match neither route.

### What's called proved
Three slips were planted in a scratch copy: two remembered routes giving way to one new route, every route becoming planned when a known one is added again, and a refusal giving the wrong reason. All three pass the proofs, and fail tests. README.md now lists those jobs as only tested.

## 2027-01-09, again, at 8b713b7
**No wrong answer, panic or lost data was found.** But some callers can't be released, as the first item for the owner says. This review looked where the one above didn't.

### What was tried
All of it went through separate programs that added the package with `stet add`.
- **A relay in another language,** written in Python from README.md's wire format, for all 4,096 pairs of field and identity widths. It used odd keys, and numbers that cross 2^32, 2^53, 2^63 and 2^64. The collector confirmed the right route every time. Native, JavaScript and WebAssembly builds gave the same answers to all 1.5 million packets, and to the replacements among them.
- **The odds of recognizing a wrong route,** with a known route that's one bit from the real one of 48 hops, and a random key each time. It happened 5 times in 85 million with no losses, and 3 times in 10 million with most packets lost. Both are within README.md's one in a million.
- **Memory.** README.md's four sizes are right to within about a tenth. Nothing grew over 40 million packets, with 100,000 routes remembered and altered in a room of 64.
- **Saving and restoring** the known routes as JSON, including the empty route and 64-bit identities, and copying a collector.
- **Relays and a collector with different schemes.** A wrong key or width gave changes or refusals, and never a confirmed route.
- **Odd traffic:** times as numbers, batches that arrive newest first, two sensors on one route, and each packet arriving by two paths.
- **Shipping.** `stet release --scripts` and `stet publish` pass on the package, and so does the release of README.md's first example.

### For the owner to decide
Nothing in SPEC.md, README.md or NOTES.md rules these out, but each could hurt a user. The settings and routes are as above, and C is [10, 30].

1. **A caller that relies on what's proved about the collector can't be released.** README.md says that no call panics, so a caller would expect both of these to pass `stet release --fresh`. The package's own proofs pass with `--fresh`, and so does the caller's `stet prove deps`.
   - Put `must not panic` above README.md's first example. The release fails, since the claim at proofs/peeler.stet:132 isn't proved there, and it warns that `observe` may panic. It passes with `must only panic explicitly`, and a caller that only uses a `Relay` passes with `must not panic`.
   - Call this from `main`, in a program with no `must` line. The release fails at proofs/known_routes.stet:24. So does one with `must not panic` that calls `replace_identity`. `stet publish` warns of the same lemma, and says that programs which trust the package will have to prove its claims themselves.

     ```stet
     pub fn mend(edit collector: Collector, failed: u64, spare: u64) {
       claim if succeeds and failed != spare {
         every route in collector.known_routes() { not route.identities.has(failed) }
       }

       _ = collector.replace_identity(failed, spare)
     }
     ```
2. **Restoring saved routes can give a label to another route.** Room 2. A sends 0–199, B sends 200–399, and C sends 400–599, which leaves B as 2 and C as 3. Adding those to a new collector makes B 1 and C 2, so an alarm that names 2 now means C. Both are now planned too, so they fill the room, and nothing more is remembered. README.md says that they get new labels, but keeping labels was the point of the last ticket.
3. **With the huge `max_out_of_order` that README.md suggests, one stray packet can leave the collector deaf.** Set it to 1,000,000,000. A sends 0–199, one packet numbered 5,000,000 arrives by B, as from another sensor, and A sends 200–50,199. All 50,000 are late, and the route stays "? > ? > ?". With the default, it recovers at 264. README.md only asks that the numbers never start over.
4. **A sensor that keeps restarting after one packet can hide a change for good.** Room 4. A sends 0–199, and B sends 200–399. Then packet 0 arrives 5,000 times by C. Each is late, and as copies they never make a restart, so B is still confirmed and recognized. That follows from the rule about copies that you asked for.
5. **A rare detour keeps a route from ever being confirmed or remembered.** Room 4. P sends 0–19,999, except that every 200th packet skips hop 20. There are 199 changes, and no route becomes known, though 99.5% of the packets took P. README.md only warns of traffic that keeps alternating.
