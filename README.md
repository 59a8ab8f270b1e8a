# routemix
Rebuilds the path that packets take through a long relay network, from one tiny field in each packet. A shared hash of the packet's number tells each relay whether to overwrite the field with a piece of its identity, XOR a piece in, or leave it alone. The collector replays those decisions and peels the mixtures apart. With one byte a packet, it learns a route of 48 relays with 16-bit identities from about 116 packets.

Add it with `stet add PATH/TO/THIS/FOLDER grid/routemix`. Then:

```stet
import grid/routemix { Collector, Packet, Relay, Scheme }

fn main() {
  scheme = Scheme { field_bits: 8, identity_bits: 16 }  // Relays and collector must share this.
  relays = [Relay.new(scheme, 301), Relay.new(scheme, 302), Relay.new(scheme, 950)]
  var collector = Collector.new(scheme)  // Keep one for each sensor.

  for number in u64(0)..200 {
    var packet = Packet { number }
    for relay in relays { packet = relay.forward(packet) }

    outcome = collector.observe(packet) catch e {
      Log.line("dropped: {e}")
      continue
    }

    if outcome is :changed(change) { Console.print("The route changed: {change}") }
  }

  // This prints "confirmed: 301 > 302 > 950".
  if collector.route() is some(route) { Console.print("{route.status}: {route}") }
}
```

demo/main.stet follows a lossy line of 30 pylons through three changes of route: to a planned backup, to something new, and back to a remembered route. Build it with `stet build demo/main.stet -o tmp/demo`, and run tmp/demo.

## Using it
A field and an identity may each have 1 to 64 bits. The packet's header must also have a number that counts up, and a hop count, which allows up to 255 relays. You put the three on the wire yourself. Give the number a range well above the packets that a route takes to learn and confirm, since a repeated number does neither. Eight bits are too few to confirm 48 relays with 16-bit identities, at a byte a packet, if a fifth are lost.

**If the number wraps, give the collector its width,** as in `Collector.new(scheme, number_bits: 16)`. A number is then ahead of the newest if it's from one step to half of the range further on, counting round through 0, and any other is behind it. So a wrap isn't a restart: packets after it count toward confirming at once, the last change is remembered, and its number isn't late when it comes round again. But a delay or a silence of half the range can put a packet on the wrong side of the newest, which is the packet that's furthest ahead since the route began or the numbers started over.

Without a width, a higher number is ahead, and a wrap looks like a reset. With or without one, the collector only notices a reset after `max_out_of_order` packets behind the newest. Those may be set aside as late, if the route has ever changed. And if it changes just then, a straggler from before the reset is reported as a change back, which can stand for as many packets.

A long run of differing old numbers is taken for a restart even if it was really a replay. A restart forgets the last change, so one packet of the old route is then reported as a change back.

**Keep `max_out_of_order` small, even if your numbers never start over.** It's also how long the collector can be deaf. One stray packet with a number from far ahead, as from another sensor, becomes the newest, and puts the real packets behind it. They then don't count toward confirming or recognizing, and if the stray showed a change, they're all late. That lasts until they pass its number, or more than the limit have arrived. So after a stray numbered 5,000,000, the default sets 64 packets aside, but a limit of 1,000,000,000 sets aside nearly five million.

To choose the limit, take the longest run of differing old numbers that your network can really deliver, such as a relay's full queue, and add a margin. Then check that you can afford to lose that many packets after a stray or a reset. If you can't, prefer the lower limit: a replay then costs a false change and learning the route again, which you'll see, while a deaf collector misses every real change.

| Call | What it does |
|-|-|
| `Relay.new(scheme, identity)` | Fails if the identity doesn't fit the scheme. |
| `relay.forward(packet)` | Returns the packet to send on. Fails if its field is too wide, or it has passed 255 relays. |
| `Collector.new(scheme, max_out_of_order: 64, number_bits: none, max_known_routes: 0)` | Follows one sensor. If more than `max_out_of_order` packets in a row are behind the newest, it takes the sensor's numbers to have started over. A copy, which is a packet with the same number as the last one that wasn't refused, neither adds to that run nor ends it. `number_bits` is the width of the packet number, from 1 to 64. `max_known_routes` is the room for known routes, from 0 to 64. |
| `collector.observe(packet)` | Returns an outcome, as below. Fails, and changes nothing, if no route could have produced the packet, or its number doesn't fit in `number_bits`. |
| `collector.route()` | Returns the current route, or none before the first packet. `collector.status()` is just its status. |
| `route.hops` | Each hop's identity, or none while it's unknown. Hop 0 is nearest to the sensor. |
| `route.unknown_hops()`, `route.identities()` | The positions of the gaps, and the whole route once there are none. |

| Outcome | The packet |
|-|-|
| `:learned` | said something new about the route. |
| `:agreed` | said what was already known. |
| `:changed(change)` | contradicted the route, and started a new one. `change` has the `previous` route, the `packet` and the `evidence`: either `:different_length`, or `:different_field` with the `expected` field and the `suspects`, of which at least one hop has changed. Those are the hops in the packet's field if the previous route was confirmed, and otherwise all of them. `change.recognized` is the label of the known route that was recognized just before, if any. |
| `:late` | is at or before the one that showed the last change, so it may have taken the old route, and was set aside. |

A route's status goes from `:learning` to `:complete` to `:confirmed`. **If the route may have changed while it was being learned, wait for `:confirmed`.** Until then, packets from two routes of one length can blend into a route that never existed. Confirming takes 56 more agreeing packets for each piece of an identity, not counting repeats. If the hash behaves as if random, a wrong route survives that less than once in a million times.

The collector's memory doesn't grow with the packets, even where that leaves a route unconfirmed. After a restart, or a whole lap of the counter, it may take new numbers for repeats. So a route can stay `:complete` for good if the sensor restarts twice before it's confirmed, or if one lap isn't enough to confirm it.

It follows one route at a time, so traffic that keeps alternating between paths gives a stream of changes. It authenticates nothing, and a damaged field can look like a change, so your link has to drop damaged packets, as by a CRC.

## Known routes
Traffic mostly moves among a few routes. Give the collector room for them, and it can usually tell within a few packets whether a change is to one of those, or to something new.

```stet
var collector = Collector.new(scheme, max_known_routes: 4)
backup = collector.add_route([301, 950, 303])

// Then, after any packet:
if collector.recognized() == backup {
  Console.print("It's the backup.")
} else if collector.candidates().has(backup) {
  Console.print("It may be the backup.")
}
```

A route that you add is *planned*. The packet that confirms the current route makes it *remembered*, unless it's already known, or is out of date because of a spare, as below. Each has a label. Labels count up from 1, and are never reused. When there's no room, the remembered route that was last recognized longest ago gives way. A planned route never does. If none can, your route is refused, and a confirmed one isn't remembered. Known routes are kept beside the current route, and never fill in its hops.

| Call | What it does |
|-|-|
| `collector.add_route(identities)` | Returns the route's label. A route that's already known keeps its label, and becomes planned. Fails if it has over 255 hops, an identity is too wide, or there's no room. |
| `collector.forget_route(label)` | Forgets a route of either kind. Fails if the label isn't known. |
| `collector.replace_identity(failed, spare)` | Puts the spare's identity wherever a known route has the failed relay's, and returns the labels of the routes that it altered, in order. Fails if either identity is too wide, or if two routes would become the same, as below. |
| `collector.known_routes()` | Returns each route's `label`, `identities` and `is_planned`, in order of label. Adding one to a new collector makes it planned, under a new label, so restore them as below to keep their labels. |
| `collector.candidates()` | Returns, in order, the labels of the routes that would have sent all of the current route's packets, even those from before they were added. Late and refused packets have no say. There are none before the first packet, and after a change every route is judged afresh. |
| `collector.recognized()` | Returns the only candidate's label if the current route is confirmed, or if 56 packets for each piece of an identity have counted for it, since it became known or was last altered, and since the last change. Otherwise it's none. Packets count as they do toward confirming, but the route needn't be complete. So repeats, overtaken packets and the one that starts a route don't. |

A refusal is a `KnownRouteError` that says why. It changes nothing, and uses no label.

**A sole candidate isn't yet proof.** The packets may be taking an unknown route that has looked the same so far, so wait for `recognized()` before you rely on it. If the hash behaves as if random, and losses don't depend on the field, each wrong route gets that far less than once in a million times. Those odds add up over the known routes: from one change to the next, a wrong one is recognized less than once in 250,000 times among 4, and less than once in 15,000 among 64. Each time that a route is altered, it counts as one more. And like a confirmed route, a recognized one stands after a real change until a packet shows the difference.

**If the route changes unnoticed while it's being learned, there may be no candidate until the change is reported.** The current route is then a blend, which no known route would have sent, and losing a candidate isn't itself a change. On 255 relays, that can take hundreds of packets.

### When a spare takes over
A spare has another identity, so every known route through its pylon is wrong. One call mends them all, before or after the spare's packets arrive:

```stet
altered = collector.replace_identity(310, 777)  // The labels of the routes that passed 310.
```

An altered route keeps its label, stays planned or remembered, and keeps its place in the order of giving way until it's next recognized. It's judged at once by the current route's packets, and its count toward recognizing starts again from 0, while the other routes' counts go on. If no known route has the failed identity, or the two are equal, no route is altered and the list is empty, even with no room.

The current route keeps its hops, so the spare's packets still show a change. But it's *out of date* if, just before a call with two different identities that succeeds, the failed identity is at one of its known hops or in one of its candidates. That's so even if no known route is altered. **A route that's out of date is learned and confirmed as usual, but isn't remembered,** so it can't bring the failed relay back and push a mended route out. That lasts until the next change.

The collector can only go by what it knew at the call, so that has two limits:
- A route that showed no sign of the failed relay then may still be remembered with it. So may one that begins at a later change, and you can always add one.
- A route that only had a candidate with the failed relay goes unremembered, even if it turns out not to pass that relay.

**No two known routes may become the same.** If the spare's packets were confirmed before your call, their route may already be remembered under a new label. It then gives way to the altered route that matches it, and its label is no longer known. If any other two would be the same, because each is planned or would be altered, the call is refused with `:duplicate_route(first, second)`, which has their labels, lower first. Forget one of the two, and call again. Of several pairs, it gives the one with the lowest first label, and then the lowest second. It never names a remembered route that would simply give way.

### Saving and restoring
To keep the labels when your program restarts, save the known routes, and start the next collector from them:

```stet
text = json.encode(collector.save_routes())  // Store this wherever you like.

saved = json.decode<SavedRoutes>(text)
var next = Collector.restore(scheme, saved, max_known_routes: 4)
```

| Call | What it does |
|-|-|
| `collector.save_routes()` | Returns a `SavedRoutes`, which is plain data. It has the `routes` as `known_routes()` lists them, the remembered ones' labels in their order of `giving_way`, and the `last_label` that was given out. |
| `Collector.restore(scheme, saved, …)` | Takes the same settings as `Collector.new`, which needn't be the old collector's. Fails with a `RestoreError` that says why if there are more routes than the room, an identity is too wide, or no collector could have saved the data, as when two routes or labels are the same. |

Each route keeps its label, and stays planned or remembered. The order of giving way and the next label go on as they were. The current route isn't saved, so there are no candidates before the first packet, and counts start from 0.

**Save a new label before your records name it.** The new collector only knows of the labels that were used before saving, so it gives any later ones out again. A label is used when you add a route, or a packet confirms one.

## What's proved
These hold for every scheme and route. The claims about a whole run of packets are in proofs/. A route's *own packets* are the one that started it and all those since, apart from any that were late or refused.

Your own program can rely on these, with `must not panic` or with claims about its calls, and needs no proof steps for the package. A release that has such claims proves the package's again, which takes about half a minute. But Stet won't use the collector's claims to rule out a panic in your own code, so `collector.route() else panic(…)` is refused under `must not panic`, even just after a packet. Handle the none, and if you like, claim that it never happens.

### Relays, and staying up
- **No packet can stop a relay or a collector.** No call in the package panics, and `forward`, `observe` and `route` always finish. Running out of memory isn't covered. Nor is a setting that's out of range, such as a room of 65, which panics in your own code.
- **A forwarded field always fits** in `field_bits`. A relay refuses only the identities and packets named above, and never allocates. It keeps no state, since `forward` can't edit it.
- **Relays follow the wire format** below, at every hop. proofs/wire_format.stet has those formulas, written apart from the code.

### The current route
- **On an unchanged route, every hop that's reported as known is correct,** whichever packets are lost, repeated or reordered. No change is reported, no packet is late, and none is refused if its number fits.
- **Once a change to a new route has been reported, every known hop is correct again,** and no other change is reported while packets keep to that route. That holds whatever came before. But between a real change and its report, known hops may be wrong.
- **The route is just what its own packets settle,** whatever arrives. Some line of relays could have sent all of them, so a contradictory packet is never merged. A hop is known if all such lines have the same relay there, and unknown only if two of them differ.
- **A route is `:learning` just while a hop is unknown,** and `unknown_hops` and `identities` agree with its `hops`.
- **A packet that's `:agreed` rules no route out.**
- **A change is only reported for a contradiction.** It has the old route as it stood and the packet as it arrived, and its evidence is `:different_length` just when their lengths differ. The new route is built from that packet alone.
- **The evidence of a different field is true.** `expected` is the field that the old route would have given. The `suspects` are just the hops in the packet's field if that route was confirmed, and otherwise all of them. If the old route's own packets all came through the same relays, one of the suspects has changed.

### Late packets, repeats and confirming
- **A packet is late just when it was sent no later than the one that showed the last change.**\* Without a width, a higher number is taken to have been sent later. A late packet leaves the route as it was.
- **Stragglers from the old route do no harm once the change has been reported,**\* if they were sent before the new route's packets.
- **Copies of the packet that just arrived never make the collector forget a change,** or report one, however many there are. They don't bring a restart nearer, or put one off.
- **Repeats never confirm a route,** on any lap of the counter. Once the route is complete, confirming takes 56 agreeing packets for each piece of an identity. Each must be ahead of the newest, with a number that the route hasn't had.
- **That many new packets do confirm it.** Without a width, that's proved if each has a higher number than any before it. With a width,\* it's proved if each is ahead of the newest, and less than a lap from the route's earliest packet.

\* These hold until the collector takes the numbers to have started over, which is after more than `max_out_of_order` packets in a row behind the newest. With a width, they hold however often the counter wraps, so long as it isn't reset and each packet arrives less than half the range from the newest.

### Known routes
- **Known routes alter nothing else,** so all of the above holds with them too. Whatever is added, forgotten or replaced, the hops, the status, the outcomes and which packets are refused are those of a collector with no room, apart from `change.recognized`.
- **A known route is a candidate just when it would have sent all of the current route's own packets,** once one has arrived. It doesn't matter when the route was added or altered.
- **Only a sole candidate is recognized, and repeats never count toward it.** If the current route is confirmed, a sole candidate is always recognized. Otherwise it takes 56 packets for each piece, each with a number that the current route hasn't had. The count starts from 0 when the route becomes known or is altered, and at each change. Without a width, that many are always enough if each has a higher number than any before it.
- **A change has the label that was recognized just before it.**
- **There are never more known routes than the room,** no two are the same, and no label is reused.
- **A planned route never gives way.** A remembered one only does when a route is added or remembered in a full room, or a replacement makes another route the same.
- **The packet that confirms a route makes it known,** if it isn't out of date, there's room or a route can give way, and a label is left. No other packet makes a route known.
- **Adding, forgetting and replacing are refused just when the table of calls says,** and a refusal changes nothing. A new route is also refused once all 2^63 - 1 labels are used.
- **A replacement puts the spare just where the failed relay was,** and returns just the altered routes' labels, in order. Those routes keep their labels, and stay planned or remembered. The other routes and their counts are as they were, unless they give way. It never uses up a label.
- **A replacement that's refused for a clash names the lowest pair of routes that clash,** and never one that would give way.
- **Once an identity has been replaced by a different one, no known route has it,** until you name it as the spare in another replacement. The exception is a route that's added or remembered later.
- **A route that's out of date is never remembered.** A replacement puts it out of date just when "When a spare takes over" says, and only a change ends that.
- **What's saved can be restored under the same scheme, in any room that holds it.** Restoring accepts just the data that fits and is consistent, and keeps its routes, labels, kinds, order of giving way and next label. The new collector has no current route, and its counts are 0.
- **A label that was used before saving is never given to another route after restoring.** It only names the route that it named then, or what a later replacement made of that.

## What's only tested
model.tests checks the outcomes, evidence, hops, status and known routes against a search of every possible small route.
- That the `suspects` include a relay that changed when the old route was a blend.
- That a packet is only `:learned` if it says something new.
- That a route is still confirmed after the sensor's numbers start over once. If they had also wrapped or jumped far ahead while it was being learned, even one restart can hold that up for a very long time.
- That enough packets recognize a route when there's a width.
- That just one remembered route gives way when the room is full, which one it is, and that a replacement keeps that order.
- That a remembered route is listed as remembered, and only becomes planned if you add it.
- That any other refusal gives the right reason, the printed texts, and that saved routes read back from JSON.
- That a program which relies on the claims can be released. test/release_every_call.sh releases one that makes every call, and slow/release_small_programs.sh, which you run by hand, releases three smaller ones.
- That the hash mixes well enough to learn a route in the packets that are listed below. The odds of a wrong route are worked out for an ideal hash, and are neither proved nor tested.

## Cost
bench/main.stet measured these on one x86-64 core, with a fifth of the packets lost. Median and 99% count the packets received until the route is complete. Forward is one relay's time for a packet, and Learn and Check are the collector's, before and after the route is complete.

| Hops | Identity bits | Field bits | Median | 99% | Forward | Learn | Check |
|-:|-:|-:|-:|-:|-:|-:|-:|
| 24 | 16 | 8 | 61 | 82 | 11 ns | 75 ns | 52 ns |
| 48 | 16 | 16 | 56 | 67 | 14 ns | 102 ns | 63 ns |
| 48 | 16 | 8 | 116 | 140 | 11 ns | 96 ns | 59 ns |
| 48 | 16 | 1 | 1025 | 1229 | 8 ns | 84 ns | 53 ns |
| 96 | 64 | 8 | 949 | 1062 | 9 ns | 134 ns | 81 ns |
| 255 | 64 | 1 | 20061 | 21848 | 8 ns | 285 ns | 153 ns |

A collector holds about 40 bytes for each piece of each hop, however many packets it sees. That's 4 KB for the third row, and 650 KB for the last.

With no room, known routes add nothing to a packet's time. Otherwise every packet takes time in proportion to the known routes, and one that's learned also replays the hops of each candidate. One that starts a route does that for every known route of its length. Add is one call of `add_route` on a complete route, which replays all that's been learned. Here the room is full of routes that are one bit from the real one, which are the slowest to rule out. The machine was a little slower than for the first table: with no room, Learn and Check took about 110 and 65 ns for 48 hops, and 385 and 180 ns for 255.

| Hops | Identity bits | Field bits | Known routes | Learn | Check | Add |
|-:|-:|-:|-:|-:|-:|-:|
| 48 | 16 | 8 | 4 | 143 ns | 75 ns | 2 µs |
| 48 | 16 | 8 | 64 | 321 ns | 133 ns | 2 µs |
| 255 | 64 | 1 | 64 | 640 ns | 244 ns | 1771 µs |

A replacement replays all that's been learned for each route that it alters, as Add does. The slowest case that was tried, with 64 altered routes on the last row's scheme, took about 150 ms.

A known route takes 8 bytes for each hop, and about 80 more. So 64 routes take 30 KB with 48 hops, and 135 KB with 255.

## The wire format
This is all that a relay in another language needs. `hash(seed, i)` is output i of SplitMix64, counting from 0, and `scale(x, n)` is the high 64 bits of x × n. `key` is the scheme's, which is 0 unless you set it. A sensor sends a field and a hop count of 0.

    pieces = ceil(identity_bits / field_bits)
    seed   = hash(key, number / pieces)
    piece  = (number % pieces + scale(seed, pieces)) % pieces
    value  = the low field_bits bits of identity >> (piece * field_bits)

    if seed is even:
      if scale(hash(seed, hop_count), hop_count + 1) == 0: field = value
    else:
      if bit (hop_count % 64) of hash(hash(seed, piece), hop_count / 64) is set: field ^= value

    hop_count += 1
