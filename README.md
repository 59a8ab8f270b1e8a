# routemix
This package works out which relays a sensor's packets pass through, when the packets have no room to list them. Each packet carries one tiny field. A shared hash of the packet's number tells each relay whether to overwrite that field with a piece of its identity, XOR a piece in, or leave it alone. A *collector* at the far end replays those decisions and peels the mixtures apart. It reports the route, the hops that are still unknown, and any change of route.

With one byte a packet, it learns a route of 48 relays with 16-bit identities from about 116 packets.

It's proved that no packet can stop a relay or a collector, that the field never grows, and that every hop reported on an unchanged route is correct. How quickly a route is learned is only tested. [What's proved](#whats-proved) and [What's only tested](#whats-only-tested) have the full lists.

## Getting started
Make a program, and add the package to it:

    stet new hello tool empty
    cd hello
    stet add PATH/TO/THIS/FOLDER grid/routemix

Put this in src/main.stet, and run it with `stet run src/main.stet`. It sends 200 packets through three relays, and prints the route that the collector finds.

```stet
import grid/routemix { Collector, Packet, Relay, Scheme }

fn main() {
  scheme = Scheme { field_bits: 8, identity_bits: 16 }  // Relays and collector must share this.
  relays = [Relay.new(scheme, 301), Relay.new(scheme, 302), Relay.new(scheme, 950)]
  var collector = Collector.new(scheme)  // Keep one for each sensor.

  for number in u64(0)..200 {
    var packet = Packet { number }
    for relay in relays { packet = relay.forward(packet) }

    outcome = collector.observe(packet) catch e {
      Log.line("dropped: {e}")
      continue
    }

    if outcome is :changed(change) { Console.print("The route changed: {change}") }
  }

  // This prints "confirmed: 301 > 302 > 950".
  if collector.route() is some(route) { Console.print("{route.status}: {route}") }
}
```

For a longer example, run `stet run demo/main.stet` in this folder. It follows a lossy line of 30 pylons through three changes of route.

## Following a route
A field and an identity may each have 1 to 64 bits. A packet's header also needs a number that counts up, and a one-byte hop count, which allows up to 255 relays. You put the three on the wire yourself.

| Call | What it does |
|-|-|
| `Relay.new(scheme, identity)` | Makes a relay. It fails if the identity doesn't fit the scheme. |
| `relay.forward(packet)` | Returns the packet to send on. It fails if the field is too wide, or the packet has passed 255 relays. |
| `Collector.new(scheme, …)` | Makes a collector for one sensor, with the settings below. |
| `collector.observe(packet)` | Returns an outcome, as below. It fails, and changes nothing, if no route could have produced the packet, or its number doesn't fit in `number_bits`. |
| `collector.route()` | Returns the current route, or none before the first packet. `collector.status()` is just its status. |
| `route.hops` | Has each hop's identity, or none while it's unknown. Hop 0 is nearest to the sensor. |
| `route.unknown_hops()`, `route.identities()` | Return the positions of the gaps, and the whole route once there are none. |

| Setting | Default | What it's for |
|-|-|-|
| `max_out_of_order` | 64 | If more packets than this in a row are behind the newest, the collector takes the sensor's numbers to have started over. Keep it small. |
| `number_bits` | none | Give the width of the packet number, from 1 to 64, if the number wraps. |
| `max_known_routes` | 0 | This is the room for known routes, from 0 to 64. |

| Outcome | What it means |
|-|-|
| `:learned` | The packet said something new about the route. |
| `:agreed` | It said what was already known. |
| `:changed(change)` | It contradicted the route, and started a new one. |
| `:late` | It's numbered at or before the packet that showed the last change. It may have taken the old route, so it was set aside. |

A change has the `previous` route, the `packet`, the label of the known route that was `recognized` just before, if any, and the `evidence`. That's either `:different_length`, or `:different_field` with the `expected` field and the `suspects`, of which at least one hop has changed. The suspects are the hops in the packet's field if the previous route was confirmed, and otherwise all of them.

A route's status goes from `:learning` to `:complete`, when every hop is known, and then to `:confirmed`. **If the route may have changed while it was being learned, wait for `:confirmed`.** Until then, packets from two routes of one length can blend into a route that never existed. Confirming takes 56 more agreeing packets for each field-sized piece of an identity, so 112 in the example.

## Known routes
Traffic mostly moves among a few routes. If you give the collector room for them, it can usually tell within a few packets whether a change is to one of those, or to something new.

```stet
import grid/routemix { Collector, Packet, Relay, Scheme }

fn main() {
  scheme = Scheme { field_bits: 8, identity_bits: 16 }
  var collector = Collector.new(scheme, max_known_routes: 4)
  backup = collector.add_route([301, 950])

  first = Relay.new(scheme, 301)
  second = Relay.new(scheme, 950)
  for number in u64(0)..200 {
    _ = collector.observe(second.forward(first.forward(Packet { number })))
  }

  // This prints "It's the backup".
  if collector.recognized() == backup {
    Console.print("It's the backup")
  } else if collector.candidates().has(backup) {
    Console.print("It may be the backup")
  }
}
```

A route that you add is *planned*. A route that the collector confirms is *remembered*, unless it's already known or is [out of date](#replacing-an-identity). Each has a label. Labels count up from 1, and are never reused. When the room is full, the remembered route that was last recognized longest ago gives way, but a planned route never does. If none can, your route is refused, and a confirmed one isn't remembered. Known routes never fill in the current route's hops.

| Call | What it does |
|-|-|
| `collector.add_route(identities)` | Returns the route's label. A route that's already known keeps its label, and becomes planned. It fails if there are over 255 hops, an identity is too wide, or there's no room. |
| `collector.forget_route(label)` | Forgets a route of either kind. It fails if the label isn't known. |
| `collector.replace_identity(failed, spare)` | Puts a spare's identity wherever a known route has the failed relay's, and returns the altered routes' labels, in order. Call it before or after the spare's packets arrive. It fails if either identity is too wide, or two routes would [clash](#replacing-an-identity). |
| `collector.known_routes()` | Returns each route's `label`, `identities` and `is_planned`, in order of label. |
| `collector.candidates()` | Returns, in order, the labels of the routes that would have sent all of the current route's packets. There are none before the first packet. |
| `collector.recognized()` | Returns the only candidate's label, once the current route is confirmed or 56 packets for each piece of an identity have counted for that candidate. Otherwise it returns none. |

A refusal is a `KnownRouteError` that says why. It changes nothing, and uses no label.

**A sole candidate isn't yet proof.** The packets may be taking an unknown route that has looked the same so far, so wait for `recognized()` before you rely on it.

### Saving and restoring
Adding the known routes to a new collector would make them all planned, under new labels. To keep the labels when your program restarts, save the routes, and start the next collector from them:

```stet
import json
import grid/routemix { Collector, SavedRoutes, Scheme }

fn main() {
  scheme = Scheme { field_bits: 8, identity_bits: 16 }
  var collector = Collector.new(scheme, max_known_routes: 4)
  _ = collector.add_route([301, 950, 303])
  text = json.encode(collector.save_routes())  // Store this wherever you like.

  saved = json.decode<SavedRoutes>(text)
  next = Collector.restore(scheme, saved, max_known_routes: 4)

  // This prints "Route 1 is [301, 950, 303]".
  for route in next.known_routes() { Console.print("Route {route.label} is {route.identities}") }
}
```

| Call | What it does |
|-|-|
| `collector.save_routes()` | Returns a `SavedRoutes`, which is plain data. It has the `routes`, the remembered ones' labels in their order of `giving_way`, and the `last_label` that was given out. |
| `Collector.restore(scheme, saved, …)` | Takes the same settings as `Collector.new`. Neither they nor the scheme need be the old collector's. It fails with a `RestoreError` if there are more routes than the room, an identity is too wide, or no collector could have saved the data, as when two routes or labels are the same. |

Each route keeps its label, and stays planned or remembered. The order of giving way and the next label go on as they were. The current route isn't saved, so there are no candidates before the first packet, and counts start from 0.

**Save a new label before your records name it.** The new collector gives out again any label that was first used after saving. A label is used when you add a route, or a packet confirms one.

## Limits and finer points
That's all that ordinary use needs. Read this section before you rely on the package in a real network.

### Traffic that misleads the collector
- **It authenticates nothing.** A damaged field can look like a change, so your link has to drop damaged packets, as by a CRC.
- **It follows one route at a time.** Traffic that keeps alternating between paths gives a stream of changes. Even a rare detour can keep a route from ever being confirmed or remembered, since each one starts the learning again. On 48 relays, one packet in 200 is enough.
- **A change only shows when a packet contradicts the route.** Until then, known hops may be wrong, and a confirmed or recognized route still stands. If the route changes while it's being learned, the blend may leave no candidate, and losing a candidate isn't itself a change. On 255 relays, that can last for hundreds of packets.
- **Old packets can throw away a confirmed route.** More than `max_out_of_order` of them in a row are taken for a restart of the numbers, even if they were a replay, and two old numbers that alternate are enough. A restart forgets the last change, so one packet of the old route is then reported as a change back. One straggler from before the collector's first packet can do the same, since nothing is late before the first change.
- **A sensor that keeps restarting after one packet can hide a change.** Its packets all have one number, so they're copies, which never add up to a restart. If the route has changed before, they can all be late.

### Packet numbers
The *newest* packet is the one that's furthest ahead since the route began or the numbers started over. A *copy* is a packet with the same number as the last one that wasn't refused. It neither adds to a run of packets behind the newest, nor ends one.

**If the number wraps, give the collector its width,** as in `Collector.new(scheme, number_bits: 16)`. A number is then ahead of the newest if it's from one step to half of the range further on, counting round through 0, and any other is behind it. So a wrap isn't a restart, and the packets after it count at once. But a delay or a silence of half the range can put a packet on the wrong side of the newest. Without a width, a higher number is ahead, and a wrap looks like a reset.

**Give the number a range well above the packets that a route takes to learn and confirm,** since a repeated number does neither. Eight bits are too few to confirm 48 relays with 16-bit identities, at a byte a packet, if a fifth are lost.

**A reset is only noticed after `max_out_of_order` packets behind the newest.** Those may be set aside as late, if the route has ever changed. And if it changes just then, a straggler from before the reset is reported as a change back, which can stand for as many packets.

**Keep `max_out_of_order` small, even if your numbers never start over.** It's also how long the collector can be deaf. One stray packet from far ahead, as from another sensor, becomes the newest, and puts the real packets behind it. They then don't count, and if the stray showed a change, they're all late. That lasts until they pass its number, or more than the limit have arrived. So after a stray numbered 5,000,000, the default sets 64 packets aside, but a limit of 1,000,000,000 sets aside nearly five million.

To choose the limit, take the longest run of differing old numbers that your network can really deliver, such as a relay's full queue, and add a margin. If you can't afford to lose that many packets after a stray or a reset, go lower. A replay then costs a false change and learning the route again, which you'll see, while a deaf collector misses every real change.

### Confirming and recognizing
A packet only counts if it's ahead of the newest, with a number that the route hasn't had. So repeats, overtaken packets and the one that starts a route don't. To count toward confirming, it also has to find the route complete. A known route's count starts from 0 when it becomes known or is altered, and at each change.

**A route can stay `:complete` for good.** The collector's memory doesn't grow with the packets, so after a restart, or a whole lap of the counter, it may take new numbers for repeats. That can happen if the sensor restarts twice before the route is confirmed, or if one lap isn't enough to confirm it. If the numbers had also wrapped or jumped far ahead while it was being learned, even one restart can hold it up for a very long time.

If the hash behaves as if random, and losses don't depend on the field, a wrong route is confirmed less than once in a million times. The same goes for recognizing each wrong known route, and those odds add up. From one change to the next, a wrong one is recognized less than once in 250,000 times among 4, and less than once in 15,000 among 64. Each time that a route is altered, it counts as one more.

Labels end at 2^63 - 1. After that, a new route is refused, or isn't remembered.

### Replacing an identity
An altered route keeps its label, stays planned or remembered, and keeps its place in the order of giving way until it's next recognized. It's judged at once by the current route's packets. If no known route has the failed identity, or the two are equal, no route is altered and the list is empty, even with no room.

The current route keeps its hops, so the spare's packets still show a change. But it's *out of date* if, just before a call with two different identities that succeeds, the failed identity is at one of its known hops or in one of its candidates. That's so even if no known route is altered. **A route that's out of date is learned and confirmed as usual, but isn't remembered,** so it can't bring the failed relay back and push a mended route out. Only the next change ends that, and a restart or another replacement doesn't. You can still add the route yourself.

The collector can only go by what it knew at the call, so that has two limits:
- A route that showed no sign of the failed relay then may still be remembered with it. So may one that begins at a later change.
- A route that only had a candidate with the failed relay goes unremembered, even if it turns out not to pass that relay.

**No two known routes may become the same.** If the spare's packets were confirmed before your call, their route may already be remembered under a new label. It then gives way to the altered route that matches it, and its label is no longer known. Any other two that would be the same, because each is planned or would be altered, *clash*. The call is then refused with `:duplicate_route(first, second)`, which has their labels, lower first. Forget one of the two, and call again. Of several pairs, it gives the one with the lowest first label, and then the lowest second.

## What's proved
These hold for every scheme and route. The claims are at the top of each function, and those about a whole run of packets are in proofs/. A route's *own packets* are the one that started it and all those since, apart from any that were late or refused.

Your own program can rely on these, with `must not panic` or with claims about its calls, and needs no proof steps for the package. A release that has such claims proves the package's again, which takes about half a minute. But Stet won't use the collector's claims to rule out a panic in your own code, so `collector.route() else panic(…)` is refused under `must not panic`, even just after a packet. Handle the none, and if you like, claim that it never happens.

### Relays, and staying up
- **No packet can stop a relay or a collector.** No call in the package panics, and `forward`, `observe` and `route` always finish. Running out of memory isn't covered. Nor is a setting that's out of range, such as a room of 65, which panics in your own code.
- **A forwarded field always fits** in `field_bits`. A relay refuses only the identities and packets named above, and never allocates. It keeps no state, since `forward` can't edit it.
- **Relays follow the wire format** below, at every hop. proofs/wire_format.stet has those formulas, written apart from the code.

### The current route
- **On an unchanged route, every hop that's reported as known is correct,** whichever packets are lost, repeated or reordered. No change is reported, no packet is late, and none is refused if its number fits.
- **Once a change to a new route has been reported, every known hop is correct again,** and no other change is reported while packets keep to that route. That holds whatever came before.
- **The route is just what its own packets settle,** whatever arrives. Some line of relays could have sent all of them, so a contradictory packet is never merged. A hop is known if all such lines have the same relay there, and unknown only if two of them differ.
- **A route is `:learning` just while a hop is unknown,** and `unknown_hops` and `identities` agree with its `hops`.
- **A packet that's `:agreed` rules no route out.**
- **A change is only reported for a contradiction.** It has the old route as it stood and the packet as it arrived, and its evidence is `:different_length` just when their lengths differ. The new route is built from that packet alone.
- **The evidence of a different field is true.** `expected` is the field that the old route would have given. The `suspects` are just the hops in the packet's field if that route was confirmed, and otherwise all of them. If the old route's own packets all came through the same relays, one of the suspects has changed.

### Late packets, repeats and confirming
- **A packet is late just when it was sent no later than the one that showed the last change.**\* Without a width, a higher number is taken to have been sent later. A late packet leaves the route as it was.
- **Stragglers from the old route do no harm once the change has been reported,**\* if they were sent before the new route's packets.
- **Copies of the packet that just arrived never make the collector forget a change,** or report one, however many there are. They don't bring a restart nearer, or put one off.
- **Repeats never confirm a route,** on any lap of the counter. Once the route is complete, confirming takes 56 agreeing packets for each piece of an identity. Each must be ahead of the newest, with a number that the route hasn't had.
- **That many new packets do confirm it.** Without a width, that's proved if each has a higher number than any before it. With a width,\* it's proved if each is ahead of the newest, and less than a lap from the route's earliest packet.

\* These hold until the collector takes the numbers to have started over, which is after more than `max_out_of_order` packets in a row behind the newest. With a width, they hold however often the counter wraps, so long as it isn't reset and each packet arrives less than half the range from the newest.

### Known routes
- **Known routes alter nothing else,** so all of the above holds with them too. Whatever is added, forgotten or replaced, the hops, the status, the outcomes and which packets are refused are those of a collector with no room, apart from `change.recognized`.
- **A known route is a candidate just when it would have sent all of the current route's own packets,** once one has arrived. It doesn't matter when the route was added or altered.
- **Only a sole candidate is recognized, and repeats never count toward it.** If the current route is confirmed, a sole candidate is always recognized. Otherwise it takes 56 packets for each piece, each with a number that the current route hasn't had. The count starts from 0 when the route becomes known or is altered, and at each change. Without a width, that many are always enough if each has a higher number than any before it.
- **A change has the label that was recognized just before it.**
- **There are never more known routes than the room,** no two are the same, and no label is reused.
- **A planned route never gives way.** A remembered one only does when a route is added or remembered in a full room, or a replacement makes another route the same.
- **The packet that confirms a route makes it known,** if it isn't out of date, there's room or a route can give way, and a label is left. No other packet makes a route known.
- **Adding, forgetting and replacing are refused just when the table of calls says,** and a refusal changes nothing. A new route is also refused once every label is used.
- **A replacement puts the spare just where the failed relay was,** and returns just the altered routes' labels, in order. Those routes keep their labels, and stay planned or remembered. The other routes and their counts are as they were, unless they give way. It never uses up a label.
- **A replacement that's refused for a clash names the lowest pair of routes that clash,** and never one that would give way.
- **Once an identity has been replaced by a different one, no known route has it,** until you name it as the spare in another replacement. The exception is a route that's added or remembered later.
- **A route that's out of date is never remembered.** A replacement puts it out of date just when "Replacing an identity" says, and only a change ends that.
- **What's saved can be restored under the same scheme, in any room that holds it.** Restoring accepts just the data that fits and is consistent, and keeps its routes, labels, kinds, order of giving way and next label. The new collector has no current route, and its counts are 0.
- **A label that was used before saving is never given to another route after restoring.** It only names the route that it named then, or what a later replacement made of that.

## What's only tested
model.tests checks the outcomes, evidence, hops, status and known routes against a search of every possible small route. These rest on that and the other tests, and have no proof:
- The `suspects` include a relay that changed when the old route was a blend.
- A packet is only `:learned` if it says something new.
- A route is still confirmed after the sensor's numbers start over once, within the limits above.
- Enough packets recognize a route when there's a width.
- When the room is full, just one remembered route gives way, and it's the one that was last recognized longest ago. A replacement keeps that order.
- A remembered route is listed as remembered, and only becomes planned if you add it.
- Every refusal gives the right reason, which is only proved for a clash. The printed texts are right, and saved routes read back from JSON.
- A program that relies on the claims can be released. test/release_every_call.sh releases one that makes every call, and slow/release_small_programs.sh, which you run by hand, releases three smaller ones.
- The examples on this page run as shown.
- The hash mixes well enough to learn a route in the packets that bench/README.md lists.

The odds of a wrong route are worked out for an ideal hash, and are neither proved nor tested.

To check all of this yourself, run `stet prove --thorough` and then `stet test --thorough --scripts`.

## Cost
With 48 relays, 16-bit identities and a one-byte field, a relay takes about 11 ns for a packet, and a collector takes about 100 ns and holds 4 KB. Each known route adds to that time and memory. A narrower field needs more packets: 255 relays with 64-bit identities take about 20,000 at one bit each. [bench/README.md](bench/README.md) has the measurements.

## The wire format
This is all that a relay in another language needs. `hash(seed, i)` is output i of SplitMix64, counting from 0, and `scale(x, n)` is the high 64 bits of x × n. `key` is the scheme's, which is 0 unless you set it. A sensor sends a field and a hop count of 0.

    pieces = ceil(identity_bits / field_bits)
    seed   = hash(key, number / pieces)
    piece  = (number % pieces + scale(seed, pieces)) % pieces
    value  = the low field_bits bits of identity >> (piece * field_bits)

    if seed is even:
      if scale(hash(seed, hop_count), hop_count + 1) == 0: field = value
    else:
      if bit (hop_count % 64) of hash(hash(seed, piece), hop_count / 64) is set: field ^= value

    hop_count += 1
