// Sends the longest route and the widest identities through the narrowest field, and then changes
// a single bit of one identity. It does that again with 64-bit numbers, which wrap partway through.
// Each time it runs with no known routes, and then with the most, all one bit from the first.
// At the end, a spare takes over from a relay that's on all of those, and they're saved and
// restored.

import json
import random
import routemix { Bits, Collector, Packet, Relay, Room, SavedRoutes, Scheme }

const scheme = Scheme { field_bits: 1, identity_bits: 64 }

// Returns how many changes the collector reported on its way to confirming the route.
fn confirm(edit collector: Collector, identities: [u64], from: u64) -> Int {
  relays = identities.map(identity => Relay.new(scheme, identity))
  var changes = 0
  for count in u64(0)..30_000 {
    var packet = Packet { number: from +% count }
    for relay in relays { packet = relay.forward(packet) }
    if collector.observe(packet) is :changed(_) { changes += 1 }
  }

  if collector.status() != :confirmed { panic("the route wasn't confirmed") }
  found = collector.route()?.identities() else panic("some hops are unknown")
  if found != identities { panic("the route is wrong") }
  changes
}

fn follow(number_bits: Bits?, first: u64, room: Room) {
  var rng = random.new(1)
  var collector = Collector.new(scheme, number_bits: number_bits, max_known_routes: room)
  var identities = List.filled_by(255, _ => rng.next())
  for hop in 1..room {
    var near = copy identities
    near[hop] ^= 1 << hop
    _ = collector.add_route(near)
  }

  if confirm(edit collector, identities, first) != 0 { panic("there was a false alarm") }
  if room > 0 and collector.recognized() != room { panic("the route wasn't remembered") }

  identities[254] ^= 1 << 63
  if confirm(edit collector, identities, first + 30_000) != 1 {
    panic("there should be one change")
  }

  // The first route was the only one that could give way.
  if room > 0
      and (collector.add_route(identities) != room + 1 or collector.recognized() != room + 1) {
    panic("the second route wasn't remembered")
  }

  failed = identities[0]
  labels = collector.known_routes().map(known => known.label)
  if collector.replace_identity(failed, ~failed) != labels or collector.candidates() != [] {
    panic("every route should be altered")
  }

  if collector.replace_identity(~failed, failed) != labels
      or (room > 0 and collector.recognized() != room + 1) {
    panic("the second route should be recognized again")
  }

  saved = json.decode<SavedRoutes>(json.encode(collector.save_routes()))
  var next = Collector.restore(scheme, saved, number_bits: number_bits, max_known_routes: room)
  if next.known_routes() != collector.known_routes() { panic("the routes weren't restored") }
  if confirm(edit next, identities, first) != 0 or next.recognized() != collector.recognized() {
    panic("the second route should keep its label")
  }
}

fn main() {
  for room in [0, 64] {
    follow(none, 0, room)
    follow(64, u64.max_value() - 40_000, room)
  }
}
