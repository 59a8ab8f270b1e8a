// Sends the longest route and the widest identities through the narrowest field, and then changes
// a single bit of one identity. It does that again with 64-bit numbers, which wrap partway through.

import random
import routemix { Bits, Collector, Packet, Relay, Scheme }

const scheme = Scheme { field_bits: 1, identity_bits: 64 }

// Returns how many changes the collector reported on its way to confirming the route.
fn confirm(edit collector: Collector, identities: [u64], from: u64) -> Int {
  relays = identities.map(identity => Relay.new(scheme, identity))
  var changes = 0
  for count in u64(0)..30_000 {
    var packet = Packet { number: from +% count }
    for relay in relays { packet = relay.forward(packet) }
    if collector.observe(packet) is :changed(_) { changes += 1 }
  }

  if collector.status() != :confirmed { panic("the route wasn't confirmed") }
  found = collector.route()?.identities() else panic("some hops are unknown")
  if found != identities { panic("the route is wrong") }
  changes
}

fn follow(number_bits: Bits?, first: u64) {
  var rng = random.new(1), collector = Collector.new(scheme, number_bits: number_bits)
  var identities = List.filled_by(255, _ => rng.next())
  if confirm(edit collector, identities, first) != 0 { panic("there was a false alarm") }

  identities[254] ^= 1 << 63
  if confirm(edit collector, identities, first + 30_000) != 1 {
    panic("there should be one change")
  }
}

fn main() {
  follow(none, 0)
  follow(64, u64.max_value() - 40_000)
}
