// A sensor reports through 30 pylons, over a link that loses one packet in five. Each packet has 4
// bits to spare, and a pylon's number takes 12. Partway through, a spare takes over from one pylon,
// and later the route skips another.

import random
import routemix { Collector, Packet, Relay, Route, Scheme }

const scheme = Scheme { field_bits: 4, identity_bits: 12 }

fn print_route(number: u64, route: Route) {
  unknown = route.unknown_hops().size.with_noun("hop", "hops")
  Console.print("After packet {number}: {route.status}, with {unknown} unknown")
  Console.print("  {route}")
}

fn main() {
  var pylons = List.filled_by(30, hop => Relay.new(scheme, u64(301 + hop)))
  var collector = Collector.new(scheme), weather = random.new(1)

  for number in u64(1)..=1200 {
    if number == 400 { pylons[11] = Relay.new(scheme, 950) }
    if number == 800 { _ = pylons.remove(20) }

    var packet = Packet { number }
    for pylon in pylons { packet = pylon.forward(packet) }
    if weather.chance(0.2) { continue }

    status_before = collector.status()
    if collector.observe(packet) is :changed(change) {
      Console.print("\nThe route changed: {change}.")
      if change.evidence is :different_field(mismatch) {
        Console.print("  At least one of hops {mismatch.suspects} has another relay.")
      }
    } else if collector.status() != status_before or number is 40 | 80 {
      if collector.route() is some(route) { print_route(number, route) }
    }
  }
}
