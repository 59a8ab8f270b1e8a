// A sensor reports through 30 pylons, over a link that loses one packet in five. Each packet has 4
// bits to spare, and a pylon's number takes 12. Partway through, a spare takes over from one pylon,
// as the utility had planned. Later the route skips another, and at last it's back as it began.

import random
import routemix { Collector, Packet, Relay, Route, Scheme }

const scheme = Scheme { field_bits: 4, identity_bits: 12 }

fn print_route(number: u64, route: Route) {
  unknown = route.unknown_hops().size.with_noun("hop", "hops")
  Console.print("After packet {number}: {route.status}, with {unknown} unknown")
  Console.print("  {route}")
}

// Which known route the packets are taking, as far as the collector can tell.
fn verdict(collector: Collector) -> Text {
  if collector.recognized() is some(label) { return "it's recognized as route {label}" }

  candidates = collector.candidates()
  if candidates.is_empty() { "it's no known route" } else { "the candidates are {candidates}" }
}

fn main() {
  usual = List.filled_by(30, hop => Relay.new(scheme, u64(301 + hop)))
  var backup = copy usual
  backup[11] = Relay.new(scheme, 950)

  var collector = Collector.new(scheme, max_known_routes: 4)
  backup_label = collector.add_route(backup.map(pylon => pylon.identity))
  Console.print("The backup is planned as route {backup_label}.\n")

  var pylons = copy usual, weather = random.new(1), last_verdict = ""
  for number in u64(1)..=1700 {
    if number == 400 { pylons = copy backup }
    if number == 800 { _ = pylons.remove(20) }
    if number == 1250 { pylons = copy usual }

    var packet = Packet { number }
    for pylon in pylons { packet = pylon.forward(packet) }
    if weather.chance(0.2) { continue }

    status_before = collector.status()
    if collector.observe(packet) is :changed(change) {
      Console.print("\nThe route changed: {change}.")
      if change.recognized is some(label) { Console.print("  It had been route {label}.") }
      if change.evidence is :different_field(mismatch) {
        Console.print("  At least one of hops {mismatch.suspects} has another relay.")
      }
    } else if collector.status() != status_before or number is 40 | 80 {
      if collector.route() is some(route) { print_route(number, route) }
    }

    if verdict(collector) != last_verdict {
      last_verdict = verdict(collector)
      Console.print("After packet {number}: {last_verdict}")
    }
  }

  Console.print("")
  for known in collector.known_routes() {
    kind = if known.is_planned { "planned" } else { "remembered" }
    Console.print("Route {known.label} is {kind}, and has {known.identities.size} hops.")
  }
}
