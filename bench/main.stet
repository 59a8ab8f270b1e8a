// Measures how many packets a route takes to learn, and how long each call takes.

import random
import routemix { Collector, Packet, Relay, Room, Scheme }

const packet_count = 2_000_000

fn nanoseconds_each(start: MonotonicTime, calls: Int) -> Text {
  ((Clock.monotonic() - start).float_seconds() * 1e9 / F64(calls)).to_fixed(0)
}

fn send_all(relays: [Relay]) -> List<Packet> {
  var packets = List.filled_by(packet_count, number => Packet { number: u64(number) })

  // With the relays in the outer loop, the compiler can't share one packet's hashes among them.
  for relay in relays {
    for edit packet in packets { packet = relay.forward(packet) }
  }

  packets
}

// Learns the route over and over, and returns how many packets each time took, in ascending order.
fn learn_repeatedly(scheme: Scheme, packets: [Packet]) -> List<Int> {
  var collector = Collector.new(scheme), counts = List<Int>(), count = 0
  for packet in packets {
    _ = collector.observe(packet)
    count += 1
    if collector.status() is not :learning {
      counts.push(count)
      collector = Collector.new(scheme)
      count = 0
    }
  }

  counts.sorted()
}

fn measure(hop_count: Size, scheme: Scheme) {
  var rng = random.new(1)
  identities = List.filled_by(hop_count, _ => rng.next() >> (64 - scheme.identity_bits))

  var start = Clock.monotonic()
  var packets = send_all(identities.map(identity => Relay.new(scheme, identity)))
  forwarding = nanoseconds_each(start, packets.size * hop_count)
  packets.retain(_ => rng.chance(0.8))

  start = Clock.monotonic()
  counts = learn_repeatedly(scheme, packets)
  learning = nanoseconds_each(start, packets.size)

  start = Clock.monotonic()
  var collector = Collector.new(scheme)
  for packet in packets { _ = collector.observe(packet) }
  checking = nanoseconds_each(start, packets.size)
  if collector.route()?.identities() != identities { panic("the route wasn't rebuilt") }

  Console.print(
    "| {hop_count} | {scheme.identity_bits} | {scheme.field_bits} | {counts[counts.size / 2]} "
      + "| {counts[counts.size * 99 / 100]} | {forwarding} ns | {learning} ns | {checking} ns |"
  )
}

// Fills the room with the route and others that are one bit off, which are the slowest to rule out.
fn collector_knowing(scheme: Scheme, identities: [u64], room: Room) -> Collector {
  var collector = Collector.new(scheme, max_known_routes: room)
  for at in 0..room {
    var known = copy identities
    if at > 0 { known[at % known.size] ^= 1 << (at / known.size) }
    _ = collector.add_route(known)
  }

  collector
}

fn measure_known(hop_count: Size, scheme: Scheme, room: Room) {
  var rng = random.new(1)
  identities = List.filled_by(hop_count, _ => rng.next() >> (64 - scheme.identity_bits))
  var packets = send_all(identities.map(identity => Relay.new(scheme, identity)))
  packets.retain(_ => rng.chance(0.8))

  // A packet with one hop is a change, after which the route is learned again.
  var collector = collector_knowing(scheme, identities, room)
  var start = Clock.monotonic()
  for packet in packets {
    short = Packet { number: packet.number, hop_count: 1 }
    _ = collector.observe(if collector.status() is :learning { packet } else { short })
  }

  learning = nanoseconds_each(start, packets.size)

  collector = collector_knowing(scheme, identities, room)
  start = Clock.monotonic()
  for packet in packets { _ = collector.observe(packet) }
  checking = nanoseconds_each(start, packets.size)
  if collector.recognized() != 1 { panic("the route wasn't recognized") }

  start = Clock.monotonic()
  for _ in 0..1000 { _ = collector.add_route(identities) }
  adding = nanoseconds_each(start, 1000 * 1000)

  Console.print(
    "| {hop_count} | {scheme.identity_bits} | {scheme.field_bits} | {room} | {learning} ns "
      + "| {checking} ns | {adding} µs |"
  )
}

fn main() {
  Console.print("| Hops | Identity bits | Field bits | Median | 99% | Forward | Learn | Check |")
  Console.print("|-:|-:|-:|-:|-:|-:|-:|-:|")
  measure(24, Scheme { identity_bits: 16, field_bits: 8 })
  measure(48, Scheme { identity_bits: 16, field_bits: 16 })
  measure(48, Scheme { identity_bits: 16, field_bits: 8 })
  measure(48, Scheme { identity_bits: 16, field_bits: 1 })
  measure(96, Scheme { identity_bits: 64, field_bits: 8 })
  measure(255, Scheme { identity_bits: 64, field_bits: 1 })

  Console.print("\n| Hops | Identity bits | Field bits | Known routes | Learn | Check | Add |")
  Console.print("|-:|-:|-:|-:|-:|-:|-:|")
  measure_known(48, Scheme { identity_bits: 16, field_bits: 8 }, 4)
  measure_known(48, Scheme { identity_bits: 16, field_bits: 8 }, 64)
  measure_known(255, Scheme { identity_bits: 64, field_bits: 1 }, 64)
}
