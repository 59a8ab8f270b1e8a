// Measures how many packets a route takes to learn, and how long each call takes.

import random
import routemix { Collector, Packet, Relay, Scheme }

const packet_count = 2_000_000

fn nanoseconds_each(start: MonotonicTime, calls: Int) -> Text {
  ((Clock.monotonic() - start).float_seconds() * 1e9 / F64(calls)).to_fixed(0)
}

fn send_all(relays: [Relay]) -> List<Packet> {
  var packets = List.filled_by(packet_count, number => Packet { number: u64(number) })

  // With the relays in the outer loop, the compiler can't share one packet's hashes among them.
  for relay in relays {
    for edit packet in packets { packet = relay.forward(packet) }
  }

  packets
}

// Learns the route over and over, and returns how many packets each time took, in ascending order.
fn learn_repeatedly(scheme: Scheme, packets: [Packet]) -> List<Int> {
  var collector = Collector.new(scheme), counts = List<Int>(), count = 0
  for packet in packets {
    _ = collector.observe(packet)
    count += 1
    if collector.status() is not :learning {
      counts.push(count)
      collector = Collector.new(scheme)
      count = 0
    }
  }

  counts.sorted()
}

fn measure(hop_count: Size, scheme: Scheme) {
  var rng = random.new(1)
  identities = List.filled_by(hop_count, _ => rng.next() >> (64 - scheme.identity_bits))

  var start = Clock.monotonic()
  var packets = send_all(identities.map(identity => Relay.new(scheme, identity)))
  forwarding = nanoseconds_each(start, packets.size * hop_count)
  packets.retain(_ => rng.chance(0.8))

  start = Clock.monotonic()
  counts = learn_repeatedly(scheme, packets)
  learning = nanoseconds_each(start, packets.size)

  start = Clock.monotonic()
  var collector = Collector.new(scheme)
  for packet in packets { _ = collector.observe(packet) }
  checking = nanoseconds_each(start, packets.size)
  if collector.route()?.identities() != identities { panic("the route wasn't rebuilt") }

  Console.print(
    "| {hop_count} | {scheme.identity_bits} | {scheme.field_bits} | {counts[counts.size / 2]} "
      + "| {counts[counts.size * 99 / 100]} | {forwarding} ns | {learning} ns | {checking} ns |"
  )
}

fn main() {
  Console.print("| Hops | Identity bits | Field bits | Median | 99% | Forward | Learn | Check |")
  Console.print("|-:|-:|-:|-:|-:|-:|-:|-:|")
  measure(24, Scheme { identity_bits: 16, field_bits: 8 })
  measure(48, Scheme { identity_bits: 16, field_bits: 16 })
  measure(48, Scheme { identity_bits: 16, field_bits: 8 })
  measure(48, Scheme { identity_bits: 16, field_bits: 1 })
  measure(96, Scheme { identity_bits: 64, field_bits: 8 })
  measure(255, Scheme { identity_bits: 64, field_bits: 1 })
}
