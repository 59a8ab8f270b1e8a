// Proves that the current route is true to its packets, and that a change's evidence is too.

import ../collector { Collector, Mismatch }
import ../peeler { xor_of_same_pieces }
import ../relay { Packet }
import ../route { Route }
import ../scheme { Bits, Scheme, fits_in }
import ../survey { Clue, some_real_route_fits }
import ./runs { BrokenRule }
import ./sending { field_from, looks_the_same, send, would_send }

// On an unchanged route, no packet is refused or set aside, no change is reported, and every known
// hop is correct. A hop is only unknown if the same packets could have come through another relay
// there. The numbers can be any list, so packets may be lost, repeated or reordered.
pub fn watch_unchanged_route(
  scheme: Scheme,
  identities: [u64],
  numbers: [u64],
  max_out_of_order: Size,
  number_bits: Bits? = none,
) -> Route? {
  proved require scheme.allows(identities)
  proved require every number in numbers { fits_in(number, number_bits else 64) }
  claim succeeds
  claim if succeeds {
    if result is some(route) { route.is_true_of(identities) } else { numbers.is_empty() }
  }

  claim if succeeds and result is some(route) {
    every hop, known in route.hops {
      known is not none or any other: [u64] {
        looks_the_same(scheme, identities, other, numbers) and other[hop] != identities[hop]
      }
    }
  }

  var collector = Collector.new(scheme, max_out_of_order, number_bits)
  for at, number in numbers {
    invariant collector.scheme == scheme and collector.fits(identities)
    invariant collector.numbering.changed_at is none
    invariant collector.numbering.counter.bits == number_bits
    invariant every other: [u64] {
      if collector.has_route() and collector.fits(other) {
        looks_the_same(scheme, identities, other, numbers[..at])
      }
    }

    invariant collector.has_route() == (at > 0)

    outcome = collector.observe(send(scheme, identities, number))
    if outcome is :changed(_) | :late { fail BrokenRule {} }
  }

  collector.route()
}

// The same holds after a change, whatever the collector had been given before. While packets keep
// to one route, it reports at most one change, and from then on every known hop is correct. This
// returns none if it reported no change.
pub fn watch_new_route(take collector: Collector, identities: [u64], numbers: [u64]) -> Route? {
  proved require collector.scheme.allows(identities)
  proved require every number in numbers { collector.accepts(number) }
  claim succeeds
  claim if succeeds and result is some(route) { route.is_true_of(identities) }

  scheme = collector.scheme
  var has_changed = false
  for number in numbers {
    invariant collector.scheme == scheme and (not has_changed or collector.fits(identities))

    if collector.observe(send(scheme, identities, number)) is :changed(_) {
      if has_changed { fail BrokenRule {} }
      has_changed = true
    }
  }

  if has_changed { collector.route() } else { none }
}

// If the collector's route is true of `old_route`, and a packet through `new_route` contradicts its
// field, the evidence is true of them: real relays on the old route give the `expected` field, and
// one of the `suspects` has another relay. This returns none if there's no such evidence.
pub fn watch_evidence(
  take collector: Collector,
  old_route: [u64],
  new_route: [u64],
  number: u64,
) -> Mismatch? {
  proved require collector.scheme.allows(new_route) and collector.fits(old_route)
  claim if succeeds and result is some(mismatch) {
    mismatch.expected == field_from(old collector.scheme, old_route, number)
  }

  claim if succeeds and result is some(mismatch) {
    old_route.size == new_route.size and any hop in mismatch.suspects {
      0 <= hop < old_route.size and old_route[hop] != new_route[hop]
    }
  }

  scheme = collector.scheme
  packet = send(scheme, new_route, number)
  :changed(change) = collector.observe(packet) else return none
  :different_field(mismatch) = change.evidence else return none

  spec clue = Clue.new(scheme, packet)
  proof xor_of_same_pieces(
    clue.mixture.hops,
    scheme.pieces_of(old_route, clue.piece),
    scheme.pieces_of(new_route, clue.piece),
  )
  mismatch
}

// A route, and the packets that it was built from: those since the last change, with the one that
// showed it, and without any that were late or refused.
pub data Report { route: Route, packets: List<Packet> }

// Whatever arrives, even noise, the collector reports just what its route's packets settle.
pub fn watch_any_packets(
  scheme: Scheme,
  arrivals: [Packet],
  max_out_of_order: Size,
  number_bits: Bits? = none,
) -> Report? {
  // Some real route would have sent them all, so none of them contradicts the rest.
  claim if result is some(report) {
    any identities: [u64] { would_send(scheme, identities, report.packets) }
  }

  // A known hop is the same on every such route, so no other packet had a say in it.
  claim if result is some(report) {
    every identities: [u64] {
      if would_send(scheme, identities, report.packets) { report.route.is_true_of(identities) }
    }
  }

  // An unknown hop differs between two such routes.
  claim if result is some(report) {
    every hop, known in report.route.hops {
      known is not none or any one: [u64], other: [u64] {
        would_send(scheme, one, report.packets)
          and would_send(scheme, other, report.packets)
          and hop < min(one.size, other.size)
          and one[hop] != other[hop]
      }
    }
  }

  var collector = Collector.new(scheme, max_out_of_order, number_bits), packets = List<Packet>()
  for packet in arrivals {
    invariant every identities: [u64] {
      collector.fits(identities) == would_send(scheme, identities, packets)
    }

    match (collector.observe(packet) catch _ { continue }) {
      :learned | :agreed => packets.push(packet)
      :changed(_) => packets = [packet]
      :late => {}
    }
  }

  proof if collector.survey is some(current) { some_real_route_fits(current) }
  Report { route: try collector.route(), packets }
}
