// What the other tests share: a scheme, some routes, and ways to send packets along them.

import random
import ./collector { Collector }
import ./known_routes { KnownRoute, Label, Room }
import ./relay { Packet, Relay }
import ./scheme { Scheme }

pub const byte_scheme = Scheme { field_bits: 8, identity_bits: 16 }

pub const route_a: List<u64> = [10, 20]
pub const route_b: List<u64> = [10, 15, 20]
pub const route_c: List<u64> = [10, 30]

pub const route_p = line_of(48)
pub const route_q = with_relay(route_p, hop: 20, identity: 950)
pub const route_s = with_relay(route_p, hop: 9, identity: 777)  // 777 is the spare for 310.

pub const route_l = line_of(255)
pub const route_m = with_relay(route_l, hop: 200, identity: 950)

// The relays 301, 302 and so on.
pub fn line_of(hop_count: Size) -> List<u64> { List.filled_by(hop_count, hop => u64(301 + hop)) }

pub fn with_relay(take identities: List<u64>, hop: Size, identity: u64) -> List<u64> {
  identities[hop] = identity
  identities
}

pub fn random_route(scheme: Scheme, hop_count: u8, seed: Int) -> List<u64> {
  var rng = random.new(seed)
  List.filled_by(hop_count, _ => rng.next() >> (64 - scheme.identity_bits))
}

pub fn send(scheme: Scheme, identities: [u64], number: u64) -> Packet {
  var packet = Packet { number }
  for identity in identities { packet = Relay.new(scheme, identity).forward(packet) }
  packet
}

pub fn with_room(room: Room) -> Collector { Collector.new(byte_scheme, max_known_routes: room) }

pub fn planned(label: Label, identities: [u64]) -> KnownRoute {
  KnownRoute { label, identities, is_planned: true }
}

pub fn remembered(label: Label, identities: [u64]) -> KnownRoute {
  KnownRoute { label, identities, is_planned: false }
}

// The value that all of these are, if they agree.
pub fn unanimous(values: [u64]) -> u64? {
  if values.all(value => value == values[0]) { values[0] } else { none }
}
