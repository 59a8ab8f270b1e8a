// A line of relays, for the other tests to send packets through.

import random
import ./relay { Packet, Relay }
import ./scheme { Scheme }

pub fn send(scheme: Scheme, identities: [u64], number: u64) -> Packet {
  var packet = Packet { number }
  for identity in identities { packet = Relay.new(scheme, identity).forward(packet) }
  packet
}

pub fn random_route(scheme: Scheme, hop_count: u8, seed: Int) -> List<u64> {
  var rng = random.new(seed)
  List.filled_by(hop_count, _ => rng.next() >> (64 - scheme.identity_bits))
}
