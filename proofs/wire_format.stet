// README.md's wire format, line for line, and the proof that relays follow it. This must share no
// code with scheme.stet, or one slip would change both, and strand relays in other languages.

import ../relay { Packet, Relay }

spec fn hash(seed: u64, i: u64) -> u64 {
  state = seed +% (i +% 1) *% 0x9e3779b97f4a7c15
  once = (state ^ (state >> 30)) *% 0xbf58476d1ce4e5b9
  twice = (once ^ (once >> 27)) *% 0x94d049bb133111eb
  twice ^ (twice >> 31)
}

spec fn scale(x: u64, n: u64) -> u64 { x.mul_high(n) }

// The field that this relay has to send on.
spec fn field_after(relay: Relay, packet: Packet) -> u64 {
  field_bits = relay.scheme.field_bits
  hop_count = u64(packet.hop_count)

  pieces = u64(relay.scheme.identity_bits.ceil_div(field_bits))
  seed = hash(relay.scheme.key, packet.number / pieces)
  piece = u64((packet.number % pieces + scale(seed, pieces)) % pieces)
  value = (relay.identity >> (piece * field_bits)) & (u64.max_value() >> (64 - field_bits))

  if seed % 2 == 0 {
    if scale(hash(seed, hop_count), hop_count + 1) == 0 { value } else { packet.field }
  } else {
    is_set = (hash(hash(seed, piece), hop_count / 64) >> (hop_count % 64)) & 1 == 1
    if is_set { packet.field ^ value } else { packet.field }
  }
}

pub fn forward_on_the_wire(relay: Relay, packet: Packet) -> Packet {
  claim if succeeds { result.field == field_after(relay, packet) }

  // The code's plan has the same piece and seeds, and so the same decision and value.
  spec scheme = relay.scheme
  spec pieces = u64(scheme.piece_count())
  spec seed = hash(scheme.key, packet.number / pieces)
  spec plan = scheme.plan(packet.number)
  prove plan.piece == (packet.number % pieces + scale(seed, pieces)) % pieces
  prove (plan.mode is :overwrite) == (seed % 2 == 0)
  prove plan.seed == if seed % 2 == 0 { seed } else { hash(seed, u64(plan.piece)) }
  spec hop = u64(packet.hop_count)
  prove if plan.mode is :overwrite {
    plan.acts_at(packet.hop_count) == (scale(hash(plan.seed, hop), hop + 1) == 0)
  }

  prove if plan.mode is :xor {
    plan.acts_at(packet.hop_count) == ((hash(plan.seed, hop / 64) >> (hop % 64)) & 1 == 1)
  }

  spec piece = u64((packet.number % pieces + scale(seed, pieces)) % pieces)
  prove scheme.piece_of(relay.identity, plan.piece)
    == (relay.identity >> (piece * scheme.field_bits))
      & (u64.max_value() >> (64 - scheme.field_bits))
  relay.forward(packet)
}
