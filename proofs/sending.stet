// Sends a packet through real relays, and proves that the collector reads what they wrote.

import ../hop_set { HopSet }
import ../peeler { fits_mask, xor_of, xor_of_nothing, xor_of_one, xor_of_toggled }
import ../relay { Packet, Relay }
import ../scheme { Piece, Plan, Scheme, fits_in }
import ../survey { Clue }

// What the collector reads from a packet is true of the relays that forwarded it.
internal fn send(scheme: Scheme, identities: [u64], number: u64) -> Packet {
  proved require scheme.allows(identities)
  claim succeeds and result.number == number and result.hop_count == identities.size
  claim succeeds and result.field == field_from(scheme, identities, number)
  claim succeeds and Clue.new(scheme, result).is_possible(scheme)
  claim succeeds and Clue.new(scheme, result).fits(scheme, identities)

  spec plan = scheme.plan(number)
  spec pieces = scheme.pieces_of(identities, plan.piece)

  var packet = Packet { number }
  for hop, identity in identities {
    invariant packet.number == number and packet.hop_count == hop
    invariant packet.field == xor_of(plan.contributors(packet.hop_count), pieces)

    // This is why neither a relay nor the collector refuses the packet.
    invariant fits_mask(packet.field, scheme.max_piece(plan.piece))

    proof one_more_relay(plan, packet.hop_count, pieces)
    proof mixing_keeps_width(scheme, plan.piece, packet.field, identity)
    packet = Relay.new(scheme, identity).forward(packet)
  }

  packet
}

// The field that a packet arrives with. `send` proves that real relays give just this.
internal spec fn field_from(scheme: Scheme, identities: [u64], number: u64) -> u64 {
  if identities.size > 255 { return 0 }

  plan = scheme.plan(number)
  xor_of(plan.contributors(u8(identities.size)), scheme.pieces_of(identities, plan.piece))
}

// Whether all of these packets could have come through these relays.
internal spec fn would_send(scheme: Scheme, identities: [u64], packets: [Packet]) -> Bool {
  scheme.allows(identities) and every packet in packets {
    packet.hop_count == identities.size
      and packet.field == field_from(scheme, identities, packet.number)
  }
}

// Whether two routes deliver these packets with the same hop counts and fields.
internal spec fn looks_the_same(scheme: Scheme, one: [u64], other: [u64], numbers: [u64]) -> Bool {
  scheme.allows(other) and other.size == one.size and every number in numbers {
    field_from(scheme, other, number) == field_from(scheme, one, number)
  }
}

proof fn one_more_relay(plan: Plan, hop: u8, pieces: [u64]) {
  require hop < pieces.size, hop < 255

  spec before = plan.contributors(hop)
  spec after = plan.contributors(hop + 1)
  claim xor_of(after, pieces)
    == if not plan.acts_at(hop) {
      xor_of(before, pieces)
    } else if plan.mode is :overwrite {
      pieces[hop]
    } else {
      xor_of(before, pieces) ^ pieces[hop]
    }

  if not plan.acts_at(hop) {
    xor_of_nothing(HopSet {}, pieces)

    // A relay that leaves the field alone mixes in the empty set.
    xor_of_toggled(before, HopSet {}, after, pieces)
  } else if plan.mode is :overwrite {
    xor_of_one(after, hop, pieces)
  } else {
    xor_of_one(HopSet.only(hop), hop, pieces)
    xor_of_toggled(before, HopSet.only(hop), after, pieces)
  }
}

proof fn mixing_keeps_width(scheme: Scheme, piece: Piece, field: u64, identity: u64) {
  require piece < scheme.piece_count(), fits_in(identity, scheme.identity_bits)
  require fits_mask(field, scheme.max_piece(piece))

  claim identity <= scheme.max_identity() and field <= scheme.max_field()
  claim fits_mask(scheme.piece_of(identity, piece), scheme.max_piece(piece))
  claim fits_mask(field ^ scheme.piece_of(identity, piece), scheme.max_piece(piece))
}
