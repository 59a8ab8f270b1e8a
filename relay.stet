// The relay's side, which mixes a piece of its identity into each packet that passes.

import ./scheme { Scheme, fits_in }

// The parts of a packet's header that matter here. A sensor sends `Packet { number }`, and
// hop_count is how many relays have forwarded it since.
pub data Packet { number: u64, hop_count: u8 = 0, field: u64 = 0 }

pub type RelayError = identity_too_wide | field_too_wide | too_many_hops

pub RelayError is Shown {
  fn text(self) -> Text {
    match self {
      :identity_too_wide => "the relay's identity doesn't fit in the scheme's identity_bits"
      :field_too_wide => "the packet's field doesn't fit in the scheme's field_bits"
      :too_many_hops => "the packet has already passed 255 relays"
    }
  }
}

pub type Relay { pub readonly scheme: Scheme, pub readonly identity: u64 }

pub fn Relay.new(scheme: Scheme, identity: u64) -> Relay fails RelayError {
  claim fails == not fits_in(identity, scheme.identity_bits)

  if identity > scheme.max_identity() { fail :identity_too_wide }
  Relay { scheme, identity }
}

// Returns the packet as this relay should send it on.
pub fn Relay.forward(self, packet: Packet) -> Packet fails RelayError {
  // The field never grows.
  claim if succeeds { fits_in(result.field, @scheme.field_bits) }
  claim if succeeds {
    result.number == packet.number and result.hop_count == packet.hop_count + 1
  }

  claim fails == (not fits_in(packet.field, @scheme.field_bits) or packet.hop_count == 255)
  claim never allocates
  claim terminates

  if packet.field > @scheme.max_field() { fail :field_too_wide }
  hop_count = packet.hop_count.checked_add(1) else fail :too_many_hops

  plan = @scheme.plan(packet.number)
  if not plan.acts_at(packet.hop_count) { return Packet { ..packet, hop_count } }

  piece = @scheme.piece_of(@identity, plan.piece)
  field = match plan.mode {
    :overwrite => piece
    :xor => packet.field ^ piece
  }

  Packet { ..packet, hop_count, field }
}
