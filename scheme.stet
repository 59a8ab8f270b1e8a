// What the relays and the collector agree on, and the decisions that both derive from it. All of
// this is the wire format, so a change here has to reach every relay at once.

import ./hop_set { HopSet }

pub type Bits = Int where 1 <= it <= 64

// Which piece of an identity a packet carries. Piece 0 is the lowest `field_bits` bits.
internal type Piece = Int where 0 <= it < 64

// The key seeds the shared hash. It isn't a secret, and authenticates nothing.
pub data Scheme { field_bits: Bits, identity_bits: Bits, key: u64 = 0 }

// In an overwrite packet, the last relay to act leaves its piece unmixed, which reveals a hop at
// once. In an XOR packet about half of the relays act, which fills in the hops that those miss.
internal type Mode = overwrite | xor

// The decisions for one packet.
internal data Plan { mode: Mode, piece: Piece, seed: u64 }

// How many fields it takes to carry one identity.
pub fn Scheme.piece_count(self) -> Bits { @identity_bits.ceil_div(@field_bits) }

internal spec fn fits_in(value: u64, bits: Bits) -> Bool { bits == 64 or value >> bits == 0 }

// Whether packets can take a route through these relays.
internal spec fn Scheme.allows(self, identities: [u64]) -> Bool {
  identities.size <= 255 and every identity in identities { fits_in(identity, @identity_bits) }
}

internal type RouteFault = too_many_hops | identity_too_wide

// Fails with the first reason, if any, that packets can't take a route through these relays.
internal fn Scheme.check_route(self, identities: [u64]) fails RouteFault {
  claim succeeds == @allows(identities)

  if identities.size > 255 { fail :too_many_hops }
  if identities.any(identity => identity > @max_identity()) { fail :identity_too_wide }
}

internal fn Scheme.max_field(self) -> u64 { all_ones(@field_bits) }
internal fn Scheme.max_identity(self) -> u64 { all_ones(@identity_bits) }

internal fn Scheme.piece_of(self, identity: u64, piece: Piece) -> u64 {
  require piece < @piece_count()

  (identity >> (piece * @field_bits)) & @max_field()
}

// The bits that this piece may have. An identity's last piece may be narrower than the field.
internal fn Scheme.max_piece(self, piece: Piece) -> u64 {
  require piece < @piece_count()

  @piece_of(@max_identity(), piece)
}

internal spec fn Scheme.pieces_of(self, identities: [u64], piece: Piece) -> [u64] {
  require piece < @piece_count()

  identities.map(identity => @piece_of(identity, piece))
}

// Consecutive packets form rounds, and a round carries each piece once. An overwrite round uses one
// seed throughout, so that it reveals all of one identity and not scraps of several.
internal fn Scheme.plan(self, number: u64) -> Plan {
  claim result.piece < @piece_count()

  piece_count = u64(@piece_count())
  round_seed = hash(@key, number / piece_count)

  // Without the rotation, losing every nth packet could hide one piece forever.
  rotated = number % piece_count + round_seed.mul_high(piece_count)
  piece = if rotated < piece_count { rotated } else { rotated - piece_count }

  if round_seed & 1 == 0 {
    Plan { mode: :overwrite, piece: Int(piece), seed: round_seed }
  } else {
    Plan { mode: :xor, piece: Int(piece), seed: hash(round_seed, piece) }
  }
}

// Whether the relay at this hop writes to the field. Hop n overwrites with a chance of 1 in n + 1,
// so each hop is equally likely to be the last that does, though none knows the route's length.
internal fn Plan.acts_at(self, hop: u8) -> Bool {
  match @mode {
    :overwrite => hash(@seed, hop).mul_high(u64(hop) + 1) == 0
    :xor => (hash(@seed, hop / 64) >> (hop % 64)) & 1 == 1
  }
}

// Whether this hop writes to the field, and none of the later ones overwrites it.
internal spec fn Plan.is_in_field(self, hop: u8, hop_count: u8) -> Bool {
  hop < hop_count
    and @acts_at(hop)
    and (@mode is :xor or every later: u8 {
      if hop < later < hop_count { not @acts_at(later) }
    })
}

// Replays the decisions of hop_count relays, to find those whose pieces are still in the field.
internal fn Plan.contributors(self, hop_count: u8) -> HopSet {
  claim every hop: u8 { result.has(hop) == @is_in_field(hop, hop_count) }

  match @mode {
    :overwrite => {
      for hop in reverse 0..hop_count {
        if @acts_at(hop) { return HopSet.only(hop) }
      }

      HopSet {}
    }
    :xor => {
      // One hash holds the decisions of 64 relays.
      var words = [u64(0); 4]
      for at in 0..4 {
        width = min(Int(hop_count) - 64 * at, 64)
        if width > 0 { words[at] = hash(@seed, u64(at)) & all_ones(width) }
      }

      HopSet { words }
    }
  }
}

internal fn all_ones(width: Bits) -> u64 { u64.max_value() >> (64 - width) }

// Output number `index` of the SplitMix64 generator, counting from 0.
fn hash(seed: u64, index: u64) -> u64 {
  var mixed = seed +% (index +% 1) *% 0x9e37_79b9_7f4a_7c15
  mixed = (mixed ^ (mixed >> 30)) *% 0xbf58_476d_1ce4_e5b9
  mixed = (mixed ^ (mixed >> 27)) *% 0x94d0_49bb_1331_11eb
  mixed ^ (mixed >> 31)
}
