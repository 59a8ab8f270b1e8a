// All that has been learned about one route.

import ./hop_set { HopSet }
import ./peeler {
  Mixture, Peeler, Verdict, fits_mask, mix, open_until_full, some_route_fits, varied_route_fits,
  xor_of,
}
import ./relay { Packet }
import ./route { Route, Status }
import ./scheme { Bits, Piece, Scheme, fits_in }
import ./seen_numbers { SeenNumbers }

part proofs/survey

// A round of packets exposes a wrong route with a chance of at least 1 in 4: half of the rounds use
// XOR, and half of the mixtures show any given error. So a wrong route gets through this many less
// than once in a million times, even if packets are lost at random.
const rounds_to_confirm = 56

// It takes as many packets to recognize a known route, and for the same reason.
internal fn packets_to_confirm(scheme: Scheme) -> Int { rounds_to_confirm * scheme.piece_count() }

// What a packet says about its route, once the relays' decisions have been replayed.
internal data Clue { number: u64, piece: Piece, mixture: Mixture }

internal fn Clue.new(scheme: Scheme, packet: Packet) -> Clue {
  claim result.piece < scheme.piece_count() and result.mixture.hops.is_below(packet.hop_count)

  plan = scheme.plan(packet.number)
  hops = plan.contributors(packet.hop_count)
  Clue { number: packet.number, piece: plan.piece, mixture: Mixture { hops, value: packet.field } }
}

// Whether the clue is true of a route through these relays.
internal spec fn Clue.fits(self, scheme: Scheme, identities: [u64]) -> Bool {
  @piece < scheme.piece_count() and @mixture.fits(scheme.pieces_of(identities, @piece))
}

// The field that a route through these relays would have given this clue's packet.
internal spec fn Clue.field_from(self, scheme: Scheme, identities: [u64]) -> u64 {
  if @piece >= scheme.piece_count() { return 0 }
  xor_of(@mixture.hops, scheme.pieces_of(identities, @piece))
}

// What `fits` says, for code to call. Mixing whole identities mixes each of their pieces.
internal fn Clue.admits(self, scheme: Scheme, identities: [u64]) -> Bool {
  require @piece < scheme.piece_count()
  claim result == @fits(scheme, identities) by {
    piece_of_mix(scheme, @mixture.hops, identities, @piece)
  }

  scheme.piece_of(mix(@mixture.hops, identities), @piece) == @mixture.value
}

// Whether any route could give this clue. A field that no relay wrote to is still 0.
internal fn Clue.is_possible(self, scheme: Scheme) -> Bool {
  require @piece < scheme.piece_count()

  if @mixture.hops == HopSet {} { return @mixture.value == 0 }
  @mixture.value & ~scheme.max_piece(@piece) == 0
}

// A packet only mixes pieces from the same place in each identity, so each place has a peeler.
internal type Survey {
  internal readonly scheme: Scheme,
  internal readonly hop_count: u8,
  peelers: List<Peeler>,
  learned: Int = 0,  // How many clues said something new. It takes one for each piece of each hop.
  internal readonly confirmations: Int = 0,
  // The numbers of the clues that were merged.
  internal readonly seen: SeenNumbers = SeenNumbers.new(),
} where peelers.size == scheme.piece_count()
  claim every piece, peeler in @peelers {
    peeler.hop_count() == @hop_count and peeler.is_within(@scheme.max_piece(piece))
  }
  claim @learned == @peelers.sum(peeler => peeler.rank())
  claim @confirmations == 0 or @learned >= @hop_count * @peelers.size

// Whether a route through these relays is still possible.
internal spec fn Survey.fits(self, identities: [u64]) -> Bool {
  identities.size == @hop_count
    and @scheme.allows(identities)
    and every piece, peeler in @peelers { peeler.fits(@scheme.pieces_of(identities, piece)) }
}

// Whether two routes that are still possible have different relays at this hop.
internal spec fn Survey.leaves_open(self, hop: Int) -> Bool {
  any one: [u64], other: [u64] {
    @fits(one) and @fits(other) and 0 <= hop < @hop_count and one[hop] != other[hop]
  }
}

// Whether the status and the numbers seen are those of `before`, after it merged this packet.
internal spec fn Survey.follows(self, before: Survey, number: u64, counts: Bool) -> Bool {
  @confirmations == before.confirmations + Int(counts and before.status() is :complete)
    and (before.status() is :learning or @status() is not :learning)
    and @seen.follows(before.seen, number)
}

// Whether these are just the hops in the clue's field if the route is confirmed, or else all of
// them.
internal spec fn Survey.are_suspects(self, clue: Clue, hops: [Int]) -> Bool {
  (every hop in hops { 0 <= hop < @hop_count }) and every hop: u8 {
    hops.has(hop)
      == (hop < @hop_count and (@status() is not :confirmed or clue.mixture.hops.has(hop)))
  }
}

spec fn Survey.is_blank(self) -> Bool {
  every peeler in @peelers { peeler.is_blank() }
}

internal fn Survey.new(scheme: Scheme, hop_count: u8) -> Survey {
  claim result.is_blank()
  claim every identities: [u64] {
    result.fits(identities) == (identities.size == hop_count and scheme.allows(identities))
  }

  Survey { scheme, hop_count, peelers: List.filled(scheme.piece_count(), Peeler.new(hop_count)) }
}

// The survey of a route whose first packet gave this clue.
internal fn Survey.start(scheme: Scheme, first: Clue, hop_count: u8) -> Survey {
  require first.piece < scheme.piece_count()
  proved require first.is_possible(scheme) and first.mixture.hops.is_below(hop_count)
  claim every identities: [u64] {
    result.fits(identities)
      == (scheme.allows(identities)
        and identities.size == hop_count
        and first.fits(scheme, identities))
  }

  claim result.scheme == scheme and result.confirmations == 0
  claim result.seen.may_have(first.number) and result.seen.highest == first.number

  var survey = Survey.new(scheme, hop_count)

  // Only an impossible packet could contradict an empty survey. And a packet can't confirm the
  // route that it starts, even an empty one.
  _ = survey.add(first, counts: false)
  survey
}

// Merges a packet's clue, unless it contradicts the route. `counts` says whether the packet may
// count toward confirming, which it does if it agrees with a complete route.
internal fn Survey.add(edit self, clue: Clue, counts: Bool) -> Verdict {
  require clue.piece < @peelers.size
  proved require clue.is_possible(@scheme) and clue.mixture.hops.is_below(@hop_count)
  claim every identities: [u64] {
    ((old self).fits(identities) and clue.fits(@scheme, identities))
      == (@fits(identities) and result is not :contradicted(_))
  }

  claim if result is :contradicted(_) {
    self == old self
  } else {
    @follows(old self, clue.number, counts)
  }

  claim every identities: [u64] {
    if result is :agreed { @fits(identities) == (old self).fits(identities) }
  }

  claim every identities: [u64] {
    if @fits(identities) and result is :contradicted(expected) {
      expected == clue.field_from(@scheme, identities)
    }
  }

  claim if result is :learned { (old self).status() is :learning }
  claim if (old self).is_blank() { result is not :contradicted(_) }

  status = @status()
  verdict = @peelers[clue.piece].add(clue.mixture)
  proof ranks_add_up(@peelers, @hop_count)
  match verdict {
    :learned => {
      // Only a route that's being learned has anything to learn, so this test always passes. It
      // shows a caller's `must not panic` that the count can't overflow, without our claims.
      prove status is :learning
      if status is :learning { @learned += 1 }
    }
    :agreed => if counts and status is :complete { @confirmations += 1 }
    :contradicted(_) => return verdict
  }

  @seen.add(clue.number)
  verdict
}

internal fn Survey.status(self) -> Status {
  if @learned < @hop_count * @peelers.size { return :learning }
  if @confirmations < rounds_to_confirm * @peelers.size { :complete } else { :confirmed }
}

// Whether these relays would have sent every packet so far. No packet is kept, but the peelers hold
// all that they said.
internal fn Survey.admits(self, identities: [u64]) -> Bool {
  proved require @scheme.allows(identities)
  claim result == @fits(identities)

  for piece, peeler in @peelers {
    invariant every done in 0..piece { @peelers[done].fits(@scheme.pieces_of(identities, done)) }

    pieces = identities.map(identity => @scheme.piece_of(identity, piece))
    if not peeler.admits(pieces) { return false }
  }

  true
}

// The hops that may have another relay, given a clue that contradicts the route. Until the route is
// confirmed it may be a blend, in which a change at one hop has skewed what's known of any other.
internal fn Survey.suspects(self, clue: Clue) -> List<Int> {
  proved require clue.mixture.hops.is_below(@hop_count)
  claim @are_suspects(clue, result)

  if @status() is not :confirmed { return List.filled_by(@hop_count, hop => Int(hop)) }

  hops = clue.mixture.hops.list()
  suspects = hops.map(hop => Int(hop))
  prove every at, hop in hops { suspects[at] == hop and hops.has(hop) }
  suspects
}

internal fn Survey.route(self) -> Route {
  claim every identities: [u64] {
    if @fits(identities) { result.is_true_of(identities) }
  }

  claim result.hops.size == @hop_count and result.status == @status()
  claim (result.status is :learning) == any known in result.hops { known is none } by {
    learning_while_open(self)
  }

  claim every hop, known in result.hops { known is not none or @leaves_open(hop) }

  Route { hops: List.filled_by(@hop_count, hop => @identity_at(u8(hop))), status: @status() }
}

fn Survey.identity_at(self, hop: u8) -> u64? {
  proved require hop < @hop_count
  claim every identities: [u64] {
    if @fits(identities) and result is some(known) { known == identities[hop] }
  }

  claim result is not none or @leaves_open(hop)
  claim (result is none) == any peeler in @peelers { peeler.is_open(hop) }

  var identity: u64 = 0
  for piece, peeler in @peelers {
    invariant every identities: [u64] {
      if @fits(identities) and hop < identities.size {
        identity == low_bits(identities[hop], piece * @scheme.field_bits)
      }
    }

    proof open_piece_leaves_hop_open(self, piece, hop)
    value = try peeler.piece_at(hop)
    prove every identities: [u64] {
      if @fits(identities) {
        identity | (value <<% (piece * @scheme.field_bits))
          == low_bits(identities[hop], (piece + 1) * @scheme.field_bits)
      }
    } by {
      prove value == @scheme.pieces_of(identities, piece)[hop]
      one_more_piece(identities[hop], piece * @scheme.field_bits, @scheme.field_bits)
    }

    // No bit is lost, since the claims say that this is the whole identity. The shift only wraps
    // because a caller's `must not panic` would need our claims for a plain one.
    identity |= value <<% (piece * @scheme.field_bits)
  }

  identity
}
