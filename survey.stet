// All that has been learned about one route.

import ./hop_set { HopSet }
import ./peeler { Mixture, Peeler, Verdict }
import ./relay { Packet }
import ./route { Route }
import ./scheme { Piece, Scheme }

// What a packet says about its route, once the relays' decisions have been replayed.
internal data Clue { piece: Piece, mixture: Mixture }

internal fn Clue.new(scheme: Scheme, packet: Packet) -> Clue {
  plan = scheme.plan(packet.number)
  hops = plan.contributors(packet.hop_count)
  Clue { piece: plan.piece, mixture: Mixture { hops, value: packet.field } }
}

// Whether any route could give this clue. An identity's last piece may be narrower than the field,
// and a field that no relay wrote to is still 0.
internal fn Clue.is_possible(self, scheme: Scheme) -> Bool {
  if @mixture.hops == HopSet {} { return @mixture.value == 0 }
  @mixture.value <= scheme.piece_of(scheme.max_identity(), @piece)
}

internal fn Clue.hops(self) -> List<Int> { @mixture.hops.list().map(hop => Int(hop)) }

// A packet only mixes pieces from the same place in each identity, so each place has a peeler.
internal type Survey { scheme: Scheme, internal readonly hop_count: u8, peelers: List<Peeler> }

internal fn Survey.new(scheme: Scheme, hop_count: u8) -> Survey {
  Survey { scheme, hop_count, peelers: List.filled(scheme.piece_count(), Peeler.new(hop_count)) }
}

internal fn Survey.add(edit self, clue: Clue) -> Verdict { @peelers[clue.piece].add(clue.mixture) }

internal fn Survey.route(self) -> Route {
  Route { hops: List.filled_by(@hop_count, hop => @identity_at(u8(hop))) }
}

fn Survey.identity_at(self, hop: u8) -> u64? {
  var identity: u64 = 0
  for piece, peeler in @peelers {
    value = try peeler.piece_at(hop)
    identity |= value << (piece * @scheme.field_bits)
  }

  identity
}
