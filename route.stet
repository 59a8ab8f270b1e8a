// What a collector reports about a route.

// A route is `complete` once every hop is known. But if it changed while it was being learned, that
// may be a blend of two routes, which no packet has contradicted yet. It's `confirmed` once enough
// further packets have agreed with it to make that very unlikely.
pub type Status = learning | complete | confirmed

// Each hop has its relay's identity, or none while that's unknown. Hop 0 is nearest to the sensor.
pub data Route { hops: List<u64?>, status: Status }

// Whether this has the right length for these relays, and every hop that it knows is correct.
internal spec fn Route.is_true_of(self, identities: [u64]) -> Bool {
  @hops.size == identities.size
    and every hop, known in @hops { known is none or known == identities[hop] }
}

pub fn Route.unknown_hops(self) -> List<Int> {
  claim result == range_list(0, @hops.size).filter(hop => @hops[hop] is none)

  var unknown = List<Int>()
  for hop, identity in @hops {
    if identity is none { unknown.push(hop) }
  }

  unknown
}

// The whole route, once every hop is known.
pub fn Route.identities(self) -> List<u64>? {
  claim (result is none) == any known in @hops { known is none }
  claim if result is some(all) {
    all.size == @hops.size and every hop, known in @hops { known == all[hop] }
  }

  var identities = List<u64>()
  for identity in @hops { identities.push(try identity) }
  identities
}

// Prints as "17 > ? > 905".
pub Route is Shown {
  fn text(self) -> Text {
    if @hops.is_empty() { return "no relays" }
    @hops.map(hop => if hop is some(identity) { "{identity}" } else { "?" }).join(" > ")
  }
}
