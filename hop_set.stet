// A set of positions on a route, with a bit for each.

import masks

internal data HopSet { words: [u64; 4] = [0; 4] }

internal fn HopSet.only(hop: u8) -> HopSet {
  claim every other: u8 { result.has(other) == (other == hop) }

  var words = [u64(0); 4]
  for at in 0..4 {
    words[at] = if at == hop / 64 { u64(1) << (hop % 64) } else { 0 }
  }

  HopSet { words }
}

internal fn HopSet.has(self, hop: u8) -> Bool { (@words[hop / 64] >> (hop % 64)) & 1 == 1 }

internal spec fn HopSet.is_empty(self) -> Bool {
  every hop: u8 { not @has(hop) }
}

// Adds each of the other set's hops that's absent, and removes each that's present.
internal fn HopSet.toggle(edit self, other: HopSet) {
  claim every hop: u8 { @has(hop) == ((old self).has(hop) != other.has(hop)) }

  for at in 0..4 { @words[at] ^= other.words[at] }
}

internal fn HopSet.first(self) -> u8? {
  claim if result is some(first) { @has(first) } else { @is_empty() }

  for at, word in @words {
    if word != 0 { return u8(64 * at + masks.first_set_bit(word)) }
  }

  none
}

// Visits the hops in order.
internal fn HopSet.each(self, visit: fn(u8)) {
  for at, word in @words {
    var rest = word
    while rest != 0 {
      visit(u8(64 * at + masks.first_set_bit(rest)))
      rest = masks.clear_first_set_bit(rest)
    }
  }
}

internal fn HopSet.list(self) -> List<u8> {
  var hops = List<u8>()
  @each(hop => hops.push(hop))
  hops
}
