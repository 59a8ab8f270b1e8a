// A set of positions on a route, with a bit for each.

import masks

internal data HopSet { words: [u64; 4] = [0; 4] }

internal fn HopSet.only(hop: u8) -> HopSet {
  claim every other: u8 { result.has(other) == (other == hop) }

  var words = [u64(0); 4]
  for at in 0..4 {
    words[at] = if at == hop / 64 { u64(1) << (hop % 64) } else { 0 }
  }

  HopSet { words }
}

internal fn HopSet.has(self, hop: u8) -> Bool { (@words[hop / 64] >> (hop % 64)) & 1 == 1 }

internal spec fn HopSet.is_empty(self) -> Bool {
  every hop: u8 { not @has(hop) }
}

// Whether all of these hops are on a route of this length.
internal spec fn HopSet.is_below(self, hop_count: Int) -> Bool {
  every hop: u8 {
    if @has(hop) { hop < hop_count }
  }
}

// Adds each of the other set's hops that's absent, and removes each that's present.
internal fn HopSet.toggle(edit self, other: HopSet) {
  claim every hop: u8 { @has(hop) == ((old self).has(hop) != other.has(hop)) }
  claim if other == HopSet {} { self == old self }

  for at in 0..4 { @words[at] ^= other.words[at] }
}

internal fn HopSet.first(self) -> u8? {
  claim if result is some(first) { @has(first) } else { @is_empty() }

  for at, word in @words {
    if word != 0 { return u8(64 * at + masks.first_set_bit(word)) }
  }

  none
}

internal fn HopSet.list(self) -> List<u8> {
  claim every hop: u8 { result.has(hop) == @has(hop) }

  var hops = List<u8>()
  for hop in u8(0)..=255 {
    if @has(hop) { hops.push(hop) }
  }

  hops
}
