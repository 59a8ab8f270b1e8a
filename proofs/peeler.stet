part of peeler

proof fn xor_regroups(a: u64, b: u64, c: u64) {
  claim (a ^ c) ^ b == (a ^ b) ^ c
  claim a ^ (b ^ c) == (a ^ b) ^ c
  claim (a ^ c) ^ (b ^ c) == a ^ b
}

proof fn xor_cancels(a: u64, b: u64, c: u64) { claim (a ^ c == b ^ c) == (a == b) }

internal proof fn xor_of_toggled(before: HopSet, other: HopSet, after: HopSet, pieces: [u64]) {
  require every hop: u8 { after.has(hop) == (before.has(hop) != other.has(hop)) }
  claim xor_of(after, pieces) == xor_of(before, pieces) ^ xor_of(other, pieces)

  if pieces.last() is some(last) {
    earlier = pieces[..pieces.size - 1]
    xor_of_toggled(before, other, after, earlier)
    xor_regroups(xor_of(before, earlier), xor_of(other, earlier), last)
  }
}

internal proof fn xor_of_nothing(hops: HopSet, pieces: [u64]) {
  about xor_of(hops, pieces)
  claim if hops.is_empty() { xor_of(hops, pieces) == 0 }
}

internal proof fn xor_of_one(hops: HopSet, hop: u8, pieces: [u64]) {
  require every other: u8 { hops.has(other) == (other == hop) }
  claim xor_of(hops, pieces) == if hop < pieces.size { pieces[hop] } else { 0 }
}
