part of peeler

proof fn xor_regroups(a: u64, b: u64, c: u64) {
  claim (a ^ c) ^ b == (a ^ b) ^ c
  claim a ^ (b ^ c) == (a ^ b) ^ c
  claim (a ^ c) ^ (b ^ c) == a ^ b
}

proof fn xor_cancels(a: u64, b: u64, c: u64) { claim (a ^ c == b ^ c) == (a == b) }

internal proof fn xor_of_toggled(before: HopSet, other: HopSet, after: HopSet, pieces: [u64]) {
  require every hop: u8 { after.has(hop) == (before.has(hop) != other.has(hop)) }
  claim xor_of(after, pieces) == xor_of(before, pieces) ^ xor_of(other, pieces)

  if pieces.last() is some(last) {
    earlier = pieces[..pieces.size - 1]
    xor_of_toggled(before, other, after, earlier)
    xor_regroups(xor_of(before, earlier), xor_of(other, earlier), last)
  }
}

internal proof fn xor_of_nothing(hops: HopSet, pieces: [u64]) {
  about xor_of(hops, pieces)
  claim if hops.is_empty() { xor_of(hops, pieces) == 0 }
}

internal proof fn xor_of_one(hops: HopSet, hop: u8, pieces: [u64]) {
  require every other: u8 { hops.has(other) == (other == hop) }
  claim xor_of(hops, pieces) == if hop < pieces.size { pieces[hop] } else { 0 }
}

spec fn Peeler.is_peeled_below(self, limit: Int, mixture: Mixture, rest: Mixture) -> Bool {
  (every pieces: [u64] {
    if @fits(pieces) { rest.fits(pieces) == mixture.fits(pieces) }
  })
    and (not @is_blank() or rest == mixture)
    and every hop: u8 {
      if @has_row(hop) {
        rest.hops.has(hop) == (hop >= limit and mixture.hops.has(hop))
      }
    }
}

// Peeling brings in no hop from beyond the route, and no bit that the values didn't have.
spec fn Peeler.keeps_limits(self, mixture: Mixture, rest: Mixture) -> Bool {
  rest.hops.is_below(@rows.size) and every mask: u64 {
    if @is_within(mask) and fits_mask(mixture.value, mask) { fits_mask(rest.value, mask) }
  }
}

proof fn xor_stays_within(a: u64, b: u64, mask: u64) {
  about fits_mask(a ^ b, mask)
  claim if fits_mask(a, mask) and fits_mask(b, mask) { fits_mask(a ^ b, mask) }
}

proof fn one_more_row(before: Peeler, after: Peeler, pivot: u8) {
  require before.rows.size == after.rows.size, not before.has_row(pivot), after.has_row(pivot)
  require every hop: u8 { hop == pivot or after.has_row(hop) == before.has_row(hop) }
  claim after.rank() == before.rank() + 1

  count_differs_at(
    range_list(0, after.rows.size),
    pivot,
    hop => after.rows[hop].hops.has(u8(hop)),
    hop => before.rows[hop].hops.has(u8(hop)),
  )
}

// The rows never contradict each other. Giving each hop its own row's value satisfies them all.
pub proof fn some_route_fits(peeler: Peeler) {
  spec values = peeler.rows.map(row => row.value)
  claim peeler.fits(values)

  prove every at, row in peeler.rows { row.fits(values) } by {
    xor_of_one_nonzero(row.hops, u8(at), values)
  }
}

proof fn xor_of_one_nonzero(hops: HopSet, hop: u8, pieces: [u64]) {
  require every other: u8 {
    if other != hop and other < pieces.size and hops.has(other) { pieces[other] == 0 }
  }

  claim xor_of(hops, pieces) == if hop < pieces.size and hops.has(hop) { pieces[hop] } else { 0 }

  if pieces.size > 0 { xor_of_one_nonzero(hops, hop, pieces[..pieces.size - 1]) }
}
