part of peeler

proof fn xor_regroups(a: u64, b: u64, c: u64) {
  claim (a ^ c) ^ b == (a ^ b) ^ c
  claim a ^ (b ^ c) == (a ^ b) ^ c
  claim (a ^ c) ^ (b ^ c) == a ^ b
}

proof fn xor_cancels(a: u64, b: u64, c: u64) { claim (a ^ c == b ^ c) == (a == b) }

internal proof fn xor_of_toggled(before: HopSet, other: HopSet, after: HopSet, pieces: [u64]) {
  require every hop: u8 { after.has(hop) == (before.has(hop) != other.has(hop)) }
  claim xor_of(after, pieces) == xor_of(before, pieces) ^ xor_of(other, pieces)

  if pieces.last() is some(last) {
    earlier = pieces[..pieces.size - 1]
    xor_of_toggled(before, other, after, earlier)
    xor_regroups(xor_of(before, earlier), xor_of(other, earlier), last)
  }
}

internal proof fn xor_of_nothing(hops: HopSet, pieces: [u64]) {
  about xor_of(hops, pieces)
  claim if hops.is_empty() { xor_of(hops, pieces) == 0 }
}

internal proof fn xor_of_one(hops: HopSet, hop: u8, pieces: [u64]) {
  require every other: u8 { hops.has(other) == (other == hop) }
  claim xor_of(hops, pieces) == if hop < pieces.size { pieces[hop] } else { 0 }
}

// A mixture can only differ between two routes if one of its hops does.
internal proof fn xor_of_same_pieces(hops: HopSet, one: [u64], other: [u64]) {
  require one.size == other.size
  claim xor_of(hops, one) == xor_of(hops, other)
    or any hop: u8 { hop < one.size and hops.has(hop) and one[hop] != other[hop] }

  if one.size > 0 {
    xor_of_same_pieces(hops, one[..one.size - 1], other[..one.size - 1])
  }
}

spec fn Peeler.is_peeled_below(self, limit: Int, mixture: Mixture, rest: Mixture) -> Bool {
  (every pieces: [u64] {
    if @fits(pieces) {
      rest.fits(pieces) == mixture.fits(pieces) and rest.error(pieces) == mixture.error(pieces)
    }
  })
    and (not @is_blank() or rest == mixture)
    and every hop: u8 {
      if @has_row(hop) {
        rest.hops.has(hop) == (hop >= limit and mixture.hops.has(hop))
      }
    }
}

// Peeling brings in no hop from beyond the route, and no bit that the values didn't have.
spec fn Peeler.keeps_limits(self, mixture: Mixture, rest: Mixture) -> Bool {
  rest.hops.is_below(@rows.size) and every mask: u64 {
    if @is_within(mask) and fits_mask(mixture.value, mask) { fits_mask(rest.value, mask) }
  }
}

proof fn xor_stays_within(a: u64, b: u64, mask: u64) {
  about fits_mask(a ^ b, mask)
  claim if fits_mask(a, mask) and fits_mask(b, mask) { fits_mask(a ^ b, mask) }
}

proof fn one_more_row(before: Peeler, after: Peeler, pivot: u8) {
  require before.rows.size == after.rows.size, not before.has_row(pivot), after.has_row(pivot)
  require every hop: u8 { hop == pivot or after.has_row(hop) == before.has_row(hop) }
  claim after.rank() == before.rank() + 1

  count_differs_at(
    range_list(0, after.rows.size),
    pivot,
    hop => after.rows[hop].hops.has(u8(hop)),
    hop => before.rows[hop].hops.has(u8(hop)),
  )
}

internal spec fn Peeler.example(self) -> [u64] { @rows.map(row => row.value) }

// The rows never contradict each other. Giving each hop its own row's value satisfies them all.
pub proof fn some_route_fits(peeler: Peeler) {
  spec values = peeler.example()
  claim peeler.fits(values)
  claim every mask: u64 {
    if peeler.is_within(mask) {
      every value in values { fits_mask(value, mask) }
    }
  }

  prove every at, row in peeler.rows { row.fits(values) } by {
    xor_of_one_nonzero(row.hops, u8(at), values)
  }
}

proof fn xor_of_one_nonzero(hops: HopSet, hop: u8, pieces: [u64]) {
  require every other: u8 {
    if other != hop and other < pieces.size and hops.has(other) { pieces[other] == 0 }
  }

  claim xor_of(hops, pieces) == if hop < pieces.size and hops.has(hop) { pieces[hop] } else { 0 }

  if pieces.size > 0 { xor_of_one_nonzero(hops, hop, pieces[..pieces.size - 1]) }
}

// An open hop's piece depends on a hop that has no row, which may be that hop itself.
spec fn Peeler.free_hop(self, hop: u8) -> u8 {
  if not @has_row(hop) { return hop }

  var others = @rows[hop].hops
  others.toggle(HopSet.only(hop))
  others.first() else hop
}

// Flips the lowest bit of a free hop's piece, and of each piece that depends on it.
internal spec fn Peeler.varied(self, pieces: [u64], hop: u8) -> [u64] {
  free = @free_hop(hop)
  range_list(0, pieces.size).map(at => {
    is_flipped = at == free or (at < @rows.size and @rows[at].hops.has(free))
    if is_flipped { pieces[at] ^ 1 } else { pieces[at] }
  })
}

// An open hop really could have another piece.
internal proof fn varied_route_fits(peeler: Peeler, pieces: [u64], hop: u8) {
  require peeler.fits(pieces), peeler.is_open(hop)

  spec varied = peeler.varied(pieces, hop)
  claim peeler.fits(varied) and varied[hop] != pieces[hop]
  claim every at, piece in varied { piece == pieces[at] or piece == pieces[at] ^ 1 }

  spec free = peeler.free_hop(hop)
  if peeler.has_row(hop) { same_hops_are_equal(peeler.rows[hop].hops, HopSet.only(hop)) }

  // The free hop has no row to hold it.
  prove free < pieces.size and not peeler.has_row(free)

  // Flipping it flips the open hop.
  prove free == hop or peeler.rows[hop].hops.has(free)

  // Without this, the search is long, and a caller's release may not finish it.
  prove varied[hop] == pieces[hop] ^ 1

  // A row has either two of the flipped pieces or none.
  prove every at, row in peeler.rows { row.fits(varied) } by {
    if row.hops.has(free) {
      xor_of_flipped(row.hops, pieces, varied, u8(at), free)
    } else {
      // This row has none of them.
      xor_of_flipped(row.hops, pieces, varied, free, free)
    }
  }
}

proof fn xor_of_flipped(hops: HopSet, before: [u64], after: [u64], a: u8, b: u8) {
  require before.size == after.size
  require every hop: u8 {
    if hop < before.size and hops.has(hop) {
      after[hop] == if (hop == a) != (hop == b) { before[hop] ^ 1 } else { before[hop] }
    }
  }

  spec is_odd = (a < before.size and hops.has(a)) != (b < before.size and hops.has(b))
  claim xor_of(hops, after) == if is_odd { xor_of(hops, before) ^ 1 } else { xor_of(hops, before) }

  if before.last() is some(last) {
    earlier = before[..before.size - 1]
    xor_of_flipped(hops, earlier, after[..earlier.size], a, b)
    xor_regroups(xor_of(hops, earlier), last, 1)
  }
}

proof fn same_hops_are_equal(a: HopSet, b: HopSet) {
  claim if every hop: u8 { a.has(hop) == b.has(hop) } { a == b }

  prove every at in 0..4 {
    a.words[at] == b.words[at] or any hop: u8 { a.has(hop) != b.has(hop) }
  }
}

// Every row is in use just when every piece is settled.
internal proof fn open_until_full(peeler: Peeler) {
  spec size = peeler.rows.size
  claim (peeler.rank() < size) == any hop: u8 { peeler.is_open(hop) }

  if range_list(0, size).first_where(hop => not peeler.has_row(u8(hop))) is some(hop) {
    prove peeler.is_open(u8(hop))
  } else {
    prove every hop: u8 { hop >= size or peeler.has_row(hop) }

    prove every hop: u8 { not peeler.is_open(hop) } by {
      if hop < size { same_hops_are_equal(peeler.rows[hop].hops, HopSet.only(hop)) }
    }
  }
}
