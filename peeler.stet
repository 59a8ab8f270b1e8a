// Peels mixtures apart, to find one piece of each hop's identity.
//
// This is Gauss-Jordan elimination with XOR, one mixture at a time. Peeling off only the hops that
// are already known would be simpler, but it has to queue the other mixtures without limit, and it
// doesn't notice when two in that queue contradict each other.

import masks
import ./hop_set { HopSet }

part proofs/peeler

// Says that the pieces of these hops XOR to this value. The empty mixture says nothing.
internal data Mixture { hops: HopSet = HopSet {}, value: u64 = 0 }

// The XOR of these hops' pieces, where `pieces` has one for each hop of a route.
internal spec fn xor_of(hops: HopSet, pieces: [u64]) -> u64 {
  last = pieces.last() else return 0
  hop = pieces.size - 1
  earlier = xor_of(hops, pieces[..hop])
  if hop < 256 and hops.has(u8(hop)) { earlier ^ last } else { earlier }
}

// What `xor_of` gives, for code to call.
internal fn mix(hops: HopSet, values: [u64]) -> u64 {
  claim result == xor_of(hops, values)

  var mixed: u64 = 0
  for hop, value in values {
    invariant mixed == xor_of(hops, values[..hop])

    // No route has over 255 hops, so `hop < 256` always holds. It's tested so that a caller's
    // `must not panic` can see that `u8(hop)` is safe without our claims.
    mixed ^= if hop < 256 and hops.has(u8(hop)) { value } else { 0 }
  }

  mixed
}

internal spec fn Mixture.fits(self, pieces: [u64]) -> Bool { xor_of(@hops, pieces) == @value }

// The bits in which the value differs from what these pieces would give.
spec fn Mixture.error(self, pieces: [u64]) -> u64 { xor_of(@hops, pieces) ^ @value }

fn Mixture.mix_in(edit self, other: Mixture) {
  claim every pieces: [u64] {
    if other.fits(pieces) { @error(pieces) == (old self).error(pieces) }
  }

  claim every pieces: [u64] {
    if other.fits(pieces) { @fits(pieces) == (old self).fits(pieces) }
  }

  claim every hop: u8 {
    @hops.has(hop) == ((old @hops).has(hop) != other.hops.has(hop))
  }

  claim @value == old @value ^ other.value
  claim if other == Mixture {} { self == old self }

  @hops.toggle(other.hops)
  @value ^= other.value
  prove every pieces: [u64] {
    if other.fits(pieces) {
      @fits(pieces) == (old self).fits(pieces) and @error(pieces) == (old self).error(pieces)
    }
  } by {
    xor_of_toggled(old @hops, other.hops, @hops, pieces)
    xor_cancels(xor_of(old @hops, pieces), old @value, other.value)
    xor_regroups(xor_of(old @hops, pieces), old @value, other.value)
  }
}

// `contradicted` holds the value that the earlier mixtures imply.
internal type Verdict = learned | agreed | contradicted(u64)

// Each hop has a row. It's either empty, or a mixture that includes that hop, which is then in no
// other row.
internal type Peeler { rows: List<Mixture> }
  claim @rows.size <= 255
  claim every row in @rows { row.hops.is_below(@rows.size) }
  claim every hop: u8 {
    if hop < @rows.size { @has_row(hop) or @rows[hop] == Mixture {} }
  }
  claim every hop: u8 {
    if @has_row(hop) {
      every at, row in @rows { at == hop or not row.hops.has(hop) }
    }
  }

spec fn Peeler.has_row(self, hop: u8) -> Bool { hop < @rows.size and @rows[hop].hops.has(hop) }

internal spec fn Peeler.hop_count(self) -> Int { @rows.size }

// How many of the rows are in use.
internal spec fn Peeler.rank(self) -> Int {
  claim 0 <= result <= @rows.size

  range_list(0, @rows.size).count(hop => @rows[hop].hops.has(u8(hop)))
}

// Whether no row's value has a bit outside the mask.
internal spec fn Peeler.is_within(self, mask: u64) -> Bool {
  every row in @rows { fits_mask(row.value, mask) }
}

internal spec fn fits_mask(value: u64, mask: u64) -> Bool { value & ~mask == 0 }

// Whether this hop's row says anything other than what its piece is.
internal spec fn Peeler.is_open(self, hop: u8) -> Bool {
  hop < @rows.size and @rows[hop].hops != HopSet.only(hop)
}

internal spec fn Peeler.is_blank(self) -> Bool {
  every row in @rows { row == Mixture {} }
}

// Whether a route with these pieces is still possible.
internal spec fn Peeler.fits(self, pieces: [u64]) -> Bool {
  pieces.size == @rows.size and every row in @rows { row.fits(pieces) }
}

internal fn Peeler.new(hop_count: u8) -> Peeler {
  claim every pieces: [u64] { result.fits(pieces) == (pieces.size == hop_count) }
  claim result.hop_count() == hop_count and result.rank() == 0

  Peeler { rows: List.filled(hop_count, Mixture {}) }
}

// What `fits` says, for code to call.
internal fn Peeler.admits(self, pieces: [u64]) -> Bool {
  claim result == @fits(pieces)

  pieces.size == @rows.size and @rows.all(row => mix(row.hops, pieces) == row.value)
}

// The hop's piece, if the mixtures so far settle it.
internal fn Peeler.piece_at(self, hop: u8) -> u64? {
  proved require hop < @hop_count()
  claim every pieces: [u64] {
    if @fits(pieces) and result is some(piece) { piece == pieces[hop] }
  }

  claim (result is none) == @is_open(hop)
  claim every mask: u64 {
    if @is_within(mask) and result is some(piece) { fits_mask(piece, mask) }
  }

  prove every pieces: [u64] {
    if hop < pieces.size { xor_of(HopSet.only(hop), pieces) == pieces[hop] }
  } by {
    xor_of_one(HopSet.only(hop), hop, pieces)
  }

  // The row is always there, as the `proved require` says. This uses `get` because a caller's
  // `must not panic` would need our claims to see that an index is safe.
  row = try @rows.get(hop)
  if row.hops == HopSet.only(hop) { row.value } else { none }
}

// Keeps the mixture if it says something new, and otherwise checks it and changes nothing.
internal fn Peeler.add(edit self, mixture: Mixture) -> Verdict {
  proved require mixture.hops.is_below(@hop_count())

  // The routes that are left are just those that fit this mixture too. There's always at least one
  // (see some_route_fits), so a mixture that would leave none has to be reported.
  claim every pieces: [u64] {
    ((old self).fits(pieces) and mixture.fits(pieces))
      == (@fits(pieces) and result is not :contradicted(_))
  }

  claim every pieces: [u64] {
    if @fits(pieces) and result is :contradicted(implied) {
      implied == xor_of(mixture.hops, pieces)
    }
  }

  claim if (old self).is_blank() and result is :contradicted(_) {
    mixture.hops == HopSet {} and mixture.value != 0
  }

  claim every mask: u64 {
    if (old self).is_within(mask) and fits_mask(mixture.value, mask) { @is_within(mask) }
  }

  claim @hop_count() == (old self).hop_count()
  claim @rank() == (old self).rank() + Int(result is :learned)
  claim result is :learned or self == old self
  claim never allocates

  rest = @peel(mixture)
  pivot = rest.hops.first() else {
    return if rest.value == 0 { :agreed } else { :contradicted(mixture.value ^ rest.value) }
  }

  // Half of the mixed rows have the pivot, so a lookup is quicker here than a branch.
  corrections = [Mixture {}, rest]
  for edit row in @rows { row.mix_in(corrections[Int(row.hops.has(pivot))]) }

  // No row has the pivot now, and the hops that already had rows are where they were.
  prove every at, row in @rows {
    not row.hops.has(pivot) and every hop: u8 {
      if (old self).has_row(hop) { row.hops.has(hop) == (at == hop) }
    }
  }

  // The pivot is on the route. Peeling removed every hop that has a row, so this overwrites none.
  prove pivot < @rows.size and not (old self).has_row(pivot)

  // So `get` always finds the row. A caller's `must not panic` would need our claims for an index.
  if edit @rows.get(pivot) is some(row) { row = rest }

  // The pivot is the only hop that gains a row.
  prove every hop: u8 { @has_row(hop) == (hop == pivot or (old self).has_row(hop)) }
  proof one_more_row(old self, self, pivot)
  :learned
}

// Returns the part of a mixture that the rows don't account for.
fn Peeler.peel(self, mixture: Mixture) -> Mixture {
  proved require mixture.hops.is_below(@rows.size)
  claim every pieces: [u64] {
    if @fits(pieces) {
      result.fits(pieces) == mixture.fits(pieces) and result.error(pieces) == mixture.error(pieces)
    }
  }

  claim every hop: u8 {
    if @has_row(hop) { not result.hops.has(hop) }
  }

  claim if @is_blank() { result == mixture }
  claim @keeps_limits(mixture, result)

  var rest = mixture
  for at, word in mixture.hops.words {
    var unvisited = word
    spec var from = 0
    while unvisited != 0 {
      invariant 0 <= from <= 64 and @is_peeled_below(64 * at + from, mixture, rest)
      invariant @keeps_limits(mixture, rest)
      invariant every bit in 0..64 {
        has_bit(unvisited, bit) == (bit >= from and has_bit(word, bit))
      }

      lowest = masks.first_set_bit(unvisited)

      // Every hop in the mixture is on the route, so `get` always finds its row. A caller's
      // `must not panic` would need our claims for an index.
      prove 64 * at + lowest < @rows.size
      if @rows.get(64 * at + lowest) is some(row) { rest.mix_in(row) }
      unvisited = masks.clear_first_set_bit(unvisited)
      spec from = lowest + 1
    }
  }

  rest
}
