// Peels mixtures apart, to find one piece of each hop's identity.
//
// This is Gauss-Jordan elimination with XOR, one mixture at a time. Peeling off only the hops that
// are already known would be simpler, but it has to queue the other mixtures without limit, and it
// doesn't notice when two in that queue contradict each other.

import ./hop_set { HopSet }

// Says that the pieces of these hops XOR to this value. The empty mixture says nothing.
internal data Mixture { hops: HopSet = HopSet {}, value: u64 = 0 }

fn Mixture.mix_in(edit self, other: Mixture) {
  @hops.toggle(other.hops)
  @value ^= other.value
}

// `contradicted` holds the value that the earlier mixtures imply.
internal type Verdict = learned | agreed | contradicted(u64)

// Each hop has a row. It's either empty, or a mixture that includes that hop, which is then in no
// other row.
internal type Peeler { rows: List<Mixture> }

internal fn Peeler.new(hop_count: u8) -> Peeler {
  Peeler { rows: List.filled(hop_count, Mixture {}) }
}

// The hop's piece, if the mixtures so far settle it.
internal fn Peeler.piece_at(self, hop: u8) -> u64? {
  row = @rows[hop]
  if row.hops == HopSet.only(hop) { row.value } else { none }
}

// Keeps the mixture if it says something new, and otherwise checks it and changes nothing.
internal fn Peeler.add(edit self, mixture: Mixture) -> Verdict {
  claim never allocates

  rest = @peel(mixture)
  pivot = rest.hops.first() else {
    return if rest.value == 0 { :agreed } else { :contradicted(mixture.value ^ rest.value) }
  }

  // Half of the mixed rows have the pivot, so a lookup is quicker here than a branch.
  corrections = [Mixture {}, rest]
  for edit row in @rows { row.mix_in(corrections[Int(row.hops.has(pivot))]) }

  @rows[pivot] = rest
  :learned
}

// Returns the part of a mixture that the rows don't account for.
fn Peeler.peel(self, mixture: Mixture) -> Mixture {
  var rest = mixture
  mixture.hops.each(hop => rest.mix_in(@rows[hop]))
  rest
}
