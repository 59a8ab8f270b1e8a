// The numbers that a sensor can give its packets.

import ./scheme { Bits, all_ones, fits_in }

// `bits` is the width of a number, if the caller gave one.
internal data Counter { bits: Bits? }

internal fn Counter.max(self) -> u64 { all_ones(@bits else 64) }

internal fn Counter.has(self, number: u64) -> Bool {
  claim result == fits_in(number, @bits else 64)

  number <= @max()
}
