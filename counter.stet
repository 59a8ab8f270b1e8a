// The numbers that a sensor can give its packets, and their order.

import ./scheme { Bits, all_ones, fits_in }

// If the caller gave the numbers' width, they count round through 0. Otherwise higher means later.
internal data Counter { bits: Bits? }

internal fn Counter.max(self) -> u64 { all_ones(@bits else 64) }

internal fn Counter.has(self, number: u64) -> Bool {
  claim result == fits_in(number, @bits else 64)

  number <= @max()
}

// How far it is from one number on to another, counting round through 0.
internal fn Counter.steps(self, from: u64, to: u64) -> u64 {
  claim result <= @max()
  claim if @has(from) and @has(to) {
    result == if from <= to { to - from } else { to + (@max() + 1) - from }
  }

  (to -% from) & @max()
}

// A number is ahead of another if it's from one step to half of the range further on. Any other is
// behind it, including that number itself.
internal fn Counter.is_behind(self, number: u64, other: u64) -> Bool {
  if @bits is none { number <= other } else { @steps(number, other) <= @max() / 2 }
}
