// Counts the current route's packets from their numbers alone, for the claims about confirming and
// recognizing. It keeps every number, where a collector only keeps ranges.

import ../collector { Collector, Outcome }

internal type Tally {
  numbers: Set<u64> = Set(),  // Those of the current route's packets.
  highest: u64 = 0,           // Of any packet so far.
  // The packets with a number that none of the route's earlier packets had.
  internal readonly unrepeated: Int = 0,
  // Those with a higher number than any packet before them.
  internal readonly rising: Int = 0,
}

internal fn Tally.new() -> Tally { Tally {} }

// Takes note of what a packet did. If it was merged and `is_counted`, it may add to the counts.
internal fn Tally.note(edit self, number: u64, outcome: Outcome, is_counted: Bool) {
  match outcome {
    :learned | :agreed => {
      if is_counted and not @numbers.has(number) { @unrepeated += 1 }
      if is_counted and number > @highest { @rising += 1 }
      @numbers.add(number)
    }
    :changed(_) => {
      @numbers = Set.of([number])
      @reset_counts()
    }
    :late => {}
  }

  @highest = max(@highest, number)
}

internal fn Tally.reset_counts(edit self) {
  @unrepeated = 0
  @rising = 0
}

// Whether the collector would take each of these numbers for a repeat, and none above the highest.
internal spec fn Tally.is_followed_by(self, collector: Collector) -> Bool {
  @unrepeated >= 0
    and @rising >= 0
    and if collector.survey is some(current) {
      collector.numbering.newest is some(newest)
        and newest <= @highest
        and current.seen.highest <= @highest
        and every number in @numbers {
          current.seen.may_have(number)
            and collector.accepts(number)
            and not collector.numbering.is_unused(number)
        }
    } else {
      @rising == 0 and @numbers.is_empty()
    }
}
