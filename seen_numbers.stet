// Remembers which packet numbers a route has been given, in a fixed space.
//
// It keeps the range that they span, and one wide gap in that range. So it may take a new number
// for a repeat, but never a repeat for a new one. The gap is what lets it recognize new numbers
// after a sensor's counter has wrapped or been reset.

// It's empty while `lowest` is above `highest`.
internal type SeenNumbers {
  lowest: u64 = u64.max_value(),
  internal readonly highest: u64 = 0,
  gap: Gap = Gap { after: 0, before: 0 },
}
  claim @lowest > @highest or (@lowest <= @gap.after and @gap.before <= @highest)

// The numbers that are strictly between these two.
data Gap { after: u64, before: u64 } where after <= before

fn Gap.has(self, number: u64) -> Bool { @after < number < @before }

fn wider(a: Gap, b: Gap) -> Gap {
  if a.before - a.after >= b.before - b.after { a } else { b }
}

internal fn SeenNumbers.new() -> SeenNumbers { SeenNumbers {} }

internal fn SeenNumbers.may_have(self, number: u64) -> Bool {
  @lowest <= number <= @highest and not @gap.has(number)
}

// Whether this is what `before` may become, once it has been given this number.
internal spec fn SeenNumbers.follows(self, before: SeenNumbers, number: u64) -> Bool {
  // No number is ever forgotten, and none is made up above the highest.
  @may_have(number) and @highest <= max(before.highest, number) and every other: u64 {
    if before.may_have(other) { @may_have(other) }
  }
}

internal fn SeenNumbers.add(edit self, number: u64) {
  claim @follows(old self, number)

  if @lowest > @highest {
    @lowest = number
    @highest = number
    @gap = Gap { after: number, before: number }
  } else if number > @highest {
    @gap = wider(@gap, Gap { after: @highest, before: number })
    @highest = number
  } else if number < @lowest {
    @gap = wider(@gap, Gap { after: number, before: @lowest })
    @lowest = number
  } else if @gap.has(number) {
    @gap = wider(Gap { ..@gap, after: number }, Gap { ..@gap, before: number })
  }
}
