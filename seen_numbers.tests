test "it has every number that it was given, and none outside their range" (numbers: [u64]) {
  var seen = SeenNumbers.new()
  for at, number in numbers {
    earlier = numbers[..at]
    if earlier.all(other => other < number) or earlier.all(other => other > number) {
      expect not seen.may_have(number)
    }

    seen.add(number)
    expect numbers[..at + 1].all(given => seen.may_have(given))
  }
}

test "two runs of numbers are kept apart, even with losses and a straggler" {
  restart: u64 = each(0, 900, 5000, u64.max_value() - 100)
  var seen = SeenNumbers.new()
  for number in u64(1000)..1100 by 3 { seen.add(number) }
  for number in restart..restart + 90 by 2 {
    expect not seen.may_have(number)
    seen.add(number)
    if number == restart + 10 { seen.add(999) }
  }
}
