// These show that the functions with the proofs get as far as a whole route.

const byte_scheme = Scheme { field_bits: 8, identity_bits: 16 }

fn numbers_in(from: u64, to: u64) -> List<u64> {
  List.filled_by(Int(to - from), at => from + u64(at))
}

fn collector_of(identities: [u64]) -> Collector {
  var collector = Collector.new(byte_scheme)
  for number in u64(0)..100 { _ = collector.observe(send(byte_scheme, identities, number)) }
  collector
}

test "an unchanged route is learned" {
  route = watch_unchanged_route(byte_scheme, [10, 20, 30], numbers_in(0, 50).reversed(), 64)
  expect route?.identities() == [10, 20, 30]
}

test "a new route is learned after one change" {
  route = watch_new_route(collector_of([10, 20]), [10, 25], numbers_in(100, 150))
  expect route?.identities() == [10, 25]
}

test "a new route is learned among stragglers" {
  numbers = numbers_in(60, 100) + numbers_in(111, 114) + numbers_in(80, 150)
  route = watch_with_stragglers(collector_of([10, 20]), [10, 20], [7, 8, 9], 100, 110, numbers)
  expect route?.identities() == [7, 8, 9]
}

test "a report has just the packets of the current route" {
  old_packets = numbers_in(0, 20).map(number => send(byte_scheme, [10], number))
  new_packets = numbers_in(20, 60).map(number => send(byte_scheme, [10, 20], number))
  noise = [Packet { number: 60, field: 1 }]
  report = watch_any_packets(byte_scheme, old_packets + new_packets + old_packets + noise, 64)
  expect report?.packets == new_packets and report?.route.identities() == [10, 20]
}

test "only the first of several passes counts toward confirming" {
  packets = numbers_in(0, 100).map(number => send(byte_scheme, [], number))
  agreement = watch_status(byte_scheme, packets + packets + packets, 64)
  expect agreement == Agreement { status: :complete, unrepeated: 99, rising: 99 }
}

test "copies of the packet that showed a change leave the new route in place" {
  var collector = collector_of([10, 20])
  watch_copies(edit collector, send(byte_scheme, [7, 8, 9], 100), 200)
  expect collector.observe(send(byte_scheme, [10, 20], 99)) == :late
}
