// These show that the functions with the proofs get as far as a whole route.

import ../helpers { byte_scheme, collector_of, numbers_in }

test "an unchanged route is learned" {
  route = watch_unchanged_route(byte_scheme, [10, 20, 30], numbers_in(0, 49).reversed(), 64)
  expect route?.identities() == [10, 20, 30]
}

test "a new route is learned after one change" {
  route = watch_new_route(collector_of([10, 20]), [10, 25], numbers_in(100, 149))
  expect route?.identities() == [10, 25]
}

test "a swapped relay gives evidence" {
  evidence = numbers_in(100, 119)
    .filter_map(number => watch_evidence(collector_of([10, 20]), [10, 20], [10, 25], number))
  expect evidence.first() == Mismatch { expected: 10 ^ 20, suspects: [0, 1] }
}

test "a report has just the packets of the current route" {
  old_packets = numbers_in(0, 19).map(number => send(byte_scheme, [10], number))
  new_packets = numbers_in(20, 59).map(number => send(byte_scheme, [10, 20], number))
  noise = [Packet { number: 60, field: 1 }]
  report = watch_any_packets(byte_scheme, old_packets + new_packets + old_packets + noise, 64)
  expect report?.packets == new_packets and report?.route.identities() == [10, 20]
}
