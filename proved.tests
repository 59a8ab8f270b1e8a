// These show that the functions with the proofs get as far as a whole route.

import ./helpers { byte_scheme, feed, numbers_in, planned, route_p, with_room }

// The stamp of a packet that was sent after this many others, by a sensor with 8-bit numbers.
fn stamp_at(time: u64) -> Stamp { Stamp { lap: Int(time / 256), number: time % 256 } }

fn sent_at(time: u64, identities: [u64]) -> Sent {
  Sent { lap: stamp_at(time).lap, packet: send(byte_scheme, identities, stamp_at(time).number) }
}

fn collector_of(identities: [u64], number_bits: Bits? = none) -> Collector {
  var collector = Collector.new(byte_scheme, number_bits: number_bits)
  _ = feed(edit collector, identities, 0, 99)
  collector
}

test "an unchanged route is learned" {
  route = watch_unchanged_route(byte_scheme, [10, 20, 30], numbers_in(0, 49).reversed(), 64)
  expect route?.identities() == [10, 20, 30]
}

test "a new route is learned after one change" {
  route = watch_new_route(collector_of([10, 20]), [10, 25], numbers_in(100, 149))
  expect route?.identities() == [10, 25]
}

test "a new route is learned among stragglers" {
  numbers = numbers_in(60, 99) + numbers_in(111, 113) + numbers_in(80, 149)
  stamps = numbers.map(number => Stamp { number })
  showing = Stamp { number: 110 }
  route = watch_with_stragglers(collector_of([10, 20]), [10, 20], [7, 8, 9], 100, showing, stamps)
  expect route?.identities() == [7, 8, 9]
}

test "a new route is learned among stragglers from before a wrap" {
  stamps = (numbers_in(230, 255) + numbers_in(257, 699)).map(time => stamp_at(time))
  collector = collector_of([10, 20], 8)
  route = watch_with_stragglers(collector, [10, 20], [7, 8, 9], 256, stamp_at(256), stamps)
  expect route?.identities() == [7, 8, 9]
}

test "only the stragglers are late, through several laps" {
  times = numbers_in(101, 999) + numbers_in(1001, 1001) + numbers_in(995, 1499)
  arrivals = times.map(time => sent_at(time, if time <= 1000 { [7] } else { [7, 8, 9] }))
  expect watch_late_packets(collector_of([10, 20], 8), sent_at(100, [7]), arrivals) == 7
}

test "a swapped relay gives evidence" {
  evidence = numbers_in(100, 119)
    .filter_map(number => watch_evidence(collector_of([10, 20]), [10, 20], [10, 25], number))
  expect evidence.first() == Mismatch { expected: 10 ^ 20, suspects: [0, 1] }
}

test "a report has just the packets of the current route" {
  old_packets = numbers_in(0, 19).map(number => send(byte_scheme, [10], number))
  new_packets = numbers_in(20, 59).map(number => send(byte_scheme, [10, 20], number))
  noise = [Packet { number: 60, field: 1 }]
  report = watch_any_packets(byte_scheme, old_packets + new_packets + old_packets + noise, 64)
  expect report?.packets == new_packets and report?.route.identities() == [10, 20]
}

test "only the first of several passes counts toward confirming" {
  packets = numbers_in(0, 99).map(number => send(byte_scheme, [], number))
  agreement = watch_status(byte_scheme, packets + packets + packets, 64)
  expect agreement == Agreement { status: :complete, unrepeated: 99, rising: 99 }
}

test "copies of the packet that showed a change leave the new route in place" {
  var collector = collector_of([10, 20])
  watch_copies(edit collector, send(byte_scheme, [7, 8, 9], 100), 200)
  expect collector.observe(send(byte_scheme, [10, 20], 99)) == :late
}

test "only the first lap is sure to count toward confirming" {
  times = numbers_in(41, 44) + numbers_in(39, 39) + numbers_in(150, 599)
  progress =
    watch_first_lap(byte_scheme, 8, 64, sent_at(40, []), times.map(time => sent_at(time, [])))
  expect progress == Progress { status: :confirmed, rising: 4 + (39 + 256 - 150) }
}

fn calls_to_observe(identities: [u64], first: u64, last: u64) -> List<Call> {
  numbers_in(first, last).map(number => Call.observe(send(byte_scheme, identities, number)))
}

test "a shortlist has the routes that would have sent the current route's packets" {
  adding: List<Call> = [:add_route([10]), :add_route([10, 20]), :add_route([7]), :forget_route(3)]
  calls = calls_to_observe([10], 0, 19) + calls_to_observe([10, 20], 20, 29) + adding
  shortlist = watch_candidates(byte_scheme, calls, 64, none, 3)
  expect shortlist.known.size == 2 and shortlist.candidates == [2] and shortlist.packets.size == 10
}

test "only the first of several passes counts toward recognizing" {
  last: u64 = each(120, 121)
  route = route_p  // This is too long to be confirmed meanwhile.
  pass = calls_to_observe(route, 10, last)
  calls = calls_to_observe(route, 0, 9) + [Call.add_route(route)] + pass + pass + pass
  sighting = watch_label(byte_scheme, calls, 64, none, 1, 1)
  expect sighting.unrepeated == last - 9 and sighting.rising == last - 9
  expect sighting.candidates == [1] and sighting.is_recognized == (last == 121)
}

test "a collector with known routes keeps in step with one that has none" {
  calls = [Call.add_route([10, 30])]
    + calls_to_observe([10, 20], 0, 199)
    + calls_to_observe([10, 30], 200, 399)
  expect watch_twins(byte_scheme, calls, 64, none, 2)?.identities() == [10, 30]
}

test "only a route that became known after a replacement has the failed relay" {
  var collector = with_room(2)
  _ = collector.add_route([10, 20])
  calls = calls_to_observe([10, 20], 0, 199) + [Call.replace_identity(20, 21)]
  known = watch_failed_relay(collector, 10, 11, calls)
  expect known.map(route => (route.label, route.identities)) == [(1, [11, 21]), (2, [10, 21])]
}

test "a route that's added after restoring doesn't get a forgotten route's label" {
  var saver = with_room(2)
  expect saver.add_route([10]) == 1 and saver.add_route([20]) == 2
  saver.forget_route(2)
  sequel = watch_restored_labels(saver, 2, [:add_route([30]), :replace_identity(10, 11)])
  expect sequel.known.map(route => (route.label, route.identities)) == [(1, [11]), (3, [30])]
  expect sequel.altered == [1]
}

test "a route that's out of date is confirmed, and only the caller's route becomes known" {
  var collector = with_room(2)
  _ = feed(edit collector, [10, 20], 0, 49)
  calls = calls_to_observe([10, 20], 50, 199) + [Call.add_route([7])]
  known = watch_out_of_date_route(collector, 10, 11, calls)
  expect known == [planned(1, [7])]
  expect watch_out_of_date_route(collector, 99, 11, calls) is none
}
