// These show that the functions with the proofs get as far as a whole route.

import ../helpers { byte_scheme, feed, numbers_in, planned, route_p, send, with_room }

fn calls_to_observe(identities: [u64], first: u64, last: u64) -> List<Call> {
  numbers_in(first, last).map(number => Call.observe(send(byte_scheme, identities, number)))
}

test "a shortlist has the routes that would have sent the current route's packets" {
  adding: List<Call> = [:add_route([10]), :add_route([10, 20]), :add_route([7]), :forget_route(3)]
  calls = calls_to_observe([10], 0, 19) + calls_to_observe([10, 20], 20, 29) + adding
  shortlist = watch_candidates(byte_scheme, calls, 64, none, 3)
  expect shortlist.known.size == 2 and shortlist.candidates == [2] and shortlist.packets.size == 10
}

test "only the first of several passes counts toward recognizing" {
  last: u64 = each(120, 121)
  route = route_p  // This is too long to be confirmed meanwhile.
  pass = calls_to_observe(route, 10, last)
  calls = calls_to_observe(route, 0, 9) + [Call.add_route(route)] + pass + pass + pass
  sighting = watch_label(byte_scheme, calls, 64, none, 1, 1)
  expect sighting.unrepeated == last - 9 and sighting.rising == last - 9
  expect sighting.candidates == [1] and sighting.is_recognized == (last == 121)
}

test "only a route that became known after a replacement has the failed relay" {
  var collector = with_room(2)
  _ = collector.add_route([10, 20])
  calls = calls_to_observe([10, 20], 0, 199) + [Call.replace_identity(20, 21)]
  known = watch_failed_relay(collector, 10, 11, calls)
  expect known.map(route => (route.label, route.identities)) == [(1, [11, 21]), (2, [10, 21])]
}

test "a route that's out of date is confirmed, and only the caller's route becomes known" {
  var collector = with_room(2)
  _ = feed(edit collector, [10, 20], 0, 49)
  calls = calls_to_observe([10, 20], 50, 199) + [Call.add_route([7])]
  known = watch_out_of_date_route(collector, 10, 11, calls)
  expect known == [planned(1, [7])]
  expect watch_out_of_date_route(collector, 99, 11, calls) is none
}

test "a route that's added after restoring doesn't get a forgotten route's label" {
  var saver = with_room(2)
  expect saver.add_route([10]) == 1 and saver.add_route([20]) == 2
  saver.forget_route(2)
  sequel = watch_restored_labels(saver, 2, [:add_route([30]), :replace_identity(10, 11)])
  expect sequel.known.map(route => (route.label, route.identities)) == [(1, [11]), (3, [30])]
  expect sequel.altered == [1]
}

test "a collector with known routes keeps in step with one that has none" {
  calls = [Call.add_route([10, 30])]
    + calls_to_observe([10, 20], 0, 199)
    + calls_to_observe([10, 30], 200, 399)
  expect watch_twins(byte_scheme, calls, 64, none, 2)?.identities() == [10, 30]
}
