// When a replacement keeps the current route from being remembered.

import ../helpers { Watch, planned, remembered, route_a, route_b, route_p, route_q, route_s }

test "the failed relay doesn't come back just after a replacement" {
  var watch = Watch.new(1)
  watch.feed(route_a, 0, 199)
  watch.feed(route_b, 200, 200)

  // Just after 201, no hop is known, and only the candidate has the failed relay.
  last: u64 = each(299, 201)
  watch.feed(route_a, 201, last)
  expect watch.unknown_hops() == if last == 201 { 2 } else { 0 }
  expect watch.collector.candidates() == [1] and watch.collector.replace_identity(10, 11) == [1]
  watch.feed(route_a, last + 1, 399)
  expect watch.confirmed == [118, 318]
  expect watch.collector.known_routes() == [remembered(1, [11, 20])]

  watch.feed([11, 20], 400, 599)
  expect watch.recognized.last() == (512, 1)

  // That only lasts until the next change.
  watch.feed(route_a, 600, 716)
  expect watch.changes.last() == (602, 1)
  expect watch.collector.known_routes() == [remembered(1, [11, 20])]
  watch.feed(route_a, 717, 717)
  expect watch.collector.known_routes() == [remembered(2, route_a)]
}

test "a route that's out of date isn't remembered when the spare's packet confirms it" {
  var watch = Watch.new(4, [route_p])
  watch.feed(route_p, 0, 216)
  expect watch.collector.replace_identity(310, 777) == [1]
  watch.feed(route_s, 217, 599)
  expect watch.confirmed[0] == 217 and watch.changes == [(218, none)]
  expect watch.recognized == [(112, 1), (330, 1)]
  expect watch.collector.known_routes() == [planned(1, route_s)]
}

test "a route is out of date even if no known route is altered" {
  var watch = Watch.new(4)
  watch.feed(route_a, 0, 49)
  expect watch.collector.replace_identity(10, 11) == []
  watch.feed(route_a, 50, 199)
  expect watch.confirmed == [118] and watch.collector.known_routes() == []
}

test "a route stays out of date through other replacements and a restart, but can be added" {
  var watch = Watch.new(4)
  watch.feed(route_a, 1000, 1049)
  expect watch.collector.replace_identity(10, 11) == []
  expect watch.collector.replace_identity(each(11, 99), 10) == []
  watch.feed(route_a, 0, 299)
  expect watch.confirmed.size == 1 and watch.collector.known_routes() == []
  expect watch.collector.add_route(route_a) == 1 and watch.collector.recognized() == 1
}

test "a replacement of another identity, or of one by itself, leaves the route up to date" {
  var watch = Watch.new(4)
  watch.feed(route_a, 0, 49)
  expect watch.collector.replace_identity(99, 11) == []
  expect watch.collector.replace_identity(10, 10) == []
  watch.feed(route_a, 50, 199)
  expect watch.recognized == [(118, 1)]
  expect watch.collector.known_routes() == [remembered(1, route_a)]
}

test "a route that showed no sign of the failed relay may still be remembered with it" {
  var watch = Watch.new(2, [route_b])
  watch.feed(route_a, 201, 201)
  expect watch.unknown_hops() == 2 and watch.collector.replace_identity(10, 11) == [1]
  watch.feed(route_a, 202, 399)
  expect watch.collector.known_routes() == [planned(1, [11, 15, 20]), remembered(2, route_a)]
}

test "a route that only had a candidate with the failed relay isn't remembered" {
  var watch = Watch.new(2, [route_q])
  watch.feed(route_p, 2, 4)
  expect watch.collector.candidates() == [1] and watch.collector.replace_identity(950, 951) == [1]
  watch.feed(route_p, 5, 299)
  expect watch.changes == [] and watch.confirmed.size == 1
  expect watch.collector.known_routes().map(route => route.label) == [1]
}
