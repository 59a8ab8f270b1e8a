// What a replacement does to the known routes, and when two of them clash.

import ../collector { Collector }
import ../helpers {
  Watch, byte_scheme, planned, remembered, route_a, route_b, route_l, route_p, route_q, route_s,
  with_relay,
}
import ../known_routes { KnownRoute }

test "a spare takes over wherever a known route passes the failed relay" {
  var collector = Watch.new(4, [route_a, route_b, [40], [10, 30, 10]]).collector
  expect collector.replace_identity(10, 11) == [1, 2, 4]
  expect collector.replace_identity(30, 11) == [4]
  collector.forget_route(3)
  expect collector.add_route(route_a) == 5
  expect collector.known_routes() == [
    planned(1, [11, 20]),
    planned(2, [11, 15, 20]),
    planned(4, [11, 11, 11]),
    planned(5, route_a),
  ]
}

test "an altered route is judged by the packets that the spare has already sent" {
  var watch = Watch.new(4, [route_p, route_q])
  watch.feed(route_p, 0, 299)
  watch.feed(route_s, 300, 339)
  expect watch.changes == [(301, 1)] and watch.candidates.last() == (302, [])
  expect watch.collector.replace_identity(310, 777) == [1, 2]
  expect watch.collector.candidates() == [1]
  watch.feed(route_s, 340, 599)
  expect watch.recognized == [(112, 1), (301, none), (451, 1)] and watch.confirmed == [217, 523]
  expect watch.collector.known_routes()
    == [planned(1, route_s), planned(2, with_relay(route_s, hop: 20, identity: 950))]
}

test "a replacement leaves the current route as its packets said" {
  var watch = Watch.new(4, [route_p, route_q])
  watch.feed(route_p, 0, 299)
  expect watch.collector.replace_identity(310, 777) == [1, 2]
  expect watch.collector.route()?.identities() == route_p and watch.collector.status() is :confirmed
  expect watch.collector.candidates() == [] and watch.collector.recognized() is none
  watch.feed(route_s, 300, 599)
  expect watch.changes == [(301, none)] and watch.candidates == [(0, [1]), (301, [1])]
  expect watch.recognized == [(112, 1), (413, 1)]
}

test "an altered route is recognized at once if it's the confirmed one" {
  var watch = Watch.new(2, [route_p, route_q])
  watch.feed(route_s, 0, 299)
  expect watch.confirmed == [217]
  expect watch.collector.known_routes() == [planned(1, route_p), planned(2, route_q)]
  expect watch.collector.replace_identity(310, 777) == [1, 2] and watch.collector.recognized() == 1
}

test "the count of a route that isn't altered goes on" {
  var watch = Watch.new(2, [route_p, route_q])
  watch.feed(route_p, 0, 49)
  expect watch.collector.replace_identity(950, 951) == [2]

  before = watch.collector
  expect watch.collector.replace_identity(310, 310) == []
  expect watch.collector.replace_identity(999, 310) == []
  expect watch.collector == before
  watch.feed(route_p, 50, 199)
  expect watch.recognized == [(112, 1)]
}

test "an altered route's count starts again, even if it's put back as it was" {
  var watch = Watch.new(1, [route_l])
  watch.feed(route_l, 0, 149)
  expect watch.collector.replace_identity(310, 777) == [1] and watch.collector.candidates() == []
  expect watch.collector.replace_identity(777, 310) == [1] and watch.collector.candidates() == [1]
  expect watch.collector.recognized() is none
  watch.feed(route_l, 150, 299)
  expect watch.recognized == [(112, 1), (261, 1)]
}

test "a replacement is refused if either identity is too wide" {
  var collector = Watch.new(1, [route_a]).collector
  before = collector
  expect collector.replace_identity(10, 65_536) fails :identity_too_wide
  expect collector.replace_identity(65_536, each(10, 65_536)) fails :identity_too_wide
  expect collector == before
  expect collector.replace_identity(10, 65_535) == [1] and collector.replace_identity(20, 0) == [1]
  expect collector.known_routes() == [planned(1, [65_535, 0])]
}

test "with the default room, a replacement alters nothing and isn't refused" {
  var collector = Collector.new(byte_scheme)
  expect collector.replace_identity(10, 11) == [] and collector == Collector.new(byte_scheme)
}

test "a route that was remembered with the spare gives way to the one that's altered to match" {
  is_planned = each(true, false)
  var watch = Watch.new(4, if is_planned { [route_p] } else { [] })
  watch.feed(route_p, 0, 299)
  watch.feed(route_s, 300, 599)
  expect watch.collector.recognized() == 2

  expect watch.collector.replace_identity(310, 777) == [1] and watch.collector.recognized() == 1
  watch.feed(route_s, 600, 799)
  expect watch.collector.known_routes()
    == [KnownRoute { label: 1, identities: route_s, is_planned }]
  expect watch.collector.add_route(route_a) == 3
}

test "a replacement is refused if it would make two planned routes the same" {
  twin: List<u64> = each([20, 20], [20, 10])  // The second would be altered too.
  var collector = Watch.new(3, [route_b, route_a, twin]).collector
  before = collector
  expect collector.replace_identity(10, 20) fails :duplicate_route(2, 3)
  expect collector == before
  collector.forget_route(3)
  expect collector.replace_identity(10, 20) == [1, 2]
}

test "an altered route doesn't give way to a planned one, or to another that's altered" {
  var watch = Watch.new(2)
  watch.feed(route_a, 0, 199)
  if each(true, false) {
    _ = watch.collector.add_route([20, 20])
  } else {
    watch.feed([20, 10], 200, 399)
  }

  before = watch.collector
  expect watch.collector.replace_identity(10, 20) fails :duplicate_route(1, 2)
  expect watch.collector == before
}

test "no route gives way to a replacement that's refused" {
  var watch = Watch.new(3, [route_a, [20, 10]])
  watch.feed([20, 20], 0, 199)
  before = watch.collector
  expect before.known_routes().last() == remembered(3, [20, 20])
  expect watch.collector.replace_identity(10, 20) fails :duplicate_route(1, 2)
  expect watch.collector == before
}

test "a refused replacement names the first two routes that clash" {
  var watch = Watch.new(8)
  watch.feed([11, 11], 0, 199)
  var collector = watch.collector
  routes: List<List<u64>> = [[10, 10], [40], [10, 11], [11, 10]]
  for at, route in routes { expect collector.add_route(route) == at + 2 }

  // Route 1 is the same as them too, but it would simply give way.
  expect collector.replace_identity(10, 11) fails :duplicate_route(2, 4)
  collector.forget_route(4)
  expect collector.replace_identity(10, 11) fails :duplicate_route(2, 5)
  collector.forget_route(5)
  expect collector.replace_identity(10, 11) == [2]
  expect collector.known_routes() == [planned(2, [11, 11]), planned(3, [40])]
}

test "of several clashes, the one with the lowest first label is named" {
  var collector = Watch.new(4, [route_a, [10], [11], [11, 20]]).collector
  expect collector.replace_identity(10, 11) fails :duplicate_route(1, 4)
}
