// Which routes are remembered, and which one gives way when the room is full.

import ../helpers {
  Watch, byte_scheme, line_of, planned, remembered, route_a, route_b, route_c, route_p, route_q,
  send,
}
import ../known_routes { Room }

fn there_and_back(room: Room) -> Watch {
  var watch = Watch.new(room)
  watch.feed(route_a, 0, 199)
  watch.feed(route_b, 200, 399)
  watch.feed(route_a, 400, 599)
  watch
}

test "a confirmed route is remembered, and recognized when it comes back" {
  watch = there_and_back(each(2, 4))
  expect watch.changes == [(200, 1), (400, 2)]
  expect watch.candidates == [(118, [1]), (200, []), (317, [2]), (400, [1])]
  expect watch.recognized == [(118, 1), (200, none), (317, 2), (400, none), (512, 1)]
  expect watch.collector.known_routes() == [remembered(1, route_a), remembered(2, route_b)]
}

test "a forgotten route isn't remembered until it's confirmed again" {
  var watch = Watch.new(2)
  watch.feed(route_a, 0, 199)
  watch.collector.forget_route(1)
  watch.feed(route_a, 200, 399)
  expect watch.collector.known_routes() == []
  watch.feed(route_b, 400, 400)
  watch.feed(route_a, 401, 599)
  expect watch.collector.known_routes() == [remembered(2, route_a)]
}

test "a rare detour keeps a route from ever being confirmed or remembered" {
  detour = route_p.filter(identity => identity != 321)
  var watch = Watch.new(4)
  for number in u64(0)..=1999 {
    watch.feed(if number % 200 == 199 { detour } else { route_p }, number, number)
  }

  expect watch.changes.size == 19 and watch.confirmed == [] and watch.collector.known_routes() == []
}

test "the route that was recognized longest ago gives way, but never a planned one" {
  var watch = Watch { collector: there_and_back(2).collector }
  watch.feed(route_c, 600, 799)

  // Packet 600 doesn't tell A from C, so the change comes at 601.
  expect send(byte_scheme, route_a, 600) == send(byte_scheme, route_c, 600)
  expect watch.recognized == [(601, none), (717, 3)]
  expect watch.collector.known_routes() == [remembered(1, route_a), remembered(3, route_c)]

  expect watch.collector.add_route(route_a) == 1 and watch.collector.recognized() == 3
  expect watch.collector.add_route(route_b) == 4 and watch.collector.recognized() is none
  expect watch.collector.add_route(route_c) fails :no_room

  watch.feed([40], 800, 999)
  expect watch.changes == [(601, 1), (800, none)] and watch.confirmed == [717, 913]
  expect watch.collector.known_routes() == [planned(1, route_a), planned(4, route_b)]

  // Neither the refusal nor the route that found no room used a label.
  watch.collector.forget_route(1)
  expect watch.collector.add_route(route_c) == 5
}

test "no route gives way to one that's refused" {
  var collector = there_and_back(2).collector
  before = collector
  expect collector.add_route([1, 65_536]) fails :identity_too_wide
  expect collector.add_route(line_of(256)) fails :too_many_hops
  expect collector == before
}

test "being a candidate doesn't save a route from giving way" {
  var watch = there_and_back(2)
  watch.feed(route_b, 600, 711)
  expect watch.collector.candidates() == [2] and watch.collector.add_route(route_c) == 3
  expect watch.collector.known_routes() == [remembered(1, route_a), planned(3, route_c)]
}

test "a route that's recognized only because its rival went is the last to give way" {
  var watch = Watch.new(3)
  watch.feed(route_q, 1000, 1299)
  watch.feed(route_p, 1300, 1599)
  watch.feed(route_a, 1600, 1799)

  // The numbers start over, and then no packet tells P from Q.
  watch.feed(route_a, 300, 399)
  watch.feed(route_b, 0, 0)
  watch.feed_ambiguous()
  expect watch.collector.candidates() == [1, 2]

  // Q is forgotten, or gives way, and no packet arrives while P is recognized.
  if each(true, false) {
    watch.collector.forget_route(1)
  } else {
    _ = watch.collector.add_route(route_b)
  }

  watch.feed([], 500, 500)
  expect watch.changes.last() == (500, 2)

  expect watch.collector.add_route(route_b) == 4
  expect watch.collector.add_route(route_c) == 5
  expect watch.collector.known_routes()
    == [remembered(2, route_p), planned(4, route_b), planned(5, route_c)]
}

test "an altered route stays remembered, and keeps its place in the order of giving way" {
  var watch = Watch.new(2)
  watch.feed(route_b, 0, 199)
  watch.feed(route_a, 200, 399)
  expect watch.collector.replace_identity(15, 16) == [1] and watch.collector.recognized() == 2
  watch.feed(route_c, 400, 518)
  expect watch.collector.known_routes() == [remembered(1, [10, 16, 20]), remembered(2, route_a)]
  watch.feed(route_c, 519, 519)
  expect watch.collector.known_routes() == [remembered(2, route_a), remembered(3, route_c)]
  watch.feed(route_c, 520, 599)
  expect watch.collector.known_routes() == [remembered(2, route_a), remembered(3, route_c)]
}

// In these two, the packets by C leave no route recognized, so that adding can't mend the order.
test "a replacement keeps an order of giving way that isn't the labels' order" {
  var watch = Watch.new(2)
  watch.feed(route_a, 1, 200)
  watch.feed(route_b, 201, 400)
  watch.feed(route_a, 401, 600)
  watch.feed(route_c, 601, 610)
  expect watch.collector.replace_identity(15, 16) == [2] and watch.collector.add_route([40]) == 3
  expect watch.collector.known_routes() == [remembered(1, route_a), planned(3, [40])]
}

test "a route that's recognized only just after a replacement is the last to give way" {
  var watch = Watch.new(3)
  watch.feed(route_a, 1, 200)
  watch.feed(route_b, 201, 400)
  watch.feed([11, 20], 401, 600)
  expect watch.collector.replace_identity(10, 11) == [1, 2]
  expect watch.collector.known_routes() == [remembered(1, [11, 20]), remembered(2, [11, 15, 20])]
  watch.feed(route_c, 601, 610)
  expect watch.collector.add_route([40]) == 4 and watch.collector.add_route([50]) == 5
  expect watch.collector.known_routes()
    == [remembered(1, [11, 20]), planned(4, [40]), planned(5, [50])]
}

test "a route that's recognized because of a replacement is the last to give way" {
  var watch = Watch.new(3)
  watch.feed(route_a, 0, 199)
  watch.feed(route_b, 200, 399)
  watch.feed([11, 20], 400, 599)
  watch.collector.forget_route(3)
  expect watch.collector.replace_identity(10, 11) == [1, 2] and watch.collector.recognized() == 1
  expect watch.collector.add_route([40]) == 4 and watch.collector.add_route([50]) == 5
  expect watch.collector.known_routes()
    == [remembered(1, [11, 20]), planned(4, [40]), planned(5, [50])]
}
