// Labels and room. The tests of the known routes' other jobs are in known_routes/.

import ./collector { Collector }
import ./helpers { Watch, byte_scheme, planned, route_a, route_b, route_c, with_room }

test "a refusal says why, changes nothing and uses no label" {
  var collector = with_room(2)
  expect collector.add_route([65_536]) fails :identity_too_wide
  expect collector.add_route(List.filled(256, u64(1))) fails :too_many_hops
  expect collector.forget_route(each(1, 0, -1)) fails :unknown_label
  expect collector == with_room(2)

  longest = List.filled(255, u64(65_535))
  expect collector.add_route([]) == 1
  expect collector.add_route(longest) == 2
  expect collector.add_route([]) == 1

  before = collector
  expect collector.add_route(route_a) fails :no_room
  expect collector == before
  expect collector.known_routes() == [planned(1, []), planned(2, longest)]

  var watch = Watch { collector }
  watch.feed([], 0, 112)
  expect watch.recognized == [(112, 1)]
}

test "a route with several faults is refused for its hops, then an identity, then the room" {
  var collector = Watch.new(1, [route_a]).collector
  expect collector.add_route(List.filled(256, u64(65_536))) fails :too_many_hops
  expect collector.add_route(List.filled(255, u64(65_536))) fails :identity_too_wide
  expect collector.add_route(List.filled(255, u64(65_535))) fails :no_room
}

test "by default there's no room" {
  var collector = Collector.new(byte_scheme)
  expect collector.add_route(route_a) fails :no_room
}

test "forgetting a route frees its room, but not its label" {
  var collector = with_room(3)
  for route in [route_a, route_b, route_c] { _ = collector.add_route(route) }
  collector.forget_route(1)
  expect collector.forget_route(1) fails :unknown_label
  expect collector.add_route(route_a) == 4
  expect collector.known_routes() == [planned(2, route_b), planned(3, route_c), planned(4, route_a)]
}

test "the labels never wrap" {
  var known = KnownRoutes { scheme: byte_scheme, room: 2, last_label: Int.max_value() - 1 }
  expect known.plan(route_a, is_candidate: false) == Int.max_value()
  expect known.plan(route_b, is_candidate: false) fails :no_labels_left
}

const errors: List<KnownRouteError> = [
  :too_many_hops,
  :identity_too_wide,
  :no_room,
  :no_labels_left,
  :unknown_label,
  :duplicate_route(2, 4),
]

expect errors.map(error => "{error}") == [
  "the route has more than 255 hops",
  "an identity on the route doesn't fit in the scheme's identity_bits",
  "max_known_routes leaves no room for the route, and none can give way",
  "every label has been used",
  "no known route has that label",
  "the replacement would make routes 2 and 4 the same",
]
