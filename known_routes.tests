// These go through the collector, as a caller does.

import ./collector { Collector, ImpossiblePacket }
import ./helpers {
  Watch, byte_scheme, line_of, numbers_in, planned, random_route, remembered, route_a, route_b,
  route_c, route_l, route_m, route_p, route_q, route_s, send, with_relay, with_room,
}
import ./relay { Packet }
import ./scheme { Bits }

test "a refusal says why, changes nothing and uses no label" {
  var collector = with_room(2)
  expect collector.add_route([65_536]) fails :identity_too_wide
  expect collector.add_route(List.filled(256, u64(1))) fails :too_many_hops
  expect collector.forget_route(each(1, 0, -1)) fails :unknown_label
  expect collector == with_room(2)

  longest = List.filled(255, u64(65_535))
  expect collector.add_route([]) == 1
  expect collector.add_route(longest) == 2
  expect collector.add_route([]) == 1

  before = collector
  expect collector.add_route(route_a) fails :no_room
  expect collector == before
  expect collector.known_routes() == [planned(1, []), planned(2, longest)]

  var watch = Watch { collector }
  watch.feed([], 0, 112)
  expect watch.recognized == [(112, 1)]
}

test "by default there's no room" {
  var collector = Collector.new(byte_scheme)
  expect collector.add_route(route_a) fails :no_room
}

test "forgetting a route frees its room, but not its label" {
  var collector = with_room(3)
  for route in [route_a, route_b, route_c] { _ = collector.add_route(route) }
  collector.forget_route(1)
  expect collector.forget_route(1) fails :unknown_label
  expect collector.add_route(route_a) == 4
  expect collector.known_routes() == [planned(2, route_b), planned(3, route_c), planned(4, route_a)]
}

test "the labels never wrap" {
  var known = KnownRoutes { scheme: byte_scheme, room: 2, last_label: Int.max_value() - 1 }
  expect known.plan(route_a, is_candidate: false) == Int.max_value()
  expect known.plan(route_b, is_candidate: false) fails :no_labels_left
}

const errors: List<KnownRouteError> = [
  :too_many_hops,
  :identity_too_wide,
  :no_room,
  :no_labels_left,
  :unknown_label,
  :duplicate_route(2, 4),
]

expect errors.map(error => "{error}") == [
  "the route has more than 255 hops",
  "an identity on the route doesn't fit in the scheme's identity_bits",
  "max_known_routes leaves no room for the route, and none can give way",
  "every label has been used",
  "no known route has that label",
  "the replacement would make routes 2 and 4 the same",
]

test "a switch to the backup is named by its first packet" {
  var watch = Watch.new(4, [route_p, route_q])
  expect watch.collector.known_routes() == [planned(1, route_p), planned(2, route_q)]
  expect watch.collector.candidates() == []
  watch.feed(route_p, 0, 299)
  watch.feed(route_q, 300, 300)
  expect watch.unknown_hops() == 48
  watch.feed(route_q, 301, 599)
  expect watch.changes == [(300, 1)] and watch.candidates == [(0, [1]), (300, [2])]
  expect watch.recognized == [(112, 1), (300, none), (412, 2)] and watch.confirmed[0] == 217
}

test "a change that goes unnoticed leaves no candidate until it's reported" {
  var watch = Watch.new(2, [route_l, route_m])
  watch.feed(route_l, 0, 112)
  expect watch.recognized == [(112, 1)] and watch.unknown_hops() == 233
  watch.feed(route_l, 113, 299)
  expect watch.collector.observe(send(byte_scheme, route_m, 300)) == :learned
  expect watch.collector.candidates() == [] and watch.collector.recognized() is none
  watch.feed(route_m, 301, 799)
  expect watch.changes == [(569, none)] and watch.recognized == [(112, 1), (681, 2)]
  expect watch.candidates == [(0, [1, 2]), (1, [1]), (569, [1, 2]), (572, [2])]
}

test "a route that's added is judged by the packets that came before it" {
  var watch = Watch.new(3)
  watch.feed(route_p, 0, 49)
  expect watch.collector.add_route(route_p) == 1 and watch.collector.add_route(route_q) == 2
  expect watch.collector.candidates() == [1]
  watch.feed(route_p, 50, 299)
  expect watch.recognized == [(161, 1)]
  watch.collector.forget_route(1)
  expect watch.collector.candidates() == []

  watch.feed(route_p, 300, 599)
  expect watch.changes == [] and watch.candidates == [] and watch.recognized == [(161, 1)]
  expect watch.collector.known_routes() == [planned(2, route_q)]
  expect watch.collector.add_route(route_p) == 3 and watch.collector.candidates() == [3]
  expect watch.collector.recognized() == 3
}

test "late and refused packets have no say in the candidates" {
  var watch = Watch.new(2, [route_a, route_b])
  watch.feed(route_a, 0, 8)
  watch.feed(route_b, 10, 19)
  before = watch.collector.known
  expect watch.collector.observe(send(byte_scheme, route_a, 9)) == :late
  expect watch.collector.observe(Packet { number: 20, field: 1 }) fails ImpossiblePacket { .. }
  expect watch.collector.known == before and watch.collector.candidates() == [2]
}

test "a route that's one bit off is a candidate until a packet shows that bit" (
  scheme: Scheme,
  size: u8,
  added_at: u8,
  seed: Int,
) {
  real = random_route(scheme, max(size, 1), seed)
  var near = copy real
  near[seed.floor_mod(real.size)] ^= 1 << seed.floor_mod(scheme.identity_bits)

  var collector = Collector.new(scheme, max_known_routes: 2), is_shown = false
  for number in u64(0)..256 {
    packet = send(scheme, real, number)
    is_shown = is_shown or packet != send(scheme, near, number)
    _ = collector.observe(packet)
    if number == added_at {
      expect collector.add_route(real) == 1 and collector.add_route(near) == 2
    }

    if number >= added_at {
      expect collector.candidates() == if is_shown { [1] } else { [1, 2] }
    }
  }
}

test "numbers from an earlier lap don't count toward recognizing" {
  var watch = Watch.new(1, [route_a], number_bits: 6)
  for _ in 0..20 { watch.feed(route_a, 0, 63) }
  expect watch.candidates == [(0, [1])] and watch.recognized == []
}

test "a long run of repeats doesn't count, though it looks like a restart" {
  var watch = Watch.new(1, [route_p])
  for _ in 0..20 { watch.feed(route_p, 0, 111) }
  expect watch.recognized == []
  watch.feed(route_p, 112, 112)
  expect watch.recognized == [(112, 1)]
}

test "late, repeated and overtaken packets don't count" {
  var watch = Watch.new(2, [route_a, route_b])
  watch.feed(route_a, 0, 8)
  watch.feed(route_b, 10, 19)
  watch.feed(route_a, 9, 9)
  for number in [u64(19), 21, 20] { watch.feed(route_b, number, number) }
  watch.feed(route_b, 22, 199)
  expect watch.candidates == [(0, [1]), (10, [2])] and watch.recognized == [(123, 2)]
}

// Sends the packets among the first 210 that P and Q give the same field.
fn Watch.feed_ambiguous(edit self) {
  numbers = numbers_in(0, 209)
    .filter(number => send(byte_scheme, route_p, number) == send(byte_scheme, route_q, number))
  expect numbers.size == 150 and numbers[..5] == [2, 3, 4, 6, 7]
  for number in numbers { @feed(route_p, number, number) }
}

test "packets count for each of several candidates, but only a sole one is recognized" {
  var watch = Watch.new(2, [route_p, route_q])
  watch.feed_ambiguous()
  expect watch.candidates == [(2, [1, 2])] and watch.recognized == []
  watch.collector.forget_route(2)
  expect watch.collector.recognized() == 1

  // A new rival undoes that, and starts its own count from nothing.
  expect watch.collector.add_route(route_q) == 3 and watch.collector.recognized() is none
  watch.collector.forget_route(1)
  expect watch.collector.candidates() == [3] and watch.collector.recognized() is none
}

test "adding a known route again keeps its count" {
  var watch = Watch.new(1, [route_p])
  watch.feed(route_p, 0, 99)
  expect watch.collector.add_route(route_p) == 1
  watch.feed(route_p, 100, 199)
  expect watch.recognized == [(112, 1)]
}

fn Watch.there_and_back(room: Room) -> Watch {
  var watch = Watch.new(room)
  watch.feed(route_a, 0, 199)
  watch.feed(route_b, 200, 399)
  watch.feed(route_a, 400, 599)
  watch
}

test "a confirmed route is remembered, and recognized when it comes back" {
  watch = Watch.there_and_back(each(2, 4))
  expect watch.changes == [(200, 1), (400, 2)]
  expect watch.candidates == [(118, [1]), (200, []), (317, [2]), (400, [1])]
  expect watch.recognized == [(118, 1), (200, none), (317, 2), (400, none), (512, 1)]
  expect watch.collector.known_routes() == [remembered(1, route_a), remembered(2, route_b)]
}

test "the route that was recognized longest ago gives way, but never a planned one" {
  var watch = Watch { collector: Watch.there_and_back(2).collector }
  watch.feed(route_c, 600, 799)

  // Packet 600 doesn't tell A from C, so the change comes at 601.
  expect send(byte_scheme, route_a, 600) == send(byte_scheme, route_c, 600)
  expect watch.recognized == [(601, none), (717, 3)]
  expect watch.collector.known_routes() == [remembered(1, route_a), remembered(3, route_c)]

  expect watch.collector.add_route(route_a) == 1 and watch.collector.recognized() == 3
  expect watch.collector.add_route(route_b) == 4 and watch.collector.recognized() is none
  expect watch.collector.add_route(route_c) fails :no_room

  watch.feed([40], 800, 999)
  expect watch.changes == [(601, 1), (800, none)] and watch.confirmed == [717, 913]
  expect watch.collector.known_routes() == [planned(1, route_a), planned(4, route_b)]

  // Neither the refusal nor the route that found no room used a label.
  watch.collector.forget_route(1)
  expect watch.collector.add_route(route_c) == 5
}

test "no route gives way to one that's refused" {
  var collector = Watch.there_and_back(2).collector
  before = collector
  expect collector.add_route([1, 65_536]) fails :identity_too_wide
  expect collector.add_route(line_of(256)) fails :too_many_hops
  expect collector == before
}

test "being a candidate doesn't save a route from giving way" {
  var watch = Watch.there_and_back(2)
  watch.feed(route_b, 600, 711)
  expect watch.collector.candidates() == [2] and watch.collector.add_route(route_c) == 3
  expect watch.collector.known_routes() == [remembered(1, route_a), planned(3, route_c)]
}

test "a forgotten route isn't remembered until it's confirmed again" {
  var watch = Watch.new(2)
  watch.feed(route_a, 0, 199)
  watch.collector.forget_route(1)
  watch.feed(route_a, 200, 399)
  expect watch.collector.known_routes() == []
  watch.feed(route_b, 400, 400)
  watch.feed(route_a, 401, 599)
  expect watch.collector.known_routes() == [remembered(2, route_a)]
}

test "a route that's recognized only because its rival went is the last to give way" {
  var watch = Watch.new(3)
  watch.feed(route_q, 1000, 1299)
  watch.feed(route_p, 1300, 1599)
  watch.feed(route_a, 1600, 1799)

  // The numbers start over, and then no packet tells P from Q.
  watch.feed(route_a, 300, 399)
  watch.feed(route_b, 0, 0)
  watch.feed_ambiguous()
  expect watch.collector.candidates() == [1, 2]

  // Q is forgotten, or gives way, and no packet arrives while P is recognized.
  if each(true, false) {
    watch.collector.forget_route(1)
  } else {
    _ = watch.collector.add_route(route_b)
  }

  watch.feed([], 500, 500)
  expect watch.changes.last() == (500, 2)

  expect watch.collector.add_route(route_b) == 4
  expect watch.collector.add_route(route_c) == 5
  expect watch.collector.known_routes()
    == [remembered(2, route_p), planned(4, route_b), planned(5, route_c)]
}

test "a spare takes over wherever a known route passes the failed relay" {
  var collector = Watch.new(4, [route_a, route_b, [40], [10, 30, 10]]).collector
  expect collector.replace_identity(10, 11) == [1, 2, 4]
  expect collector.replace_identity(30, 11) == [4]
  collector.forget_route(3)
  expect collector.add_route(route_a) == 5
  expect collector.known_routes() == [
    planned(1, [11, 20]),
    planned(2, [11, 15, 20]),
    planned(4, [11, 11, 11]),
    planned(5, route_a),
  ]
}

test "an altered route is judged by the packets that the spare has already sent" {
  var watch = Watch.new(4, [route_p, route_q])
  watch.feed(route_p, 0, 299)
  watch.feed(route_s, 300, 339)
  expect watch.changes == [(301, 1)] and watch.candidates.last() == (302, [])
  expect watch.collector.replace_identity(310, 777) == [1, 2]
  expect watch.collector.candidates() == [1]
  watch.feed(route_s, 340, 599)
  expect watch.recognized == [(112, 1), (301, none), (451, 1)] and watch.confirmed == [217, 523]
  expect watch.collector.known_routes()
    == [planned(1, route_s), planned(2, with_relay(route_s, hop: 20, identity: 950))]
}

test "a replacement leaves the current route as its packets said" {
  var watch = Watch.new(4, [route_p, route_q])
  watch.feed(route_p, 0, 299)
  expect watch.collector.replace_identity(310, 777) == [1, 2]
  expect watch.collector.route()?.identities() == route_p and watch.collector.status() is :confirmed
  expect watch.collector.candidates() == [] and watch.collector.recognized() is none
  watch.feed(route_s, 300, 599)
  expect watch.changes == [(301, none)] and watch.candidates == [(0, [1]), (301, [1])]
  expect watch.recognized == [(112, 1), (413, 1)]
}

test "an altered route is recognized at once if it's the confirmed one" {
  var watch = Watch.new(2, [route_p, route_q])
  watch.feed(route_s, 0, 299)
  expect watch.confirmed == [217]
  expect watch.collector.known_routes() == [planned(1, route_p), planned(2, route_q)]
  expect watch.collector.replace_identity(310, 777) == [1, 2] and watch.collector.recognized() == 1
}

test "the count of a route that isn't altered goes on" {
  var watch = Watch.new(2, [route_p, route_q])
  watch.feed(route_p, 0, 49)
  expect watch.collector.replace_identity(950, 951) == [2]

  before = watch.collector
  expect watch.collector.replace_identity(310, 310) == []
  expect watch.collector.replace_identity(999, 310) == []
  expect watch.collector == before
  watch.feed(route_p, 50, 199)
  expect watch.recognized == [(112, 1)]
}

test "an altered route stays remembered, and keeps its place in the order of giving way" {
  var watch = Watch.new(2)
  watch.feed(route_b, 0, 199)
  watch.feed(route_a, 200, 399)
  expect watch.collector.replace_identity(15, 16) == [1] and watch.collector.recognized() == 2
  watch.feed(route_c, 400, 518)
  expect watch.collector.known_routes() == [remembered(1, [10, 16, 20]), remembered(2, route_a)]
  watch.feed(route_c, 519, 519)
  expect watch.collector.known_routes() == [remembered(2, route_a), remembered(3, route_c)]
  watch.feed(route_c, 520, 599)
  expect watch.collector.known_routes() == [remembered(2, route_a), remembered(3, route_c)]
}

test "an altered route's count starts again, even if it's put back as it was" {
  var watch = Watch.new(1, [route_l])
  watch.feed(route_l, 0, 149)
  expect watch.collector.replace_identity(310, 777) == [1] and watch.collector.candidates() == []
  expect watch.collector.replace_identity(777, 310) == [1] and watch.collector.candidates() == [1]
  expect watch.collector.recognized() is none
  watch.feed(route_l, 150, 299)
  expect watch.recognized == [(112, 1), (261, 1)]
}

test "a replacement is refused if either identity is too wide" {
  var collector = Watch.new(1, [route_a]).collector
  before = collector
  expect collector.replace_identity(10, 65_536) fails :identity_too_wide
  expect collector.replace_identity(65_536, each(10, 65_536)) fails :identity_too_wide
  expect collector == before
  expect collector.replace_identity(10, 65_535) == [1] and collector.replace_identity(20, 0) == [1]
  expect collector.known_routes() == [planned(1, [65_535, 0])]
}

test "with the default room, a replacement alters nothing and isn't refused" {
  var collector = Collector.new(byte_scheme)
  expect collector.replace_identity(10, 11) == [] and collector == Collector.new(byte_scheme)
}

test "a route that showed no sign of the failed relay may still be remembered with it" {
  var watch = Watch.new(2, [route_b])
  watch.feed(route_a, 201, 201)
  expect watch.unknown_hops() == 2 and watch.collector.replace_identity(10, 11) == [1]
  watch.feed(route_a, 202, 399)
  expect watch.collector.known_routes() == [planned(1, [11, 15, 20]), remembered(2, route_a)]
}

test "a route that only had a candidate with the failed relay isn't remembered" {
  var watch = Watch.new(2, [route_q])
  watch.feed(route_p, 2, 4)
  expect watch.collector.candidates() == [1] and watch.collector.replace_identity(950, 951) == [1]
  watch.feed(route_p, 5, 299)
  expect watch.changes == [] and watch.confirmed.size == 1
  expect watch.collector.known_routes().map(route => route.label) == [1]
}

test "a route that's recognized because of a replacement is the last to give way" {
  var watch = Watch.new(3)
  watch.feed(route_a, 0, 199)
  watch.feed(route_b, 200, 399)
  watch.feed([11, 20], 400, 599)
  watch.collector.forget_route(3)
  expect watch.collector.replace_identity(10, 11) == [1, 2] and watch.collector.recognized() == 1
  expect watch.collector.add_route([40]) == 4 and watch.collector.add_route([50]) == 5
  expect watch.collector.known_routes()
    == [remembered(1, [11, 20]), planned(4, [40]), planned(5, [50])]
}

test "a replacement is refused if it would make two planned routes the same" {
  twin: List<u64> = each([20, 20], [20, 10])  // The second would be altered too.
  var collector = Watch.new(3, [route_b, route_a, twin]).collector
  before = collector
  expect collector.replace_identity(10, 20) fails :duplicate_route(2, 3)
  expect collector == before
  collector.forget_route(3)
  expect collector.replace_identity(10, 20) == [1, 2]
}

test "a route that was remembered with the spare gives way to the one that's altered to match" {
  is_planned = each(true, false)
  var watch = Watch.new(4, if is_planned { [route_p] } else { [] })
  watch.feed(route_p, 0, 299)
  watch.feed(route_s, 300, 599)
  expect watch.collector.recognized() == 2

  expect watch.collector.replace_identity(310, 777) == [1] and watch.collector.recognized() == 1
  watch.feed(route_s, 600, 799)
  expect watch.collector.known_routes()
    == [KnownRoute { label: 1, identities: route_s, is_planned }]
  expect watch.collector.add_route(route_a) == 3
}

test "an altered route doesn't give way to a planned one, or to another that's altered" {
  var watch = Watch.new(2)
  watch.feed(route_a, 0, 199)
  if each(true, false) {
    _ = watch.collector.add_route([20, 20])
  } else {
    watch.feed([20, 10], 200, 399)
  }

  before = watch.collector
  expect watch.collector.replace_identity(10, 20) fails :duplicate_route(1, 2)
  expect watch.collector == before
}

test "no route gives way to a replacement that's refused" {
  var watch = Watch.new(3, [route_a, [20, 10]])
  watch.feed([20, 20], 0, 199)
  before = watch.collector
  expect before.known_routes().last() == remembered(3, [20, 20])
  expect watch.collector.replace_identity(10, 20) fails :duplicate_route(1, 2)
  expect watch.collector == before
}

test "the failed relay doesn't come back just after a replacement" {
  var watch = Watch.new(1)
  watch.feed(route_a, 0, 199)
  watch.feed(route_b, 200, 200)

  // Just after 201, no hop is known, and only the candidate has the failed relay.
  last: u64 = each(299, 201)
  watch.feed(route_a, 201, last)
  expect watch.unknown_hops() == if last == 201 { 2 } else { 0 }
  expect watch.collector.candidates() == [1] and watch.collector.replace_identity(10, 11) == [1]
  watch.feed(route_a, last + 1, 399)
  expect watch.confirmed == [118, 318]
  expect watch.collector.known_routes() == [remembered(1, [11, 20])]

  watch.feed([11, 20], 400, 599)
  expect watch.recognized.last() == (512, 1)

  // That only lasts until the next change.
  watch.feed(route_a, 600, 716)
  expect watch.changes.last() == (602, 1)
  expect watch.collector.known_routes() == [remembered(1, [11, 20])]
  watch.feed(route_a, 717, 717)
  expect watch.collector.known_routes() == [remembered(2, route_a)]
}

test "a route that's out of date isn't remembered when the spare's packet confirms it" {
  var watch = Watch.new(4, [route_p])
  watch.feed(route_p, 0, 216)
  expect watch.collector.replace_identity(310, 777) == [1]
  watch.feed(route_s, 217, 599)
  expect watch.confirmed[0] == 217 and watch.changes == [(218, none)]
  expect watch.recognized == [(112, 1), (330, 1)]
  expect watch.collector.known_routes() == [planned(1, route_s)]
}

test "a route is out of date even if no known route is altered" {
  var watch = Watch.new(4)
  watch.feed(route_a, 0, 49)
  expect watch.collector.replace_identity(10, 11) == []
  watch.feed(route_a, 50, 199)
  expect watch.confirmed == [118] and watch.collector.known_routes() == []
}

test "a replacement of another identity, or of one by itself, leaves the route up to date" {
  var watch = Watch.new(4)
  watch.feed(route_a, 0, 49)
  expect watch.collector.replace_identity(99, 11) == []
  expect watch.collector.replace_identity(10, 10) == []
  watch.feed(route_a, 50, 199)
  expect watch.recognized == [(118, 1)]
  expect watch.collector.known_routes() == [remembered(1, route_a)]
}

test "a route stays out of date through other replacements and a restart, but can be added" {
  var watch = Watch.new(4)
  watch.feed(route_a, 1000, 1049)
  expect watch.collector.replace_identity(10, 11) == []
  expect watch.collector.replace_identity(each(11, 99), 10) == []
  watch.feed(route_a, 0, 299)
  expect watch.confirmed.size == 1 and watch.collector.known_routes() == []
  expect watch.collector.add_route(route_a) == 1 and watch.collector.recognized() == 1
}

test "a refused replacement names the first two routes that clash" {
  var watch = Watch.new(8)
  watch.feed([11, 11], 0, 199)
  var collector = watch.collector
  routes: List<List<u64>> = [[10, 10], [40], [10, 11], [11, 10]]
  for at, route in routes { expect collector.add_route(route) == at + 2 }

  // Route 1 is the same as them too, but it would simply give way.
  expect collector.replace_identity(10, 11) fails :duplicate_route(2, 4)
  collector.forget_route(4)
  expect collector.replace_identity(10, 11) fails :duplicate_route(2, 5)
  collector.forget_route(5)
  expect collector.replace_identity(10, 11) == [2]
  expect collector.known_routes() == [planned(2, [11, 11]), planned(3, [40])]
}

test "of several clashes, the one with the lowest first label is named" {
  var collector = Watch.new(4, [route_a, [10], [11], [11, 20]]).collector
  expect collector.replace_identity(10, 11) fails :duplicate_route(1, 4)
}

// In these two, the packets by C leave no route recognized, so that adding can't mend the order.
test "a replacement keeps an order of giving way that isn't the labels' order" {
  var watch = Watch.new(2)
  watch.feed(route_a, 1, 200)
  watch.feed(route_b, 201, 400)
  watch.feed(route_a, 401, 600)
  watch.feed(route_c, 601, 610)
  expect watch.collector.replace_identity(15, 16) == [2] and watch.collector.add_route([40]) == 3
  expect watch.collector.known_routes() == [remembered(1, route_a), planned(3, [40])]
}

test "a route that's recognized only just after a replacement is the last to give way" {
  var watch = Watch.new(3)
  watch.feed(route_a, 1, 200)
  watch.feed(route_b, 201, 400)
  watch.feed([11, 20], 401, 600)
  expect watch.collector.replace_identity(10, 11) == [1, 2]
  expect watch.collector.known_routes() == [remembered(1, [11, 20]), remembered(2, [11, 15, 20])]
  watch.feed(route_c, 601, 610)
  expect watch.collector.add_route([40]) == 4 and watch.collector.add_route([50]) == 5
  expect watch.collector.known_routes()
    == [remembered(1, [11, 20]), planned(4, [40]), planned(5, [50])]
}
