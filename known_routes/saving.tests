// What is saved, what is restored from it, and which saved data is refused.

import json
import ../collector { Collector, ImpossiblePacket }
import ../helpers {
  Watch, byte_scheme, feed, numbers_in, remembered, route_a, route_b, route_c, send, with_room,
}

// A collector that has had 200 packets along each of these routes in turn.
fn after_routes(room: Room, routes: [List<u64>]) -> Collector {
  var collector = with_room(room)
  for at, route in routes {
    _ = feed(edit collector, route, u64(200 * at), u64(200 * at + 199))
  }

  collector
}

// The routes go through text on the way, as a caller's would.
fn restored(collector: Collector, room: Room) -> Collector {
  saved = json.decode<SavedRoutes>(json.encode(collector.save_routes()))
  Collector.restore(collector.scheme, saved, max_known_routes: room)
}

test "restored routes keep their labels, and stay remembered" {
  var collector = restored(after_routes(2, [route_a, route_b, route_c]), 2)
  expect collector.known_routes() == [remembered(2, route_b), remembered(3, route_c)]
  expect collector.route() is none and collector.candidates() == []

  _ = feed(edit collector, route_b, 600, 711)
  expect collector.recognized() is none
  _ = feed(edit collector, route_b, 712, 712)
  expect collector.recognized() == 2
  _ = feed(edit collector, route_b, 713, 799)

  _ = feed(edit collector, route_a, 800, 915)
  expect collector.known_routes() == [remembered(2, route_b), remembered(3, route_c)]
  _ = feed(edit collector, route_a, 916, 916)
  expect collector.known_routes() == [remembered(2, route_b), remembered(4, route_a)]
}

test "the next label and the order of giving way go on as they were" {
  var collector = after_routes(3, [route_a, route_b, route_a])
  expect collector.add_route([40]) == 3
  collector.forget_route(3)

  collector = restored(collector, 3)
  expect collector.add_route([50]) == 4 and collector.add_route([60]) == 5
  expect collector.known_routes().map(route => route.label) == [1, 4, 5]
}

test "neither a later label nor the current route's being out of date is saved" {
  var collector = with_room(4)
  _ = feed(edit collector, route_a, 0, 49)
  expect collector.replace_identity(10, 11) == []
  saved = collector.save_routes()
  expect collector.add_route(route_c) == 1

  collector = Collector.restore(byte_scheme, saved, max_known_routes: 4)
  _ = feed(edit collector, route_a, 50, 168)
  expect collector.known_routes() == []
  _ = feed(edit collector, route_a, 169, 169)
  expect collector.known_routes() == [remembered(1, route_a)]
  _ = feed(edit collector, route_a, 170, 199)
  expect collector.known_routes() == [remembered(1, route_a)]
}

test "with no label left, a confirmed route isn't remembered, and none gives way" {
  saved = SavedRoutes { ..after_routes(1, [route_a]).save_routes(), last_label: Int.max_value() }
  var watch = Watch { collector: Collector.restore(byte_scheme, saved, max_known_routes: 1) }
  watch.feed(route_b, 200, 399)
  expect watch.confirmed == [317] and watch.collector.known_routes() == [remembered(1, route_a)]
  expect watch.collector.add_route(route_a) == 1
}

type Few = u8 where it <= 4
type Errand = follow(Few) | add(Few) | forget(Few) | replace(Few, Few)
type Errands = List<Errand> where it.size <= 12

// New routes are added until none can be, to see which label each gets and which route goes.
test "after any history, a restored collector gives out labels and room as the old one would" (
  room: Few,
  errands: Errands,
) {
  var collector = with_room(room)
  for at, errand in errands {
    match errand {
      :follow(relay) => _ = feed(edit collector, [10, relay], u64(200 * at), u64(200 * at + 199))
      :add(relay) => _ = collector.add_route([10, relay]) catch _ { continue }
      :forget(label) => collector.forget_route(label) catch _ { continue }
      :replace(failed, spare) => _ = collector.replace_identity(failed, spare) catch _ { continue }
    }
  }

  var next = restored(collector, room)
  for relay in u64(0)..=room {
    expect next.known_routes() == collector.known_routes()
    expect (next.add_route([relay]) catch _ { 0 }) == (collector.add_route([relay]) catch _ { 0 })
  }
}

fn b_and_c() -> SavedRoutes { after_routes(2, [route_a, route_b, route_c]).save_routes() }

fn restore(saved: SavedRoutes) -> Collector {
  Collector.restore(byte_scheme, saved, max_known_routes: 2)
}

// Callers have files of this, so it has to stay readable.
expect json.encode(b_and_c())
  == `{"routes":[{"label":2,"identities":[10,15,20],"is_planned":false},`
    + `{"label":3,"identities":[10,30],"is_planned":false}],"giving_way":[2,3],"last_label":3}`

expect json.try_decode<SavedRoutes>(`{"routes":[],"giving_way":[]}`) is none

test "routes that don't fit the new room or scheme are refused" {
  expect Collector.restore(byte_scheme, b_and_c(), max_known_routes: each(0, 1)) fails :no_room
  narrow = Scheme { field_bits: 8, identity_bits: 4 }
  expect Collector.restore(narrow, b_and_c(), max_known_routes: 2) fails :identity_too_wide(2)
}

test "routes that fit are restored, whatever the new settings" {
  scheme = Scheme { field_bits: 1, identity_bits: 5, key: 7 }
  collector = Collector.restore(scheme, b_and_c(), 3, 16, 64)
  expect collector.save_routes() == b_and_c()
  expect collector.numbering == Collector.new(scheme, 3, 16).numbering
  expect restored(Collector.new(scheme), 0) == Collector.new(scheme)
}

test "a restored collector follows its own limit and width" {
  saved = with_room(0).save_routes()
  var watch = Watch { collector: Collector.restore(byte_scheme, saved, 100, 16, 2) }
  watch.feed(route_a, 1000, 1099)
  watch.feed(route_b, 1100, 1199)
  watch.feed(route_a, 0, 224)
  expect watch.collector.known_routes() == []
  watch.feed(route_a, 225, 225)
  expect watch.collector.known_routes() == [remembered(1, route_a)]
  watch.feed(route_a, 226, 299)
  expect watch.late == numbers_in(0, 99) and watch.changed_at() == [1100, 100]

  packet = send(byte_scheme, route_a, 65_536)
  expect watch.collector.observe(packet) fails ImpossiblePacket { is_number_too_wide: true, .. }
}

test "a route that no collector could have saved is refused" {
  var saved = b_and_c()
  saved.routes[1].label = 2
  expect restore(saved) fails :duplicate_label(2)
  saved.routes[1].label = 1
  expect restore(saved) fails :labels_out_of_order(2, 1)
  saved.routes[1].label = 0
  expect restore(saved) fails :label_out_of_range(0)
  saved.routes[1].label = 4
  expect restore(saved) fails :label_out_of_range(4)

  saved.routes[1] = remembered(3, route_b)
  expect restore(saved) fails :duplicate_route(2, 3)
  saved.routes[1] = remembered(3, List.filled(256, u64(1)))
  expect restore(saved) fails :too_many_hops(3)

  expect restore(SavedRoutes {
    routes: [],
    giving_way: [],
    last_label: -1,
  }) fails :label_out_of_range(-1)
}

test "the order of giving way has to have just the remembered routes" {
  var saved = b_and_c()
  giving_way: List<Label> = each([], [2], [2, 2], [2, 3, 2], [1, 2, 3])
  expect restore(SavedRoutes { ..saved, giving_way }) fails :wrong_giving_way
  saved.routes[0].is_planned = true
  expect restore(saved) fails :wrong_giving_way
}

test "data with several faults is refused for room, then each route in turn, then the order" {
  routes = [remembered(2, [65_536]), remembered(3, List.filled(256, u64(1)))]
  var saved = SavedRoutes { routes, giving_way: [], last_label: 3 }
  expect Collector.restore(byte_scheme, saved, max_known_routes: 1) fails :no_room
  expect restore(saved) fails :identity_too_wide(2)
  saved.routes[0].identities = route_b
  expect restore(saved) fails :too_many_hops(3)
  saved.routes[1].identities = route_c
  expect restore(saved) fails :wrong_giving_way
}

test "the widest identities and the last label survive, and labels still never wrap" {
  routes = [remembered(1, []), remembered(Int.max_value(), List.filled(255, u64.max_value()))]
  saved = SavedRoutes { routes, giving_way: [Int.max_value(), 1], last_label: Int.max_value() }
  scheme = Scheme { field_bits: 8, identity_bits: 64 }
  var collector = restored(Collector.restore(scheme, saved, max_known_routes: 3), 3)
  expect collector.save_routes() == saved
  expect collector.add_route(route_a) fails :no_labels_left
}

const errors: List<RestoreError> = [
  :no_room,
  :identity_too_wide(2),
  :too_many_hops(2),
  :label_out_of_range(0),
  :duplicate_label(2),
  :labels_out_of_order(3, 2),
  :duplicate_route(2, 3),
  :wrong_giving_way,
]

expect errors.map(error => "{error}") == [
  "there are more saved routes than max_known_routes",
  "an identity on saved route 2 doesn't fit in the scheme's identity_bits",
  "saved route 2 has more than 255 hops",
  "the saved label 0 isn't from 1 to last_label",
  "two saved routes have the label 2",
  "saved route 3 is listed before 2",
  "saved routes 2 and 3 are the same",
  "giving_way doesn't list just the remembered routes, once each",
]
