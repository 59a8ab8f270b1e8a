// These go through the collector, as a caller does.

import ./collector { Collector }
import ./known_routes { KnownRoute, Label, Room }
import ./network { send }
import ./scheme { Scheme }

const byte_scheme = Scheme { field_bits: 8, identity_bits: 16 }

const route_a: List<u64> = [10, 20]
const route_b: List<u64> = [10, 15, 20]
const route_c: List<u64> = [10, 30]

fn feed(edit collector: Collector, identities: [u64], first: u64, last: u64) {
  for number in first..=last { _ = collector.observe(send(byte_scheme, identities, number)) }
}

// A collector that has had 200 packets along each of these routes in turn.
fn after_routes(room: Room, routes: [List<u64>]) -> Collector {
  var collector = Collector.new(byte_scheme, max_known_routes: room)
  for at, route in routes {
    feed(edit collector, route, u64(200 * at), u64(200 * at + 199))
  }

  collector
}

fn remembered(label: Label, identities: [u64]) -> KnownRoute {
  KnownRoute { label, identities, is_planned: false }
}

fn restored(collector: Collector, room: Room) -> Collector {
  var next = Collector.new(byte_scheme, max_known_routes: room)
  for route in collector.known_routes() { _ = next.add_route(route.identities) }
  next
}

test "restored routes keep their labels, and stay remembered" {
  var collector = restored(after_routes(2, [route_a, route_b, route_c]), 2)
  expect collector.known_routes() == [remembered(2, route_b), remembered(3, route_c)]
  expect collector.route() is none and collector.candidates() == []

  feed(edit collector, route_b, 600, 711)
  expect collector.recognized() is none
  feed(edit collector, route_b, 712, 712)
  expect collector.recognized() == 2
  feed(edit collector, route_b, 713, 799)

  feed(edit collector, route_a, 800, 915)
  expect collector.known_routes() == [remembered(2, route_b), remembered(3, route_c)]
  feed(edit collector, route_a, 916, 916)
  expect collector.known_routes() == [remembered(2, route_b), remembered(4, route_a)]
}

test "the next label and the order of giving way go on as they were" {
  var collector = after_routes(3, [route_a, route_b, route_a])
  expect collector.add_route([40]) == 3
  collector.forget_route(3)

  collector = restored(collector, 3)
  expect collector.add_route([50]) == 4 and collector.add_route([60]) == 5
  expect collector.known_routes().map(route => route.label) == [1, 4, 5]
}

type Few = u8 where it <= 4
type Errand = follow(Few) | add(Few) | forget(Few) | replace(Few, Few)
type Errands = List<Errand> where it.size <= 12

// New routes are added until none can be, to see which label each gets and which route goes.
test "after any history, a restored collector gives out labels and room as the old one would" (
  room: Few,
  errands: Errands,
) {
  var collector = Collector.new(byte_scheme, max_known_routes: room)
  for at, errand in errands {
    match errand {
      :follow(relay) => feed(edit collector, [10, relay], u64(200 * at), u64(200 * at + 199))
      :add(relay) => _ = collector.add_route([10, relay]) catch _ { continue }
      :forget(label) => collector.forget_route(label) catch _ { continue }
      :replace(failed, spare) => _ = collector.replace_identity(failed, spare) catch _ { continue }
    }
  }

  var next = restored(collector, room)
  for relay in u64(0)..=room {
    expect next.known_routes() == collector.known_routes()
    expect (next.add_route([relay]) catch _ { 0 }) == (collector.add_route([relay]) catch _ { 0 })
  }
}
