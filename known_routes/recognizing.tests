// Which known routes are candidates, and when one is recognized.

import ../collector { Collector, ImpossiblePacket }
import ../helpers {
  Watch, byte_scheme, planned, random_route, route_a, route_b, route_l, route_m, route_p, route_q,
  send,
}
import ../relay { Packet }
import ../scheme { Scheme }

test "a switch to the backup is named by its first packet" {
  var watch = Watch.new(4, [route_p, route_q])
  expect watch.collector.known_routes() == [planned(1, route_p), planned(2, route_q)]
  expect watch.collector.candidates() == []
  watch.feed(route_p, 0, 299)
  watch.feed(route_q, 300, 300)
  expect watch.unknown_hops() == 48
  watch.feed(route_q, 301, 599)
  expect watch.changes == [(300, 1)] and watch.candidates == [(0, [1]), (300, [2])]
  expect watch.recognized == [(112, 1), (300, none), (412, 2)] and watch.confirmed[0] == 217
}

test "a change that goes unnoticed leaves no candidate until it's reported" {
  var watch = Watch.new(2, [route_l, route_m])
  watch.feed(route_l, 0, 112)
  expect watch.recognized == [(112, 1)] and watch.unknown_hops() == 233
  watch.feed(route_l, 113, 299)
  expect watch.collector.observe(send(byte_scheme, route_m, 300)) == :learned
  expect watch.collector.candidates() == [] and watch.collector.recognized() is none
  watch.feed(route_m, 301, 799)
  expect watch.changes == [(569, none)] and watch.recognized == [(112, 1), (681, 2)]
  expect watch.candidates == [(0, [1, 2]), (1, [1]), (569, [1, 2]), (572, [2])]
}

test "a route that's added is judged by the packets that came before it" {
  var watch = Watch.new(3)
  watch.feed(route_p, 0, 49)
  expect watch.collector.add_route(route_p) == 1 and watch.collector.add_route(route_q) == 2
  expect watch.collector.candidates() == [1]
  watch.feed(route_p, 50, 299)
  expect watch.recognized == [(161, 1)]
  watch.collector.forget_route(1)
  expect watch.collector.candidates() == []

  watch.feed(route_p, 300, 599)
  expect watch.changes == [] and watch.candidates == [] and watch.recognized == [(161, 1)]
  expect watch.collector.known_routes() == [planned(2, route_q)]
  expect watch.collector.add_route(route_p) == 3 and watch.collector.candidates() == [3]
  expect watch.collector.recognized() == 3
}

test "late and refused packets have no say in the candidates" {
  var watch = Watch.new(2, [route_a, route_b])
  watch.feed(route_a, 0, 8)
  watch.feed(route_b, 10, 19)
  before = watch.collector.known
  expect watch.collector.observe(send(byte_scheme, route_a, 9)) == :late
  expect watch.collector.observe(Packet { number: 20, field: 1 }) fails ImpossiblePacket { .. }
  expect watch.collector.known == before and watch.collector.candidates() == [2]
}

test "a route that's one bit off is a candidate until a packet shows that bit" (
  scheme: Scheme,
  size: u8,
  added_at: u8,
  seed: Int,
) {
  real = random_route(scheme, max(size, 1), seed)
  var near = copy real
  near[seed.floor_mod(real.size)] ^= 1 << seed.floor_mod(scheme.identity_bits)

  var collector = Collector.new(scheme, max_known_routes: 2), is_shown = false
  for number in u64(0)..256 {
    packet = send(scheme, real, number)
    is_shown = is_shown or packet != send(scheme, near, number)
    _ = collector.observe(packet)
    if number == added_at {
      expect collector.add_route(real) == 1 and collector.add_route(near) == 2
    }

    if number >= added_at {
      expect collector.candidates() == if is_shown { [1] } else { [1, 2] }
    }
  }
}

test "numbers from an earlier lap don't count toward recognizing" {
  var watch = Watch.new(1, [route_a], number_bits: 6)
  for _ in 0..20 { watch.feed(route_a, 0, 63) }
  expect watch.candidates == [(0, [1])] and watch.recognized == []
}

test "a long run of repeats doesn't count, though it looks like a restart" {
  var watch = Watch.new(1, [route_p])
  for _ in 0..20 { watch.feed(route_p, 0, 111) }
  expect watch.recognized == []
  watch.feed(route_p, 112, 112)
  expect watch.recognized == [(112, 1)]
}

test "late, repeated and overtaken packets don't count" {
  var watch = Watch.new(2, [route_a, route_b])
  watch.feed(route_a, 0, 8)
  watch.feed(route_b, 10, 19)
  watch.feed(route_a, 9, 9)
  for number in [u64(19), 21, 20] { watch.feed(route_b, number, number) }
  watch.feed(route_b, 22, 199)
  expect watch.candidates == [(0, [1]), (10, [2])] and watch.recognized == [(123, 2)]
}

test "packets count for each of several candidates, but only a sole one is recognized" {
  var watch = Watch.new(2, [route_p, route_q])
  watch.feed_ambiguous()
  expect watch.candidates == [(2, [1, 2])] and watch.recognized == []
  watch.collector.forget_route(2)
  expect watch.collector.recognized() == 1

  // A new rival undoes that, and starts its own count from nothing.
  expect watch.collector.add_route(route_q) == 3 and watch.collector.recognized() is none
  watch.collector.forget_route(1)
  expect watch.collector.candidates() == [3] and watch.collector.recognized() is none
}

test "adding a known route again keeps its count" {
  var watch = Watch.new(1, [route_p])
  watch.feed(route_p, 0, 99)
  expect watch.collector.add_route(route_p) == 1
  watch.feed(route_p, 100, 199)
  expect watch.recognized == [(112, 1)]
}
