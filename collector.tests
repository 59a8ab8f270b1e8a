import random
import ./helpers {
  Watch, byte_scheme, feed, numbers_in, random_route, route_a, route_b, route_c, route_l, route_m,
  route_p, send, with_relay,
}

fn Collector.current(self) -> Route { @route() else panic("no packet has been observed") }

expect Collector.new(byte_scheme).route() is none
expect Collector.new(byte_scheme).status() == :learning

type Dozens = u8 where it <= 70

test "an unchanged route has no wrong hop and no change" (scheme: Scheme, size: Dozens, seed: Int) {
  identities = random_route(scheme, size, seed)
  var collector = Collector.new(scheme), rng = random.new(seed)
  for _ in 0..100 {
    // Drawing the numbers at random loses, repeats and reorders packets.
    packet = send(scheme, identities, u64(rng.below(200)))
    expect collector.observe(packet) is :learned | :agreed
    for hop, known in collector.current().hops { expect known is none or known == identities[hop] }
    expect (collector.status() is :learning) == (collector.current().identities() is none)
  }

  expect collector.current().hops.size == size
}

test "48 relays are partly known after 50 packets, and fully after 150" {
  identities = random_route(byte_scheme, 48, 1)
  var collector = Collector.new(byte_scheme)
  expect feed(edit collector, identities, 0, 49) == []
  expect 0 < collector.current().unknown_hops().size < 48
  expect feed(edit collector, identities, 50, 149) == []
  expect collector.current().identities() == identities
}

test "a route may be empty, loop through a relay, or use the extreme identities" {
  identities: List<u64> = each([], [0], [0, 0, 0], [7, 9, 7, 9], [0xffff, 0])
  var collector = Collector.new(byte_scheme)
  expect feed(edit collector, identities, u64.max_value() - 100, u64.max_value() - 1) == []
  expect collector.current().identities() == identities
}

test "a packet with another hop count starts a new route at once" {
  var collector = Collector.new(byte_scheme)
  _ = feed(edit collector, [10, 20], 0, 99)
  [change] = feed(edit collector, [10, 15, 20], 100, 199) else panic("expected one change")
  expect change.evidence == :different_length and change.previous.hops == [10, 20]
  expect "{change}" == "packet 100 has a hop count of 3, not 2"
  expect collector.current().hops == [10, 15, 20]
}

test "the first packet that shows a swapped relay starts a new route" {
  swapped = each(0, 17, 39)
  before = random_route(byte_scheme, 40, 2)
  var after = copy before
  after[swapped] ^= each(1, 0x8000)

  var collector = Collector.new(byte_scheme), number: u64 = 300
  _ = feed(edit collector, before, 0, 299)
  while send(byte_scheme, before, number) == send(byte_scheme, after, number) { number += 1 }

  [change] = feed(edit collector, after, 300, number) else panic("expected one change")
  :different_field(mismatch) = change.evidence else panic("expected a different field")
  expect change.packet == send(byte_scheme, after, number)
  expect change.previous.identities() == before and change.previous.status == :confirmed
  expect mismatch.expected == send(byte_scheme, before, number).field
  expect mismatch.suspects.has(swapped) and mismatch.suspects.size < before.size

  // The new route knows what that packet says, and nothing from the old route.
  var fresh = Collector.new(byte_scheme)
  _ = fresh.observe(change.packet)
  expect collector.survey == fresh.survey

  expect feed(edit collector, after, number + 1, number + 199) == []
  expect collector.current().identities() == after
}

test "a relay that's swapped while the route is being learned is among the suspects" {
  before = route_p
  after = with_relay(before, hop: 17, identity: 950)
  var collector = Collector.new(Scheme { ..byte_scheme, key: 1 })
  _ = feed(edit collector, before, 0, 59)
  [change] = feed(edit collector, after, 60, 399) else panic("expected one change")
  :different_field(mismatch) = change.evidence else panic("expected a different field")
  expect mismatch.suspects.has(17)
}

type Swaps = List<u8> where it.size <= 6

// Each swap comes after that many packets, so the route may have any status by then.
test "the suspects always include a relay that was swapped" (
  scheme: Scheme,
  size: Dozens,
  swaps: Swaps,
  seed: Int,
) {
  var identities = random_route(scheme, size + 1, seed), rng = random.new(seed)
  var collector = Collector.new(scheme), next: u64 = 0, swapped = Set<Int>()
  for count in swaps + [255] {
    changes = if count == 0 { [] } else { feed(edit collector, identities, next, next + count - 1) }
    for change in changes {
      :different_field(mismatch) = change.evidence else panic("expected a different field")
      expect mismatch.suspects.any(hop => swapped.has(hop))
      swapped = Set()
    }

    next += count
    hop = rng.below(identities.size)
    identities[hop] ^= 1 << rng.below(scheme.identity_bits)
    swapped.add(hop)
  }
}

test "a route that changes while it's being learned ends up right" (seed: Int, switch_at: Dozens) {
  after = random_route(byte_scheme, 20, seed)
  var collector = Collector.new(byte_scheme)
  if switch_at > 0 { _ = feed(edit collector, after.reversed(), 0, switch_at - 1) }
  expect feed(edit collector, after, switch_at, 299).size <= 1
  expect collector.current().identities() == after
}

test "a packet that no route could produce is refused, and changes nothing" {
  scheme = Scheme { field_bits: 8, identity_bits: 12 }
  with_short_piece: u64 = if scheme.plan(0).piece == 1 { 0 } else { 1 }
  packet = each(
    Packet { number: 1 - with_short_piece, hop_count: 40, field: 256 },
    Packet { number: with_short_piece, hop_count: 40, field: 16 },
    Packet { number: 5, hop_count: 0, field: 1 },
  )

  var collector = Collector.new(scheme)
  if each(false, true) { _ = feed(edit collector, [1, 2, 3], 0, 49) }
  before = collector
  expect collector.observe(packet) fails ImpossiblePacket { .. }
  expect collector == before
}

test "stragglers from the old route stay out of the new one" {
  var collector = Collector.new(byte_scheme)
  _ = feed(edit collector, [10, 20], 0, 89)
  [change] = feed(edit collector, [30, 40], 100, 103) else panic("expected one change")

  // The packet that showed the change may itself have been sent both ways.
  for number in 90..=change.packet.number {
    expect collector.observe(send(byte_scheme, [10, 20], number)) == :late
  }

  expect feed(edit collector, [30, 40], 104, 199) == []
  expect collector.current().hops == [30, 40]
}

test "a sensor whose numbers start over is only ignored for a while" {
  limit = each(0, 1, 64, 100)
  var collector = Collector.new(byte_scheme, max_out_of_order: limit)
  _ = feed(edit collector, [10], 1000, 1099)
  _ = feed(edit collector, [10, 20], 1100, 1199)

  [change] = feed(edit collector, [10, 20, 30], 0, 199) else panic("expected one change")
  expect change.packet.number == u64(limit)
  expect collector.current().hops == [10, 20, 30]
}

test "scattered stragglers don't add up to a restart" {
  var collector = Collector.new(byte_scheme, max_out_of_order: 1)
  _ = feed(edit collector, [10], 0, 49)
  for number in u64(100)..150 {
    _ = feed(edit collector, [10, 20], number, number)
    expect collector.observe(send(byte_scheme, [10], number - 50)) == :late
  }
}

test "a straggler doesn't undo a change that came soon after the numbers wrapped" {
  var collector = Collector.new(byte_scheme)
  _ = feed(edit collector, [10, 20], 65_400, 65_535)
  _ = feed(edit collector, [10, 20], 0, 60)
  expect feed(edit collector, [10, 15, 20], 62, 69).size == 1
  expect collector.observe(send(byte_scheme, [10, 20], 61)) == :late
}

// Sends packets until the route is complete, and returns the next number.
fn Collector.complete(edit self, identities: [u64], from: u64) -> u64 {
  var number = from
  while @status() is :learning {
    _ = @observe(send(@scheme, identities, number))
    number += 1
  }

  number
}

test "56 more rounds confirm a complete route, however often a packet is repeated" {
  var collector = Collector.new(byte_scheme)
  next = collector.complete([10, 20, 30], 0)
  for number in next..next + 112 {
    expect collector.status() == :complete
    for _ in 0..3 {
      _ = collector.observe(send(byte_scheme, [10, 20, 30], number))
    }
  }

  expect collector.status() == :confirmed
  [change] = feed(edit collector, [10, 20], 500, 500) else panic("expected one change")
  expect change.previous.status == :confirmed and collector.status() == :learning
}

test "the packet that starts an empty route doesn't count toward confirming it" {
  var collector = Collector.new(byte_scheme)
  _ = feed(edit collector, [], 0, 111)
  expect collector.status() == :complete
  _ = feed(edit collector, [], 112, 112)
  expect collector.status() == :confirmed
}

test "one packet that's repeated without end confirms nothing" {
  var collector = Collector.new(byte_scheme, max_out_of_order: 0)
  packet = send(byte_scheme, [10], collector.complete([10], 0))
  for _ in 0..200 { expect collector.observe(packet) == :agreed }
  expect collector.status() == :complete
}

test "a blend of two routes can be complete, but is dropped before it's confirmed" {
  before = random_route(byte_scheme, 20, 3)
  after = before.reversed()
  var blends = 0
  for key in u64(0)..50 {
    var collector = Collector.new(Scheme { ..byte_scheme, key })
    _ = feed(edit collector, before, 0, 5)
    for change in feed(edit collector, after, 6, 299) {
      expect change.previous.status != :confirmed
      if change.previous.identities() is some(blend) and blend != before { blends += 1 }
    }

    expect collector.status() == :confirmed and collector.current().identities() == after
  }

  expect blends > 0
}

type Few = u8 where it <= 3

test "noise never alters a known hop without a change" (scheme: Scheme, noise: [(u8, Few, Few)]) {
  var collector = Collector.new(scheme, max_out_of_order: 2)
  _ = collector.observe(Packet { number: 0 })
  for (number, hop_count, field) in noise {
    before = collector.current()
    match (collector.observe(Packet { number, hop_count, field }) catch _ { continue }) {
      :changed(change) => expect change.previous == before
      :agreed | :late => expect collector.current().hops == before.hops
      :learned => for hop, known in before.hops {
        expect known is none or collector.current().hops[hop] == known
      }
    }
  }
}

// A run this long looks like a restart of the numbers, so the repeats at its end arrive as newest.
test "a long run of repeats doesn't confirm a blend of two routes" {
  scheme = Scheme { ..byte_scheme, key: 2 }
  before = route_p
  after = List.filled_by(48, hop => u64(501 + hop))
  var collector = Collector.new(scheme)
  for _ in 0..each(4, 20) {
    expect feed(edit collector, before, 0, 9) == [] and feed(edit collector, after, 10, 103) == []
  }

  expect collector.current().hops[..3] == [541, 582, 703]
  expect collector.status() == :complete

  // Packets that are really new expose it.
  [change] = feed(edit collector, after, 104, 399) else panic("expected one change")
  expect change.previous.status == :complete
  expect collector.status() == :confirmed and collector.current().identities() == after
}

test "a route is still confirmed when the numbers start over partway through" {
  restart: u64 = each(0, 40_000, 65_000)
  var collector = Collector.new(byte_scheme)
  _ = collector.complete([10, 20, 30], 65_500)

  // It takes 65 packets to notice the restart, and the 112 after those count.
  _ = feed(edit collector, [10, 20, 30], restart, restart + 65 + 110)
  expect collector.status() == :complete
  _ = feed(edit collector, [10, 20, 30], restart + 65 + 111, restart + 65 + 111)
  expect collector.status() == :confirmed
}

test "one number from the far future doesn't stop a route from being confirmed" {
  var collector = Collector.new(byte_scheme)
  _ = collector.observe(send(byte_scheme, [10, 20, 30], u64.max_value()))
  expect feed(edit collector, [10, 20, 30], 0, 199) == []
  expect collector.status() == :confirmed
}

test "a late packet adds nothing to a new route of any length" {
  size: u8 = each(1, 4, 48, 255)
  after = random_route(byte_scheme, size, 1)
  var collector = Collector.new(byte_scheme)
  _ = feed(edit collector, [], 0, 0)
  expect feed(edit collector, after, 100, 100).size == 1

  // It's set aside whether it would have taught, agreed or contradicted.
  straggler_route = each(after, random_route(byte_scheme, size, 2), [])
  before = collector.survey
  for number in u64(37)..=100 {
    expect collector.observe(send(byte_scheme, straggler_route, number)) == :late
    expect collector.survey == before
  }
}

test "before any change, an overtaken packet that contradicts the route starts a new one" {
  other: List<u64> = each([10], [10, 20, 30], [0x0b0b, 0x1515])
  var collector = Collector.new(byte_scheme), number: u64 = 50
  _ = feed(edit collector, [10, 20], 100, 199)
  while send(byte_scheme, other, number) == send(byte_scheme, [10, 20], number) { number += 1 }
  expect feed(edit collector, other, number, number).size == 1
}

test "copies of one packet aren't taken for a restart" {
  var watch = Watch.new()
  watch.feed(route_a, 0, 198)
  watch.feed(route_b, 200, 399)
  watch.feed(route_b, 399, 399, times: 100)
  watch.feed(route_a, 199, 199, times: 100)
  watch.feed(route_b, 400, 400)
  expect watch.changed_at() == [200] and watch.late == List.filled(100, u64(199))
  expect watch.has_confirmed(route_b)
}

test "a sensor that keeps restarting after one packet hides a change" {
  var watch = Watch.new(4)
  watch.feed(route_a, 0, 199)
  watch.feed(route_b, 200, 399)
  watch.feed(route_c, 0, 0, times: 5000)
  expect watch.changed_at() == [200] and watch.late == List.filled(5000, u64(0))
  expect watch.has_confirmed(route_b) and watch.collector.recognized() == 2
}

test "two old numbers that alternate throw away a confirmed route" {
  var watch = Watch.new(4)
  watch.feed(route_a, 0, 99)
  watch.feed(route_b, 200, 399)
  for _ in 0..32 { watch.feed(route_a, 98, 99) }
  expect watch.late == List.filled_by(64, at => u64(98 + at % 2))
  expect watch.changed_at() == [200] and watch.has_confirmed(route_b)

  watch.feed(route_a, 98, 98)
  expect watch.changed_at() == [200, 98] and watch.collector.status() == :learning
}

test "one straggler from before the collector's first packet throws away a confirmed route" {
  var watch = Watch.new(4)
  watch.feed(route_b, 200, 399)
  expect watch.has_confirmed(route_b)
  watch.feed(route_a, 199, 199)
  expect watch.changed_at() == [199] and watch.collector.status() == :learning
}

test "a stray packet from far ahead makes as many packets late as the limit allows" {
  limit = each(64, 1000, 1_000_000_000)
  var watch = Watch { collector: Collector.new(byte_scheme, max_out_of_order: limit) }
  watch.feed(route_a, 0, 199)
  watch.feed(route_b, 5_000_000, 5_000_000)
  watch.feed(route_a, 200, 50_199)
  expect watch.late == List.filled_by(min(limit, 50_000), at => u64(200 + at))
  if limit < 50_000 {
    expect watch.changed_at() == [5_000_000, u64(200 + limit)] and watch.has_confirmed(route_a)
  } else {
    expect watch.changed_at() == [5_000_000]
      and watch.collector.current().hops == [none, none, none]
  }
}

test "a reset is noticed after as many numbers, though each packet arrives twice" {
  var watch = Watch.new()
  watch.feed(route_a, 0, 199)
  watch.feed(route_b, 200, 399)
  watch.feed(route_b, 0, 99, times: 2)
  expect watch.changed_at() == [200] and watch.late == List.filled_by(128, at => u64(at / 2))
}

test "a refused packet doesn't come between a packet and its copy" {
  var watch = Watch { collector: Collector.new(byte_scheme, max_out_of_order: 0) }
  watch.feed(route_a, 0, 9)
  watch.feed(route_b, 10, 10)
  expect watch.collector.observe(Packet { number: 11, field: 1 }) fails ImpossiblePacket { .. }
  watch.feed(route_a, 10, 10)
  expect watch.changed_at() == [10] and watch.late == [10]
}

test "a number that's too wide is refused, and changes nothing" {
  number_bits: Bits = each(1, 8, 63)
  too_wide = u64(1) << number_bits
  var collector = Collector.new(byte_scheme, number_bits: number_bits)
  if each(true, false) {
    _ = collector.observe(send(byte_scheme, route_a, too_wide - 1))
  }

  before = collector
  number = each(too_wide, u64.max_value())
  expect collector.observe(send(byte_scheme, route_b, number)) fails ImpossiblePacket {
    is_number_too_wide: true,
    ..,
  }

  expect collector == before
}

test "a refusal says whether the number or the field is at fault" {
  var collector = Collector.new(byte_scheme, number_bits: 8), reasons = List<Text>()
  for packet in [Packet { number: 256 }, Packet { number: 255, field: 1 }] {
    _ = collector.observe(packet) catch e { reasons.push("{e}") }
  }

  expect reasons == [
    "the number of packet 256 doesn't fit in number_bits",
    "no route could have produced the field of packet 255",
  ]
}

test "a change just after a wrap is reported at once" {
  var watch = Watch.new(number_bits: 16)
  watch.feed(route_a, 65_000, 65_199)
  watch.feed(route_b, 65_200, 65_535)
  watch.feed(route_b, 0, 4)
  watch.feed(route_a, 5, 299)
  expect watch.changed_at() == [65_200, 5] and watch.late == [] and watch.has_confirmed(route_a)
}

test "a straggler from before a wrap doesn't undo a change at the wrap" {
  number_bits: Bits = each(16, 63, 64)
  last = u64.max_value() >> (64 - number_bits)
  var watch = Watch.new(number_bits: number_bits)
  watch.feed(route_a, last - 235, last - 1)
  watch.feed(route_b, 0, 0)
  watch.feed(route_a, last, last)
  watch.feed(route_b, 1, 299)
  expect watch.changed_at() == [0] and watch.late == [last] and watch.has_confirmed(route_b)
}

test "a number is ahead for half of the range, and behind after that" {
  number_bits: Bits = each(5, 8, 64)
  half_on = 10 + (u64(1) << (number_bits - 1))
  var watch = Watch.new(number_bits: number_bits)
  watch.feed(route_a, 0, 9)
  watch.feed(route_b, 10, 10)

  number = each(half_on, half_on + 1)
  watch.feed(route_b, number, number)
  expect watch.changed_at() == [10] and watch.late == if number == half_on { [] } else { [number] }
}

test "a change's number isn't late when it comes round again" {
  var watch = Watch.new(number_bits: 8)
  watch.feed(route_a, 0, 9)
  watch.feed(route_b, 10, 255)
  watch.feed(route_b, 0, 255)
  watch.feed(route_b, 0, 12)
  watch.feed(route_b, 9, 9)
  expect watch.changed_at() == [10] and watch.late == []
}

test "numbers from an earlier lap don't confirm a route" {
  var watch = Watch.new(number_bits: 6)
  for _ in 0..20 { watch.feed(route_a, 0, 63) }
  expect watch.changed_at() == [] and watch.late == [] and watch.collector.status() == :complete
  expect watch.collector.current().identities() == route_a
}

test "packets after a wrap count toward confirming at once" {
  var watch = Watch.new(number_bits: 16)
  watch.feed([], 10_000, 10_000)

  // A long silence mustn't make the numbers after the wrap look like repeats.
  watch.feed([], 40_000, 40_000)
  watch.feed([], 65_535, 65_535)
  watch.feed([], 0, 108)
  expect watch.collector.status() == :complete
  watch.feed([], 109, 109)
  expect watch.collector.status() == :confirmed
}

test "a reset is still noticed when the width is given" {
  var watch = Watch.new(number_bits: 16)
  watch.feed(route_a, 1000, 1099)
  watch.feed(route_b, 1100, 1199)
  watch.feed(route_a, 0, 299)
  expect watch.changed_at() == [1100, 64] and watch.late == numbers_in(0, 63)
  expect watch.has_confirmed(route_a)
}

// Swaps hop 200 of the longest route after the packet `last`, and returns the change that follows.
fn swap_on_longest_route(last: u64) -> (u64, Mismatch) {
  var collector = Collector.new(byte_scheme)
  _ = feed(edit collector, route_l, 0, last)
  [change] = feed(edit collector, route_m, last + 1, 1099) else panic("expected one change")
  :different_field(mismatch) = change.evidence else panic("expected a different field")
  (change.packet.number, mismatch)
}

test "a swap far along a confirmed route is among the suspects" {
  (number, mismatch) = swap_on_longest_route(999)
  expect number == 1000 and mismatch.expected == 235
  expect mismatch.suspects.size == 133 and mismatch.suspects.has(200)
}

test "all 255 hops are suspects if the route wasn't confirmed" {
  (number, mismatch) = swap_on_longest_route(299)
  expect number == 569 and mismatch.suspects == List.filled_by(255, hop => Int(hop))
}

test "the expected field has all of its 64 bits" {
  var collector = Collector.new(Scheme { field_bits: 64, identity_bits: 64 })
  _ = feed(edit collector, [u64.max_value()], 0, 99)
  [change] = feed(edit collector, [5], 100, 100) else panic("expected one change")
  expect change.evidence == :different_field(Mismatch { expected: u64.max_value(), suspects: [0] })
}
