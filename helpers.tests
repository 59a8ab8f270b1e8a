// What the other tests share: a scheme, some routes, and ways to send packets along them.

import random
import ./collector { Change, Collector }
import ./known_routes { KnownRoute, Label, Room }
import ./relay { Packet, Relay }
import ./scheme { Bits, Scheme }

pub const byte_scheme = Scheme { field_bits: 8, identity_bits: 16 }

pub const route_a: List<u64> = [10, 20]
pub const route_b: List<u64> = [10, 15, 20]
pub const route_c: List<u64> = [10, 30]

pub const route_p = line_of(48)
pub const route_q = with_relay(route_p, hop: 20, identity: 950)
pub const route_s = with_relay(route_p, hop: 9, identity: 777)  // 777 is the spare for 310.

pub const route_l = line_of(255)
pub const route_m = with_relay(route_l, hop: 200, identity: 950)

// The relays 301, 302 and so on.
pub fn line_of(hop_count: Size) -> List<u64> { List.filled_by(hop_count, hop => u64(301 + hop)) }

pub fn with_relay(take identities: List<u64>, hop: Size, identity: u64) -> List<u64> {
  identities[hop] = identity
  identities
}

pub fn random_route(scheme: Scheme, hop_count: u8, seed: Int) -> List<u64> {
  var rng = random.new(seed)
  List.filled_by(hop_count, _ => rng.next() >> (64 - scheme.identity_bits))
}

pub fn send(scheme: Scheme, identities: [u64], number: u64) -> Packet {
  var packet = Packet { number }
  for identity in identities { packet = Relay.new(scheme, identity).forward(packet) }
  packet
}

pub fn with_room(room: Room) -> Collector { Collector.new(byte_scheme, max_known_routes: room) }

pub fn planned(label: Label, identities: [u64]) -> KnownRoute {
  KnownRoute { label, identities, is_planned: true }
}

pub fn remembered(label: Label, identities: [u64]) -> KnownRoute {
  KnownRoute { label, identities, is_planned: false }
}

// The value that all of these are, if they agree.
pub fn unanimous(values: [u64]) -> u64? {
  if values.all(value => value == values[0]) { values[0] } else { none }
}

// Like every range of packets in these helpers, this includes both ends.
pub fn numbers_in(first: u64, last: u64) -> List<u64> {
  List.filled_by(Int(last - first) + 1, at => first + u64(at))
}

// Sends the packets from `first` to `last` along a route, and returns the changes that they cause.
pub fn feed(edit collector: Collector, identities: [u64], first: u64, last: u64) -> List<Change> {
  var changes = List<Change>()
  for number in first..=last {
    outcome = collector.observe(send(collector.scheme, identities, number))
    if outcome is :changed(change) { changes.push(change) }
  }

  changes
}

// A collector that has had packets 0 to 99 along this route.
pub fn collector_of(identities: [u64], number_bits: Bits? = none) -> Collector {
  var collector = Collector.new(byte_scheme, number_bits: number_bits)
  _ = feed(edit collector, identities, 0, 99)
  collector
}

// A collector, with the number of each packet at which it had something new to say.
pub data Watch {
  collector: Collector,
  late: List<u64> = [],
  changes: List<(u64, Label?)> = [],  // Each has the label that was recognized before it.
  confirmed: List<u64> = [],
  candidates: List<(u64, List<Label>)> = [],
  recognized: List<(u64, Label?)> = [],
}

pub fn Watch.new(room: Room = 0, routes: [List<u64>] = [], number_bits: Bits? = none) -> Watch {
  var collector = Collector.new(byte_scheme, number_bits: number_bits, max_known_routes: room)
  for route in routes { _ = collector.add_route(route) }
  Watch { collector }
}

// Sends the packets that `feed` would, each `times` times running, and records what each one does.
pub fn Watch.feed(edit self, identities: [u64], first: u64, last: u64, times: Size = 1) {
  for number in first..=last {
    for _ in 0..times { @record(send(@collector.scheme, identities, number)) }
  }
}

fn Watch.record(edit self, packet: Packet) {
  number = packet.number
  before = @collector
  match @collector.observe(packet) {
    :changed(change) => @changes.push((number, change.recognized))
    :late => @late.push(number)
    :learned | :agreed => {}
  }

  if @collector.status() is :confirmed and before.status() is not :confirmed {
    @confirmed.push(number)
  }

  if @collector.candidates() != before.candidates() {
    @candidates.push((number, @collector.candidates()))
  }

  if @collector.recognized() != before.recognized() {
    @recognized.push((number, @collector.recognized()))
  }
}

// Sends the packets among the first 210 that P and Q give the same field.
pub fn Watch.feed_ambiguous(edit self) {
  numbers = numbers_in(0, 209)
    .filter(number => send(byte_scheme, route_p, number) == send(byte_scheme, route_q, number))
  expect numbers.size == 150 and numbers[..5] == [2, 3, 4, 6, 7]
  for number in numbers { @feed(route_p, number, number) }
}

pub fn Watch.changed_at(self) -> List<u64> { @changes.map(((number, _)) => number) }

pub fn Watch.unknown_hops(self) -> Int? { @collector.route()?.unknown_hops().size }

pub fn Watch.has_confirmed(self, identities: [u64]) -> Bool {
  @collector.status() is :confirmed and @collector.route()?.identities() == identities
}
