#!/bin/sh
# Releases a program that makes every call in the package under `must not panic`, with arguments
# that could be anything. So it has to prove the package's claims for itself.
#
# It does that without proofs/found/, which `stet add` leaves out. A proof that only just passes in
# the package can fail there, and the cure is to give it smaller steps. If a call "may panic", see
# the comment above `must not panic` in routemix.stet.
set -eu

. test/shared/callers.sh

program=$(cat <<END
must not panic

import json
import grid/routemix { Bits, Collector, Label, Packet, Relay, Room, SavedRoutes, Scheme }

pub fn forward(scheme: Scheme, identity: u64, packet: Packet) -> Packet {
  claim if succeeds { result.number == packet.number }

  Relay.new(scheme, identity).forward(packet)
}

pub fn start(scheme: Scheme, limit: Size, number_bits: Bits?, room: Room) -> Collector {
  claim result.known_routes().is_empty()

  Collector.new(scheme, limit, number_bits, room)
}

pub fn follow(edit collector: Collector, packet: Packet) {
  claim if succeeds { collector.route() is not none }

  if collector.observe(packet) is :changed(change) { Console.print("{change}") }
  route = collector.route() else return
  Console.print("{collector.status()}: {route}, without {route.unknown_hops()}")
  Console.print("{route.identities() else []} is {collector.recognized() else 0}")
  Console.print("{collector.candidates()} of {collector.known_routes().size}")
}

pub fn plan(edit collector: Collector, identities: [u64]) -> Label {
  claim if succeeds {
    any route in collector.known_routes() { route.label == result and route.is_planned }
  }

  collector.add_route(identities)
}

pub fn forget(edit collector: Collector, label: Label) {
  claim every route in collector.known_routes() { route.label != label }

  collector.forget_route(label)
}

$mend

pub fn restart(collector: Collector, room: Room) -> Collector {
  claim if room >= collector.known_routes().size { succeeds }
  claim if succeeds { result.save_routes().last_label == collector.save_routes().last_label }

  Collector.restore(collector.scheme, collector.save_routes(), max_known_routes: room)
}

pub fn load(scheme: Scheme, text: Str, room: Room) -> Collector {
  Collector.restore(scheme, json.decode<SavedRoutes>(text), max_known_routes: room)
}

fn main() {
  scheme = Scheme { field_bits: 8, identity_bits: 16 }
  var collector = start(scheme, 64, none, 4)
  label = plan(edit collector, [10])
  follow(edit collector, forward(scheme, 10, Packet { number: 0 }))
  mend(edit collector, 10, 11)
  forget(edit collector, label)
  _ = load(scheme, json.encode(restart(collector, 4).save_routes()), 4)
}
END
)

release every_call "$program"
