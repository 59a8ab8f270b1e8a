// Proves the rules of the known routes, over any run of packets and of the caller's other calls.

import ../collector { Change, Collector, Outcome }
import ../known_routes { KnownRoute, Label, Room }
import ../numbering { numbers_stay_used }
import ../relay { Packet }
import ../route { Route, Status }
import ../scheme { Bits, Scheme }
import ./runs { BrokenRule, Call, make_call }
import ./sending { would_send }
import ./tally { Tally }

// `packets` are the current route's, as in watch_route.stet's Report.
pub data Shortlist { known: List<KnownRoute>, candidates: List<Label>, packets: List<Packet> }

// Whatever arrives, and whenever routes are added, forgotten or altered, the candidates are just
// the known routes that would have sent all of the current route's packets.
pub fn watch_candidates(
  scheme: Scheme,
  calls: [Call],
  max_out_of_order: Size,
  number_bits: Bits?,
  room: Room,
) -> Shortlist {
  claim every route in result.known {
    result.candidates.has(route.label)
      == (result.packets.size > 0 and would_send(scheme, route.identities, result.packets))
  }

  claim every label in result.candidates {
    any route in result.known { route.label == label }
  }

  claim result.known.size <= room

  var collector = Collector.new(scheme, max_out_of_order, number_bits, room)
  var packets = List<Packet>()
  for call in calls {
    invariant collector.has_route() == (packets.size > 0)
    invariant every identities: [u64] {
      collector.fits(identities) == would_send(scheme, identities, packets)
    }

    :observed(packet, outcome) = make_call(edit collector, call) else continue
    match outcome {
      :learned | :agreed => packets.push(packet)
      :changed(_) => packets = [packet]
      :late => {}
    }
  }

  Shortlist { known: collector.known_routes(), candidates: collector.candidates(), packets }
}

// What became of one label. The counts are a Tally's, of the current route's packets since the
// label was given out and since its route was last altered, without the packet that started that
// route.
pub data Sighting {
  status: Status,
  candidates: List<Label>,
  is_recognized: Bool,
  unrepeated: Int,
  rising: Int,
}

// Only a sole candidate is recognized, and repeats never count toward it. Without a width, 56
// rounds of rising numbers are always enough.
pub fn watch_label(
  scheme: Scheme,
  calls: [Call],
  max_out_of_order: Size,
  number_bits: Bits?,
  room: Room,
  label: Label,
) -> Sighting {
  spec needed = 56 * scheme.piece_count()
  claim if result.is_recognized {
    result.candidates == [label] and (result.status is :confirmed or result.unrepeated >= needed)
  }

  claim if result.candidates == [label]
      and (result.status is :confirmed or (number_bits is none and result.rising >= needed)) {
    result.is_recognized
  }

  var collector = Collector.new(scheme, max_out_of_order, number_bits, room), tally = Tally.new()
  for call in calls {
    invariant collector.scheme == scheme and collector.numbering.counter.bits == number_bits
    invariant tally.is_followed_by(collector)
    invariant label <= collector.known.last_label or tally.rising == 0
    invariant collector.has_route() or every entry in collector.known.entries { entry.counted == 0 }
    invariant every entry in collector.known.entries {
      if entry.label == label and entry.is_candidate {
        entry.counted <= tally.unrepeated
          and (number_bits is not none or entry.counted >= min(tally.rising, needed))
      }
    }

    is_counted = label <= collector.known.last_label and collector.survey is not none
    spec was = collector.numbering
    reply = make_call(edit collector, call)
    if reply is :altered(labels) and labels.has(label) { tally.reset_counts() }

    :observed(packet, outcome) = reply else continue
    proof if outcome is not :changed(_) {
      numbers_stay_used(was, collector.numbering, packet.number)
    }

    tally.note(packet.number, outcome, is_counted)
  }

  Sighting {
    status: collector.status(),
    candidates: collector.candidates(),
    is_recognized: collector.recognized() == label,
    unrepeated: tally.unrepeated,
    rising: tally.rising,
  }
}

// Once an identity has been replaced by another, only a route that has become known since can have
// it, which is one with a later label. This stops if it's named as the spare in a replacement.
pub fn watch_failed_relay(
  take collector: Collector,
  failed: u64,
  spare: u64,
  calls: [Call],
) -> List<KnownRoute> {
  proved require failed != spare
  claim if succeeds {
    every route in result {
      route.label > old collector.known.last_label or not route.identities.has(failed)
    }
  }

  spec last_label = collector.known.last_label
  _ = collector.replace_identity(failed, spare)
  for call in calls {
    invariant collector.known.last_label >= last_label
    invariant every entry in collector.known.entries {
      entry.label > last_label or not entry.identities.has(failed)
    }

    if call is :replace_identity(_, later_spare) and later_spare == failed { break }
    _ = make_call(edit collector, call)
  }

  collector.known_routes()
}

// If the failed relay was at a known hop or in a candidate when it was replaced, the current route
// is out of date. No route is then remembered until the next change, whatever else is called, so
// any route with a later label was added by the caller. This returns none if it isn't out of date.
pub fn watch_out_of_date_route(
  take collector: Collector,
  failed: u64,
  spare: u64,
  calls: [Call],
) -> List<KnownRoute>? {
  proved require failed != spare
  claim if succeeds and result is some(known) {
    every route in known {
      route.label <= old collector.known.last_label or route.is_planned
    }
  }

  candidates = collector.candidates()
  is_at_hop = collector.route() is some(route) and route.hops.has(failed)
  is_in_candidate = collector.known_routes()
    .any(known => { candidates.has(known.label) and known.identities.has(failed) })

  if not is_at_hop and not is_in_candidate { return none }

  spec last_label = collector.known.last_label
  _ = collector.replace_identity(failed, spare)
  for call in calls {
    invariant collector.is_out_of_date
    invariant every label in collector.known.giving_way { label <= last_label }

    spec was = collector.known
    reply = make_call(edit collector, call)
    prove every label in collector.known.giving_way { was.giving_way.has(label) }
    if reply is :observed(_, :changed(_)) { break }
  }

  collector.known_routes()
}

// `altered` has the labels that any replacement returned.
pub data Sequel { known: List<KnownRoute>, altered: List<Label> }

// What a collector saves can be restored in any room that holds it. Whatever then happens, a label
// from before saving only names the route that it named then, or what a replacement made of that.
pub fn watch_restored_labels(saver: Collector, room: Room, calls: [Call]) -> Sequel {
  claim succeeds == (saver.known.entries.size <= room)
  claim if succeeds {
    every route in result.known {
      route.label > saver.known.last_label
        or saver.known.holds(route.label, route.identities)
        or (saver.known.has(route.label) and result.altered.has(route.label))
    }
  }

  var collector = Collector.restore(saver.scheme, saver.save_routes(), max_known_routes: room)
  var altered = List<Label>()
  for call in calls {
    invariant collector.known.last_label >= saver.known.last_label
    invariant every entry in collector.known.entries {
      entry.label > saver.known.last_label
        or saver.known.holds(entry.label, entry.identities)
        or (saver.known.has(entry.label) and altered.has(entry.label))
    }

    if make_call(edit collector, call) is :altered(labels) { altered += labels }
  }

  Sequel { known: collector.known_routes(), altered }
}

// Known routes alter nothing else. A collector with any room, whose caller adds, forgets and
// alters any routes, says just what one with none does, apart from the label in a change.
pub fn watch_twins(
  scheme: Scheme,
  calls: [Call],
  max_out_of_order: Size,
  number_bits: Bits?,
  room: Room,
) -> Route? {
  claim succeeds

  var collector = Collector.new(scheme, max_out_of_order, number_bits, room)
  var twin = Collector.new(scheme, max_out_of_order, number_bits)
  for call in calls {
    invariant collector.scheme == twin.scheme and collector.numbering == twin.numbering
    invariant collector.survey == twin.survey

    // The twin is only given the packets.
    if call is :observe(packet) {
      outcome = unlabeled_outcome(edit collector, packet)
      twin_outcome = unlabeled_outcome(edit twin, packet)

      // Neither the numbering nor the survey ever reads the known routes.
      prove collector.numbering == twin.numbering and collector.survey == twin.survey
      if outcome != twin_outcome { fail BrokenRule {} }
    } else {
      _ = make_call(edit collector, call)
    }

    if collector.route() != twin.route() or collector.status() != twin.status() {
      fail BrokenRule {}
    }
  }

  collector.route()
}

// This is none if the packet is refused.
fn unlabeled_outcome(edit collector: Collector, packet: Packet) -> Outcome? {
  outcome = collector.observe(packet) catch _ { return none }
  :changed(change) = outcome else return outcome
  Outcome.changed(Change { ..change, recognized: none })
}
