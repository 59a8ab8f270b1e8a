// This file is only here for its proofs, which are about several calls together. The package's
// users can't import it.

import ./collector { Change, Collector, Mismatch, Outcome }
import ./hop_set { HopSet }
import ./known_routes { KnownRoute, Label, Room }
import ./numbering { numbers_stay_used }
import ./peeler {
  fits_mask, xor_of, xor_of_nothing, xor_of_same_pieces, xor_of_one, xor_of_toggled,
}
import ./relay { Packet, Relay }
import ./route { Route, Status }
import ./scheme { Bits, Piece, Plan, Scheme, fits_in }
import ./survey { Clue, some_real_route_fits }
import ./timeline { Sent, Stamp, Timeline, range_of, stays_in_step }

// On an unchanged route, no packet is refused or set aside, no change is reported, and every known
// hop is correct. A hop is only unknown if the same packets could have come through another relay
// there. The numbers can be any list, so packets may be lost, repeated or reordered.
pub fn watch_unchanged_route(
  scheme: Scheme,
  identities: [u64],
  numbers: [u64],
  max_out_of_order: Size,
  number_bits: Bits? = none,
) -> Route? {
  proved require scheme.allows(identities)
  proved require every number in numbers { fits_in(number, number_bits else 64) }
  claim succeeds
  claim if succeeds {
    if result is some(route) { route.is_true_of(identities) } else { numbers.is_empty() }
  }

  claim if succeeds and result is some(route) {
    every hop, known in route.hops {
      known is not none or any other: [u64] {
        looks_the_same(scheme, identities, other, numbers) and other[hop] != identities[hop]
      }
    }
  }

  var collector = Collector.new(scheme, max_out_of_order, number_bits)
  for at, number in numbers {
    invariant collector.scheme == scheme and collector.fits(identities)
    invariant collector.numbering.changed_at is none
    invariant collector.numbering.counter.bits == number_bits
    invariant every other: [u64] {
      if collector.has_route() and collector.fits(other) {
        looks_the_same(scheme, identities, other, numbers[..at])
      }
    }

    invariant collector.has_route() == (at > 0)

    outcome = collector.observe(send(scheme, identities, number))
    if outcome is :changed(_) | :late { fail FalseAlarm {} }
  }

  collector.route()
}

// The same holds after a change, whatever the collector had been given before. While packets keep
// to one route, it reports at most one change, and from then on every known hop is correct. This
// returns none if it reported no change.
pub fn watch_new_route(take collector: Collector, identities: [u64], numbers: [u64]) -> Route? {
  proved require collector.scheme.allows(identities)
  proved require every number in numbers { collector.accepts(number) }
  claim succeeds
  claim if succeeds and result is some(route) { route.is_true_of(identities) }

  scheme = collector.scheme
  var has_changed = false
  for number in numbers {
    invariant collector.scheme == scheme and (not has_changed or collector.fits(identities))

    if collector.observe(send(scheme, identities, number)) is :changed(_) {
      if has_changed { fail FalseAlarm {} }
      has_changed = true
    }
  }

  if has_changed { collector.route() } else { none }
}

// It also holds among stragglers from the old route, which are the packets sent before `first_new`.
// Once the new route's packet `showing` has been reported as a change, they do no harm, until a run
// of packets is behind the newest for long enough to look like a restart, or one is out of reach.
// The timeline begins at `showing`, so nothing that came before the change can end this early.
pub fn watch_with_stragglers(
  take collector: Collector,
  old_route: [u64],
  new_route: [u64],
  first_new: i128,
  showing: Stamp,
  stamps: [Stamp],
) -> Route? {
  proved require collector.scheme.allows(old_route) and collector.scheme.allows(new_route)
  proved require showing.time(collector.numbering.counter.bits) >= first_new
  proved require every stamp in stamps { collector.accepts(stamp.number) }
  proved require collector.accepts(showing.number)
  claim succeeds
  claim if succeeds and result is some(route) { route.is_true_of(new_route) }

  scheme = collector.scheme
  if collector.observe(send(scheme, new_route, showing.number)) is not :changed(_) { return none }

  var timeline = Timeline.from_change(collector, showing)
  for stamp in stamps {
    invariant collector.scheme == scheme and collector.fits(new_route)
    invariant timeline.is_followed_by(collector.numbering) and timeline.change == showing
    invariant timeline.bits == old collector.numbering.counter.bits

    if not timeline.reaches(stamp) or timeline.restarts_at(stamp) { break }

    spec was = collector.numbering
    route = if stamp.time(timeline.bits) < first_new { old_route } else { new_route }
    outcome = collector.observe(send(scheme, route, stamp.number))
    proof stays_in_step(timeline, stamp, was, collector.numbering)
    if outcome is :changed(_) { fail FalseAlarm {} }
    timeline = timeline.after(stamp)
  }

  collector.route()
}

// From any change on, a packet is late just when it was sent no later than the one that showed the
// last change, and there has been no restart since. That holds however often the counter wraps, and
// whatever the packets say, until one is out of reach. This returns how many were late.
pub fn watch_late_packets(take collector: Collector, showing: Sent, arrivals: [Sent]) -> Int {
  claim never fails Misjudged

  if collector.observe(showing.packet) is not :changed(_) { return 0 }

  var timeline = Timeline.from_change(collector, showing.stamp()), late = 0
  for sent in arrivals {
    // The numbers alone keep the collector in step with the true times.
    invariant timeline.is_followed_by(collector.numbering)

    if not timeline.reaches(sent.stamp()) { break }

    spec was = collector.numbering
    outcome = collector.observe(sent.packet) catch _ { continue }
    proof stays_in_step(timeline, sent.stamp(), was, collector.numbering)
    timeline = timeline.after(sent.stamp())

    if (outcome is :late) != timeline.is_before_change(sent.stamp()) { fail Misjudged {} }
    if outcome is :late { late += 1 }
    if outcome is :changed(_) { timeline = Timeline.from_change(collector, sent.stamp()) }
  }

  late
}

pub data Misjudged {}

// Whatever came before a packet, its copies report no change and forget none, however many there
// are. Nor do they bring a restart nearer or put one off. The packet itself may be refused.
pub fn watch_copies(edit collector: Collector, packet: Packet, copies: Size) {
  claim never fails FalseAlarm

  _ = collector.observe(packet)
  numbering = collector.numbering
  spec scheme = collector.scheme
  for _ in 0..copies {
    invariant collector.numbering == numbering and collector.scheme == scheme
    invariant numbering.is_late(packet.number) or every identities: [u64] {
      if collector.fits(identities) {
        packet.hop_count == identities.size and Clue.new(scheme, packet).fits(scheme, identities)
      }
    }

    proof if collector.survey is some(current) { some_real_route_fits(current) }
    if collector.observe(packet) is :changed(_) { fail FalseAlarm {} }
    if collector.numbering != numbering { fail FalseAlarm {} }
  }
}

pub data FalseAlarm {}

// If the collector's route is true of `old_route`, and a packet through `new_route` contradicts its
// field, the evidence is true of them: real relays on the old route give the `expected` field, and
// one of the `suspects` has another relay. This returns none if there's no such evidence.
pub fn watch_evidence(
  take collector: Collector,
  old_route: [u64],
  new_route: [u64],
  number: u64,
) -> Mismatch? {
  proved require collector.scheme.allows(new_route) and collector.fits(old_route)
  claim if succeeds and result is some(mismatch) {
    mismatch.expected == field_from(old collector.scheme, old_route, number)
  }

  claim if succeeds and result is some(mismatch) {
    old_route.size == new_route.size and any hop in mismatch.suspects {
      0 <= hop < old_route.size and old_route[hop] != new_route[hop]
    }
  }

  scheme = collector.scheme
  packet = send(scheme, new_route, number)
  :changed(change) = collector.observe(packet) else return none
  :different_field(mismatch) = change.evidence else return none

  spec clue = Clue.new(scheme, packet)
  proof xor_of_same_pieces(
    clue.mixture.hops,
    scheme.pieces_of(old_route, clue.piece),
    scheme.pieces_of(new_route, clue.piece),
  )
  mismatch
}

// A route, and the packets that it was built from: those since the last change, with the one that
// showed it, and without any that were late or refused.
pub data Report { route: Route, packets: List<Packet> }

// Whatever arrives, even noise, the collector reports just what its route's packets settle.
pub fn watch_any_packets(
  scheme: Scheme,
  arrivals: [Packet],
  max_out_of_order: Size,
  number_bits: Bits? = none,
) -> Report? {
  // Some real route would have sent them all, so none of them contradicts the rest.
  claim if result is some(report) {
    any identities: [u64] { would_send(scheme, identities, report.packets) }
  }

  // A known hop is the same on every such route, so no other packet had a say in it.
  claim if result is some(report) {
    every identities: [u64] {
      if would_send(scheme, identities, report.packets) { report.route.is_true_of(identities) }
    }
  }

  // An unknown hop differs between two such routes.
  claim if result is some(report) {
    every hop, known in report.route.hops {
      known is not none or any one: [u64], other: [u64] {
        would_send(scheme, one, report.packets)
          and would_send(scheme, other, report.packets)
          and hop < min(one.size, other.size)
          and one[hop] != other[hop]
      }
    }
  }

  var collector = Collector.new(scheme, max_out_of_order, number_bits), packets = List<Packet>()
  for packet in arrivals {
    invariant every identities: [u64] {
      collector.fits(identities) == would_send(scheme, identities, packets)
    }

    match (collector.observe(packet) catch _ { continue }) {
      :learned | :agreed => packets.push(packet)
      :changed(_) => packets = [packet]
      :late => {}
    }
  }

  proof if collector.survey is some(current) { some_real_route_fits(current) }
  Report { route: try collector.route(), packets }
}

// Counts of the packets that agreed with the current route after it was complete.
pub data Agreement {
  status: Status,
  unrepeated: Int,  // Those with a number that none of the route's earlier packets had.
  rising: Int,      // Those with a higher number than any packet before them.
}

// Repeats never confirm a route, however long they go on and on whichever lap of the counter.
// Without a width, 56 rounds of rising numbers always do.
pub fn watch_status(
  scheme: Scheme,
  arrivals: [Packet],
  max_out_of_order: Size,
  number_bits: Bits? = none,
) -> Agreement {
  claim if result.status is :confirmed { result.unrepeated >= 56 * scheme.piece_count() }
  claim if number_bits is none and result.rising >= 56 * scheme.piece_count() {
    result.status is :confirmed
  }

  var collector = Collector.new(scheme, max_out_of_order, number_bits), numbers = Set<u64>()
  var unrepeated = 0, rising = 0, highest: u64 = 0
  for at, packet in arrivals {
    invariant collector.scheme == scheme and 0 <= rising <= at and 0 <= unrepeated <= at
    invariant collector.numbering.counter.bits == number_bits
    invariant if collector.numbering.newest is some(newest) { newest <= highest }

    invariant if collector.survey is some(current) {
      current.confirmations <= unrepeated
        and collector.numbering.newest is not none
        and (number_bits is not none
          or rising <= current.confirmations
          or current.status() is :confirmed)
        and (rising == 0 or current.status() is not :learning)
        and current.seen.highest <= highest
        and every number in numbers {
          current.seen.may_have(number)
            and collector.accepts(number)
            and not collector.numbering.is_unused(number)
        }
    } else {
      rising == 0 and numbers.is_empty()
    }

    was_complete = collector.status() is not :learning
    spec was = collector.numbering
    outcome = collector.observe(packet) catch _ { continue }
    proof if outcome is not :changed(_) {
      numbers_stay_used(was, collector.numbering, packet.number)
    }

    match outcome {
      :learned => numbers.add(packet.number)
      :agreed => {
        if was_complete and not numbers.has(packet.number) { unrepeated += 1 }
        if was_complete and packet.number > highest { rising += 1 }
        numbers.add(packet.number)
      }
      :changed(_) => {
        numbers = Set.of([packet.number])
        unrepeated = 0
        rising = 0
      }
      :late => {}
    }

    highest = max(highest, packet.number)
  }

  Agreement { status: collector.status(), unrepeated, rising }
}

// With a width, 56 rounds of new packets always confirm a route too, wherever a wrap falls among
// them. `rising` counts those that are ahead of the newest, and less than a lap from the route's
// earliest packet. This stops at a restart, or at a packet that's out of reach.
pub fn watch_first_lap(
  scheme: Scheme,
  number_bits: Bits,
  max_out_of_order: Size,
  first: Sent,
  arrivals: [Sent],
) -> Progress {
  claim if succeeds and result.rising >= 56 * scheme.piece_count() { result.status is :confirmed }

  var collector = Collector.new(scheme, max_out_of_order, number_bits)
  _ = collector.observe(first.packet)

  var timeline = Timeline.from_first(collector, first.stamp())
  var earliest = first.stamp().time(number_bits), rising = 0
  for at, sent in arrivals {
    invariant collector.scheme == scheme and 0 <= rising <= at
    invariant timeline.is_followed_by(collector.numbering) and timeline.bits == number_bits
    invariant earliest <= timeline.newest.time(number_bits)
    invariant timeline.newest.time(number_bits) + collector.numbering.lap_left
      >= earliest + range_of(number_bits) - 1
    invariant collector.survey is some(current)
      and (rising <= current.confirmations or current.status() is :confirmed)
      and (rising == 0 or current.status() is not :learning)

    stamp = sent.stamp()
    if not timeline.reaches(stamp) or timeline.restarts_at(stamp) { break }

    time = stamp.time(number_bits)
    is_rising = timeline.newest.time(number_bits) < time < earliest + range_of(number_bits)
    was_complete = collector.status() is not :learning

    spec was = collector.numbering
    outcome = collector.observe(sent.packet) catch _ { continue }
    proof stays_in_step(timeline, stamp, was, collector.numbering)
    timeline = timeline.after(stamp)

    match outcome {
      :learned | :agreed => {
        if was_complete and is_rising { rising += 1 }
        earliest = min(earliest, time)
      }
      :changed(_) => {
        timeline = Timeline.from_change(collector, stamp)
        earliest = time
        rising = 0
      }
      :late => {}
    }
  }

  Progress { status: collector.status(), rising }
}

pub data Progress { status: Status, rising: Int }

// What a caller can do to a collector.
pub type Call =
  | observe(Packet)
  | add_route(List<u64>)
  | forget_route(Label)
  | replace_identity(u64, u64)

// Adds, forgets or alters routes, which may be refused.
fn run_errand(edit collector: Collector, call: Call) {
  match call {
    :observe(_) => {}
    :add_route(identities) => _ = collector.add_route(identities) catch _ { return }
    :forget_route(label) => collector.forget_route(label) catch _ { return }
    :replace_identity(failed, spare) => {
      _ = collector.replace_identity(failed, spare) catch _ { return }
    }
  }
}

// `packets` are the current route's, as in a Report.
pub data Shortlist { known: List<KnownRoute>, candidates: List<Label>, packets: List<Packet> }

// Whatever arrives, and whenever routes are added, forgotten or altered, the candidates are just
// the known routes that would have sent all of the current route's packets.
pub fn watch_candidates(
  scheme: Scheme,
  calls: [Call],
  max_out_of_order: Size,
  number_bits: Bits?,
  room: Room,
) -> Shortlist {
  claim every route in result.known {
    result.candidates.has(route.label)
      == (result.packets.size > 0 and would_send(scheme, route.identities, result.packets))
  }

  claim every label in result.candidates {
    any route in result.known { route.label == label }
  }

  claim result.known.size <= room

  var collector = Collector.new(scheme, max_out_of_order, number_bits, room)
  var packets = List<Packet>()
  for call in calls {
    invariant collector.has_route() == (packets.size > 0)
    invariant every identities: [u64] {
      collector.fits(identities) == would_send(scheme, identities, packets)
    }

    :observe(packet) = call else {
      run_errand(edit collector, call)
      continue
    }

    match (collector.observe(packet) catch _ { continue }) {
      :learned | :agreed => packets.push(packet)
      :changed(_) => packets = [packet]
      :late => {}
    }
  }

  Shortlist { known: collector.known_routes(), candidates: collector.candidates(), packets }
}

// What became of one label. The counts are of the current route's packets since the label was given
// out and since its route was last altered, without the packet that started that route.
pub data Sighting {
  status: Status,
  candidates: List<Label>,
  is_recognized: Bool,
  unrepeated: Int,  // Those with a number that none of the route's earlier packets had.
  rising: Int,      // Those with a higher number than any packet before them.
}

// Only a sole candidate is recognized, and repeats never count toward it. Without a width, 56
// rounds of rising numbers are always enough.
pub fn watch_label(
  scheme: Scheme,
  calls: [Call],
  max_out_of_order: Size,
  number_bits: Bits?,
  room: Room,
  label: Label,
) -> Sighting {
  spec needed = 56 * scheme.piece_count()
  claim if result.is_recognized {
    result.candidates == [label] and (result.status is :confirmed or result.unrepeated >= needed)
  }

  claim if result.candidates == [label]
      and (result.status is :confirmed or (number_bits is none and result.rising >= needed)) {
    result.is_recognized
  }

  var collector = Collector.new(scheme, max_out_of_order, number_bits, room), numbers = Set<u64>()
  var unrepeated = 0, rising = 0, highest: u64 = 0
  for at, call in calls {
    invariant collector.scheme == scheme and 0 <= rising <= at and 0 <= unrepeated <= at
    invariant collector.numbering.counter.bits == number_bits
    invariant if collector.numbering.newest is some(newest) { newest <= highest }
    invariant label <= collector.known.last_label or rising == 0
    invariant every entry in collector.known.entries {
      if entry.label == label and entry.is_candidate {
        entry.counted <= unrepeated
          and (number_bits is not none or entry.counted >= min(rising, needed))
      }
    }

    invariant if collector.survey is some(current) {
      collector.numbering.newest is not none
        and current.seen.highest <= highest
        and every number in numbers {
          current.seen.may_have(number)
            and collector.accepts(number)
            and not collector.numbering.is_unused(number)
        }
    } else {
      rising == 0
        and numbers.is_empty()
        and every entry in collector.known.entries { entry.counted == 0 }
    }

    if call is :replace_identity(failed, spare) {
      altered = collector.replace_identity(failed, spare) catch _ { continue }
      if altered.has(label) {
        unrepeated = 0
        rising = 0
      }

      continue
    }

    :observe(packet) = call else {
      run_errand(edit collector, call)
      continue
    }

    is_followed = label <= collector.known.last_label and collector.survey is not none
    spec was = collector.numbering
    outcome = collector.observe(packet) catch _ { continue }
    proof if outcome is not :changed(_) {
      numbers_stay_used(was, collector.numbering, packet.number)
    }

    match outcome {
      :learned | :agreed => {
        if is_followed and not numbers.has(packet.number) { unrepeated += 1 }
        if is_followed and packet.number > highest { rising += 1 }
        numbers.add(packet.number)
      }
      :changed(_) => {
        numbers = Set.of([packet.number])
        unrepeated = 0
        rising = 0
      }
      :late => {}
    }

    highest = max(highest, packet.number)
  }

  Sighting {
    status: collector.status(),
    candidates: collector.candidates(),
    is_recognized: collector.recognized() == label,
    unrepeated,
    rising,
  }
}

// Once an identity has been replaced by another, only a route that has become known since can have
// it, which is one with a later label. This stops if it's named as the spare in a replacement.
pub fn watch_failed_relay(
  take collector: Collector,
  failed: u64,
  spare: u64,
  calls: [Call],
) -> List<KnownRoute> {
  proved require failed != spare
  claim if succeeds {
    every route in result {
      route.label > old collector.known.last_label or not route.identities.has(failed)
    }
  }

  spec last_label = collector.known.last_label
  _ = collector.replace_identity(failed, spare)
  for call in calls {
    invariant collector.known.last_label >= last_label
    invariant every entry in collector.known.entries {
      entry.label > last_label or not entry.identities.has(failed)
    }

    if call is :replace_identity(_, later_spare) and later_spare == failed { break }

    if call is :observe(packet) {
      _ = collector.observe(packet) catch _ { continue }
    } else {
      run_errand(edit collector, call)
    }
  }

  collector.known_routes()
}

// If the failed relay was at a known hop or in a candidate when it was replaced, the current route
// is out of date. No route is then remembered until the next change, whatever else is called, so
// any route with a later label was added by the caller. This returns none if it isn't out of date.
pub fn watch_out_of_date_route(
  take collector: Collector,
  failed: u64,
  spare: u64,
  calls: [Call],
) -> List<KnownRoute>? {
  proved require failed != spare
  claim if succeeds and result is some(known) {
    every route in known {
      route.label <= old collector.known.last_label or route.is_planned
    }
  }

  candidates = collector.candidates()
  is_at_hop = collector.route() is some(route) and route.hops.has(failed)
  is_in_candidate = collector.known_routes()
    .any(known => { candidates.has(known.label) and known.identities.has(failed) })

  if not is_at_hop and not is_in_candidate { return none }

  spec last_label = collector.known.last_label
  _ = collector.replace_identity(failed, spare)
  for call in calls {
    invariant collector.is_out_of_date
    invariant every label in collector.known.giving_way { label <= last_label }

    if call is :observe(packet) {
      spec was = collector.known
      outcome = collector.observe(packet) catch _ { continue }
      prove every label in collector.known.giving_way { was.giving_way.has(label) }
      if outcome is :changed(_) { break }
    } else {
      run_errand(edit collector, call)
    }
  }

  collector.known_routes()
}

// `altered` has the labels that any replacement returned.
pub data Sequel { known: List<KnownRoute>, altered: List<Label> }

// What a collector saves can be restored in any room that holds it. Whatever then happens, a label
// from before saving only names the route that it named then, or what a replacement made of that.
pub fn watch_restored_labels(saver: Collector, room: Room, calls: [Call]) -> Sequel {
  claim succeeds == (saver.known.entries.size <= room)
  claim if succeeds {
    every route in result.known {
      route.label > saver.known.last_label
        or saver.known.holds(route.label, route.identities)
        or (saver.known.has(route.label) and result.altered.has(route.label))
    }
  }

  var collector = Collector.restore(saver.scheme, saver.save_routes(), max_known_routes: room)
  var altered = List<Label>()
  for call in calls {
    invariant collector.known.last_label >= saver.known.last_label
    invariant every entry in collector.known.entries {
      entry.label > saver.known.last_label
        or saver.known.holds(entry.label, entry.identities)
        or (saver.known.has(entry.label) and altered.has(entry.label))
    }

    match call {
      :observe(packet) => _ = collector.observe(packet) catch _ { continue }
      :replace_identity(failed, spare) => {
        altered += collector.replace_identity(failed, spare) catch _ { continue }
      }
      else => run_errand(edit collector, call)
    }
  }

  Sequel { known: collector.known_routes(), altered }
}

// Known routes alter nothing else. A collector with any room, whose caller adds, forgets and
// alters any routes, says just what one with none does, apart from the label in a change.
pub fn watch_twins(
  scheme: Scheme,
  calls: [Call],
  max_out_of_order: Size,
  number_bits: Bits?,
  room: Room,
) -> Route? {
  claim succeeds

  var collector = Collector.new(scheme, max_out_of_order, number_bits, room)
  var twin = Collector.new(scheme, max_out_of_order, number_bits)
  for call in calls {
    invariant collector.scheme == twin.scheme and collector.numbering == twin.numbering
    invariant collector.survey == twin.survey

    if call is :observe(packet) {
      outcome = unlabeled_outcome(edit collector, packet)
      twin_outcome = unlabeled_outcome(edit twin, packet)

      // Neither the numbering nor the survey ever reads the known routes.
      prove collector.numbering == twin.numbering and collector.survey == twin.survey
      if outcome != twin_outcome { fail Misjudged {} }
    } else {
      run_errand(edit collector, call)
    }

    if collector.route() != twin.route() or collector.status() != twin.status() {
      fail Misjudged {}
    }
  }

  collector.route()
}

// This is none if the packet is refused.
fn unlabeled_outcome(edit collector: Collector, packet: Packet) -> Outcome? {
  outcome = collector.observe(packet) catch _ { return none }
  :changed(change) = outcome else return outcome
  Outcome.changed(Change { ..change, recognized: none })
}

// Whether all of these packets could have come through these relays.
spec fn would_send(scheme: Scheme, identities: [u64], packets: [Packet]) -> Bool {
  scheme.allows(identities) and every packet in packets {
    packet.hop_count == identities.size
      and packet.field == field_from(scheme, identities, packet.number)
  }
}

// Whether two routes deliver these packets with the same hop counts and fields.
spec fn looks_the_same(scheme: Scheme, one: [u64], other: [u64], numbers: [u64]) -> Bool {
  scheme.allows(other) and other.size == one.size and every number in numbers {
    field_from(scheme, other, number) == field_from(scheme, one, number)
  }
}

// The field that a packet arrives with. `send` proves that real relays give just this.
spec fn field_from(scheme: Scheme, identities: [u64], number: u64) -> u64 {
  if identities.size > 255 { return 0 }

  plan = scheme.plan(number)
  xor_of(plan.contributors(u8(identities.size)), scheme.pieces_of(identities, plan.piece))
}

// What the collector reads from a packet is true of the relays that forwarded it.
fn send(scheme: Scheme, identities: [u64], number: u64) -> Packet {
  proved require scheme.allows(identities)
  claim succeeds and result.number == number and result.hop_count == identities.size
  claim succeeds and result.field == field_from(scheme, identities, number)
  claim succeeds and Clue.new(scheme, result).is_possible(scheme)
  claim succeeds and Clue.new(scheme, result).fits(scheme, identities)

  spec plan = scheme.plan(number)
  spec pieces = scheme.pieces_of(identities, plan.piece)

  var packet = Packet { number }
  for hop, identity in identities {
    invariant packet.number == number and packet.hop_count == hop
    invariant packet.field == xor_of(plan.contributors(packet.hop_count), pieces)

    // This is why neither a relay nor the collector refuses the packet.
    invariant fits_mask(packet.field, scheme.max_piece(plan.piece))

    proof one_more_relay(plan, packet.hop_count, pieces)
    proof mixing_keeps_width(scheme, plan.piece, packet.field, identity)
    packet = Relay.new(scheme, identity).forward(packet)
  }

  packet
}

proof fn one_more_relay(plan: Plan, hop: u8, pieces: [u64]) {
  require hop < pieces.size, hop < 255

  spec before = plan.contributors(hop)
  spec after = plan.contributors(hop + 1)
  claim xor_of(after, pieces)
    == if not plan.acts_at(hop) {
      xor_of(before, pieces)
    } else if plan.mode is :overwrite {
      pieces[hop]
    } else {
      xor_of(before, pieces) ^ pieces[hop]
    }

  if not plan.acts_at(hop) {
    xor_of_nothing(HopSet {}, pieces)

    // A relay that leaves the field alone mixes in the empty set.
    xor_of_toggled(before, HopSet {}, after, pieces)
  } else if plan.mode is :overwrite {
    xor_of_one(after, hop, pieces)
  } else {
    xor_of_one(HopSet.only(hop), hop, pieces)
    xor_of_toggled(before, HopSet.only(hop), after, pieces)
  }
}

proof fn mixing_keeps_width(scheme: Scheme, piece: Piece, field: u64, identity: u64) {
  require piece < scheme.piece_count(), fits_in(identity, scheme.identity_bits)
  require fits_mask(field, scheme.max_piece(piece))

  claim identity <= scheme.max_identity() and field <= scheme.max_field()
  claim fits_mask(scheme.piece_of(identity, piece), scheme.max_piece(piece))
  claim fits_mask(field ^ scheme.piece_of(identity, piece), scheme.max_piece(piece))
}
