// Proves what a packet's number does: which packets are late, and which confirm a route.

import ../collector { Collector }
import ../numbering { numbers_stay_used }
import ../relay { Packet }
import ../route { Route, Status }
import ../scheme { Bits, Scheme }
import ../survey { Clue, some_real_route_fits }
import ./runs { BrokenRule }
import ./sending { send }
import ./tally { Tally }
import ./timeline { Sent, Stamp, Timeline, range_of, stays_in_step }

// Every known hop is also correct among stragglers from the old route, which are the packets sent
// before `first_new`. Once the new route's packet `showing` has been reported as a change, they do
// no harm, until a run of packets is behind the newest for long enough to look like a restart, or
// one is out of reach. The timeline begins at `showing`, so nothing that came before the change can
// end this early.
pub fn watch_with_stragglers(
  take collector: Collector,
  old_route: [u64],
  new_route: [u64],
  first_new: i128,
  showing: Stamp,
  stamps: [Stamp],
) -> Route? {
  proved require collector.scheme.allows(old_route) and collector.scheme.allows(new_route)
  proved require showing.time(collector.numbering.counter.bits) >= first_new
  proved require every stamp in stamps { collector.accepts(stamp.number) }
  proved require collector.accepts(showing.number)
  claim succeeds
  claim if succeeds and result is some(route) { route.is_true_of(new_route) }

  scheme = collector.scheme
  if collector.observe(send(scheme, new_route, showing.number)) is not :changed(_) { return none }

  var timeline = Timeline.from_change(collector, showing)
  for stamp in stamps {
    invariant collector.scheme == scheme and collector.fits(new_route)
    invariant timeline.is_followed_by(collector.numbering) and timeline.change == showing
    invariant timeline.bits == old collector.numbering.counter.bits

    if not timeline.reaches(stamp) or timeline.restarts_at(stamp) { break }

    spec was = collector.numbering
    route = if stamp.time(timeline.bits) < first_new { old_route } else { new_route }
    outcome = collector.observe(send(scheme, route, stamp.number))
    proof stays_in_step(timeline, stamp, was, collector.numbering)
    if outcome is :changed(_) { fail BrokenRule {} }
    timeline = timeline.after(stamp)
  }

  collector.route()
}

// From any change on, a packet is late just when it was sent no later than the one that showed the
// last change, and there has been no restart since. That holds however often the counter wraps, and
// whatever the packets say, until one is out of reach. This returns how many were late.
pub fn watch_late_packets(take collector: Collector, showing: Sent, arrivals: [Sent]) -> Int {
  claim never fails BrokenRule

  if collector.observe(showing.packet) is not :changed(_) { return 0 }

  var timeline = Timeline.from_change(collector, showing.stamp()), late = 0
  for sent in arrivals {
    // The numbers alone keep the collector in step with the true times.
    invariant timeline.is_followed_by(collector.numbering)

    if not timeline.reaches(sent.stamp()) { break }

    spec was = collector.numbering
    outcome = collector.observe(sent.packet) catch _ { continue }
    proof stays_in_step(timeline, sent.stamp(), was, collector.numbering)
    timeline = timeline.after(sent.stamp())

    if (outcome is :late) != timeline.is_before_change(sent.stamp()) { fail BrokenRule {} }
    if outcome is :late { late += 1 }
    if outcome is :changed(_) { timeline = Timeline.from_change(collector, sent.stamp()) }
  }

  late
}

// Whatever came before a packet, its copies report no change and forget none, however many there
// are. Nor do they bring a restart nearer or put one off. The packet itself may be refused.
pub fn watch_copies(edit collector: Collector, packet: Packet, copies: Size) {
  claim never fails BrokenRule

  _ = collector.observe(packet)
  numbering = collector.numbering
  spec scheme = collector.scheme
  for _ in 0..copies {
    invariant collector.numbering == numbering and collector.scheme == scheme
    invariant numbering.is_late(packet.number) or every identities: [u64] {
      if collector.fits(identities) {
        packet.hop_count == identities.size and Clue.new(scheme, packet).fits(scheme, identities)
      }
    }

    proof if collector.survey is some(current) { some_real_route_fits(current) }
    if collector.observe(packet) is :changed(_) { fail BrokenRule {} }
    if collector.numbering != numbering { fail BrokenRule {} }
  }
}

// A Tally's counts of the packets that agreed with the current route after it was complete.
pub data Agreement { status: Status, unrepeated: Int, rising: Int }

// Repeats never confirm a route, however long they go on and on whichever lap of the counter.
// Without a width, 56 rounds of rising numbers always do.
pub fn watch_status(
  scheme: Scheme,
  arrivals: [Packet],
  max_out_of_order: Size,
  number_bits: Bits? = none,
) -> Agreement {
  claim if result.status is :confirmed { result.unrepeated >= 56 * scheme.piece_count() }
  claim if number_bits is none and result.rising >= 56 * scheme.piece_count() {
    result.status is :confirmed
  }

  var collector = Collector.new(scheme, max_out_of_order, number_bits), tally = Tally.new()
  for packet in arrivals {
    invariant collector.scheme == scheme and collector.numbering.counter.bits == number_bits
    invariant tally.is_followed_by(collector)
    invariant if collector.survey is some(current) {
      current.confirmations <= tally.unrepeated
        and (number_bits is not none
          or tally.rising <= current.confirmations
          or current.status() is :confirmed)
        and (tally.rising == 0 or current.status() is not :learning)
    }

    was_complete = collector.status() is not :learning
    spec was = collector.numbering
    outcome = collector.observe(packet) catch _ { continue }
    proof if outcome is not :changed(_) {
      numbers_stay_used(was, collector.numbering, packet.number)
    }

    tally.note(packet.number, outcome, is_counted: was_complete and outcome is :agreed)
  }

  Agreement { status: collector.status(), unrepeated: tally.unrepeated, rising: tally.rising }
}

pub data Progress { status: Status, rising: Int }

// With a width, 56 rounds of new packets always confirm a route too, wherever a wrap falls among
// them. `rising` counts those that are ahead of the newest, and less than a lap from the route's
// earliest packet. This stops at a restart, or at a packet that's out of reach.
pub fn watch_first_lap(
  scheme: Scheme,
  number_bits: Bits,
  max_out_of_order: Size,
  first: Sent,
  arrivals: [Sent],
) -> Progress {
  claim if succeeds and result.rising >= 56 * scheme.piece_count() { result.status is :confirmed }

  var collector = Collector.new(scheme, max_out_of_order, number_bits)
  _ = collector.observe(first.packet)

  var timeline = Timeline.from_first(collector, first.stamp())
  var earliest = first.stamp().time(number_bits), rising = 0
  for at, sent in arrivals {
    invariant collector.scheme == scheme and 0 <= rising <= at
    invariant timeline.is_followed_by(collector.numbering) and timeline.bits == number_bits
    invariant earliest <= timeline.newest.time(number_bits)
    invariant timeline.newest.time(number_bits) + collector.numbering.lap_left
      >= earliest + range_of(number_bits) - 1
    invariant collector.survey is some(current)
      and (rising <= current.confirmations or current.status() is :confirmed)
      and (rising == 0 or current.status() is not :learning)

    stamp = sent.stamp()
    if not timeline.reaches(stamp) or timeline.restarts_at(stamp) { break }

    time = stamp.time(number_bits)
    is_rising = timeline.newest.time(number_bits) < time < earliest + range_of(number_bits)
    was_complete = collector.status() is not :learning

    spec was = collector.numbering
    outcome = collector.observe(sent.packet) catch _ { continue }
    proof stays_in_step(timeline, stamp, was, collector.numbering)
    timeline = timeline.after(stamp)

    match outcome {
      :learned | :agreed => {
        if was_complete and is_rising { rising += 1 }
        earliest = min(earliest, time)
      }
      :changed(_) => {
        timeline = Timeline.from_change(collector, stamp)
        earliest = time
        rising = 0
      }
      :late => {}
    }
  }

  Progress { status: collector.status(), rising }
}
