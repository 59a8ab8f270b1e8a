// The collector's side, which follows the route of one sensor's packets as it changes.

import ./counter { Counter }
import ./known_routes {
  KnownRoute, KnownRouteError, KnownRoutes, Label, RestoreError, Room, SavedRoutes,
}
import ./numbering { Numbering }
import ./relay { Packet }
import ./route { Route, Status }
import ./scheme { Bits, Scheme }
import ./survey { Clue, Survey }

// What a packet did. It may teach something new, agree with what was known, or start a new route. A
// `late` packet is set aside, because its number is from before the last change, so it may have
// taken the old route.
pub type Outcome = learned | agreed | late | changed(Change)

// `previous` is the old route as it stood before the packet that contradicted it, and
// `recognized` is the known route that was recognized then.
pub data Change { previous: Route, packet: Packet, evidence: Evidence, recognized: Label? = none }

pub type Evidence = different_length | different_field(Mismatch)

// The field that the old route would have given, and some hops of which at least one has changed.
// Those are the hops that were mixed into the field if the old route was confirmed, or else all.
pub data Mismatch { expected: u64, suspects: List<Int> }

pub Change is Shown {
  fn text(self) -> Text {
    "packet {@packet.number} " + match @evidence {
      :different_length => "has a hop count of {@packet.hop_count}, not {@previous.hops.size}"
      :different_field(mismatch) => "has a field of {@packet.field}, not {mismatch.expected}"
    }
  }
}

// No route could have produced this packet, so it's damaged or was sent under another scheme. The
// fault is in its field, unless its number is too wide for the collector's `number_bits`.
pub data ImpossiblePacket { number: u64, is_number_too_wide: Bool = false }

pub ImpossiblePacket is Shown {
  fn text(self) -> Text {
    if @is_number_too_wide {
      return "the number of packet {@number} doesn't fit in number_bits"
    }

    "no route could have produced the field of packet {@number}"
  }
}

pub type Collector {
  pub readonly scheme: Scheme,
  internal readonly numbering: Numbering,
  internal readonly survey: Survey? = none,
  internal readonly known: KnownRoutes,
  // Whether a relay that the current route seemed to pass has since been replaced.
  internal readonly is_out_of_date: Bool = false,
} where known.scheme == scheme and (survey is not some(current) or current.scheme == scheme)
  claim @survey is not none or (@numbering.newest is none and not @is_out_of_date)
  claim @known.agrees_with(@survey)

// Whether the current route could be the one through these relays.
internal spec fn Collector.fits(self, identities: [u64]) -> Bool {
  if @survey is some(survey) { survey.fits(identities) } else { @scheme.allows(identities) }
}

// Whether the current route's packets allow more than one relay at this hop.
internal spec fn Collector.leaves_open(self, hop: Int) -> Bool {
  any one: [u64], other: [u64] {
    @fits(one) and @fits(other) and 0 <= hop < min(one.size, other.size) and one[hop] != other[hop]
  }
}

internal spec fn Collector.accepts(self, number: u64) -> Bool { @numbering.counter.has(number) }

internal spec fn Collector.has_route(self) -> Bool { @survey is not none }

// Whether this number is ahead of the newest, and the current route can't have been given it.
spec fn Collector.is_fresh(self, number: u64) -> Bool {
  @survey is some(survey)
    and not @numbering.is_behind(number)
    and (@numbering.is_unused(number) or not survey.seen.may_have(number))
}

// If more than max_out_of_order packets in a row are behind the newest, the sensor's numbers are
// taken to have started over. A packet with the same number as the one before it isn't counted.
//
// number_bits is the width of the packet number. Without it, a wrap looks like any other restart.
//
// max_known_routes is the room for routes that are planned, or were seen before.
pub fn Collector.new(
  scheme: Scheme,
  max_out_of_order: Size = 64,
  number_bits: Bits? = none,
  max_known_routes: Room = 0,
) -> Collector {
  claim result.scheme == scheme and result.numbering.max_out_of_order == max_out_of_order
  claim result.numbering.counter.bits == number_bits
  claim not result.has_route()
  claim result.known.room == max_known_routes and result.known.entries.is_empty()

  Collector {
    scheme,
    numbering: Numbering.new(Counter { bits: number_bits }, max_out_of_order),
    known: KnownRoutes.new(scheme, max_known_routes),
  }
}

// A new collector, whose known routes and labels go on from those that `save_routes` gave. The
// settings are as for `new`, and needn't be the old collector's, so long as the routes fit them.
pub fn Collector.restore(
  scheme: Scheme,
  saved: SavedRoutes,
  max_out_of_order: Size = 64,
  number_bits: Bits? = none,
  max_known_routes: Room = 0,
) -> Collector fails RestoreError {
  claim succeeds == saved.fits(scheme, max_known_routes)
  claim if succeeds {
    result.scheme == scheme
      and result.numbering == Collector.new(scheme, max_out_of_order, number_bits).numbering
      and not result.has_route()
  }

  claim if succeeds {
    result.known.room == max_known_routes
      and result.known.is_saved_as(saved)
      and every entry in result.known.entries { entry.counted == 0 }
  }

  Collector {
    scheme,
    numbering: Numbering.new(Counter { bits: number_bits }, max_out_of_order),
    known: KnownRoutes.restore(scheme, max_known_routes, saved),
  }
}

// The current route, or none before the first packet.
pub fn Collector.route(self) -> Route? {
  claim terminates
  claim (result is not none) == @has_route()
  claim if result is some(route) {
    every identities: [u64] {
      if @fits(identities) { route.is_true_of(identities) }
    }
  }

  claim if result is some(route) {
    every hop, known in route.hops { known is not none or @leaves_open(hop) }
  }

  claim if result is some(route) {
    route.status == @status()
      and (route.status is :learning) == any known in route.hops { known is none }
  }

  @survey.map(survey => survey.route())
}

// The current route's status, without the cost of building the route.
pub fn Collector.status(self) -> Status { @survey.map(survey => survey.status()) else :learning }

// The known routes, in order of label.
pub fn Collector.known_routes(self) -> List<KnownRoute> {
  claim result.size == @known.entries.size <= @known.room
  claim every at, entry in @known.entries {
    result[at].label == entry.label
      and result[at].identities == entry.identities
      and result[at].is_planned == not @known.giving_way.has(entry.label)
  }

  @known.list()
}

// What `restore` needs to go on with the known routes. The current route isn't part of it.
pub fn Collector.save_routes(self) -> SavedRoutes {
  claim @known.is_saved_as(result) and result.fits(@scheme, @known.room)

  @known.save()
}

// The known routes that would have sent all of the current route's packets, in order of label.
pub fn Collector.candidates(self) -> List<Label> {
  claim every label in result { @known.has(label) }
  claim every entry in @known.entries {
    result.has(entry.label) == (@has_route() and @fits(entry.identities))
  }

  claim every at in 1..result.size { result[at - 1] < result[at] }

  @known.candidates()
}

// The only candidate, once the current route is confirmed or enough packets have counted for it.
pub fn Collector.recognized(self) -> Label? { @known.recognized(@status()) }

// Makes the route through these relays a planned one. If it's already known, it keeps its label.
pub fn Collector.add_route(edit self, identities: [u64]) -> Label fails KnownRouteError {
  claim @survey == old @survey and @numbering == old @numbering
  claim @known.keeps_counts(old @known) and @known.keeps(old @known)
  claim succeeds
    == (@scheme.allows(identities)
      and ((old @known).knows(identities) or not (old @known).is_full()))
  claim if fails {
    self == old self
  } else {
    @known.holds(result, identities) and not @known.giving_way.has(result)
  }

  claim if (old @known).knows(identities) { @known.entries == old @known.entries }

  @scheme.check_route(identities) catch fault {
    match fault {
      :too_many_hops => fail :too_many_hops
      :identity_too_wide => fail :identity_too_wide
    }
  }

  is_candidate = @survey is some(survey) and survey.admits(identities)
  label = @known.plan(identities, is_candidate)
  @known.note_recognized(@status())
  label
}

pub fn Collector.forget_route(edit self, label: Label) fails KnownRouteError {
  claim @survey == old @survey and @numbering == old @numbering
  claim @known.keeps_counts(old @known)
  claim succeeds == (old @known).has(label)
  claim if fails { self == old self }
  claim not @known.has(label) and @known.last_label == old @known.last_label
  claim every was in old @known.entries {
    was.label == label
      or (@known.entries.has(was)
        and @known.giving_way.has(was.label) == (old @known.giving_way).has(was.label))
  }

  @known.forget(label)
  @known.note_recognized(@status())
}

// Lets a spare take over from a failed relay in every known route, and returns the labels of those
// that it altered, in order. The current route stays as its packets said, but if it shows the
// failed relay, it's out of date until the next change, and won't be remembered.
//
// No two known routes may be the same. So a remembered route gives way if an altered one becomes
// just what it already is, and the call is refused if any other two would be the same. The
// refusal has their labels, or the lowest pair if there are several.
pub fn Collector.replace_identity(edit self, failed: u64, spare: u64) -> List<Label>
    fails KnownRouteError {
  claim @survey == old @survey and @numbering == old @numbering
  claim succeeds == (@scheme.allows([failed, spare]) and not (old @known).has_clash(failed, spare))
  claim if fails and @scheme.allows([failed, spare]) {
    fails :duplicate_route(first, second)
      and (old @known).is_first_clash(first, second, failed, spare)
  }

  claim if fails { self == old self } else { @known.has_replaced(old @known, failed, spare) }
  claim if succeeds {
    result
      == (old @known.entries).filter(was => was.is_altered(failed, spare)).map(was => was.label)
  }

  claim @is_out_of_date
    == (old @is_out_of_date or (succeeds and failed != spare and (old self).shows(failed)))

  // No route is left with the failed relay, no label is used up, and no planned route is lost.
  claim if succeeds and failed != spare {
    every entry in @known.entries { not entry.identities.has(failed) }
  }

  claim @known.last_label == old @known.last_label
  claim every was in old @known.entries {
    (old @known.giving_way).has(was.label)
      or (@known.has(was.label) and not @known.giving_way.has(was.label))
  }

  if max(failed, spare) > @scheme.max_identity() { fail :identity_too_wide }

  // This has to be asked first, since the replacement alters the candidates.
  shows_failed = failed != spare and @shows(failed)
  altered = @known.replace(failed, spare, @survey)
  if shows_failed { @is_out_of_date = true }
  @known.note_recognized(@status())
  altered
}

// Whether this identity is at one of the current route's known hops, or in one of its candidates.
fn Collector.shows(self, identity: u64) -> Bool {
  claim result
    == ((@route() is some(route) and any known in route.hops { known == identity })
      or (@has_route() and any entry in @known.entries {
        @fits(entry.identities) and entry.identities.has(identity)
      }))

  (@route() is some(route) and route.hops.has(identity))
    or @known.entries.any(entry => entry.is_candidate and entry.identities.has(identity))
}

// Gives the collector a packet, and says what it did. A packet that's refused changes nothing.
pub fn Collector.observe(edit self, packet: Packet) -> Outcome fails ImpossiblePacket {
  spec said = Clue.new(old @scheme, packet)
  spec is_fresh = (old self).is_fresh(packet.number)
  claim terminates
  claim succeeds == (@accepts(packet.number) and said.is_possible(@scheme))
  claim if fails { self == old self } else { @has_route() }

  // A packet from the current route never rules that route out.
  claim every identities: [u64] {
    if succeeds
        and (old self).fits(identities)
        and packet.hop_count == identities.size
        and said.fits(@scheme, identities) {
      @fits(identities) and result is not :changed(_)
    }
  }

  // A packet that's merged never displaces what the earlier ones said.
  claim every identities: [u64] {
    if succeeds and result is :learned | :agreed and @fits(identities) {
      (old self).fits(identities)
        and packet.hop_count == identities.size
        and said.fits(@scheme, identities)
    }
  }

  // A change leaves the old route as it was, and the new one knows only this packet.
  claim if succeeds and result is :changed(change) {
    change.previous == (old self).route()
      and @survey == Survey.start(@scheme, said, packet.hop_count)
  }

  claim if succeeds and result is :changed(change) { change.recognized == (old self).recognized() }

  // Its evidence is the packet as it arrived, and says truly whether the length differs.
  claim if succeeds and result is :changed(change) {
    change.packet == packet
      and (change.evidence is :different_length) == (packet.hop_count != change.previous.hops.size)
  }

  // `expected` is the field that the old route would have given, whichever relays its gaps hid.
  claim every identities: [u64] {
    if succeeds
        and result is :changed(change)
        and change.evidence is :different_field(mismatch)
        and (old self).fits(identities) {
      mismatch.expected == said.field_from(@scheme, identities)
    }
  }

  claim if succeeds
      and result is :changed(change)
      and change.evidence is :different_field(mismatch) {
    old @survey is some(before) and before.are_suspects(said, mismatch.suspects)
  }

  // A packet that agrees rules nothing out, so a caller that ignores it misses no hop.
  claim every identities: [u64] {
    if succeeds and result is :agreed { @fits(identities) == (old self).fits(identities) }
  }

  // A packet is late just when it's at or before the one that showed the last change, and no
  // restart has been noticed since. It then leaves the route exactly as it was.
  claim if succeeds { (result is :late) == (old @numbering).is_late(packet.number) }
  claim if succeeds and result is :late { @survey == old @survey }
  claim @numbering.max_out_of_order == old @numbering.max_out_of_order
  claim @numbering.counter == old @numbering.counter
  claim if succeeds and result is :changed(_) {
    @numbering.changed_at == packet.number
      and @numbering.newest == packet.number
      and @numbering.previous == packet.number
      and @numbering.out_of_order == 0
      and @numbering.lap_left == @numbering.counter.max()
  }

  claim if succeeds and result is not :changed(_) {
    @numbering.follows(old @numbering, packet.number)
  }

  // A packet that's merged only counts toward confirming the route if its number is fresh.
  claim if succeeds and result is :learned | :agreed and old @survey is some(before) {
    @survey is some(after) and after.follows(before, packet.number, is_fresh)
  }

  claim if succeeds and result is :learned { (old self).status() is :learning }
  claim if succeeds and not (old self).has_route() {
    @survey == Survey.start(@scheme, said, packet.hop_count)
  }

  // It counts toward recognizing a route in the same way, and a new route's counts start from 0.
  claim if succeeds and result is :learned | :agreed and (old self).has_route() {
    @known.counts_rose_by(old @known, Int(is_fresh))
  }

  claim if succeeds and (result is :changed(_) or not (old self).has_route()) {
    @known.last_label == old @known.last_label
      and every entry in @known.entries { entry.counted == 0 }
  }

  claim if succeeds and result is :late { @known == old @known }

  // Only the packet that confirms a route can make one known, and it does unless there's no room,
  // or the route is out of date. Only a change ends that.
  claim @is_out_of_date == (old @is_out_of_date and not (succeeds and result is :changed(_)))
  claim @known.keeps(old @known)
  claim if (old self).status() is not :confirmed
      and @status() is :confirmed
      and not @is_out_of_date {
    (old @known).is_full() or any entry in @known.entries { @fits(entry.identities) }
  } else {
    @known.last_label == old @known.last_label
  }

  clue = @clue_from(packet)
  counts = @counts(packet.number)
  edit survey = @survey else {
    @start_route(clue, packet.hop_count)
    _ = @numbering.arrive(packet.number)  // The first packet is never late.
    return :learned
  }

  if @numbering.arrive(packet.number) is :late { return :late }
  if packet.hop_count != survey.hop_count {
    return @change_route(survey.route(), packet, clue, :different_length)
  }

  may_remember = survey.status() is not :confirmed and not @is_out_of_date
  verdict = survey.add(clue, counts)
  if verdict is :contradicted(expected) {
    mismatch = Mismatch { expected, suspects: survey.suspects(clue) }
    return @change_route(survey.route(), packet, clue, :different_field(mismatch))
  }

  @known.note_packet(survey, clue, verdict, counts, may_remember)
  if verdict is :learned { :learned } else { :agreed }
}

// What the packet says about its route. This is where one is refused, before anything is changed.
fn Collector.clue_from(self, packet: Packet) -> Clue fails ImpossiblePacket {
  if not @numbering.counter.has(packet.number) {
    fail ImpossiblePacket { number: packet.number, is_number_too_wide: true }
  }

  clue = Clue.new(@scheme, packet)
  if not clue.is_possible(@scheme) { fail ImpossiblePacket { number: packet.number } }
  clue
}

// Whether a packet that's about to arrive would count toward confirming or recognizing the route.
//
// A repeated packet agrees with whatever it helped to build, so only a new one can count. Being
// ahead of the newest isn't enough for that, since a long run of repeats looks like a restart.
// `seen` can lose track of new numbers at a wrap, so the numbering vouches for the first lap's.
fn Collector.counts(self, number: u64) -> Bool {
  claim result == @is_fresh(number)

  survey = @survey else return false
  if @numbering.is_behind(number) { return false }
  @numbering.is_unused(number) or not survey.seen.may_have(number)
}

// Ends the `previous` route, and starts the next one from the packet that contradicted it.
fn Collector.change_route(
  edit self,
  take previous: Route,
  packet: Packet,
  clue: Clue,
  take evidence: Evidence,
) -> Outcome {
  require clue.piece < @scheme.piece_count()
  proved require clue == Clue.new(@scheme, packet) and clue.is_possible(@scheme)
  proved require @accepts(packet.number)

  change = Change { previous, packet, evidence, recognized: @recognized() }
  @start_route(clue, packet.hop_count)
  @numbering.note_change(packet.number)
  :changed(change)
}

// Starts a route from its first packet, with nothing from any route before it.
fn Collector.start_route(edit self, first: Clue, hop_count: u8) {
  require first.piece < @scheme.piece_count()
  proved require first.is_possible(@scheme) and first.mixture.hops.is_below(hop_count)

  @survey = Survey.start(@scheme, first, hop_count)
  @known.start_route(first, hop_count)
  @is_out_of_date = false
}
