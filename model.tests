// Compares the collector with a slow model of README.md and NOTES.md. The model sends each packet
// down every possible route, through real relays, and shares none of the collector's code.

import random { Rng }
import ./collector { Change, Collector, ImpossiblePacket, Mismatch, Outcome }
import ./known_routes { KnownRoute, Label, Room }
import ./helpers { random_route, send, unanimous }
import ./relay { Packet }
import ./route { Route }
import ./scheme { Bits, Scheme }

fn all_routes(scheme: Scheme, hop_count: u8) -> List<List<u64>> {
  bits = scheme.identity_bits
  List.filled_by(1 << (bits * hop_count), code => {
    List.filled_by(hop_count, hop => u64((code >> (bits * hop)) % (1 << bits)))
  })
}

// A known route, with the packets that may and must have counted for it.
data Known { route: KnownRoute, may_count: Int = 0, must_count: Int = 0, recognized_at: Int = 0 }

type Model {
  scheme: Scheme,
  max_out_of_order: Size,
  number_bits: Bits?,
  // The places of the packets since the numbers last started over, or the route changed, without
  // the copies. A place is like a number, but it goes on rising through a wrap.
  arrivals: List<i128> = [],
  changed_at: i128? = none,
  last_packet: Packet? = none,     // The last that wasn't refused.
  possible: List<List<u64>> = [],  // The routes that would have sent all of this route's packets.
  numbers: Set<u64> = Set(),       // The numbers of those packets.
  earliest: i128? = none,          // The lowest of their places, or none after a restart.
  may_count: Int = 0,              // How many of them may count toward confirming the route.
  must_count: Int = 0,             // Those that have to: above all others, or on the first lap.
  is_out_of_date: Bool = false,
  room: Room,
  known: List<Known> = [],
  labels_used: Int = 0,
  clock: Int = 0,  // It ticks after each call.
}

fn Model.hops(self) -> List<u64?> {
  List.filled_by(@possible[0].size, hop => unanimous(@possible.map(route => route[hop])))
}

fn Model.place_of(self, number: u64) -> i128 {
  bits = @number_bits else return number
  newest = @arrivals.max() else return number
  range = i128(1) << bits
  steps_on = (number - newest).floor_mod(range)
  if steps_on <= range / 2 { newest + steps_on } else { newest - (range - steps_on) }
}

// Returns whether the packet is ahead of the newest.
fn Model.arrive(edit self, place: i128) -> Bool {
  is_ahead = @arrivals.all(earlier => earlier < place)
  if @arrivals.last() != place { @arrivals.push(place) }
  newest_at = @arrivals.find(@arrivals.max() else 0) else panic("the highest is in the list")
  if @arrivals.size - 1 - newest_at > @max_out_of_order {
    @arrivals = [place]
    @changed_at = none
    @earliest = none
  }

  is_ahead
}

fn Model.start_route(edit self, number: u64, place: i128, take possible: List<List<u64>>) {
  @earliest = place
  @possible = possible
  @numbers = Set.of([number])
  @may_count = 0
  @must_count = 0
  @is_out_of_date = false
  for edit known in @known { known = Known { ..known, may_count: 0, must_count: 0 } }
}

fn Model.needed(self) -> Int { 56 * @scheme.identity_bits.ceil_div(@scheme.field_bits) }

// Returns the route's label, or none if there's no room for it.
fn Model.make_known(edit self, identities: [u64], is_planned: Bool) -> Label? {
  if edit @known.first_where(known => known.route.identities == identities) is some(same) {
    same.route.is_planned = same.route.is_planned or is_planned
    return same.route.label
  }

  if @known.size == @room {
    remembered = @known.filter(known => not known.route.is_planned)
    stalest = try remembered.min_by(known => known.recognized_at)
    @known.retain(known => known != stalest)
  }

  @labels_used += 1
  @known.push(Known { route: KnownRoute { label: @labels_used, identities, is_planned } })
  @labels_used
}

fn Model.check_known(edit self, collector: Collector) {
  expect collector.known_routes() == @known.map(known => known.route)
  left = @known.filter(known => @possible.has(known.route.identities))
  expect collector.candidates() == left.map(known => known.route.label)

  is_confirmed = collector.status() is :confirmed
  @clock += 1
  if collector.recognized() is some(label) {
    expect collector.candidates() == [label] and (is_confirmed or left[0].may_count >= @needed())
    for edit known in @known {
      if known.route.label == label { known.recognized_at = @clock }
    }
  } else {
    expect left.size != 1 or (not is_confirmed and left[0].must_count < @needed())
  }

  remembered = @known.filter(known => not known.route.is_planned)
  expect collector.save_routes().giving_way
    == remembered.sorted_by(known => known.recognized_at).map(known => known.route.label)
}

fn Model.check_add(edit self, edit collector: Collector, identities: [u64]) {
  before = collector
  if @make_known(identities, is_planned: true) is some(label) {
    expect collector.add_route(identities) == label
  } else {
    expect collector.add_route(identities) fails :no_room
    expect collector == before
  }

  expect collector.route() == before.route()
  @check_known(collector)
}

fn Model.check_forget(edit self, edit collector: Collector, label: Label) {
  before = collector
  if @known.any(known => known.route.label == label) {
    collector.forget_route(label)
    @known.retain(known => known.route.label != label)
  } else {
    expect collector.forget_route(label) fails :unknown_label
    expect collector == before
  }

  expect collector.route() == before.route()
  @check_known(collector)
}

// Whether this identity is at one of the current route's known hops, or in one of its candidates.
fn Model.shows(self, identity: u64) -> Bool {
  if @possible.is_empty() { return false }

  routes = @known.map(known => known.route.identities)
  @hops().has(identity) or routes.any(route => @possible.has(route) and route.has(identity))
}

fn Model.check_replace(edit self, edit collector: Collector, failed: u64, spare: u64) {
  var after = copy @known, altered = List<Label>()
  for edit known in after {
    for edit identity in known.route.identities {
      if identity != failed or identity == spare { continue }

      identity = spare
      known.may_count = 0
      known.must_count = 0
      altered.push_unique(known.route.label)
    }
  }

  // Of the routes that end up the same, only one that's remembered and wasn't altered may go.
  routes = after.map(known => known.route.identities)
  after.retain(known => {
    known.route.is_planned
      or altered.has(known.route.label)
      or routes.count(route => route == known.route.identities) == 1
  })

  var clashes = List<(Label, Label)>()
  for one in after {
    for other in after {
      if one.route.label < other.route.label and one.route.identities == other.route.identities {
        clashes.push((one.route.label, other.route.label))
      }
    }
  }

  before = collector
  if max(failed, spare).bit_width() > @scheme.identity_bits {
    expect collector.replace_identity(failed, spare) fails :identity_too_wide
    expect collector == before
  } else if clashes.min() is some((first, second)) {
    text = ("{collector.replace_identity(failed, spare)}") catch e { "{e}" }
    expect text == "the replacement would make routes {first} and {second} the same"
    expect collector == before
  } else {
    expect collector.replace_identity(failed, spare) == altered
    if failed != spare and @shows(failed) { @is_out_of_date = true }
    @known = after
  }

  expect collector.route() == before.route()
  @check_known(collector)
}

// Swaps the collector for one that's restored from it, which has only the known routes and labels.
fn Model.check_restore(edit self, edit collector: Collector) {
  saved = collector.save_routes()
  collector = Collector.restore(@scheme, saved, @max_out_of_order, @number_bits, @room)
  self = Model {
    scheme: @scheme,
    max_out_of_order: @max_out_of_order,
    number_bits: @number_bits,
    room: @room,
    known: @known.map(known => Known { route: known.route, recognized_at: known.recognized_at }),
    labels_used: @labels_used,
    clock: @clock,
  }

  expect collector.route() is none
  @check_known(collector)
}

// A hop is in a packet's field if some change to that relay alone would alter the field.
fn hops_in_field(scheme: Scheme, packet: Packet) -> List<Int> {
  List.filled_by(packet.hop_count, hop => Int(hop)).filter(hop => {
    var route = List.filled(packet.hop_count, u64(0))
    route[hop] = (1 << scheme.identity_bits) - 1
    send(scheme, route, packet.number).field != 0
  })
}

// Gives the packet to both, and expects the same of each.
fn Model.check(edit self, edit collector: Collector, packet: Packet) {
  senders = all_routes(@scheme, packet.hop_count)
    .filter(route => send(@scheme, route, packet.number) == packet)
  before = collector
  if senders.is_empty() or packet.number.bit_width() > (@number_bits else 64) {
    expect collector.observe(packet) fails ImpossiblePacket { .. }
    expect collector == before
    return
  }

  outcome = collector.observe(packet)
  @last_packet = packet
  place = @place_of(packet.number)
  is_ahead = @arrive(place)
  left = @possible.filter(route => send(@scheme, route, packet.number) == packet)
  if @possible.is_empty() {
    expect outcome == :learned
    @start_route(packet.number, place, senders)
  } else if @changed_at is some(changed_at) and place <= changed_at {
    expect outcome == :late and collector.route() == before.route()
  } else if left.is_empty() {
    :changed(change) = outcome else panic("expected a change, not {outcome}")
    expect change.previous == before.route() and change.packet == packet
    expect change.recognized == before.recognized()
    old_packet = send(@scheme, @possible[0], packet.number)
    expect change.evidence
      == if old_packet.hop_count != packet.hop_count {
        :different_length
      } else {
        suspects = if before.status() is :confirmed {
          hops_in_field(@scheme, packet)
        } else {
          List.filled_by(packet.hop_count, hop => Int(hop))
        }

        :different_field(Mismatch { expected: old_packet.field, suspects })
      }

    @start_route(packet.number, place, senders)
    @changed_at = place
    @arrivals = [place]
  } else {
    expect outcome == if left == @possible { :agreed } else { :learned }
    if is_ahead and not @numbers.has(packet.number) {
      is_first_lap =
        @earliest is some(earliest) and place - earliest < i128(1) << (@number_bits else 64)
      must_count = is_first_lap or @numbers.all(earlier => earlier < packet.number)
      if @possible.size == 1 {
        @may_count += 1
        @must_count += Int(must_count)
      }

      for edit known in @known {
        known.may_count += 1
        known.must_count += Int(must_count)
      }
    }

    @possible = left
    @numbers.add(packet.number)
    @earliest = @earliest.map(earliest => min(earliest, place))
  }

  route = collector.route() else panic("there should be a route")
  expect route.hops == @hops() and route.status == collector.status()
  expect (route.status is :learning) == (@possible.size > 1)

  expect if route.status is :confirmed { @may_count >= @needed() } else { @must_count < @needed() }

  if route.status is :confirmed and before.status() is not :confirmed and not @is_out_of_date {
    _ = @make_known(@possible[0], is_planned: false)
  }

  @check_known(collector)
}

// Each has at most 256 routes of a length. Some have several pieces, or a short last piece.
table World   | field_bits: Int | identity_bits: Int | max_hops: Int {
  long        | 1               | 1                  | 7
  two_pieces  | 1               | 2                  | 4
  short_piece | 2               | 3                  | 2
  wide_field  | 3               | 2                  | 4
}

type Few = u8 where it <= 4
type RunLength = u8 where 1 <= it <= 80

type Step =
  | advance(RunLength)
  | replay(RunLength)
  | retransmit(RunLength)
  | lose(Few)
  | straggle(Few)
  | swap_relay
  | reroute
  | restart
  | skip_half_lap
  | too_wide
  | noise(Few, Few)
  | go_back(Few)
  | add_route(Few)
  | forget_route(Few)
  | replace_identity(Few, Few)
  | fit_spare
  | report_spare
  | restore

type Steps = List<Step> where it.size <= 16

fn compare(
  world: World,
  max_out_of_order: Size,
  number_bits: Bits?,
  steps: [Step],
  seed: Int,
  room: Room = 0,
) {
  var rng = random.new(seed)
  scheme = Scheme {
    field_bits: world.field_bits,
    identity_bits: world.identity_bits,
    key: rng.next(),
  }

  var collector = Collector.new(scheme, max_out_of_order, number_bits, room)
  var model = Model { scheme, max_out_of_order, number_bits, room }
  var route = random_route(scheme, u8(world.max_hops), seed), old_route = route

  // The sensor sends the low bits of its count. With a width, they first wrap within 100 packets.
  mask = u64.max_value() >> (64 - (number_bits else 64))
  var next: u64 = if number_bits is none { 100 } else { mask -% u64(rng.below(100)) }
  var sent = List<Packet>(), taken = List<List<u64>>()
  var failed: u64 = 0, spare: u64 = 0
  for step in steps {
    if taken.last() != route { taken.push(route) }
    match step {
      :advance(count) => for _ in 0..count {
        packet = send(scheme, route, next & mask)
        model.check(edit collector, packet)
        sent.push(packet)
        next = next +% 1
      }
      :replay(count) => for packet in sent.last_items(count) { model.check(edit collector, packet) }
      :retransmit(count) => if model.last_packet is some(packet) {
        for _ in 0..count { model.check(edit collector, packet) }
      }
      :lose(count) => next = next +% count
      :skip_half_lap => next = next +% (mask / 2 -% u64(rng.below(3)))
      :too_wide => if mask < u64.max_value() {
        model.check(edit collector, send(scheme, route, next | (mask + 1)))
      }
      :straggle(by) => model.check(edit collector, send(scheme, old_route, (next -% by) & mask))
      :swap_relay => if not route.is_empty() {
        old_route = route
        route[rng.below(route.size)] ^= 1 << rng.below(scheme.identity_bits)
      }
      :reroute => {
        old_route = route
        route = random_route(scheme, u8(rng.below(world.max_hops + 1)), rng.below(1000))
      }
      :restart => next = u64(4 + rng.below(100))
      :noise(hop_count, field) => {
        hops = u8(min(Int(hop_count), world.max_hops))
        model.check(edit collector, Packet { number: next & mask, hop_count: hops, field })
      }
      :go_back(by) => {
        old_route = route
        route = taken.last_items(by + 1)[0]
      }
      :add_route(back) => model.check_add(edit collector, taken.last_items(back + 1)[0])
      :forget_route(back) => model.check_forget(edit collector, model.labels_used - back)
      :replace_identity(one, other) => model.check_replace(edit collector, one, other)
      :fit_spare => if not route.is_empty() {
        failed = route[rng.below(route.size)]
        spare = failed ^ (1 << rng.below(scheme.identity_bits))
        old_route = route
        route = route.map(identity => if identity == failed { spare } else { identity })
      }
      :report_spare => model.check_replace(edit collector, failed, spare)
      :restore => model.check_restore(edit collector)
    }
  }
}

test "the collector agrees with a search of every route" (
  world: World,
  max_out_of_order: Few,
  steps: Steps,
  seed: Int,
  room: Few,
) {
  compare(world, max_out_of_order, none, steps, seed, room)
}

test "it agrees when it's given the numbers' width" (
  world: World,
  max_out_of_order: Few,
  number_bits: Bits,
  steps: Steps,
  seed: Int,
  room: Few,
) {
  compare(world, max_out_of_order, number_bits, steps, seed, room)
}

test "it agrees on the suspects when a confirmed route changes" {
  steps: List<Step> = [:advance(80), :advance(80), :swap_relay, :advance(40)]
  compare(each(World.all), 64, none, steps, each(1, 2, 3))
}

test "it agrees through stragglers, changes, copies, replays and a restart" {
  early_swap: List<Step> = [:advance(10), :lose(4), :swap_relay, :advance(3), :straggle(4)]
  reroute: List<Step> = [:advance(25), :reroute, :lose(3), :advance(1), :straggle(3), :straggle(1)]
  repeats: List<Step> = [:retransmit(80), :advance(70), :replay(60), :replay(60)]
  restart: List<Step> = [:restart, :advance(80), :advance(80), :noise(1, 4), :noise(0, 0)]
  steps = early_swap + reroute + repeats + restart
  compare(each(World.all), each(0, 3, 64), each(none, 1, 6, 64), steps, 1)
}

fn pick(edit rng: Rng, steps: [Step]) -> Step { steps[rng.below(steps.size)] }

fn advance_up_to(edit rng: Rng, most: RunLength) -> Step { :advance(u8(1 + rng.below(most))) }

// Generated steps seldom stay on a route for long enough to remember it, let alone several. So this
// compares a long run, with the steps that `scene` draws each time. A scene is given a number from
// 0 to 4, for how far back to look among the routes or the labels.
fn compare_scenes(
  seed: Size,
  count: Size,
  number_bits: Bits?,
  scene: fn(edit Rng, Few) -> List<Step>,
) {
  var rng = random.new(seed), steps = List<Step>()
  for _ in 0..count {
    back = u8(rng.below(5))
    steps += scene(edit rng, back)
  }

  compare(World.all[seed % World.all.size], 3, number_bits, steps, seed, room: 2 + seed % 3)
}

test "it agrees while traffic moves among a few routes, which come and go" {
  seed = each(0..12)
  compare_scenes(seed, 20, if seed < 8 { none } else { 8 }, (edit rng, back) => {
    move = pick(edit rng, [:reroute, :swap_relay, :go_back(back), :go_back(back)])
    run = advance_up_to(edit rng, 80)
    errand =
      pick(edit rng, [:add_route(back), :forget_route(back), :replay(60), :straggle(4), :restart])
    [move, run, errand, :advance(80)]
  })
}

test "it agrees when spares are fitted, and reported early or late" {
  seed = each(0..12)
  compare_scenes(seed, 10, if seed < 8 { none } else { 8 }, (edit rng, back) => {
    replacement = Step.replace_identity(back, u8(rng.below(5)))
    errand =
      pick(edit rng, [:reroute, :go_back(back), :add_route(back), :forget_route(back), replacement])
    var steps: List<Step> = [errand, :advance(80), :advance(80), :fit_spare]
    for _ in 0..rng.below(4) { steps.push(advance_up_to(edit rng, 80)) }
    steps + [:report_spare]
  })
}

test "it agrees when the collector is restored, again and again" {
  seed = each(0..8)
  compare_scenes(seed, 12, if seed < 6 { none } else { 8 }, (edit rng, back) => {
    errand =
      pick(edit rng, [:reroute, :reroute, :go_back(back), :add_route(back), :forget_route(back)])
    var steps: List<Step> = [errand, :advance(80), :advance(80)]
    if rng.below(2) == 0 { steps += [:restore, advance_up_to(edit rng, 80)] }
    steps
  })
}

test "it agrees when a relay is replaced while its route is being learned" {
  compare_scenes(each(0..12), 12, none, (edit rng, back) => {
    move = pick(edit rng, [:reroute, :go_back(back)])
    run = advance_up_to(edit rng, 8)
    replacement = Step.replace_identity(u8(rng.below(3)), u8(rng.below(3)))
    errand = pick(edit rng, [:add_route(back), :restart, :lose(0), :lose(0)])
    [move, run, replacement, errand, :advance(80), :advance(80)]
  })
}

// Routes of one-bit identities are all the same once one of the two has replaced the other.
test "it agrees on which routes clash, when many do" {
  seed = each(0..12)
  var rng = random.new(seed), steps = List<Step>()
  for _ in 0..10 {
    steps.push(if rng.below(3) == 0 { :reroute } else { :swap_relay })
    steps += if rng.below(2) == 0 { [Step.add_route(0)] } else { [:advance(80), :advance(80)] }
  }

  for _ in 0..8 {
    steps += [:replace_identity(1, 0), :forget_route(u8(rng.below(5)))]
  }

  compare(each(World.long, World.two_pieces), 3, none, steps, seed, room: 8)
}
