// The routes that a collector knows by label, which it keeps beside the current route.

import ./peeler { Verdict }
import ./route { Status }
import ./saved_routes { RestoreError, SavedRoutes }
import ./scheme { Scheme }
import ./survey { Clue, Survey, packets_to_confirm, whole_route_fits }

part proofs/known_routes

pub type Room = Int where 0 <= it <= 64

// Labels count up from 1, and are never reused.
pub type Label = Int

// A route that isn't planned is remembered, and may give way to another.
pub data KnownRoute { label: Label, identities: List<u64>, is_planned: Bool }

pub type KnownRouteError =
  | too_many_hops
  | identity_too_wide
  | no_room
  | no_labels_left
  | unknown_label
  | duplicate_route(Label, Label)  // The lower label is first.

pub KnownRouteError is Shown {
  fn text(self) -> Text {
    match self {
      :too_many_hops => "the route has more than 255 hops"
      :identity_too_wide => "an identity on the route doesn't fit in the scheme's identity_bits"
      :no_room => "max_known_routes leaves no room for the route, and none can give way"
      :no_labels_left => "every label has been used"
      :unknown_label => "no known route has that label"
      :duplicate_route(first, second) =>
        "the replacement would make routes {first} and {second} the same"
    }
  }
}

internal data Entry {
  label: Label,
  identities: List<u64>,
  is_candidate: Bool,
  // The packets that have counted since it became known and since the last change, until there are
  // enough.
  counted: Int = 0,
}

internal type KnownRoutes {
  internal readonly scheme: Scheme,
  internal readonly room: Room,
  internal readonly entries: List<Entry> = [],  // In order of label.
  // The remembered routes' labels, from the first to give way, which is the one that was last
  // recognized longest ago. Any route that isn't here is planned.
  internal readonly giving_way: List<Label> = [],
  internal readonly last_label: Label = 0,
}
  claim @entries.size <= @room and @last_label >= 0
  claim every entry in @entries {
    1 <= entry.label <= @last_label and @scheme.allows(entry.identities)
  }
  claim every at, one in @entries {
    every later, other in @entries {
      if at < later {
        one.label < other.label and one.identities != other.identities
      }
    }
  }
  claim every label in @giving_way { @has(label) }
  claim every at, one in @giving_way {
    every later, other in @giving_way {
      if at < later { one != other }
    }
  }

internal spec fn KnownRoutes.has(self, label: Label) -> Bool {
  any entry in @entries { entry.label == label }
}

internal spec fn KnownRoutes.holds(self, label: Label, identities: [u64]) -> Bool {
  any entry in @entries { entry.label == label and entry.identities == identities }
}

internal spec fn KnownRoutes.knows(self, identities: [u64]) -> Bool {
  any entry in @entries { entry.identities == identities }
}

// Whether a new route would be refused.
internal spec fn KnownRoutes.is_full(self) -> Bool {
  @room == 0
    or (@entries.size == @room and @giving_way.is_empty())
    or @last_label == Int.max_value()
}

// Whether every route that `before` had is still here, unless it's a remembered one that gave way
// for lack of room, and every planned one is still planned. Any new route has the next label.
internal spec fn KnownRoutes.keeps(self, before: KnownRoutes) -> Bool {
  is_added = @last_label == before.last_label + 1
  (is_added or @last_label == before.last_label)
    and (every was in before.entries {
      @holds(was.label, was.identities)
        or (is_added and before.entries.size == before.room and before.giving_way.has(was.label))
    })
    and (every entry in @entries {
      before.holds(entry.label, entry.identities) or (is_added and entry.label == @last_label)
    })
    and every label in @giving_way { before.giving_way.has(label) or label > before.last_label }
}

internal spec fn KnownRoutes.is_sole_candidate(self, label: Label) -> Bool {
  @has(label) and every entry in @entries { entry.is_candidate == (entry.label == label) }
}

// Whether each route is one of `before`'s, or a new one with a count of 0. Of the old ones, each
// candidate's count is higher by `rise` unless it had enough, and the other counts are the same.
internal spec fn KnownRoutes.counts_rose_by(self, before: KnownRoutes, rise: Int) -> Bool {
  @last_label >= before.last_label and every entry in @entries {
    (entry.label > before.last_label and entry.counted == 0) or any was in before.entries {
      is_counting = entry.is_candidate and was.counted < 56 * @scheme.piece_count()
      was.label == entry.label
        and (was.is_candidate or not entry.is_candidate)
        and entry.counted == was.counted + if is_counting { rise } else { 0 }
    }
  }
}

internal spec fn KnownRoutes.keeps_counts(self, before: KnownRoutes) -> Bool {
  @counts_rose_by(before, 0)
}

// Whether the candidates are just the routes that this survey leaves possible.
internal spec fn KnownRoutes.agrees_with(self, survey: Survey?) -> Bool {
  every entry in @entries {
    entry.is_candidate == (survey is some(current) and current.fits(entry.identities))
  }
}

// Whether `saved` has just these routes, with their labels and kinds, and says what comes next.
internal spec fn KnownRoutes.is_saved_as(self, saved: SavedRoutes) -> Bool {
  saved.last_label == @last_label
    and saved.giving_way == @giving_way
    and saved.routes.size == @entries.size
    and every at, entry in @entries {
      saved.routes[at].label == entry.label
        and saved.routes[at].identities == entry.identities
        and saved.routes[at].is_planned == not @giving_way.has(entry.label)
    }
}

// Whether `after` is `before`, with the spare wherever the failed relay was.
internal spec fn has_spare(after: [u64], before: [u64], failed: u64, spare: u64) -> Bool {
  after.size == before.size and every hop, identity in before {
    after[hop] == if identity == failed { spare } else { identity }
  }
}

internal spec fn Entry.is_altered(self, failed: u64, spare: u64) -> Bool {
  failed != spare and @identities.has(failed)
}

// Whether these are two routes that a replacement would leave the same.
internal spec fn Entry.would_be_same_as(self, other: Entry, failed: u64, spare: u64) -> Bool {
  @label != other.label
    and @identities.size == other.identities.size
    and every hop, one in @identities {
      two = other.identities[hop]
      one == two or (one == failed and two == spare) or (one == spare and two == failed)
    }
}

// Whether a replacement has to keep this route.
internal spec fn KnownRoutes.must_keep(self, entry: Entry, failed: u64, spare: u64) -> Bool {
  entry.is_altered(failed, spare)
    or not @giving_way.has(entry.label)
    or every other in @entries { not entry.would_be_same_as(other, failed, spare) }
}

// Two routes clash if a replacement would leave them the same, and has to keep both.
spec fn KnownRoutes.clash(self, one: Entry, other: Entry, failed: u64, spare: u64) -> Bool {
  one.would_be_same_as(other, failed, spare)
    and @must_keep(one, failed, spare)
    and @must_keep(other, failed, spare)
}

internal spec fn KnownRoutes.has_clash(self, failed: u64, spare: u64) -> Bool {
  any one in @entries {
    any other in @entries { @clash(one, other, failed, spare) }
  }
}

// Whether the routes with these labels clash, and no pair with lower labels does.
internal spec fn KnownRoutes.is_first_clash(
  self,
  first: Label,
  second: Label,
  failed: u64,
  spare: u64,
) -> Bool {
  first < second
    and (any one in @entries {
      any other in @entries {
        one.label == first and other.label == second and @clash(one, other, failed, spare)
      }
    })
    and every one in @entries {
      every other in @entries {
        if @clash(one, other, failed, spare) {
          first < one.label or (first == one.label and second <= other.label)
        }
      }
    }
}

// Whether these are the routes of `before` that a replacement has to keep, each with its label and
// its kind. Those that it alters have the spare and no count, and the rest are just as they were.
internal spec fn KnownRoutes.has_replaced(
  self,
  before: KnownRoutes,
  failed: u64,
  spare: u64,
) -> Bool {
  (every was in before.entries { @has(was.label) == before.must_keep(was, failed, spare) })
    and every entry in @entries {
      @giving_way.has(entry.label) == before.giving_way.has(entry.label)
        and any was in before.entries {
          was.label == entry.label
            and if was.is_altered(failed, spare) {
              has_spare(entry.identities, was.identities, failed, spare) and entry.counted == 0
            } else {
              entry == was
            }
        }
    }
}

internal fn KnownRoutes.new(scheme: Scheme, room: Room) -> KnownRoutes {
  KnownRoutes { scheme, room }
}

// No route is a candidate, since there's no current route yet.
internal fn KnownRoutes.restore(scheme: Scheme, room: Room, saved: SavedRoutes) -> KnownRoutes
    fails RestoreError {
  claim succeeds == saved.fits(scheme, room)
  claim if succeeds { result.scheme == scheme and result.room == room }
  claim if succeeds { result.is_saved_as(saved) }
  claim if succeeds {
    every entry in result.entries { not entry.is_candidate and entry.counted == 0 }
  }

  saved.check(scheme, room)
  entries = saved.routes.map(route => {
    Entry { label: route.label, identities: route.identities, is_candidate: false }
  })

  KnownRoutes { scheme, room, entries, giving_way: saved.giving_way, last_label: saved.last_label }
}

internal fn KnownRoutes.list(self) -> List<KnownRoute> {
  @entries.map(entry => {
    KnownRoute {
      label: entry.label,
      identities: entry.identities,
      is_planned: not @giving_way.has(entry.label),
    }
  })
}

internal fn KnownRoutes.candidates(self) -> List<Label> {
  @entries.filter_map(entry => if entry.is_candidate { entry.label } else { none })
}

// `status` is the current route's.
internal fn KnownRoutes.recognized(self, status: Status) -> Label? {
  claim if result is some(label) { @has(label) }
  claim every entry in @entries {
    (result == entry.label)
      == (@is_sole_candidate(entry.label)
        and (status is :confirmed or entry.counted >= 56 * @scheme.piece_count()))
  }

  at = try @entries.find_where(entry => entry.is_candidate)
  if @entries.find_last_where(entry => entry.is_candidate) != at { return none }

  sole = @entries[at]
  if status is :confirmed or sole.counted >= packets_to_confirm(@scheme) {
    sole.label
  } else {
    none
  }
}

internal fn KnownRoutes.plan(edit self, identities: [u64], is_candidate: Bool) -> Label
    fails KnownRouteError {
  proved require @scheme.allows(identities)
  claim fails == (not (old self).knows(identities) and (old self).is_full())
  claim if fails {
    self == old self
  } else {
    @holds(result, identities) and not @giving_way.has(result)
  }

  claim if (old self).knows(identities) {
    @entries == old @entries and @last_label == old @last_label
  }

  claim @keeps(old self)
  claim @keeps_counts(old self)
  claim every entry in @entries {
    (old @entries).has(entry)
      or (entry.identities == identities and entry.is_candidate == is_candidate)
  }

  label = @label_of(identities) else return @insert(identities, is_candidate)
  @giving_way.retain(other => other != label)
  label
}

// Makes a route known that has just been confirmed, if there's room for it.
fn KnownRoutes.remember(edit self, survey: Survey) {
  proved require survey.status() is :confirmed and survey.scheme == @scheme
  claim if (old self).agrees_with(survey) { @agrees_with(survey) }
  claim (old self).is_full() or any entry in @entries { survey.fits(entry.identities) }
  claim @keeps(old self)
  claim @keeps_counts(old self)

  identities = survey.route().identities() else return  // A confirmed route has every hop.
  proof whole_route_fits(survey, identities)
  if @label_of(identities) is not none { return }

  label = @insert(identities, is_candidate: true) catch _ { return }
  @giving_way.push(label)
}

fn KnownRoutes.label_of(self, identities: [u64]) -> Label? {
  @entries.first_where(entry => entry.identities == identities)?.label
}

fn KnownRoutes.insert(edit self, identities: [u64], is_candidate: Bool) -> Label
    fails KnownRouteError {
  proved require @scheme.allows(identities)
  proved require every entry in @entries { entry.identities != identities }
  claim fails == (old self).is_full()
  claim if fails {
    self == old self
  } else {
    result == old @last_label + 1 and @holds(result, identities) and not @giving_way.has(result)
  }

  claim @keeps(old self)
  claim @keeps_counts(old self)
  claim every entry in @entries {
    (old @entries).has(entry)
      or (entry.identities == identities and entry.is_candidate == is_candidate)
  }

  label = @last_label.checked_add(1) else fail :no_labels_left
  if @entries.size >= @room {
    stalest = @giving_way.first() else fail :no_room
    @forget(stalest)
  }

  @entries.push(Entry { label, identities, is_candidate })
  @last_label = label
  label
}

internal fn KnownRoutes.forget(edit self, label: Label) fails KnownRouteError {
  claim fails == not (old self).has(label)
  claim if fails { self == old self } else { @entries.size == old @entries.size - 1 }
  claim every entry in @entries { entry.label != label and (old @entries).has(entry) }
  claim every was in old @entries { was.label == label or @entries.has(was) }
  claim every other: Label {
    @giving_way.has(other) == (other != label and (old @giving_way).has(other))
  }

  at = @entries.find_where(entry => entry.label == label) else fail :unknown_label
  _ = @entries.remove(at)
  @giving_way.retain(other => other != label)
}

// Puts the spare wherever the failed relay is, and returns the labels of the routes that it
// altered. `survey` is the current route's.
internal fn KnownRoutes.replace(edit self, failed: u64, spare: u64, survey: Survey?) -> List<Label>
    fails KnownRouteError {
  proved require @scheme.allows([spare]) and @agrees_with(survey)
  proved require if survey is some(current) { current.scheme == @scheme }
  claim fails == (old self).has_clash(failed, spare)
  claim if fails {
    fails :duplicate_route(first, second)
      and (old self).is_first_clash(first, second, failed, spare)
  }

  claim if fails { self == old self } else { @has_replaced(old self, failed, spare) }
  claim @agrees_with(survey) and @last_label == old @last_label
  claim if succeeds {
    result == (old @entries).filter(was => was.is_altered(failed, spare)).map(was => was.label)
  }

  if failed == spare { return [] }

  var kept = copy @entries
  kept.retain(entry => not @is_displaced(entry, failed, spare))
  var entries = copy kept
  for edit entry in entries { entry = entry.with_spare(failed, spare, survey) }

  proof same_pairs_are_clashes(self, kept, entries, failed, spare)
  if first_same_pair(entries) is some((first, second)) { fail :duplicate_route(first, second) }

  altered = @entries.filter(entry => entry.identities.has(failed)).map(entry => entry.label)
  @giving_way.retain(label => entries.any(entry => entry.label == label))
  @entries = entries
  altered
}

// The spare's packets may have been remembered as a new route before the caller told of the spare.
// That route gives way to the one that becomes the same, whose label the caller's records have.
fn KnownRoutes.is_displaced(self, entry: Entry, failed: u64, spare: u64) -> Bool {
  claim if failed != spare { result == not @must_keep(entry, failed, spare) }

  @giving_way.has(entry.label) and @entries.any(other => {
    other.label != entry.label and replaced(other.identities, failed, spare) == entry.identities
  })
}

// A route that's altered is judged and counted as if it had just become known.
fn Entry.with_spare(self, failed: u64, spare: u64, survey: Survey?) -> Entry {
  proved require if survey is some(current) {
    current.scheme.allows(@identities) and current.scheme.allows([spare])
  }

  if not @identities.has(failed) { return self }

  identities = replaced(@identities, failed, spare)
  is_candidate = survey is some(current) and current.admits(identities)
  Entry { label: @label, identities, is_candidate }
}

fn replaced(identities: [u64], failed: u64, spare: u64) -> List<u64> {
  identities.map(identity => if identity == failed { spare } else { identity })
}

// The lowest pair of labels whose routes are the same.
fn first_same_pair(entries: [Entry]) -> (Label, Label)? {
  proved require every at, one in entries {
    every later, other in entries {
      if at < later { one.label < other.label }
    }
  }

  claim if result is some((first, second)) {
    is_first_same_pair(entries, first, second)
  } else {
    not has_same_pair(entries)
  }

  for at, one in entries {
    invariant every done in 0..at {
      every other in entries { not entries[done].is_same_as(other) }
    }

    twin =
      entries.first_where(other => one.label != other.label and one.identities == other.identities)
    if twin is some(other) { return (one.label, other.label) }
  }

  none
}

// Judges every known route afresh, by the packet that starts the current route.
internal fn KnownRoutes.start_route(edit self, first: Clue, hop_count: u8) {
  require first.piece < @scheme.piece_count()
  claim @keeps(old self)
  claim every entry in @entries { entry.counted == 0 }
  claim every entry in @entries {
    entry.is_candidate
      == (entry.identities.size == hop_count and first.fits(@scheme, entry.identities))
  }

  for edit entry in @entries {
    entry.is_candidate =
      entry.identities.size == hop_count and first.admits(@scheme, entry.identities)
    entry.counted = 0
  }
}

// Drops the candidates that wouldn't have sent this packet.
fn KnownRoutes.rule_out(edit self, clue: Clue) {
  require clue.piece < @scheme.piece_count()
  claim @keeps(old self) and @entries.size == old @entries.size
  claim every at, was in old @entries {
    @entries[at]
      == Entry { ..was, is_candidate: was.is_candidate and clue.fits(@scheme, was.identities) }
  }

  for edit entry in @entries {
    entry.is_candidate = entry.is_candidate and clue.admits(@scheme, entry.identities)
  }
}

// Takes note of a packet that has just been merged into the current route's `survey`. If
// `may_remember` is set and the route is now confirmed, it becomes known. This is inline because it
// runs for nearly every packet.
internal inline fn KnownRoutes.note_packet(
  edit self,
  survey: Survey,
  clue: Clue,
  verdict: Verdict,
  counts: Bool,
  may_remember: Bool,
) {
  require clue.piece < @scheme.piece_count()
  proved require survey.scheme == @scheme
  proved require every entry in @entries {
    survey.fits(entry.identities)
      == (entry.is_candidate and (verdict is not :learned or clue.fits(@scheme, entry.identities)))
  }

  claim @agrees_with(survey) and @keeps(old self) and @counts_rose_by(old self, Int(counts))
  claim if may_remember and survey.status() is :confirmed {
    (old self).is_full() or any entry in @entries { survey.fits(entry.identities) }
  } else {
    @last_label == old @last_label
  }

  // This only saves time. With no room there are no routes, and none could be remembered.
  if @room == 0 { return }

  // A packet that agrees rules no route out, so it costs no candidate either.
  if verdict is :learned { @rule_out(clue) }
  @count_packet(counts, survey.status())
  if may_remember and survey.status() is :confirmed { @remember(survey) }
}

// Counts a packet for each candidate, if it `counts`. `status` is the current route's.
fn KnownRoutes.count_packet(edit self, counts: Bool, status: Status) {
  claim @counts_rose_by(old self, Int(counts))
    and @keeps(old self)
    and @is_full() == (old self).is_full()

  if counts {
    for edit entry in @entries {
      if entry.is_candidate and entry.counted < packets_to_confirm(@scheme) { entry.counted += 1 }
    }
  }

  @note_recognized(status)
}

// Makes the recognized route the last to give way. This has to follow whatever may make a route
// recognized, which includes the caller's adding, forgetting or altering a route.
internal fn KnownRoutes.note_recognized(edit self, status: Status) {
  claim every label: Label { @giving_way.has(label) == (old @giving_way).has(label) }

  label = @recognized(status) else return
  at = @giving_way.find(label) else return
  _ = @giving_way.remove(at)
  @giving_way.push(label)
}
