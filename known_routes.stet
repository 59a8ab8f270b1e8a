// The routes that a collector knows by label, which it keeps beside the current route.
//
// This file gives out the labels and the room. The other jobs are in the parts below.

import json { Json }
import ./peeler { Verdict }
import ./route { Status }
import ./scheme { Scheme }
import ./survey { Clue, Survey, packets_to_confirm, whole_route_fits }

part known_routes/recognizing, known_routes/replacing, known_routes/saving, proofs/replacing

pub type Room = Int where 0 <= it <= 64

// Labels count up from 1, and are never reused.
pub type Label = Int

// A route that isn't planned is remembered, and may give way to another.
pub data KnownRoute { label: Label, identities: List<u64>, is_planned: Bool }

pub type KnownRouteError =
  | too_many_hops
  | identity_too_wide
  | no_room
  | no_labels_left
  | unknown_label
  | duplicate_route(Label, Label)  // The lower label is first.

pub KnownRouteError is Shown {
  fn text(self) -> Text {
    match self {
      :too_many_hops => "the route has more than 255 hops"
      :identity_too_wide => "an identity on the route doesn't fit in the scheme's identity_bits"
      :no_room => "max_known_routes leaves no room for the route, and none can give way"
      :no_labels_left => "every label has been used"
      :unknown_label => "no known route has that label"
      :duplicate_route(first, second) =>
        "the replacement would make routes {first} and {second} the same"
    }
  }
}

internal data Entry {
  label: Label,
  identities: List<u64>,
  is_candidate: Bool,
  // The packets that have counted since it became known and since the last change, until there are
  // enough.
  counted: Int = 0,
}

internal type KnownRoutes {
  internal readonly scheme: Scheme,
  internal readonly room: Room,
  internal readonly entries: List<Entry> = [],  // In order of label.
  // The remembered routes' labels, from the first to give way, which is the one that was last
  // recognized longest ago. Any route that isn't here is planned.
  internal readonly giving_way: List<Label> = [],
  internal readonly last_label: Label = 0,
}
  claim @entries.size <= @room and @last_label >= 0
  claim every entry in @entries {
    1 <= entry.label <= @last_label and @scheme.allows(entry.identities)
  }
  claim every at, one in @entries {
    every later, other in @entries {
      if at < later {
        one.label < other.label and one.identities != other.identities
      }
    }
  }
  claim every label in @giving_way { @has(label) }
  claim every at, one in @giving_way {
    every later, other in @giving_way {
      if at < later { one != other }
    }
  }

internal fn KnownRoutes.new(scheme: Scheme, room: Room) -> KnownRoutes {
  KnownRoutes { scheme, room }
}

internal fn KnownRoutes.list(self) -> List<KnownRoute> {
  @entries.map(entry => {
    KnownRoute {
      label: entry.label,
      identities: entry.identities,
      is_planned: not @giving_way.has(entry.label),
    }
  })
}

internal fn KnownRoutes.plan(edit self, identities: [u64], is_candidate: Bool) -> Label
    fails KnownRouteError {
  proved require @scheme.allows(identities)
  claim fails == (not (old self).knows(identities) and (old self).is_full())
  claim if fails {
    self == old self
  } else {
    @holds(result, identities) and not @giving_way.has(result)
  }

  claim if (old self).knows(identities) {
    @entries == old @entries and @last_label == old @last_label
  }

  claim @keeps(old self)
  claim @keeps_counts(old self)
  claim every entry in @entries {
    (old @entries).has(entry)
      or (entry.identities == identities and entry.is_candidate == is_candidate)
  }

  label = @label_of(identities) else return @insert(identities, is_candidate)
  @giving_way.retain(other => other != label)
  label
}

// Makes a route known that has just been confirmed, if there's room for it.
fn KnownRoutes.remember(edit self, survey: Survey) {
  proved require survey.status() is :confirmed and survey.scheme == @scheme
  claim if (old self).agrees_with(survey) { @agrees_with(survey) }
  claim (old self).is_full() or any entry in @entries { survey.fits(entry.identities) }
  claim @keeps(old self)
  claim @keeps_counts(old self)

  // A confirmed route has every hop, so this never returns. A caller's `must not panic` would need
  // our claims to rule out a panic here.
  identities = survey.route().identities() else return
  proof whole_route_fits(survey, identities)
  if @label_of(identities) is not none { return }

  label = @insert(identities, is_candidate: true) catch _ { return }
  @giving_way.push(label)
}

fn KnownRoutes.label_of(self, identities: [u64]) -> Label? {
  @entries.first_where(entry => entry.identities == identities)?.label
}

fn KnownRoutes.insert(edit self, identities: [u64], is_candidate: Bool) -> Label
    fails KnownRouteError {
  proved require @scheme.allows(identities)
  proved require every entry in @entries { entry.identities != identities }
  claim fails == (old self).is_full()
  claim if fails {
    self == old self
  } else {
    result == old @last_label + 1 and @holds(result, identities) and not @giving_way.has(result)
  }

  claim @keeps(old self)
  claim @keeps_counts(old self)
  claim every entry in @entries {
    (old @entries).has(entry)
      or (entry.identities == identities and entry.is_candidate == is_candidate)
  }

  label = @last_label.checked_add(1) else fail :no_labels_left
  if @entries.size >= @room {
    stalest = @giving_way.first() else fail :no_room
    @forget(stalest)
  }

  @entries.push(Entry { label, identities, is_candidate })
  @last_label = label
  label
}

internal fn KnownRoutes.forget(edit self, label: Label) fails KnownRouteError {
  claim fails == not (old self).has(label)
  claim if fails { self == old self } else { @entries.size == old @entries.size - 1 }
  claim every entry in @entries { entry.label != label and (old @entries).has(entry) }
  claim every was in old @entries { was.label == label or @entries.has(was) }
  claim every other: Label {
    @giving_way.has(other) == (other != label and (old @giving_way).has(other))
  }

  at = @entries.find_where(entry => entry.label == label) else fail :unknown_label
  _ = @entries.remove(at)
  @giving_way.retain(other => other != label)
}

// What follows is only for the claims.

internal spec fn KnownRoutes.has(self, label: Label) -> Bool {
  any entry in @entries { entry.label == label }
}

internal spec fn KnownRoutes.holds(self, label: Label, identities: [u64]) -> Bool {
  any entry in @entries { entry.label == label and entry.identities == identities }
}

internal spec fn KnownRoutes.knows(self, identities: [u64]) -> Bool {
  any entry in @entries { entry.identities == identities }
}

// Whether a new route would be refused.
internal spec fn KnownRoutes.is_full(self) -> Bool {
  @room == 0
    or (@entries.size == @room and @giving_way.is_empty())
    or @last_label == Int.max_value()
}

// Whether every route that `before` had is still here, unless it's a remembered one that gave way
// for lack of room, and every planned one is still planned. Any new route has the next label.
internal spec fn KnownRoutes.keeps(self, before: KnownRoutes) -> Bool {
  is_added = @last_label == before.last_label + 1
  (is_added or @last_label == before.last_label)
    and (every was in before.entries {
      @holds(was.label, was.identities)
        or (is_added and before.entries.size == before.room and before.giving_way.has(was.label))
    })
    and (every entry in @entries {
      before.holds(entry.label, entry.identities) or (is_added and entry.label == @last_label)
    })
    and every label in @giving_way { before.giving_way.has(label) or label > before.last_label }
}
