// Lets a spare take over from a failed relay in the known routes.
//
// No two known routes may be the same, and a replacement can make two so. A remembered route that
// isn't altered then gives way. If both routes have to be kept, they clash, and it's refused.

part of known_routes

// Puts the spare wherever the failed relay is, and returns the labels of the routes that it
// altered. `survey` is the current route's.
internal fn KnownRoutes.replace(edit self, failed: u64, spare: u64, survey: Survey?) -> List<Label>
    fails KnownRouteError {
  proved require @scheme.allows([spare]) and @agrees_with(survey)
  proved require if survey is some(current) { current.scheme == @scheme }
  claim fails == (old self).has_clash(failed, spare)
  claim if fails {
    fails :duplicate_route(first, second)
      and (old self).is_first_clash(first, second, failed, spare)
  }

  claim if fails { self == old self } else { @has_replaced(old self, failed, spare) }
  claim @agrees_with(survey) and @last_label == old @last_label
  claim if succeeds {
    result == (old @entries).filter(was => was.is_altered(failed, spare)).map(was => was.label)
  }

  if failed == spare { return [] }

  var kept = copy @entries
  kept.retain(entry => not @is_displaced(entry, failed, spare))
  var entries = copy kept
  for edit entry in entries { entry = entry.with_spare(failed, spare, survey) }

  proof same_pairs_are_clashes(self, kept, entries, failed, spare)
  if first_same_pair(entries) is some((first, second)) { fail :duplicate_route(first, second) }

  altered = @entries.filter(entry => entry.identities.has(failed)).map(entry => entry.label)
  @giving_way.retain(label => entries.any(entry => entry.label == label))
  @entries = entries
  altered
}

// The spare's packets may have been remembered as a new route before the caller told of the spare.
// That route gives way to the one that becomes the same, whose label the caller's records have.
fn KnownRoutes.is_displaced(self, entry: Entry, failed: u64, spare: u64) -> Bool {
  claim if failed != spare { result == not @must_keep(entry, failed, spare) }

  @giving_way.has(entry.label) and @entries.any(other => {
    other.label != entry.label and replaced(other.identities, failed, spare) == entry.identities
  })
}

// A route that's altered is judged and counted as if it had just become known.
fn Entry.with_spare(self, failed: u64, spare: u64, survey: Survey?) -> Entry {
  proved require if survey is some(current) {
    current.scheme.allows(@identities) and current.scheme.allows([spare])
  }

  if not @identities.has(failed) { return self }

  identities = replaced(@identities, failed, spare)
  is_candidate = survey is some(current) and current.admits(identities)
  Entry { label: @label, identities, is_candidate }
}

fn replaced(identities: [u64], failed: u64, spare: u64) -> List<u64> {
  identities.map(identity => if identity == failed { spare } else { identity })
}

// The lowest pair of labels whose routes are the same.
fn first_same_pair(entries: [Entry]) -> (Label, Label)? {
  proved require every at, one in entries {
    every later, other in entries {
      if at < later { one.label < other.label }
    }
  }

  claim if result is some((first, second)) {
    is_first_same_pair(entries, first, second)
  } else {
    not has_same_pair(entries)
  }

  for at, one in entries {
    invariant every done in 0..at {
      every other in entries { not entries[done].is_same_as(other) }
    }

    twin =
      entries.first_where(other => one.label != other.label and one.identities == other.identities)
    if twin is some(other) { return (one.label, other.label) }
  }

  none
}

// What follows is only for the claims.

// Whether `after` is `before`, with the spare wherever the failed relay was.
internal spec fn has_spare(after: [u64], before: [u64], failed: u64, spare: u64) -> Bool {
  after.size == before.size and every hop, identity in before {
    after[hop] == if identity == failed { spare } else { identity }
  }
}

internal spec fn Entry.is_altered(self, failed: u64, spare: u64) -> Bool {
  failed != spare and @identities.has(failed)
}

// Whether these are two routes that a replacement would leave the same.
internal spec fn Entry.would_be_same_as(self, other: Entry, failed: u64, spare: u64) -> Bool {
  @label != other.label
    and @identities.size == other.identities.size
    and every hop, one in @identities {
      two = other.identities[hop]
      one == two or (one == failed and two == spare) or (one == spare and two == failed)
    }
}

// Whether a replacement has to keep this route.
internal spec fn KnownRoutes.must_keep(self, entry: Entry, failed: u64, spare: u64) -> Bool {
  entry.is_altered(failed, spare)
    or not @giving_way.has(entry.label)
    or every other in @entries { not entry.would_be_same_as(other, failed, spare) }
}

// Two routes clash if a replacement would leave them the same, and has to keep both.
spec fn KnownRoutes.clash(self, one: Entry, other: Entry, failed: u64, spare: u64) -> Bool {
  one.would_be_same_as(other, failed, spare)
    and @must_keep(one, failed, spare)
    and @must_keep(other, failed, spare)
}

internal spec fn KnownRoutes.has_clash(self, failed: u64, spare: u64) -> Bool {
  any one in @entries {
    any other in @entries { @clash(one, other, failed, spare) }
  }
}

// Whether the routes with these labels clash, and no pair with lower labels does.
internal spec fn KnownRoutes.is_first_clash(
  self,
  first: Label,
  second: Label,
  failed: u64,
  spare: u64,
) -> Bool {
  first < second
    and (any one in @entries {
      any other in @entries {
        one.label == first and other.label == second and @clash(one, other, failed, spare)
      }
    })
    and every one in @entries {
      every other in @entries {
        if @clash(one, other, failed, spare) {
          first < one.label or (first == one.label and second <= other.label)
        }
      }
    }
}

// Whether these are the routes of `before` that a replacement has to keep, each with its label and
// its kind. Those that it alters have the spare and no count, and the rest are just as they were.
internal spec fn KnownRoutes.has_replaced(
  self,
  before: KnownRoutes,
  failed: u64,
  spare: u64,
) -> Bool {
  (every was in before.entries { @has(was.label) == before.must_keep(was, failed, spare) })
    and every entry in @entries {
      @giving_way.has(entry.label) == before.giving_way.has(entry.label)
        and any was in before.entries {
          was.label == entry.label
            and if was.is_altered(failed, spare) {
              has_spare(entry.identities, was.identities, failed, spare) and entry.counted == 0
            } else {
              entry == was
            }
        }
    }
}
