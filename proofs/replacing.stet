// Lemmas about replacing an identity.

part of known_routes

// Whether these are two routes, under different labels, that pass the same relays.
spec fn Entry.is_same_as(self, other: Entry) -> Bool {
  @label != other.label and @identities == other.identities
}

spec fn has_same_pair(entries: [Entry]) -> Bool {
  any one in entries {
    any other in entries { one.is_same_as(other) }
  }
}

spec fn is_first_same_pair(entries: [Entry], first: Label, second: Label) -> Bool {
  first < second
    and (any one in entries {
      any other in entries {
        one.label == first and other.label == second and one.is_same_as(other)
      }
    })
    and every one in entries {
      every other in entries {
        if one.is_same_as(other) {
          first < one.label or (first == one.label and second <= other.label)
        }
      }
    }
}

// `kept` has the routes that a replacement has to keep, and `entries` has them with the spare.
proof fn same_pairs_are_clashes(
  known: KnownRoutes,
  kept: List<Entry>,
  entries: List<Entry>,
  failed: u64,
  spare: u64,
) {
  require failed != spare and entries.size == kept.size
  require every was in known.entries { kept.has(was) == known.must_keep(was, failed, spare) }
  require every was in kept {
    known.entries.has(was) and known.must_keep(was, failed, spare)
  }

  require every at, was in kept {
    entries[at].label == was.label
      and entries[at].identities == replaced(was.identities, failed, spare)
  }

  claim has_same_pair(entries) == known.has_clash(failed, spare)
  claim every first: Label, second: Label {
    if is_first_same_pair(entries, first, second) {
      known.is_first_clash(first, second, failed, spare)
    }
  }

  prove every at, one in kept {
    every later, other in kept {
      known.clash(one, other, failed, spare) == entries[at].is_same_as(entries[later])
    }
  }

  // Without this, the search is long, and a caller's release may not finish it.
  prove every one in known.entries {
    every other in known.entries {
      if known.clash(one, other, failed, spare) {
        any a in entries {
          any b in entries {
            a.label == one.label and b.label == other.label and a.is_same_as(b)
          }
        }
      }
    }
  }
}
