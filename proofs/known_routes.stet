// Lemmas about replacing an identity.

part of known_routes

spec fn Entry.duplicates(self, other: Entry) -> Bool {
  @label != other.label and @identities == other.identities
}

spec fn has_duplicates(entries: [Entry]) -> Bool {
  any one in entries {
    any other in entries { one.duplicates(other) }
  }
}

spec fn are_first_duplicates(entries: [Entry], first: Label, second: Label) -> Bool {
  first < second
    and (any one in entries {
      any other in entries {
        one.label == first and other.label == second and one.duplicates(other)
      }
    })
    and every one in entries {
      every other in entries {
        if one.duplicates(other) {
          first < one.label or (first == one.label and second <= other.label)
        }
      }
    }
}

// `kept` has the routes that a replacement has to keep, and `entries` has them with the spare.
proof fn duplicates_are_clashes(
  known: KnownRoutes,
  kept: List<Entry>,
  entries: List<Entry>,
  failed: u64,
  spare: u64,
) {
  require failed != spare and entries.size == kept.size
  require every was in known.entries { kept.has(was) == known.must_keep(was, failed, spare) }
  require every was in kept {
    known.entries.has(was) and known.must_keep(was, failed, spare)
  }

  require every at, was in kept {
    entries[at].label == was.label
      and entries[at].identities == replaced(was.identities, failed, spare)
  }

  claim has_duplicates(entries) == known.has_clash(failed, spare)
  claim every first: Label, second: Label {
    if are_first_duplicates(entries, first, second) {
      known.is_first_clash(first, second, failed, spare)
    }
  }

  prove every at, one in kept {
    every later, other in kept {
      known.clash(one, other, failed, spare) == entries[at].duplicates(entries[later])
    }
  }

  // Without this, the search is long, and a caller's release may not finish it.
  prove every one in known.entries {
    every other in known.entries {
      if known.clash(one, other, failed, spare) {
        any a in entries {
          any b in entries {
            a.label == one.label and b.label == other.label and a.duplicates(b)
          }
        }
      }
    }
  }
}
