// Lemmas about replacing an identity.

part of known_routes

// `kept` has the routes that a replacement has to keep, and `entries` has them with the spare.
proof fn duplicates_are_clashes(
  known: KnownRoutes,
  kept: List<Entry>,
  entries: List<Entry>,
  failed: u64,
  spare: u64,
) {
  require failed != spare and entries.size == kept.size
  require every was in known.entries { kept.has(was) == known.must_keep(was, failed, spare) }
  require every was in kept {
    known.entries.has(was) and known.must_keep(was, failed, spare)
  }

  require every at, was in kept {
    entries[at].label == was.label
      and entries[at].identities == replaced(was.identities, failed, spare)
  }

  claim any_are_same(entries) == known.has_clash(failed, spare)

  prove every at, one in kept {
    every later, other in kept {
      one.collides(other, failed, spare)
        == (one.label != other.label and entries[at].identities == entries[later].identities)
    }
  }
}
