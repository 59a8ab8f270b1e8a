// Judges the known routes by the current route's packets, to find the candidates and to recognize
// one of them.

part of known_routes

internal fn KnownRoutes.candidates(self) -> List<Label> {
  @entries.filter_map(entry => if entry.is_candidate { entry.label } else { none })
}

// `status` is the current route's.
internal fn KnownRoutes.recognized(self, status: Status) -> Label? {
  claim if result is some(label) { @has(label) }
  claim every entry in @entries {
    (result == entry.label)
      == (@is_sole_candidate(entry.label)
        and (status is :confirmed or entry.counted >= 56 * @scheme.piece_count()))
  }

  at = try @entries.find_where(entry => entry.is_candidate)
  if @entries.find_last_where(entry => entry.is_candidate) != at { return none }

  sole = @entries[at]
  if status is :confirmed or sole.counted >= packets_to_confirm(@scheme) {
    sole.label
  } else {
    none
  }
}

// Judges every known route afresh, by the packet that starts the current route.
internal fn KnownRoutes.start_route(edit self, first: Clue, hop_count: u8) {
  require first.piece < @scheme.piece_count()
  claim @keeps(old self)
  claim every entry in @entries { entry.counted == 0 }
  claim every entry in @entries {
    entry.is_candidate
      == (entry.identities.size == hop_count and first.fits(@scheme, entry.identities))
  }

  for edit entry in @entries {
    entry.is_candidate =
      entry.identities.size == hop_count and first.admits(@scheme, entry.identities)
    entry.counted = 0
  }
}

// Takes note of a packet that has just been merged into the current route's `survey`. If
// `may_remember` is set and the route is now confirmed, it becomes known. This is inline because it
// runs for nearly every packet.
internal inline fn KnownRoutes.note_packet(
  edit self,
  survey: Survey,
  clue: Clue,
  verdict: Verdict,
  counts: Bool,
  may_remember: Bool,
) {
  require clue.piece < @scheme.piece_count()
  proved require survey.scheme == @scheme
  proved require every entry in @entries {
    survey.fits(entry.identities)
      == (entry.is_candidate and (verdict is not :learned or clue.fits(@scheme, entry.identities)))
  }

  claim @agrees_with(survey) and @keeps(old self) and @counts_rose_by(old self, Int(counts))
  claim if may_remember and survey.status() is :confirmed {
    (old self).is_full() or any entry in @entries { survey.fits(entry.identities) }
  } else {
    @last_label == old @last_label
  }

  // This only saves time. With no room there are no routes, and none could be remembered.
  if @room == 0 { return }

  // A packet that agrees rules no route out, so it costs no candidate either.
  if verdict is :learned { @rule_out(clue) }
  @count_packet(counts, survey.status())
  if may_remember and survey.status() is :confirmed { @remember(survey) }
}

// Drops the candidates that wouldn't have sent this packet.
fn KnownRoutes.rule_out(edit self, clue: Clue) {
  require clue.piece < @scheme.piece_count()
  claim @keeps(old self) and @entries.size == old @entries.size
  claim every at, was in old @entries {
    @entries[at]
      == Entry { ..was, is_candidate: was.is_candidate and clue.fits(@scheme, was.identities) }
  }

  for edit entry in @entries {
    entry.is_candidate = entry.is_candidate and clue.admits(@scheme, entry.identities)
  }
}

// Counts a packet for each candidate, if it `counts`. `status` is the current route's.
fn KnownRoutes.count_packet(edit self, counts: Bool, status: Status) {
  claim @counts_rose_by(old self, Int(counts))
    and @keeps(old self)
    and @is_full() == (old self).is_full()

  if counts {
    for edit entry in @entries {
      if entry.is_candidate and entry.counted < packets_to_confirm(@scheme) { entry.counted += 1 }
    }
  }

  @note_recognized(status)
}

// Makes the recognized route the last to give way. This has to follow whatever may make a route
// recognized, which includes the caller's adding, forgetting or altering a route.
internal fn KnownRoutes.note_recognized(edit self, status: Status) {
  claim every label: Label { @giving_way.has(label) == (old @giving_way).has(label) }

  label = @recognized(status) else return
  at = @giving_way.find(label) else return
  _ = @giving_way.remove(at)
  @giving_way.push(label)
}

// What follows is only for the claims.

// Whether the candidates are just the routes that this survey leaves possible.
internal spec fn KnownRoutes.agrees_with(self, survey: Survey?) -> Bool {
  every entry in @entries {
    entry.is_candidate == (survey is some(current) and current.fits(entry.identities))
  }
}

internal spec fn KnownRoutes.is_sole_candidate(self, label: Label) -> Bool {
  @has(label) and every entry in @entries { entry.is_candidate == (entry.label == label) }
}

// Whether each route is one of `before`'s, or a new one with a count of 0. Of the old ones, each
// candidate's count is higher by `rise` unless it had enough, and the other counts are the same.
internal spec fn KnownRoutes.counts_rose_by(self, before: KnownRoutes, rise: Int) -> Bool {
  @last_label >= before.last_label and every entry in @entries {
    (entry.label > before.last_label and entry.counted == 0) or any was in before.entries {
      is_counting = entry.is_candidate and was.counted < 56 * @scheme.piece_count()
      was.label == entry.label
        and (was.is_candidate or not entry.is_candidate)
        and entry.counted == was.counted + if is_counting { rise } else { 0 }
    }
  }
}

internal spec fn KnownRoutes.keeps_counts(self, before: KnownRoutes) -> Bool {
  @counts_rose_by(before, 0)
}
