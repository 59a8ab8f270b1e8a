// The known routes as plain data, which a caller can store, and start a new collector from.

part of known_routes

// No field has a default, so that a file which has lost one can't be read.
pub data SavedRoutes {
  routes: List<KnownRoute>,  // In order of label.
  giving_way: List<Label>,   // The remembered routes' labels, from the first to give way.
  last_label: Label,         // The last that was given out, even if its route has gone, or else 0.
}

pub SavedRoutes is Json

// The first two say that the data doesn't fit the new collector, and the rest that it's damaged.
pub type RestoreError =
  | no_room
  | identity_too_wide(Label)
  | too_many_hops(Label)
  | label_out_of_range(Label)
  | duplicate_label(Label)
  | labels_out_of_order(Label, Label)
  | duplicate_route(Label, Label)
  | wrong_giving_way

pub RestoreError is Shown {
  fn text(self) -> Text {
    match self {
      :no_room => "there are more saved routes than max_known_routes"
      :identity_too_wide(label) => {
        "an identity on saved route {label} doesn't fit in the scheme's identity_bits"
      }
      :too_many_hops(label) => "saved route {label} has more than 255 hops"
      :label_out_of_range(label) => "the saved label {label} isn't from 1 to last_label"
      :duplicate_label(label) => "two saved routes have the label {label}"
      :labels_out_of_order(one, other) => "saved route {one} is listed before {other}"
      :duplicate_route(one, other) => "saved routes {one} and {other} are the same"
      :wrong_giving_way => "giving_way doesn't list just the remembered routes, once each"
    }
  }
}

internal fn KnownRoutes.save(self) -> SavedRoutes {
  SavedRoutes { routes: @list(), giving_way: @giving_way, last_label: @last_label }
}

// No route is a candidate, since there's no current route yet.
internal fn KnownRoutes.restore(scheme: Scheme, room: Room, saved: SavedRoutes) -> KnownRoutes
    fails RestoreError {
  claim succeeds == saved.fits(scheme, room)
  claim if succeeds { result.scheme == scheme and result.room == room }
  claim if succeeds { result.is_saved_as(saved) }
  claim if succeeds {
    every entry in result.entries { not entry.is_candidate and entry.counted == 0 }
  }

  saved.check(scheme, room)
  entries = saved.routes.map(route => {
    Entry { label: route.label, identities: route.identities, is_candidate: false }
  })

  KnownRoutes { scheme, room, entries, giving_way: saved.giving_way, last_label: saved.last_label }
}

fn SavedRoutes.check(self, scheme: Scheme, room: Room) fails RestoreError {
  claim succeeds == @fits(scheme, room)

  if @routes.size > room { fail :no_room }
  if @last_label < 0 { fail :label_out_of_range(@last_label) }

  for at, route in @routes {
    scheme.check_route(route.identities) catch fault {
      match fault {
        :too_many_hops => fail :too_many_hops(route.label)
        :identity_too_wide => fail :identity_too_wide(route.label)
      }
    }

    if not 1 <= route.label <= @last_label { fail :label_out_of_range(route.label) }
    check_follows(route, @routes[..at])
  }

  @check_giving_way()
}

fn check_follows(route: KnownRoute, earlier: [KnownRoute]) fails RestoreError {
  claim succeeds == every other in earlier {
    other.label < route.label and other.identities != route.identities
  }

  for other in earlier {
    if other.label == route.label { fail :duplicate_label(route.label) }
    if other.label > route.label { fail :labels_out_of_order(other.label, route.label) }
    if other.identities == route.identities { fail :duplicate_route(other.label, route.label) }
  }
}

fn SavedRoutes.check_giving_way(self) fails RestoreError {
  claim succeeds == @lists_each_remembered_once()

  if @routes.any(route => route.is_planned == @giving_way.has(route.label))
      or not @giving_way.all(label => @routes.any(route => route.label == label)) {
    fail :wrong_giving_way
  }

  for at, label in @giving_way {
    if @giving_way[..at].has(label) { fail :wrong_giving_way }
  }
}

// What follows is only for the claims.

// Whether `saved` has just these routes, with their labels and kinds, and says what comes next.
internal spec fn KnownRoutes.is_saved_as(self, saved: SavedRoutes) -> Bool {
  saved.last_label == @last_label
    and saved.giving_way == @giving_way
    and saved.routes.size == @entries.size
    and every at, entry in @entries {
      saved.routes[at].label == entry.label
        and saved.routes[at].identities == entry.identities
        and saved.routes[at].is_planned == not @giving_way.has(entry.label)
    }
}

// Whether a collector with this scheme and room could have saved this.
internal spec fn SavedRoutes.fits(self, scheme: Scheme, room: Room) -> Bool {
  @routes.size <= room
    and @last_label >= 0
    and (every route in @routes {
      1 <= route.label <= @last_label and scheme.allows(route.identities)
    })
    and (every at, one in @routes {
      every later, other in @routes {
        if at < later {
          one.label < other.label and one.identities != other.identities
        }
      }
    })
    and @lists_each_remembered_once()
}

spec fn SavedRoutes.lists_each_remembered_once(self) -> Bool {
  (every route in @routes { route.is_planned == not @giving_way.has(route.label) })
    and (every label in @giving_way {
      any route in @routes { route.label == label }
    })
    and every at, one in @giving_way {
      every later, other in @giving_way {
        if at < later { one != other }
      }
    }
}
