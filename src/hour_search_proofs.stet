// The terms and the lemmas that the proof of an hour's search uses.
part of hour_search

spec fn is_in(sets: [Minutes], index: Size, minute: Int) -> Bool {
  index < sets.size and sets[index].has(minute)
}

// Something that's been boarded at this minute can be left in this area.
spec fn is_ridden_to(station: Station, boarded: [Minutes], area: Size, minute: Int) -> Bool {
  any index, piece in station.equipment {
    is_in(boarded, index, minute)
      and any exit in piece.stops { exit.can_leave and exit.area == area }
  }
}

// No area loses a minute, and one is only gained by riding there.
spec fn grows_by_riding(
  station: Station,
  boarded: [Minutes],
  before: [Minutes],
  after: [Minutes],
) -> Bool {
  every area: Size {
    every minute in 0..60 {
      if is_in(before, area, minute) {
        is_in(after, area, minute)
      } else {
        not is_in(after, area, minute) or is_ridden_to(station, boarded, area, minute)
      }
    }
  }
}

// Only the listed sets may differ.
spec fn differs_at(before: [Minutes], after: [Minutes], listed: [Size]) -> Bool {
  after.size == before.size
    and every index, set in after { listed.has(index) or set == before[index] }
}

spec fn count_at(reached: [Minutes], minute: Int) -> Int { reached.count(set => set.has(minute)) }

// A Route only has room for so many legs, so the proof has to keep count of them.
spec fn has_route_within(
  station: Station,
  usable: [Minutes],
  minute: Int,
  starts: [Size],
  area: Size,
  leg_count: Int,
) -> Bool {
  any route: Route {
    is_route(station, usable, minute, starts, [area], route) and route.legs.size <= leg_count
  }
}

// Each area has a route to it at the minutes when it's said to be reached.
spec fn is_truly_reached(
  station: Station,
  usable: [Minutes],
  starts: [Size],
  reached: [Minutes],
) -> Bool {
  every area: Size {
    every minute in 0..60 {
      if is_in(reached, area, minute) {
        has_route_within(station, usable, minute, starts, area, count_at(reached, minute))
      }
    }
  }
}

// Each piece is only boarded when it's usable, from an area that's reached.
spec fn is_truly_boarded(
  station: Station,
  usable: [Minutes],
  reached: [Minutes],
  boarded: [Minutes],
) -> Bool {
  every index, piece in station.equipment {
    every minute in 0..60 {
      if is_in(boarded, index, minute) {
        is_in(usable, index, minute)
          and any entry in piece.stops { entry.can_enter and is_in(reached, entry.area, minute) }
      }
    }
  }
}

spec fn has_boarded(
  usable: [Minutes],
  reached: [Minutes],
  boarded: [Minutes],
  area: Size,
  index: Size,
) -> Bool {
  every minute in 0..60 {
    if is_in(reached, area, minute) and is_in(usable, index, minute) {
      is_in(boarded, index, minute)
    }
  }
}

// All that can be boarded has been, except in the frontier's areas.
spec fn has_boarded_all(
  station: Station,
  usable: [Minutes],
  reached: [Minutes],
  boarded: [Minutes],
  frontier: [Size],
) -> Bool {
  every index, piece in station.equipment {
    every entry in piece.stops {
      if entry.can_enter and not frontier.has(entry.area) {
        has_boarded(usable, reached, boarded, entry.area, index)
      }
    }
  }
}

spec fn has_alighted(reached: [Minutes], boarded: [Minutes], index: Size, area: Size) -> Bool {
  every minute in 0..60 {
    if is_in(boarded, index, minute) { is_in(reached, area, minute) }
  }
}

// All that's been boarded has been left by every exit, except what's still being ridden.
spec fn has_alighted_all(
  station: Station,
  reached: [Minutes],
  boarded: [Minutes],
  ridden: [Size],
) -> Bool {
  every index, piece in station.equipment {
    every exit in piece.stops {
      if exit.can_leave and not ridden.has(index) {
        has_alighted(reached, boarded, index, exit.area)
      }
    }
  }
}

// The starts are reached, and so is the end of every usable leg from an area that is.
spec fn is_complete(
  station: Station,
  usable: [Minutes],
  starts: [Size],
  reached: [Minutes],
  minute: Int,
) -> Bool {
  (every start in starts { is_in(reached, start, minute) }) and every leg: Leg {
    if search.is_leg(station, leg)
        and is_usable(usable, minute, leg)
        and is_in(reached, leg.entry.area, minute) {
      is_in(reached, leg.exit.area, minute)
    }
  }
}

proof fn no_route_is_missed(
  station: Station,
  usable: [Minutes],
  minute: Int,
  journey: Journey,
  reached: [Minutes],
  route: Route,
  count: Size,
) {
  require is_complete(station, usable, journey.starts, reached, minute)
  require is_route(station, usable, minute, journey.starts, journey.goals, route),
    count <= route.legs.size
  claim is_in(reached, route.area_after(count), minute)

  if count > 0 {
    no_route_is_missed(station, usable, minute, journey, reached, route, count - 1)
  }
}

proof fn riding_keeps_routes(
  station: Station,
  usable: [Minutes],
  starts: [Size],
  boarded: [Minutes],
  before: [Minutes],
  after: [Minutes],
  area: Size,
  minute: Int,
) {
  require is_truly_reached(station, usable, starts, before),
    is_truly_boarded(station, usable, before, boarded)
  require after.size == before.size <= Size.max_items(),
    grows_by_riding(station, boarded, before, after)
  require 0 <= minute < 60, is_in(after, area, minute)
  claim has_route_within(station, usable, minute, starts, area, count_at(after, minute))

  count_grows(before, after, minute, area)
  if not is_in(before, area, minute) {
    prove every equipment, piece in station.equipment {
      every entry in piece.stops {
        every exit in piece.stops {
          if is_in(usable, equipment, minute)
              and entry.can_enter
              and exit.can_leave
              and is_in(before, entry.area, minute) {
            has_route_within(
              station,
              usable,
              minute,
              starts,
              exit.area,
              count_at(before, minute) + 1,
            )
          }
        }
      }
    } by {
      leg_extends_route(
        station,
        usable,
        minute,
        starts,
        Leg { equipment, entry, exit },
        count_at(before, minute),
      )
    }
  }
}

proof fn count_grows(before: [Minutes], after: [Minutes], minute: Int, area: Size) {
  require after.size == before.size,
    every index, set in before {
      if set.has(minute) { after[index].has(minute) }
    }

  claim count_at(before, minute) <= count_at(after, minute)
  claim if is_in(after, area, minute) and not is_in(before, area, minute) {
    count_at(before, minute) < count_at(after, minute)
  }

  if not before.is_empty() {
    count_grows(before[..before.size - 1], after[..after.size - 1], minute, area)
  }
}

proof fn leg_extends_route(
  station: Station,
  usable: [Minutes],
  minute: Int,
  starts: [Size],
  leg: Leg,
  leg_count: Int,
) {
  require has_route_within(station, usable, minute, starts, leg.entry.area, leg_count),
    leg_count < Size.max_items()
  require search.is_leg(station, leg), is_usable(usable, minute, leg)
  claim has_route_within(station, usable, minute, starts, leg.exit.area, leg_count + 1)

  prove every route: Route {
    if is_route(station, usable, minute, starts, [leg.entry.area], route)
        and route.legs.size <= leg_count {
      is_route(station, usable, minute, starts, [leg.exit.area], Route {
        ..route,
        legs: route.legs + [leg],
      })
    }
  }
}
