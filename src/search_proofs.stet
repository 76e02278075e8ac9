// The terms and the lemmas that the proof of the search uses.
part of search

// How many legs away an area was found, or -1 if it hasn't been.
spec fn depth(visits: [Visit?], area: Size) -> Int {
  if area < visits.size and visits[area] is some(visit) { visit.leg_count } else { -1 }
}

spec fn Search.is_true_visit(self, visits: [Visit?], area: Size, visit: Visit) -> Bool {
  leg = visit.last_leg else return visit.leg_count == 0 and @starts.has(area)
  is_leg(@station, leg)
    and is_usable(@usable, leg)
    and leg.exit.area == area
    and visit.leg_count > 0
    and depth(visits, leg.entry.area) == visit.leg_count - 1
}

// Each visited area is a start, or has a leg to it from an area that's one nearer.
spec fn Search.is_traceable(self, visits: [Visit?]) -> Bool {
  every area: Size {
    if area < visits.size and visits[area] is some(visit) { @is_true_visit(visits, area, visit) }
  }
}

// Every leg out of the area leads to one that's been found at most one leg further away.
spec fn Search.is_expanded(self, visits: [Visit?], area: Size) -> Bool {
  every leg: Leg {
    if is_leg(@station, leg) and is_usable(@usable, leg) and leg.entry.area == area {
      0 <= depth(visits, leg.exit.area) <= depth(visits, area) + 1
    }
  }
}

spec fn Search.is_complete(self, visits: [Visit?]) -> Bool {
  (every start in @starts { depth(visits, start) == 0 }) and every area: Size {
    if depth(visits, area) >= 0 { @is_expanded(visits, area) }
  }
}

// The frontier is the areas that are `leg_count` away, and none has been found further off.
spec fn is_frontier(visits: [Visit?], frontier: [Size], leg_count: Int) -> Bool {
  every area: Size {
    depth(visits, area) <= leg_count and frontier.has(area) == (depth(visits, area) == leg_count)
  }
}

// The only change is that some new areas were found, `leg_count` away.
spec fn grows(before: [Visit?], after: [Visit?], leg_count: Int) -> Bool {
  every area: Size {
    depth(after, area) == depth(before, area)
      or depth(before, area) == -1 and depth(after, area) == leg_count
  }
}

spec fn is_nearest(visits: [Visit?], goals: [Size], best: Size?) -> Bool {
  area = best else return every goal in goals { depth(visits, goal) == -1 }
  goals.has(area) and depth(visits, area) >= 0 and every goal in goals {
    depth(visits, goal) == -1 or depth(visits, area) <= depth(visits, goal)
  }
}

// Wherever a route is after `count` legs, a complete search has got there in as few.
proof fn no_route_is_missed(
  search: Search,
  goals: [Size],
  visits: [Visit?],
  route: Route,
  count: Size,
) {
  require search.is_complete(visits)
  require is_route(search.station, search.usable, search.starts, goals, route),
    count <= route.legs.size
  claim 0 <= depth(visits, route.area_after(count)) <= count

  if count > 0 { no_route_is_missed(search, goals, visits, route, count - 1) }
}

// The route that the visits record, from a start to this area.
spec fn Search.traced_route(self, visits: [Visit?], area: Size) -> Route {
  require @is_traceable(visits), 0 <= depth(visits, area) < @station.areas.size
  claim is_route(@station, @usable, @starts, [area], result)
  claim result.legs.size == depth(visits, area)
  decreases depth(visits, area)

  leg = visits[area]?.last_leg else return Route { start: area, legs: [] }
  before = @traced_route(visits, leg.entry.area)
  Route { start: before.start, legs: before.legs + [leg] }
}

proof fn visits_are_where_routes_lead(search: Search, visits: [Visit?], area: Size) {
  require search.is_traceable(visits), search.is_complete(visits)
  require depth(visits, area) < search.station.areas.size
  claim (depth(visits, area) >= 0)
    == has_route_to(search.station, search.usable, search.starts, area)

  if depth(visits, area) >= 0 {
    prove is_route(
      search.station,
      search.usable,
      search.starts,
      [area],
      search.traced_route(visits, area),
    )
  } else {
    prove every route: Route {
      if is_route(search.station, search.usable, search.starts, [area], route) {
        depth(visits, area) >= 0
      }
    } by {
      no_route_is_missed(search, [area], visits, route, route.legs.size)
    }
  }
}
