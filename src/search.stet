// Searches a station breadth first. It knows nothing of needs or outages: `usable` has a flag for
// each piece of equipment.
import ./station { Station, Stop }

part search_proofs

// One use of a piece of equipment.
pub data Leg { equipment: Size, entry: Stop, exit: Stop }

pub data Route { start: Size, legs: List<Leg> }

// The area that a passenger is in after `count` legs.
pub fn Route.area_after(self, count: Size) -> Size {
  if count == 0 { @start } else { @legs[count - 1].exit.area }
}

pub fn Route.end(self) -> Size { @area_after(@legs.size) }

// The leg gets on and off where its equipment lets people do so.
pub spec fn is_leg(station: Station, leg: Leg) -> Bool {
  leg.equipment < station.equipment.size
    and station.equipment[leg.equipment].stops.has(leg.entry)
    and leg.entry.can_enter
    and station.equipment[leg.equipment].stops.has(leg.exit)
    and leg.exit.can_leave
}

// The route goes from a start to a goal, and each leg begins in the area where the last one ended.
pub spec fn leads(station: Station, starts: [Size], goals: [Size], route: Route) -> Bool {
  starts.has(route.start) and goals.has(route.end()) and every index, leg in route.legs {
    is_leg(station, leg) and leg.entry.area == route.area_after(index)
  }
}

pub spec fn is_usable(usable: [Bool], leg: Leg) -> Bool {
  leg.equipment < usable.size and usable[leg.equipment]
}

pub spec fn is_route(
  station: Station,
  usable: [Bool],
  starts: [Size],
  goals: [Size],
  route: Route,
) -> Bool {
  leads(station, starts, goals, route) and every leg in route.legs { is_usable(usable, leg) }
}

pub spec fn has_route_to(station: Station, usable: [Bool], starts: [Size], area: Size) -> Bool {
  any route: Route { is_route(station, usable, starts, [area], route) }
}

data Search { station: read Station, usable: [Bool], starts: [Size] }

// How an area was first reached. A start has no last leg.
data Visit { leg_count: Size, last_leg: Leg? }

// Returns a route with the fewest legs from any of the starts to any of the goals.
pub fn shortest_route(station: Station, usable: [Bool], starts: [Size], goals: [Size]) -> Route? {
  claim if result is some(route) { is_route(station, usable, starts, goals, route) }
  claim every other: Route {
    if is_route(station, usable, starts, goals, other) {
      result is some(route) and route.legs.size <= other.legs.size
    }
  }

  search = Search { station, usable, starts }
  visits = search.explore()

  // No other route gets anywhere sooner than the search did.
  prove every other: Route {
    if is_route(station, usable, starts, goals, other) {
      0 <= depth(visits, other.end()) <= other.legs.size
    }
  } by {
    // This is an induction on the other route's legs.
    no_route_is_missed(search, goals, visits, other, other.legs.size)
  }

  search.route_to(visits, try nearest(visits, goals))
}

// A flag for each area, which is set if a route leads there.
pub fn reachable_areas(station: Station, usable: [Bool], starts: [Size]) -> List<Bool> {
  claim result.size == station.areas.size
  claim every area, is_reached in result {
    is_reached == has_route_to(station, usable, starts, area)
  }

  claim every start in starts { result.get(start) == true }
  claim every leg: Leg {
    if is_leg(station, leg) and is_usable(usable, leg) and result.get(leg.entry.area) == true {
      result.get(leg.exit.area) == true
    }
  }

  search = Search { station, usable, starts }
  visits = search.explore()
  prove every area, visit in visits {
    (visit is not none) == has_route_to(station, usable, starts, area)
  } by {
    visits_are_where_routes_lead(search, visits, area)
  }

  visits.map(visit => visit is not none)
}

fn Search.explore(self) -> List<Visit?> {
  claim @is_traceable(result)
  claim @is_complete(result)
  claim result.size == @station.areas.size
  claim every area: Size { depth(result, area) < result.size }

  var visits = List<Visit?>.filled(@station.areas.size, none)
  for start in @starts { visits[start] = Visit { leg_count: 0, last_leg: none } }

  var frontier: List<Size> = copy @starts, leg_count: Size = 0
  while not frontier.is_empty() {
    invariant every area: Size {
      if 0 <= depth(visits, area) < leg_count { @is_expanded(visits, area) }
    }

    // Each round finds a new area, so no route has more legs than the station has areas.
    invariant frontier.is_empty() or leg_count < visits.count(visit => visit is not none)
    invariant every area: Size { depth(visits, area) < visits.size }

    frontier = @advance(edit visits, frontier, leg_count)
    leg_count += 1
  }

  visits
}

// Visits and returns the new areas that are one leg beyond the frontier, which is `leg_count` away.
fn Search.advance(
  self,
  edit visits: List<Visit?>,
  frontier: [Size],
  leg_count: Size,
) -> List<Size> {
  proved require @is_traceable(visits)
  proved require is_frontier(visits, frontier, leg_count)
  claim @is_traceable(visits)
  claim is_frontier(visits, result, leg_count + 1)
  claim grows(old visits, visits, leg_count + 1)
  claim every area in frontier { @is_expanded(visits, area) }
  claim visits.size == old visits.size
  claim visits.count(visit => visit is not none)
    == (old visits).count(visit => visit is not none) + result.size

  var next = List<Size>()
  for at, area in frontier {
    legs = @legs_from(area)
    for index, leg in legs {
      invariant is_frontier(visits, next, leg_count + 1)
      invariant grows(old visits, visits, leg_count + 1)
      invariant every done in frontier[..at] { @is_expanded(visits, done) }
      invariant every done in legs[..index] { depth(visits, done.exit.area) >= 0 }

      if visits[leg.exit.area] is none {
        visits[leg.exit.area] = Visit { leg_count: leg_count + 1, last_leg: leg }
        next.push(leg.exit.area)
      }
    }
  }

  next
}

fn Search.legs_from(self, area: Size) -> List<Leg> {
  claim every leg: Leg {
    result.has(leg)
      == (is_leg(@station, leg) and is_usable(@usable, leg) and leg.entry.area == area)
  }

  var legs = List<Leg>()
  nearby = @station.nearby[area]
  for at, equipment in nearby {
    invariant every leg: Leg {
      legs.has(leg)
        == (nearby[..at].has(leg.equipment)
          and is_leg(@station, leg)
          and is_usable(@usable, leg)
          and leg.entry.area == area)
    }

    if @usable[equipment] { legs.append(legs_by(@station, equipment, area)) }
  }

  legs
}

// The ways to use one piece of equipment from an area.
pub fn legs_by(station: Station, equipment: Size, area: Size) -> List<Leg> {
  claim every leg: Leg {
    result.has(leg)
      == (is_leg(station, leg) and leg.equipment == equipment and leg.entry.area == area)
  }

  stops = station.equipment[equipment].stops
  var legs = List<Leg>()
  for at, entry in stops {
    invariant every leg: Leg {
      legs.has(leg)
        == (stops[..at].has(leg.entry)
          and is_leg(station, leg)
          and leg.equipment == equipment
          and leg.entry.area == area)
    }

    if entry.area != area or not entry.can_enter { continue }

    spec before = legs
    for index, exit in stops {
      invariant every leg: Leg {
        legs.has(leg)
          == (before.has(leg)
            or leg.equipment == equipment
              and leg.entry == entry
              and stops[..index].has(leg.exit)
              and leg.exit.can_leave)
      }

      if exit.can_leave { legs.push(Leg { equipment, entry, exit }) }
    }
  }

  legs
}

fn nearest(visits: [Visit?], goals: [Size]) -> Size? {
  claim is_nearest(visits, goals, result)

  var best: Size? = none, fewest: Size = 0
  for goal in goals {
    invariant if best is some(area) { fewest == depth(visits, area) }

    if visits[goal] is some(visit) and (best is none or visit.leg_count < fewest) {
      best = goal
      fewest = visit.leg_count
    }
  }

  best
}

fn Search.route_to(self, visits: [Visit?], goal: Size) -> Route {
  proved require @is_traceable(visits) and depth(visits, goal) >= 0
  claim is_route(@station, @usable, @starts, [goal], result)
  claim result.legs.size == depth(visits, goal)

  var legs = List<Leg>(), area = goal
  while visits[area]?.last_leg is some(leg) {
    invariant depth(visits, area) >= 0 and depth(visits, area) + legs.size == depth(visits, goal)
    invariant area == if legs.size == 0 { goal } else { legs[legs.size - 1].entry.area }
    invariant every index, found in legs {
      is_leg(@station, found)
        and is_usable(@usable, found)
        and found.exit.area == if index == 0 { goal } else { legs[index - 1].entry.area }
    }

    legs.push(leg)
    area = leg.entry.area
  }

  legs.reverse()
  Route { start: area, legs }
}
