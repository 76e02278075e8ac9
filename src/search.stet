// Searches a station breadth first. It knows nothing of needs or outages: `usable` has a flag for
// each piece of equipment.
import ./station { Station, Stop }

// One use of a piece of equipment.
pub data Leg { equipment: Size, entry: Stop, exit: Stop }

pub data Route { start: Size, legs: List<Leg> }

// The area that a passenger is in after `count` legs.
pub fn Route.area_after(self, count: Size) -> Size {
  if count == 0 { @start } else { @legs[count - 1].exit.area }
}

pub fn Route.end(self) -> Size { @area_after(@legs.size) }

// How an area was first reached. A start has no last leg.
data Visit { leg_count: Size, last_leg: Leg? }

// Returns a route with the fewest legs from any of the starts to any of the goals.
pub fn shortest_route(station: Station, usable: [Bool], starts: [Size], goals: [Size]) -> Route? {
  visits = explore(station, usable, starts)
  route_to(visits, try nearest(visits, goals))
}

// A flag for each area, which is set if a route leads there.
pub fn reachable_areas(station: Station, usable: [Bool], starts: [Size]) -> List<Bool> {
  explore(station, usable, starts).map(visit => visit is not none)
}

fn explore(station: Station, usable: [Bool], starts: [Size]) -> List<Visit?> {
  var visits = List<Visit?>.filled(station.areas.size, none)
  for start in starts { visits[start] = Visit { leg_count: 0, last_leg: none } }

  var frontier: List<Size> = copy starts, leg_count: Size = 0
  while not frontier.is_empty() {
    leg_count += 1
    var next = List<Size>()
    for area in frontier {
      for leg in legs_from(station, usable, area) {
        if visits[leg.exit.area] is none {
          visits[leg.exit.area] = Visit { leg_count, last_leg: leg }
          next.push(leg.exit.area)
        }
      }
    }

    frontier = next
  }

  visits
}

fn legs_from(station: Station, usable: [Bool], area: Size) -> List<Leg> {
  var legs = List<Leg>()
  for equipment in station.nearby[area] {
    if not usable[equipment] { continue }

    stops = station.equipment[equipment].stops
    for entry in stops {
      if entry.area != area or not entry.can_enter { continue }

      for exit in stops {
        if exit.can_leave { legs.push(Leg { equipment, entry, exit }) }
      }
    }
  }

  legs
}

fn nearest(visits: [Visit?], goals: [Size]) -> Size? {
  var best: Size? = none, fewest: Size = 0
  for goal in goals {
    if visits[goal] is some(visit) and (best is none or visit.leg_count < fewest) {
      best = goal
      fewest = visit.leg_count
    }
  }

  best
}

fn route_to(visits: [Visit?], goal: Size) -> Route {
  var legs = List<Leg>(), area = goal
  while visits[area]?.last_leg is some(leg) {
    legs.push(leg)
    area = leg.entry.area
  }

  legs.reverse()
  Route { start: area, legs }
}
