// Searches a station for all the minutes of an hour at once. It only finds when there's a route,
// and not what the route is. `usable` says when each piece of equipment can be used.
import ./journeys { Journey }
import ./minutes { Minutes }
import ./search { Leg, Route }
import ./station { Station }

pub spec fn is_usable(usable: [Minutes], minute: Int, leg: Leg) -> Bool {
  leg.equipment < usable.size and usable[leg.equipment].has(minute)
}

pub spec fn has_route(
  station: Station,
  usable: [Minutes],
  minute: Int,
  starts: [Size],
  goals: [Size],
) -> Bool {
  any route: Route {
    search.leads(station, starts, goals, route)
      and every leg in route.legs { is_usable(usable, minute, leg) }
  }
}

pub fn minutes_with_route(station: Station, usable: [Minutes], journey: Journey) -> Minutes {
  claim every minute in 0..60 {
    result.has(minute) == has_route(station, usable, minute, journey.starts, journey.goals)
  }

  reached = explore(station, usable, journey.starts)
  var found = Minutes.empty()
  for goal in journey.goals { found = found.union(reached[goal]) }
  found
}

// When each area can be reached. An area is looked at again whenever it gains some minutes.
fn explore(station: Station, usable: [Minutes], starts: [Size]) -> List<Minutes> {
  var reached = List.filled(station.areas.size, Minutes.empty())
  for start in starts { reached[start] = Minutes.all() }

  var frontier: List<Size> = copy starts
  while not frontier.is_empty() {
    var next = List<Size>()
    for area in frontier {
      for equipment in station.nearby[area] {
        stops = station.equipment[equipment].stops
        if not stops.any(entry => entry.area == area and entry.can_enter) { continue }

        carried = reached[area].intersection(usable[equipment])
        for exit in stops {
          if exit.can_leave and not carried.difference(reached[exit.area]).is_empty() {
            reached[exit.area] = reached[exit.area].union(carried)
            next.push(exit.area)
          }
        }
      }
    }

    frontier = next
  }

  reached
}
