// Searches a station for all the minutes of an hour at once. It only finds when there's a route,
// and not what the route is. `usable` says when each piece of equipment can be used.
import ./journeys { Journey }
import ./minutes { Minutes }
import ./search { Leg, Route }
import ./station { Equipment, Station }

pub spec fn is_usable(usable: [Minutes], minute: Int, leg: Leg) -> Bool {
  leg.equipment < usable.size and usable[leg.equipment].has(minute)
}

pub spec fn has_route(
  station: Station,
  usable: [Minutes],
  minute: Int,
  starts: [Size],
  goals: [Size],
) -> Bool {
  any route: Route {
    search.leads(station, starts, goals, route)
      and every leg in route.legs { is_usable(usable, minute, leg) }
  }
}

pub fn minutes_with_route(station: Station, usable: [Minutes], journey: Journey) -> Minutes {
  claim every minute in 0..60 {
    result.has(minute) == has_route(station, usable, minute, journey.starts, journey.goals)
  }

  reached = explore(station, usable, journey.starts)
  var found = Minutes.empty()
  for goal in journey.goals { found = found.union(reached[goal]) }
  found
}

// When each area can be reached. An area or a piece of equipment is looked at again whenever it
// gains some minutes.
fn explore(station: Station, usable: [Minutes], starts: [Size]) -> List<Minutes> {
  var reached = List.filled(station.areas.size, Minutes.empty())
  for start in starts { reached[start] = Minutes.all() }

  var boarded = List.filled(station.equipment.size, Minutes.empty())
  var frontier: List<Size> = copy starts
  while not frontier.is_empty() {
    ridden = board(station, usable, reached, edit boarded, frontier)
    frontier = alight(station, edit reached, boarded, ridden)
  }

  reached
}

// Gets on all that can be used in the frontier's areas, and returns the equipment that gained.
fn board(
  station: Station,
  usable: [Minutes],
  reached: [Minutes],
  edit boarded: List<Minutes>,
  frontier: [Size],
) -> List<Size> {
  var ridden = List<Size>()
  for area in frontier {
    for equipment in station.nearby[area] {
      arriving = reached[area].intersection(usable[equipment])
      if not boarded[equipment].has_all(arriving)
          and can_enter(station.equipment[equipment], area) {
        boarded[equipment] = boarded[equipment].union(arriving)
        ridden.push(equipment)
      }
    }
  }

  ridden
}

fn can_enter(piece: Equipment, area: Size) -> Bool {
  piece.stops.any(entry => entry.area == area and entry.can_enter)
}

// Gets off the equipment that was ridden wherever it allows, and returns the areas that gained.
fn alight(
  station: Station,
  edit reached: List<Minutes>,
  boarded: [Minutes],
  ridden: [Size],
) -> List<Size> {
  var frontier = List<Size>()
  for equipment in ridden {
    for exit in station.equipment[equipment].stops {
      if exit.can_leave and not reached[exit.area].has_all(boarded[equipment]) {
        reached[exit.area] = reached[exit.area].union(boarded[equipment])
        frontier.push(exit.area)
      }
    }
  }

  frontier
}
