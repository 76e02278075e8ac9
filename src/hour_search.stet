// Searches a station for all the minutes of an hour at once. It only finds when there's a route,
// and not what the route is. `usable` says when each piece of equipment can be used.
import ./journeys { Journey }
import ./minutes { Minutes }
import ./search { Leg, Route }
import ./station { Equipment, Station }

part hour_search_proofs

pub spec fn is_usable(usable: [Minutes], minute: Int, leg: Leg) -> Bool {
  leg.equipment < usable.size and usable[leg.equipment].has(minute)
}

pub spec fn is_route(
  station: Station,
  usable: [Minutes],
  minute: Int,
  starts: [Size],
  goals: [Size],
  route: Route,
) -> Bool {
  search.leads(station, starts, goals, route)
    and every leg in route.legs { is_usable(usable, minute, leg) }
}

pub spec fn has_route(
  station: Station,
  usable: [Minutes],
  minute: Int,
  starts: [Size],
  goals: [Size],
) -> Bool {
  any route: Route { is_route(station, usable, minute, starts, goals, route) }
}

pub fn minutes_with_route(station: Station, usable: [Minutes], journey: Journey) -> Minutes {
  claim every minute in 0..60 {
    result.has(minute) == has_route(station, usable, minute, journey.starts, journey.goals)
  }

  reached = explore(station, usable, journey.starts)
  prove every minute in 0..60 {
    every route: Route {
      if is_route(station, usable, minute, journey.starts, journey.goals, route) {
        is_in(reached, route.end(), minute)
      }
    }
  } by {
    no_route_is_missed(station, usable, minute, journey, reached, route, route.legs.size)
  }

  var found = Minutes.empty()
  for at, goal in journey.goals {
    invariant every minute in 0..60 {
      found.has(minute) == any done in journey.goals[..at] { is_in(reached, done, minute) }
    }

    found = found.union(reached[goal])
  }

  found
}

// When each area can be reached. An area or a piece of equipment is looked at again whenever it
// gains some minutes.
fn explore(station: Station, usable: [Minutes], starts: [Size]) -> List<Minutes> {
  claim is_truly_reached(station, usable, starts, result)
  claim every minute in 0..60 { is_complete(station, usable, starts, result, minute) }

  var reached = List.filled(station.areas.size, Minutes.empty())
  for at, start in starts {
    invariant every area: Size {
      every minute in 0..60 { is_in(reached, area, minute) == starts[..at].has(area) }
    }

    reached[start] = Minutes.all()
  }

  prove every start in starts {
    every minute in 0..60 {
      is_route(station, usable, minute, starts, [start], Route { start, legs: [] })
    }
  }

  var boarded = List.filled(station.equipment.size, Minutes.empty())
  var frontier: List<Size> = copy starts
  while not frontier.is_empty() {
    invariant every start in starts {
      every minute in 0..60 { is_in(reached, start, minute) }
    }

    // No minute is found that has no route.
    invariant is_truly_reached(station, usable, starts, reached)

    // Only the frontier has anything left to pass on.
    invariant has_boarded_all(station, usable, reached, boarded, frontier)
    invariant has_alighted_all(station, reached, boarded, [])

    ridden = board(station, usable, reached, edit boarded, frontier)
    spec before = reached
    frontier = alight(station, edit reached, boarded, ridden)
    prove every area: Size {
      every minute in 0..60 {
        if is_in(reached, area, minute) {
          has_route_within(station, usable, minute, starts, area, count_at(reached, minute))
        }
      }
    } by {
      riding_keeps_routes(station, usable, starts, boarded, before, reached, area, minute)
    }
  }

  reached
}

// Gets on all that can be used in the frontier's areas, and returns the equipment that gained.
fn board(
  station: Station,
  usable: [Minutes],
  reached: [Minutes],
  edit boarded: List<Minutes>,
  frontier: [Size],
) -> List<Size> {
  proved require is_truly_boarded(station, usable, reached, boarded)
  proved require has_boarded_all(station, usable, reached, boarded, frontier)
  claim is_truly_boarded(station, usable, reached, boarded)
  claim has_boarded_all(station, usable, reached, boarded, [])
  claim differs_at(old boarded, boarded, result)

  var ridden = List<Size>()
  for at, area in frontier {
    nearby = station.nearby[area]
    for index, equipment in nearby {
      invariant has_boarded_all(station, usable, reached, boarded, frontier[at..])
      invariant differs_at(old boarded, boarded, ridden)
      invariant every done in nearby[..index] {
        if can_enter(station.equipment[done], area) {
          has_boarded(usable, reached, boarded, area, done)
        }
      }

      arriving = reached[area].intersection(usable[equipment])
      if not boarded[equipment].has_all(arriving)
          and can_enter(station.equipment[equipment], area) {
        boarded[equipment] = boarded[equipment].union(arriving)
        ridden.push(equipment)
      }
    }
  }

  ridden
}

fn can_enter(piece: Equipment, area: Size) -> Bool {
  piece.stops.any(entry => entry.area == area and entry.can_enter)
}

// Gets off the equipment that was ridden wherever it allows, and returns the areas that gained.
fn alight(
  station: Station,
  edit reached: List<Minutes>,
  boarded: [Minutes],
  ridden: [Size],
) -> List<Size> {
  proved require has_alighted_all(station, reached, boarded, ridden)
  claim has_alighted_all(station, reached, boarded, [])
  claim grows_by_riding(station, boarded, old reached, reached)
  claim differs_at(old reached, reached, result)

  var frontier = List<Size>()
  for at, equipment in ridden {
    stops = station.equipment[equipment].stops
    for index, exit in stops {
      invariant has_alighted_all(station, reached, boarded, ridden[at..])
      invariant differs_at(old reached, reached, frontier)
      invariant every done in stops[..index] {
        if done.can_leave { has_alighted(reached, boarded, equipment, done.area) }
      }

      if exit.can_leave and not reached[exit.area].has_all(boarded[equipment]) {
        reached[exit.area] = reached[exit.area].union(boarded[equipment])
        frontier.push(exit.area)
      }
    }
  }

  frontier
}
