// Answers questions about getting from some areas to others, under a passenger's conditions.
import ./conditions { Conditions }
import ./search { Leg, Route }
import ./station { Place, Station }

// One end of a journey, where any of the places will do.
pub data End { name: Text, places: List<Place> }

pub fn End.at(place: Place) -> End { End { name: place.name, places: [place] } }

// This is none if the station doesn't say where its entrances are.
pub fn End.any_entrance(station: Station) -> End? {
  places = station.places_that_are(:entrance)
  if places.is_empty() { none } else { End { name: "any entrance", places } }
}

pub fn End.place_in(self, area: Size) -> Place {
  @places.first_where(place => place.area == area) else panic("a route joins its journey's ends")
}

// Any one of the starts will do, and any one of the goals.
pub data Journey { starts: List<Size>, goals: List<Size> }

pub fn Journey.between(from: End, to: End) -> Journey {
  Journey {
    starts: from.places.map(place => place.area),
    goals: to.places.map(place => place.area),
  }
}

// What's left of the journey for someone who has come to the start of this leg.
fn Journey.rest_from(self, leg: Leg) -> Journey {
  Journey { starts: [leg.entry.area], goals: @goals }
}

// The route makes the journey, and the passenger can use everything on it.
pub spec fn will_do(
  station: Station,
  conditions: Conditions,
  journey: Journey,
  route: Route,
) -> Bool {
  search.leads(station, journey.starts, journey.goals, route)
    and every leg in route.legs { conditions.is_suitable(station.equipment[leg.equipment]) }
}

// It takes the first gate of each bank that will do, which is enough to judge access and risks.
pub fn shortest_route(station: Station, conditions: Conditions, journey: Journey) -> Route? {
  claim if result is some(route) { will_do(station, conditions, journey, route) }
  claim every other: Route {
    if will_do(station, conditions, journey, other) {
      result is some(route) and route.legs.size <= other.legs.size
    }
  }

  search.shortest_route(
    station,
    usable_equipment(station, conditions),
    journey.starts,
    journey.goals,
  )
}

pub spec fn takes(legs: [Leg], equipment: Size) -> Bool {
  any leg in legs { leg.equipment == equipment }
}

pub spec fn every_route_takes(
  station: Station,
  conditions: Conditions,
  journey: Journey,
  equipment: Size,
) -> Bool {
  every route: Route {
    if will_do(station, conditions, journey, route) { takes(route.legs, equipment) }
  }
}

pub spec fn is_vital_elevator(
  station: Station,
  conditions: Conditions,
  journey: Journey,
  index: Size,
) -> Bool {
  index < station.equipment.size
    and station.equipment[index].kind == :elevator
    and every_route_takes(station, conditions, journey, index)
}

// The elevators whose failure alone would leave the journey with no route, in the order they're
// met. Every route uses those, so it's enough to try the ones on `route`, which may be any of them.
pub fn vital_elevators(
  station: Station,
  conditions: Conditions,
  journey: Journey,
  route: Route,
) -> List<Size> {
  proved require will_do(station, conditions, journey, route)
  claim every index: Size {
    result.has(index) == is_vital_elevator(station, conditions, journey, index)
  }

  var vital = List<Size>()
  for at, leg in route.legs {
    invariant every index: Size {
      vital.has(index)
        == (takes(route.legs[..at], index)
          and is_vital_elevator(station, conditions, journey, index))
    }

    if station.equipment[leg.equipment].kind == :elevator
        and is_cut_off_without(station, conditions, journey, leg.equipment) {
      vital.push_unique(leg.equipment)
    }
  }

  vital
}

// If the leg's elevator has failed, someone who has come to board it has no route, even by going
// back.
pub spec fn would_strand(
  station: Station,
  conditions: Conditions,
  goals: List<Size>,
  leg: Leg,
) -> Bool {
  is_vital_elevator(station, conditions, Journey { starts: [leg.entry.area], goals }, leg.equipment)
}

// The legs whose elevator isn't among the `vital` ones, but can't be done without by someone who
// has followed the route that far. They may be behind a one-way gate, or at the wrong entrance.
pub fn stranding_legs(
  station: Station,
  conditions: Conditions,
  journey: Journey,
  route: Route,
  vital: [Size],
) -> List<Leg> {
  claim every leg: Leg {
    result.has(leg)
      == (route.legs.has(leg)
        and not vital.has(leg.equipment)
        and would_strand(station, conditions, journey.goals, leg))
  }

  route.legs.filter(
    leg => station.equipment[leg.equipment].kind == :elevator
      and not vital.has(leg.equipment)
      and is_cut_off_without(station, conditions, journey.rest_from(leg), leg.equipment)
  )
}

fn is_cut_off_without(
  station: Station,
  conditions: Conditions,
  journey: Journey,
  equipment: Size,
) -> Bool {
  claim result == every_route_takes(station, conditions, journey, equipment)

  var usable = usable_equipment(station, conditions)
  usable[equipment] = false
  search.shortest_route(station, usable, journey.starts, journey.goals) is none
}

pub spec fn can_reach(
  station: Station,
  conditions: Conditions,
  starts: [Size],
  area: Size,
) -> Bool {
  any route: Route {
    search.leads(station, starts, [area], route)
      and every leg in route.legs { conditions.is_suitable(station.equipment[leg.equipment]) }
  }
}

// Nothing that the passenger can use leads from a flagged area to one that isn't.
pub spec fn has_no_way_on(station: Station, conditions: Conditions, flags: [Bool]) -> Bool {
  every leg: Leg {
    if search.is_leg(station, leg)
        and conditions.is_suitable(station.equipment[leg.equipment])
        and flags.get(leg.entry.area) == true {
      flags.get(leg.exit.area) == true
    }
  }
}

pub spec fn are_reachable(
  station: Station,
  conditions: Conditions,
  starts: [Size],
  flags: [Bool],
) -> Bool {
  flags.size == station.areas.size
    and (every area, is_reached in flags {
      is_reached == can_reach(station, conditions, starts, area)
    })
    and (every start in starts { flags.get(start) == true })
    and has_no_way_on(station, conditions, flags)
}

pub spec fn has_no_route(station: Station, conditions: Conditions, journey: Journey) -> Bool {
  every route: Route { not will_do(station, conditions, journey, route) }
}

// A flag for each area, which is set if the passenger can get there from the journey's starts.
pub fn reachable_areas(station: Station, conditions: Conditions, journey: Journey) -> List<Bool> {
  claim are_reachable(station, conditions, journey.starts, result)

  search.reachable_areas(station, usable_equipment(station, conditions), journey.starts)
}

fn usable_equipment(station: Station, conditions: Conditions) -> List<Bool> {
  claim result.size == station.equipment.size
  claim every index, piece in station.equipment { result[index] == conditions.is_suitable(piece) }

  station.equipment.map(piece => conditions.allows(piece))
}
