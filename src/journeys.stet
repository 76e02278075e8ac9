// Answers questions about getting from some areas to others, under a passenger's conditions.
import ./conditions { Conditions }
import ./search { Route }
import ./station { Station }

// Any one of the starts will do, and any one of the goals.
pub data Journey { starts: List<Size>, goals: List<Size> }

pub fn find_route(station: Station, conditions: Conditions, journey: Journey) -> Route? {
  search.shortest_route(
    station,
    usable_equipment(station, conditions),
    journey.starts,
    journey.goals,
  )
}

// The elevators whose failure alone would leave the journey with no route, in the order they're
// met. Every route uses those, so it's enough to try the ones on `route`, which may be any of them.
pub fn vital_elevators(
  station: Station,
  conditions: Conditions,
  journey: Journey,
  route: Route,
) -> List<Size> {
  usable = usable_equipment(station, conditions)
  var vital = List<Size>()
  for leg in route.legs {
    if station.equipment[leg.equipment].kind == :elevator
        and is_vital(station, usable, journey, leg.equipment) {
      vital.push_unique(leg.equipment)
    }
  }

  vital
}

fn is_vital(station: Station, usable: [Bool], journey: Journey, equipment: Size) -> Bool {
  var without = copy usable
  without[equipment] = false
  search.shortest_route(station, without, journey.starts, journey.goals) is none
}

// A flag for each area, which is set if the passenger can get there from the journey's starts.
pub fn reachable_areas(station: Station, conditions: Conditions, journey: Journey) -> List<Bool> {
  search.reachable_areas(station, usable_equipment(station, conditions), journey.starts)
}

fn usable_equipment(station: Station, conditions: Conditions) -> List<Bool> {
  station.equipment.map(piece => conditions.allows(piece))
}
