// Answers questions about getting from some areas to others, under a passenger's conditions.
import ./conditions { Conditions }
import ./search { Route }
import ./station { Station }

// Any one of the starts will do, and any one of the goals.
pub data Journey { starts: List<Size>, goals: List<Size> }

pub fn find_route(station: Station, conditions: Conditions, journey: Journey) -> Route? {
  search.shortest_route(
    station,
    usable_equipment(station, conditions),
    journey.starts,
    journey.goals,
  )
}

// A flag for each area, which is set if the passenger can get there from the journey's starts.
pub fn reachable_areas(station: Station, conditions: Conditions, journey: Journey) -> List<Bool> {
  search.reachable_areas(station, usable_equipment(station, conditions), journey.starts)
}

fn usable_equipment(station: Station, conditions: Conditions) -> List<Bool> {
  station.equipment.map(piece => conditions.allows(piece))
}
