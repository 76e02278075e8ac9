// Works out all that `route` tells a passenger who has a route. reports.stet puts it into words.
import ./as_drawn
import ./banks
import ./closings { Closing }
import ./conditions { Conditions }
import ./doors
import ./journeys { End, Journey }
import ./search { Leg, Route }
import ./station { Place, Station }

pub data Itinerary {
  route: Route,
  start: Place,
  end: Place,
  // The elevators whose failure would cut off the journey.
  vital: List<Size>,
  // The legs whose elevator isn't vital, but would strand the passenger where they board it.
  stranding: List<Leg>,
  closing: Closing?,
}

pub fn find_itinerary(station: Station, conditions: Conditions, from: End, to: End) -> Itinerary? {
  proved require conditions.follows_plan()
  claim if result is none {
    journeys.has_no_route(station, conditions, Journey.between(from, to))
  }

  route = try find_route(station, conditions, from, to)
  journey = Journey.between(from, to)
  vital = journeys.vital_elevators(station, conditions, journey, route)
  stranding = journeys.stranding_legs(station, conditions, journey, route, vital)
  closing = closings.first_closing(station, conditions, route)
  (start, end) = (from.place_in(route.start), to.place_in(route.end()))
  Itinerary { route, start, end, vital, stranding, closing }
}

// The route to give directions for. It's a shortest one, whose gates and doors are then chosen.
pub fn find_route(station: Station, conditions: Conditions, from: End, to: End) -> Route? {
  claim if result is some(route) {
    journeys.will_do(station, conditions, Journey.between(from, to), route)
  }

  // If any route will do, one is found, and none is shorter.
  claim every other: Route {
    if journeys.will_do(station, conditions, Journey.between(from, to), other) {
      result is some(route) and route.legs.size <= other.legs.size
    }
  }

  // Nobody is sent to closed equipment.
  claim if result is some(route) {
    every leg in route.legs {
      not conditions.closed.has(station.equipment[leg.equipment].tag)
    }
  }

  // Someone who can't manage steps is only sent by ways that are level, sloped or lifted.
  claim if result is some(route) and conditions.needs.step_free {
    every leg in route.legs {
      station.equipment[leg.equipment].kind is :elevator | :ramp | :gate | :passage
    }
  }

  // Nor are they sent through a gate when they could use a wider one beside it.
  claim if result is some(route) and conditions.needs.step_free {
    every leg in route.legs { banks.has_widest_usable_gate(station, conditions, leg) }
  }

  // Nobody is sent to a shaft where no door is drawn, or against an escalator or a gate's arrow.
  claim if result is some(route) {
    every leg in route.legs {
      as_drawn.obeys_marks(station.drawing, station.equipment[leg.equipment], leg.entry, leg.exit)
    }
  }

  var route = try journeys.shortest_route(station, conditions, Journey.between(from, to))
  if conditions.needs.step_free {
    route = banks.through_widest_gates(station, conditions, route)
  }

  doors.by_nearest_doors(station, route, from.place_in(route.start), to.place_in(route.end()))
}
