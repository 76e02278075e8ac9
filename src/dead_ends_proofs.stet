// The terms and the lemma which show that no block is left out.
part of dead_ends

// Every leg into the area starts somewhere that's reached, or else is beyond.
spec fn has_neighbors(station: Station, is_reached: [Bool], beyond: Set<Size>, area: Size) -> Bool {
  every leg: Leg {
    if search.is_leg(station, leg) and leg.exit.area == area {
      is_reached.get(leg.entry.area) == true or beyond.has(leg.entry.area)
    }
  }
}

spec fn is_way_beyond(station: Station, is_reached: [Bool], beyond: Set<Size>, leg: Leg) -> Bool {
  search.is_leg(station, leg)
    and is_reached.get(leg.entry.area) == true
    and beyond.has(leg.exit.area)
}

// A route starts in a reached area. So if it's beyond after `count` legs, one of them crossed over.
proof fn route_goes_beyond(
  station: Station,
  journey: Journey,
  is_reached: [Bool],
  beyond: Set<Size>,
  route: Route,
  count: Size,
) {
  require search.leads(station, journey.starts, journey.goals, route), count <= route.legs.size
  require is_reached.get(route.start) == true, beyond.has(route.area_after(count))
  require every area in beyond {
    is_reached.get(area) != true and has_neighbors(station, is_reached, beyond, area)
  }

  claim any leg in route.legs { is_way_beyond(station, is_reached, beyond, leg) }

  if not is_way_beyond(station, is_reached, beyond, route.legs[count - 1]) {
    route_goes_beyond(station, journey, is_reached, beyond, route, count - 1)
  }
}
