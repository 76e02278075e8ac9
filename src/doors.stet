// Chooses between an elevator's two doors where both open on one area, as they do at <+>.
import ./as_drawn
import ./search { Leg, Route }
import ./station { Equipment, Place, Side, Station, Stop }

// If the elevator has a door on each side in this area, the stop is on the side of `column`. In
// line with the shaft counts as on its left.
spec fn faces(station: Station, leg: Leg, stop: Stop, column: Size) -> Bool {
  piece = station.equipment.get(leg.equipment) else return false
  every other in piece.stops {
    if piece.kind == :elevator and other.area == stop.area and other.at.column != stop.at.column {
      (stop.at.column > piece.at.column) == (column > piece.at.column)
    }
  }
}

// The column of an elevator's shaft, or else of where the equipment meets the floor.
spec fn met_at(station: Station, leg: Leg, stop: Stop) -> Size {
  if station.equipment.get(leg.equipment) is some(piece) and piece.kind == :elevator {
    piece.at.column
  } else {
    stop.at.column
  }
}

// The legs are the same, or else take one elevator from the same area to the same area.
spec fn differs_only_in_doors(station: Station, leg: Leg, other: Leg) -> Bool {
  leg == other
    or station.equipment.get(leg.equipment)?.kind == :elevator
      and leg.equipment == other.equipment
      and leg.entry.area == other.entry.area
      and leg.exit.area == other.exit.area
}

// Has the passenger enter each elevator on the side that they come from, and leave on the side that
// they go to next. `from` and `to` are in the areas where the route starts and ends.
pub fn by_nearest_doors(station: Station, route: Route, from: Place, to: Place) -> Route {
  proved require every leg in route.legs { search.is_leg(station, leg) }
  claim result.start == route.start and result.legs.size == route.legs.size
  claim every at, leg in result.legs {
    search.is_leg(station, leg)
      and as_drawn.obeys_marks(
        station.drawing,
        station.equipment[leg.equipment],
        leg.entry,
        leg.exit,
      )
      and differs_only_in_doors(station, route.legs[at], leg)
  }

  claim every at, leg in result.legs {
    (if at == 0 { faces(station, leg, leg.entry, from.column) })
      and (if at == result.legs.size - 1 { faces(station, leg, leg.exit, to.column) })
  }

  claim every at in 1..result.legs.size {
    (leg, next) = (result.legs[at - 1], result.legs[at])
    faces(station, leg, leg.exit, met_at(station, next, next.entry))
      and faces(station, next, next.entry, met_at(station, leg, leg.exit))
  }

  legs = List.filled_by(route.legs.size, at => {
    leg = route.legs[at]
    before = route.legs.get(at - 1).map(last => column_of(station, last, last.exit))
    after = route.legs.get(at + 1).map(next => column_of(station, next, next.entry))
    Leg {
      ..leg,
      entry: door_toward(station, leg, leg.entry, before else from.column),
      exit: door_toward(station, leg, leg.exit, after else to.column),
    }
  })

  Route { start: route.start, legs }
}

// Where one end of a leg lies across the page. An elevator is at its shaft, whichever door is used.
fn column_of(station: Station, leg: Leg, stop: Stop) -> Size {
  piece = station.equipment[leg.equipment]
  if piece.kind == :elevator { piece.at.column } else { stop.at.column }
}

// The stop is kept unless its area has a door on the side of `column`.
fn door_toward(station: Station, leg: Leg, stop: Stop, column: Size) -> Stop {
  proved require leg.equipment < station.equipment.size
    and station.equipment[leg.equipment].stops.has(stop)
  claim faces(station, leg, result, column)

  piece = station.equipment[leg.equipment]
  if piece.kind != :elevator { return stop }

  side: Side = if column > piece.at.column { :right } else { :left }
  piece.stops.first_where(door => door.area == stop.area and door.door == side) else stop
}
