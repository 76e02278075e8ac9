// Chooses among the gates of a bank, which are those that are drawn in one pair of brackets.
import ./conditions { Conditions }
import ./measures { Width }
import ./search { Leg, Route }
import ./station { Station }

// Changes each gate on the route for the widest of its bank that the passenger can use.
pub fn through_widest_gates(station: Station, conditions: Conditions, route: Route) -> Route {
  Route { start: route.start, legs: route.legs.map(leg => widest_gate(station, conditions, leg)) }
}

fn widest_gate(station: Station, conditions: Conditions, leg: Leg) -> Leg {
  if station.equipment[leg.equipment].kind != :gate { return leg }

  var best = leg
  for index in station.nearby[leg.entry.area] {
    piece = station.equipment[index]
    if piece.kind != :gate or not conditions.allows(piece) { continue }

    for other in search.legs_by(station, index, leg.entry.area) {
      // A bank's gates all lead from one end of its brackets to the other.
      if other.entry.at == leg.entry.at
          and other.exit.at == leg.exit.at
          and is_better(station, index, best.equipment) {
        best = other
      }
    }
  }

  best
}

// Equipment is in reading order, so a tie goes to the gate that's drawn further left.
fn is_better(station: Station, gate: Size, rival: Size) -> Bool {
  (width, rival_width) = (station.equipment[gate].width, station.equipment[rival].width)
  if width == rival_width { gate < rival } else { is_wider(width, rival_width) }
}

fn is_wider(width: Width?, rival: Width?) -> Bool {
  known = width else return false
  rival is not some(other) or known.cm > other.cm
}
