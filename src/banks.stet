// Chooses among the gates of a bank, which are those that are drawn in one pair of brackets.
import ./as_drawn
import ./conditions { Conditions }
import ./grid { Grid, Label }
import ./measures { Width }
import ./search { Leg, Route }
import ./station { Equipment, Station }

part banks_proofs

spec fn is_in_bank(grid: Grid, bank: Label, piece: Equipment) -> Bool {
  piece.kind == :gate and bank.kind == :gates and any word in bank.text.word_list() {
    as_drawn.is_gate_for(grid, bank, word, piece.tag, piece.stops)
  }
}

spec fn share_a_bank(grid: Grid, one: Equipment, other: Equipment) -> Bool {
  any bank in grid.labels {
    is_in_bank(grid, bank, one) and is_in_bank(grid, bank, other)
  }
}

spec fn go_the_same_way(one: Leg, other: Leg) -> Bool {
  one.entry.at.column < one.exit.at.column and other.entry.at.column < other.exit.at.column
    or one.entry.at.column > one.exit.at.column and other.entry.at.column > other.exit.at.column
}

pub spec fn can_take(station: Station, conditions: Conditions, leg: Leg) -> Bool {
  search.is_leg(station, leg) and conditions.is_suitable(station.equipment[leg.equipment])
}

// The leg's gate is wider than the other's, or else is as wide and doesn't come after it.
spec fn ranks_first(station: Station, leg: Leg, other: Leg) -> Bool {
  gate = station.equipment.get(leg.equipment) else return false
  rival = station.equipment.get(other.equipment) else return false
  match (gate.width, rival.width) {
    (some(width), some(rival_width)) =>
      width.cm > rival_width.cm or width.cm == rival_width.cm and leg.equipment <= other.equipment
    (some(_), none) => true
    (none, some(_)) => false
    (none, none) => leg.equipment <= other.equipment
  }
}

// No gate in the same brackets that the passenger could pass in the same direction is better.
pub spec fn is_widest(station: Station, conditions: Conditions, leg: Leg) -> Bool {
  gate = station.equipment.get(leg.equipment) else return false
  every other: Leg {
    if can_take(station, conditions, other)
        and share_a_bank(station.drawing, gate, station.equipment[other.equipment])
        and go_the_same_way(leg, other) {
      ranks_first(station, leg, other)
    }
  }
}

// The legs are the same, or else go through gates from the same spot to the same spot.
spec fn differs_only_in_gate(station: Station, leg: Leg, other: Leg) -> Bool {
  leg == other
    or station.equipment.get(leg.equipment)?.kind == :gate
      and station.equipment.get(other.equipment)?.kind == :gate
      and leg.entry.at == other.entry.at
      and leg.entry.area == other.entry.area
      and leg.exit.at == other.exit.at
      and leg.exit.area == other.exit.area
}

// Changes each gate on the route for the widest of its bank that the passenger can use.
pub fn through_widest_gates(station: Station, conditions: Conditions, route: Route) -> Route {
  proved require every leg in route.legs { can_take(station, conditions, leg) }
  claim every leg in result.legs {
    can_take(station, conditions, leg) and is_widest(station, conditions, leg)
  }

  // Only the gates change.
  claim result.start == route.start and result.legs.size == route.legs.size
  claim every index, leg in route.legs { differs_only_in_gate(station, leg, result.legs[index]) }

  Route { start: route.start, legs: route.legs.map(leg => widest_gate(station, conditions, leg)) }
}

fn widest_gate(station: Station, conditions: Conditions, leg: Leg) -> Leg {
  proved require can_take(station, conditions, leg)
  claim can_take(station, conditions, result) and differs_only_in_gate(station, leg, result)
  claim is_widest(station, conditions, result)

  if station.equipment[leg.equipment].kind != :gate { return leg }

  var best = leg
  choices = gates_beside(station, conditions, leg)
  for at, other in choices {
    invariant can_take(station, conditions, best) and is_beside(station, leg, best)
    invariant every done in choices[..at] { ranks_first(station, best, done) }

    if is_better(station, other.equipment, best.equipment) { best = other }
  }

  // Gates that stop at the same marks join the same areas, and none in the brackets was missed.
  proof gates_stop_on_floors(station, leg)
  proof gates_stop_on_floors(station, best)
  prove every other: Leg {
    if can_take(station, conditions, other)
        and share_a_bank(
          station.drawing,
          station.equipment[best.equipment],
          station.equipment[other.equipment],
        )
        and go_the_same_way(best, other) {
      is_beside(station, best, other)
    }
  } by {
    bank_is_beside(station, best, other)
  }

  best
}

// The ways through a leg's bank that the passenger can use. A bank's gates all lead from one end of
// its brackets to the other.
fn gates_beside(station: Station, conditions: Conditions, leg: Leg) -> List<Leg> {
  claim every other: Leg {
    result.has(other) == (can_take(station, conditions, other) and is_beside(station, leg, other))
  }

  var found = List<Leg>()
  nearby = station.nearby[leg.entry.area]
  for at, index in nearby {
    invariant every other: Leg {
      found.has(other)
        == (nearby[..at].has(other.equipment)
          and can_take(station, conditions, other)
          and is_beside(station, leg, other))
    }

    piece = station.equipment[index]
    if piece.kind != :gate or not conditions.allows(piece) { continue }

    ways = search.legs_by(station, index, leg.entry.area)
    found.append(ways.filter(way => way.entry.at == leg.entry.at and way.exit.at == leg.exit.at))
  }

  found
}

// A gate with no recorded width counts as narrower than any that has one.
spec fn is_as_wide(gate: Equipment, rival: Equipment) -> Bool {
  rival.width is not some(other) or gate.width is some(width) and width.cm >= other.cm
}

// `wider` joins the same two spots as the leg's gate and is wider, and nothing in the brackets is
// wider still. If it's none, nothing in the brackets is wider than the leg's gate.
pub spec fn is_wider_gate(station: Station, leg: Leg, wider: Size?) -> Bool {
  gate = station.equipment.get(leg.equipment) else return false
  widest = station.equipment.get(wider else leg.equipment) else return false
  is_beside_it = widest.kind == :gate
    and as_drawn.stops_at(widest.stops, leg.entry.at.row, leg.entry.at.column)
    and as_drawn.stops_at(widest.stops, leg.exit.at.row, leg.exit.at.column)
  (wider is none or is_beside_it and not is_as_wide(gate, widest))
    and every rival in station.equipment {
      if share_a_bank(station.drawing, gate, rival) { is_as_wide(widest, rival) }
    }
}

// The widest gate in a leg's bank, usable or not, if that's wider than the leg's own. Equipment is
// in reading order, so a tie goes to the gate that's drawn furthest left.
pub fn wider_gate(station: Station, leg: Leg) -> Size? {
  proved require search.is_leg(station, leg)
  claim is_wider_gate(station, leg, result)

  var widest = leg.equipment
  nearby = station.nearby[leg.entry.area]
  for at, index in nearby {
    invariant widest == leg.equipment
      or spans(station.equipment[widest], leg)
        and not is_as_wide(station.equipment[leg.equipment], station.equipment[widest])
    invariant every done in nearby[..at] {
      if spans(station.equipment[done], leg) {
        is_as_wide(station.equipment[widest], station.equipment[done])
      }
    }

    piece = station.equipment[index]
    if spans(piece, leg) and is_wider(piece.width, station.equipment[widest].width) {
      widest = index
    }
  }

  // None of the gates in the brackets was missed.
  prove every index, rival in station.equipment {
    if share_a_bank(station.drawing, station.equipment[leg.equipment], rival) {
      spans(rival, leg) and nearby.has(index)
    }
  } by {
    bank_spans_leg(station, leg, index)
  }

  if widest == leg.equipment { none } else { widest }
}

// The piece is a gate between the two spots where the leg starts and ends.
fn spans(piece: Equipment, leg: Leg) -> Bool {
  piece.kind == :gate
    and piece.stops.any(stop => stop.at == leg.entry.at)
    and piece.stops.any(stop => stop.at == leg.exit.at)
}

// Equipment is in reading order, so a tie goes to the gate that's drawn further left.
fn is_better(station: Station, gate: Size, rival: Size) -> Bool {
  (width, rival_width) = (station.equipment[gate].width, station.equipment[rival].width)
  if width == rival_width { gate < rival } else { is_wider(width, rival_width) }
}

fn is_wider(width: Width?, rival: Width?) -> Bool {
  known = width else return false
  rival is not some(other) or known.cm > other.cm
}
