// Chooses among the gates of a bank, which are those that are drawn in one pair of brackets.
import ./as_drawn
import ./conditions { Conditions }
import ./grid { Grid, Label }
import ./search { Leg, Route }
import ./station { Equipment, Station }

part banks_proofs

// The claims bound a bank from both sides. Nothing that shares the brackets is overlooked, and
// nothing is chosen or warned of unless it's beside the passenger's own gate.

spec fn is_in_bank(grid: Grid, bank: Label, piece: Equipment) -> Bool {
  piece.kind == :gate and bank.kind == :gates and any word in bank.text.word_list() {
    as_drawn.is_gate_for(grid, bank, word, piece.tag, piece.stops)
  }
}

spec fn share_a_bank(grid: Grid, one: Equipment, other: Equipment) -> Bool {
  any bank in grid.labels {
    is_in_bank(grid, bank, one) and is_in_bank(grid, bank, other)
  }
}

// The leg goes through a gate, and the equipment at `index` is a gate between the same two spots.
spec fn is_beside(station: Station, leg: Leg, index: Size) -> Bool {
  piece = station.equipment.get(index) else return false
  station.equipment.get(leg.equipment)?.kind == :gate
    and piece.kind == :gate
    and as_drawn.stops_at(piece.stops, leg.entry.at.row, leg.entry.at.column)
    and as_drawn.stops_at(piece.stops, leg.exit.at.row, leg.exit.at.column)
}

spec fn have_same_ends(one: Leg, other: Leg) -> Bool {
  one.entry.at == other.entry.at
    and one.entry.area == other.entry.area
    and one.exit.at == other.exit.at
    and one.exit.area == other.exit.area
}

spec fn go_the_same_way(one: Leg, other: Leg) -> Bool {
  one.entry.at.column < one.exit.at.column and other.entry.at.column < other.exit.at.column
    or one.entry.at.column > one.exit.at.column and other.entry.at.column > other.exit.at.column
}

pub spec fn can_take(station: Station, conditions: Conditions, leg: Leg) -> Bool {
  search.is_leg(station, leg) and conditions.is_suitable(station.equipment[leg.equipment])
}

// A gate with no recorded width counts as narrower than any that has one.
spec fn is_as_wide(gate: Equipment, rival: Equipment) -> Bool {
  rival.width is not some(other) or gate.width is some(width) and width.cm >= other.cm
}

// The gate at `index` is wider than the other, or else is as wide and doesn't come after it.
spec fn ranks_first(station: Station, index: Size, other: Size) -> Bool {
  gate = station.equipment.get(index) else return false
  rival = station.equipment.get(other) else return false
  is_as_wide(gate, rival) and (index <= other or not is_as_wide(rival, gate))
}

// No gate in the same brackets that the passenger could pass in the same direction is better.
pub spec fn has_widest_usable_gate(station: Station, conditions: Conditions, leg: Leg) -> Bool {
  gate = station.equipment.get(leg.equipment) else return false
  every other: Leg {
    if can_take(station, conditions, other)
        and share_a_bank(station.drawing, gate, station.equipment[other.equipment])
        and go_the_same_way(leg, other) {
      ranks_first(station, leg.equipment, other.equipment)
    }
  }
}

// `wider` is beside the leg's gate and is wider, and nothing in the brackets is wider still. If
// it's none, nothing in the brackets is wider than the leg's gate.
pub spec fn is_gate_to_warn_of(station: Station, leg: Leg, wider: Size?) -> Bool {
  gate = station.equipment.get(leg.equipment) else return false
  widest = station.equipment.get(wider else leg.equipment) else return false
  (wider is not some(index) or is_beside(station, leg, index) and not is_as_wide(gate, widest))
    and every rival in station.equipment {
      if share_a_bank(station.drawing, gate, rival) { is_as_wide(widest, rival) }
    }
}

// Changes each gate on the route for the widest of its bank that the passenger can use.
pub fn through_widest_gates(station: Station, conditions: Conditions, route: Route) -> Route {
  proved require every leg in route.legs { can_take(station, conditions, leg) }
  claim every leg in result.legs {
    can_take(station, conditions, leg) and has_widest_usable_gate(station, conditions, leg)
  }

  // Only the gates change.
  claim result.start == route.start and result.legs.size == route.legs.size
  claim every at, leg in route.legs {
    chosen = result.legs[at]
    chosen == leg or is_beside(station, leg, chosen.equipment) and have_same_ends(leg, chosen)
  }

  legs = route.legs.map(leg => leg_by_widest_usable_gate(station, conditions, leg))
  Route { start: route.start, legs }
}

// A leg that isn't through a gate is kept as it is.
fn leg_by_widest_usable_gate(station: Station, conditions: Conditions, leg: Leg) -> Leg {
  proved require can_take(station, conditions, leg)
  claim can_take(station, conditions, result)
  claim has_widest_usable_gate(station, conditions, result)
  claim result == leg or is_beside(station, leg, result.equipment) and have_same_ends(leg, result)

  if station.equipment[leg.equipment].kind != :gate { return leg }

  bank = bank_widest_first(station, leg)
  for at, index in bank {
    invariant every other: Leg {
      if can_take(station, conditions, other) and have_same_ends(leg, other) {
        not bank[..at].has(other.equipment)
      }
    }

    if conditions.allows(station.equipment[index])
        and same_way_by(station, leg, index) is some(way) {
      proof gates_stop_on_floors(station, leg)
      proof gates_stop_on_floors(station, way)
      prove every other: Leg {
        if can_take(station, conditions, other)
            and share_a_bank(
              station.drawing,
              station.equipment[index],
              station.equipment[other.equipment],
            )
            and go_the_same_way(way, other) {
          is_beside(station, leg, other.equipment) and have_same_ends(leg, other)
        }
      } by {
        bank_has_same_ends(station, way, other)
      }

      return way
    }
  }

  // The search never gets this far.
  prove false
  panic("a leg's own gate is in its bank")
}

// The leg that goes between the same two spots by another gate, unless that's against its arrow.
fn same_way_by(station: Station, leg: Leg, gate: Size) -> Leg? {
  search.legs_by(station, gate, leg.entry.area)
    .first_where(way => way.entry.at == leg.entry.at and way.exit.at == leg.exit.at)
}

// The widest gate that's drawn in a leg's bank, usable or not, if it's wider than the leg's own.
pub fn index_of_wider_drawn_gate(station: Station, leg: Leg) -> Size? {
  proved require search.is_leg(station, leg), station.equipment[leg.equipment].kind == :gate
  claim is_gate_to_warn_of(station, leg, result)

  widest = bank_widest_first(station, leg)[0]
  prove every index, rival in station.equipment {
    if share_a_bank(station.drawing, station.equipment[leg.equipment], rival) {
      is_beside(station, leg, index)
    }
  } by {
    bank_is_beside(station, leg, index)
  }

  if station.equipment[widest].width == station.equipment[leg.equipment].width {
    none
  } else {
    widest
  }
}

// The indexes of all the gates in a leg's bank, usable or not. They're the gates that lead from one
// end of its brackets to the other. Equipment is in reading order, so a tie goes to the gate that's
// drawn further left.
fn bank_widest_first(station: Station, leg: Leg) -> List<Size> {
  proved require search.is_leg(station, leg), station.equipment[leg.equipment].kind == :gate
  claim every index: Size { result.has(index) == is_beside(station, leg, index) }
  claim every later in 0..result.size {
    every earlier in 0..=later { ranks_first(station, result[earlier], result[later]) }
  }

  bank = station.nearby[leg.entry.area].filter(index => {
    piece = station.equipment[index]
    piece.kind == :gate
      and piece.stops.any(stop => stop.at == leg.entry.at)
      and piece.stops.any(stop => stop.at == leg.exit.at)
  })

  prove every index: Size { bank.has(index) == is_beside(station, leg, index) } by {
    beside_is_nearby(station, leg, index)
  }

  bank.sorted_by(index => (-(station.equipment[index].width?.cm else 0), index))
}
