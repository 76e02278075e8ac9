// The term and the lemmas that the proof of the choice of gate uses.
part of banks

spec fn is_beside(station: Station, leg: Leg, other: Leg) -> Bool {
  station.equipment.get(other.equipment)?.kind == :gate
    and other.entry.area == leg.entry.area
    and other.entry.at == leg.entry.at
    and other.exit.at == leg.exit.at
}

proof fn gates_stop_on_floors(station: Station, leg: Leg) {
  require search.is_leg(station, leg), station.equipment[leg.equipment].kind == :gate
  claim as_drawn.is_on_floor(station.drawing, leg.entry)
    and as_drawn.is_on_floor(station.drawing, leg.exit)
}

proof fn bank_is_beside(station: Station, leg: Leg, other: Leg) {
  require search.is_leg(station, leg), search.is_leg(station, other), go_the_same_way(leg, other)
  require share_a_bank(
    station.drawing,
    station.equipment[leg.equipment],
    station.equipment[other.equipment],
  )
  claim is_beside(station, leg, other)
}

proof fn bank_spans_leg(station: Station, leg: Leg, index: Size) {
  require search.is_leg(station, leg), index < station.equipment.size
  require share_a_bank(station.drawing, station.equipment[leg.equipment], station.equipment[index])
  claim spans(station.equipment[index], leg)
  claim any stop in station.equipment[index].stops { stop.area == leg.entry.area }
}
