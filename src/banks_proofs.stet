// The lemmas that the proof of the choice of gate uses.
part of banks

proof fn gates_stop_on_floors(station: Station, leg: Leg) {
  require search.is_leg(station, leg), station.equipment[leg.equipment].kind == :gate
  claim as_drawn.is_on_floor(station.drawing, leg.entry)
    and as_drawn.is_on_floor(station.drawing, leg.exit)
}

proof fn bank_is_beside(station: Station, leg: Leg, index: Size) {
  require search.is_leg(station, leg), index < station.equipment.size
  require share_a_bank(station.drawing, station.equipment[leg.equipment], station.equipment[index])
  claim is_beside(station, leg, index)
}

proof fn bank_has_same_ends(station: Station, leg: Leg, other: Leg) {
  require search.is_leg(station, leg), search.is_leg(station, other), go_the_same_way(leg, other)
  require share_a_bank(
    station.drawing,
    station.equipment[leg.equipment],
    station.equipment[other.equipment],
  )
  claim have_same_ends(leg, other)
}

proof fn beside_is_nearby(station: Station, leg: Leg, index: Size) {
  require search.is_leg(station, leg)
  claim if is_beside(station, leg, index) { station.nearby[leg.entry.area].has(index) }
}
