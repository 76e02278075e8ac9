import ./drawings { drawn, places_a_and_b }
import ./search { shortest_route }

// The directions from the place a to the place b.
fn steps(drawing: Str) -> List<Text> {
  station = drawn(drawing)
  (from, to) = places_a_and_b(station)
  route = shortest_route(station, station.equipment.map(_ => true), [from.area], [to.area])
    else panic("there's a route")
  describe(station, route, from, to, Needs {}).lines().map(line => "{line}")
}

test "a walk within one area" {
  expect steps("Hall : (b)==(a)") == ["1. Start at a (Hall).", "2. Go left to b."]
}

test "an elevator's step says which doors open" {
  expect steps("sides west east\nUp : (b)<|A\nDown :   |>(a)")[1..] == [
    "2. Go west to elevator A. Enter by its east door, ride up to Up, and leave by the opposite door.",
    "3. Go west to b.",
  ]
  expect steps("1 : (a)<|A\n2 : (b)<|")[1]
    == "2. Go right to elevator A. Enter by its left door, ride down to 2, and leave by the same door."
  expect steps("1 : (a)<|>(b)\n2 :    <|A")[1]
    == "2. Go right to elevator A. Enter by its left door, stay on this floor, and leave by the opposite door."
}

test "each other kind of equipment has its own words, and each sketch its own sides" {
  expect steps("""
    1 : (a)=======
      :  #S
    2 : =====  ====[G]=\{P}
      :     vE  /R
    3 :    ========
    sketch Annex
    sides south north
    2 : (b)==\{P}
    """)[1..]
    == [
      "2. Go to stairs S. Take them down to 2.",
      "3. Go right to escalator E. Ride it down to 3.",
      "4. Go right to ramp R. Follow it up to 2.",
      "5. Go right to gate G. Pass through it.",
      "6. Go right to passage P. Follow it to its other end, in Annex.",
      "7. Go south to b.",
    ]
}
