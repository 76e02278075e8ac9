import ./drawings { drawn }

// Areas of the tower, by their positions in reading order.
const top = 0
const bottom = 3
const cellar = 4

const tower = """
  Top    : =========<|
         : vD  ^U    |A
  Middle : ======   <|
         :  #S       |
  Bottom : ========= |
         :           |
  Cellar :          <|
  """

fn tags_of(station: Station, route: Route?) -> Text? {
  route.map(found => found.legs.map(leg => station.equipment[leg.equipment].tag).join(" "))
}

fn route_without(left_out: [Str], starts: [Size], goals: [Size]) -> Text? {
  station = drawn(tower)
  usable = station.equipment.map(piece => not left_out.has(piece.tag))
  tags_of(station, shortest_route(station, usable, starts, goals))
}

test "an escalator is only taken the way that it runs" {
  expect route_without([], [top], [bottom]) == "D S"
  expect route_without([], [bottom], [top]) == "S U"
  expect route_without(["U"], [bottom], [top]) is none
  expect route_without(["D"], [top], [bottom]) is none
}

test "an elevator is one leg, however many floors it stops at" {
  expect route_without([], [top], [cellar]) == "A"
  expect route_without([], [bottom], [cellar]) == "S U A"
}

test "the nearest start and goal are chosen" {
  expect route_without([], [bottom, top], [cellar]) == "A"
  expect route_without([], [bottom], [cellar, top]) == "S U"
}

test "a route may have no legs, but needs a start and a goal" {
  expect route_without([], [top], [top]) == ""
  expect route_without([], [], [top]) is none and route_without([], [top], []) is none
}

test "the reachable areas stop at what can't be used" {
  station = drawn(tower)
  usable = station.equipment.map(piece => piece.tag != "U")
  expect reachable_areas(station, usable, [bottom]) == [false, true, false, true, false]
}
