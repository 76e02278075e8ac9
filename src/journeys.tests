import ./drawings { drawn, step_free }

// The vital elevators on the way from the first area that's drawn to the last.
fn vital_tags(drawing: Str, conditions: Conditions) -> List<Text> {
  station = drawn(drawing)
  journey = Journey { starts: [0], goals: [station.areas.size - 1] }
  route = shortest_route(station, conditions, journey) else panic("there's a route")
  vital_elevators(station, conditions, journey, route).map(index => station.equipment[index].tag)
}

const tower = """
  1 : =<+=<+=====
    :   |A |B
  2 : =<+=<+==<+=
    :  #S      |C
  3 : ========<|
  """

test "an elevator is vital only if nothing that suits the passenger can stand in for it" {
  expect vital_tags(tower, Conditions {}) == []
  expect vital_tags(tower, step_free) == ["C"]
}

test "an outage can make another elevator vital" {
  closed = Map<Text, Text>.of_pairs([("A", "")])
  expect vital_tags(tower, Conditions { ..step_free, closed }) == ["B", "C"]
}

test "an escalator that runs the other way can't stand in" {
  expect vital_tags("1 : ====<|\n  : ^E   |A\n2 : ====<|", Conditions {}) == ["A"]
  expect vital_tags("1 : ====<|\n  : vE   |A\n2 : ====<|", Conditions {}) == []
}

test "other equipment is never listed" {
  expect vital_tags("1 : =[G]=<|A\n2 :      <|", Conditions {}) == ["A"]
}
