import ./drawings { drawn, step_free }
import ./journeys { Journey }

// The tags on a step-free route from the first area that's drawn to the last, and on the way back.
fn there_and_back(drawing: Str, closed_tags: [Str] = []) -> Text {
  station = drawn(drawing)
  closed = Map<Text, Text>.of(closed_tags, tag => ("{tag}", ""))
  conditions = Conditions { ..step_free, closed }
  last = station.areas.size - 1
  ways = [Journey { starts: [0], goals: [last] }, Journey { starts: [last], goals: [0] }]
  ways
    .map(journey => {
      shortest = journeys.shortest_route(station, conditions, journey) else return "no route"
      route = through_widest_gates(station, conditions, shortest)
      route.legs.map(leg => station.equipment[leg.equipment].tag).join(" ")
    })
    .join(", ")
}

const widths = "\nwidth A 55cm\nwidth B 120cm\nwidth C 90cm"

test "the widest gate is chosen, wherever it is in its bank" {
  bank = each("A B C", "A C B", "B A C", "B C A", "C A B", "C B A")
  expect there_and_back("1 : =[{bank}]={widths}") == "B, B"
}

test "a gate with no width is narrower than any that has one" {
  expect there_and_back("1 : =[A B C]=\nwidth B 1cm") == "B, B"
}

test "a tie goes to the gate that's drawn furthest left, in both directions" {
  expect there_and_back("1 : =[C B A]=") == "C, C"
  expect there_and_back("1 : =[C B A]=\nwidth A 90cm\nwidth B 90cm\nwidth C 55cm") == "B, B"
}

test "a closed gate is passed over for the next widest" {
  expect there_and_back("1 : =[A B C]={widths}", ["B"]) == "C, C"
  expect there_and_back("1 : =[A B C]={widths}", ["B", "C"]) == "A, A"
  expect there_and_back("1 : =[A B C]={widths}", ["A", "B", "C"]) == "no route, no route"
}

test "so is a gate that only goes the other way" {
  expect there_and_back("1 : =[A B> C]={widths}") == "B, C"
  expect there_and_back("1 : =[A> <B C>]={widths}") == "C, B"
}

// The gate that a passenger who goes through A is warned of.
fn wider_than_a(drawing: Str) -> Text? {
  station = drawn(drawing)
  a = station.equipment.find_where(piece => piece.tag == "A") else panic("A is drawn")
  stops = station.equipment[a].stops
  wider =
    try index_of_wider_drawn_gate(station, Leg { equipment: a, entry: stops[0], exit: stops[1] })
  station.equipment[wider].tag
}

test "a warning names the bank's widest gate, and nothing outside the bank" {
  expect wider_than_a("1 : =[{each("A B C", "C <B A", "B C A>")}]={widths}") == "B"
  expect wider_than_a("1 : ={each("[A C]=[B]", "[B]=[C A]")}={widths}") == "C"
  expect wider_than_a("1 : =[B]=[A]=[C]={widths}") is none
  expect wider_than_a("1 : =[B A]={each("", "\nwidth A 1cm")}") is none
}

test "nothing outside the bank stands in for its gate, however wide it is" {
  expect there_and_back("1 : =[A C]=[B]={widths}") == "C B, B C"
  expect there_and_back("1 : =[A C]=\{B}=\nsketch Far\n1 : \{B}={widths}") == "C B, B C"
}
