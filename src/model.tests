// Generates stations of three floors, draws them, and compares what the program makes of each
// drawing with a plain model that never sees it.
//
// A station is a row of fixtures. Every floor has a named spot before the first, between each two
// and after the last.
import ./conditions { Conditions, Needs }
import ./dead_ends
import ./journeys { Journey }
import ./measures { Slope, Width }
import ./outages { Outages }
import ./reader
import ./station { Kind, Station }

type Floor = Int where 0 <= it <= 2
type Measurement = Int where 1 <= it <= 3

table Span | top: Floor | bottom: Floor {
  upper    | 0          | 1
  lower    | 1          | 2
  both     | 0          | 2
}

table Flight | mark: Str | kind: Kind | goes_down: Bool | goes_up: Bool {
  stairs     | "#"       | :stairs    | true            | true
  ramp       | "/"       | :ramp      | true            | true
  up         | "^"       | :escalator | false           | true
  down       | "v"       | :escalator | true            | false
}

// What an elevator's shaft is like on one floor.
data Landing { left: Bool, right: Bool, goes_around: Bool }

type Shape =
  | elevator([Landing; 3])
  | flight(Flight, Span)
  | gate(Floor, one_way: Bool, mirrored: Bool)
  | passage(Floor)
  | wall(Floor)

data Fixture { shape: Shape, is_closed: Bool, width: Measurement?, slope: Measurement? }

data Passenger { step_free: Bool, avoids: Kind?, width: Measurement?, steepest: Measurement? }

fn has_door(landing: Landing) -> Bool { landing.left or landing.right }

fn is_ramp(shape: Shape) -> Bool { shape is :flight(:ramp, _) }

// Drawing

fn spot_name(floor: Int, slot: Int) -> Text { "{floor}.{slot}" }

// What a fixture looks like on a floor, in 11 columns.
fn draw_floor(shape: Shape, tag: Str, floor: Int) -> Text {
  match shape {
    :elevator(landings) => {
      landing = landings[floor]
      left = if landing.left { "<" } else { "=" }
      right = if landing.right { ">" } else { "=" }
      "===={left}{if landing.goes_around { "+" } else { "|" }}{right}===="
    }
    :flight(_, :both) if floor == 1 => "=====+====="
    :gate(on, false, _) if on == floor => "===[{tag}]===="
    :gate(on, true, false) if on == floor => "===[{tag}>]==="
    :gate(on, true, true) if on == floor => "===[<{tag}]==="
    :passage(on) if on == floor => "=\{{tag}} \{{tag}}="
    :wall(on) if on == floor => "===== ====="
    else => "==========="
  }
}

fn draw_below(shape: Shape, tag: Str, floor: Int) -> Text {
  match shape {
    :elevator(_) => "     |{tag}   "
    :flight(flight, span) if span.top <= floor < span.bottom => "     {flight.mark}{tag}   "
    else => "           "
  }
}

fn draw(fixtures: [Fixture]) -> Text {
  var text = "station Model\nsketch Main\n"
  for floor in 0..3 {
    var row = "{floor} : ({spot_name(floor, 0)})", below = "  :      "
    for slot, fixture in fixtures {
      row.add("{draw_floor(fixture.shape, "T{slot}", floor)}({spot_name(floor, slot + 1)})")
      below.add(draw_below(fixture.shape, "T{slot}", floor) + "     ")
    }

    text.add("{row}\n{below}\n")
  }

  for slot, fixture in fixtures {
    if fixture.shape is :wall(_) { continue }
    if fixture.width is some(cm) { text.add("width T{slot} {cm}cm\n") }
    if is_ramp(fixture.shape) and fixture.slope is some(run) { text.add("slope T{slot} 1:{run}\n") }
  }

  text
}

// The model

// A move between two spots. It has no tag if it's only a walk.
data Move { from: Text, to: Text, tag: Text?, kind: Kind?, is_possible: Bool }

fn suits(passenger: Passenger, fixture: Fixture, kind: Kind) -> Bool {
  if fixture.is_closed or passenger.avoids == kind { return false }
  if passenger.step_free and (kind == :stairs or kind == :escalator) { return false }
  if kind == :ramp and (fixture.slope else 0) < (passenger.steepest else 0) { return false }

  unmeasured = if kind == :gate or kind == :elevator { 0 } else { 3 }
  (fixture.width else unmeasured) >= (passenger.width else 0)
}

fn can_walk_past(shape: Shape, floor: Int) -> Bool {
  match shape {
    :elevator(landings) => landings[floor].goes_around
    :flight(_, _) => true
    :gate(on, _, _) | :passage(on) | :wall(on) => on != floor
  }
}

// The pairs of spots that a fixture joins, each with whether it goes that way.
fn crossings(shape: Shape, slot: Int) -> List<(Text, Text, Kind, Bool)> {
  match shape {
    :elevator(landings) => {
      var doors = List<Text>()
      for floor, landing in landings {
        if landing.left { doors.push(spot_name(floor, slot)) }
        if landing.right { doors.push(spot_name(floor, slot + 1)) }
      }

      doors.flat_map(from => doors.map(to => ("{from}", "{to}", Kind.elevator, true)))
    }
    :flight(flight, span) => {
      (top, bottom) = (spot_name(span.top, slot), spot_name(span.bottom, slot))
      [(top, bottom, flight.kind, flight.goes_down), (bottom, top, flight.kind, flight.goes_up)]
    }
    :gate(floor, one_way, mirrored) => {
      (left, right) = (spot_name(floor, slot), spot_name(floor, slot + 1))
      [
        (left, right, :gate, not one_way or not mirrored),
        (right, left, :gate, not one_way or mirrored),
      ]
    }
    :passage(floor) => {
      (left, right) = (spot_name(floor, slot), spot_name(floor, slot + 1))
      [(left, right, :passage, true), (right, left, :passage, true)]
    }
    :wall(_) => []
  }
}

fn all_moves(fixtures: [Fixture], passenger: Passenger) -> List<Move> {
  var moves = List<Move>()
  for slot, fixture in fixtures {
    for floor in 0..3 {
      if not can_walk_past(fixture.shape, floor) { continue }

      (left, right) = (spot_name(floor, slot), spot_name(floor, slot + 1))
      moves.push(Move { from: left, to: right, tag: none, kind: none, is_possible: true })
      moves.push(Move { from: right, to: left, tag: none, kind: none, is_possible: true })
    }

    for (from, to, kind, goes) in crossings(fixture.shape, slot) {
      is_possible = goes and suits(passenger, fixture, kind)
      moves.push(Move { from, to, tag: "T{slot}", kind, is_possible })
    }
  }

  moves
}

// The fewest pieces of equipment that lead from `start` to each spot that can be reached.
fn distances(moves: [Move], start: Str, may_take: fn(Move) -> Bool) -> Map<Text, Int> {
  var best = Map<Text, Int>(), has_changed = true
  best[start] = 0
  while has_changed {
    has_changed = false
    for move in moves {
      if not may_take(move) { continue }

      before = best.get(move.from) else continue
      after = before + if move.tag is none { 0 } else { 1 }
      if after < (best.get(move.to) else Int.max_value()) {
        best[move.to] = after
        has_changed = true
      }
    }
  }

  best
}

fn tags_of(moves: [Move], test: fn(Move) -> Bool) -> Set<Text> {
  Set.of(moves.filter(move => test(move)).filter_map(move => move.tag))
}

// The comparison

fn conditions_for(fixtures: [Fixture], passenger: Passenger) -> Conditions {
  var closed = Outages()
  for slot, fixture in fixtures {
    if fixture.is_closed { closed["T{slot}"] = "" }
  }

  needs = Needs {
    step_free: passenger.step_free,
    avoids: if passenger.avoids is some(kind) { [kind] } else { [] },
    width: passenger.width.map(cm => Width { cm }),
    steepest: passenger.steepest.map(run => Slope { run }),
  }

  Conditions { needs, outages: closed }
}

fn tags_at(station: Station, indexes: [Size]) -> Set<Text> {
  Set.of(indexes.map(index => station.equipment[index].tag))
}

fn compare(station: Station, conditions: Conditions, moves: [Move], from: Str, to: Str) {
  start = station.find_place(from) else panic("every spot is drawn")
  goal = station.find_place(to) else panic("every spot is drawn")
  journey = Journey { starts: [start.area], goals: [goal.area] }
  reached = distances(moves, from, move => move.is_possible)
  found = journeys.find_route(station, conditions, journey)
  expect found.map(route => Int(route.legs.size)) == reached.get(to)

  route = found else {
    beyond = distances(moves, to, move => not reached.has(move.to))
    is_reached = journeys.reachable_areas(station, conditions, journey)
    ends = dead_ends.find(station, conditions, journey, is_reached)
    blocks = ends.flat_map(end => end.blocks)
    expect ends.all(end => reached.has(station.areas[end.area].place_names.first() else from))
    expect blocks.all(block => not block.barriers.is_empty())
    expect tags_at(station, blocks.map(block => block.equipment))
      == tags_of(moves, move => reached.has(move.from) and beyond.has(move.to))
    return
  }

  expect route.start == start.area and route.end() == goal.area
  for index, leg in route.legs {
    expect leg.entry.area == route.area_after(index)
    expect moves.any(
      move => move.is_possible
        and move.tag == station.equipment[leg.equipment].tag
        and station.areas[leg.entry.area].place_names.has(move.from)
        and station.areas[leg.exit.area].place_names.has(move.to)
    )
  }

  elevators = tags_of(moves, move => move.kind == :elevator).keys()
  vital = elevators.filter(
    tag => not distances(moves, from, move => move.is_possible and move.tag != tag).has(to)
  )
  expect tags_at(station, journeys.vital_elevators(station, conditions, journey, route))
    == Set.of(vital)
}

type Fixtures = List<Fixture> where it.size <= 8

test "routes, risks and dead ends match the model" (
  generated: Fixtures,
  passenger: Passenger,
  floor: Floor,
) {
  // The reader refuses an elevator that has doors on fewer than two floors.
  fixtures = generated.filter(
    fixture => fixture.shape is not :elevator(landings) or landings.count(has_door) >= 2
  )
  station = reader.read_station(draw(fixtures))
  conditions = conditions_for(fixtures, passenger)
  moves = all_moves(fixtures, passenger)
  for place in station.places {
    compare(station, conditions, moves, spot_name(floor, 0), place.name)
    compare(station, conditions, moves, place.name, spot_name(floor, 0))
  }
}
