// Compares what the program makes of each generated drawing with the plain model in moves.tests.
import ./answers { Model }
import ./banks
import ./conditions { Conditions, Needs }
import ./dead_ends
import ./explanations
import ./generated { Fixture, Fixtures, Floor, Spot }
import ./itineraries
import ./journeys { End, Journey }
import ./measures { Slope, Width }
import ./moves { Passenger, distances, tags_of }
import ./plans { ClosedEquipment }
import ./reader
import ./station { Station }

fn conditions_for(fixtures: [Fixture], passenger: Passenger) -> Conditions {
  var closed = ClosedEquipment()
  for piece in generated.all_pieces(fixtures) {
    if piece.state.is_closed { closed[piece.tag] = "" }
  }

  needs = Needs {
    step_free: passenger.step_free,
    avoids: if passenger.avoids is some(kind) { [kind] } else { [] },
    width: passenger.width.map(cm => Width { cm }),
    steepest: passenger.steepest.map(run => Slope { run }),
  }

  Conditions { needs, closed }
}

fn tags_at(station: Station, indexes: [Size]) -> Set<Text> {
  Set.of(indexes.map(index => station.equipment[index].tag))
}

fn compare(station: Station, conditions: Conditions, model: Model, from: Spot, to: Spot) {
  moves = model.moves
  start = station.find_place(from.name()) else panic("every spot is drawn")
  goal = station.find_place(to.name()) else panic("every spot is drawn")
  journey = Journey { starts: [start.area], goals: [goal.area] }
  reached = distances(moves, [from], move => move.is_possible())
  found = itineraries.find_route(station, conditions, End.at(start), End.at(goal))
  expect found.map(route => Int(route.legs.size)) == reached.get(to)

  route = found else {
    beyond = distances(moves, [to], move => not reached.has(move.to))
    is_reached = journeys.reachable_areas(station, conditions, journey)
    ends = dead_ends.find(station, conditions, journey, is_reached)
    blocks = ends.flat_map(end => end.blocks)
    expect ends.all(
      end => reached.any((spot, _) => station.areas[end.area].place_names.has(spot.name()))
    )
    expect blocks.all(block => not block.barriers.is_empty())
    expect tags_at(station, blocks.map(block => block.equipment))
      == tags_of(moves, move => reached.has(move.from) and beyond.has(move.to))
    expect answers.flattened(explanations.explain(station, conditions, journey).join("\n").lines())
      == model.explanation([from], [to])
    return
  }

  expect route.start == start.area and route.end() == goal.area
  for index, leg in route.legs {
    expect leg.entry.area == route.area_after(index)
    expect moves.any(
      move => move.is_possible()
        and move.tag() == model.tag_to_name(move)
        and move.tag() == station.equipment[leg.equipment].tag
        and station.areas[leg.entry.area].place_names.has(move.from.name())
        and station.areas[leg.exit.area].place_names.has(move.to.name())
    )
  }

  // Choosing the gates changes nothing else. A bank's gates are all drawn at its bracket.
  plain = journeys.shortest_route(station, conditions, journey) else panic("there's a route")
  widest = banks.through_widest_gates(station, conditions, plain)
  expect widest.legs.map(leg => (station.equipment[leg.equipment].at, leg.entry.at, leg.exit.at))
    == plain.legs.map(leg => (station.equipment[leg.equipment].at, leg.entry.at, leg.exit.at))

  // With its doors chosen too, the route still has the same banks, other equipment and areas.
  expect route.legs.map(leg => (station.equipment[leg.equipment].at, leg.exit.area))
    == plain.legs.map(leg => (station.equipment[leg.equipment].at, leg.exit.area))

  elevators = tags_of(moves, move => move.piece?.kind == :elevator).keys()
  vital = elevators.filter(
    tag => not distances(moves, [from], move => move.is_possible() and move.tag() != tag).has(to)
  )
  expect tags_at(station, journeys.vital_elevators(station, conditions, journey, route))
    == Set.of(vital)
}

test "routes, risks and dead ends match the model" (
  drawn: Fixtures,
  passenger: Passenger,
  floor: Floor,
) {
  fixtures = generated.valid_fixtures(drawn)
  station = reader.read_station(generated.draw(fixtures))
  conditions = conditions_for(fixtures, passenger)
  model = Model(fixtures, passenger)
  for spot in generated.all_spots(fixtures) {
    compare(station, conditions, model, Spot { floor, slot: 0 }, spot)
    compare(station, conditions, model, spot, Spot { floor, slot: 0 })
  }
}
