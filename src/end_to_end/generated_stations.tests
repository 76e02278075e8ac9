// Generated stations, from the command line to what's printed.
import server/scenarios { run_command }
import ../answers { Model }
import ../generated {
  Arrow, Fixture, Fixtures, Flight, Floor, Landing, Measurement, Shape, Spot, State, Tip,
}
import ../main { with_tool }
import ../moves { Passenger }
import ./harness { Picks, check_route, check_way, picked, write_situation, write_station }

test "a passenger who follows the words arrives, by the best entrance" (
  drawn: Fixtures,
  passenger: Passenger,
  ways_in: Picks,
  ends: Picks,
) with scenarios {
  fixtures = generated.valid_fixtures(drawn)
  model = Model(fixtures, passenger)
  entrances = picked(fixtures, ways_in)
  with_tool(() => {
    write_station(fixtures, entrances, [])
    options = write_situation(fixtures, passenger)
    for spot in picked(fixtures, ends) {
      check_route(model, entrances, [spot], "--to {spot.name()} {options}")
      check_route(model, [spot], entrances, "--from {spot.name()} {options}")
      check_route(
        model,
        [spot],
        [entrances[0]],
        "--from {spot.name()} --to {entrances[0].name()} {options}",
      )
    }
  })
}

test "platforms judges each way in and out as the model does" (
  drawn: Fixtures,
  passenger: Passenger,
  ways_in: Picks,
  ends: Picks,
) with scenarios {
  fixtures = generated.valid_fixtures(drawn)
  model = Model(fixtures, passenger)
  (entrances, platforms) = (picked(fixtures, ways_in), picked(fixtures, ends))
  with_tool(() => {
    write_station(fixtures, entrances, platforms)
    answer = run_command("platforms model {write_situation(fixtures, passenger)}")
    paragraphs = answer.stdout.trim_suffix("\n").split_text("\n\n").list()[1..]
    expect paragraphs.size == platforms.size

    for index, spot in platforms {
      (name, ways) = paragraphs[index].cut_text("\n  The way in ")
      (way_in, way_out) = (ways else "").cut_text("\n  The way out ")
      expect name == spot.name()
      check_way(model, entrances, [spot], way_in)
      check_way(model, [spot], entrances, way_out else "")
    }

    has_access = platforms.all(
      spot => model.shortest(entrances, [spot]) is not none
        and model.shortest([spot], entrances) is not none
    )
    expect answer.exit_code == if has_access { 0 } else { 1 }
  })
}

// A generated station seldom has a choice of gates on a route. Here, every journey has two banks.
test "a passenger is sent through the gates that the model chooses" (
  arrows: [Arrow; 2],
  near_states: [State; 2],
  far_states: [State; 2],
  width: Measurement?,
) with scenarios {
  fixtures: List<Fixture> = [
    Fixture { shape: :gates(0, arrows[0], :either), states: near_states },
    Fixture { shape: :gates(0, :either, arrows[1]), states: far_states },
  ]
  with_tool(() => {
    write_station(fixtures, [], [])
    for step_free in [true, false] {
      passenger = Passenger { step_free, avoids: none, width, steepest: none }
      (model, options) = (Model(fixtures, passenger), write_situation(fixtures, passenger))
      for (start, goal) in [(0, 1), (1, 0), (1, 2), (2, 1), (0, 2), (2, 0)] {
        (from, to) = (Spot { floor: 0, slot: start }, Spot { floor: 0, slot: goal })
        check_route(model, [from], [to], "--from {from.name()} --to {to.name()} {options}")
      }
    }
  })
}

// A generated station seldom has a choice of elevators. Here there are three, with gates between
// them that may only go one way.
test "a passenger is warned of just the elevators that would strand them" (
  shafts: [[Landing; 3]; 3],
  gates: [(Floor, Arrow); 2],
  ways_in: Picks,
) with scenarios {
  shapes: List<Shape> = [
    :elevator(shafts[0]),
    :gates(gates[0].0, gates[0].1, none),
    :elevator(shafts[1]),
    :gates(gates[1].0, gates[1].1, none),
    :elevator(shafts[2]),
  ]
  open = State { is_closed: false, width: none, slope: none }
  fixtures = generated.valid_fixtures(shapes.map(shape => Fixture { shape, states: [open, open] }))
  model = Model(fixtures, Passenger { step_free: false, avoids: none, width: none, steepest: none })
  entrances = picked(fixtures, ways_in)
  with_tool(() => {
    write_station(fixtures, entrances, [])
    for spot in generated.all_spots(fixtures) {
      check_route(model, entrances, [spot], "--to {spot.name()}")
      check_route(model, [spot], entrances, "--from {spot.name()}")
    }
  })
}

// Nor does it often have a ramp on a step-free route. Here, each floor has one to the next.
test "a passenger is told the slopes that the model gives" (
  states: [State; 2],
  steepest: Measurement?,
  step_free: Bool,
) with scenarios {
  tip = Tip { lean: :straight, floor_at: :straight }
  upper = Flight { run: :ramp, span: :upper, top: tip, bottom: tip, has_gap: false }
  fixtures: List<Fixture> = [
    Fixture { shape: :flight(upper), states: [states[0]; 2] },
    Fixture { shape: :flight(Flight { ..upper, span: :lower }), states: [states[1]; 2] },
  ]
  passenger = Passenger { step_free, avoids: none, width: none, steepest }
  with_tool(() => {
    write_station(fixtures, [], [])
    (model, options) = (Model(fixtures, passenger), write_situation(fixtures, passenger))
    for (start, goal) in [(0, 1), (1, 0), (0, 2), (2, 0)] {
      (from, to) = (Spot { floor: start, slot: 0 }, Spot { floor: goal, slot: 0 })
      check_route(model, [from], [to], "--from {from.name()} --to {to.name()} {options}")
    }
  })
}
