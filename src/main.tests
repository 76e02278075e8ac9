// These tests run the real main on a simulated machine.
import server/scenarios { CommandResult, run_command, start_command, write_file }
import ./answers { Model }
import ./following
import ./generated {
  Arrow, Fixture, Fixtures, Flight, Floor, Landing, Measurement, Shape, Spot, State, Tip,
}
import ./moves { Passenger }
import ./timetables { Booking, Length, Lines, Tick, Timetable }

pub const harbour: Str = embed "../examples/harbour-road.station"

pub const halt = """
  station Halt
  sketch Main
  Street : =(Lane)=  =(Yard)=
  """

pub fn with_tool(scene: fn()) {
  scenarios.run(main, autostart: false, files: [("halt", halt), ("harbour", harbour)], scene)
}

pub fn refused(message: Str) -> CommandResult {
  CommandResult { exit_code: 2, stderr: "stepfree: {message}\n" }
}

test "a station that can't be read is refused" with scenarios {
  with_tool(() => {
    expect run_command("areas x") == refused("x: no such file or folder")
    write_file("bad", halt + "?")
    expect run_command("areas bad")
      == refused("bad: line 3, column 28: \"?\" isn't a mark of a sketch")
  })
}

test "a reader that goes away ends the tool with 141" with scenarios {
  with_tool(() => {
    process = start_command("areas halt")
    process.close_output()
    expect process.wait_for_exit(1m) == 141
  })
}

// The equipment in the directions that a command prints.
pub fn equipment_used(arguments: Str) -> Text {
  steps = run_command(arguments).stdout.lines().filter(line => line.contains(". Go "))
  steps
    .filter_map(step => {
      (_, after) = step.cut_text(" to ")
      (name, rest) = (try after).cut_text(". ")
      if rest is none { none } else { "{name}" }
    })
    .join(", ")
}

pub const quayside = """
  station Quayside
  entrance Quay
  entrance Yard
  platform Platform 1
  platform Platform 2

  sketch Main hall
  sides west east
  Street : (Quay)========<|
         :                |A
  Tracks : (Platform 1)==<|

  sketch Annex
  Lane   : (Yard)========<|
         :                |B
  Bay    : (Platform 2)==<|

  """

pub const directions_to_platform_1 = """
  1. Start at High Street (Street).
  2. Go east to elevator A. Enter by its west door, ride down to Concourse, and leave by the opposite door.
  3. Go east to gate G2. Pass through it.
  4. Go east to elevator B. Enter by its west door, ride down to Tracks, and leave by the same door.
  5. Go west to Platform 1.

  This journey is cut off if elevator A or elevator B fails.
  """

// Generated stations, from the command line to what's printed

data Pick { floor: Floor, slot: u8 }
type Picks = List<Pick> where 1 <= it.size <= 3

// In the order that they're drawn.
fn picked(fixtures: [Fixture], picks: [Pick]) -> List<Spot> {
  generated.all_spots(fixtures).filter(
    spot => picks.any(
      pick => pick.floor == spot.floor and Int(pick.slot) % (fixtures.size + 1) == spot.slot
    )
  )
}

fn write_station(fixtures: [Fixture], entrances: [Spot], platforms: [Spot]) {
  var text = generated.draw(fixtures)
  for spot in entrances { text.add("entrance {spot.name()}\n") }
  for spot in platforms { text.add("platform {spot.name()}\n") }
  write_file("model", text)
}

// Returns the options. What's closed is shared out between --closed and a file, which this writes.
fn write_situation(fixtures: [Fixture], passenger: Passenger) -> Text {
  var options = "--outages today", in_file = List<Text>()
  for piece in generated.all_pieces(fixtures) {
    if not piece.state.is_closed { continue }
    if piece.slot % 3 == 0 {
      options.add(" --closed {piece.tag.lower_ascii()}")
    } else {
      in_file.push(piece.name())
    }
  }

  write_file("today", in_file.chunks(2).list().map(names => names.join(", ") + "\n").join(""))
  options + options_for(passenger)
}

fn options_for(passenger: Passenger) -> Text {
  var options = ""
  if passenger.step_free { options.add(" --step-free") }
  if passenger.avoids is some(kind) { options.add(" --avoid {kind.name}") }
  if passenger.width is some(cm) { options.add(" --width {cm}cm") }
  if passenger.steepest is some(run) { options.add(" --steepest 1:{run}") }
  options
}

fn check_route(model: Model, starts: [Spot], goals: [Spot], arguments: Str) {
  answer = run_command("route model {arguments}")
  expect answer.stderr == ""
  lines = answer.stdout.lines()[4..]
  shortest = model.shortest(starts, goals) else {
    expect answer.exit_code == 1 and lines[0] == "There is no route."
    expect answers.flattened(lines[1..]) == model.explanation(starts, goals)
    return
  }

  trip = following.follow(model, lines[..shortest + 2])
  expect answer.exit_code == 0 and starts.has(trip.start) and goals.has(trip.end)
  expect lines[shortest + 2..].join("\n")
    == "\n" + model.warnings(starts, goals, trip.moves).join("\n")
}

test "a passenger who follows the words arrives, by the best entrance" (
  drawn: Fixtures,
  passenger: Passenger,
  ways_in: Picks,
  ends: Picks,
) with scenarios {
  fixtures = generated.valid_fixtures(drawn)
  model = Model(fixtures, passenger)
  entrances = picked(fixtures, ways_in)
  with_tool(() => {
    write_station(fixtures, entrances, [])
    options = write_situation(fixtures, passenger)
    for spot in picked(fixtures, ends) {
      check_route(model, entrances, [spot], "--to {spot.name()} {options}")
      check_route(model, [spot], entrances, "--from {spot.name()} {options}")
      check_route(
        model,
        [spot],
        [entrances[0]],
        "--from {spot.name()} --to {entrances[0].name()} {options}",
      )
    }
  })
}

// Checks one way in or out, given the rest of its first line and the lines that are below it.
fn check_way(model: Model, starts: [Spot], goals: [Spot], said: Str) {
  if model.shortest(starts, goals) is not none {
    expect said == "{model.risk(starts, goals)}."
    return
  }

  lines = said.split_text("\n    ").list()
  expect lines[0] == "has no route."
  expect answers.flattened(lines[1..]) == model.explanation(starts, goals)
}

test "platforms judges each way in and out as the model does" (
  drawn: Fixtures,
  passenger: Passenger,
  ways_in: Picks,
  ends: Picks,
) with scenarios {
  fixtures = generated.valid_fixtures(drawn)
  model = Model(fixtures, passenger)
  (entrances, platforms) = (picked(fixtures, ways_in), picked(fixtures, ends))
  with_tool(() => {
    write_station(fixtures, entrances, platforms)
    answer = run_command("platforms model {write_situation(fixtures, passenger)}")
    paragraphs = answer.stdout.trim_suffix("\n").split_text("\n\n").list()[1..]
    expect paragraphs.size == platforms.size

    for index, spot in platforms {
      (name, ways) = paragraphs[index].cut_text("\n  The way in ")
      (way_in, way_out) = (ways else "").cut_text("\n  The way out ")
      expect name == spot.name()
      check_way(model, entrances, [spot], way_in)
      check_way(model, [spot], entrances, way_out else "")
    }

    has_access = platforms.all(
      spot => model.shortest(entrances, [spot]) is not none
        and model.shortest([spot], entrances) is not none
    )
    expect answer.exit_code == if has_access { 0 } else { 1 }
  })
}

fn options_for_booking(booking: Booking) -> Text {
  visit = "--at '{timetables.written(booking.from)}' --allow {booking.length}min"
  "--outages plan {visit}{options_for(booking.passenger)}"
}

fn check_booking(booking: Booking, from: Spot, to: Spot) {
  arguments = "route model --from {from.name()} --to {to.name()} {options_for_booking(booking)}"
  answer = run_command(arguments)
  lines = answer.stdout.lines()
  expect lines[3].trim_prefix("Closed: ").split_text(", ").list().sorted().join(", ")
    == booking.closed()

  model = booking.model(booking.from)
  shortest = model.shortest([from], [to]) else {
    expect answer.exit_code == 1 and lines.last() == booking.next_time([from], [to])
    return
  }

  trip = following.follow(model, lines[5..shortest + 7])
  expect answer.exit_code == 0 and (trip.start, trip.end) == (from, to)
  var ending = model.warnings([from], [to], trip.moves)
  names = equipment_used(arguments).split_text(", ").map(name => "{name}")
  if booking.holds_until(names) is some(line) { ending.push(line) }
  expect lines[shortest + 8..].join("\n") == ending.join("\n")
}

test "timed outages give the answers of a model that tries every minute" (
  drawn: Fixtures,
  passenger: Passenger,
  lines: Lines,
  at: Tick,
  length: Length,
  floor: Floor,
) with scenarios {
  fixtures = generated.valid_fixtures(drawn)
  timetable = Timetable(fixtures, lines)
  booking = Booking { timetable, passenger, from: at.minute(), length: length.minutes }
  (near, far) = (Spot { floor, slot: 0 }, Spot { floor, slot: fixtures.size })
  with_tool(() => {
    write_station(fixtures, [], [])
    write_file("plan", timetable.file())
    check_booking(booking, near, far)
    for other in 0..3 { check_booking(booking, Spot { ..far, floor: other }, near) }
  })
}

// A generated station often has no route at any time, or one that needs nothing. Here, every
// journey passes one of two gates, of which the second is wider, and then three more.
fn gauntlet() -> List<Fixture> {
  open = State { is_closed: false, width: none, slope: none }
  gate: Shape = :gates(0, :either, none)
  shapes: List<Shape> = [:gates(0, :either, :either), gate, gate, gate]
  shapes.map(shape => Fixture { shape, states: [open, State { ..open, width: 1 }] })
}

test "timed outages of a row of gates give that model's answers too" (
  lines: Lines,
  length: Length,
  step_free: Bool,
) with scenarios {
  timetable = Timetable(gauntlet(), lines)
  passenger = Passenger { step_free, avoids: none, width: none, steepest: none }
  (near, far) = (Spot { floor: 0, slot: 0 }, Spot { floor: 0, slot: 4 })
  with_tool(() => {
    write_station(gauntlet(), [], [])
    write_file("plan", timetable.file())
    for from in 60..2880 by 720 {
      booking = Booking { timetable, passenger, from, length: length.minutes }
      check_booking(booking, near, far)
      check_booking(booking, far, near)
    }
  })
}

// A generated station seldom has a choice of gates on a route. Here, every journey has two banks.
test "a passenger is sent through the gates that the model chooses" (
  arrows: [Arrow; 2],
  near_states: [State; 2],
  far_states: [State; 2],
  width: Measurement?,
) with scenarios {
  fixtures: List<Fixture> = [
    Fixture { shape: :gates(0, arrows[0], :either), states: near_states },
    Fixture { shape: :gates(0, :either, arrows[1]), states: far_states },
  ]
  with_tool(() => {
    write_station(fixtures, [], [])
    for step_free in [true, false] {
      passenger = Passenger { step_free, avoids: none, width, steepest: none }
      (model, options) = (Model(fixtures, passenger), write_situation(fixtures, passenger))
      for (start, goal) in [(0, 1), (1, 0), (1, 2), (2, 1), (0, 2), (2, 0)] {
        (from, to) = (Spot { floor: 0, slot: start }, Spot { floor: 0, slot: goal })
        check_route(model, [from], [to], "--from {from.name()} --to {to.name()} {options}")
      }
    }
  })
}

// A generated station seldom has a choice of elevators. Here there are three, with gates between
// them that may only go one way.
test "a passenger is warned of just the elevators that would strand them" (
  shafts: [[Landing; 3]; 3],
  gates: [(Floor, Arrow); 2],
  ways_in: Picks,
) with scenarios {
  shapes: List<Shape> = [
    :elevator(shafts[0]),
    :gates(gates[0].0, gates[0].1, none),
    :elevator(shafts[1]),
    :gates(gates[1].0, gates[1].1, none),
    :elevator(shafts[2]),
  ]
  open = State { is_closed: false, width: none, slope: none }
  fixtures = generated.valid_fixtures(shapes.map(shape => Fixture { shape, states: [open, open] }))
  model = Model(fixtures, Passenger { step_free: false, avoids: none, width: none, steepest: none })
  entrances = picked(fixtures, ways_in)
  with_tool(() => {
    write_station(fixtures, entrances, [])
    for spot in generated.all_spots(fixtures) {
      check_route(model, entrances, [spot], "--to {spot.name()}")
      check_route(model, [spot], entrances, "--from {spot.name()}")
    }
  })
}

// Nor does it often have a ramp on a step-free route. Here, each floor has one to the next.
test "a passenger is told the slopes that the model gives" (
  states: [State; 2],
  steepest: Measurement?,
  step_free: Bool,
) with scenarios {
  tip = Tip { lean: :straight, floor_at: :straight }
  upper = Flight { run: :ramp, span: :upper, top: tip, bottom: tip, has_gap: false }
  fixtures: List<Fixture> = [
    Fixture { shape: :flight(upper), states: [states[0]; 2] },
    Fixture { shape: :flight(Flight { ..upper, span: :lower }), states: [states[1]; 2] },
  ]
  passenger = Passenger { step_free, avoids: none, width: none, steepest }
  with_tool(() => {
    write_station(fixtures, [], [])
    (model, options) = (Model(fixtures, passenger), write_situation(fixtures, passenger))
    for (start, goal) in [(0, 1), (1, 0), (0, 2), (2, 0)] {
      (from, to) = (Spot { floor: start, slot: 0 }, Spot { floor: goal, slot: 0 })
      check_route(model, [from], [to], "--from {from.name()} --to {to.name()} {options}")
    }
  })
}
