// Gives generated stations to the real main, and checks what it prints against the plain model.
import server/scenarios { run_command, write_file }
import ../answers { Model }
import ../following
import ../generated { Fixture, Floor, Spot }
import ../main { equipment_used }
import ../moves { Passenger }
import ../timetables { Booking }

pub data Pick { floor: Floor, slot: u8 }
pub type Picks = List<Pick> where 1 <= it.size <= 3

// In the order that they're drawn.
pub fn picked(fixtures: [Fixture], picks: [Pick]) -> List<Spot> {
  generated.all_spots(fixtures).filter(
    spot => picks.any(
      pick => pick.floor == spot.floor and Int(pick.slot) % (fixtures.size + 1) == spot.slot
    )
  )
}

pub fn write_station(fixtures: [Fixture], entrances: [Spot], platforms: [Spot]) {
  var text = generated.draw(fixtures)
  for spot in entrances { text.add("entrance {spot.name()}\n") }
  for spot in platforms { text.add("platform {spot.name()}\n") }
  write_file("model", text)
}

// Returns the options. What's closed is shared out between --closed and a file, which this writes.
pub fn write_situation(fixtures: [Fixture], passenger: Passenger) -> Text {
  var options = "--outages today", in_file = List<Text>()
  for piece in generated.all_pieces(fixtures) {
    if not piece.state.is_closed { continue }
    if piece.slot % 3 == 0 {
      options.add(" --closed {piece.tag.lower_ascii()}")
    } else {
      in_file.push(piece.name())
    }
  }

  write_file("today", in_file.chunks(2).list().map(names => names.join(", ") + "\n").join(""))
  options + options_for(passenger)
}

fn options_for(passenger: Passenger) -> Text {
  var options = ""
  if passenger.step_free { options.add(" --step-free") }
  if passenger.avoids is some(kind) { options.add(" --avoid {kind.name}") }
  if passenger.width is some(cm) { options.add(" --width {cm}cm") }
  if passenger.steepest is some(run) { options.add(" --steepest 1:{run}") }
  options
}

fn options_for_booking(booking: Booking) -> Text {
  visit = "--at '{timetables.written(booking.from)}' --allow {booking.length}min"
  "--outages plan {visit}{options_for(booking.passenger)}"
}

pub fn check_route(model: Model, starts: [Spot], goals: [Spot], arguments: Str) {
  answer = run_command("route model {arguments}")
  expect answer.stderr == ""
  lines = answer.stdout.lines()[4..]
  shortest = model.shortest(starts, goals) else {
    expect answer.exit_code == 1 and lines[0] == "There is no route."
    expect answers.flattened(lines[1..]) == model.explanation(starts, goals)
    return
  }

  trip = following.follow(model, lines[..shortest + 2])
  expect answer.exit_code == 0 and starts.has(trip.start) and goals.has(trip.end)
  expect lines[shortest + 2..].join("\n")
    == "\n" + model.warnings(starts, goals, trip.moves).join("\n")
}

pub fn check_booking(booking: Booking, from: Spot, to: Spot) {
  arguments = "route model --from {from.name()} --to {to.name()} {options_for_booking(booking)}"
  answer = run_command(arguments)
  lines = answer.stdout.lines()
  expect lines[3].trim_prefix("Closed: ").split_text(", ").list().sorted().join(", ")
    == booking.closed()

  model = booking.model(booking.from)
  shortest = model.shortest([from], [to]) else {
    expect answer.exit_code == 1 and lines.last() == booking.next_time([from], [to])
    return
  }

  trip = following.follow(model, lines[5..shortest + 7])
  expect answer.exit_code == 0 and (trip.start, trip.end) == (from, to)
  var ending = model.warnings([from], [to], trip.moves)
  names = equipment_used(arguments).split_text(", ").map(name => "{name}")
  if booking.holds_until(names) is some(line) { ending.push(line) }
  expect lines[shortest + 8..].join("\n") == ending.join("\n")
}

// Checks one way in or out, given the rest of its first line and the lines that are below it.
pub fn check_way(model: Model, starts: [Spot], goals: [Spot], said: Str) {
  if model.shortest(starts, goals) is not none {
    expect said == "{model.risk(starts, goals)}."
    return
  }

  lines = said.split_text("\n    ").list()
  expect lines[0] == "has no route."
  expect answers.flattened(lines[1..]) == model.explanation(starts, goals)
}
