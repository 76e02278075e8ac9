// Gives generated stations to the real main, and checks what it prints against the plain model.
import server/scenarios { run_command, write_file }
import ../answers { Model }
import ../following { Trip }
import ../generated { Fixture, Floor, Spot }
import ../moves { Passenger }
import ../timetables { Booking }

pub data Pick { floor: Floor, slot: u8 }
pub type Picks = List<Pick> where 1 <= it.size <= 3

// In the order that they're drawn.
pub fn picked(fixtures: [Fixture], picks: [Pick]) -> List<Spot> {
  generated.all_spots(fixtures).filter(
    spot => picks.any(
      pick => pick.floor == spot.floor and Int(pick.slot) % (fixtures.size + 1) == spot.slot
    )
  )
}

pub fn write_station(fixtures: [Fixture], entrances: [Spot], platforms: [Spot]) {
  var text = generated.draw(fixtures)
  for spot in entrances { text.add("entrance {spot.name()}\n") }
  for spot in platforms { text.add("platform {spot.name()}\n") }
  write_file("model", text)
}

// Returns the options. What's closed is shared out between --closed and a file, which this writes.
pub fn write_situation(fixtures: [Fixture], passenger: Passenger) -> Text {
  var options = "--outages today", in_file = List<Text>()
  for piece in generated.all_pieces(fixtures) {
    if not piece.state.is_closed { continue }
    if piece.slot % 3 == 0 {
      options.add(" --closed {piece.tag.lower_ascii()}")
    } else {
      in_file.push(piece.name())
    }
  }

  write_file("today", in_file.chunks(2).list().map(names => names.join(", ") + "\n").join(""))
  options + options_for(passenger)
}

fn options_for(passenger: Passenger) -> Text {
  var options = ""
  if passenger.step_free { options.add(" --step-free") }
  if passenger.avoids is some(kind) { options.add(" --avoid {kind.name}") }
  if passenger.width is some(cm) { options.add(" --width {cm}cm") }
  if passenger.steepest is some(run) { options.add(" --steepest 1:{run}") }
  options
}

fn options_for_booking(booking: Booking) -> Text {
  visit = "--at '{timetables.written(booking.from)}' --allow {booking.length}min"
  "--outages plan {visit}{options_for(booking.passenger)}"
}

// What `route` printed. `trip` is where its steps lead, and is none if there's no route. `remarks`
// are the lines after the steps, or after "There is no route."
data Answer { heading: List<Text>, trip: Trip?, remarks: List<Text> }

// There have to be directions just when the model has a route, and they have to be a shortest one.
fn ask_for_route(model: Model, starts: [Spot], goals: [Spot], arguments: Str) -> Answer {
  printed = run_command("route model {arguments}")
  expect printed.stderr == ""
  paragraphs = printed.stdout.split_text("\n\n").map(paragraph => lines_of(paragraph))
  shortest = model.shortest(starts, goals) else {
    [heading, explanation] = paragraphs else panic("expected an explanation: {printed.stdout}")
    expect printed.exit_code == 1 and explanation[0] == "There is no route."
    return Answer { heading, trip: none, remarks: copy explanation[1..] }
  }

  [heading, steps, remarks] = paragraphs else panic("expected directions: {printed.stdout}")
  trip = following.follow(model, steps)
  expect printed.exit_code == 0 and trip.moves.size == shortest
  expect starts.has(trip.start) and goals.has(trip.end)
  Answer { heading, trip, remarks }
}

fn lines_of(paragraph: Str) -> List<Text> { paragraph.lines().map(line => "{line}") }

pub fn check_route(model: Model, starts: [Spot], goals: [Spot], arguments: Str) {
  answer = ask_for_route(model, starts, goals, arguments)
  expect answer.heading is [_title, _needs, _closed]
  if answer.trip is some(trip) {
    expect answer.remarks == model.warnings(starts, goals, trip.moves)
  } else {
    expect answers.flattened(answer.remarks) == model.explanation(starts, goals)
  }
}

pub fn check_booking(booking: Booking, from: Spot, to: Spot) {
  model = booking.model(booking.from)
  arguments = "--from {from.name()} --to {to.name()} {options_for_booking(booking)}"
  answer = ask_for_route(model, [from], [to], arguments)
  [_title, _needs, _when, closed] = answer.heading else panic("expected a heading with a visit")
  expect closed.trim_prefix("Closed: ").split_text(", ").list().sorted().join(", ")
    == booking.closed()

  if answer.trip is some(trip) {
    var expected = model.warnings([from], [to], trip.moves)
    names = trip.moves.filter_map(move => move.piece.map(piece => piece.name()))
    if booking.holds_until(names) is some(line) { expected.push(line) }
    expect answer.remarks == expected
  } else {
    expect answer.remarks.last() == booking.next_time([from], [to])
  }
}

// Checks one way in or out, given the rest of its first line and the lines that are below it.
pub fn check_way(model: Model, starts: [Spot], goals: [Spot], said: Str) {
  if model.shortest(starts, goals) is not none {
    expect said == "{model.risk(starts, goals)}."
    return
  }

  lines = said.split_text("\n    ").list()
  expect lines[0] == "has no route."
  expect answers.flattened(lines[1..]) == model.explanation(starts, goals)
}
