// The command line. This is the only module that reads files or prints.
import cli
import io
import system
import ./directions
import ./mistakes { Mistake }
import ./reader
import ./search
import ./station { Place, Station }
import ./survey

// Finds routes through a station that's drawn in cross section.
type Command =
  | route(station: cli.File, RouteOptions)  // write directions
  | areas(station: cli.File)                // list the areas and equipment in the sketches

data RouteOptions {
  from: Text,  // where the passenger is
  to: Text,    // where the passenger is going
}

Command is cli.Cli
RouteOptions is cli.Cli { from as "--from PLACE", to as "--to PLACE" }

// What to print. `has_access` is false if it says that some place can't be reached.
data Answer { text: Text, has_access: Bool }

// Input that can't be used, with the message for the user.
data Refusal { message: Text }

fn read_text(file: cli.File) -> Text {
  io.read_text(file.path()) catch e { fail Refusal { message: "{e.unquoted()}" } }
}

fn refusal_for(file: cli.File, mistake: Mistake) -> Refusal {
  Refusal { message: "{file.text()}: {mistake.at}: {mistake.message}" }
}

fn load_station(file: cli.File) -> Station {
  source = read_text(file)
  reader.read_station(source) catch mistake { fail refusal_for(file, mistake) }
}

fn named_place(station: Station, name: Str) -> Place {
  station.find_place(name) else {
    names = station.places.map(place => place.name).join(", ")
    fail Refusal { message: "{station.name} has no place called {name}. It has: {names}" }
  }
}

fn answer_route(station: Station, options: RouteOptions) -> Answer {
  from = named_place(station, options.from)
  to = named_place(station, options.to)
  heading = "{station.name}: from {from.name} to {to.name}\n\n"
  route = search.shortest_route(station, station.equipment.map(_ => true), [from.area], [to.area])
    else return Answer { text: heading + "There is no route.\n", has_access: false }
  Answer { text: heading + directions.describe(station, route, from, to), has_access: true }
}

fn run(command: Command) -> Answer {
  match command {
    :route(file, options) => answer_route(load_station(file), options)
    :areas(file) => Answer { text: survey.describe(load_station(file)), has_access: true }
  }
}

fn main() -> u8 {
  command = cli.read<Command>("stepfree") catch e { return cli.report(e) }
  answer = run(command) catch refusal {
    return io.report(2, "stepfree: {system.unquoted_line(refusal.message)}")
  }

  io.with_stdout(add => add(answer.text)) catch e {
    return io.report(3, "stepfree: the output is incomplete: {e}")
  }

  if answer.has_access { 0 } else { 1 }
}
