// The command line. This is the only module that reads files or prints.
import cli
import io
import system
import ./conditions { Conditions, Needs }
import ./measures { Slope, Width }
import ./mistakes { Mistake }
import ./outages { Outages }
import ./reader
import ./reports { End, Report }
import ./station { Kind, Role, Station }
import ./survey

// Finds routes through a station that's drawn in cross section.
type Command =
  | route(station: cli.File, Ends, Situation)  // write directions
  | platforms(station: cli.File, Situation)    // name the elevators that platforms depend on
  | areas(station: cli.File)                   // list the areas and equipment in the sketches

data Situation {
  step_free: Bool,          // use no stairs or escalators
  avoid: List<Kind>,        // use nothing of this kind
  width: Width?,            // use nothing narrower than this, as in 75cm
  steepest: Slope?,         // use no ramp steeper than this, as in 1:12
  closed: List<Text>,       // equipment that's closed, as in A,E1
  outages: List<cli.File>,  // a file that lists closed equipment
}

data Ends {
  from: Text?,  // where the passenger is (default: the best entrance)
  to: Text?,    // where they're going (default: the best entrance)
} where from is not none or to is not none, "--from or --to is needed"

Command is cli.Cli

Situation is cli.Cli {
  avoid as "--avoid KIND",
  width as "--width WIDTH",
  steepest as "--steepest SLOPE",
  closed as "--closed TAGS"
}

Ends is cli.Cli { from as "--from PLACE", to as "--to PLACE" }

// Input that can't be used, with the message for the user.
data Refusal { message: Text }

fn read_text(file: cli.File) -> Text {
  io.read_text(file.path()) catch e { fail Refusal { message: "{e.unquoted()}" } }
}

fn refusal_for(file: cli.File, mistake: Mistake) -> Refusal {
  Refusal { message: "{file.text()}: {mistake.at}: {mistake.message}" }
}

fn load_station(file: cli.File) -> Station {
  source = read_text(file)
  reader.read_station(source) catch mistake { fail refusal_for(file, mistake) }
}

fn lacks(station: Station, role: Role) -> Refusal {
  Refusal { message: "{station.name} has no {role.name} line in its file" }
}

fn any_entrance(station: Station) -> End {
  End.any_entrance(station) else fail lacks(station, :entrance)
}

fn find_end(station: Station, given: Text?) -> End {
  name = given else return any_entrance(station)
  place = station.find_place(name) else {
    names = station.places.map(each => each.name).join(", ")
    fail Refusal { message: "{station.name} has no place called {name}. It has: {names}" }
  }

  End.at(place)
}

fn load_outages(station: Station, situation: Situation) -> Outages {
  var closed = Outages()
  for file in situation.outages {
    source = read_text(file)
    outages.close_listed(edit closed, station, source) catch mistake {
      fail refusal_for(file, mistake)
    }
  }

  for names in situation.closed {
    outages.close(edit closed, station, names) catch e { fail Refusal { message: "--closed: {e}" } }
  }

  closed
}

fn load_conditions(station: Station, situation: Situation) -> Conditions {
  needs = Needs {
    step_free: situation.step_free,
    avoids: situation.avoid,
    width: situation.width,
    steepest: situation.steepest,
  }

  Conditions { needs, outages: load_outages(station, situation) }
}

fn run(command: Command) -> Report {
  match command {
    :route(file, ends, situation) => {
      station = load_station(file)
      from = find_end(station, ends.from)
      to = find_end(station, ends.to)
      reports.route_report(station, load_conditions(station, situation), from, to)
    }
    :platforms(file, situation) => {
      station = load_station(file)
      platforms = station.places_that_are(:platform)
      if platforms.is_empty() { fail lacks(station, :platform) }
      reports.platforms_report(
        station,
        load_conditions(station, situation),
        any_entrance(station),
        platforms,
      )
    }
    :areas(file) => Report { text: survey.describe(load_station(file)), has_access: true }
  }
}

fn main() -> u8 {
  command = cli.read<Command>("stepfree") catch e { return cli.report(e) }
  report = run(command) catch refusal {
    return io.report(2, "stepfree: {system.unquoted_line(refusal.message)}")
  }

  io.with_stdout(add => add(report.text)) catch e {
    return io.report(3, "stepfree: the output is incomplete: {e}")
  }

  if report.has_access { 0 } else { 1 }
}
