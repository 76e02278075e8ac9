// The command line. This is the only module that reads files or prints.
import cli
import io
import system
import ./closings
import ./conditions { Conditions, Needs }
import ./dead_ends
import ./forecasts
import ./itineraries
import ./journeys { End }
import ./measures { Slope, Width }
import ./mistakes { Mistake }
import ./plan_reader
import ./periods { Period }
import ./plans { Plan }
import ./reader
import ./reports { Report }
import ./station { Equipment, Kind, Role, Station }
import ./survey
import ./times { Allowance, Span, Time }

// Finds routes through a station that's drawn in cross section.
type Command =
  | route(station: cli.File, Ends, Situation)  // write directions
  | platforms(station: cli.File, Situation)    // name the elevators that platforms depend on
  | areas(station: cli.File)                   // list the areas and equipment in the sketches

data Situation {
  step_free: Bool,          // use no stairs or escalators
  avoid: List<Kind>,        // use nothing of this kind
  width: List<Width>,       // use nothing narrower than this, as in 75cm
  steepest: List<Slope>,    // use no ramp steeper than this, as in 1:12
  closed: List<Text>,       // equipment that's closed, as in A,E1
  outages: List<cli.File>,  // a file that lists closed equipment
  at: List<Time>,           // when the passenger sets off, as in "2027-03-06 21:30"
  allow: List<Allowance>,   // how long they need, as in 45min (default: 30min)
} where allow.is_empty() or not at.is_empty(), "--allow needs --at"

data Ends {
  from: Text?,  // where the passenger is (default: the best entrance)
  to: Text?,    // where they're going (default: the best entrance)
} where from is not none or to is not none, "--from or --to is needed"

Command is cli.Cli

Situation is cli.Cli {
  avoid as "--avoid KIND",
  width as "--width WIDTH",
  steepest as "--steepest SLOPE",
  closed as "--closed TAGS",
  at as "--at TIME",
  allow as "--allow MINUTES"
}

Ends is cli.Cli { from as "--from PLACE", to as "--to PLACE" }

// The options are lists so that a slip is refused even in one that's overridden.
fn Situation.visit(self) -> Span? {
  from = (try @at.last()).minute
  Span { from, until: from + (@allow.last() else times.default_allowance).minutes }
}

// Input that can't be used, with the message for the user.
data Refusal { message: Text }

fn read_text(file: cli.File) -> Text {
  io.read_text(file.path()) catch e { fail Refusal { message: "{e.unquoted()}" } }
}

fn refusal_for(file: cli.File, mistake: Mistake) -> Refusal {
  Refusal { message: "{file.text()}: {mistake.at}: {mistake.message}" }
}

fn load_station(file: cli.File) -> Station {
  source = read_text(file)
  reader.read_station(source) catch mistake { fail refusal_for(file, mistake) }
}

fn lacks(station: Station, role: Role) -> Refusal {
  Refusal { message: "{station.name} has no {role.name} line in its file" }
}

fn any_entrance(station: Station) -> End {
  End.any_entrance(station) else fail lacks(station, :entrance)
}

fn find_end(station: Station, given: Text?) -> End {
  name = given else return any_entrance(station)
  place = station.find_place(name) else {
    names = station.places.map(each => each.name).join(", ")
    fail Refusal { message: "{station.name} has no place called {name}. It has: {names}" }
  }

  End.at(place)
}

spec fn has_added_list(station: Station, plan: Plan, names: Str) -> Bool {
  every piece in station.equipment {
    if plan_reader.is_in_list(piece, names) { plans.lists(plan, piece.tag, :always) }
  }
}

// The file has been read, and the plan lists everything that it named, with its line's period.
spec fn has_added_file(station: Station, plan: Plan, file: cli.File) -> Bool {
  any io.read_text(path, _) returned source {
    path == file.path() and every piece in station.equipment {
      every period: Period {
        if plan_reader.is_in_file(piece, period, source) { plans.lists(plan, piece.tag, period) }
      }
    }
  }
}

spec fn has_added_all(station: Station, plan: Plan, situation: Situation) -> Bool {
  (every file in situation.outages { has_added_file(station, plan, file) })
    and every names in situation.closed { has_added_list(station, plan, names) }
}

// The equipment is in one of the lists, or has this period in one of the files as it was read.
spec fn is_named(piece: Equipment, period: Period, situation: Situation) -> Bool {
  period == :always and (any names in situation.closed { plan_reader.is_in_list(piece, names) })
    or any io.read_text(path, _) returned source {
      plan_reader.is_in_file(piece, period, source)
        and any file in situation.outages { path == file.path() }
    }
}

spec fn has_added_no_more(station: Station, plan: Plan, situation: Situation) -> Bool {
  every piece in station.equipment {
    every period: Period {
      if plans.lists(plan, piece.tag, period) { is_named(piece, period, situation) }
    }
  }
}

// The visit starts at the last --at, and is as long as the last --allow or else 30 minutes.
spec fn is_visit_of(situation: Situation, visit: Span?) -> Bool {
  span = visit else return situation.at.is_empty()
  situation.at.last()?.minute == span.from
    and span.until - span.from == (situation.allow.last()?.minutes else 30)
}

spec fn is_widest(chosen: Width?, given: [Width]) -> Bool {
  width = chosen else return given.is_empty()
  given.has(width) and every other in given { other.cm <= width.cm }
}

spec fn is_gentlest(chosen: Slope?, given: [Slope]) -> Bool {
  slope = chosen else return given.is_empty()
  given.has(slope) and every other in given { other.run <= slope.run }
}

// The conditions have every need and every outage that the command line gave, and no others, and
// its visit.
spec fn is_heeded(station: Station, command: Command, conditions: Conditions) -> Bool {
  command is :route(_, _, situation) | :platforms(_, situation)
    and conditions.needs.step_free == situation.step_free
    and conditions.needs.avoids == situation.avoid
    and is_widest(conditions.needs.width, situation.width)
    and is_gentlest(conditions.needs.steepest, situation.steepest)
    and has_added_all(station, conditions.plan, situation)
    and has_added_no_more(station, conditions.plan, situation)
    and is_visit_of(situation, conditions.visit)
    and conditions.follows_plan()
}

fn load_plan(station: Station, situation: Situation) -> Plan {
  claim if succeeds { has_added_all(station, result, situation) }
  claim if succeeds { has_added_no_more(station, result, situation) }

  var plan = Plan()
  for at, file in situation.outages {
    invariant every done in situation.outages[..at] { has_added_file(station, plan, done) }
    invariant has_added_no_more(station, plan, situation)

    source = read_text(file)
    plan_reader.add_file(
      edit plan,
      station,
      source,
      has_visit: not situation.at.is_empty(),
    ) catch mistake {
      fail refusal_for(file, mistake)
    }
  }

  for names in situation.closed {
    plan_reader.add_list(edit plan, station, names) catch e {
      fail Refusal { message: "--closed: {e}" }
    }
  }

  plan
}

fn load_conditions(station: Station, situation: Situation) -> Conditions {
  needs = Needs {
    step_free: situation.step_free,
    avoids: situation.avoid,
    width: situation.width.max_by(width => width.cm),
    steepest: situation.steepest.max_by(slope => slope.run),
  }

  plan = load_plan(station, situation)
  visit = situation.visit()
  Conditions { needs, closed: plans.closed_during(plan, visit), plan, visit }
}

fn run(command: Command) -> Report {
  // Routes, risks and dead ends are all worked out with just the needs and outages that were given.
  claim before itineraries.find_route(station, conditions, _, _) {
    is_heeded(station, command, conditions)
  }

  claim before journeys.shortest_route(station, conditions, _) {
    is_heeded(station, command, conditions)
  }

  claim before journeys.vital_elevators(station, conditions, _, _) {
    is_heeded(station, command, conditions)
  }

  claim before journeys.stranding_legs(station, conditions, _, _, _) {
    is_heeded(station, command, conditions)
  }

  claim before dead_ends.find(station, conditions, _, _) { is_heeded(station, command, conditions) }

  // So are when to come instead, and how long directions last.
  claim before forecasts.forecast_for(station, conditions) {
    is_heeded(station, command, conditions)
  }

  claim before closings.first_closing(station, conditions, _) {
    is_heeded(station, command, conditions)
  }

  match command {
    :route(file, ends, situation) => {
      station = load_station(file)
      from = find_end(station, ends.from)
      to = find_end(station, ends.to)
      reports.route_report(station, load_conditions(station, situation), from, to)
    }
    :platforms(file, situation) => {
      station = load_station(file)
      platforms = station.places_that_are(:platform)
      if platforms.is_empty() { fail lacks(station, :platform) }
      reports.platforms_report(
        station,
        load_conditions(station, situation),
        any_entrance(station),
        platforms,
      )
    }
    :areas(file) => Report { text: survey.describe(load_station(file)), has_access: true }
  }
}

fn main() -> u8 {
  command = cli.read<Command>("stepfree") catch e { return cli.report(e) }
  report = run(command) catch refusal {
    return io.report(2, "stepfree: {system.unquoted_line(refusal.message)}")
  }

  io.with_stdout(add => add(report.text)) catch e {
    return io.report(3, "stepfree: the output is incomplete: {e}")
  }

  if report.has_access { 0 } else { 1 }
}
