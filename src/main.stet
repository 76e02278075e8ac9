// The command line. This is the only module that reads files or prints.
import cli
import io
import system
import ./mistakes { Mistake }
import ./reader
import ./station { Station }
import ./survey

// Finds routes through a station that's drawn in cross section.
type Command =
  | areas(station: cli.File)  // list the areas and equipment in the sketches

Command is cli.Cli

// Input that can't be used, with the message for the user.
data Refusal { message: Text }

fn read_text(file: cli.File) -> Text {
  io.read_text(file.path()) catch e { fail Refusal { message: "{e.unquoted()}" } }
}

fn refusal_for(file: cli.File, mistake: Mistake) -> Refusal {
  Refusal { message: "{file.text()}: {mistake.at}: {mistake.message}" }
}

fn load_station(file: cli.File) -> Station {
  source = read_text(file)
  reader.read_station(source) catch mistake { fail refusal_for(file, mistake) }
}

fn run(command: Command) -> Text {
  match command {
    :areas(file) => survey.describe(load_station(file))
  }
}

fn main() -> u8 {
  command = cli.read<Command>("stepfree") catch e { return cli.report(e) }
  text = run(command) catch refusal {
    return io.report(2, "stepfree: {system.unquoted_line(refusal.message)}")
  }

  io.with_stdout(add => add(text)) catch e {
    return io.report(3, "stepfree: the output is incomplete: {e}")
  }

  0
}
