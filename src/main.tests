// Runs the real main on a simulated machine. The tests of each subject are in end_to_end/, and
// share these helpers.
import server/scenarios { CommandResult, run_command, start_command, write_file }

pub const harbour: Str = embed "../examples/harbour-road.station"

pub const halt = """
  station Halt
  sketch Main
  Street : =(Lane)=  =(Yard)=
  """

pub const quayside = """
  station Quayside
  entrance Quay
  entrance Yard
  platform Platform 1
  platform Platform 2

  sketch Main hall
  sides west east
  Street : (Quay)========<|
         :                |A
  Tracks : (Platform 1)==<|

  sketch Annex
  Lane   : (Yard)========<|
         :                |B
  Bay    : (Platform 2)==<|

  """

pub const canal_side = """
  station Canal Side
  entrance Towpath
  platform Platform 1

  sketch Main hall
  sides west east
  Street : (Towpath)================<|
         :  vE1  /R1                 |A
  Hall   : =======[G1> G2](Paid)\{P1}=|
         :                           |
  Tracks :              (Platform 1)<|

  sketch Annex
  Hall   : \{P1}(Lockers)

  width A 110cm
  width G2 90cm
  slope R1 1:8

  """

// From High Street at Harbour Road, with --step-free.
pub const steps_to_platform_1 = """
  1. Start at High Street (Street).
  2. Go east to elevator A. Enter by its west door, ride down to Concourse, and leave by the opposite door.
  3. Go east to gate G2. Pass through it.
  4. Go east to elevator B. Enter by its west door, ride down to Tracks, and leave by the same door.
  5. Go west to Platform 1.
  """

pub fn with_tool(scene: fn()) {
  scenarios.run(main, autostart: false, files: [("halt", halt), ("harbour", harbour)], scene)
}

pub fn refused(message: Str) -> CommandResult {
  CommandResult { exit_code: 2, stderr: "stepfree: {message}\n" }
}

// The equipment in the directions that a command prints.
pub fn equipment_used(arguments: Str) -> Text {
  steps = run_command(arguments).stdout.lines().filter(line => line.contains(". Go "))
  steps
    .filter_map(step => {
      (_, after) = step.cut_text(" to ")
      (name, rest) = (try after).cut_text(". ")
      if rest is none { none } else { "{name}" }
    })
    .join(", ")
}

test "a station that can't be read is refused" with scenarios {
  with_tool(() => {
    expect run_command("areas x") == refused("x: no such file or folder")
    write_file("bad", halt + "?")
    expect run_command("areas bad")
      == refused("bad: line 3, column 28: \"?\" isn't a mark of a sketch")
  })
}

test "a reader that goes away ends the tool with 141" with scenarios {
  with_tool(() => {
    process = start_command("areas halt")
    process.close_output()
    expect process.wait_for_exit(1m) == 141
  })
}
