// How a passenger's needs choose the route, and what they're told of ramps.
import server/scenarios { CommandResult, run_command, write_file }
import ../main { equipment_used, with_tool }

test "a route suits the passenger's needs" with scenarios {
  with_tool(() => {
    down = "route harbour --from 'High Street' --to 'Ticket hall'"
    expect equipment_used("{down} --step-free") == "elevator A"
    expect equipment_used("{down} --avoid elevator") == "stairs S1"
    expect equipment_used("{down} --avoid elevator --avoid stairs") == "escalator E2"

    refusal = run_command("{down} --step-free --avoid elevator")
    expect refusal.exit_code == 1 and refusal.stdout.contains("Needs: step-free, no elevators\n")
  })
}

test "a route suits the passenger's width and the slope that they can manage" with scenarios {
  with_tool(() => {
    across = "route harbour --from 'Dock Lane' --to 'Ticket hall'"
    expect equipment_used("{across} --width 75cm --steepest 1:10")
      == "ramp R1, gate G3, passage SUBWAY, gate G2"
    expect run_command("{across} --width 91cm").exit_code == 1
    expect run_command("{across} --steepest 1:12").exit_code == 1
    expect run_command("{across} --steepest 5").exit_code == 2
  })
}

test "a second width or slope doesn't cancel the first" with scenarios {
  with_tool(() => {
    across = "route harbour --from 'Dock Lane' --to 'Ticket hall'"
    expect equipment_used(
      "{across} {each("--width 75cm --width 50cm", "--width 50cm --width 75cm")}"
    ) == "ramp R1, gate G3, passage SUBWAY, gate G2"

    slopes = each("--steepest 1:12 --steepest 1:8", "--steepest 1:8 --steepest 1:12")
    refusal = run_command("{across} {slopes}")
    expect refusal.exit_code == 1 and refusal.stdout.contains("no ramp steeper than 1:12\n")
  })
}

const hillside = """
  station Hillside
  entrance Top Road
  platform Platform 1

  sketch Main hall
  sides west east
  Street : (Top Road)=====
         :             \\R1
  Hall   :            ====[G1 G2]=====
         :                         \\R2
  Tracks :                        =====(Platform 1)

  slope R1 1:4
  width G1 55cm
  width G2 90cm

  """

test "a step-free passenger is told each ramp's slope, and may take a steep one" with scenarios {
  expected = """
    Hillside: from Top Road to Platform 1
    Needs: step-free
    Closed: nothing

    1. Start at Top Road (Street).
    2. Go east to ramp R1. Follow it down to Hall. Its slope is 1:4.
    3. Go east to gate G2. Pass through it.
    4. Go east to ramp R2. Follow it down to Tracks. Its slope isn't recorded.
    5. Go east to Platform 1.

    This journey doesn't depend on any one elevator.

    """
  with_tool(() => {
    write_file("hillside", hillside)
    expect run_command("route hillside --from 'Top Road' --to 'Platform 1' --step-free")
      == CommandResult { stdout: expected }
  })
}

test "without --step-free, a step gives no slope and no width" with scenarios {
  expected = """
    Hillside: from Top Road to Platform 1
    Needs: none given
    Closed: gate G2

    1. Start at Top Road (Street).
    2. Go east to ramp R1. Follow it down to Hall.
    3. Go east to gate G1. Pass through it.
    4. Go east to ramp R2. Follow it down to Tracks.
    5. Go east to Platform 1.

    This journey doesn't depend on any one elevator.

    """
  with_tool(() => {
    write_file("hillside", hillside)
    expect run_command("route hillside --from 'Top Road' --to 'Platform 1' --closed G2")
      == CommandResult { stdout: expected }
  })
}
