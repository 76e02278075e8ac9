// Where a route starts and ends, and what's said when there's none.
import server/scenarios { CommandResult, run_command, write_file }
import ../main { canal_side, refused, with_tool }

test "route writes directions, whatever the case of the names" with scenarios {
  expected = """
    Harbour Road: from Dock Lane to Ticket hall
    Needs: none given
    Closed: nothing

    1. Start at Dock Lane (Quay).
    2. Go south to ramp R1. Follow it down to Concourse.
    3. Go south to gate G3. Pass through it.
    4. Go south to passage SUBWAY. Follow it to its other end, in Main hall.
    5. Go west to gate G1. Pass through it.
    6. Go west to Ticket hall.

    This journey doesn't depend on any one elevator.

    """
  with_tool(() => {
    expect run_command("route harbour --from 'dock lane' --to 'TICKET HALL'")
      == CommandResult { stdout: expected }
  })
}

test "an end that's left out is whichever entrance suits best" with scenarios {
  with_tool(() => {
    expect run_command("route harbour --to 'Platform 2' --step-free").stdout
      .contains("1. Start at Dock Lane")
    expect run_command("route harbour --to 'Platform 2' --steepest 1:12").stdout
      .contains("1. Start at High Street")
    expect run_command("route harbour --from 'Ticket hall'").stdout
      .contains("3. Go west to High Street.")
    expect run_command("route halt --to Yard") == refused("Halt has no entrance line in its file")
    expect run_command("route harbour") == refused("--from or --to is needed (see --help)")
  })
}

test "route exits with 1 if there's no route, and refuses a place that isn't drawn" with scenarios {
  with_tool(() => {
    expect run_command("route halt --from Lane --to Yard").exit_code == 1
    expect run_command("route halt --from Lane --to Pier")
      == refused("Halt has no place called Pier. It has: Lane, Yard")
  })
}

test "with no route, the answer says where access ends and what blocks it" with scenarios {
  expected = """
    Harbour Road: from High Street to Platform 1
    Needs: step-free, a clear width of 85cm
    Closed: nothing

    There is no route.
    Access ends at Paid area (Concourse):
    - elevator B to Platform 1 (Tracks): only 80cm wide
    - stairs S2 to Lost property (Mezzanine): not step-free
    - escalator E3 to Platform 1 (Tracks): not step-free, only goes the other way

    """
  with_tool(() => {
    expect run_command(
      "route harbour --from 'High Street' --to 'Platform 1' --step-free --width 85cm"
    ) == CommandResult { exit_code: 1, stdout: expected }
  })
}

test "the blocks are followed by any shaft that passes the goal's floor" with scenarios {
  expected = """
    Canal Side: from any entrance to Paid
    Needs: no escalators, no ramp steeper than 1:12
    Closed: nothing

    There is no route.
    Access ends at Towpath (Street):
    - escalator E1 to the area on Hall at line 9, column 10: to be avoided
    - ramp R1 to the area on Hall at line 9, column 10: too steep at 1:8
    The shaft of elevator A passes Hall, but has no door there.

    """
  with_tool(() => {
    write_file("canal", canal_side)
    expect run_command("route canal --to paid --avoid escalator --steepest 1:12 --steepest 1:8")
      == CommandResult { exit_code: 1, stdout: expected }
  })
}
