// Which gate of a bank the directions name, and the warning when a wider one can't be used.
import server/scenarios { CommandResult, run_command, write_file }
import ../main { equipment_used, steps_to_platform_1, with_tool }

test "a step-free route goes through the widest gate" with scenarios {
  expected = """
    Harbour Road: from High Street to Platform 1
    Needs: step-free
    Closed: nothing

    {steps_to_platform_1}

    This journey is cut off if elevator A or elevator B fails.

    """
  with_tool(() => {
    expect run_command("route harbour --from 'High Street' --to 'Platform 1' --step-free")
      == CommandResult { stdout: expected }
  })
}

const mill_lane = """
  station Mill Lane
  entrance Forecourt
  platform Platform 1

  sketch Ground
  sides west east
  Street : (Forecourt)==[G1 G2 G3 G4]==(Hall)==[G7 G6 G5]==(Platform 1)

  width G2 60cm
  width G3 100cm
  width G4 90cm
  width G7 55cm
  width G6 90cm
  width G5 90cm

  """

test "each bank's widest gate is named, and in a tie the one on the left" with scenarios {
  expected = """
    Mill Lane: from Forecourt to Platform 1
    Needs: step-free
    Closed: nothing

    1. Start at Forecourt (Street).
    2. Go east to gate G3. Pass through it.
    3. Go east to gate G6. Pass through it.
    4. Go east to Platform 1.

    This journey doesn't depend on any one elevator.

    """
  with_tool(() => {
    write_file("gates", mill_lane)
    expect run_command("route gates --from Forecourt --to 'Platform 1' --step-free")
      == CommandResult { stdout: expected }
  })
}

test "the widest gate is named even if a narrower one is wide enough" with scenarios {
  expected = """
    Mill Lane: from Platform 1 to any entrance
    Needs: step-free, a clear width of 60cm
    Closed: nothing

    1. Start at Platform 1 (Street).
    2. Go west to gate G6. Pass through it.
    3. Go west to gate G3. Pass through it.
    4. Go west to Forecourt.

    This journey doesn't depend on any one elevator.

    """
  with_tool(() => {
    write_file("gates", mill_lane)
    expect run_command("route gates --from 'Platform 1' --step-free --width 60cm")
      == CommandResult { stdout: expected }
  })
}

test "without --step-free, the first gate that will do is named" with scenarios {
  expected = """
    Mill Lane: from Forecourt to Platform 1
    Needs: a clear width of 60cm
    Closed: nothing

    1. Start at Forecourt (Street).
    2. Go east to gate G2. Pass through it.
    3. Go east to gate G6. Pass through it.
    4. Go east to Platform 1.

    This journey doesn't depend on any one elevator.

    """
  with_tool(() => {
    write_file("gates", mill_lane)
    expect run_command("route gates --from Forecourt --to 'Platform 1' --width 60cm")
      == CommandResult { stdout: expected }
  })
}

const old_yard = """
  station Old Yard
  entrance Yard
  platform Platform 1

  sketch Ground
  sides west east
  Street : (Yard)==[G2 G1]==(Hall)==[G3 G4]==(Platform 1)

  width G4 55cm

  """

test "a gate with no width is only named if its bank has no widths" with scenarios {
  expected = """
    Old Yard: from Platform 1 to Yard
    Needs: step-free
    Closed: nothing

    1. Start at Platform 1 (Street).
    2. Go west to gate G4. Pass through it.
    3. Go west to gate G2. Pass through it.
    4. Go west to Yard.

    This journey doesn't depend on any one elevator.

    """
  with_tool(() => {
    write_file("gates", old_yard)
    expect run_command("route gates --from 'Platform 1' --to Yard --step-free")
      == CommandResult { stdout: expected }
  })
}

const two_ends = """
  station Two Ends
  entrance West Road
  entrance East Road
  platform Platform 1

  sketch Ground
  sides west east
  Street : (West Road)==[G1 G2]==(Platform 1)==[G3 G4]==(East Road)

  width G1 55cm
  width G2 80cm
  width G3 120cm
  width G4 55cm

  """

test "a wider gate on another route doesn't change the route" with scenarios {
  expected = """
    Two Ends: from any entrance to Platform 1
    Needs: step-free
    Closed: nothing

    1. Start at West Road (Street).
    2. Go east to gate G2. Pass through it.
    3. Go east to Platform 1.

    This journey doesn't depend on any one elevator.

    """
  with_tool(() => {
    write_file("gates", two_ends)
    expect run_command("route gates --to 'Platform 1' --step-free")
      == CommandResult { stdout: expected }
  })
}

test "the widest gate is named until it closes, and then the next widest" with scenarios {
  journey = "route harbour --from 'High Street' --to 'Platform 1' --step-free --outages works"
  directions = "{steps_to_platform_1}\n\nThis journey is cut off if elevator A or elevator B fails."
  with_tool(() => {
    write_file("works", "G1 [until 2027-03-06 09:00]\nG2 [from 2027-03-06 12:30]\n")
    expect run_command("{journey} --at '2027-03-06 12:00'").stdout.ends_with(
      "{directions}\nThese directions hold until 2027-03-06 12:30, when gate G2 closes.\n"
    )
    expect equipment_used("{journey} --at '2027-03-06 12:01'") == "elevator A, gate G1, elevator B"

    // The narrow gate isn't on the route, so its closing doesn't matter.
    write_file("works", "G1 [from 2027-03-06 12:30]\n")
    expect run_command("{journey} --at '2027-03-06 12:00'").stdout.ends_with("{directions}\n")
  })
}

test "a step-free passenger is told when a wider gate can't be used" with scenarios {
  inward = """
    Harbour Road: from High Street to Platform 1
    Needs: step-free
    Closed: gate G2

    1. Start at High Street (Street).
    2. Go east to elevator A. Enter by its west door, ride down to Concourse, and leave by the opposite door.
    3. Go east to gate G1. Pass through it. It is 55cm wide. Gate G2, which is 90cm wide, can't be used.
    4. Go east to elevator B. Enter by its west door, ride down to Tracks, and leave by the same door.
    5. Go west to Platform 1.

    This journey is cut off if elevator A or elevator B fails.

    """
  outward = """
    Harbour Road: from Platform 1 to any entrance
    Needs: step-free, a clear width of 50cm
    Closed: gate G2

    1. Start at Platform 1 (Tracks).
    2. Go east to elevator B. Enter by its west door, ride up to Concourse, and leave by the same door.
    3. Go west to gate G1. Pass through it. It is 55cm wide. Gate G2, which is 90cm wide, can't be used.
    4. Go west to elevator A. Enter by its east door, ride up to Street, and leave by the opposite door.
    5. Go west to High Street.

    This journey is cut off if elevator B fails.

    """
  with_tool(() => {
    options = "--step-free --closed G2"
    expect run_command("route harbour --from 'High Street' --to 'Platform 1' {options}")
      == CommandResult { stdout: inward }
    expect run_command("route harbour --from 'Platform 1' --width 50cm {options}")
      == CommandResult { stdout: outward }
  })
}

test "they're told of the leftmost of the widest gates, and not of an equal one" with scenarios {
  station = """
    station Tanner Row
    entrance Forecourt
    platform Platform 1

    sketch Ground
    sides west east
    Street : (Forecourt)==[G1 <G4 <G3 <G2]==(Hall)==[G5 G6]==(Platform 1)

    width G4 80cm
    width G3 90cm
    width G2 90cm
    width G5 90cm
    width G6 90cm

    """
  expected = """
    Tanner Row: from Forecourt to Platform 1
    Needs: step-free
    Closed: gate G5

    1. Start at Forecourt (Street).
    2. Go east to gate G1. Pass through it. Its width isn't recorded. Gate G3, which is 90cm wide, can't be used.
    3. Go east to gate G6. Pass through it.
    4. Go east to Platform 1.

    This journey doesn't depend on any one elevator.

    """
  with_tool(() => {
    write_file("gates", station)
    expect run_command("route gates --from Forecourt --to 'Platform 1' --step-free --closed G5")
      == CommandResult { stdout: expected }
  })
}

test "a gate that closes in the visit's last minute is warned of, and not used" with scenarios {
  expected = """
    Harbour Road: from Platform 1 to High Street
    Needs: step-free
    When: 2027-03-06 11:45 until 2027-03-06 12:15
    Closed: gate G2 (cleaning)

    1. Start at Platform 1 (Tracks).
    2. Go east to elevator B. Enter by its west door, ride up to Concourse, and leave by the same door.
    3. Go west to gate G1. Pass through it. It is 55cm wide. Gate G2, which is 90cm wide, can't be used.
    4. Go west to elevator A. Enter by its east door, ride up to Street, and leave by the opposite door.
    5. Go west to High Street.

    This journey is cut off if elevator B or elevator A fails.
    These directions hold until 2027-03-06 23:30, when elevator B closes.

    """
  plan = """
    G2 [daily from 12:14 until 12:20]: cleaning
    A [from 2027-03-06 23:30]
    B [daily from 23:30 until 05:45]

    """
  with_tool(() => {
    write_file("works", plan)
    expect run_command(
      "route harbour --from 'Platform 1' --to 'High Street' --step-free --outages works --at '2027-03-06 11:45'"
    ) == CommandResult { stdout: expected }
  })
}
