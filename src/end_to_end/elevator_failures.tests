// The risk line of a route, and the "But if" lines after it.
import server/scenarios { CommandResult, run_command, write_file }
import ../main { steps_to_platform_1, with_tool }

test "route names the elevators that the journey depends on" with scenarios {
  with_tool(() => {
    expect run_command("route harbour --from 'High Street' --to 'Platform 1' --step-free").stdout
      .ends_with("\nThis journey is cut off if elevator A or elevator B fails.\n")
  })
}

const two_shafts = """
  station Two Shafts
  entrance Forecourt
  platform Platform 1

  sketch Main hall
  sides west east
  Street : |>(Lobby)[<G1]=(Forecourt)=[G2>]=<|
         : |A                                |B
  Tracks : |>=======(Platform 1)============<|

  """

test "a passenger is warned of an elevator whose failure would shut them in" with scenarios {
  expected = """
    Two Shafts: from Forecourt to Platform 1
    Needs: step-free
    Closed: nothing

    1. Start at Forecourt (Street).
    2. Go west to gate G1. Pass through it.
    3. Go west to elevator A. Enter by its east door, ride down to Tracks, and leave by the same door.
    4. Go east to Platform 1.

    This journey doesn't depend on any one elevator.
    But if elevator A has failed when you reach it, there is no route from Lobby (Street).

    """
  with_tool(() => {
    write_file("shafts", two_shafts)
    expect run_command("route shafts --from Forecourt --to 'Platform 1' --step-free")
      == CommandResult { stdout: expected }
  })
}

test "they're warned if the only other way starts at another entrance" with scenarios {
  expected = """
    Harbour Road: from any entrance to Platform 1
    Needs: step-free
    When: 2027-03-06 21:30 until 2027-03-06 22:00
    Closed: nothing

    {steps_to_platform_1}

    This journey is cut off if elevator B fails.
    But if elevator A has failed when you reach it, there is no route from High Street (Street).
    These directions hold until 2027-03-06 22:00, when elevator B closes.

    """
  with_tool(() => {
    write_file("works", "B [from 2027-03-06 22:00 until 2027-03-07 05:00]: rope change\n")
    expect run_command(
      "route harbour --to 'Platform 1' --step-free --outages works --at '2027-03-06 21:30'"
    ) == CommandResult { stdout: expected }
  })
}

// What route prints after the steps.
fn warnings(arguments: Str) -> Text {
  run_command("route {arguments}").stdout.split_text("\n\n").last() else panic("there's an answer")
}

const no_risk = "This journey doesn't depend on any one elevator.\n"

test "going back counts as a route, and so does leaving by another entrance" with scenarios {
  with_tool(() => {
    write_file("shafts", two_shafts.replace("[<G1]", "[ G1]"))
    expect warnings("shafts --to 'Platform 1' --step-free") == no_risk
    expect warnings("harbour --from 'Ticket hall' --step-free") == no_risk
  })
}

test "the way back has to suit the passenger, and be open for their visit" with scenarios {
  journey = "shafts --to 'Platform 1' --outages works --at '2027-03-06 12:00'"
  with_tool(() => {
    write_file("works", "G3 [from 2027-03-06 12:30]\n")
    write_file(
      "shafts",
      two_shafts.replace("(Lobby)[<G1]", "(L)=[<G1 G3]")
        + "width G1 90cm\nwidth G2 90cm\nwidth G3 55cm\nwidth A 90cm\nwidth B 90cm\n",
    )
    expect warnings(journey) == no_risk
    expect warnings("{journey} {each("--width 75cm", "--closed G3", "--allow 31min")}")
      == "{no_risk}But if elevator A has failed when you reach it, there is no route from L (Street).\n"
  })
}

test "the warnings are in the order of the route, and name any area" with scenarios {
  station = """
    station Two Lobbies
    sketch Main hall
    Tracks : |>=============(Platform)======================<|
           : |A                                              |B
    Hall   : |>[<G3]=+>==============================<+[G4>]<|
           :         |C                               |D
    Street :         |>(Porch)(Lobby)[<G1](Road)[G2>]<|
    """
  with_tool(() => {
    write_file("lobbies", station)
    expect warnings("lobbies --from Road --to Platform") == no_risk + """
      But if elevator C has failed when you reach it, there is no route from Porch / Lobby (Street).
      But if elevator A has failed when you reach it, there is no route from the area on Hall at line 5, column 11.

      """
  })
}

test "each elevator behind a one-way gate has a warning of its own" with scenarios {
  station = """
    station Deep Cut
    entrance Road
    platform Platform 1

    sketch Main hall
    sides west east
    Street :         |>(Lobby)[<G1](Road)[G2>]<|
           :         |A                        |B
    Hall   : |>[<G3]=+>=======================<+[G4>]<|
           : |C                                       |D
    Tracks : |>==========(Platform 1)================<|

    """
  expected = """
    Deep Cut: from any entrance to Platform 1
    Needs: step-free
    Closed: nothing

    1. Start at Road (Street).
    2. Go west to gate G1. Pass through it.
    3. Go west to elevator A. Enter by its east door, ride down to Hall, and leave by the same door.
    4. Go west to gate G3. Pass through it.
    5. Go to elevator C. Enter by its east door, ride down to Tracks, and leave by the same door.
    6. Go east to Platform 1.

    This journey doesn't depend on any one elevator.
    But if elevator A has failed when you reach it, there is no route from Lobby (Street).
    But if elevator C has failed when you reach it, there is no route from the area on Hall at line 9, column 11.

    """
  with_tool(() => {
    write_file("cut", station)
    expect run_command("route cut --to 'Platform 1' --step-free")
      == CommandResult { stdout: expected }
  })
}
