// Statements that are mistyped so that they look like rows of a drawing.
import server/scenarios { CommandResult, run_command, write_file }
import ../main { equipment_used, harbour, quayside, refused, with_tool }

const underpass = """
  station Underpass
  entrance Road
  platform Platform 1

  sketch Main hall
  Street : (Road)==\{SUBWAY}

  sketch Far side
  Street : \{SUBWAY}==(Platform 1)

  """

fn refused_as_empty(line: Int, floor: Str) -> CommandResult {
  refused(
    "slip: line {line}, column 1: nothing is drawn on floor {floor}. "
      + "Draw it, or correct or remove this line"
  )
}

test "a sketch doesn't get another's sides because its heading is mistyped" with scenarios {
  expected = """
    Quayside: from Yard to Platform 2
    Needs: step-free
    Closed: nothing

    1. Start at Yard (Lane).
    2. Go right to elevator B. Enter by its left door, ride down to Bay, and leave by the same door.
    3. Go left to Platform 2.

    This journey is cut off if elevator B fails.

    """
  with_tool(() => {
    journey = "--from Yard --to 'Platform 2' --step-free"
    write_file("quayside", quayside)
    expect run_command("route quayside {journey}") == CommandResult { stdout: expected }

    write_file("slip", quayside.replace("sketch Annex", "Annex:"))
    expect run_command("route slip {journey}") == refused_as_empty(13, "Annex")
  })
}

test "a wheelchair isn't sent through a passage whose width is mistyped" with scenarios {
  with_tool(() => {
    write_file("slip", "{underpass}\nwidht SUBWAY 60cm:\n")
    expect run_command("route slip --to 'Platform 1' --width 75cm")
      == refused_as_empty(11, "widht SUBWAY 60cm")
  })
}

test "a platform isn't left out of the report because its line has a colon" with scenarios {
  line = each("Platform Platform 2:", "platform Platform 2: (northbound)")
  with_tool(() => {
    write_file("slip", harbour.replace("platform Platform 2\n", "") + line)
    expect run_command("platforms slip --step-free --closed C")
      == refused("slip: line 36, column 1: a statement has no colon at its end")
  })
}

test "a platform isn't left out of the report because its line is mistyped" with scenarios {
  with_tool(() => {
    write_file("slip", "{underpass}\nplatfrom Platform 2:\n")
    expect run_command("platforms slip") == refused_as_empty(11, "platfrom Platform 2")

    write_file("slip", "{underpass}\nplatform Platform 1:\n")
    expect run_command("platforms slip")
      == refused("slip: line 11, column 1: a statement has no colon at its end")
  })
}

fn tower_under(top_row: Str) -> Text {
  """
    station Tower
    entrance Road
    platform Platform 1

    sketch Main hall
    {top_row}
    Street    : (Road)========<|
              :                |A
    Mezzanine :                |
    Tracks    : (Platform 1)==<|

    """
}

test "an empty floor is refused, but not a gap or a floor that a shaft passes" with scenarios {
  expected = """
    Tower: access to the platforms
    Needs: step-free
    Closed: nothing

    Platform 1
      The way in is cut off if elevator A fails.
      The way out is cut off if elevator A fails.

    """
  with_tool(() => {
    write_file("tower", tower_under("          :"))
    expect run_command("platforms tower --step-free") == CommandResult { stdout: expected }

    write_file("slip", tower_under("Roof      :    "))
    expect run_command("areas slip") == refused_as_empty(6, "Roof")
  })
}

test "floors may be named like statements, and a reason may begin like a tag" with scenarios {
  station = """
    station Porch Lane
    entrance Lane
    platform Platform 1

    sketch Main hall
    Entrance hall : (Lane)========<+=====<|
                  :                |A     |B
    Platform level: (Platform 1)==<+=====<|

    sketch Annex
    Platform : (Shelter)

    """
  expected = """
    Porch Lane: access to the platforms
    Needs: step-free
    Closed: elevator B (a part is due: Monday)

    Platform 1
      The way in is cut off if elevator A fails.
      The way out is cut off if elevator A fails.

    """
  with_tool(() => {
    write_file("porch", station)
    write_file("today", "B: a part is due: Monday\n")
    expect run_command("platforms porch --step-free --outages today")
      == CommandResult { stdout: expected }
  })
}

test "a platform line with a remark is refused among floors that look like it" with scenarios {
  station = """
    station Porch Lane
    entrance Lane

    sketch Main hall
    Entrance hall : (Lane)========<+=====<|
                  :                |A     |B
    Platform level: (Platform 1)==<+=====<|

    sketch Annex
    Platform : (Shelter)
    platform Platform 1: (northbound)

    """
  with_tool(() => {
    write_file("porch", station)
    expect run_command("platforms porch --step-free")
      == refused("porch: line 11, column 1: a statement has no colon at its end")
  })
}

// The limits that README.md gives

test "a statement with a colon and a space is read as a row" with scenarios {
  with_tool(() => {
    write_file("slip", "{underpass}\nplatform Platform 1: northbound\n")
    expect run_command("areas slip")
      == refused("slip: line 11, column 22: \"n\" isn't a mark of a sketch")

    write_file("slip", "{underpass}\nwidht SUBWAY 60cm: (measured in May)\n")
    expect equipment_used("route slip --to 'Platform 1' --width 75cm") == "passage SUBWAY"
    expect run_command("areas slip").stdout.contains("- measured in May (widht SUBWAY 60cm)\n")

    write_file(
      "slip",
      harbour.replace("platform Platform 2\n", "") + "platfrom Platform 2: (north)",
    )
    answer = run_command("platforms slip")
    expect answer.exit_code == 0 and not answer.stdout.contains("Platform 2")
  })
}
