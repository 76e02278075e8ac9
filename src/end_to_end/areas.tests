// What `areas` lists.
import server/scenarios { CommandResult, run_command, write_file }
import ../main { canal_side, with_tool }

test "areas lists what's drawn" with scenarios {
  with_tool(() => {
    expect run_command("areas halt")
      == CommandResult { stdout: "Halt\n\nAreas in Main:\n- Lane (Street)\n- Yard (Street)\n" }
  })
}

test "areas lists each elevator's doors, and the floors that it passes" with scenarios {
  with_tool(() => {
    write_file(
      "tower",
      """
        station Tower
        sketch Main
        Street : (Lane)<|
        Middle :        |A
        Tracks :        |>(Platform)
        """,
    )
    expect run_command("areas tower").stdout.ends_with("""

      elevator A:
      - Lane (Street), left door
      - Platform (Tracks), right door
      - no door on Middle

      """)
  })
}

test "areas lists the measurements, and which way things run" with scenarios {
  with_tool(() => {
    listing = run_command("areas harbour").stdout
    expect listing.contains("\ngate G1, 55cm wide:\n")
      and listing.contains("\nramp R1, slope 1:10:\n")
    expect listing.contains("""
      escalator E3:
      - Platform 1 (Tracks), way in only
      - Paid area (Concourse), way out only
      """)
  })
}

test "areas refuses needs and outages, since it would ignore them" with scenarios {
  with_tool(() => {
    expect run_command("areas harbour --closed A").exit_code == 2
    expect run_command("areas harbour --step-free").exit_code == 2
  })
}

test "areas lists the areas of every sketch, and then the equipment" with scenarios {
  expected = """
    Canal Side

    Areas in Main hall:
    - Towpath (Street)
    - the area on Hall at line 9, column 10
    - Paid (Hall)
    - Platform 1 (Tracks)

    Areas in Annex:
    - Lockers (Hall)

    elevator A, 110cm wide:
    - Towpath (Street), west door
    - Platform 1 (Tracks), west door
    - no door on Hall

    escalator E1:
    - Towpath (Street), way in only
    - the area on Hall at line 9, column 10, way out only

    ramp R1, slope 1:8:
    - Towpath (Street)
    - the area on Hall at line 9, column 10

    gate G1:
    - the area on Hall at line 9, column 10, way in only
    - Paid (Hall), way out only

    gate G2, 90cm wide:
    - the area on Hall at line 9, column 10
    - Paid (Hall)

    passage P1:
    - Paid (Hall)
    - Lockers (Hall)

    """
  with_tool(() => {
    write_file("canal", canal_side)
    expect run_command("areas canal") == CommandResult { stdout: expected }
  })
}
