// What `areas` lists.
import server/scenarios { CommandResult, run_command, write_file }
import ../main { with_tool }

test "areas lists what's drawn" with scenarios {
  with_tool(() => {
    expect run_command("areas halt")
      == CommandResult { stdout: "Halt\n\nAreas in Main:\n- Lane (Street)\n- Yard (Street)\n" }
  })
}

test "areas lists each elevator's doors, and the floors that it passes" with scenarios {
  with_tool(() => {
    write_file(
      "tower",
      """
        station Tower
        sketch Main
        Street : (Lane)<|
        Middle :        |A
        Tracks :        |>(Platform)
        """,
    )
    expect run_command("areas tower").stdout.ends_with("""

      elevator A:
      - Lane (Street), left door
      - Platform (Tracks), right door
      - no door on Middle

      """)
  })
}

test "areas lists the measurements, and which way things run" with scenarios {
  with_tool(() => {
    listing = run_command("areas harbour").stdout
    expect listing.contains("\ngate G1, 55cm wide:\n")
      and listing.contains("\nramp R1, slope 1:10:\n")
    expect listing.contains("""
      escalator E3:
      - Platform 1 (Tracks), way in only
      - Paid area (Concourse), way out only
      """)
  })
}

test "areas refuses needs and outages, since it would ignore them" with scenarios {
  with_tool(() => {
    expect run_command("areas harbour --closed A").exit_code == 2
    expect run_command("areas harbour --step-free").exit_code == 2
  })
}
