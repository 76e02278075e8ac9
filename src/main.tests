// These tests run the real main on a simulated machine.
import server/scenarios { CommandResult, run_command, start_command, write_file }

const halt = """
  station Halt
  sketch Main
  Street : =(Lane)=  =(Yard)=
  """

fn with_tool(scene: fn()) {
  scenarios.run(main, autostart: false, files: [("halt", halt)], scene)
}

fn refused(message: Str) -> CommandResult {
  CommandResult { exit_code: 2, stderr: "stepfree: {message}\n" }
}

test "areas lists what's drawn" with scenarios {
  with_tool(() => {
    expect run_command("areas halt")
      == CommandResult { stdout: "Halt\n\nAreas in Main:\n- Lane (Street)\n- Yard (Street)\n" }
  })
}

test "a station that can't be read is refused" with scenarios {
  with_tool(() => {
    expect run_command("areas x") == refused("x: no such file or folder")
    write_file("bad", halt + "?")
    expect run_command("areas bad")
      == refused("bad: line 3, column 28: \"?\" isn't a mark of a sketch")
  })
}

test "a reader that goes away ends the tool with 141" with scenarios {
  with_tool(() => {
    process = start_command("areas halt")
    process.close_output()
    expect process.wait_for_exit(1m) == 141
  })
}

test "areas lists each elevator's doors, and the floors that it passes" with scenarios {
  with_tool(() => {
    write_file(
      "tower",
      """
        station Tower
        sketch Main
        Street : (Lane)<|
        Middle :        |A
        Tracks :        |>(Platform)
        """,
    )
    expect run_command("areas tower").stdout.ends_with("""

      elevator A:
      - Lane (Street), left door
      - Platform (Tracks), right door
      - no door on Middle

      """)
  })
}
