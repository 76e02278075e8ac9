// How `platforms` judges the ways in and out.
import server/scenarios { CommandResult, run_command, write_file }
import ../main { halt, refused, with_tool }

test "platforms judges the way in and the way out, from all the entrances" with scenarios {
  expected = """
    Harbour Road: access to the platforms
    Needs: no stairs
    Closed: elevator C

    Platform 1
      The way in is cut off if elevator B fails.
      The way out doesn't depend on any one elevator.

    Platform 2
      The way in has no route.
        Access ends at Foyer (Concourse):
        - elevator C to Platform 2 (Tracks): closed
        - stairs S4 to Platform 2 (Tracks): to be avoided
        - escalator E4 to Platform 2 (Tracks): only goes the other way
      The way out doesn't depend on any one elevator.

    """
  with_tool(() => {
    expect run_command("platforms harbour --avoid stairs --closed C")
      == CommandResult { exit_code: 1, stdout: expected }

    step_free = run_command("platforms harbour --step-free")
    expect step_free.exit_code == 0 and not step_free.stdout.contains("elevator A")
    expect run_command("platforms harbour --step-free --closed R1").stdout
      .contains("Platform 2\n  The way in is cut off if elevator A or elevator C fails.\n")
  })
}

test "platforms needs to be told the platforms and the entrances" with scenarios {
  with_tool(() => {
    expect run_command("platforms halt") == refused("Halt has no platform line in its file")
    write_file("yard", halt + "\nplatform Yard")
    expect run_command("platforms yard") == refused("Halt has no entrance line in its file")
  })
}
