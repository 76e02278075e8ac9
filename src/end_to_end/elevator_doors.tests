// Which door the directions name where an elevator has two on one area.
import server/scenarios { CommandResult, run_command, write_file }
import ../main { with_tool }

test "a passenger uses the doors on the sides that they come from and go to" with scenarios {
  station = """
    station Island
    entrance East Road
    platform Platform 1

    sketch Main hall
    sides west east
    Street :      ====<+>==(East Road)
           :           |A
    Hall   : ==<+>====<+>==
           :    |B
    Tracks : ==<+>==(Platform 1)

    """
  expected = """
    Island: from East Road to Platform 1
    Needs: none given
    Closed: nothing

    1. Start at East Road (Street).
    2. Go west to elevator A. Enter by its east door, ride down to Hall, and leave by the opposite door.
    3. Go west to elevator B. Enter by its east door, ride down to Tracks, and leave by the same door.
    4. Go east to Platform 1.

    This journey is cut off if elevator A or elevator B fails.

    """
  with_tool(() => {
    write_file("island", station)
    expect run_command("route island --from 'East Road' --to 'Platform 1'")
      == CommandResult { stdout: expected }
  })
}

// The steps down and then up again, with the stairs this many columns to the right of the shaft.
fn steps_with_stairs_at(offset: Int) -> List<Text> {
  write_file(
    "stack",
    """
      station Stack
      sketch Main
      Street : (Road)=====
             :{" ".repeat(9 + offset)}#S
      Hall   :    ====<+>==
             :         |A
      Tracks :         |>(Bay)
      """,
  )
  down = run_command("route stack --from Road --to Bay").stdout.lines()[6]
  up = run_command("route stack --from Bay --to Road").stdout.lines()[5..7].join(" ")
  ["{down}", up]
}

test "the left door is used for what's exactly in line with the shaft" with scenarios {
  with_tool(() => {
    expect steps_with_stairs_at(0) == [
      "3. Go left to elevator A. Enter by its left door, ride down to Tracks, and leave by the opposite door.",
      "2. Go left to elevator A. Enter by its right door, ride up to Hall, and leave by the opposite door. "
        + "3. Go right to stairs S. Take them up to Street.",
    ]
    expect steps_with_stairs_at(1) == [
      "3. Go to elevator A. Enter by its right door, ride down to Tracks, and leave by the same door.",
      "2. Go left to elevator A. Enter by its right door, ride up to Hall, and leave by the same door. "
        + "3. Go to stairs S. Take them up to Street.",
    ]
  })
}

test "stairs that are drawn straight below a shaft lead to its left door" with scenarios {
  station = """
    station Stack
    sketch Main hall
    sides west east
    Street : (Road)==<+>==
           :          |A
    Hall   :      ===<+>==
           :          #S1
    Tracks :        =====(Platform 1)

    """
  expected = """
    Stack: from Platform 1 to Road
    Needs: none given
    Closed: nothing

    1. Start at Platform 1 (Tracks).
    2. Go west to stairs S1. Take them up to Hall.
    3. Go west to elevator A. Enter by its west door, ride up to Street, and leave by the same door.
    4. Go west to Road.

    This journey is cut off if elevator A fails.

    """
  with_tool(() => {
    write_file("stack", station)
    expect run_command("route stack --from 'Platform 1' --to Road")
      == CommandResult { stdout: expected }
  })
}
