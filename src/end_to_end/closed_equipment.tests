// Closing equipment with --closed and with outage files. visits.tests has outages with periods.
import server/scenarios { CommandResult, run_command, write_file }
import ../main { equipment_used, quayside, refused, with_tool }

test "a route goes around everything that's closed" with scenarios {
  with_tool(() => {
    down = "route harbour --from 'High Street' --to 'Ticket hall'"
    write_file("today", "elevator A: door fault\n")
    write_file("later", "S1\n")
    expect equipment_used("{down} --outages today") == "stairs S1"
    expect equipment_used("{down} --outages today --outages later") == "escalator E2"
    expect equipment_used("{down} --closed a,s1") == "escalator E2"

    refusal = run_command("{down} --outages today --closed S1 --closed E2")
    expect refusal.exit_code == 1
    expect refusal.stdout.contains("Closed: elevator A (door fault), stairs S1, escalator E2\n")
  })
}

test "an outage that can't be understood is refused" with scenarios {
  with_tool(() => {
    down = "route harbour --from 'High Street' --to 'Ticket hall'"
    write_file("today", "A\nE9\n")
    expect run_command("{down} --outages today")
      == refused("today: line 2, column 1: the station has no equipment called \"E9\"")
    expect run_command("{down} --outages x") == refused("x: no such file or folder")
    expect run_command("{down} --closed Z")
      == refused("--closed: the station has no equipment called \"Z\"")
  })
}

test "nobody is sent down stairs that were listed after another outage's reason" with scenarios {
  line =
    each("A:flooded, S1:wet paint", "A: flooded, S1", "A: flooded, S1 [until 2027-03-06 14:00]")
  options = "--to '{each("Ticket hall", "Platform 1")}'{each("", " --at '2027-03-06 12:00'")}"
  with_tool(() => {
    write_file("today", line)
    expect run_command("route harbour --from 'High Street' {options} --outages today") == refused(
      "today: line 1, column 1: stairs S1 is in this line's reason, and so would stay open. "
        + "Give it a line of its own, or reword the reason"
    )
  })
}

test "an outage's reason may name the elevator to use instead" with scenarios {
  expected = """
    Quayside: from Yard to Platform 2
    Needs: step-free
    Closed: elevator A (flooded, so use B instead)

    1. Start at Yard (Lane).
    2. Go right to elevator B. Enter by its left door, ride down to Bay, and leave by the same door.
    3. Go left to Platform 2.

    This journey is cut off if elevator B fails.

    """
  with_tool(() => {
    write_file("quayside", quayside)
    write_file("today", "A: flooded, so use B instead\n")
    expect run_command("route quayside --from Yard --to 'Platform 2' --step-free --outages today")
      == CommandResult { stdout: expected }
  })
}

// The limits that README.md gives

test "a second outage or period in a reason is sometimes refused, and otherwise lost"
    with scenarios {
  journey = "route harbour --to 'Platform 1' --step-free --outages today --at '2027-03-06 10:00'"
  line = each(
    "E1: flooded. B [until 2027-03-06 14:00]",
    "B [until 2027-03-06 09:00]: door fault, [from 2027-03-06 09:30]: rope change",
  )
  with_tool(() => {
    write_file("today", line)
    expect equipment_used(journey) == "elevator A, gate G2, elevator B"
    write_file("today", "A: flooded. S1: wet")
    expect run_command(journey).stderr.contains("stairs S1 is in this line's reason")
  })
}
