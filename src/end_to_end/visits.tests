// Visits, outages with periods, how long directions hold, and when to come instead.
import server/scenarios { CommandResult, run_command, write_file }
import ../main { refused, steps_to_platform_1, with_tool }

test "an answer says when the visit is, which lasts 30 minutes by default" with scenarios {
  command = each("route harbour --to 'Platform 1'", "platforms harbour")
  with_tool(() => {
    expect run_command("{command} --at '2027-03-06 21:30'").stdout.contains(
      "\nNeeds: none given\nWhen: 2027-03-06 21:30 until 2027-03-06 22:00\nClosed: nothing\n"
    )
    expect run_command(
      "{command} --allow 5min --at '2027-03-06 21:30' --at '2027-12-31 23:45' --allow 1440min"
    ).stdout.contains("\nWhen: 2027-12-31 23:45 until 2028-01-01 23:45\n")
  })
}

test "a visit that can't be understood is refused, and the option is named" with scenarios {
  with_tool(() => {
    expect run_command("platforms harbour --allow 45min")
      == refused("--allow needs --at (see --help)")
    bad_time = each("--at '2027-02-29 12:00'", "--at noon --at '2027-03-06 21:30'")
    expect run_command("platforms harbour {bad_time}") == refused(
      "--at must be a time such as \"2027-03-06 21:30\", in the years 2000 to 2999 (see --help)"
    )
    expect run_command("platforms harbour --at '2027-03-06 21:30' --allow 1441min")
      == refused("--allow must be from 1min to 1440min, as in 45min (see --help)")
    expect run_command("areas harbour --at '2027-03-06 21:30'").exit_code == 2
  })
}

const works = """
  E1: step chain, engineer due at 14:00
  B [until 2027-03-06 14:00]: door fault
  elevator B, E3 [from 2027-03-06 22:00 until 2027-03-07 05:00]: rope change
  A [daily from 23:30 until 05:45]: locked at night

  """

const wheelchair = "--step-free --width 75cm --outages works"
const to_platform_1 = "route harbour --from 'High Street' --to 'Platform 1' {wheelchair}"

test "a route goes around what's closed during the visit" with scenarios {
  expected = """
    Harbour Road: from any entrance to Platform 2
    Needs: step-free, a clear width of 75cm
    When: 2027-03-07 02:00 until 2027-03-07 02:30
    Closed: elevator A (locked at night), escalator E1 (step chain, engineer due at 14:00), elevator B (rope change), escalator E3 (rope change)

    1. Start at Dock Lane (Quay).
    2. Go south to ramp R1. Follow it down to Concourse. Its slope is 1:10.
    3. Go south to gate G3. Pass through it.
    4. Go south to elevator C. Enter by its south door, ride down to Tracks, and leave by the opposite door.
    5. Go south to Platform 2.

    This journey is cut off if elevator C fails.

    """
  with_tool(() => {
    write_file("works", works)
    expect run_command("route harbour --to 'Platform 2' {wheelchair} --at '2027-03-07 02:00'")
      == CommandResult { stdout: expected }
  })
}

test "a period is refused without --at, or if its date doesn't exist" with scenarios {
  with_tool(() => {
    write_file("works", works)
    expect run_command(to_platform_1) == refused(
      "works: line 2, column 1: this outage has a period, so give the time of the visit with --at"
    )

    write_file("works", "E1\nB [from 2027-02-27 22:00 until 2027-02-29 05:00]: rope change\n")
    expect run_command("{to_platform_1} --at '2027-03-06 12:00'") == refused(
      "works: line 2, column 1: a period needs a time such as 2027-03-06 21:30 that exists, "
        + "in the years 2000 to 2999"
    )
  })
}

test "directions say how long they hold" with scenarios {
  expected = """
    Harbour Road: from High Street to Platform 1
    Needs: step-free, a clear width of 75cm
    When: 2027-03-06 21:30 until 2027-03-06 22:00
    Closed: escalator E1 (step chain, engineer due at 14:00)

    {steps_to_platform_1}

    This journey is cut off if elevator A or elevator B fails.
    These directions hold until 2027-03-06 22:00, when elevator B closes.

    """
  with_tool(() => {
    write_file("works", works)
    expect run_command("{to_platform_1} --at '2027-03-06 21:30'")
      == CommandResult { stdout: expected }
    expect not run_command("platforms harbour {wheelchair} --at '2027-03-06 21:30'").stdout
      .contains("hold")
  })
}

test "a closing only counts if it's on the route, and within 24 hours of the visit" with scenarios {
  plan = """
    B [from 2027-03-06 09:00 until 2027-03-06 12:00]: inspection
    G1 [from 2027-03-06 13:00]
    G2 [from 2027-03-07 12:31]: new reader

    """
  expected = """
    Harbour Road: from High Street to Platform 1
    Needs: step-free, a clear width of 75cm
    When: 2027-03-06 12:00 until 2027-03-06 12:30
    Closed: nothing

    {steps_to_platform_1}

    This journey is cut off if elevator A or elevator B fails.

    """
  with_tool(() => {
    write_file("works", plan)
    expect run_command("{to_platform_1} --at '2027-03-06 12:00'")
      == CommandResult { stdout: expected }
    expect run_command("{to_platform_1} --at '2027-03-06 12:01'").stdout
      .ends_with("\nThese directions hold until 2027-03-07 12:31, when gate G2 closes.\n")
  })
}

test "of two pieces that close together, the one that's met first is named" with scenarios {
  with_tool(() => {
    write_file("works", "B [daily from 23:30 until 05:45]\nA [from 2027-03-06 23:30]\n")
    options = "{wheelchair} --at '2027-03-06 12:00'"
    expect run_command("route harbour --from 'High Street' --to 'Platform 1' {options}").stdout
      .ends_with("23:30, when elevator A closes.\n")
    expect run_command("route harbour --from 'Platform 1' --to 'High Street' {options}").stdout
      .ends_with("23:30, when elevator B closes.\n")
  })
}

test "with no route, the answer says when to come instead" with scenarios {
  expected = """
    Harbour Road: from High Street to Platform 1
    Needs: step-free, a clear width of 75cm
    When: 2027-03-06 21:31 until 2027-03-06 22:01
    Closed: escalator E1 (step chain, engineer due at 14:00), elevator B (rope change), escalator E3 (rope change)

    There is no route.
    Access ends at Paid area (Concourse):
    - elevator B to Platform 1 (Tracks): closed (rope change)
    - stairs S2 to Lost property (Mezzanine): not step-free
    - escalator E3 to Platform 1 (Tracks): not step-free, closed (rope change), only goes the other way
    The next time with a route is 2027-03-07 05:45.

    """
  with_tool(() => {
    write_file("works", works)
    expect run_command("{to_platform_1} --at '2027-03-06 21:31'")
      == CommandResult { exit_code: 1, stdout: expected }
    expect run_command(
      "{to_platform_1} --at '2027-03-06 21:31' {each("--closed G2", "--width 85cm")}"
    ).stdout.ends_with("\nAs the outages stand, there is no route in the next 365 days.\n")
  })
}

test "the next time passes over gaps that are shorter than the visit" with scenarios {
  plan = """
    B [until 2028-02-28 22:50]: door fault
    A [daily from 23:30 until 05:45]: locked at night
    G2 [from 2028-02-29 06:20 until 2028-02-29 07:00]

    """
  expected = """
    Harbour Road: from High Street to Platform 1
    Needs: step-free, a clear width of 75cm
    When: 2028-02-28 20:00 until 2028-02-28 20:45
    Closed: elevator B (door fault)

    There is no route.
    Access ends at Paid area (Concourse):
    - elevator B to Platform 1 (Tracks): closed (door fault)
    - stairs S2 to Lost property (Mezzanine): not step-free
    - escalator E3 to Platform 1 (Tracks): not step-free, only goes the other way
    The next time with a route is 2028-02-29 07:00.

    """
  with_tool(() => {
    write_file("works", plan)
    expect run_command("{to_platform_1} --at '2028-02-28 20:00' --allow 45min")
      == CommandResult { exit_code: 1, stdout: expected }
  })
}

test "platforms says when each way in or out next has a route" with scenarios {
  plan = """
    B [until 2027-12-01 09:00]: door fault
    B [from 2027-12-31 23:00 until 2028-01-01 01:00]: inspection
    C [from 2027-12-20 00:00]: being replaced

    """
  expected = """
    Harbour Road: access to the platforms
    Needs: step-free
    When: 2027-12-31 23:45 until 2028-01-01 00:15
    Closed: elevator B (inspection), elevator C (being replaced)

    Platform 1
      The way in has no route.
        Access ends at Paid area (Concourse):
        - elevator B to Platform 1 (Tracks): closed (inspection)
        - stairs S2 to Lost property (Mezzanine): not step-free
        - escalator E3 to Platform 1 (Tracks): not step-free, only goes the other way
        The next time with a route is 2028-01-01 01:00.
      The way out has no route.
        Access ends at Platform 1 (Tracks):
        - elevator B to Paid area (Concourse): closed (inspection)
        - escalator E3 to Paid area (Concourse): not step-free
        - stairs S3 to Lost property (Mezzanine): not step-free
        The next time with a route is 2028-01-01 01:00.

    Platform 2
      The way in has no route.
        Access ends at Foyer (Concourse):
        - elevator C to Platform 2 (Tracks): closed (being replaced)
        - stairs S4 to Platform 2 (Tracks): not step-free
        - escalator E4 to Platform 2 (Tracks): not step-free, only goes the other way
        As the outages stand, there is no route in the next 365 days.
      The way out has no route.
        Access ends at Platform 2 (Tracks):
        - elevator C to Foyer (Concourse): closed (being replaced)
        - stairs S4 to Foyer (Concourse): not step-free
        - escalator E4 to Foyer (Concourse): not step-free
        As the outages stand, there is no route in the next 365 days.

    """
  with_tool(() => {
    write_file("works", plan)
    expect run_command("platforms harbour --step-free --outages works --at '2027-12-31 23:45'")
      == CommandResult { exit_code: 1, stdout: expected }
  })
}

test "there's no next time if nothing in the sketches leads to the goal" with scenarios {
  station = """
    station Viaduct
    sketch Main hall
    Street    : (Road)======<|
              :              |A
    Mezzanine : (Waiting)====|
              :              |
    Tracks    : (Platform 1)<|

    """
  expected = """
    Viaduct: from Road to Waiting
    Needs: none given
    When: 2027-03-06 12:00 until 2027-03-06 12:30
    Closed: nothing

    There is no route.
    Access ends because nothing in the sketches leads to Waiting (Mezzanine) from:
    - Road (Street)
    - Platform 1 (Tracks)
    The shaft of elevator A passes Mezzanine, but has no door there.
    As the outages stand, there is no route in the next 365 days.

    """
  with_tool(() => {
    write_file("viaduct", station)
    expect run_command("route viaduct --from Road --to Waiting --at '2027-03-06 12:00'")
      == CommandResult { exit_code: 1, stdout: expected }
  })
}
