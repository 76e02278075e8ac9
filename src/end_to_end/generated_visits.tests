// Generated timed outages, from the command line to what's printed.
import server/scenarios { write_file }
import ../generated { Fixture, Fixtures, Floor, Shape, Spot, State }
import ../main { with_tool }
import ../moves { Passenger }
import ../timetables { Booking, Length, Lines, Tick, Timetable }
import ./harness { check_booking, write_station }

test "timed outages give the answers of a model that tries every minute" (
  drawn: Fixtures,
  passenger: Passenger,
  lines: Lines,
  at: Tick,
  length: Length,
  floor: Floor,
) with scenarios {
  fixtures = generated.valid_fixtures(drawn)
  timetable = Timetable(fixtures, lines)
  booking = Booking { timetable, passenger, from: at.minute(), length: length.minutes }
  (near, far) = (Spot { floor, slot: 0 }, Spot { floor, slot: fixtures.size })
  with_tool(() => {
    write_station(fixtures, [], [])
    write_file("plan", timetable.file())
    check_booking(booking, near, far)
    for other in 0..3 { check_booking(booking, Spot { ..far, floor: other }, near) }
  })
}

// A generated station often has no route at any time, or one that needs nothing. Here, every
// journey passes one of two gates, of which the second is wider, and then three more.
fn gauntlet() -> List<Fixture> {
  open = State { is_closed: false, width: none, slope: none }
  gate: Shape = :gates(0, :either, none)
  shapes: List<Shape> = [:gates(0, :either, :either), gate, gate, gate]
  shapes.map(shape => Fixture { shape, states: [open, State { ..open, width: 1 }] })
}

test "timed outages of a row of gates give that model's answers too" (
  lines: Lines,
  length: Length,
  step_free: Bool,
) with scenarios {
  timetable = Timetable(gauntlet(), lines)
  passenger = Passenger { step_free, avoids: none, width: none, steepest: none }
  (near, far) = (Spot { floor: 0, slot: 0 }, Spot { floor: 0, slot: 4 })
  with_tool(() => {
    write_station(gauntlet(), [], [])
    write_file("plan", timetable.file())
    for from in 60..2880 by 720 {
      booking = Booking { timetable, passenger, from, length: length.minutes }
      check_booking(booking, near, far)
      check_booking(booking, far, near)
    }
  })
}
