// Describes timed outages that tests can generate, and is a plain model of what they close. It goes
// a minute at a time, and uses none of the program's code.
//
// Minutes are counted from the start of 28 February 2028. Every dated period lies in the first two
// days, so each later day is like the third.
import ./answers { Model }
import ./generated { Fixture, Spot }
import ./moves { Passenger }

// Times lie within a minute of 01:00, 07:00, 13:00 or 19:00, so that they often meet or just miss.
pub data Tick { quarter: Quarter, nudge: Nudge }
type Quarter = Int where 0 <= it <= 7
type Nudge = Int where -1 <= it <= 1

pub fn Tick.minute(self) -> Int { 60 + 360 * @quarter + @nudge }

pub type When = always | from(Tick) | until(Tick) | between(Tick, Tick) | daily(Tick, Tick)

// `picks` chooses among the station's equipment.
pub data Line { picks: [u8; 2], when: When, has_reason: Bool }
pub type Lines = List<Line> where it.size <= 6

pub table Length | minutes: Int {
  shortest       | 1
  usual          | 30
  six_hours      | 360
  longest        | 1440
}

fn clock(minute: Int) -> Text {
  "{(minute / 60 % 24).zero_pad(2)}:{(minute % 60).zero_pad(2)}"
}

pub fn written(minute: Int) -> Text {
  "2028-{["02-28", "02-29", "03-01", "03-02", "03-03"][minute / 1440]} {clock(minute)}"
}

fn When.written(self) -> Text {
  match self {
    :always => ""
    :from(from) => " [from {written(from.minute())}]"
    :until(until) => " [until {written(until.minute())}]"
    :between(from, until) => " [from {written(from.minute())} until {written(until.minute())}]"
    :daily(from, until) => " [daily from {clock(from.minute())} until {clock(until.minute())}]"
  }
}

fn When.covers(self, minute: Int) -> Bool {
  match self {
    :always => true
    :from(from) => minute >= from.minute()
    :until(until) => minute < until.minute()
    :between(from, until) => from.minute() <= minute < until.minute()
    :daily(from, until) =>
      (minute - from.minute()).floor_mod(1440) < (until.minute() - from.minute()).floor_mod(1440)
  }
}

// A period that has no minutes is refused, as periods.tests shows.
fn When.is_valid(self) -> Bool {
  match self {
    :between(from, until) => from.minute() < until.minute()
    :daily(from, until) => clock(from.minute()) != clock(until.minute())
    :always | :from(_) | :until(_) => true
  }
}

// `covered` counts the minutes before each one that the period covers.
data Outage { tags: List<Text>, when: When, reason: Text?, covered: List<Int> }

pub type Timetable { fixtures: List<Fixture>, outages: List<Outage> }

pub fn Timetable.new(fixtures: [Fixture], lines: [Line]) -> Timetable {
  pieces = generated.all_pieces(fixtures)
  var outages = List<Outage>()
  for number, line in lines {
    if pieces.is_empty() or not line.when.is_valid() { continue }

    var covered: List<Int> = [0]
    for minute in 0..5 * 1440 {
      covered.push(covered[minute] + if line.when.covers(minute) { 1 } else { 0 })
    }

    tags = line.picks.map(pick => pieces[Int(pick) % pieces.size].tag)
    reason = if line.has_reason { "job {number}" } else { none }
    outages.push(Outage { tags, when: line.when, reason, covered })
  }

  Timetable { fixtures: copy fixtures, outages }
}

pub fn Timetable.file(self) -> Text {
  @outages
    .map(outage => "{outage.tags.join(", ")}{outage.when.written()}: {outage.reason else ""}\n")
    .join("")
}

// The positions of the lines that touch a visit.
fn Timetable.touching(self, from: Int, until: Int) -> List<Size> {
  var lines = List<Size>()
  for at, outage in @outages {
    if outage.covered[until] > outage.covered[from] { lines.push(at) }
  }

  lines
}

fn Timetable.closes(self, lines: [Size], tag: Str) -> Bool {
  lines.any(at => @outages[at].tags.has(tag))
}

fn Timetable.reason(self, lines: [Size], tag: Str) -> Text? {
  lines.filter(at => @outages[at].tags.has(tag)).filter_map(at => @outages[at].reason).first()
}

// The station with just what these lines name closed.
fn Timetable.closing(self, lines: [Size]) -> List<Fixture> {
  var fixtures = @fixtures
  for slot, edit fixture in fixtures {
    fixture.states[0].is_closed = @closes(lines, "T{slot}")
    fixture.states[1].is_closed = @closes(lines, "T{slot}B")
  }

  fixtures
}

// A passenger's visit, which starts at the minute `from`, under a timetable.
pub data Booking { timetable: Timetable, passenger: Passenger, from: Int, length: Int }

// The lines of the timetable that touch the visit, if it's moved to `start`.
fn Booking.touching(self, start: Int) -> List<Size> { @timetable.touching(start, start + @length) }

// The station as it is for a visit that starts then.
pub fn Booking.model(self, start: Int) -> Model {
  Model(@timetable.closing(@touching(start)), @passenger)
}

// What the Closed: line should list, in alphabetical order.
pub fn Booking.closed(self) -> Text {
  lines = @touching(@from)
  pieces = generated.all_pieces(@timetable.closing(lines)).filter(piece => piece.state.is_closed)
  names = pieces.map(
    piece => piece.name()
      + (@timetable.reason(lines, piece.tag).map(reason => " ({reason})") else "")
  )
  if names.is_empty() { "nothing" } else { names.sorted().join(", ") }
}

// The line that should end an answer with no route.
pub fn Booking.next_time(self, starts: [Spot], goals: [Spot]) -> Text {
  var tried = Set<List<Size>>()
  for start in @from + 1..=3 * 1440 {
    if tried.has(@touching(start)) { continue }

    tried.add(@touching(start))
    if @model(start).shortest(starts, goals) is not none {
      return "The next time with a route is {written(start)}."
    }
  }

  "As the outages stand, there is no route in the next 365 days."
}

// The line that should end directions that use this equipment, if there is one.
pub fn Booking.holds_until(self, names: [Text]) -> Text? {
  for minute in @from + @length..=@from + @length + 1440 {
    lines = @timetable.touching(minute, minute + 1)
    name =
      names.first_where(each => @timetable.closes(lines, each.cut(' ').1 else "")) else continue
    return "These directions hold until {written(minute)}, when {name} closes."
  }

  none
}
