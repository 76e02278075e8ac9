import ./drawings { drawn }
import ./plans { ClosedEquipment }
import ./times { Span, Time }

fn closed_by(source: Str, visit: Span?) -> ClosedEquipment {
  var plan = Plan()
  add_file(edit plan, drawn("1 : =[A B C]="), source, has_visit: visit is not none)
  plans.closed_during(plan, visit)
}

fn listed(source: Str, visit: Span? = none) -> Text {
  outages = closed_by(source, visit) catch e { return "{e.at}: {e.message}" }
  outages.map((tag, reason) => "{tag}={reason}").join("; ")
}

test "equipment is named by its tag or in full, in any case" {
  expect listed("// Monday\n\na, Gate B: jammed until 14:00\r\nC\n")
    == "A=jammed until 14:00; B=jammed until 14:00; C="
  expect listed("") == ""
}

test "closing something twice keeps it closed, and keeps the first reason" {
  expect listed("A\nA: jammed\nA: flooded\nA") == "A=jammed"
}

test "a name that isn't known is refused" {
  name = each("D", "A B", "elevator A", "A jammed", "")
  expect listed("C\nB,{name}") == "line 2, column 1: the station has no equipment called \"{name}\""
}

test "a line break that's only a carriage return can't hide an outage in a reason" {
  expect listed("A: jammed\rB") == "line 1, column 10: tabs and control characters aren't allowed"
}

test "nor can it hide one in a comment" {
  expect listed("// Monday\rA") == "line 1, column 10: tabs and control characters aren't allowed"
}

test "a second outage can't hide in the first one's reason" {
  line = each("A: jammed, B: wet", "A: jammed; gate b : wet", "A: B: wet", "A: jammed,B:")
  expect listed(line)
    == "line 1, column 1: gate B is in this line's reason, and so would stay open. "
      + "Give it a line of its own, or reword the reason"
}

// The file is refused, or else it closes gate B.
fn heeds_b(source: Str, visit: Span? = none) -> Bool {
  closed_by(source, visit).has("B") catch _ { true }
}

test "a line that closes something still does, or is refused, when it's run on to another" {
  first = each("A: jammed", "A:jammed", "A, C: due at 14:00")
  comma = each(", ", ",", "; ", ",\u{a0}")
  second = "{each("B", "b", "gate B")}{each("", ", C", ": wet", ":wet", " : wet", ":2 arms bent")}"
  expect listed(second).starts_with("B=") and heeds_b(first + comma + second)
}

test "nothing is left open that has its own reason, whatever is around its name" {
  before = each(" ", ". ", " (", "/", " & ", "-", "\u{a0}", "\u{2014}", " and gate ")
  name = each("B", "b", "B\u{a0}", "\"B\"", "B gate", "B (north)", "B since 14:00")
  expect heeds_b("A: jammed{before}{name}{each(": wet", ":wet", ":")}")
}

test "a reason may mention other equipment, which stays open" {
  reason =
    each("use B, or C", "flooded, and so is B", "note: use B", "due at 14:00", "see ticket B:17")
  expect listed("A: {reason}") == "A={reason}"
}

test "ordinary words aren't taken for tags" {
  reason = each("a part is due: Monday", "jammed, a part is due", "d\u{e9}c: jammed", "a/c fault")
  expect listed("B: {reason}") == "B={reason}"
}

// Half an hour on 6 March.
fn visit_at(clock: Str) -> Span {
  start = Time.read("2027-03-06 {clock}") else panic("{clock} is a time")
  Span { from: start.minute, until: start.minute + 30 }
}

test "a period closes all of a line's names for any visit that it touches" {
  period = each("from 2027-03-06 12:00 until 2027-03-06 12:05", "daily from 12:00 until 12:05")
  line = "a, gate B [{period}]: due at 14:00"
  expect listed(line, visit_at(each("11:31", "11:45", "12:04"))) == "A=due at 14:00; B=due at 14:00"
  expect listed(line, visit_at(each("11:30", "12:05"))) == ""
}

test "spaces around a period don't matter, and nor does a missing reason" {
  gap = each("", " ", " \u{a0}")
  line = "A{gap}[until 2027-03-06 14:00]{gap}"
  expect listed(line + each("", ":"), visit_at("12:00")) == "A="
  expect listed("{line}:[jammed]", visit_at("12:00")) == "A=[jammed]"
}

test "the reason is the first that's given by a line that touches the visit" {
  source = """
    A [until 2027-03-06 12:00]: inspection
    A [from 2027-03-06 11:00]
    A [from 2027-03-06 12:29]: rope change
    A: flooded
    """
  expect listed(source, visit_at("11:59")) == "A=inspection"
  expect listed(source, visit_at("12:00")) == "A=rope change"
}

test "a time inside a reason sets nothing" {
  reason = each("jammed [until 2027-03-06 09:00]", "[from 2027-03-07 00:00]", "see [notice")
  expect listed("A: {reason}", each<Span?>(none, visit_at("12:00"))) == "A={reason}"
}

test "nothing but a reason may follow a period" {
  rest = each("", ": jammed", "], B", "] jammed", "]]", "] [from 2027-03-07 00:00]")
  expect listed("C\nA [until 2027-03-06 14:00{rest}", visit_at("12:00"))
    == "line 2, column 1: {InvalidPeriod.form}"
}

test "a period needs a visit, and the first line that has one is named" {
  expect listed("C\nA [until 2001-01-01 00:00]\nD")
    == "line 2, column 1: this outage has a period, so give the time of the visit with --at"
}

test "a line is checked even if its period is long past" {
  (past, visit) = ("[until 2001-01-01 00:00]", visit_at("12:00"))
  expect listed("A, D {past}", visit)
    == "line 1, column 1: the station has no equipment called \"D\""
  expect listed(past, visit) == "line 1, column 1: the station has no equipment called \"\""
  expect listed("A {past}: jammed, B", visit).contains("gate B is in this line's reason")
  expect listed("A {past}:\tjammed", visit).contains("tabs and control characters")
}

test "a line with a period is refused when it's run on to another" {
  first = each("A: jammed", "A [until 2027-03-06 14:00]", "A [from 2027-03-06 09:00]: jammed")
  second = "{each("B", "b", "gate B", "C, B")} [daily from 11:00 until 13:00]{each("", ": wet")}"
  expect heeds_b(second, visit_at("12:00")) and heeds_b("{first}, {second}", visit_at("12:00"))
}

test "a name with a period can't hide in a reason, with a visit or without" {
  second =
    "{each("B", "gate b")} [{each("until 2027-03-06 14:00", "daily from 11:00 until 13:00")}]"
  expect listed("A: jammed, {second}{each("", ": wet")}", each<Span?>(none, visit_at("12:00")))
    == "line 1, column 1: gate B is in this line's reason, and so would stay open. "
      + "Give it a line of its own, or reword the reason"
}

test "other brackets after a name are just part of the reason" {
  expect listed("A: jammed, B [north side] is open", each<Span?>(none, visit_at("12:00")))
    == "A=jammed, B [north side] is open"
}

test "whether a reason is refused never depends on the visit" {
  name = each("B", "gate b", "use B", "D", "")
  brackets = each("", " [until 2027-03-06 14:00]", "[from 2027-02-29 00:00]", " [north]", " [until")
  line =
    "A: {each("", "jammed, ", "jammed; ", "jammed ")}{name}{brackets}{each("", ": wet", " too")}"
  expect listed(line) == listed(line, visit_at("12:00"))
}
