import ./drawings { drawn }

fn listed(source: Str) -> Text {
  var outages = Outages()
  close_listed(edit outages, drawn("1 : =[A B C]="), source) catch e {
    return "{e.at}: {e.message}"
  }

  outages.map((tag, reason) => "{tag}={reason}").join("; ")
}

test "equipment is named by its tag or in full, in any case" {
  expect listed("// Monday\n\na, Gate B: jammed until 14:00\r\nC\n")
    == "A=jammed until 14:00; B=jammed until 14:00; C="
  expect listed("") == ""
}

test "closing something twice keeps it closed, and keeps the first reason" {
  expect listed("A\nA: jammed\nA: flooded\nA") == "A=jammed"
}

test "a name that isn't known is refused" {
  name = each("D", "A B", "elevator A", "A jammed", "")
  expect listed("C\nB,{name}") == "line 2, column 1: the station has no equipment called \"{name}\""
}

test "a line break that's only a carriage return can't hide an outage in a reason" {
  expect listed("A: jammed\rB") == "line 1, column 10: tabs and control characters aren't allowed"
}

test "nor can it hide one in a comment" {
  expect listed("// Monday\rA") == "line 1, column 10: tabs and control characters aren't allowed"
}

test "a second outage can't hide in the first one's reason" {
  line = each("A: jammed, B: wet", "A: jammed; gate b : wet", "A: B: wet", "A: jammed,B:")
  expect listed(line)
    == "line 1, column 1: gate B is in this line's reason, and so would stay open. "
      + "Give it a line of its own, or reword the reason"
}

// The file is refused, or else it closes gate B.
fn heeds_b(source: Str) -> Bool {
  var outages = Outages()
  close_listed(edit outages, drawn("1 : =[A B C]="), source) catch _ { return true }
  outages.has("B")
}

test "a line that closes something still does, or is refused, when it's run on to another" {
  first = each("A: jammed", "A:jammed", "A, C: due at 14:00")
  comma = each(", ", ",", "; ", ",\u{a0}")
  second = "{each("B", "b", "gate B")}{each("", ", C", ": wet", ":wet", " : wet", ":2 arms bent")}"
  expect listed(second).starts_with("B=") and heeds_b(first + comma + second)
}

test "nothing is left open that has its own reason, whatever is around its name" {
  before = each(" ", ". ", " (", "/", " & ", "-", "\u{a0}", "\u{2014}", " and gate ")
  name = each("B", "b", "B\u{a0}", "\"B\"", "B gate", "B (north)", "B since 14:00")
  expect heeds_b("A: jammed{before}{name}{each(": wet", ":wet", ":")}")
}

test "a reason may mention other equipment, which stays open" {
  reason =
    each("use B, or C", "flooded, and so is B", "note: use B", "due at 14:00", "see ticket B:17")
  expect listed("A: {reason}") == "A={reason}"
}

test "ordinary words aren't taken for tags" {
  reason = each("a part is due: Monday", "jammed, a part is due", "d\u{e9}c: jammed", "a/c fault")
  expect listed("B: {reason}") == "B={reason}"
}
