import ./drawings { drawn }

fn listed(source: Str) -> Text {
  var outages = Outages()
  close_listed(edit outages, drawn("1 : =[A B C]="), source) catch e {
    return "{e.at}: {e.message}"
  }

  outages.map((tag, reason) => "{tag}={reason}").join("; ")
}

test "equipment is named by its tag or in full, in any case" {
  expect listed("// Monday\n\na, Gate B: jammed until 14:00\r\nC\n")
    == "A=jammed until 14:00; B=jammed until 14:00; C="
  expect listed("") == ""
}

test "closing something twice keeps it closed, and keeps the first reason" {
  expect listed("A\nA: jammed\nA: flooded\nA") == "A=jammed"
}

test "a name that isn't known is refused" {
  name = each("D", "A B", "elevator A", "A jammed", "")
  expect listed("C\nB,{name}") == "line 2, column 1: the station has no equipment called \"{name}\""
}

test "a line break that's only a carriage return can't hide an outage in a reason" {
  expect listed("A: jammed\rB") == "line 1, column 10: tabs and control characters aren't allowed"
}

test "nor can it hide one in a comment" {
  expect listed("// Monday\rA") == "line 1, column 10: tabs and control characters aren't allowed"
}

test "a second outage can't hide in the first one's reason" {
  line = each("A: jammed, B: wet", "A: jammed; gate b : wet", "A: B: wet", "A: jammed,B:")
  expect listed(line)
    == "line 1, column 1: gate B has a reason of its own, so it needs a line of its own"
}

test "a reason may mention other equipment, which stays open" {
  reason = each("use B, or C", "note: use B", "due at 14:00", "see ticket B:17")
  expect listed("A: {reason}") == "A={reason}"
}
