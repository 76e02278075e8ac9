import ./drawings { drawn, mistake_in, mistake_in_file }

fn area_labels(drawing: Str) -> List<Text> { drawn(drawing).areas.map(area => area.label()) }

test "a gap divides a floor into areas" {
  expect area_labels("Street : =(North)==(Kiosk)= ==  (South)")
    == ["North / Kiosk (Street)", "the area on Street at line 3, column 29", "South (Street)"]
}

test "floors that touch stay apart" {
  expect area_labels("Up   : (A)=\nDown : (B)=") == ["A (Up)", "B (Down)"]
}

test "columns are counted as they look" {
  expect drawn("地上 : (改札) =").areas[1].at.column == 14
  expect drawn("Cafe\u{301} : =").areas[0].at.column == 7
}

test "comments, blank lines and Windows line endings are passed over" {
  station =
    read_station("\u{feff}// a: b\r\nstation Dock\r\n\r\nsketch One\r\nUp : (A)\r\n   :\r\n")
  expect station.name == "Dock" and station.areas.size == 1
}

test "a mistake in a drawing is refused, with its position" {
  expect mistake_in("Up : ==é==") == "line 3, column 8: \"é\" isn't a mark of a sketch"
  expect mistake_in("Up : =(A") == "line 3, column 7: this bracket has no ) after it"
  expect mistake_in("Up : (A= =(B)")
    == "line 3, column 6: this bracket isn't closed before the next mark"
  expect mistake_in("Up : ( )") == "line 3, column 6: these brackets are empty"
  expect mistake_in("Up : =\t=") == "line 3, column 7: tabs and control characters aren't allowed"
  expect mistake_in("   : ==") == "line 3, column 6: a floor needs its name before the colon"
  expect mistake_in("Up : =\nUP : =") == "line 4, column 1: this sketch already has a floor UP"
  expect mistake_in("Up : (Hall) (hall)")
    == "line 3, column 13: hall is already the name of the place at line 3, column 6"
}

test "a mistake in a statement is refused" {
  expect mistake_in_file("") == "line 1, column 1: the file needs a line such as: station Riverside"
  expect mistake_in_file("station A\nUp : =")
    == "line 2, column 1: a drawing needs a line above it such as: sketch Main hall"
  expect mistake_in("") == "line 1, column 1: no floor is drawn"
  expect mistake_in("station B") == "line 3, column 1: the station already has a name"
  expect mistake_in("sketch") == "line 3, column 1: expected a line such as: sketch Main hall"
  expect mistake_in("sides west") == "line 3, column 1: expected a line such as: sides west east"
  expect mistake_in_file("sides west east")
    == "line 1, column 1: sides has to come once, between a sketch line and its drawing"
  expect mistake_in("Up ===").starts_with("line 3, column 1: a line either begins with one of")
}

const ramp_and_gate = "1 : =[G]=\n  :     /R\n2 :     =\n"

test "a measurement may come before or after its equipment" {
  [gate, ramp] =
    drawn("width g 60cm\n{ramp_and_gate}slope R 1:12").equipment else panic("two are drawn")
  expect gate.width == Width { cm: 60 } and gate.slope is none
  expect ramp.slope == Slope { run: 12 } and ramp.width is none
}

test "a doubtful measurement is refused" {
  expect mistake_in(ramp_and_gate + "width G 900")
    == "line 6, column 1: expected a line such as: width G1 90cm"
  expect mistake_in(ramp_and_gate + "width H 90cm") == "line 6, column 1: nothing is tagged H"
  expect mistake_in(ramp_and_gate + "slope G 1:12") == "line 6, column 1: gate G isn't a ramp"
  expect mistake_in(ramp_and_gate + "width G 90cm\nwidth G 60cm")
    == "line 7, column 1: gate G already has a width"
  expect mistake_in(ramp_and_gate + "slope R 1:8\nslope R 1:20")
    == "line 7, column 1: ramp R already has a slope"
}

test "a place can be an entrance, a platform or both, but has to be drawn" {
  station = drawn("entrance a\nentrance B\nplatform b\nplatform b\n1 : (A)(B)(C)")
  expect station.places.map(place => place.roles) == [[:entrance], [:entrance, :platform], []]
  expect mistake_in("1 : (A)\nplatform B") == "line 4, column 1: no place (B) is drawn"
}

const harbour: Str = embed "../examples/harbour-road.station"

test "a damaged file is read or refused, and never crashes" (changes: List<(u16, u8)>) {
  symbols = " =<>|+#^v/\\()[]\{}:A1\né".char_list()
  var chars = harbour.char_list()
  for (position, symbol) in changes.first_items(3) {
    chars[Int(position) % chars.size] = symbols[Int(symbol) % symbols.size]
  }

  _ = mistake_in_file(chars.map(char => "{char}").join(""))
}

test "no one mark in a drawing crashes the reader, wherever it's put" {
  drawing = "1 : (a)<+======[G]=\{P} \{P}\n  :     |A  #S\n2 : ====|>====\n"
  expect mistake_in(drawing) == "no mistake"
  for at in 0..drawing.size {
    for symbol in " =<>|+#^v/()[]\{}:A\né".chars {
      _ = mistake_in("{drawing[..at]}{symbol}{drawing[at + 1..]}")
    }
  }
}

test "sides that were meant for another sketch can't turn this one around" {
  expect mistake_in("{each("sides west east", "1 : =")}\nsides east west")
    == "line 4, column 1: sides has to come once, between a sketch line and its drawing"
}

test "a statement that ends with a colon isn't taken for an empty floor" {
  line = each("platform a:", "sketch Annex:", "  width G 60cm : ")
  expect mistake_in("1 : (a)[G]=\n{line}")
    == "line 4, column 1: a statement has no colon at its end"
}

test "no statement is lost by a colon after it, however it's written" {
  // A file that loses its station line is refused for having no name.
  keyword = each(Keyword.all.filter(other => other != :station))
  drawing = "1 : (High Street)[G1](Platform 1)\n  :  /R1\n2 : ===\n"
  word = each(keyword.name, keyword.name.upper_ascii())
  line = "{each("", " ")}{word}{each(" ", "  ", "\u{a0}")}{keyword.example}"
  ending = each(":", " : ", ": (north side)", " :  (new) ")
  expect mistake_in(drawing + line + ending)
    == "line 6, column 1: a statement has no colon at its end"
}

test "a floor may still be named like a statement" {
  expect area_labels("platform level : (a)") == ["a (platform level)"]
  row = each("Platform : (b)", "Entrance hall : (Hall)", "Station hall : (b)", "Entrance a : (b)=")
  expect area_labels("1 : (a)\n{row}").size == 2
}

fn empty_floor_at(line: Int, name: Str) -> Text {
  "line {line}, column 1: nothing is drawn on floor {name}. Draw it, or correct or remove this line"
}

test "a name with nothing drawn is refused, whatever it is and whatever blanks are around it" {
  name = each("Annex", "North  WING", "widht G 60cm", "2", "地上", "Exit:B", "(a)", "===", "|")
  row = "{each("", "  ", "\u{a0}")}{name}{each("", "  ", "\u{a0}")}:{each("", " ", "    ")}"
  expect mistake_in("1 : (a)\n{row}{each("", "\n", "\r\n")}") == empty_floor_at(4, name)
}

test "a name with nothing drawn is refused, wherever it stands" {
  var lines = harbour.lines()
  first_sketch = lines.find_where(line => line.starts_with("sketch")) else panic("it has sketches")
  row = each(0..=lines.size)
  lines.insert(row, "Annex:")
  expected = if row > first_sketch {
    empty_floor_at(row + 1, "Annex")
  } else {
    "line {row + 1}, column 1: a drawing needs a line above it such as: sketch Main hall"
  }

  expect mistake_in_file(lines.join("\n")) == expected
}

test "an empty floor doesn't hide another mistake in its own line, or in a line above it" {
  expect mistake_in("Up : =\nUP :") == "line 4, column 1: this sketch already has a floor UP"
  expect mistake_in("Platform level :") == "line 3, column 1: a statement has no colon at its end"
  expect mistake_in("Up : \t") == "line 3, column 6: tabs and control characters aren't allowed"
  expect mistake_in("Up : \u{a0}") == "line 3, column 6: \"\u{a0}\" isn't a mark of a sketch"
  expect mistake_in("Up : ?\nRoof :") == "line 3, column 6: \"?\" isn't a mark of a sketch"
  expect mistake_in("Roof :\nAttic :\nUp : ?") == empty_floor_at(3, "Roof")
}

test "a doubtful row is settled after every line and place, and before roles and equipment" {
  doubtful = "1 : (a)\nplatform a: (north)\n"
  expect mistake_in(doubtful + "Roof :") == empty_floor_at(5, "Roof")
  expect mistake_in(doubtful + "2 : (a)").starts_with("line 5, column 5: a is already the name")
  expect mistake_in(doubtful + each("platform b", "2 : <", "entrance a: (south)"))
    == "line 4, column 1: a statement has no colon at its end"
}

test "one mark that passes is enough for a floor" {
  expect drawn("1 : <|A\n2 :  |\n3 : <|").equipment[0].passes == ["2"]
  mark = each("#", "^", "v", "/", "\\")
  expect drawn("1 : =\n  : {mark}A\n2 : {mark}\n3 : =").equipment.size == 1
}

test "a row with no name and nothing drawn is a gap" {
  gap = each(":", "  :", "  :    ", "\u{a0} : ")
  expect area_labels("1 : (a)\n{gap}\n{gap}\n2 : (b)") == ["a (1)", "b (2)"]
}

test "a heading with a remark can't be told from a floor with one place" {
  expect area_labels("1 : (a)\nAnnex: (north wing)") == ["a (1)", "north wing (Annex)"]
}

test "the two sides need different names, or no heading could be followed" {
  expect mistake_in("sides west {each("west", "West")}")
    == "line 3, column 1: the two sides need different names"
}
