import ./drawings { drawn, mistake_in }

// A line for each piece of equipment, with the places that it stops at.
fn traced(drawing: Str) -> List<Text> {
  station = drawn(drawing)
  station.equipment.map(piece => {
    stops = piece.stops.map(stop => {
      door = if stop.door is some(side) { " {side.name}" } else { "" }
      way = if not stop.can_leave { " in" } else if not stop.can_enter { " out" } else { "" }
      station.areas[stop.area].place_names.join("/") + door + way
    })

    "{piece.name()}: {stops.join(", ")}"
  })
}

test "an elevator serves only the sides and floors that have a door" {
  drawing = """
    Top    : (a)<|=(b)
           :     |A
    Middle : (c)=|=(d)
    Low    : (e)<|>(f)
    Bottom : (g)=|>(h)
    """
  expect traced(drawing) == ["elevator A: a left, e left, f right, h right"]
  expect drawn(drawing).equipment[0].passes == ["Middle"]
}

test "a floor can go around a shaft, with a door or without one" {
  drawing = """
    Top    : (a)<+=(b)
           :     |A
    Middle : (c)=+=(d)
           :     |A
    Bottom : (e)=+>(f)
    """
  expect traced(drawing) == ["elevator A: a/b left, e/f right"]
  expect drawn(drawing).areas.size == 3
}

test "elevators that touch keep their own doors" {
  expect traced("""
    Top    : (a)<||>(b)<|
           :     ||B    |C
    Bottom : (c)<||>(d)<|
           :     |
           :     |A
    """)
    == ["elevator A: a left, c left", "elevator B: b right, d right", "elevator C: b left, d left"]
}

test "a gap ends a shaft" {
  expect traced("1 : (a)<|A\n2 : (b)<|\n  :\n3 : (c)<|B\n4 : (d)<|")
    == ["elevator A: a left, b left", "elevator B: c left, d left"]
  expect mistake_in("1 : <|A\n2 : <|\n\n3 : <|\n4 : <|")
    == "line 6, column 6: this line needs a tag right after one of its marks, as in |A"
}

test "a doubtful elevator is refused" {
  expect mistake_in("1 : <|A\n2 : >|")
    == "line 3, column 6: elevator A needs doors on two floors or more"
  expect mistake_in("1 : <|A\n2 : <|\n3 : >|")
    == "line 5, column 5: a door has to point away from a shaft that it touches, as in <| or |>"
  expect mistake_in("1 : <|A\n2 : <|B") == "line 4, column 6: this line is tagged both A and B"
  expect mistake_in("1 : <| A\n2 : <|")
    == "line 3, column 8: the tag A has to come right after a line, as in |A"
  expect mistake_in("1 : <|A <|A\n2 : <|  <|")
    == "line 3, column 10: A is already the tag of what's at line 3, column 6"
  expect mistake_in("1 : <|A\n  : <|")
    == "line 4, column 5: a floor needs its name before the colon"
}

test "stairs and ramps go both ways, and an escalator goes where it points" {
  expect traced("""
    Top    : (a)=====================
           :  #S1   ^E1  vE2     /R
           :   #    ^     v     /
           :    #   ^      v    \\
    Bottom : (b)=====================
    """)
    == ["stairs S1: a, b", "escalator E1: b in, a out", "escalator E2: a in, b out", "ramp R: a, b"]
}

test "a flight ends at the first floor that it meets" {
  expect traced("1 : (a)\n  :  #S1\n2 : (b)\n  :  #S2\n3 : (c)")
    == ["stairs S1: a, b", "stairs S2: b, c"]
}

test "a flight can go through a gap in a floor, or cross it, without stopping" {
  expect traced("""
    Top    : (a)============
           :     #S     vE
    Middle : (b) # (c)==+=(d)
           :     #      v
    Bottom : (e)============
    """)
    == ["stairs S: a, e", "escalator E: a in, e out"]
}

test "a flight can leave from the end of a floor" {
  expect traced("1 : (a)\n  :    \\R\n2 :     (b)") == ["ramp R: a, b"]
}

const beside_a_floor = "this mark is beside a floor: end the line above or below it, or leave a gap"

test "a doubtful flight is refused" {
  expect mistake_in("1 : ===\n  :  #S\n  :\n2 : ===")
    == "line 4, column 6: the bottom of this line doesn't touch a floor"
  expect mistake_in("1 : = =\n  :  #S\n2 : ===")
    == "line 4, column 6: the top of this line is between two areas"
  expect mistake_in("1 : ===\n  :  #S\n  : # #\n2 : ===")
    == "line 4, column 6: two lines meet here, so move them further apart"
  expect mistake_in("1 : ===\n  : # #S\n  :  #\n2 : ===")
    == "line 4, column 5: this line needs a tag right after one of its marks, as in |A"
  expect mistake_in("1 : =====\n  : #T#S\n  :  #\n2 : ===")
    == "line 5, column 6: two lines meet here, so move them further apart"
  expect mistake_in("1 : ===\n  :  #S\n2 : =#=\n3 : ===") == "line 5, column 6: {beside_a_floor}"
}

test "a ramp whose tag runs into a floor isn't taken to pass that floor" {
  expect mistake_in("""
    Street : (a)=====
           :  /
    Hall   :  /R1(b)=
    Tracks : (c)=====
    """)
    == "line 5, column 11: {beside_a_floor}"
}

test "a flight passes a floor only with a gap on both sides, wherever its tag is written" {
  mark = each("#", "/", "\\", "^", "v")
  tag = each("", "T", "WEST12")
  (left, right) = (each("=", " "), each("", " "))
  floor = each("=", "(b)", "\{P}\{P}")
  drawing = "1 : ===\n  :  {mark}{if tag.is_empty() { "T" } else { "" }}\n"
    + "2 : {left}{mark}{tag}{right}{floor}\n  :  {mark}\n3 : ==="
  expect mistake_in(drawing)
    == if left == " " and right == " " {
      "no mistake"
    } else {
      "line 5, column 6: {beside_a_floor}"
    }
}

test "a line can't change its kind on the way" {
  for (upper, lower) in [("/", "#"), ("^", "v")] {
    expect mistake_in("1 : ===\n  :  {upper}A\n  :  {lower}\n2 : ===")
      == "line 4, column 6: the bottom of this line doesn't touch a floor"
  }
}

test "gates divide a floor, and each may be one-way" {
  expect traced("Hall : (a)[G1> <G2 WIDE](b)")
    == ["gate G1: a in, b out", "gate G2: b in, a out", "gate WIDE: a, b"]
}

test "a passage continues in another sketch" {
  expect traced("Subway : (a)\{P}\nsketch Annex\nStreet : (b)\nsubway : \{P}=(c)")
    == ["passage P: a, c"]
}

test "floors of one name in two sketches aren't joined without a passage" {
  station = drawn("Subway : (a)\nsketch Annex\nSubway : (b)")
  expect station.areas.size == 2 and station.equipment.is_empty()
}

test "a doubtful gate or passage is refused" {
  expect mistake_in("1 : =[G] =") == "line 3, column 6: gates need a floor on both sides"
  expect mistake_in("1 : =[<G>]=")
    == "line 3, column 6: \"<G\" isn't a tag of capital letters and digits"
  expect mistake_in("1 : =[G G]=")
    == "line 3, column 6: G is already the tag of what's at line 3, column 6"
  expect mistake_in("1 : \{P}") == "line 3, column 6: passage P needs 2 ends, and has 1"
  expect mistake_in("1 : \{P} \{P} \{P}") == "line 3, column 6: passage P needs 2 ends, and has 3"
  expect mistake_in("1 : \{P}\n2 : \{P}")
    == "line 4, column 6: passage P has to be level, but it joins 1 to 2"
}
