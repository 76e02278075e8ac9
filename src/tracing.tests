import ./drawings { drawn, mistake_in }

// A line for each piece of equipment, with the places that it stops at.
fn traced(drawing: Str) -> List<Text> {
  station = drawn(drawing)
  station.equipment.map(piece => {
    stops = piece.stops.map(stop => {
      door = if stop.door is some(side) { " {side.name}" } else { "" }
      station.areas[stop.area].place_names.join("/") + door
    })

    "{piece.name()}: {stops.join(", ")}"
  })
}

test "an elevator serves only the sides and floors that have a door" {
  drawing = """
    Top    : (a)<|=(b)
           :     |A
    Middle : (c)=|=(d)
    Low    : (e)<|>(f)
    Bottom : (g)=|>(h)
    """
  expect traced(drawing) == ["elevator A: a left, e left, f right, h right"]
  expect drawn(drawing).equipment[0].passes == ["Middle"]
}

test "a floor can go around a shaft, with a door or without one" {
  drawing = """
    Top    : (a)<+=(b)
           :     |A
    Middle : (c)=+=(d)
           :     |A
    Bottom : (e)=+>(f)
    """
  expect traced(drawing) == ["elevator A: a/b left, e/f right"]
  expect drawn(drawing).areas.size == 3
}

test "elevators that touch keep their own doors" {
  expect traced("""
    Top    : (a)<||>(b)<|
           :     ||B    |C
    Bottom : (c)<||>(d)<|
           :     |
           :     |A
    """)
    == ["elevator A: a left, c left", "elevator B: b right, d right", "elevator C: b left, d left"]
}

test "a gap ends a shaft" {
  expect traced("1 : (a)<|A\n2 : (b)<|\n  :\n3 : (c)<|B\n4 : (d)<|")
    == ["elevator A: a left, b left", "elevator B: c left, d left"]
  expect mistake_in("1 : <|A\n2 : <|\n\n3 : <|\n4 : <|")
    == "line 6, column 6: this line needs a tag right after one of its marks, as in |A"
}

test "a doubtful elevator is refused" {
  expect mistake_in("1 : <|A\n2 : >|")
    == "line 3, column 6: elevator A needs doors on two floors or more"
  expect mistake_in("1 : <|A\n2 : <|\n3 : >|")
    == "line 5, column 5: a door has to point away from a shaft that it touches, as in <| or |>"
  expect mistake_in("1 : <|A\n2 : <|B") == "line 4, column 6: this line is tagged both A and B"
  expect mistake_in("1 : <| A\n2 : <|")
    == "line 3, column 8: the tag A has to come right after a line, as in |A"
  expect mistake_in("1 : <|A <|A\n2 : <|  <|")
    == "line 3, column 10: A is already the tag of what's at line 3, column 6"
  expect mistake_in("1 : <|A\n  : <|")
    == "line 4, column 5: a floor needs its name before the colon"
}
