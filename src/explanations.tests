import ./conditions { Needs }
import ./drawings { drawn, places_a_and_b, step_free }
import ./measures { Slope, Width }

// Why there's no route from the place a to the place b.
fn explained(drawing: Str, conditions: Conditions) -> List<Text> {
  station = drawn(drawing)
  (from, to) = places_a_and_b(station)
  explain(station, conditions, Journey { starts: [from.area], goals: [to.area] })
}

test "only what stands between the passenger and the goal is named" {
  drawing = """
    1 : (a)=======<|
      :  #S1       |A
    2 : (hall)====<|
      :  #S2   #S3
    3 : (shop) (landing)
      :          #S4
    4 :        (b)===
    """
  expect explained(drawing, step_free)
    == ["Access ends at hall (2):", "- stairs S3 to landing (3): not step-free"]
}

test "every place where access ends is named, with all the reasons" {
  drawing = """
    1 : (a)===[G]==(c)<|
      :  ^E            |A
    2 : (b)===========<+>
    """
  conditions = Conditions { ..step_free, closed: Map.of_pairs([("A", "flooded"), ("E", "")]) }
  expect explained(drawing, conditions) == [
    "Access ends at a (1):",
    "- escalator E to b (2): not step-free, closed, only goes the other way",
    "Access ends at c (1):",
    "- elevator A to b (2): closed (flooded)",
  ]
}

test "a measurement that blocks the way is given, and so is a missing one" {
  drawing = """
    width G1 60cm
    slope R1 1:8
    1 : =======(a)[G1 G2](c)
      : /R1 /R2 #S        /R3
    2 : ========(b)=========
    """
  needs = Needs { avoids: [:stairs], width: Width { cm: 70 }, steepest: Slope { run: 12 } }
  expect explained(drawing, Conditions { needs })[1..] == [
    "- gate G1 to c (1): only 60cm wide",
    "- gate G2 to c (1): no width is recorded",
    "- ramp R1 to b (2): too steep at 1:8",
    "- ramp R2 to b (2): no slope is recorded",
    "- stairs S to b (2): to be avoided",
  ]
}

test "a floor that a shaft only passes is out of reach" {
  expect explained("1 : (a)<|A\n2 : (b)=|\n3 : (c)<|", Conditions {}) == [
    "Access ends because nothing in the sketches leads to b (2) from:",
    "- a (1)",
    "- c (3)",
    "The shaft of elevator A passes 2, but has no door there.",
  ]
}

test "nobody is told that nothing leads on from the top of some stairs" {
  expect explained("1 : (a)\n  :  #S\n2 : (c) (b)", step_free)
    == ["Access ends because nothing in the sketches leads to b (2) from:", "- a (1)"]
}
