// Puts a route into words.
import ./as_drawn
import ./banks
import ./conditions { Needs }
import ./search { Leg, Route }
import ./station { Equipment, Place, Sketch, Station, Stop }

spec fn sketch_at(station: Station, area: Size) -> Sketch? {
  station.sketches.get((try station.areas.get(area)).sketch)
}

// The words name the side of the page that `to_column` lies on, as this area's sketch calls it.
spec fn heading(station: Station, area: Size, from_column: Size, to_column: Size) -> [u8] {
  if to_column == from_column { return "Go to " }

  sketch = sketch_at(station, area) else return []
  if to_column > from_column { "Go {sketch.right} to " } else { "Go {sketch.left} to " }
}

// A floor that's higher on the page is up.
spec fn climb(station: Station, leg: Leg) -> [u8] {
  area = station.areas.get(leg.exit.area) else return []
  if leg.exit.at.row < leg.entry.at.row { "up to {area.floor}" } else { "down to {area.floor}" }
}

spec fn is_left_door(station: Station, stop: Stop) -> Bool {
  as_drawn.mark_at(station.drawing, stop.at.row, stop.at.column) == :left_door
}

// The doors are the ones that are drawn where the passenger gets on and off.
spec fn ride(station: Station, leg: Leg) -> [u8] {
  sketch = sketch_at(station, leg.entry.area) else return []
  entry = if is_left_door(station, leg.entry) { sketch.left } else { sketch.right }
  exit = if is_left_door(station, leg.entry) == is_left_door(station, leg.exit) {
    "same"
  } else {
    "opposite"
  }

  move = if leg.entry.at.row == leg.exit.at.row {
    "stay on this floor".bytes
  } else {
    "ride ".bytes + climb(station, leg)
  }

  "Enter by its {entry} door, ".bytes + move + ", and leave by the {exit} door.".bytes
}

spec fn slope_warning(ramp: Equipment) -> [u8] {
  slope = ramp.slope else return ". Its slope isn't recorded."
  ". Its slope is 1:{slope.run}."
}

spec fn gate_warning(station: Station, leg: Leg, wider: Size?) -> [u8] {
  gate = station.equipment.get(leg.equipment) else return []
  index = wider else return []
  widest = station.equipment.get(index) else return []
  width = widest.width else return []
  own = if gate.width is some(known) {
    " It is {known} wide.".bytes
  } else {
    " Its width isn't recorded.".bytes
  }

  own + " Gate {widest.tag}, which is {width} wide, can't be used.".bytes
}

spec fn tells_how(station: Station, leg: Leg, step_free: Bool, words: [u8]) -> Bool {
  opaque
  piece = station.equipment.get(leg.equipment) else return false
  match piece.kind {
    :elevator => words.ends_with(ride(station, leg))
    :ramp if step_free => words.ends_with(climb(station, leg) + slope_warning(piece))
    :stairs | :escalator | :ramp => words.ends_with(climb(station, leg) + ['.'])
    :gate if step_free => any wider: Size? {
      banks.is_gate_to_warn_of(station, leg, wider)
        and words.ends_with("Pass through it.".bytes + gate_warning(station, leg, wider))
    }
    :gate => words.ends_with("Pass through it.")
    :passage => true
  }
}

spec fn tells_leg(station: Station, column: Size, leg: Leg, step_free: Bool, step: [u8]) -> Bool {
  opaque
  piece = station.equipment.get(leg.equipment) else return false
  step.starts_with(
    heading(station, leg.entry.area, column, leg.entry.at.column)
      + "{piece.kind.name} {piece.tag}. ".bytes
  ) and tells_how(station, leg, step_free, step)
}

// Where the passenger is standing after `count` legs.
spec fn column_after(route: Route, from: Place, count: Size) -> Size {
  if 0 < count <= route.legs.size { route.legs[count - 1].exit.at.column } else { from.column }
}

// `from` and `to` are in the areas where the route starts and ends.
pub fn describe(station: Station, route: Route, from: Place, to: Place, needs: Needs) -> Text {
  proved require every leg in route.legs { search.is_leg(station, leg) }

  var text = ""
  for index, step in list_steps(station, route, from, to, needs) {
    text.add("{index + 1}. {step}\n")
  }

  text
}

fn list_steps(station: Station, route: Route, from: Place, to: Place, needs: Needs) -> List<Text> {
  proved require every leg in route.legs { search.is_leg(station, leg) }

  // Each leg has a step, with the heading from where the last one let the passenger off, the
  // equipment, up or down, the doors and any warning. The last step heads for the goal.
  claim result.size == route.legs.size + 2
  claim every index, leg in route.legs {
    tells_leg(station, column_after(route, from, index), leg, needs.step_free, result[index + 1])
  }

  claim result[result.size - 1]
    == heading(station, to.area, column_after(route, from, route.legs.size), to.column)
      + "{to.name}.".bytes

  var steps: List<Text> = ["Start at {from.name} ({station.areas[from.area].floor})."]
  var column = from.column
  for at, leg in route.legs {
    invariant steps.size == at + 1 and column == column_after(route, from, at)

    steps.push(
      if needs.step_free {
        describe_step_free_leg(station, column, leg)
      } else {
        describe_leg(station, column, leg)
      }
    )

    column = leg.exit.at.column
  }

  steps.push("{walk_to(station, to.area, column, to.column)} {to.name}.")
  steps
}

fn describe_leg(station: Station, column: Size, leg: Leg) -> Text {
  proved require search.is_leg(station, leg)
  claim tells_leg(station, column, leg, false, result)

  walk = walk_to(station, leg.entry.area, column, leg.entry.at.column)
  "{walk} {station.equipment[leg.equipment].name()}. {how_to_use(station, leg)}"
}

// Someone who can't manage steps is also told a ramp's slope, and of a wider gate.
fn describe_step_free_leg(station: Station, column: Size, leg: Leg) -> Text {
  proved require search.is_leg(station, leg)
  claim tells_leg(station, column, leg, true, result)

  step = describe_leg(station, column, leg)
  piece = station.equipment[leg.equipment]
  match piece.kind {
    :ramp => "{step} {describe_slope(piece)}"
    :gate => "{step}{warn_of_wider_gate(station, leg)}"
    :elevator | :escalator | :stairs | :passage => step
  }
}

fn walk_to(station: Station, area: Size, from_column: Size, to_column: Size) -> Text {
  if from_column == to_column { return "Go to" }

  heading = station.sketch_of(area).name_of(if to_column < from_column { :left } else { :right })
  "Go {heading} to"
}

fn how_to_use(station: Station, leg: Leg) -> Text {
  proved require search.is_leg(station, leg)
  claim tells_how(station, leg, false, result)

  match station.equipment[leg.equipment].kind {
    :elevator => how_to_ride(station, leg)
    :ramp => "Follow it {change_of_floor(station, leg)}."
    :escalator => "Ride it {change_of_floor(station, leg)}."
    :stairs => "Take them {change_of_floor(station, leg)}."
    :gate => "Pass through it."
    :passage => "Follow it to its other end, in {station.sketch_of(leg.exit.area).name}."
  }
}

// Someone who can't turn around in the car needs to know whether the same door will open.
fn how_to_ride(station: Station, leg: Leg) -> Text {
  side = leg.entry.door else panic("an elevator only stops at doors")
  entry = station.sketch_of(leg.entry.area).name_of(side)
  ride = if leg.entry.at.row == leg.exit.at.row {
    "stay on this floor"
  } else {
    "ride {change_of_floor(station, leg)}"
  }

  exit = if leg.exit.door == side { "same" } else { "opposite" }
  "Enter by its {entry} door, {ride}, and leave by the {exit} door."
}

fn describe_slope(ramp: Equipment) -> Text {
  slope = ramp.slope else return "Its slope isn't recorded."
  "Its slope is {slope}."
}

// A step-free route has the widest gate that can be used, so any that's wider can't be.
fn warn_of_wider_gate(station: Station, leg: Leg) -> Text {
  proved require search.is_leg(station, leg), station.equipment[leg.equipment].kind == :gate

  widest = station.equipment[banks.index_of_wider_drawn_gate(station, leg) else return ""]
  width = widest.width else panic("a gate is only wider if it has a width")
  own = match station.equipment[leg.equipment].width {
    some(known) => "It is {known} wide."
    none => "Its width isn't recorded."
  }

  " {own} Gate {widest.tag}, which is {width} wide, can't be used."
}

fn change_of_floor(station: Station, leg: Leg) -> Text {
  way = if leg.exit.at.row < leg.entry.at.row { "up" } else { "down" }
  "{way} to {station.areas[leg.exit.area].floor}"
}
