// Puts a route into words.
import ./search { Leg, Route }
import ./station { Place, Station }

// `from` and `to` are in the areas where the route starts and ends.
pub fn describe(station: Station, route: Route, from: Place, to: Place) -> Text {
  var steps: List<Text> = ["Start at {from.name} ({station.areas[from.area].floor})."]
  var column = from.column
  for leg in route.legs {
    walk = walk_to(station, leg.entry.area, column, leg.entry.at.column)
    steps.push("{walk} {station.equipment[leg.equipment].name()}. {how_to_use(station, leg)}")
    column = leg.exit.at.column
  }

  steps.push("{walk_to(station, to.area, column, to.column)} {to.name}.")

  var text = ""
  for index, step in steps { text.add("{index + 1}. {step}\n") }
  text
}

fn walk_to(station: Station, area: Size, from_column: Size, to_column: Size) -> Text {
  if from_column == to_column { return "Go to" }

  heading = station.sketch_of(area).name_of(if to_column < from_column { :left } else { :right })
  "Go {heading} to"
}

fn how_to_use(station: Station, leg: Leg) -> Text {
  match station.equipment[leg.equipment].kind {
    :elevator => how_to_ride(station, leg)
    :ramp => "Follow it {change_of_floor(station, leg)}."
    :escalator => "Ride it {change_of_floor(station, leg)}."
    :stairs => "Take them {change_of_floor(station, leg)}."
    :gate => "Pass through it."
    :passage => "Follow it to its other end, in {station.sketch_of(leg.exit.area).name}."
  }
}

// Someone who can't turn around in the car needs to know whether the same door will open.
fn how_to_ride(station: Station, leg: Leg) -> Text {
  side = leg.entry.door else panic("an elevator only stops at doors")
  entry = station.sketch_of(leg.entry.area).name_of(side)
  ride = if leg.entry.at.row == leg.exit.at.row {
    "stay on this floor"
  } else {
    "ride {change_of_floor(station, leg)}"
  }

  exit = if leg.exit.door == side { "same" } else { "opposite" }
  "Enter by its {entry} door, {ride}, and leave by the {exit} door."
}

fn change_of_floor(station: Station, leg: Leg) -> Text {
  way = if leg.exit.at.row < leg.entry.at.row { "up" } else { "down" }
  "{way} to {station.areas[leg.exit.area].floor}"
}
