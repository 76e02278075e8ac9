// Lists what was recovered from the sketches, so that the team can check it against the station.
import ./station { Equipment, Station }

pub fn describe(station: Station) -> Text {
  var text = "{station.name}\n", latest_sketch: Size? = none
  for area in station.areas {
    if latest_sketch != area.sketch {
      text.add("\nAreas in {station.sketches[area.sketch].name}:\n")
      latest_sketch = area.sketch
    }

    text.add("- {area.label()}\n")
  }

  for equipment in station.equipment { text.add("\n" + describe_equipment(station, equipment)) }

  text
}

fn describe_equipment(station: Station, equipment: Equipment) -> Text {
  var text = equipment.name()
  if equipment.width is some(width) { text.add(", {width} wide") }
  if equipment.slope is some(slope) { text.add(", slope {slope}") }
  text.add(":\n")

  for stop in equipment.stops {
    text.add("- {station.areas[stop.area].label()}")
    if stop.door is some(side) {
      text.add(", {station.sketch_of(stop.area).name_of(side)} door")
    }

    if not stop.can_leave { text.add(", way in only") }
    if not stop.can_enter { text.add(", way out only") }
    text.add("\n")
  }

  for floor in equipment.passes { text.add("- no door on {floor}\n") }

  text
}
