// Lists what was recovered from the sketches, so that the team can check it against the station.
import ./station { Station }

pub fn describe(station: Station) -> Text {
  var text = "{station.name}\n", latest_sketch: Size? = none
  for area in station.areas {
    if latest_sketch != area.sketch {
      text.add("\nAreas in {station.sketches[area.sketch].name}:\n")
      latest_sketch = area.sketch
    }

    text.add("- {area.label()}\n")
  }

  text
}
