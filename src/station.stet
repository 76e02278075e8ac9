// A station, as it's recovered from its sketches.
import ./mistakes { Position }

pub data Sketch { name: Text }

// An unbroken stretch of one floor. Anyone can get from any part of it to any other.
pub data Area { sketch: Size, floor: Text, at: Position, place_names: List<Text> = [] }

// A named point in an area.
pub data Place { name: Text, area: Size, column: Size }

pub data Station { name: Text, sketches: List<Sketch>, areas: List<Area>, places: List<Place> }

// Tells this area from every other, even if it has no name.
pub fn Area.label(self) -> Text {
  if @place_names.is_empty() { return "the area on {@floor} at {@at}" }
  "{@place_names.join(" / ")} ({@floor})"
}
