// Helpers for tests that draw a station.
import ./conditions { Conditions, Needs }
import ./reader
import ./station { Place, Station }

// The drawing starts on line 3.
const heading = "station Test\nsketch Main\n"

pub const step_free = Conditions { needs: Needs { step_free: true } }

pub fn drawn(drawing: Str) -> Station { reader.read_station(heading + drawing) }

// Many drawings mark a journey's start with (a), and its goal with (b).
pub fn places_a_and_b(station: Station) -> (Place, Place) {
  a = station.find_place("a") else panic("a is drawn")
  b = station.find_place("b") else panic("b is drawn")
  (a, b)
}

pub fn mistake_in_file(source: Str) -> Text {
  _ = reader.read_station(source) catch e { return "{e.at}: {e.message}" }
  "no mistake"
}

pub fn mistake_in(drawing: Str) -> Text { mistake_in_file(heading + drawing) }
