// Helpers for tests that draw a station.
import ./reader
import ./station { Station }

// The drawing starts on line 3.
const heading = "station Test\nsketch Main\n"

pub fn drawn(drawing: Str) -> Station { reader.read_station(heading + drawing) }

pub fn mistake_in_file(source: Str) -> Text {
  _ = reader.read_station(source) catch e { return "{e.at}: {e.message}" }
  "no mistake"
}

pub fn mistake_in(drawing: Str) -> Text { mistake_in_file(heading + drawing) }
