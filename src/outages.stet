// Reads what's closed today. A name that isn't known is refused, since passing over a slip of the
// keys would leave the real equipment open.
import unicode
import ./mistakes { Mistake }
import ./station { Station }

// Why each piece of equipment is closed, by its tag. The reason is empty if nobody gave one.
pub type Outages = Map<Text, Text>

pub data UnknownEquipment { name: Text }

pub UnknownEquipment is Shown {
  fn text(self) -> Text { "the station has no equipment called \"{@name}\"" }
}

// Closes everything in a list such as "A, escalator E1".
pub fn close(edit outages: Outages, station: Station, names: Str, reason: Str = "") {
  for part in names.split(',') {
    name = unicode.trim(part)
    piece = station.find_equipment(name) else fail UnknownEquipment { name }
    edit known_reason = outages.get_or_insert(piece.tag, "")
    if known_reason.is_empty() { known_reason = reason }
  }
}

// Each line of the file is a list of names, and then perhaps a colon and a reason.
pub fn close_listed(edit outages: Outages, station: Station, source: Str) {
  for row, line in source.lines() {
    mistakes.check_printable(row, line)
    if mistakes.is_blank_or_comment(line) { continue }

    (names, reason) = line.cut(':')
    close(edit outages, station, names, unicode.trim(reason else "")) catch unknown {
      fail Mistake.in_row(row, "{unknown}")
    }
  }
}
