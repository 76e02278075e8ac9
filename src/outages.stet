// Reads what's closed today. A name that isn't known is refused, since passing over a slip of the
// keys would leave the real equipment open.
import unicode
import ./mistakes { Mistake }
import ./station { Equipment, Station }

// Why each piece of equipment is closed, by its tag. The reason is empty if nobody gave one.
pub type Outages = Map<Text, Text>

const phrase_ends = ascii_set(",;")

pub data UnknownEquipment { name: Text }

pub UnknownEquipment is Shown {
  fn text(self) -> Text { "the station has no equipment called \"{@name}\"" }
}

// One of the names in a list such as "A, escalator E1" means this equipment.
pub spec fn is_in_list(piece: Equipment, names: Str) -> Bool {
  any part in names.split(',') { piece.is_called(unicode.trim(part)) }
}

// A line that isn't a comment lists this equipment before any colon.
pub spec fn is_in_line(piece: Equipment, line: Str) -> Bool {
  not line.is_blank() and not line.trim().starts_with("//") and is_in_list(piece, line.cut(':').0)
}

pub spec fn is_in_file(piece: Equipment, source: Str) -> Bool {
  any line in source.lines() { is_in_line(piece, line) }
}

// Closes everything in a list of names.
pub fn close(edit outages: Outages, station: Station, names: Str, reason: Str = "") {
  // All that's named is closed, nothing else is, and nothing is opened again.
  claim if succeeds {
    every piece in station.equipment {
      outages.has(piece.tag) == ((old outages).has(piece.tag) or is_in_list(piece, names))
    }
  }

  // The list is refused exactly when one of its names means nothing.
  claim succeeds == every part in names.split(',') {
    any piece in station.equipment { piece.is_called(unicode.trim(part)) }
  }

  parts = names.split(',').list()
  for at, part in parts {
    invariant every piece in station.equipment {
      outages.has(piece.tag)
        == ((old outages).has(piece.tag)
          or any done in parts[..at] { piece.is_called(unicode.trim(done)) })
    }

    name = unicode.trim(part)
    piece = station.find_equipment(name) else fail UnknownEquipment { name }
    edit known_reason = outages.get_or_insert(piece.tag, "")
    if known_reason.is_empty() { known_reason = reason }
  }
}

// Each line of the file is a list of names, and then perhaps a colon and a reason.
pub fn close_listed(edit outages: Outages, station: Station, source: Str) {
  claim if succeeds {
    every piece in station.equipment {
      outages.has(piece.tag) == ((old outages).has(piece.tag) or is_in_file(piece, source))
    }
  }

  lines = source.lines()
  for row, line in lines {
    invariant every piece in station.equipment {
      outages.has(piece.tag)
        == ((old outages).has(piece.tag) or any done in lines[..row] { is_in_line(piece, done) })
    }

    mistakes.check_printable(row, line)
    if mistakes.is_blank_or_comment(line) { continue }

    (names, reason) = line.cut(':')
    if find_second_outage(station, reason else "") is some(name) {
      fail Mistake.in_row(
        row,
        "{name} is in this line's reason, and so would stay open. "
          + "Give it a line of its own, or reword the reason",
      )
    }

    close(edit outages, station, names, unicode.trim(reason else "")) catch unknown {
      fail Mistake.in_row(row, "{unknown}")
    }
  }
}

// In "A: flooded, S1" or "A: flooded, S1: wet paint", S1 would be read as part of A's reason, and
// would stay open.
fn find_second_outage(station: Station, reason: Str) -> Text? {
  for phrase in reason.split_in(phrase_ends) {
    if station.find_equipment(unicode.trim(phrase.cut(':').0)) is some(piece) {
      return piece.name()
    }

    for heading in headings_in(phrase) {
      words = words_in(heading)
      for at, word in words {
        piece = station.find_equipment(word) else continue

        // The first word of "a part is due: Monday" doesn't mean elevator A.
        if word == piece.tag or at == words.size - 1 { return piece.name() }
      }
    }
  }

  none
}

// What comes before each colon, apart from one that a digit follows, as in 14:00.
fn headings_in(phrase: Str) -> List<Str> {
  var headings = List<Str>(), start: Size = 0
  for at, byte in phrase.bytes {
    if byte == ':' and phrase.get(at + 1) is not some('0'..='9') {
      headings.push(phrase[start..at])
      start = at + 1
    }
  }

  headings
}

// The runs of letters and digits.
fn words_in(text: Str) -> List<Text> {
  var spaced = ""
  for char in text.chars {
    spaced.push_char(if unicode.is_letter(char) or char.is_digit() { char } else { ' ' })
  }

  spaced.words().map(word => "{word}")
}
