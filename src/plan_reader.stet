// Reads outage files and --closed into a plan. A name that isn't known is refused, since passing
// over a slip of the keys would leave the real equipment open.
import unicode
import ./mistakes { Mistake }
import ./periods { InvalidPeriod, Period }
import ./plans { Outage, Plan }
import ./station { Equipment, Station }

const phrase_ends = ascii_set(",;")

pub data UnknownEquipment { name: Text }

pub UnknownEquipment is Shown {
  fn text(self) -> Text { "the station has no equipment called \"{@name}\"" }
}

// One of the names in a list such as "A, escalator E1" means this equipment.
pub spec fn is_in_list(piece: Equipment, names: Str) -> Bool {
  any part in names.split(',') { piece.is_called(unicode.trim(part)) }
}

// A line that isn't a comment lists this equipment before any bracket or colon, and has this
// period.
pub spec fn is_in_line(piece: Equipment, period: Period, line: Str) -> Bool {
  not line.is_blank()
    and not line.trim().starts_with("//")
    and is_in_list(piece, line.cut(':').0.cut('[').0)
    and read_ending(line) returns ending
    and ending.period == period
}

pub spec fn is_in_file(piece: Equipment, period: Period, source: Str) -> Bool {
  any line in source.lines() { is_in_line(piece, period, line) }
}

// Adds one outage, of everything in a list of names.
pub fn add_list(
  edit plan: Plan,
  station: Station,
  names: Str,
  period: Period = :always,
  reason: Str = "",
) {
  // The plan gains this period for all that's named and for nothing else, and loses nothing.
  claim if succeeds {
    every piece in station.equipment {
      every when: Period {
        plans.lists(plan, piece.tag, when)
          == (plans.lists(old plan, piece.tag, when) or when == period and is_in_list(piece, names))
      }
    }
  }

  // The list is refused exactly when one of its names means nothing.
  claim succeeds == every part in names.split(',') {
    any piece in station.equipment { piece.is_called(unicode.trim(part)) }
  }

  var tags = Set<Text>()
  parts = names.split(',').list()
  for at, part in parts {
    invariant every piece in station.equipment {
      tags.has(piece.tag) == any done in parts[..at] { piece.is_called(unicode.trim(done)) }
    }

    name = unicode.trim(part)
    piece = station.find_equipment(name) else fail UnknownEquipment { name }
    tags.add(piece.tag)
  }

  plan.push(Outage { tags, period, reason })
}

// Adds an outage for each line of a file. A line is a list of names, perhaps a period in brackets,
// and perhaps a colon and a reason. A period is refused unless there's a visit to compare it with.
pub fn add_file(edit plan: Plan, station: Station, source: Str, has_visit: Bool) {
  claim if succeeds {
    every piece in station.equipment {
      every when: Period {
        plans.lists(plan, piece.tag, when)
          == (plans.lists(old plan, piece.tag, when) or is_in_file(piece, when, source))
      }
    }
  }

  lines = source.lines()
  for row, line in lines {
    invariant every piece in station.equipment {
      every when: Period {
        plans.lists(plan, piece.tag, when)
          == (plans.lists(old plan, piece.tag, when)
            or any done in lines[..row] { is_in_line(piece, when, done) })
      }
    }

    mistakes.check_printable(row, line)
    if mistakes.is_blank_or_comment(line) { continue }

    ending = read_ending(line) catch invalid { fail Mistake.in_row(row, "{invalid}") }
    if find_second_outage(station, ending.reason) is some(name) {
      fail Mistake.in_row(
        row,
        "{name} is in this line's reason, and so would stay open. "
          + "Give it a line of its own, or reword the reason",
      )
    }

    add_list(
      edit plan,
      station,
      names_in(line),
      ending.period,
      unicode.trim(ending.reason),
    ) catch unknown {
      fail Mistake.in_row(row, "{unknown}")
    }

    if ending.period != :always and not has_visit {
      fail Mistake.in_row(row, "this outage has a period, so give the time of the visit with --at")
    }
  }
}

fn names_in(line: Str) -> Str { line.cut(':').0.cut('[').0 }

// What follows a line's names.
pub data Ending { period: Period, reason: Str }

// A period has colons of its own, and a reason may have brackets, so what matters is which of the
// two comes first.
pub fn read_ending(line: Str) -> Ending {
  claim if not line.cut(':').0.has('[') { succeeds and result.period == :always }

  (before_colon, after_colon) = line.cut(':')
  if not before_colon.has('[') {
    return Ending { period: :always, reason: after_colon else "" }
  }

  (period, some(rest)) = line[names_in(line).size + 1..].cut(']') else fail InvalidPeriod.form
  (gap, reason) = rest.cut(':')
  if not unicode.trim(gap).is_empty() { fail InvalidPeriod.form }

  Ending { period: periods.read_period(period), reason: reason else "" }
}

// An outage that's run on to another's line would be read as part of its reason, and its equipment
// would stay open. A reason may mention equipment, so a name only counts where it looks like the
// start of a line. The reason is cut at its commas and semicolons, and the first name that counts
// is returned.
fn find_second_outage(station: Station, reason: Str) -> Text? {
  for phrase in reason.split_in(phrase_ends) {
    name = (name_standing_alone(station, phrase) else name_before_colon(station, phrase))
    if name is not none { return name }
  }

  none
}

// The phrase could be a line itself. It's just a name, with perhaps a well-formed period, and
// perhaps a colon and a reason, as in "S1" or "stairs S1: wet paint".
fn name_standing_alone(station: Station, phrase: Str) -> Text? {
  name = if reads_as_a_line(phrase) { names_in(phrase) } else { phrase.cut(':').0 }
  (try station.find_equipment(unicode.trim(name))).name()
}

// A tag is among the words that lead up to a colon, as in "flooded. S1 (north): wet paint".
fn name_before_colon(station: Station, phrase: Str) -> Text? {
  for heading in headings_in(phrase) {
    words = words_in(heading)
    for at, word in words {
      piece = station.find_equipment(word) else continue
      if is_meant_as_tag(word, piece.tag, is_next_to_colon: at == words.size - 1) {
        return piece.name()
      }
    }
  }

  none
}

// A word that matches a tag in another case may be an ordinary one, as in "a part is due: Monday".
// So it has to be written just as the tag is, or else stand where a line's name would.
fn is_meant_as_tag(word: Str, tag: Str, is_next_to_colon: Bool) -> Bool {
  is_written_as_tag = word == tag
  is_written_as_tag or is_next_to_colon
}

fn reads_as_a_line(phrase: Str) -> Bool {
  _ = read_ending(phrase) catch _ { return false }
  true
}

// What comes before each colon, apart from one that a digit follows, as in 14:00.
fn headings_in(phrase: Str) -> List<Str> {
  var headings = List<Str>(), start: Size = 0
  for at, byte in phrase.bytes {
    if byte == ':' and phrase.get(at + 1) is not some('0'..='9') {
      headings.push(phrase[start..at])
      start = at + 1
    }
  }

  headings
}

// The runs of letters and digits.
fn words_in(text: Str) -> List<Text> {
  var spaced = ""
  for char in text.chars {
    spaced.push_char(if unicode.is_letter(char) or char.is_digit() { char } else { ' ' })
  }

  spaced.words().map(word => "{word}")
}
