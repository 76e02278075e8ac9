// Catches a statement that's mistyped so that it has the form of a row, such as "sketch Annex:".
// Taken for a floor it would be passed over, and a sketch, a platform or a width would be lost.
//
// There are three guards. A file's first mistake is the one that's reported, so they win in this
// order:
//
// 1. `judge_row` catches a row that begins with a keyword. It comes before the row's name is
//    compared with other floors', and before its marks are read.
// 2. `check_floor_is_drawn` catches any other name with nothing after it, such as "Annex:". It's
//    the last check of its line.
// 3. `check_doubtful_rows` settles the rows that `judge_row` couldn't. It needs all the places, so
//    it comes after the checks of every line, and after the places are found to have different
//    names.
//
// A row that passes all three is a floor, even "Annex: (north wing)", as README.md warns.
import unicode
import ./grid { Row }
import ./keywords { Keyword }
import ./mistakes { Mistake }
import ./station { Place }

pub type Verdict = row | statement | statement_if_drawn(place: Text)

// Takes what's before a row's colon and what's after it, both trimmed. A statement may have been
// given a colon, and perhaps a remark in brackets, which looks like a place.
pub fn judge_row(name: Str, drawing: Str) -> Verdict {
  word = unicode.words(name).first() else return :row
  keyword = Keyword.from_name(word.lower_ascii()) else return :row
  if drawing.is_empty() { return :statement }

  remark = lone_place(drawing) else return :row
  match keyword {
    :sketch | :sides | :width | :slope => :statement

    // Real floors begin with these words too. One may be named for its own place, as in
    // "Entrance hall : (Hall)". Otherwise it's a statement if it names a place that's drawn.
    :entrance | :platform => {
      place = unicode.trim(name[word.size..])
      if unicode.name_key(place) == unicode.name_key(remark) {
        :row
      } else {
        :statement_if_drawn(place)
      }
    }

    // A file that loses its station line is refused anyway, for having no name.
    :station => :row
  }
}

// What's in the brackets, if they're all that is drawn.
fn lone_place(drawing: Str) -> Str? {
  (name, after) = (try drawing.strip_prefix("(")).cut(')')
  if after == "" { name } else { none }
}

// A Grid makes this check itself, so that it can claim that it has no empty floor.
pub fn check_floor_is_drawn(at: Size, row: Row) {
  if row.floor is some(floor) and row.cells.all(cell => cell.mark == :blank) {
    fail Mistake.in_row(
      at,
      "nothing is drawn on floor {floor}. Draw it, or correct or remove this line",
    )
  }
}

// The place of each row whose verdict was `statement_if_drawn`, in the order of the file.
pub type DoubtfulRows = Map<Size, Text>

pub fn check_doubtful_rows(rows: DoubtfulRows, places: [Place]) {
  drawn = Set.of(places.map(place => unicode.name_key(place.name)))
  for row, name in rows {
    if drawn.has(unicode.name_key(name)) { fail stray_colon(row) }
  }
}

pub fn stray_colon(row: Size) -> Mistake {
  Mistake.in_row(row, "a statement has no colon at its end")
}
