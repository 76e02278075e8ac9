// Says where a file that a person wrote is wrong, and why.
import unicode

// Both count from 0. A column is a cell on the screen, so a wide character takes two.
pub data Position { row: Size, column: Size }

pub Position is Shown {
  fn text(self) -> Text { "line {@row + 1}, column {@column + 1}" }
}

pub data Mistake { at: Position, message: Text }

pub fn Mistake.new(at: Position, message: Str) -> Mistake { Mistake { at, message } }

// A mistake in a line as a whole.
pub fn Mistake.in_row(row: Size, message: Str) -> Mistake {
  Mistake(Position { row, column: 0 }, message)
}

// A tab could be any width, a lone carriage return could hide a line in a comment, and names are
// printed later.
pub fn check_printable(row: Size, line: Str) {
  for (offset, char) in unicode.char_indices(line) {
    if char == '\t' or char.is_unsafe_to_print() {
      at = Position { row, column: unicode.display_width(line[..offset]) }
      fail Mistake(at, "tabs and control characters aren't allowed")
    }
  }
}

pub fn is_blank_or_comment(line: Str) -> Bool { line.is_blank() or line.trim().starts_with("//") }
