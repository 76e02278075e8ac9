// Says where a file that a person wrote is wrong, and why.

// Both count from 0. A column is a cell on the screen, so a wide character takes two.
pub data Position { row: Size, column: Size }

pub Position is Shown {
  fn text(self) -> Text { "line {@row + 1}, column {@column + 1}" }
}

pub data Mistake { at: Position, message: Text }

pub fn Mistake.new(at: Position, message: Str) -> Mistake { Mistake { at, message } }

// A mistake in a line as a whole.
pub fn Mistake.in_row(row: Size, message: Str) -> Mistake {
  Mistake(Position { row, column: 0 }, message)
}
