// The terms that the proof of tracing uses.
part of tracing

spec fn are_written(grid: Grid, tags: Tags) -> Bool {
  every at, tag in tags { as_drawn.is_written_after(grid, tag, at) }
}

spec fn is_in_an_elevator(grid: Grid, found: [Equipment], row: Size, column: Int) -> Bool {
  any piece in found {
    piece.kind == :elevator
      and piece.at.column == column
      and as_drawn.shaft_reaches(grid, piece.at, row)
  }
}

spec fn is_traced(grid: Grid, found: [Equipment], at: Position) -> Bool {
  mark = grid.mark(at.row, at.column)
  (mark != :left_door or is_shaft(grid, at.row, at.column + 1))
    and (mark != :right_door or is_shaft(grid, at.row, at.column - 1))
    and (not is_shaft(grid, at.row, at.column) or is_in_an_elevator(grid, found, at.row, at.column))
    and as_drawn.has_flight_from(grid, found, at)
}

// Each mark that comes before this one in reading order has been dealt with.
spec fn is_traced_before(grid: Grid, found: [Equipment], row: Int, column: Int) -> Bool {
  every at: Position {
    if at.row < row or at.row == row and at.column < column { is_traced(grid, found, at) }
  }
}
