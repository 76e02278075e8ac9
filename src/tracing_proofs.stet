// The terms and the lemmas that the proof of tracing uses.
part of tracing

spec fn are_written(grid: Grid, tags: Tags) -> Bool {
  every at, tag in tags { as_drawn.is_written_after(grid, tag, at) }
}

spec fn is_in_an_elevator(grid: Grid, found: [Equipment], row: Size, column: Int) -> Bool {
  any piece in found {
    piece.kind == :elevator
      and piece.at.column == column
      and as_drawn.shaft_reaches(grid, piece.at, row)
  }
}

spec fn is_traced(grid: Grid, found: [Equipment], at: Position) -> Bool {
  mark = grid.mark(at.row, at.column)
  (mark != :left_door or is_shaft(grid, at.row, at.column + 1))
    and (mark != :right_door or is_shaft(grid, at.row, at.column - 1))
    and (not is_shaft(grid, at.row, at.column) or is_in_an_elevator(grid, found, at.row, at.column))
    and as_drawn.has_flight_from(grid, found, at)
}

// Each mark that comes before this one in reading order has been dealt with.
spec fn is_traced_before(grid: Grid, found: [Equipment], row: Int, column: Int) -> Bool {
  every at: Position {
    if at.row < row or at.row == row and at.column < column { is_traced(grid, found, at) }
  }
}

// A door is beside a shaft, that shaft belongs to an elevator, and that elevator has all its doors.
proof fn traced_doors_are_stops(grid: Grid, found: [Equipment]) {
  require as_drawn.all_are_drawn(grid, found), is_traced_before(grid, found, grid.rows.size, 0)
  claim as_drawn.has_every_door(grid, found)

  prove every at: Position {
    if grid.mark(at.row, at.column) is :left_door | :right_door {
      any piece in found {
        piece.kind == :elevator and as_drawn.stops_at(piece.stops, at.row, at.column)
      }
    }
  } by {
    prove is_traced(grid, found, at)
    column = if grid.mark(at.row, at.column) == :left_door { at.column + 1 } else { at.column - 1 }
    prove is_traced(grid, found, Position { row: at.row, column })
  }
}
