// Says what it means for equipment to be as it's drawn, in terms of the marks alone. Only claims
// use this, and it shares nothing with tracing.stet, which it judges.
import ./grid { Grid }
import ./mistakes { Position }
import ./station { Equipment, Stop }

pub spec fn is_faithful(grid: Grid, equipment: [Equipment]) -> Bool {
  all_are_drawn(grid, equipment) and has_every_door(grid, equipment)
}

pub spec fn all_are_drawn(grid: Grid, equipment: [Equipment]) -> Bool {
  every piece in equipment { is_drawn(grid, piece) }
}

// Widths and slopes aren't part of a drawing, so they play no part here.
pub spec fn is_drawn(grid: Grid, piece: Equipment) -> Bool {
  if piece.kind == :elevator { is_elevator(grid, piece.at, piece.stops) }
}

// Elevators

// The stop is in the area of a door mark, which is on the stop's side of a shaft in this column.
pub spec fn is_at_door(grid: Grid, shaft_column: Int, stop: Stop) -> Bool {
  cell = grid.cell(stop.at.row, stop.at.column)
  cell.area == stop.area and match stop.door {
    some(:left) => cell.mark == :left_door and stop.at.column == shaft_column - 1
    some(:right) => cell.mark == :right_door and stop.at.column == shaft_column + 1
    none => false
  }
}

// An unbroken shaft runs from `top` down to this row.
pub spec fn shaft_reaches(grid: Grid, top: Position, last_row: Size) -> Bool {
  top.row <= last_row
    and every row in top.row..=last_row { grid.mark(row, top.column) is :shaft | :crossing }
}

pub spec fn stops_at(stops: [Stop], row: Int, column: Int) -> Bool {
  any stop in stops { stop.at.row == row and stop.at.column == column }
}

// Each door that's beside this mark of a shaft is one of the stops.
pub spec fn has_doors_beside(grid: Grid, row: Int, column: Int, stops: [Stop]) -> Bool {
  (grid.mark(row, column - 1) != :left_door or stops_at(stops, row, column - 1))
    and (grid.mark(row, column + 1) != :right_door or stops_at(stops, row, column + 1))
}

// An elevator serves every door of its shaft, and never a floor that the shaft merely passes
// through.
pub spec fn is_elevator(grid: Grid, top: Position, stops: [Stop]) -> Bool {
  opaque
  only_at_doors = every stop in stops {
    is_at_door(grid, top.column, stop)
      and shaft_reaches(grid, top, stop.at.row)
      and stop.can_enter
      and stop.can_leave
  }

  only_at_doors
    and grid.mark(top.row - 1, top.column) is not :shaft | :crossing
    and every row: Size {
      if shaft_reaches(grid, top, row) { has_doors_beside(grid, row, top.column, stops) }
    }
}

// No door mark is left without an elevator.
pub spec fn has_every_door(grid: Grid, equipment: [Equipment]) -> Bool {
  every at: Position {
    if grid.mark(at.row, at.column) is :left_door | :right_door {
      any piece in equipment {
        piece.kind == :elevator and stops_at(piece.stops, at.row, at.column)
      }
    }
  }
}
