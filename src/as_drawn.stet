// Says what it means for equipment to be as it's drawn, in terms of the marks alone. Only claims
// use this, and it shares nothing with tracing.stet, which it judges.
import ./grid { Grid }
import ./mistakes { Position }
import ./station { Equipment, Stop }

pub spec fn is_faithful(grid: Grid, equipment: [Equipment]) -> Bool {
  every piece in equipment { is_drawn(grid, piece) }
}

// Widths and slopes aren't part of a drawing, so they play no part here.
pub spec fn is_drawn(grid: Grid, piece: Equipment) -> Bool {
  if piece.kind == :elevator { is_elevator(grid, piece.at, piece.stops) }
}

// Elevators

// The stop is in the area of a door mark, which is on the stop's side of a shaft in this column.
pub spec fn is_at_door(grid: Grid, shaft_column: Int, stop: Stop) -> Bool {
  cell = grid.cell(stop.at.row, stop.at.column)
  cell.area == stop.area and match stop.door {
    some(:left) => cell.mark == :left_door and stop.at.column == shaft_column - 1
    some(:right) => cell.mark == :right_door and stop.at.column == shaft_column + 1
    none => false
  }
}

// An unbroken shaft runs from `top` down to this row.
pub spec fn shaft_reaches(grid: Grid, top: Position, last_row: Size) -> Bool {
  top.row <= last_row
    and every row in top.row..=last_row { grid.mark(row, top.column) is :shaft | :crossing }
}

// An elevator never serves a floor that its shaft merely passes through.
pub spec fn is_elevator(grid: Grid, top: Position, stops: [Stop]) -> Bool {
  opaque
  every stop in stops {
    is_at_door(grid, top.column, stop)
      and shaft_reaches(grid, top, stop.at.row)
      and stop.can_enter
      and stop.can_leave
  }
}
