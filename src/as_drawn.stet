// Says what it means for equipment to be as it's drawn, in terms of the marks alone. Only claims
// use this, and it shares nothing with tracing.stet, which it judges.
import unicode
import ./grid { Cell, Grid, Label, Mark }
import ./mistakes { Position }
import ./station { Equipment, Kind, Stop }

pub spec fn is_faithful(grid: Grid, equipment: [Equipment]) -> Bool {
  all_are_drawn(grid, equipment)
    and tags_differ(equipment)
    and has_every_door(grid, equipment)
    and has_every_flight(grid, equipment)
    and has_every_gate(grid, grid.labels, equipment)
    and has_every_passage(grid, equipment)
}

pub spec fn all_are_drawn(grid: Grid, equipment: [Equipment]) -> Bool {
  every piece in equipment { is_drawn(grid, piece) }
}

// Widths and slopes aren't part of a drawing, so they play no part here.
pub spec fn is_drawn(grid: Grid, piece: Equipment) -> Bool {
  match piece.kind {
    :elevator =>
      is_elevator(grid, piece.at, piece.stops) and is_tag_of_shaft(grid, piece.tag, piece.at)
    :stairs | :escalator | :ramp => is_flight(grid, piece.kind, piece.at, piece.stops)
      and is_tag_of_flight(grid, piece.tag, piece.at)
    :gate => is_gate(grid, piece.tag, piece.stops)
    :passage => is_passage(grid, piece.tag, piece.stops)
  }
}

pub spec fn cell_at(grid: Grid, row: Int, column: Int) -> Cell {
  if 0 <= row < grid.rows.size and 0 <= column < grid.rows[row].cells.size {
    grid.rows[row].cells[column]
  } else {
    Cell { mark: :blank, area: none }
  }
}

pub spec fn mark_at(grid: Grid, row: Int, column: Int) -> Mark { cell_at(grid, row, column).mark }

// The stop is in the area that's drawn under it.
pub spec fn is_on_floor(grid: Grid, stop: Stop) -> Bool {
  cell_at(grid, stop.at.row, stop.at.column).area == stop.area
}

// Tags. Equipment is closed by its tag, so a tag on the wrong piece would close the wrong one.

pub spec fn tags_differ(equipment: [Equipment]) -> Bool {
  every later in 0..equipment.size {
    every earlier in 0..later {
      not equipment[earlier].tag.equals_no_case_ascii(equipment[later].tag)
    }
  }
}

pub spec fn is_written_after(grid: Grid, tag: [u8], at: Position) -> Bool {
  any label in grid.labels {
    label.kind == :tag
      and label.text == tag
      and label.at.row == at.row
      and label.at.column == at.column + 1
  }
}

pub spec fn is_tag_of_shaft(grid: Grid, tag: [u8], top: Position) -> Bool {
  opaque
  any at: Position {
    is_written_after(grid, tag, at) and at.column == top.column and shaft_reaches(grid, top, at.row)
  }
}

pub spec fn is_tag_of_flight(grid: Grid, tag: [u8], top: Position) -> Bool {
  opaque
  any at: Position {
    is_written_after(grid, tag, at)
      and runs_to(grid, mark_at(grid, top.row, top.column), top, at.row, at.column)
  }
}

// Elevators

// The stop is in the area of a door mark, which is on the stop's side of a shaft in this column.
pub spec fn is_at_door(grid: Grid, shaft_column: Int, stop: Stop) -> Bool {
  mark = mark_at(grid, stop.at.row, stop.at.column)
  is_on_floor(grid, stop) and match stop.door {
    some(:left) => mark == :left_door and stop.at.column == shaft_column - 1
    some(:right) => mark == :right_door and stop.at.column == shaft_column + 1
    none => false
  }
}

// An unbroken shaft runs from `top` down to this row.
pub spec fn shaft_reaches(grid: Grid, top: Position, last_row: Size) -> Bool {
  top.row <= last_row
    and every row in top.row..=last_row { mark_at(grid, row, top.column) is :shaft | :crossing }
}

pub spec fn stops_at(stops: [Stop], row: Int, column: Int) -> Bool {
  any stop in stops { stop.at.row == row and stop.at.column == column }
}

// Each door that's beside this mark of a shaft is one of the stops.
pub spec fn has_doors_beside(grid: Grid, row: Int, column: Int, stops: [Stop]) -> Bool {
  (mark_at(grid, row, column - 1) != :left_door or stops_at(stops, row, column - 1))
    and (mark_at(grid, row, column + 1) != :right_door or stops_at(stops, row, column + 1))
}

// An elevator serves every door of its shaft, and never a floor that the shaft merely passes
// through.
pub spec fn is_elevator(grid: Grid, top: Position, stops: [Stop]) -> Bool {
  opaque
  only_at_doors = every stop in stops {
    is_at_door(grid, top.column, stop)
      and shaft_reaches(grid, top, stop.at.row)
      and stop.can_enter
      and stop.can_leave
  }

  only_at_doors
    and mark_at(grid, top.row - 1, top.column) is not :shaft | :crossing
    and every row: Size {
      if shaft_reaches(grid, top, row) { has_doors_beside(grid, row, top.column, stops) }
    }
}

// No door mark is left without an elevator.
pub spec fn has_every_door(grid: Grid, equipment: [Equipment]) -> Bool {
  every at: Position {
    if mark_at(grid, at.row, at.column) is :left_door | :right_door {
      any piece in equipment {
        piece.kind == :elevator and stops_at(piece.stops, at.row, at.column)
      }
    }
  }
}

// Flights, which are stairs, escalators and ramps

pub spec fn is_drawn_with(kind: Kind, mark: Mark) -> Bool {
  match kind {
    :stairs => mark == :stairs
    :escalator => mark is :up_escalator | :down_escalator
    :ramp => mark == :ramp
    :elevator | :gate | :passage => false
  }
}

// A line of these marks is in this cell, or passes it at a crossing.
pub spec fn carries(grid: Grid, mark: Mark, row: Int, column: Int) -> Bool {
  mark_at(grid, row, column) == mark
    or mark_at(grid, row, column) == :crossing
      and mark_at(grid, row - 1, column) == mark
      and mark_at(grid, row + 1, column) == mark
}

// A line of these marks is in this row, within one column of this one.
pub spec fn is_near(grid: Grid, mark: Mark, row: Int, column: Int) -> Bool {
  carries(grid, mark, row, column - 1)
    or carries(grid, mark, row, column)
    or carries(grid, mark, row, column + 1)
}

// An unbroken line of one mark runs from `top` down to this cell.
pub spec fn runs_to(grid: Grid, mark: Mark, top: Position, row: Int, column: Int) -> Bool {
  decreases row

  if row <= top.row { return row == top.row and column == top.column }

  carries(grid, mark, row, column)
    and (runs_to(grid, mark, top, row - 1, column - 1)
      or runs_to(grid, mark, top, row - 1, column)
      or runs_to(grid, mark, top, row - 1, column + 1))
}

// A line that ends in this column meets the stop's floor. That's straight ahead if there's a floor
// there, and otherwise at a corner.
pub spec fn lands(grid: Grid, column: Int, stop: Stop) -> Bool {
  is_on_floor(grid, stop)
    and column - 1 <= stop.at.column <= column + 1
    and (stop.at.column == column or not mark_at(grid, stop.at.row, column).is_floor)
}

// The stop is where the line from `top` meets a floor, after its last mark.
pub spec fn is_at_foot(grid: Grid, mark: Mark, top: Position, stop: Stop) -> Bool {
  any last: Position {
    runs_to(grid, mark, top, last.row, last.column)
      and stop.at.row == last.row + 1
      and not is_near(grid, mark, stop.at.row, last.column)
      and lands(grid, last.column, stop)
  }
}

// The flight is of the kind that its marks say, joins the floors at the two ends of its line, and
// can be taken in just the directions that its marks allow.
pub spec fn is_flight(grid: Grid, kind: Kind, top: Position, stops: [Stop]) -> Bool {
  opaque
  if stops.size != 2 { return false }

  mark = mark_at(grid, top.row, top.column)
  (upper, lower) = if stops[0].at.row < stops[1].at.row {
    (stops[0], stops[1])
  } else {
    (stops[1], stops[0])
  }

  (goes_up, goes_down) = (mark != :down_escalator, mark != :up_escalator)
  is_drawn_with(kind, mark)
    and upper.at.row == top.row - 1
    and not is_near(grid, mark, upper.at.row, top.column)
    and lands(grid, top.column, upper)
    and is_at_foot(grid, mark, top, lower)
    and upper.can_enter == goes_down
    and lower.can_leave == goes_down
    and lower.can_enter == goes_up
    and upper.can_leave == goes_up
}

// If a flight's line begins at this mark, it's among the equipment.
pub spec fn has_flight_from(grid: Grid, equipment: [Equipment], at: Position) -> Bool {
  mark = mark_at(grid, at.row, at.column)
  if mark is :stairs | :up_escalator | :down_escalator | :ramp
      and not is_near(grid, mark, at.row - 1, at.column) {
    any piece in equipment { piece.at == at and is_drawn_with(piece.kind, mark) }
  }
}

pub spec fn has_every_flight(grid: Grid, equipment: [Equipment]) -> Bool {
  every at: Position { has_flight_from(grid, equipment, at) }
}

// Gates

// The gate is this word of a bank, such as G1> or <G2 or G3. It joins the floors on the bank's two
// sides, and can be passed either way, except against an arrow.
pub spec fn is_gate_for(grid: Grid, label: Label, word: [u8], tag: [u8], stops: [Stop]) -> Bool {
  opaque
  if stops.size != 2 { return false }

  (left, right) = if stops[0].at.column < stops[1].at.column {
    (stops[0], stops[1])
  } else {
    (stops[1], stops[0])
  }

  (goes_left, goes_right) = (word.last() != '>', word.first() != '<')
  (word == tag and goes_left and goes_right or word == tag + ['>'] or word == ['<'] + tag)
    and left.at.row == label.at.row
    and left.at.column == label.at.column - 1
    and is_on_floor(grid, left)
    and right.at.row == label.at.row
    and right.at.column == label.at.column + label.width
    and is_on_floor(grid, right)
    and left.can_enter == goes_right
    and right.can_leave == goes_right
    and right.can_enter == goes_left
    and left.can_leave == goes_left
}

pub spec fn is_gate(grid: Grid, tag: [u8], stops: [Stop]) -> Bool {
  opaque
  any label in grid.labels {
    label.kind == :gates
      and any word in label.text.word_list() { is_gate_for(grid, label, word, tag, stops) }
  }
}

pub spec fn has_gates_of(grid: Grid, label: Label, equipment: [Equipment]) -> Bool {
  every word in label.text.word_list() {
    any piece in equipment {
      piece.kind == :gate and is_gate_for(grid, label, word, piece.tag, piece.stops)
    }
  }
}

pub spec fn has_every_gate(grid: Grid, labels: [Label], equipment: [Equipment]) -> Bool {
  every label in labels {
    if label.kind == :gates { has_gates_of(grid, label, equipment) }
  }
}

// Passages

pub spec fn is_end_for(grid: Grid, label: Label, stop: Stop) -> Bool {
  label.kind == :passage
    and cell_at(grid, label.at.row, label.at.column).area == stop.area
    and stop.at.row == label.at.row
    and label.at.column <= stop.at.column <= label.at.column + label.width
    and stop.can_enter
    and stop.can_leave
}

pub spec fn is_end(grid: Grid, tag: [u8], stop: Stop) -> Bool {
  any label in grid.labels { label.text == tag and is_end_for(grid, label, stop) }
}

// The passage joins two places where its tag is written, and doesn't hide a change of floor.
pub spec fn is_passage(grid: Grid, tag: [u8], stops: [Stop]) -> Bool {
  opaque
  stops.size == 2
    and (every stop in stops { is_end(grid, tag, stop) and stop.area < grid.areas.size })
    and unicode.name_key(grid.areas[stops[0].area].floor)
      == unicode.name_key(grid.areas[stops[1].area].floor)
}

pub spec fn has_every_passage(grid: Grid, equipment: [Equipment]) -> Bool {
  every label in grid.labels {
    if label.kind == :passage {
      any piece in equipment {
        piece.kind == :passage
          and piece.tag == label.text
          and any stop in piece.stops { is_end_for(grid, label, stop) }
      }
    }
  }
}

// Routes

// Someone who goes from `entry` to `exit` by this equipment does nothing that the marks forbid.
// This doesn't go by what the stops say about themselves.
pub spec fn obeys_marks(grid: Grid, piece: Equipment, entry: Stop, exit: Stop) -> Bool {
  opaque
  mark = mark_at(grid, piece.at.row, piece.at.column)
  match piece.kind {
    :elevator =>
      is_at_door(grid, piece.at.column, entry) and is_at_door(grid, piece.at.column, exit)
    :stairs | :escalator | :ramp => is_drawn_with(piece.kind, mark)
      and (mark != :up_escalator or exit.at.row < entry.at.row)
      and (mark != :down_escalator or entry.at.row < exit.at.row)
    :gate => any label in grid.labels {
      any word in label.text.word_list() {
        is_gate_for(grid, label, word, piece.tag, piece.stops)
          and (word.last() != '>' or entry.at.column < exit.at.column)
          and (word.first() != '<' or exit.at.column < entry.at.column)
      }
    }
    :passage => is_end(grid, piece.tag, entry) and is_end(grid, piece.tag, exit)
  }
}

pub proof fn stops_obey_marks(grid: Grid, piece: Equipment, entry: Stop, exit: Stop) {
  about obeys_marks

  require is_drawn(grid, piece)
  require piece.stops.has(entry), entry.can_enter, piece.stops.has(exit), exit.can_leave

  claim obeys_marks(grid, piece, entry, exit)
}

// Equipment either goes every way, or has one way in and one way out.
pub proof fn stops_pair_up(grid: Grid, piece: Equipment) {
  require is_drawn(grid, piece)
  claim every here in piece.stops {
    every there in piece.stops {
      if here != there {
        here.can_enter == there.can_leave and (here.can_enter or there.can_enter)
      }
    }
  }
}
