// Recovers the equipment from a grid, by following each line from its top to its bottom, and by
// reading the gates and passages that are written in the floors.
import unicode
import ./as_drawn
import ./grid { Grid, Label, Mark, is_tag }
import ./mistakes { Mistake, Position }
import ./station { Equipment, Kind, Side, Stop, one_way }

part tracing_proofs

// Each tag, by the position of the mark that it's written beside.
type Tags = Map<Position, Text>

// Returns the equipment in reading order.
pub fn find_equipment(grid: Grid) -> List<Equipment> {
  claim if succeeds { as_drawn.is_faithful(grid, result) }

  var found = trace_lines(grid)
  found.append(find_gates(grid))
  found.append(find_passages(grid))
  found.sort_by(piece => (piece.at.row, piece.at.column))
  check_tags_differ(found)
  found
}

// Finds the elevators and the flights.
fn trace_lines(grid: Grid) -> List<Equipment> {
  claim if succeeds {
    as_drawn.all_are_drawn(grid, result)
      and as_drawn.has_every_door(grid, result)
      and as_drawn.has_every_flight(grid, result)
  }

  tags = find_tags(grid)
  var found = List<Equipment>()
  for row in 0..grid.rows.size {
    // A door is beside a shaft, that shaft belongs to an elevator, and that has all its doors.
    invariant is_traced_before(grid, found, row, 0)

    for column, cell in grid.rows[row].cells {
      invariant is_traced_before(grid, found, row, column)

      at = Position { row, column }
      check_door_has_shaft(grid, at, cell.mark)
      if is_shaft(grid, row, column) and not is_shaft(grid, row - 1, column) {
        found.push(trace_elevator(grid, tags, at))
      } else if flight_mark(grid, row, column) is some(mark) and next_mark(grid, at, :up) is none {
        found.push(trace_flight(grid, tags, at, mark))
      }
    }
  }

  found
}

fn find_tags(grid: Grid) -> Tags {
  claim if succeeds { are_written(grid, result) }

  var tags = Tags()
  for label in grid.labels {
    if label.kind != :tag { continue }

    if not grid.mark(label.at.row, label.at.column - 1).is_line {
      fail Mistake(label.at, "the tag {label.text} has to come right after a line, as in |A")
    }

    tags[Position { ..label.at, column: label.at.column - 1 }] = label.text
  }

  tags
}

// A long line may repeat its tag.
fn tag_of(tags: Tags, line: [Position]) -> Text {
  claim if succeeds {
    any at in line { tags.get(at) == result }
  }

  var found: Text? = none
  for at in line {
    tag = tags.get(at) else continue
    if found is some(first) and first != tag {
      fail Mistake(at, "this line is tagged both {first} and {tag}")
    }

    found = tag
  }

  found else fail Mistake(line[0], "this line needs a tag right after one of its marks, as in |A")
}

// Equipment is closed by its tag, whatever its case, so a tag has to mean just one thing.
fn check_tags_differ(equipment: [Equipment]) {
  claim if succeeds { as_drawn.tags_differ(equipment) }

  var seen = Map<Text, Position>()
  for at, piece in equipment {
    invariant as_drawn.tags_differ(equipment[..at])
    invariant every done in equipment[..at] {
      any key, _ in seen { key == done.tag.upper_ascii() }
    }

    key = piece.tag.upper_ascii()
    if seen.get(key) is some(first) {
      fail Mistake(piece.at, "{piece.tag} is already the tag of what's at {first}")
    }

    seen[key] = piece.at
  }
}

// Elevators

fn is_shaft(grid: Grid, row: Int, column: Int) -> Bool {
  grid.mark(row, column) is :shaft | :crossing and flight_mark(grid, row, column) is none
}

fn check_door_has_shaft(grid: Grid, at: Position, mark: Mark) {
  if mark == :left_door and not is_shaft(grid, at.row, at.column + 1)
      or mark == :right_door and not is_shaft(grid, at.row, at.column - 1) {
    fail Mistake(at, "a door has to point away from a shaft that it touches, as in <| or |>")
  }
}

fn trace_elevator(grid: Grid, tags: Tags, top: Position) -> Equipment {
  proved require are_written(grid, tags)
  proved require grid.mark(top.row - 1, top.column) is not :shaft | :crossing
  claim if succeeds {
    result.kind == :elevator and result.at == top and as_drawn.is_drawn(grid, result)
  }

  var shaft = List<Position>(), stops = List<Stop>(), passes = List<Text>(), at = top
  while is_shaft(grid, at.row, at.column) {
    invariant every row in top.row..at.row { grid.mark(row, top.column) is :shaft | :crossing }
    invariant every row in top.row..at.row {
      as_drawn.has_doors_beside(grid, row, top.column, stops)
    }

    invariant every done in shaft { done.column == top.column and top.row <= done.row < at.row }

    shaft.push(at)
    doors = doors_beside(grid, at)
    if doors.is_empty() and grid.rows[at.row].floor is some(floor) { passes.push(floor) }
    stops.append(doors)
    at.row += 1
  }

  tag = tag_of(tags, shaft)
  if stops.all(stop => stop.at.row == stops[0].at.row) {
    fail Mistake(top, "elevator {tag} needs doors on two floors or more")
  }

  Equipment { kind: :elevator, tag, at: top, stops, passes }
}

// The stops that an elevator makes at one mark of its shaft.
fn doors_beside(grid: Grid, shaft: Position) -> List<Stop> {
  claim every stop in result {
    as_drawn.is_at_door(grid, shaft.column, stop)
      and stop.at.row == shaft.row
      and stop.can_enter
      and stop.can_leave
  }

  claim as_drawn.has_doors_beside(grid, shaft.row, shaft.column, result)

  var stops = List<Stop>()
  if grid.mark(shaft.row, shaft.column - 1) == :left_door {
    stops.push(door_at(grid, Position { ..shaft, column: shaft.column - 1 }, :left))
  }

  if grid.mark(shaft.row, shaft.column + 1) == :right_door {
    stops.push(door_at(grid, Position { ..shaft, column: shaft.column + 1 }, :right))
  }

  stops
}

fn door_at(grid: Grid, at: Position, side: Side) -> Stop {
  Stop { area: grid.area_at(at), at, door: side }
}

// Flights, which are stairs, escalators and ramps

table Toward | rows: Int | end: Str {
  up         | -1        | "top"
  down       | 1         | "bottom"
}

table flight_kind(mark: Mark) -> Kind? {
  :stairs                          => :stairs
  :up_escalator or :down_escalator => :escalator
  :ramp                            => :ramp
  else                             => none
}

// A crossing counts as the flight that's straight above and below it, if there is one.
fn flight_mark(grid: Grid, row: Int, column: Int) -> Mark? {
  var mark = grid.mark(row, column)
  if mark == :crossing and grid.mark(row - 1, column) == grid.mark(row + 1, column) {
    mark = grid.mark(row - 1, column)
  }

  if flight_kind(mark) is none { none } else { mark }
}

// The cells of the next row that touch `at` and pass `test`.
fn touching(at: Position, toward: Toward, test: fn(Int, Int) -> Bool) -> List<Position> {
  row = at.row + toward.rows
  var found = List<Position>()
  for column in at.column - 1..=at.column + 1 {
    if test(row, column) { found.push(Position { row, column }) }
  }

  found
}

// Where the flight at `at` goes on, or none if it ends there.
fn next_mark(grid: Grid, at: Position, toward: Toward) -> Position? {
  claim if succeeds and flight_mark(grid, at.row, at.column) is some(line) {
    match result {
      some(found) => found.row == at.row + toward.rows
        and at.column - 1 <= found.column <= at.column + 1
        and as_drawn.carries(grid, line, found.row, found.column)
      none => not as_drawn.is_near(grid, line, at.row + toward.rows, at.column)
    }
  }

  mark = flight_mark(grid, at.row, at.column)
  next = touching(at, toward, (row, column) => flight_mark(grid, row, column) == mark)
  if next.size > 1 {
    fail Mistake(at, "two lines meet here, so move them further apart")
  }

  next.first()
}

fn trace_flight(grid: Grid, tags: Tags, top: Position, mark: Mark) -> Equipment {
  proved require are_written(grid, tags)
  proved require mark == grid.mark(top.row, top.column) and flight_kind(mark) is not none
  proved require not as_drawn.is_near(grid, mark, top.row - 1, top.column)
  claim if succeeds {
    result.at == top
      and as_drawn.is_drawn_with(result.kind, mark)
      and as_drawn.is_drawn(grid, result)
  }

  var line: List<Position> = [top], bottom = top
  while next_mark(grid, bottom, :down) is some(next) {
    invariant top.row <= bottom.row and as_drawn.carries(grid, mark, bottom.row, bottom.column)
    invariant as_drawn.runs_to(grid, mark, top, bottom.row, bottom.column)
    invariant every done in line { as_drawn.runs_to(grid, mark, top, done.row, done.column) }

    line.push(next)
    bottom = next
  }

  for at in line { check_clear_of_floor(grid, at) }

  upper = landing(grid, top, :up)
  lower = landing(grid, bottom, :down)
  prove as_drawn.is_at_foot(grid, mark, top, lower)
  stops: List<Stop> = match mark {
    :up_escalator => one_way(lower, upper)
    :down_escalator => one_way(upper, lower)
    else => [upper, lower]
  }

  kind = flight_kind(mark) else panic("a flight is made of flight marks")
  Equipment { kind, tag: tag_of(tags, line), at: top, stops }
}

// A reader couldn't tell whether a flight that brushes a floor stops there. A tag is no gap.
fn check_clear_of_floor(grid: Grid, at: Position) {
  if grid.mark(at.row, at.column) == :crossing { return }

  var after = at.column + 1
  while grid.mark(at.row, after) == :tag { after += 1 }

  if grid.mark(at.row, at.column - 1).is_floor or grid.mark(at.row, after).is_floor {
    fail Mistake(at, "this mark is beside a floor: end the line above or below it, or leave a gap")
  }
}

// A flight ends on the floor that's straight ahead, or else on the one at a corner.
fn landing(grid: Grid, end: Position, toward: Toward) -> Stop {
  claim if succeeds {
    result.at.row == end.row + toward.rows
      and as_drawn.lands(grid, end.column, result)
      and result.can_enter
      and result.can_leave
  }

  floors = touching(end, toward, (row, column) => grid.mark(row, column).is_floor)
  at = floors.first_where(floor => floor.column == end.column) else match floors {
    [only] => only
    [] => fail Mistake(end, "the {toward.end} of this line doesn't touch a floor")
    else => fail Mistake(end, "the {toward.end} of this line is between two areas")
  }

  Stop { area: grid.area_at(at), at }
}

// Gates and passages

fn checked_tag(text: Str, at: Position) -> Text {
  if not is_tag(text) {
    fail Mistake(at, "\"{text}\" isn't a tag of capital letters and digits")
  }

  text
}

fn find_gates(grid: Grid) -> List<Equipment> {
  claim if succeeds {
    as_drawn.all_are_drawn(grid, result) and as_drawn.has_every_gate(grid, grid.labels, result)
  }

  var gates = List<Equipment>()
  for label in grid.labels {
    if label.kind == :gates { gates.append(read_gates(grid, label)) }
  }

  gates
}

// A bank is the gates in one pair of brackets, such as [G1> <G2 G3].
fn read_gates(grid: Grid, label: Label) -> List<Equipment> {
  claim if succeeds {
    words = label.text.word_list()
    result.size == words.size and every index, piece in result {
      piece.kind == :gate
        and as_drawn.is_gate_for(grid, label, words[index], piece.tag, piece.stops)
    }
  }

  label.text.words().list().map(word => read_gate(grid, label, word))
}

fn read_gate(grid: Grid, label: Label, word: Str) -> Equipment {
  claim if succeeds {
    result.kind == :gate and as_drawn.is_gate_for(grid, label, word, result.tag, result.stops)
  }

  left = beside_gates(grid, label, label.at.column - 1)
  right = beside_gates(grid, label, label.at.column + label.width)
  (tag, stops): (Str, List<Stop>) = if word.strip_suffix(">") is some(rest) {
    (rest, one_way(left, right))
  } else if word.strip_prefix("<") is some(rest) {
    (rest, one_way(right, left))
  } else {
    (word, [left, right])
  }

  Equipment { kind: :gate, tag: checked_tag(tag, label.at), at: label.at, stops }
}

fn beside_gates(grid: Grid, label: Label, column: Int) -> Stop {
  area = grid.cell(label.at.row, column).area
    else fail Mistake(label.at, "gates need a floor on both sides")
  Stop { area, at: Position { ..label.at, column } }
}

fn find_passages(grid: Grid) -> List<Equipment> {
  claim if succeeds {
    as_drawn.all_are_drawn(grid, result) and as_drawn.has_every_passage(grid, result)
  }

  var ends_by_tag = Map<Text, List<Stop>>()
  for at, label in grid.labels {
    invariant every tag, ends in ends_by_tag {
      every end in ends { as_drawn.is_end(grid, tag, end) }
    }

    invariant every done in grid.labels[..at] {
      if done.kind == :passage {
        ends_by_tag.get(done.text) is some(ends)
          and any end in ends { as_drawn.is_end_for(grid, done, end) }
      }
    }

    if label.kind != :passage { continue }

    end = Stop { area: grid.area_at(label.at), at: label.middle() }
    ends_by_tag.get_or_insert(checked_tag(label.text, label.at), []).push(end)
  }

  ends_by_tag.map((tag, ends) => join_passage(grid, tag, ends))
}

fn join_passage(grid: Grid, tag: Str, ends: List<Stop>) -> Equipment {
  claim if succeeds {
    result.kind == :passage and result.tag == tag and result.stops == ends
  }

  claim if succeeds and (every end in ends { as_drawn.is_end(grid, tag, end) }) {
    as_drawn.is_drawn(grid, result)
  }

  [first, second] =
    ends else fail Mistake(ends[0].at, "passage {tag} needs 2 ends, and has {ends.size}")

  // A passage counts as step-free, so it mustn't hide a change of level.
  from = grid.areas[first.area].floor
  to = grid.areas[second.area].floor
  if unicode.name_key(from) != unicode.name_key(to) {
    fail Mistake(second.at, "passage {tag} has to be level, but it joins {from} to {to}")
  }

  Equipment { kind: :passage, tag, at: first.at, stops: ends }
}
