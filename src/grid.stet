// Turns the rows of a drawing into cells, and finds the areas in them. The grid has a row for each
// line of the file, so marks are neighbors exactly when they look like it in an editor.
import unicode
import ./mistakes { Mistake, Position }
import ./slips
import ./station { Area }

// A line is what runs between floors. It has a tag beside one of its marks.
pub table Mark   | is_floor: Bool | is_line: Bool {
  blank          | false          | false
  floor          | true           | false
  left_door      | true           | false
  right_door     | true           | false
  crossing       | true           | false
  shaft          | false          | true
  stairs         | false          | true
  up_escalator   | false          | true
  down_escalator | false          | true
  ramp           | false          | true
  gates          | false          | false
  tag            | false          | false
}

// `area` is set if the mark is part of a floor.
pub data Cell { mark: Mark = :blank, area: Size? = none }

pub type LabelKind = place | passage | gates | tag

// Writing in a drawing. `at` is its first cell, and `width` includes its brackets.
pub data Label { kind: LabelKind, text: Text, at: Position, width: Size }

pub fn Label.middle(self) -> Position { Position { ..@at, column: @at.column + @width / 2 } }

pub data Row { floor: Text? = none, cells: List<Cell> = [] }

pub type Grid {
  pub readonly rows: List<Row> = [],
  pub readonly labels: List<Label> = [],
  pub readonly areas: List<Area> = [],
}
  // No line of the file is taken for a floor unless something is drawn on it.
  claim every row in @rows {
    if row.floor is not none {
      any cell in row.cells { cell.mark != :blank }
    }
  }

pub fn Grid.new() -> Grid { Grid {} }

// The paper goes on in every direction, and is blank there.
pub fn Grid.cell(self, row: Int, column: Int) -> Cell {
  cells = @rows.get(row) else return Cell {}
  cells.cells.get(column) else Cell {}
}

pub fn Grid.mark(self, row: Int, column: Int) -> Mark { @cell(row, column).mark }

// The area under a mark that's known to be part of a floor.
pub fn Grid.area_at(self, at: Position) -> Size {
  @cell(at.row, at.column).area else panic("every floor mark is in an area")
}

table mark_for(symbol: u8) -> Mark? {
  ' '         => :blank
  '='         => :floor
  '<'         => :left_door
  '>'         => :right_door
  '+'         => :crossing
  '|'         => :shaft
  '#'         => :stairs
  '^'         => :up_escalator
  'v'         => :down_escalator
  '/' or '\\' => :ramp
  else        => none
}

const tag_symbols = ascii_set_where(symbol => symbol is 'A'..='Z' | '0'..='9')

pub fn is_tag(text: Str) -> Bool {
  not text.is_empty() and text.skip(0, tag_symbols) == text.size
}

// One mark, which may be written as several characters.
data Token { mark: Mark, source: Str, label: LabelKind? = none, text: Str = "" }

fn bracketed(rest: Str, closer: u8, kind: LabelKind, mark: Mark, at: Position) -> Token {
  end = rest.find(closer) else fail Mistake(at, "this bracket has no {Char(closer)} after it")
  text = unicode.trim(rest[1..end])
  if text.is_empty() { fail Mistake(at, "these brackets are empty") }
  if text.bytes.any(symbol => "()[]\{}=".has(symbol)) {
    fail Mistake(at, "this bracket isn't closed before the next mark")
  }

  Token { mark, source: rest[..end + 1], label: kind, text }
}

fn first_token(rest: Str, at: Position) -> Token {
  if rest[0] == '(' { return bracketed(rest, ')', :place, :floor, at) }
  if rest[0] == '{' { return bracketed(rest, '}', :passage, :floor, at) }
  if rest[0] == '[' { return bracketed(rest, ']', :gates, :gates, at) }

  tag = rest[..rest.skip(0, tag_symbols)]
  if not tag.is_empty() {
    return Token { mark: :tag, source: tag, label: :tag, text: tag }
  }

  mark = mark_for(rest[0])
    else fail Mistake(at, "\"{unicode.first_graphemes(rest, 1)}\" isn't a mark of a sketch")
  Token { mark, source: rest[..1] }
}

// Adds a line of the file that isn't part of a drawing.
pub fn Grid.skip_row(edit self) { @rows.push(Row {}) }

// Adds a row, given what's before its colon and what's after it.
pub fn Grid.add_row(edit self, sketch: Size, margin: Str, drawing: Str) {
  name = unicode.trim(margin)
  var row = Row {
    floor: if name.is_empty() { none } else { name },
    cells: List.filled(unicode.display_width(margin) + 1, Cell {}),
  }

  var rest = drawing
  while not rest.is_empty() {
    at = Position { row: @rows.size, column: row.cells.size }
    token = first_token(rest, at)
    area: Size? = if token.mark.is_floor { @extend_area(sketch, row, at) } else { none }
    width = unicode.display_width(token.source)
    row.cells.grow_by(width, Cell { mark: token.mark, area })
    if token.label is some(kind) { @labels.push(Label { kind, text: token.text, at, width }) }
    if token.label == :place { @areas[@areas.size - 1].place_names.push(token.text) }
    rest = rest[token.source.size..]
  }

  slips.check_floor_is_drawn(@rows.size, row)
  @rows.push(row)
}

// Returns the area of a floor mark that follows the cells of `row`, which is a new one after a gap.
fn Grid.extend_area(edit self, sketch: Size, row: Row, at: Position) -> Size {
  if row.cells.last()?.area is some(area) { return area }

  floor = row.floor else fail Mistake(at, "a floor needs its name before the colon")
  @areas.push(Area { sketch, floor, at })
  @areas.size - 1
}
