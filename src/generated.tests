// Describes stations of three floors that tests can generate, and draws them.
//
// A station is a row of fixtures. Every floor has a named spot before the first, between each two
// and after the last. A fixture's slot is that of the spots on its left.
import ./station { Kind }

pub type Floor = Int where 0 <= it <= 2
pub type Measurement = Int where 1 <= it <= 3

pub table Span | top: Floor | bottom: Floor {
  upper        | 0          | 1
  lower        | 1          | 2
  both         | 0          | 2
}

pub table Run | mark: Str | kind: Kind | goes_down: Bool | goes_up: Bool {
  stairs      | "#"       | :stairs    | true            | true
  ramp        | "/"       | :ramp      | true            | true
  back_ramp   | "\\"      | :ramp      | true            | true
  up          | "^"       | :escalator | false           | true
  down        | "v"       | :escalator | true            | false
}

pub table Lean | columns: Int {
  straight     | 0
  left         | -1
  right        | 1
}

// One end of a flight. Its last mark may be out of line, and may meet its floor at a corner, which
// leaves a gap in that floor.
pub data Tip { lean: Lean, floor_at: Lean }

// A flight that spans both levels either crosses the middle floor, or goes through a gap in it.
pub data Flight { run: Run, span: Span, top: Tip, bottom: Tip, has_gap: Bool }

// What an elevator's shaft is like on one floor.
pub data Landing { left: Bool, right: Bool, goes_around: Bool }

pub table Arrow | before: Str | after: Str | goes_left: Bool | goes_right: Bool {
  either        | ""          | ""         | true            | true
  rightward     | ""          | ">"        | false           | true
  leftward      | "<"         | ""         | true            | false
}

pub type Shape =
  | elevator([Landing; 3])
  | flight(Flight)
  | gates(Floor, first: Arrow, second: Arrow?)
  | passage(Floor)
  | wall(Floor)
  | next_sketch(passage: Floor?)

// What's known of a piece of equipment, apart from its drawing.
pub data State { is_closed: Bool, width: Measurement?, slope: Measurement? }

// The second state is for a second gate.
pub data Fixture { shape: Shape, states: [State; 2] }

pub type Fixtures = List<Fixture> where it.size <= 8

pub data Piece { slot: Size, kind: Kind, tag: Text, state: State }

pub fn Piece.name(self) -> Text { "{@kind.name} {@tag}" }

pub data Spot { floor: Int, slot: Int }

pub fn Spot.name(self) -> Text { "{@floor}.{@slot}" }

pub fn Landing.has_door(self) -> Bool { @left or @right }

// The reader refuses an elevator that has doors on fewer than two floors.
pub fn valid_fixtures(generated: [Fixture]) -> List<Fixture> {
  generated.filter(
    fixture => fixture.shape is not :elevator(landings)
      or landings.count(each => each.has_door()) >= 2
  )
}

// Sketches are numbered from 0.
pub fn sketch_number(fixtures: [Fixture], slot: Int) -> Int {
  fixtures[..slot].count(fixture => fixture.shape is :next_sketch(_))
}

// In the order that they're drawn.
pub fn all_spots(fixtures: [Fixture]) -> List<Spot> {
  var spots = List<Spot>()
  for floor in 0..3 {
    for slot in 0..=fixtures.size { spots.push(Spot { floor, slot }) }
  }

  spots.sorted_by(spot => sketch_number(fixtures, spot.slot))
}

pub fn all_pieces(fixtures: [Fixture]) -> List<Piece> {
  var pieces = List<Piece>()
  for slot, fixture in fixtures {
    kind: Kind = match fixture.shape {
      :elevator(_) => :elevator
      :flight(flight) => flight.run.kind
      :gates(_, _, _) => :gate
      :passage(_) | :next_sketch(some(_)) => :passage
      :wall(_) | :next_sketch(none) => continue
    }

    pieces.push(Piece { slot, kind, tag: "T{slot}", state: fixture.states[0] })
    if fixture.shape is :gates(_, _, some(_)) {
      pieces.push(Piece { slot, kind, tag: "T{slot}B", state: fixture.states[1] })
    }
  }

  pieces
}

// Drawing. A fixture has 13 columns, and each floor has three rows below it.

const width = 13
const middle = 6

fn placed(text: Str, column: Int, fill: Str) -> Text {
  fill.repeat(column) + text + fill.repeat(width - column - text.size)
}

fn draw_tip(tip: Tip) -> Text {
  column = middle + tip.lean.columns
  match tip.floor_at {
    :straight => "=".repeat(width)
    :left => placed("  ", column, "=")
    :right => placed("  ", column - 1, "=")
  }
}

fn draw_floor(shape: Shape, tag: Str, floor: Int) -> Text {
  match shape {
    :elevator(landings) => {
      landing = landings[floor]
      left = if landing.left { "<" } else { "=" }
      right = if landing.right { ">" } else { "=" }
      placed("{left}{if landing.goes_around { "+" } else { "|" }}{right}", middle - 1, "=")
    }
    :flight(flight) if floor == flight.span.top => draw_tip(flight.top)
    :flight(flight) if floor == flight.span.bottom => draw_tip(flight.bottom)
    :flight(flight) if flight.span == :both =>
      placed(if flight.has_gap { " {flight.run.mark} " } else { "=+=" }, middle - 1, "=")
    :gates(on, first, second) if on == floor => {
      other = second.map(arrow => " {arrow.before}{tag}B{arrow.after}") else ""
      placed("[{first.before}{tag}{first.after}{other}]", 1, "=")
    }
    :passage(on) if on == floor => placed("\{{tag}} \{{tag}}", 1, "=")
    :wall(on) if on == floor => placed(" ", middle, "=")
    :next_sketch(some(on)) if on == floor => placed("\{{tag}}", 1, "=")
    else => "=".repeat(width)
  }
}

// Rows are counted from the top floor, so floor n is row 4n.
fn draw_between(shape: Shape, tag: Str, row: Int) -> Text {
  match shape {
    :elevator(_) => placed("|{tag}", middle, " ")
    :flight(flight) if 4 * flight.span.top < row < 4 * flight.span.bottom => {
      if row == 4 * flight.span.top + 1 {
        return placed("{flight.run.mark}{tag}", middle + flight.top.lean.columns, " ")
      }

      is_last = row == 4 * flight.span.bottom - 1
      placed(flight.run.mark, middle + if is_last { flight.bottom.lean.columns } else { 0 }, " ")
    }
    else => " ".repeat(width)
  }
}

fn draw_part(shape: Shape, slot: Int, row: Int) -> Text {
  if row % 4 == 0 {
    draw_floor(shape, "T{slot}", row / 4)
  } else {
    draw_between(shape, "T{slot}", row)
  }
}

fn draw_spot(slot: Int, row: Int) -> Text {
  if row % 4 == 0 { "({Spot { floor: row / 4, slot }.name()})" } else { "     " }
}

// A fixture that starts another sketch is drawn at the end of one, and at the start of the next.
fn draw_row(fixtures: [Fixture], sketch: Int, row: Int) -> Text {
  var text = if row % 4 == 0 { "{row / 4} : " } else { "  : " }
  if sketch == 0 { text.add(draw_spot(0, row)) }
  for slot, fixture in fixtures {
    (before, after) = (sketch_number(fixtures, slot), sketch_number(fixtures, slot + 1))
    if before == sketch or after == sketch { text.add(draw_part(fixture.shape, slot, row)) }
    if after == sketch { text.add(draw_spot(slot + 1, row)) }
  }

  text
}

// Sketch n is called Part n, and its sides are leftn and rightn.
pub fn draw(fixtures: [Fixture]) -> Text {
  var text = "station Model\n"
  for sketch in 0..=sketch_number(fixtures, fixtures.size) {
    text.add("sketch Part {sketch}\nsides left{sketch} right{sketch}\n")
    for row in 0..12 { text.add(draw_row(fixtures, sketch, row) + "\n") }
  }

  for piece in all_pieces(fixtures) {
    if piece.state.width is some(cm) { text.add("width {piece.tag} {cm}cm\n") }
    if piece.kind == :ramp and piece.state.slope is some(run) {
      text.add("slope {piece.tag} 1:{run}\n")
    }
  }

  text
}
