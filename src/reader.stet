// Reads a station file, whose lines are statements, rows of drawings and comments. README.md
// describes the format.
import unicode
import ./grid { Grid }
import ./keywords { Keyword }
import ./measures { Slope, Width }
import ./mistakes { Mistake, Position }
import ./slips { DoubtfulRows }
import ./station { Equipment, Place, Role, Sketch, Station }
import ./tracing

// These statements are about things that may be drawn later in the file.
data Designation { row: Size, place: Text, role: Role }
data Measurement { row: Size, tag: Text, measure: Measure }
type Measure = width(Width) | slope(Slope)

// What has been read so far.
type Draft {
  name: Text? = none,
  sketches: List<Sketch> = [],
  grid: Grid = Grid(),
  // The floors of the latest sketch, by `unicode.name_key`.
  floors: Set<Text> = Set(),
  // True from a sketch's first line until its sides or its drawing.
  can_name_sides: Bool = false,
  designations: List<Designation> = [],
  measurements: List<Measurement> = [],
  doubtful_rows: DoubtfulRows = DoubtfulRows(),
}

pub fn read_station(source: Str) -> Station {
  // So the claims on Station are about the marks in this file.
  claim if succeeds { result.drawing == read_draft(source).grid }

  draft = read_draft(source)
  name = draft.name else fail Mistake.in_row(0, "the file needs a line such as: station Riverside")
  if draft.grid.areas.is_empty() { fail Mistake.in_row(0, "no floor is drawn") }

  var places = find_places(draft.grid)
  slips.check_doubtful_rows(draft.doubtful_rows, places)
  record_roles(edit places, draft.designations)
  var equipment = tracing.find_equipment(draft.grid)
  record_measurements(edit equipment, draft.measurements)
  Station(name, draft.sketches, draft.grid, places, equipment)
}

fn read_draft(source: Str) -> Draft {
  var draft = Draft {}
  for row, line in source.lines() { draft.add_line(row, line) }
  draft
}

fn Draft.add_line(edit self, row: Size, line: Str) {
  mistakes.check_printable(row, line)
  if mistakes.is_blank_or_comment(line) { return @grid.skip_row() }

  if find_margin_end(line) is some(colon) { return @add_row(row, line[..colon], line[colon + 1..]) }

  @add_statement(row, line.trim())
  @grid.skip_row()
}

// A row of a drawing is a line that has a colon before a space, or at its end.
fn find_margin_end(line: Str) -> Size? {
  line.find_bytes(": ") else if line.ends_with(":") { line.size - 1 } else { none }
}

fn Draft.add_row(edit self, row: Size, margin: Str, drawing: Str) {
  if @sketches.is_empty() {
    fail Mistake.in_row(row, "a drawing needs a line above it such as: sketch Main hall")
  }

  floor = unicode.trim(margin)
  match slips.judge_row(floor, drawing.trim()) {
    :statement => fail slips.stray_colon(row)
    :statement_if_drawn(place) => @doubtful_rows[row] = place
    :row => {}
  }

  if not floor.is_empty() {
    key = unicode.name_key(floor)
    if @floors.has(key) {
      fail Mistake.in_row(row, "this sketch already has a floor {floor}")
    }

    @floors.add(key)
  }

  @can_name_sides = false
  @grid.add_row(@sketches.size - 1, margin, drawing)
}

fn Draft.add_statement(edit self, row: Size, line: Str) {
  (word, after) = line.cut(' ')
  keyword = Keyword.from_name(word) else fail Mistake.in_row(row, keywords.not_a_statement())
  rest = unicode.trim(after else "")
  if rest.is_empty() { fail keyword.misused(row) }

  match keyword {
    :station => {
      if @name is not none { fail Mistake.in_row(row, "the station already has a name") }
      @name = rest
    }
    :sketch => {
      @sketches.push(Sketch { name: rest })
      @floors.clear()
      @can_name_sides = true
    }
    :sides => {
      [left, right] = rest.words().list() else fail keyword.misused(row)
      if not @can_name_sides {
        fail Mistake.in_row(row, "sides has to come once, between a sketch line and its drawing")
      }

      if unicode.name_key(left) == unicode.name_key(right) {
        fail Mistake.in_row(row, "the two sides need different names")
      }

      @can_name_sides = false
      edit sketch = @sketches[@sketches.size - 1]
      sketch.left = left
      sketch.right = right
    }
    :entrance => @designations.push(Designation { row, place: rest, role: :entrance })
    :platform => @designations.push(Designation { row, place: rest, role: :platform })
    :width => {
      [tag, value] = rest.words().list() else fail keyword.misused(row)
      width = Width.read(value) else fail keyword.misused(row)
      @measurements.push(Measurement { row, tag, measure: :width(width) })
    }
    :slope => {
      [tag, value] = rest.words().list() else fail keyword.misused(row)
      slope = Slope.read(value) else fail keyword.misused(row)
      @measurements.push(Measurement { row, tag, measure: :slope(slope) })
    }
  }
}

fn find_places(grid: Grid) -> List<Place> {
  var places = List<Place>(), seen = Map<Text, Position>()
  for label in grid.labels {
    if label.kind != :place { continue }

    key = unicode.name_key(label.text)
    if seen.get(key) is some(first) {
      fail Mistake(label.at, "{label.text} is already the name of the place at {first}")
    }

    seen[key] = label.at
    places.push(Place {
      name: label.text,
      area: grid.area_at(label.at),
      column: label.middle().column,
    })
  }

  places
}

fn record_roles(edit places: List<Place>, designations: [Designation]) {
  var by_name = Map<Text, Size>()
  for index, place in places { by_name[unicode.name_key(place.name)] = index }

  for designation in designations {
    index = by_name.get(unicode.name_key(designation.place))
      else fail Mistake.in_row(designation.row, "no place ({designation.place}) is drawn")
    places[index].roles.push_unique(designation.role)
  }
}

spec fn differs_only_in_measures(a: Equipment, b: Equipment) -> Bool {
  a.kind == b.kind
    and a.tag == b.tag
    and a.at == b.at
    and a.stops == b.stops
    and a.passes == b.passes
}

fn record_measurements(edit equipment: List<Equipment>, measurements: [Measurement]) {
  claim equipment.size == old equipment.size
  claim every index, piece in equipment { differs_only_in_measures(piece, (old equipment)[index]) }

  var by_tag = Map<Text, Size>()
  for index, piece in equipment { by_tag[piece.tag] = index }

  for measurement in measurements {
    index = by_tag.get(measurement.tag.upper_ascii())
      else fail Mistake.in_row(measurement.row, "nothing is tagged {measurement.tag}")
    record_measure(edit equipment[index], measurement.row, measurement.measure)
  }
}

fn record_measure(edit piece: Equipment, row: Size, measure: Measure) {
  match measure {
    :width(width) => {
      if piece.width is not none {
        fail Mistake.in_row(row, "{piece.name()} already has a width")
      }

      piece.width = width
    }
    :slope(slope) => {
      if piece.kind != :ramp { fail Mistake.in_row(row, "{piece.name()} isn't a ramp") }
      if piece.slope is not none {
        fail Mistake.in_row(row, "{piece.name()} already has a slope")
      }

      piece.slope = slope
    }
  }
}
