// What the program should say about a generated station, worked out from the plain model alone.
import ./generated { Fixture, Spot }
import ./moves { Move, Passenger, distances }

pub data Model { fixtures: List<Fixture>, moves: List<Move>, is_step_free: Bool }

pub fn Model.new(fixtures: [Fixture], passenger: Passenger) -> Model {
  Model {
    fixtures: copy fixtures,
    moves: moves.all_moves(fixtures, passenger),
    is_step_free: passenger.step_free,
  }
}

pub fn Model.reached(self, starts: [Spot]) -> Map<Spot, Int> {
  distances(@moves, starts, move => move.is_possible())
}

// The fewest pieces of equipment that a journey needs, or none if it has no route.
pub fn Model.shortest(self, starts: [Spot], goals: [Spot]) -> Int? {
  reached = @reached(starts)
  goals.filter_map(goal => reached.get(goal).map(count => Int(count))).min()
}

// What the directions should name for a move that's possible. Only a bank of gates gives a choice,
// and its moves are listed from left to right.
pub fn Model.tag_to_name(self, wanted: Move) -> Text? {
  choices = @moves.filter(
    move => move.is_possible()
      and move.piece?.slot == wanted.piece?.slot
      and (move.from, move.to) == (wanted.from, wanted.to)
  )

  if @is_step_free {
    for cm in reverse 1..=3 {
      if choices.first_where(move => move.piece?.state.width == cm) is some(widest) {
        return widest.tag()
      }
    }
  }

  choices[0].tag()
}

// Breaks each elevator in turn. Those that matter are named in the order that they're met.
pub fn Model.risk(self, starts: [Spot], goals: [Spot]) -> Text {
  reached = @reached(starts)
  rides = @moves.filter(move => move.piece?.kind == :elevator and reached.has(move.from))
  var names = List<Text>()
  for ride in rides.sorted_by(move => reached[move.from]) {
    left = distances(@moves, starts, move => move.is_possible() and move.piece != ride.piece)
    if ride.piece is some(piece) and not goals.any(goal => left.has(goal)) {
      names.push_unique(piece.name())
    }
  }

  if names.is_empty() { return "doesn't depend on any one elevator" }
  "is cut off if {names.join(" or ")} fails"
}

// Breaks each elevator as the passenger reaches it. If that strands them they have to have been
// warned, once, and otherwise not at all.
pub fn Model.warnings(self, starts: [Spot], goals: [Spot], taken: [Move]) -> List<Text> {
  risk = @risk(starts, goals)
  var lines: List<Text> = ["This journey {risk}."]
  for ride in taken {
    piece = ride.piece else continue
    if piece.kind != :elevator { continue }

    left = distances(@moves, [ride.from], move => move.is_possible() and move.piece != piece)
    is_stranded = not goals.any(goal => left.has(goal))
    if risk.contains("{piece.name()} ") {
      expect is_stranded
    } else if is_stranded {
      lines.push(
        "But if {piece.name()} has failed when you reach it, "
          + "there is no route from {@label(ride.from)}."
      )
    }
  }

  lines
}

// The spots that can be walked to from this one, from left to right.
pub fn Model.area_of(self, spot: Spot) -> List<Spot> {
  distances(@moves, [spot], move => move.piece is none).keys().sorted_by(each => each.slot)
}

fn Model.label(self, spot: Spot) -> Text {
  "{@area_of(spot).map(each => each.name()).join(" / ")} ({spot.floor})"
}

// Puts each item of a list after its heading, so that explanations can be compared in any order.
pub fn flattened(lines: [Str]) -> List<Text> {
  var items = List<Text>(), heading = ""
  for line in lines {
    if line.ends_with(":") {
      heading = line
    } else {
      items.push(if line.starts_with("- ") { "{heading} {line}" } else { line })
    }
  }

  items.sorted()
}

// Why there's no route, in the form that `flattened` gives.
pub fn Model.explanation(self, starts: [Spot], goals: [Spot]) -> List<Text> {
  reached = @reached(starts)
  beyond = distances(@moves, goals, move => not reached.has(move.to))
  blocked = @moves.filter(move => reached.has(move.from) and beyond.has(move.to))

  var items = Set<Text>()
  for move in blocked {
    piece = move.piece else panic("nothing blocks a walk")
    var areas = List<Text>()
    for other in blocked {
      if other.piece == piece { areas.push_unique(@label(other.to)) }
    }

    block = "{piece.name()} to {areas.join(" and ")}: {move.reasons.join(", ")}"
    items.add("Access ends at {@label(move.from)}: - {block}")
  }

  if blocked.is_empty() {
    // This may only be said of what nobody could get to, whatever their needs and the outages.
    drawn = distances(@moves, starts, move => not move.reasons.has("only goes the other way"))
    var cut_off = List<Text>()
    for goal in goals {
      if not drawn.has(goal) { cut_off.push_unique(@label(goal)) }
    }

    heading = "Access ends because nothing in the sketches leads to {cut_off.join(" or ")} from:"
    for spot, _ in reached { items.add("{heading} - {@label(spot)}") }
  }

  for goal in goals { items.extend(@shafts_that_pass(goal, reached)) }
  items.keys().sorted()
}

fn Model.shafts_that_pass(self, goal: Spot, reached: Map<Spot, Int>) -> List<Text> {
  @moves.filter_map(move => {
    piece = try move.piece
    :elevator(landings) = @fixtures[piece.slot].shape else return none
    if landings[goal.floor].has_door() or not reached.has(move.from) { return none }
    if @sketch_of(move.from) != @sketch_of(goal) { return none }

    "The shaft of {piece.name()} passes {goal.floor}, but has no door there."
  })
}

pub fn Model.sketch_of(self, spot: Spot) -> Int { generated.sketch_number(@fixtures, spot.slot) }
