// A plain model of a generated station, as the moves between its spots. It never sees the drawing,
// and uses none of the program's code.
import ./generated { Fixture, Lean, Measurement, Piece, Shape, Spot }
import ./station { Kind }

pub data Passenger { step_free: Bool, avoids: Kind?, width: Measurement?, steepest: Measurement? }

// It has no piece if it's only a walk. `reasons` says why it can't be made, in the program's words.
pub data Move { from: Spot, to: Spot, piece: Piece?, reasons: List<Text> = [] }

pub fn Move.tag(self) -> Text? { @piece?.tag }

pub fn Move.is_possible(self) -> Bool { @reasons.is_empty() }

fn reasons_against(passenger: Passenger, piece: Piece, goes_this_way: Bool) -> List<Text> {
  (kind, state) = (piece.kind, piece.state)
  var reasons = List<Text>()
  if passenger.step_free and (kind == :stairs or kind == :escalator) {
    reasons.push("not step-free")
  }

  if passenger.avoids == kind { reasons.push("to be avoided") }

  unmeasured = if kind == :gate or kind == :elevator { 0 } else { 3 }
  if (state.width else unmeasured) < (passenger.width else 0) {
    reasons.push(state.width.map(cm => "only {cm}cm wide") else "no width is recorded")
  }

  if kind == :ramp and (state.slope else 0) < (passenger.steepest else 0) {
    reasons.push(state.slope.map(run => "too steep at 1:{run}") else "no slope is recorded")
  }

  if state.is_closed { reasons.push("closed") }
  if not goes_this_way { reasons.push("only goes the other way") }
  reasons
}

fn can_walk_past(shape: Shape, floor: Int) -> Bool {
  match shape {
    :elevator(landings) => landings[floor].goes_around
    :flight(flight) if floor == flight.span.top => flight.top.floor_at == :straight
    :flight(flight) if floor == flight.span.bottom => flight.bottom.floor_at == :straight
    :flight(flight) => flight.span != :both or not flight.has_gap
    :gates(on, _, _) | :passage(on) | :wall(on) => on != floor
    :next_sketch(_) => false
  }
}

fn spot_at_tip(floor: Int, slot: Int, floor_at: Lean) -> Spot {
  Spot { floor, slot: if floor_at == :right { slot + 1 } else { slot } }
}

// The pairs of spots that a piece joins, each with whether it goes that way.
fn crossings(shape: Shape, piece: Piece) -> List<(Spot, Spot, Bool)> {
  slot = piece.slot
  match shape {
    :elevator(landings) => {
      var doors = List<Spot>()
      for floor, landing in landings {
        if landing.left { doors.push(Spot { floor, slot }) }
        if landing.right { doors.push(Spot { floor, slot: slot + 1 }) }
      }

      doors.flat_map(from => doors.map(to => (from, to, true)))
    }
    :flight(flight) => {
      top = spot_at_tip(flight.span.top, slot, flight.top.floor_at)
      bottom = spot_at_tip(flight.span.bottom, slot, flight.bottom.floor_at)
      [(top, bottom, flight.run.goes_down), (bottom, top, flight.run.goes_up)]
    }
    :gates(floor, first, second) => {
      arrow = if second is some(other) and piece.tag.ends_with("B") { other } else { first }
      (left, right) = (Spot { floor, slot }, Spot { floor, slot: slot + 1 })
      [(left, right, arrow.goes_right), (right, left, arrow.goes_left)]
    }
    :passage(floor) | :next_sketch(some(floor)) => {
      (left, right) = (Spot { floor, slot }, Spot { floor, slot: slot + 1 })
      [(left, right, true), (right, left, true)]
    }
    :wall(_) | :next_sketch(none) => []
  }
}

pub fn all_moves(fixtures: [Fixture], passenger: Passenger) -> List<Move> {
  var moves = List<Move>()
  for slot, fixture in fixtures {
    for floor in 0..3 {
      if not can_walk_past(fixture.shape, floor) { continue }

      (left, right) = (Spot { floor, slot }, Spot { floor, slot: slot + 1 })
      moves.push(Move { from: left, to: right, piece: none })
      moves.push(Move { from: right, to: left, piece: none })
    }
  }

  for piece in generated.all_pieces(fixtures) {
    for (from, to, goes) in crossings(fixtures[piece.slot].shape, piece) {
      moves.push(Move { from, to, piece, reasons: reasons_against(passenger, piece, goes) })
    }
  }

  moves
}

// The fewest pieces of equipment that lead from one of the starts to each spot that can be reached.
pub fn distances(moves: [Move], starts: [Spot], may_take: fn(Move) -> Bool) -> Map<Spot, Int> {
  var best = Map<Spot, Int>(), has_changed = true
  for start in starts { best[start] = 0 }
  while has_changed {
    has_changed = false
    for move in moves {
      before = best.get(move.from) else continue
      after = before + if move.piece is none { 0 } else { 1 }
      if after < (best.get(move.to) else Int.max_value()) and may_take(move) {
        best[move.to] = after
        has_changed = true
      }
    }
  }

  best
}

pub fn tags_of(moves: [Move], test: fn(Move) -> Bool) -> Set<Text> {
  Set.of(moves.filter(move => test(move)).filter_map(move => move.tag()))
}
