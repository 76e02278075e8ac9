// A passenger who has only the printed directions, and follows them through the plain model.
import ./answers { Model }
import ./generated { Landing, Piece, Spot }
import ./moves { Move }

// `place` orders things from left to right: a spot's is twice its slot, and a fixture's one more.
data Walker { spot: Spot, place: Int }

// Where the directions start and end, and the move that each step between those makes.
pub data Trip { start: Spot, moves: List<Move>, end: Spot }

pub fn follow(model: Model, steps: [Str]) -> Trip {
  spots = generated.all_spots(model.fixtures)
  start = spots.first_where(spot => steps[0] == "1. Start at {spot.name()} ({spot.floor}).")
    else panic("the passenger can't find where to start: {steps[0]}")

  var walker = Walker { spot: start, place: 2 * start.slot }
  var moves = List<Move>()
  for index in 1..steps.size - 1 { moves.push(walker.make(model, index + 1, steps[index])) }

  last = steps[steps.size - 1]
  end = model.area_of(walker.spot).first_where(
    spot => last == "{steps.size}. {walker.go_to(model, 2 * spot.slot)} {spot.name()}."
  ) else panic("the passenger is lost near {walker.spot.name()}: {last}")
  trip = Trip { start, moves, end }
  trip.check_doors(model)
  trip
}

// Nobody walks around a shaft, to or from one door, when there's another on their own side.
fn Trip.check_doors(self, model: Model) {
  var places: List<Int> = [2 * @start.slot]
  places.append(@moves.filter_map(move => move.piece.map(piece => 2 * piece.slot + 1)))
  places.push(2 * @end.slot)
  for at, move in @moves {
    slot = move.piece?.slot else continue
    :elevator(landings) = model.fixtures[slot].shape else continue
    for (door, beyond) in [(move.from, places[at]), (move.to, places[at + 2])] {
      if landings[door.floor] == Landing { left: true, right: true, goes_around: true } {
        expect (door.slot > slot) == (beyond > places[at + 1])
      }
    }
  }
}

// A step has to describe a move that the passenger can walk to, and can make, by the right gate.
fn Walker.make(edit self, model: Model, number: Int, step: Str) -> Move {
  area = model.area_of(@spot)
  for move in model.moves {
    piece = move.piece else continue
    if not area.has(move.from) or not move.is_possible() { continue }

    place = 2 * piece.slot + 1
    if step == "{number}. {@go_to(model, place)} {piece.name()}. {words_for(model, piece, move)}" {
      expect model.tag_to_name(move) == piece.tag
      self = Walker { spot: move.to, place }
      return move
    }
  }

  panic("the passenger is lost near {@spot.name()}: {step}")
}

fn Walker.go_to(self, model: Model, place: Int) -> Text {
  if place == @place { return "Go to" }
  "Go {if place < @place { "left" } else { "right" }}{model.sketch_of(@spot)} to"
}

fn words_for(model: Model, piece: Piece, move: Move) -> Text {
  climb = "{if move.to.floor > move.from.floor { "down" } else { "up" }} to {move.to.floor}"
  match piece.kind {
    :elevator => {
      entry = if move.from.slot == piece.slot { "left" } else { "right" }
      ride = if move.to.floor == move.from.floor { "stay on this floor" } else { "ride {climb}" }
      exit = if move.to.slot == move.from.slot { "same" } else { "opposite" }
      "Enter by its {entry}{model.sketch_of(move.from)} door, {ride}, and leave by the {exit} door."
    }
    :ramp if model.is_step_free => {
      slope = piece.state.slope.map(run => "is 1:{run}") else "isn't recorded"
      "Follow it {climb}. Its slope {slope}."
    }
    :ramp => "Follow it {climb}."
    :escalator => "Ride it {climb}."
    :stairs => "Take them {climb}."
    :gate => "Pass through it.{if model.is_step_free { gate_warning(model, piece) } else { "" }}"
    :passage => "Follow it to its other end, in Part {model.sketch_of(move.to)}."
  }
}

// This goes by all that's drawn in the bank, whether or not it's open, and whichever way it goes.
fn gate_warning(model: Model, gate: Piece) -> Text {
  bank = generated.all_pieces(model.fixtures).filter(piece => piece.slot == gate.slot)
  own = gate.state.width.map(cm => "It is {cm}cm wide.") else "Its width isn't recorded."
  for cm in reverse 1..=3 {
    if gate.state.width == cm { break }

    widest = bank.first_where(piece => piece.state.width == cm) else continue
    return " {own} Gate {widest.tag}, which is {cm}cm wide, can't be used."
  }

  ""
}
