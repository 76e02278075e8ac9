// Decides which equipment a passenger can use.
import ./measures { Slope, Width }
import ./plans { ClosedEquipment, Plan }
import ./station { Equipment, Kind }
import ./times { Span }

pub data Needs {
  step_free: Bool = false,
  avoids: List<Kind> = [],
  width: Width? = none,
  steepest: Slope? = none,
}

pub data Conditions {
  needs: Needs = Needs {},
  // What the plan closes during the visit. Only this decides what the passenger can use.
  closed: ClosedEquipment = ClosedEquipment(),
  plan: Plan = [],
  visit: Span? = none,
}

pub spec fn Conditions.follows_plan(self) -> Bool { plans.is_closed_by(@plan, @visit, @closed) }

// A reason that a piece of equipment can't be used.
pub type Barrier =
  | has_steps
  | avoided
  | too_narrow(Width)
  | unknown_width
  | too_steep(Slope)
  | unknown_slope
  | closed(reason: Text)
  | wrong_way  // This depends on where the passenger is, so `barriers` never gives it.

table has_steps(kind: Kind) -> Bool {
  :stairs or :escalator                   => true
  :elevator or :ramp or :gate or :passage => false
}

// Returns every reason, so that nobody mends one and then meets the next.
pub fn Conditions.barriers(self, piece: Equipment) -> List<Barrier> {
  claim every barrier: Barrier { result.has(barrier) == @is_reason(piece, barrier) }
  claim result.is_empty() == @is_suitable(piece)

  var barriers = List<Barrier>()
  if @needs.step_free and has_steps(piece.kind) { barriers.push(:has_steps) }
  if @needs.avoids.has(piece.kind) { barriers.push(:avoided) }
  if @needs.width_barrier(piece) is some(barrier) { barriers.push(barrier) }
  if @needs.slope_barrier(piece) is some(barrier) { barriers.push(barrier) }
  if @closed.get(piece.tag) is some(reason) { barriers.push(:closed(reason)) }
  barriers
}

// Gates and elevator doors are where a wheelchair gets stuck, so they're only trusted once
// measured.
fn Needs.width_barrier(self, piece: Equipment) -> Barrier? {
  needed = try @width
  if piece.width is some(width) {
    return if width.cm < needed.cm { :too_narrow(width) } else { none }
  }

  if piece.kind is :gate | :elevator { :unknown_width } else { none }
}

fn Needs.slope_barrier(self, piece: Equipment) -> Barrier? {
  steepest = try @steepest
  if piece.kind != :ramp { return none }

  slope = piece.slope else return :unknown_slope
  if slope.run < steepest.run { :too_steep(slope) } else { none }
}

pub fn Conditions.allows(self, piece: Equipment) -> Bool {
  claim result == @is_suitable(piece)

  @barriers(piece).is_empty()
}

// What a passenger can use, in README.md's words. This shares nothing with the code above.
pub spec fn Conditions.is_suitable(self, piece: Equipment) -> Bool {
  is_wide_enough = match (@needs.width, piece.width) {
    (none, _) => true
    (some(needed), some(width)) => width.cm >= needed.cm
    (some(_), none) => piece.kind != :gate and piece.kind != :elevator
  }

  is_gentle_enough = match (@needs.steepest, piece.slope) {
    (none, _) => true
    (some(steepest), some(slope)) => piece.kind != :ramp or slope.run >= steepest.run
    (some(_), none) => piece.kind != :ramp
  }

  not @closed.has(piece.tag)
    and not (@needs.step_free and piece.kind is :stairs | :escalator)
    and not @needs.avoids.has(piece.kind)
    and is_wide_enough
    and is_gentle_enough
}

// The barrier is true of this equipment, and matters to this passenger.
pub spec fn Conditions.is_reason(self, piece: Equipment, barrier: Barrier) -> Bool {
  match barrier {
    :has_steps => @needs.step_free and piece.kind is :stairs | :escalator
    :avoided => @needs.avoids.has(piece.kind)
    :too_narrow(width) =>
      piece.width == width and @needs.width is some(needed) and width.cm < needed.cm
    :unknown_width =>
      piece.width is none and @needs.width is not none and piece.kind is :gate | :elevator
    :too_steep(slope) => piece.kind == :ramp
      and piece.slope == slope
      and @needs.steepest is some(steepest)
      and slope.run < steepest.run
    :unknown_slope => piece.kind == :ramp and piece.slope is none and @needs.steepest is not none
    :closed(reason) => @closed.get(piece.tag) == reason
    :wrong_way => false
  }
}
