// Decides which equipment a passenger can use.
import ./station { Equipment, Kind }

pub data Needs { step_free: Bool = false, avoids: List<Kind> = [] }

pub data Conditions { needs: Needs = Needs {} }

// A reason that a piece of equipment can't be used.
pub type Barrier = has_steps | avoided

table has_steps(kind: Kind) -> Bool {
  :stairs or :escalator                   => true
  :elevator or :ramp or :gate or :passage => false
}

// Returns every reason, so that nobody mends one and then meets the next.
pub fn Conditions.barriers(self, piece: Equipment) -> List<Barrier> {
  var barriers = List<Barrier>()
  if @needs.step_free and has_steps(piece.kind) { barriers.push(:has_steps) }
  if @needs.avoids.has(piece.kind) { barriers.push(:avoided) }
  barriers
}

pub fn Conditions.allows(self, piece: Equipment) -> Bool { @barriers(piece).is_empty() }
