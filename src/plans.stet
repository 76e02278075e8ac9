// All the outages that were given, and what they close during a visit.
import ./periods { Period }
import ./times { Span }

// One line of an outage file, or one use of --closed.
pub data Outage { tags: Set<Text>, period: Period, reason: Text }

// In the order that they were given.
pub type Plan = List<Outage>

// Why each piece of equipment is closed, by its tag. The reason is empty if nobody gave one.
pub type ClosedEquipment = Map<Text, Text>

pub spec fn lists(plan: [Outage], tag: Str, period: Period) -> Bool {
  any outage in plan { outage.tags.has(tag) and outage.period == period }
}

// The equipment is closed at some minute from `from` up to `until`.
pub spec fn closes(plan: [Outage], tag: Str, from: Int, until: Int) -> Bool {
  any outage in plan {
    outage.tags.has(tag) and outage.period.covers_any(from, until)
  }
}

// `closed` has just what the plan closes at some minute of the visit. With no visit, it has all
// that the plan lists.
pub spec fn is_closed_by(plan: [Outage], visit: Span?, closed: ClosedEquipment) -> Bool {
  every tag: Text {
    closed.has(tag) == match visit {
      some(span) => closes(plan, tag, span.from, span.until)
      none => any outage in plan { outage.tags.has(tag) }
    }
  }
}

// Each piece has the first reason that's given by an outage that touches the visit.
pub fn closed_during(plan: [Outage], visit: Span?) -> ClosedEquipment {
  claim is_closed_by(plan, visit, result)

  var closed = ClosedEquipment()
  for outage in plan {
    if visit is some(span) and outage.period.first_stretch(span) is none { continue }

    mark_closed(edit closed, outage)
  }

  closed
}

fn mark_closed(edit closed: ClosedEquipment, outage: Outage) {
  claim every tag: Text {
    closed.has(tag) == ((old closed).has(tag) or outage.tags.has(tag))
  }

  for tag in outage.tags {
    edit known_reason = closed.get_or_insert(tag, "")
    if known_reason.is_empty() { known_reason = outage.reason }
  }
}

// The first minute of the window at which the equipment is closed.
pub fn first_closed_minute(plan: [Outage], tag: Str, window: Span) -> Int? {
  claim not closes(plan, tag, window.from, result else window.until)
  claim if result is some(minute) {
    window.from <= minute < window.until and closes(plan, tag, minute, minute + 1)
  }

  var first: Int? = none
  for outage in plan {
    if not outage.tags.has(tag) { continue }

    stretch = outage.period.first_stretch(window) else continue
    if stretch.from < (first else window.until) { first = stretch.from }
  }

  first
}
