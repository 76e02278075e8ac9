// All the outages that were given, and what they close during a visit.
import ./periods { Period }
import ./times { Span }

// One line of an outage file, or one use of --closed.
pub data Closure { tags: Set<Text>, period: Period, reason: Text }

// In the order that they were given.
pub type Plan = List<Closure>

// Why each piece of equipment is closed, by its tag. The reason is empty if nobody gave one.
pub type Outages = Map<Text, Text>

pub spec fn lists(plan: [Closure], tag: Str, period: Period) -> Bool {
  any closure in plan { closure.tags.has(tag) and closure.period == period }
}

// The equipment is closed at some minute from `from` up to `until`.
pub spec fn closes(plan: [Closure], tag: Str, from: Int, until: Int) -> Bool {
  any closure in plan {
    closure.tags.has(tag) and closure.period.covers_any(from, until)
  }
}

// The outages are just what's closed at some minute of the visit. With no visit, they're all that's
// listed.
pub spec fn are_outages_of(plan: [Closure], visit: Span?, outages: Outages) -> Bool {
  every tag: Text {
    outages.has(tag) == match visit {
      some(span) => closes(plan, tag, span.from, span.until)
      none => any closure in plan { closure.tags.has(tag) }
    }
  }
}

// Each piece has the first reason that's given by a closure that touches the visit.
pub fn outages_during(plan: [Closure], visit: Span?) -> Outages {
  claim are_outages_of(plan, visit, result)

  var outages = Outages()
  for closure in plan {
    if visit is some(span) and closure.period.first_stretch(span) is none { continue }

    add_closure(edit outages, closure)
  }

  outages
}

fn add_closure(edit outages: Outages, closure: Closure) {
  claim every tag: Text {
    outages.has(tag) == ((old outages).has(tag) or closure.tags.has(tag))
  }

  for tag in closure.tags {
    edit known_reason = outages.get_or_insert(tag, "")
    if known_reason.is_empty() { known_reason = closure.reason }
  }
}

// The first minute of the window at which the equipment is closed.
pub fn first_closed_minute(plan: [Closure], tag: Str, window: Span) -> Int? {
  claim not closes(plan, tag, window.from, result else window.until)
  claim if result is some(minute) {
    window.from <= minute < window.until and closes(plan, tag, minute, minute + 1)
  }

  var first: Int? = none
  for closure in plan {
    if not closure.tags.has(tag) { continue }

    stretch = closure.period.first_stretch(window) else continue
    if stretch.from < (first else window.until) { first = stretch.from }
  }

  first
}
