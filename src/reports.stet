// Writes the answers that the commands print.
import ./conditions { Conditions, Needs }
import ./directions
import ./journeys { Journey }
import ./station { Place, Station }

// `has_access` is false if the text says that some place can't be reached.
pub data Report { text: Text, has_access: Bool }

pub fn route_report(station: Station, conditions: Conditions, from: Place, to: Place) -> Report {
  heading =
    "{station.name}: from {from.name} to {to.name}\n{describe_conditions(station, conditions)}\n"
  journey = Journey { starts: [from.area], goals: [to.area] }
  route = journeys.find_route(station, conditions, journey)
    else return Report { text: heading + "There is no route.\n", has_access: false }
  Report { text: heading + directions.describe(station, route, from, to), has_access: true }
}

// An answer is often passed on, so it says who it's for, and which outages it allows for.
fn describe_conditions(station: Station, conditions: Conditions) -> Text {
  closed = station.equipment.filter_map(piece => {
    reason = try conditions.outages.get(piece.tag)
    if reason.is_empty() { piece.name() } else { "{piece.name()} ({reason})" }
  })

  outages = if closed.is_empty() { "nothing" } else { closed.join(", ") }
  "Needs: {describe_needs(conditions.needs)}\nClosed: {outages}\n"
}

fn describe_needs(needs: Needs) -> Text {
  var parts = List<Text>()
  if needs.step_free { parts.push("step-free") }
  for kind in needs.avoids { parts.push_unique("no {kind.plural}") }
  if needs.width is some(width) { parts.push("a clear width of {width}") }
  if needs.steepest is some(slope) { parts.push("no ramp steeper than {slope}") }

  if parts.is_empty() { "none given" } else { parts.join(", ") }
}
