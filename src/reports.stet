// Writes the answers that the commands print.
import ./conditions { Conditions, Needs }
import ./directions
import ./explanations
import ./forecasts { Forecast }
import ./itineraries { Itinerary }
import ./journeys { End, Journey }
import ./station { Place, Station }
import ./times { Time }

// `has_access` is false if the text says that some place can't be reached.
pub data Report { text: Text, has_access: Bool }

pub fn route_report(station: Station, conditions: Conditions, from: End, to: End) -> Report {
  proved require conditions.follows_plan()
  claim before directions.describe(_, _, _, _, needs) { needs == conditions.needs }

  heading =
    "{station.name}: from {from.name} to {to.name}\n{describe_conditions(station, conditions)}\n"
  itinerary = itineraries.find_itinerary(station, conditions, from, to) else {
    forecast = forecasts.forecast_for(station, conditions)
    lines = explain_no_route(station, conditions, forecast, Journey.between(from, to))
    return Report { text: "{heading}There is no route.\n{lines.join("\n")}\n", has_access: false }
  }

  steps =
    directions.describe(station, itinerary.route, itinerary.start, itinerary.end, conditions.needs)
  Report { text: "{heading}{steps}\n{describe_warnings(station, itinerary)}", has_access: true }
}

// The lines that follow the steps.
fn describe_warnings(station: Station, itinerary: Itinerary) -> Text {
  var text = "This journey {describe_risk(station, itinerary.vital)}.\n"
  for leg in itinerary.stranding {
    (name, area) = (station.equipment[leg.equipment].name(), station.areas[leg.entry.area].label())
    text.add("But if {name} has failed when you reach it, there is no route from {area}.\n")
  }

  if itinerary.closing is some(closing) {
    name = station.equipment[itinerary.route.legs[closing.leg].equipment].name()
    text.add("These directions hold until {Time { minute: closing.minute }}, when {name} closes.\n")
  }

  text
}

// Says what blocks the journey and, if the visit has a time, when to come instead.
fn explain_no_route(
  station: Station,
  conditions: Conditions,
  forecast: Forecast?,
  journey: Journey,
) -> List<Text> {
  proved require journeys.has_no_route(station, conditions, journey)

  var lines = explanations.explain(station, conditions, journey)
  if forecast is some(ahead) {
    lines.push(match ahead.next_time(journey) {
      some(minute) => "The next time with a route is {Time { minute }}."
      none => "As the outages stand, there is no route in the next {forecasts.days_ahead} days."
    })
  }

  lines
}

fn describe_risk(station: Station, vital: [Size]) -> Text {
  if vital.is_empty() { return "doesn't depend on any one elevator" }

  names = vital.map(index => station.equipment[index].name())
  "is cut off if {names.join(" or ")} fails"
}

// Judges the way in to each platform and the way out separately, since equipment can be one-way.
pub fn platforms_report(
  station: Station,
  conditions: Conditions,
  outside: End,
  platforms: [Place],
) -> Report {
  var text = "{station.name}: access to the platforms\n{describe_conditions(station, conditions)}"
  var has_access = true
  forecast = forecasts.forecast_for(station, conditions)
  for platform in platforms {
    inside = End.at(platform)
    way_in =
      way_report(station, conditions, forecast, "The way in", Journey.between(outside, inside))
    way_out =
      way_report(station, conditions, forecast, "The way out", Journey.between(inside, outside))
    text.add("\n{platform.name}\n{way_in.text}{way_out.text}")
    has_access = has_access and way_in.has_access and way_out.has_access
  }

  Report { text, has_access }
}

fn way_report(
  station: Station,
  conditions: Conditions,
  forecast: Forecast?,
  way: Str,
  journey: Journey,
) -> Report {
  route = journeys.shortest_route(station, conditions, journey) else {
    var text = "  {way} has no route.\n"
    for line in explain_no_route(station, conditions, forecast, journey) {
      text.add("    {line}\n")
    }

    return Report { text, has_access: false }
  }

  risk = describe_risk(station, journeys.vital_elevators(station, conditions, journey, route))
  Report { text: "  {way} {risk}.\n", has_access: true }
}

// An answer is often passed on, so it says who it's for, and which outages it allows for.
fn describe_conditions(station: Station, conditions: Conditions) -> Text {
  closed = station.equipment.filter_map(piece => {
    reason = try conditions.closed.get(piece.tag)
    if reason.is_empty() { piece.name() } else { "{piece.name()} ({reason})" }
  })

  listed = if closed.is_empty() { "nothing" } else { closed.join(", ") }
  when = conditions.visit.map(visit => "When: {visit}\n") else ""
  "Needs: {describe_needs(conditions.needs)}\n{when}Closed: {listed}\n"
}

fn describe_needs(needs: Needs) -> Text {
  var parts = List<Text>()
  if needs.step_free { parts.push("step-free") }
  for kind in needs.avoids { parts.push_unique("no {kind.plural}") }
  if needs.width is some(width) { parts.push("a clear width of {width}") }
  if needs.steepest is some(slope) { parts.push("no ramp steeper than {slope}") }

  if parts.is_empty() { "none given" } else { parts.join(", ") }
}
