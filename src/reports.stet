// Writes the answers that the commands print.
import ./closings
import ./conditions { Conditions, Needs }
import ./directions
import ./doors
import ./explanations
import ./forecasts { Forecast }
import ./journeys { Journey }
import ./station { Place, Station }
import ./times { Time }

// `has_access` is false if the text says that some place can't be reached.
pub data Report { text: Text, has_access: Bool }

// One end of a journey, where any of the places will do.
pub data End { name: Text, places: List<Place> }

pub fn End.at(place: Place) -> End { End { name: place.name, places: [place] } }

// This is none if the station doesn't say where its entrances are.
pub fn End.any_entrance(station: Station) -> End? {
  places = station.places_that_are(:entrance)
  if places.is_empty() { none } else { End { name: "any entrance", places } }
}

fn End.place_in(self, area: Size) -> Place {
  @places.first_where(place => place.area == area) else panic("a route joins its journey's ends")
}

fn journey_between(from: End, to: End) -> Journey {
  Journey {
    starts: from.places.map(place => place.area),
    goals: to.places.map(place => place.area),
  }
}

pub fn route_report(station: Station, conditions: Conditions, from: End, to: End) -> Report {
  proved require conditions.follows_plan()
  claim before directions.describe(_, _, _, _, needs) { needs == conditions.needs }

  heading =
    "{station.name}: from {from.name} to {to.name}\n{describe_conditions(station, conditions)}\n"
  journey = journey_between(from, to)
  found = journeys.find_route(station, conditions, journey) else {
    forecast = forecast_for(station, conditions)
    explanation = explain_no_route(station, conditions, forecast, journey).join("\n")
    return Report { text: "{heading}There is no route.\n{explanation}\n", has_access: false }
  }

  (start, end) = (from.place_in(found.start), to.place_in(found.end()))
  route = doors.by_nearest_doors(station, found, start, end)
  steps = directions.describe(station, route, start, end, conditions.needs)
  vital = journeys.vital_elevators(station, conditions, journey, route)
  var text = "{heading}{steps}\nThis journey {describe_risk(station, vital)}.\n"
  for leg in journeys.stranding_legs(station, conditions, journey, route, vital) {
    (name, area) = (station.equipment[leg.equipment].name(), station.areas[leg.entry.area].label())
    text.add("But if {name} has failed when you reach it, there is no route from {area}.\n")
  }

  if conditions.visit is some(visit)
      and closings.first_closing(station, conditions, visit, route) is some(closing) {
    name = station.equipment[route.legs[closing.leg].equipment].name()
    text.add("These directions hold until {Time { minute: closing.minute }}, when {name} closes.\n")
  }

  Report { text, has_access: true }
}

fn forecast_for(station: Station, conditions: Conditions) -> Forecast? {
  Forecast(station, conditions, try conditions.visit)
}

// Says what blocks the journey and, if the visit has a time, when to come instead.
fn explain_no_route(
  station: Station,
  conditions: Conditions,
  forecast: Forecast?,
  journey: Journey,
) -> List<Text> {
  proved require journeys.has_no_route(station, conditions, journey)

  var lines = explanations.explain(station, conditions, journey)
  if forecast is some(ahead) {
    lines.push(match ahead.next_time(journey) {
      some(minute) => "The next time with a route is {Time { minute }}."
      none => "As the outages stand, there is no route in the next {forecasts.days_ahead} days."
    })
  }

  lines
}

fn describe_risk(station: Station, vital: [Size]) -> Text {
  if vital.is_empty() { return "doesn't depend on any one elevator" }

  names = vital.map(index => station.equipment[index].name())
  "is cut off if {names.join(" or ")} fails"
}

// Judges the way in to each platform and the way out separately, since equipment can be one-way.
pub fn platforms_report(
  station: Station,
  conditions: Conditions,
  outside: End,
  platforms: [Place],
) -> Report {
  var text = "{station.name}: access to the platforms\n{describe_conditions(station, conditions)}"
  var has_access = true
  forecast = forecast_for(station, conditions)
  for platform in platforms {
    inside = End.at(platform)
    way_in =
      way_report(station, conditions, forecast, "The way in", journey_between(outside, inside))
    way_out =
      way_report(station, conditions, forecast, "The way out", journey_between(inside, outside))
    text.add("\n{platform.name}\n{way_in.text}{way_out.text}")
    has_access = has_access and way_in.has_access and way_out.has_access
  }

  Report { text, has_access }
}

fn way_report(
  station: Station,
  conditions: Conditions,
  forecast: Forecast?,
  way: Str,
  journey: Journey,
) -> Report {
  route = journeys.shortest_route(station, conditions, journey) else {
    var text = "  {way} has no route.\n"
    for line in explain_no_route(station, conditions, forecast, journey) {
      text.add("    {line}\n")
    }

    return Report { text, has_access: false }
  }

  risk = describe_risk(station, journeys.vital_elevators(station, conditions, journey, route))
  Report { text: "  {way} {risk}.\n", has_access: true }
}

// An answer is often passed on, so it says who it's for, and which outages it allows for.
fn describe_conditions(station: Station, conditions: Conditions) -> Text {
  closed = station.equipment.filter_map(piece => {
    reason = try conditions.outages.get(piece.tag)
    if reason.is_empty() { piece.name() } else { "{piece.name()} ({reason})" }
  })

  outages = if closed.is_empty() { "nothing" } else { closed.join(", ") }
  when = conditions.visit.map(visit => "When: {visit}\n") else ""
  "Needs: {describe_needs(conditions.needs)}\n{when}Closed: {outages}\n"
}

fn describe_needs(needs: Needs) -> Text {
  var parts = List<Text>()
  if needs.step_free { parts.push("step-free") }
  for kind in needs.avoids { parts.push_unique("no {kind.plural}") }
  if needs.width is some(width) { parts.push("a clear width of {width}") }
  if needs.steepest is some(slope) { parts.push("no ramp steeper than {slope}") }

  if parts.is_empty() { "none given" } else { parts.join(", ") }
}
