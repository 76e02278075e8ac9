// Finds the next time that a journey has a route. Outages can change at every minute of the year,
// which is too often to search each time. So an hour is searched at once, and only if no earlier
// one is just like it.
import ./conditions { Conditions, Needs }
import ./hour_search
import ./journeys { Journey }
import ./minutes { Minutes }
import ./periods { Period }
import ./plans { Outage }
import ./search { Route }
import ./station { Equipment, Station }
import ./times { Span, hours_per_day, minutes_per_hour }

part forecasts_proofs

// The claims write out 365, 60 and 1440, so that a slip in a constant can't change them too.
pub const days_ahead = 365

// The equipment suits the passenger, and is open for all of a visit that starts at `start`.
pub spec fn can_use_at(conditions: Conditions, visit: Span, piece: Equipment, start: Int) -> Bool {
  Conditions { needs: conditions.needs }.is_suitable(piece)
    and not plans.closes(conditions.plan, piece.tag, start, start + visit.until - visit.from)
}

// There would be a route if the visit were moved to `start`, with everything else unchanged.
pub spec fn has_route_at(
  station: Station,
  conditions: Conditions,
  visit: Span,
  journey: Journey,
  start: Int,
) -> Bool {
  any route: Route {
    search.leads(station, journey.starts, journey.goals, route) and every leg in route.legs {
      can_use_at(conditions, visit, station.equipment[leg.equipment], start)
    }
  }
}

// That's just when asking again, for the moved visit, would give a route.
pub proof fn asking_again_agrees(
  station: Station,
  conditions: Conditions,
  visit: Span,
  journey: Journey,
  again: Conditions,
  moved: Span,
) {
  require again.needs == conditions.needs, plans.is_closed_by(conditions.plan, moved, again.closed)
  require moved.until - moved.from == visit.until - visit.from
  claim has_route_at(station, conditions, visit, journey, moved.from)
    == not journeys.has_no_route(station, again, journey)
}

// `usable` says, for each piece of equipment, when in the hour a visit that uses it could start.
data Hour { begins: Int, usable: List<Minutes> }

pub type Forecast {
  pub readonly station: read Station,
  pub readonly conditions: read Conditions,
  pub readonly visit: Span,
  // The hours of the year ahead, apart from any that's just like an earlier one.
  hours: List<Hour>,
}
  claim are_true(@station, @conditions, @visit, @hours, 365 * 24)
  claim are_complete(@station, @conditions, @visit, @hours, 365 * 24)

// An outage, with its equipment's positions in the station.
data IndexedOutage { period: Period, equipment: List<Size> }

// This is none if no time was given for the visit.
pub fn forecast_for(station: Station, conditions: Conditions) -> Forecast? {
  claim result?.visit == conditions.visit
  claim if result is some(forecast) {
    identical(forecast.station, station) and identical(forecast.conditions, conditions)
  }

  visit = try conditions.visit
  with_no_outages = Conditions { needs: conditions.needs }
  suitable = station.equipment.map(piece => with_no_outages.allows(piece))
  outages = conditions.plan.map(outage => IndexedOutage {
    period: outage.period,
    equipment: positions_of(station, outage),
  })

  prove are_indexed(station, conditions.plan, outages)

  var hours = List<Hour>(), seen = Set<List<Minutes>>()
  for number in 0..days_ahead * hours_per_day {
    invariant are_true(station, conditions, visit, hours, number)
    invariant are_complete(station, conditions, visit, hours, number)
    invariant every known in seen {
      any hour in hours { hour.usable == known }
    }

    begins = visit.from + 1 + number * minutes_per_hour
    usable = usable_in_hour(suitable, outages, begins, visit.until - visit.from)
    prove every index, piece in station.equipment {
      every minute in 0..60 {
        is_closed(outages, index, begins + minute, begins + minute + visit.until - visit.from)
          == plans.closes(
            conditions.plan,
            piece.tag,
            begins + minute,
            begins + minute + visit.until - visit.from,
          )
      }
    }

    prove is_hour(station, conditions, visit, usable, begins)
    if not seen.has(usable) {
      seen.add(usable)
      hours.push(Hour { begins, usable })
    }
  }

  Forecast { station, conditions, visit, hours }
}

// The earliest later start of the visit that would give the journey a route.
pub fn Forecast.next_time(self, journey: Journey) -> Int? {
  // The time has a route, and is at most 365 days later.
  claim if result is some(start) {
    @visit.from < start <= @visit.from + 365 * 1440
      and has_route_at(@station, @conditions, @visit, journey, start)
  }

  // Nobody is told to wait longer than they have to, or that there's no route when there is one.
  claim every start in @visit.from + 1..(result else (@visit.from + 365 * 1440 + 1)) {
    not has_route_at(@station, @conditions, @visit, journey, start)
  }

  prove every start in @visit.from + 1..@visit.from + 365 * 1440 + 1 {
    if has_route_at(@station, @conditions, @visit, journey, start) {
      any hour in @hours {
        any minute in 0..60 {
          hour.begins + minute <= start and has_route_in(@station, journey, hour, minute)
        }
      }
    }
  } by {
    no_start_is_missed(@station, @conditions, @visit, journey, @hours, start)
  }

  for hour in @hours {
    minute = hour_search.minutes_with_route(@station, hour.usable, journey).first() else continue
    proof hour_has_same_routes(@station, @conditions, @visit, journey, hour, hour.begins, minute)
    return hour.begins + minute
  }

  none
}

fn positions_of(station: Station, outage: Outage) -> List<Size> {
  claim every index, piece in station.equipment { result.has(index) == outage.tags.has(piece.tag) }

  var positions = List<Size>()
  for index, piece in station.equipment {
    invariant every other, each in station.equipment {
      positions.has(other) == (other < index and outage.tags.has(each.tag))
    }

    if outage.tags.has(piece.tag) { positions.push(index) }
  }

  positions
}

fn usable_in_hour(
  suitable: [Bool],
  outages: [IndexedOutage],
  begins: Int,
  length: Int,
) -> List<Minutes> {
  require length > 0
  claim result.size == suitable.size
  claim every index, minutes in result {
    every minute in 0..60 {
      minutes.has(minute)
        == (suitable[index]
          and not is_closed(outages, index, begins + minute, begins + minute + length))
    }
  }

  var usable = suitable.map(suits => if suits { Minutes.all() } else { Minutes.empty() })
  for at, outage in outages {
    invariant every index, minutes in usable {
      every minute in 0..60 {
        minutes.has(minute)
          == (suitable[index]
            and not is_closed(outages[..at], index, begins + minute, begins + minute + length))
      }
    }

    clashing = clashing_starts(outage.period, begins, length)
    if not clashing.is_empty() { rule_out(edit usable, outage.equipment, clashing) }
  }

  usable
}

fn rule_out(edit usable: List<Minutes>, equipment: [Size], clashing: Minutes) {
  claim usable.size == old usable.size
  claim every index, minutes in usable {
    every minute in 0..60 {
      minutes.has(minute)
        == ((old usable)[index].has(minute) and not (equipment.has(index) and clashing.has(minute)))
    }
  }

  for position in equipment { usable[position] = usable[position].difference(clashing) }
}

// The minutes of an hour at which a visit of this length can't start without touching the period.
fn clashing_starts(period: Period, begins: Int, length: Int) -> Minutes {
  require length > 0
  claim every minute in 0..60 {
    result.has(minute) == period.covers_any(begins + minute, begins + minute + length)
  }

  until = begins + minutes_per_hour - 1 + length
  var clashing = Minutes.empty(), from = begins
  while from < until and period.first_stretch(Span { from, until }) is some(stretch) {
    invariant every minute in 0..60 {
      clashing.has(minute)
        == period.covers_any(begins + minute, min(begins + minute + length, from))
    }

    starts = Minutes.between(stretch.from - length + 1 - begins, stretch.until - begins)
    clashing = clashing.union(starts)
    from = stretch.until
  }

  clashing
}
