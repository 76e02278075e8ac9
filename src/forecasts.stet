// Finds the next time that a journey has a route. Closures can change at every minute of the year,
// which is too often to search each time. So an hour is searched at once, and only if no earlier
// one is just like it.
import ./conditions { Conditions, Needs }
import ./hour_search
import ./journeys { Journey }
import ./minutes { Minutes }
import ./periods { Period }
import ./plans { Closure }
import ./search { Route }
import ./station { Equipment, Station }
import ./times { Span, minutes_per_hour }

pub const days_ahead = 365

// The equipment suits the passenger, and is open for all of a visit that starts at `start`.
pub spec fn can_use_at(conditions: Conditions, visit: Span, piece: Equipment, start: Int) -> Bool {
  Conditions { needs: conditions.needs }.is_suitable(piece)
    and not plans.closes(conditions.plan, piece.tag, start, start + visit.until - visit.from)
}

// There would be a route if the visit were moved to `start`, with everything else unchanged.
pub spec fn has_route_at(
  station: Station,
  conditions: Conditions,
  visit: Span,
  journey: Journey,
  start: Int,
) -> Bool {
  any route: Route {
    search.leads(station, journey.starts, journey.goals, route) and every leg in route.legs {
      can_use_at(conditions, visit, station.equipment[leg.equipment], start)
    }
  }
}

pub type Forecast {
  pub readonly station: read Station,
  pub readonly conditions: read Conditions,
  pub readonly visit: Span,
  // For each kind of hour, when a visit that uses each piece of equipment could start in it, and
  // when the first such hour begins.
  hours: Map<List<Minutes>, Int>,
}

// A closure, with its equipment's positions in the station.
data Entry { period: Period, equipment: List<Size> }

pub fn Forecast.new(station: Station, conditions: Conditions, visit: Span) -> Forecast {
  with_no_outages = Conditions { needs: conditions.needs }
  suitable = station.equipment.map(piece => if with_no_outages.allows(piece) {
    Minutes.all()
  } else {
    Minutes.empty()
  })

  entries = conditions.plan.map(closure => Entry {
    period: closure.period,
    equipment: positions_of(station, closure),
  })

  var hours = Map<List<Minutes>, Int>()
  for hour in 0..days_ahead * 24 {
    begins = visit.from + 1 + hour * minutes_per_hour
    usable = usable_in_hour(suitable, entries, begins, visit.until - visit.from)
    if not hours.has(usable) { hours[usable] = begins }
  }

  Forecast { station, conditions, visit, hours }
}

// The earliest later start of the visit that would give the journey a route.
pub fn Forecast.next_time(self, journey: Journey) -> Int? {
  // The time has a route, and is at most 365 days later.
  claim if result is some(start) {
    @visit.from < start <= @visit.from + 365 * 1440
      and has_route_at(@station, @conditions, @visit, journey, start)
  }

  // Nobody is told to wait longer than they have to, or that there's no route when there is one.
  claim every start in @visit.from + 1..(result else (@visit.from + 365 * 1440 + 1)) {
    not has_route_at(@station, @conditions, @visit, journey, start)
  }

  for usable, begins in @hours {
    if hour_search.minutes_with_route(@station, usable, journey).first() is some(minute) {
      return begins + minute
    }
  }

  none
}

fn positions_of(station: Station, closure: Closure) -> List<Size> {
  var positions = List<Size>()
  for index, piece in station.equipment {
    if closure.tags.has(piece.tag) { positions.push(index) }
  }

  positions
}

fn usable_in_hour(
  suitable: [Minutes],
  entries: [Entry],
  begins: Int,
  length: Int,
) -> List<Minutes> {
  var usable: List<Minutes> = copy suitable
  for entry in entries {
    blocked = blocked_starts(entry.period, begins, length)
    if blocked.is_empty() { continue }

    for index in entry.equipment { usable[index] = usable[index].difference(blocked) }
  }

  usable
}

// The minutes of an hour at which a visit of this length can't start without touching the period.
fn blocked_starts(period: Period, begins: Int, length: Int) -> Minutes {
  until = begins + minutes_per_hour - 1 + length
  var blocked = Minutes.empty(), from = begins
  while from < until and period.first_stretch(Span { from, until }) is some(stretch) {
    blocked =
      blocked.union(Minutes.between(stretch.from - length + 1 - begins, stretch.until - begins))
    from = stretch.until
  }

  blocked
}
