// The terms and the lemmas that the proof of the next time uses.
part of forecasts

// `usable` is true of the hour that begins then.
spec fn is_hour(
  station: Station,
  conditions: Conditions,
  visit: Span,
  usable: [Minutes],
  begins: Int,
) -> Bool {
  opaque
  usable.size == station.equipment.size and every index, piece in station.equipment {
    every minute in 0..60 {
      usable[index].has(minute) == can_use_at(conditions, visit, piece, begins + minute)
    }
  }
}

// The hours are true, in order, and among the first `count` after the visit starts.
spec fn are_true(
  station: Station,
  conditions: Conditions,
  visit: Span,
  hours: [Hour],
  count: Int,
) -> Bool {
  (every hour in hours {
    is_hour(station, conditions, visit, hour.usable, hour.begins)
      and visit.from + 1 <= hour.begins
      and hour.begins + 60 <= visit.from + 1 + 60 * count
  })
    and every later in 0..hours.size {
      every earlier in 0..later { hours[earlier].begins + 60 <= hours[later].begins }
    }
}

// The hour that begins then is listed, or an earlier one that's just like it.
spec fn is_listed(
  station: Station,
  conditions: Conditions,
  visit: Span,
  hours: [Hour],
  begins: Int,
) -> Bool {
  any hour in hours {
    hour.begins <= begins and is_hour(station, conditions, visit, hour.usable, begins)
  }
}

spec fn are_complete(
  station: Station,
  conditions: Conditions,
  visit: Span,
  hours: [Hour],
  count: Int,
) -> Bool {
  every number in 0..count {
    is_listed(station, conditions, visit, hours, hour_begins(visit, number))
  }
}

spec fn hour_begins(visit: Span, number: Int) -> Int { visit.from + 1 + 60 * number }

// The outages are those of the plan, with their equipment's positions.
spec fn are_indexed(station: Station, plan: [Outage], outages: [IndexedOutage]) -> Bool {
  outages.size == plan.size and every at, outage in plan {
    outages[at].period == outage.period and every index, piece in station.equipment {
      outages[at].equipment.has(index) == outage.tags.has(piece.tag)
    }
  }
}

spec fn is_closed(outages: [IndexedOutage], index: Size, from: Int, until: Int) -> Bool {
  any outage in outages {
    outage.equipment.has(index) and outage.period.covers_any(from, until)
  }
}

spec fn has_route_in(station: Station, journey: Journey, hour: Hour, minute: Int) -> Bool {
  hour_search.has_route(station, hour.usable, minute, journey.starts, journey.goals)
}

proof fn hour_has_same_routes(
  station: Station,
  conditions: Conditions,
  visit: Span,
  journey: Journey,
  hour: Hour,
  begins: Int,
  minute: Int,
) {
  require is_hour(station, conditions, visit, hour.usable, begins), 0 <= minute < 60
  claim has_route_in(station, journey, hour, minute)
    == has_route_at(station, conditions, visit, journey, begins + minute)
}

// A start that has a route is found in one of the hours, at that time or sooner.
proof fn no_start_is_missed(
  station: Station,
  conditions: Conditions,
  visit: Span,
  journey: Journey,
  hours: [Hour],
  start: Int,
) {
  require are_complete(station, conditions, visit, hours, 365 * 24)
  require visit.from < start <= visit.from + 365 * 1440
  require has_route_at(station, conditions, visit, journey, start)
  claim any hour in hours {
    any minute in 0..60 {
      hour.begins + minute <= start and has_route_in(station, journey, hour, minute)
    }
  }

  past = (start - visit.from - 1) % 60
  begins = hour_begins(visit, (start - visit.from - 1) / 60)
  prove every hour in hours {
    if is_hour(station, conditions, visit, hour.usable, begins) {
      has_route_in(station, journey, hour, past)
    }
  }
}
