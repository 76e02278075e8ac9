// Works out how long directions last after a visit, for a passenger who is running late.
import ./conditions { Conditions }
import ./plans { Outage }
import ./search { Leg, Route }
import ./station { Station }
import ./times { Span, minutes_per_day }

// `leg` is a position in the route.
pub data Closing { minute: Int, leg: Size }

pub spec fn stays_open(
  station: Station,
  plan: [Outage],
  legs: [Leg],
  from: Int,
  until: Int,
) -> Bool {
  every leg in legs {
    station.equipment.get(leg.equipment) is some(piece)
      and not plans.closes(plan, piece.tag, from, until)
  }
}

// The first time that anything on the route closes, if that's 24 hours or less after the visit.
// It's none if no time was given for the visit.
pub fn first_closing(station: Station, conditions: Conditions, route: Route) -> Closing? {
  proved require conditions.follows_plan()
  proved require every leg in route.legs {
    search.is_leg(station, leg) and conditions.is_suitable(station.equipment[leg.equipment])
  }

  // Nobody finds anything closed between setting off and the time that they're given. If they're
  // given none, they have 24 hours after the visit. That's written out as 1440, so that a slip in
  // minutes_per_day can't change the claims too.
  claim if conditions.visit is some(visit) {
    until = result?.minute else (visit.until + 1440 + 1)
    stays_open(station, conditions.plan, route.legs, visit.from, until)
  }

  // The piece that's named does close then, and nothing that's met before it does.
  claim if result is some(closing) {
    conditions.visit is some(visit)
      and visit.until <= closing.minute <= visit.until + 1440
      and closing.leg < route.legs.size
      and stays_open(
        station,
        conditions.plan,
        route.legs[..closing.leg],
        closing.minute,
        closing.minute + 1,
      )
      and plans.closes(
        conditions.plan,
        station.equipment[route.legs[closing.leg].equipment].tag,
        closing.minute,
        closing.minute + 1,
      )
  }

  visit = try conditions.visit
  window = Span { from: visit.until, until: visit.until + minutes_per_day + 1 }
  var first: Closing? = none
  for at, leg in route.legs {
    tag = station.equipment[leg.equipment].tag
    minute = plans.first_closed_minute(conditions.plan, tag, window) else continue
    if minute < (first?.minute else window.until) { first = Closing { minute, leg: at } }
  }

  first
}
