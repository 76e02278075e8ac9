import ./generated { Fixtures }
import ./reader

type Minute = Int where 0 <= it <= 60

test "an hour's search agrees with a search for each of its minutes" (
  drawn: Fixtures,
  closed: [(Minute, Minute); 16],
  starts: [u8; 2],
  goals: [u8; 2],
) {
  station = reader.read_station(generated.draw(generated.valid_fixtures(drawn)))
  journey = Journey {
    starts: starts.map(pick => Int(pick) % station.areas.size),
    goals: goals.map(pick => Int(pick) % station.areas.size),
  }

  spells = closed[..station.equipment.size]
  usable = spells.map(((from, until)) => Minutes.all().difference(Minutes.between(from, until)))
  found = minutes_with_route(station, usable, journey)
  for minute in 0..60 {
    flags = spells.map(((from, until)) => not (from <= minute < until))
    expect found.intersection(Minutes.between(minute, minute + 1)).is_empty()
      == (search.shortest_route(station, flags, journey.starts, journey.goals) is none)
  }
}
