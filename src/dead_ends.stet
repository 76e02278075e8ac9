// Works out where access ends on a journey that has no route, and what blocks it.
import graph
import ./conditions { Barrier, Conditions }
import ./station { Equipment, Station }

// A piece of equipment that would lead from a reachable area toward a goal, and why it doesn't.
pub data Block { equipment: Size, leads_to: List<Size>, barriers: List<Barrier> }

pub data DeadEnd { area: Size, blocks: List<Block> }

// Leaves out what only leads to a side room, or around to somewhere that's reachable anyway. So
// there are none if the sketches don't join the journey's ends at all.
pub fn find(
  station: Station,
  conditions: Conditions,
  is_reached: [Bool],
  goals: [Size],
) -> List<DeadEnd> {
  beyond = areas_beyond(station, is_reached, goals)
  var dead_ends = List<DeadEnd>()
  for area in 0..station.areas.size {
    if not is_reached[area] { continue }

    blocks =
      station.nearby[area].filter_map(index => block_at(station, conditions, beyond, area, index))
    if not blocks.is_empty() { dead_ends.push(DeadEnd { area, blocks }) }
  }

  dead_ends
}

// The unreached areas that are joined to a goal by any equipment, usable or not.
fn areas_beyond(station: Station, is_reached: [Bool], goals: [Size]) -> Set<Size> {
  graph.reachable(goals, area => {
    neighbors = station.nearby[area].flat_map(index => areas_served(station.equipment[index]))
    neighbors.filter(neighbor => not is_reached[neighbor])
  })
}

fn areas_served(piece: Equipment) -> List<Size> {
  var areas = piece.stops.map(stop => stop.area)
  areas.dedup()
  areas
}

fn block_at(
  station: Station,
  conditions: Conditions,
  beyond: Set<Size>,
  area: Size,
  index: Size,
) -> Block? {
  piece = station.equipment[index]
  leads_to = areas_served(piece).filter(served => beyond.has(served))
  if leads_to.is_empty() { return none }

  var barriers = conditions.barriers(piece)
  if not piece.stops.any(stop => stop.area == area and stop.can_enter) { barriers.push(:wrong_way) }
  Block { equipment: index, leads_to, barriers }
}

// Whether this is an elevator that a passenger can get to, whose shaft passes the goal's floor.
// It looks like a way there, so it's worth saying that it isn't.
pub fn passes_by(station: Station, piece: Equipment, is_reached: [Bool], goal: Size) -> Bool {
  area = station.areas[goal]
  piece.passes.has(area.floor)
    and piece.stops.any(
      stop => is_reached[stop.area] and station.areas[stop.area].sketch == area.sketch
    )
}
