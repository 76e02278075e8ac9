// Works out where access ends on a journey that has no route, and what blocks it.
import ./as_drawn
import ./conditions { Barrier, Conditions }
import ./journeys { Journey }
import ./search { Leg, Route }
import ./station { Equipment, Station }

part dead_ends_proofs

// A piece of equipment that would lead from a reachable area toward a goal, and why it doesn't.
pub data Block { equipment: Size, leads_to: List<Size>, barriers: List<Barrier> }

pub data DeadEnd { area: Size, blocks: List<Block> }

pub spec fn serves(piece: Equipment, area: Size) -> Bool {
  any stop in piece.stops { stop.area == area }
}

pub spec fn runs(piece: Equipment, from: Size, to: Size) -> Bool {
  (any entry in piece.stops { entry.area == from and entry.can_enter })
    and any exit in piece.stops { exit.area == to and exit.can_leave }
}

// The block's equipment joins this area to the others, and has exactly the reasons that are true.
pub spec fn is_true_block(
  station: Station,
  conditions: Conditions,
  area: Size,
  block: Block,
) -> Bool {
  opaque
  piece = station.equipment.get(block.equipment) else return false
  serves(piece, area)
    and not block.leads_to.is_empty()
    and (every other in block.leads_to {
      if block.barriers.has(:wrong_way) {
        runs(piece, other, area) and not runs(piece, area, other)
      } else {
        runs(piece, area, other)
      }
    })
    and every barrier: Barrier {
      barrier == :wrong_way or block.barriers.has(barrier) == conditions.is_reason(piece, barrier)
    }
}

// The block has a reason, and stands before areas that can't be reached in any other way.
pub spec fn is_in_the_way(is_reached: [Bool], block: Block) -> Bool {
  not block.barriers.is_empty() and every other in block.leads_to { is_reached.get(other) != true }
}

pub spec fn is_true_dead_end(
  station: Station,
  conditions: Conditions,
  is_reached: [Bool],
  end: DeadEnd,
) -> Bool {
  is_reached.get(end.area) == true and not end.blocks.is_empty() and every block in end.blocks {
    is_true_block(station, conditions, end.area, block) and is_in_the_way(is_reached, block)
  }
}

// One of the blocks is this leg's equipment, and names the area that the leg goes to.
pub spec fn is_among(blocks: [Block], leg: Leg) -> Bool {
  any block in blocks {
    block.equipment == leg.equipment and block.leads_to.has(leg.exit.area)
  }
}

pub spec fn is_listed(dead_ends: [DeadEnd], leg: Leg) -> Bool {
  any end in dead_ends { end.area == leg.entry.area and is_among(end.blocks, leg) }
}

// Leaves out what only leads to a side room, or around to somewhere that's reachable anyway. So
// there are none if the sketches don't join the journey's ends at all.
pub fn find(
  station: Station,
  conditions: Conditions,
  journey: Journey,
  is_reached: [Bool],
) -> List<DeadEnd> {
  proved require journeys.has_no_route(station, conditions, journey)
  proved require journeys.are_reachable(station, conditions, journey.starts, is_reached)

  // Access ends somewhere that the passenger can reach, and what's said to block it really does.
  claim every end in result { is_true_dead_end(station, conditions, is_reached, end) }

  // Nothing is left out: any route that someone else could take, or that could be taken on a day
  // with no outages, meets one of the blocks.
  claim every route: Route {
    if search.leads(station, journey.starts, journey.goals, route) {
      any leg in route.legs { is_listed(result, leg) }
    }
  }

  beyond = areas_beyond(station, is_reached, journey.goals)

  var dead_ends = List<DeadEnd>()
  for area in 0..station.areas.size {
    invariant every leg: Leg {
      if is_way_beyond(station, is_reached, beyond, leg) and leg.entry.area < area {
        is_listed(dead_ends, leg)
      }
    }

    if not is_reached[area] { continue }

    blocks = blocks_at(station, conditions, is_reached, beyond, area)
    if not blocks.is_empty() { dead_ends.push(DeadEnd { area, blocks }) }
  }

  prove every route: Route {
    if search.leads(station, journey.starts, journey.goals, route) {
      any leg in route.legs { is_way_beyond(station, is_reached, beyond, leg) }
    }
  } by {
    route_goes_beyond(station, journey, is_reached, beyond, route, route.legs.size)
  }

  dead_ends
}

// The unreached areas that are joined to a goal by any equipment, usable or not.
fn areas_beyond(station: Station, is_reached: [Bool], goals: [Size]) -> Set<Size> {
  claim every area in result { is_reached.get(area) != true or goals.has(area) }
  claim every goal in goals { result.has(goal) }
  claim every area in result { has_neighbors(station, is_reached, result, area) }

  var beyond = Set.of(goals), pending: List<Size> = copy goals
  while pending.pop() is some(area) {
    invariant every done in beyond {
      pending.has(done) or has_neighbors(station, is_reached, beyond, done)
    }

    neighbors = neighbors_of(station, area)
    for at, neighbor in neighbors {
      invariant every done in beyond {
        done == area or pending.has(done) or has_neighbors(station, is_reached, beyond, done)
      }

      invariant every done in neighbors[..at] { is_reached.get(done) == true or beyond.has(done) }

      if not is_reached[neighbor] and not beyond.has(neighbor) {
        beyond.add(neighbor)
        pending.push(neighbor)
      }
    }
  }

  beyond
}

fn neighbors_of(station: Station, area: Size) -> List<Size> {
  claim every leg: Leg {
    if search.is_leg(station, leg) and leg.exit.area == area { result.has(leg.entry.area) }
  }

  station.nearby[area].flat_map(index => areas_served(station.equipment[index]))
}

fn areas_served(piece: Equipment) -> List<Size> {
  claim every area: Size { result.has(area) == serves(piece, area) }

  var areas = piece.stops.map(stop => stop.area)
  areas.dedup()
  areas
}

fn blocks_at(
  station: Station,
  conditions: Conditions,
  is_reached: [Bool],
  beyond: Set<Size>,
  area: Size,
) -> List<Block> {
  proved require journeys.has_no_way_on(station, conditions, is_reached)
  proved require is_reached.get(area) == true,
    every other in beyond { is_reached.get(other) != true }
  claim every block in result {
    is_true_block(station, conditions, area, block) and is_in_the_way(is_reached, block)
  }

  claim every leg: Leg {
    if is_way_beyond(station, is_reached, beyond, leg) and leg.entry.area == area {
      is_among(result, leg)
    }
  }

  var blocks = List<Block>()
  nearby = station.nearby[area]
  for at, index in nearby {
    invariant every leg: Leg {
      if is_way_beyond(station, is_reached, beyond, leg) and nearby[..at].has(leg.equipment) {
        is_among(blocks, leg)
      }
    }

    if block_at(station, conditions, is_reached, beyond, area, index) is some(block) {
      blocks.push(block)
    }
  }

  blocks
}

fn block_at(
  station: Station,
  conditions: Conditions,
  is_reached: [Bool],
  beyond: Set<Size>,
  area: Size,
  index: Size,
) -> Block? {
  proved require journeys.has_no_way_on(station, conditions, is_reached)
  proved require is_reached.get(area) == true,
    every other in beyond { is_reached.get(other) != true }
  proved require index < station.equipment.size and serves(station.equipment[index], area)
  claim if result is some(block) {
    is_true_block(station, conditions, area, block) and is_in_the_way(is_reached, block)
  }

  claim every stop in station.equipment[index].stops {
    if beyond.has(stop.area) {
      result is some(block) and block.equipment == index and block.leads_to.has(stop.area)
    }
  }

  piece = station.equipment[index]
  leads_to = areas_served(piece).filter(served => beyond.has(served))
  if leads_to.is_empty() { return none }

  proof as_drawn.stops_pair_up(station.drawing, piece)
  prove every entry in piece.stops {
    every exit in piece.stops {
      if entry.area == area and beyond.has(exit.area) and entry.can_enter {
        search.is_leg(station, Leg { equipment: index, entry, exit })
          and not conditions.is_suitable(piece)
      }
    }
  }

  var barriers = conditions.barriers(piece)
  if not piece.stops.any(stop => stop.area == area and stop.can_enter) { barriers.push(:wrong_way) }
  Block { equipment: index, leads_to, barriers }
}

// Whether this is an elevator that a passenger can get to, whose shaft passes the goal's floor.
// It looks like a way there, so it's worth saying that it isn't.
pub fn passes_by(station: Station, piece: Equipment, is_reached: [Bool], goal: Size) -> Bool {
  area = station.areas[goal]
  piece.passes.has(area.floor)
    and piece.stops.any(
      stop => is_reached[stop.area] and station.areas[stop.area].sketch == area.sketch
    )
}
