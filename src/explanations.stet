// Puts into words why a journey has no route.
import ./conditions { Barrier, Conditions }
import ./dead_ends { Block, DeadEnd }
import ./journeys { Journey }
import ./station { Station }

pub fn explain(station: Station, conditions: Conditions, journey: Journey) -> List<Text> {
  proved require journeys.has_no_route(station, conditions, journey)

  is_reached = journeys.reachable_areas(station, conditions, journey)
  found = dead_ends.find(station, conditions, journey, is_reached)
  var lines = found.flat_map(dead_end => describe_dead_end(station, dead_end))
  if found.is_empty() {
    goals = Set.of(journey.goals).map(goal => station.areas[goal].label()).join(" or ")
    lines.push("Access ends because nothing in the sketches leads to {goals} from:")
    for index, area in station.areas {
      if is_reached[index] { lines.push("- {area.label()}") }
    }
  }

  for piece in station.equipment {
    for goal in journey.goals {
      if dead_ends.passes_by(station, piece, is_reached, goal) {
        floor = station.areas[goal].floor
        lines.push_unique("The shaft of {piece.name()} passes {floor}, but has no door there.")
      }
    }
  }

  lines
}

fn describe_dead_end(station: Station, dead_end: DeadEnd) -> List<Text> {
  var lines: List<Text> = ["Access ends at {station.areas[dead_end.area].label()}:"]
  for block in dead_end.blocks { lines.push("- {describe_block(station, block)}") }
  lines
}

fn describe_block(station: Station, block: Block) -> Text {
  areas = block.leads_to.map(area => station.areas[area].label()).join(" and ")
  barriers = block.barriers.map(describe_barrier).join(", ")
  "{station.equipment[block.equipment].name()} to {areas}: {barriers}"
}

fn describe_barrier(barrier: Barrier) -> Text {
  match barrier {
    :has_steps => "not step-free"
    :avoided => "to be avoided"
    :too_narrow(width) => "only {width} wide"
    :unknown_width => "no width is recorded"
    :too_steep(slope) => "too steep at {slope}"
    :unknown_slope => "no slope is recorded"
    :closed(reason) => if reason.is_empty() { "closed" } else { "closed ({reason})" }
    :wrong_way => "only goes the other way"
  }
}
