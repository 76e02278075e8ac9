// A station, as it's recovered from its sketches.
import unicode
import ./as_drawn
import ./grid { Grid, is_tag }
import ./measures { Slope, Width }
import ./mistakes { Position }

// `left` and `right` are what directions call the two sides of the page, such as west and east.
pub data Sketch { name: Text, left: Text = "left", right: Text = "right" }

// An unbroken stretch of one floor. Anyone can get from any part of it to any other.
pub data Area { sketch: Size, floor: Text, at: Position, place_names: List<Text> = [] }

// A named point in an area.
pub data Place { name: Text, area: Size, column: Size, roles: List<Role> = [] }

pub type Role = entrance | platform

pub table Kind | plural: Str {
  elevator     | "elevators"
  ramp         | "ramps"
  escalator    | "escalators"
  stairs       | "stairs"
  gate         | "gates"
  passage      | "passages"
}

// As it's drawn.
pub type Side = left | right

// Where a piece of equipment meets an area. `door` is the side that an elevator opens on there.
pub data Stop {
  area: Size,
  at: Position,
  door: Side? = none,
  can_enter: Bool = true,
  can_leave: Bool = true,
}

pub type Tag = Text where is_tag(it)

// Anything that leads from one area to another.
pub data Equipment {
  kind: Kind,
  tag: Tag,
  at: Position,
  stops: List<Stop>,
  // The floors that an elevator's shaft goes through without a door.
  passes: List<Text> = [],
  // These are none if the team hasn't recorded them.
  width: Width? = none,
  slope: Slope? = none,
}

pub type Station {
  pub readonly name: Text,
  pub readonly sketches: List<Sketch>,
  pub readonly areas: List<Area>,
  pub readonly places: List<Place>,
  pub readonly equipment: List<Equipment>,
  // For each area, the equipment that stops there.
  pub readonly nearby: List<List<Size>>,
  // The marks that all this was recovered from.
  pub readonly drawing: ProofOnly<Grid>,
}
  // No code can make or change a station so that it disagrees with its drawing.
  claim @areas == @drawing.areas
  claim as_drawn.is_faithful(@drawing, @equipment)
  claim @nearby.size == @areas.size
  claim every index, piece in @equipment { is_indexed(@nearby, index, piece.stops) }
  claim lists_only_what_stops(@nearby, @equipment)

pub spec fn is_indexed(nearby: [List<Size>], index: Int, stops: [Stop]) -> Bool {
  every stop in stops {
    stop.area < nearby.size and any listed in nearby[stop.area] { listed == index }
  }
}

pub spec fn lists_only_what_stops(nearby: [List<Size>], equipment: [Equipment]) -> Bool {
  every area, listed in nearby {
    every index in listed {
      index < equipment.size and any stop in equipment[index].stops { stop.area == area }
    }
  }
}

pub fn Station.new(
  name: Str,
  take sketches: List<Sketch>,
  grid: Grid,
  take places: List<Place>,
  take equipment: List<Equipment>,
) -> Station {
  proved require as_drawn.is_faithful(grid, equipment)

  areas = grid.areas
  nearby = index_by_area(equipment, areas.size)
  Station { name, sketches, areas, places, equipment, nearby, drawing: proof_only(grid) }
}

fn index_by_area(equipment: [Equipment], area_count: Size) -> List<List<Size>> {
  claim result.size == area_count
  claim every index, piece in equipment { is_indexed(result, index, piece.stops) }
  claim lists_only_what_stops(result, equipment)

  var nearby = List.filled(area_count, List<Size>())
  for index, piece in equipment {
    for stop in piece.stops {
      if nearby[stop.area].last() != index { nearby[stop.area].push(index) }
    }
  }

  nearby
}

pub fn Station.find_place(self, name: Str) -> Place? {
  key = unicode.name_key(name)
  @places.first_where(place => unicode.name_key(place.name) == key)
}

pub fn Station.places_that_are(self, role: Role) -> List<Place> {
  @places.filter(place => place.roles.has(role))
}

// The name is the equipment's tag, such as "A", or its full name, such as "elevator A".
pub spec fn Equipment.is_called(self, name: [u8]) -> Bool {
  opaque
  @tag.equals_no_case_ascii(name)
    or (@kind.name.bytes + [' '] + @tag.bytes).equals_no_case_ascii(name)
}

pub fn Station.find_equipment(self, name: Str) -> read Equipment? {
  claim if result is some(found) { @equipment.has(found) and found.is_called(name) }
  claim every piece in @equipment {
    if piece.is_called(name) { result == piece }
  }

  tag = name.cut_last(' ').1 else name
  piece = try @equipment.first_where(each => each.tag.equals_no_case_ascii(tag))
  if name == tag or piece.name().equals_no_case_ascii(name) { piece } else { none }
}

pub fn Station.sketch_of(self, area: Size) -> read Sketch { @sketches[@areas[area].sketch] }

pub fn Sketch.name_of(self, side: Side) -> Str {
  match side {
    :left => @left
    :right => @right
  }
}

pub fn Equipment.name(self) -> Text { "{@kind.name} {@tag}" }

// Tells this area from every other, even if it has no name.
pub fn Area.label(self) -> Text {
  if @place_names.is_empty() { return "the area on {@floor} at {@at}" }
  "{@place_names.join(" / ")} ({@floor})"
}

// Makes the two stops of something that only leads from `entry` to `exit`.
pub fn one_way(entry: Stop, exit: Stop) -> List<Stop> {
  [Stop { ..entry, can_leave: false }, Stop { ..exit, can_enter: false }]
}
