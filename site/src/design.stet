// All that a person decides about a town. The same design always grows the same town.
import format { Flat }
import json { Json }
import ./geometry/point { Point, point }
import ./naming/own_names { OwnNames }
import ./parks/choices { Choice, Choices }

pub const most_markers = 12
pub const most_bends = 12
pub const longest_name = 24
pub const least_reach = 80
pub const most_reach = 480
pub const most_degrees = 359
pub const least_block_size = 36
pub const most_block_size = 72
pub const least_river_width = 24
pub const most_river_width = 80
pub const least_bridges = 1
pub const most_bridges = 8
pub const most_percent = 100

// In whole metres, on the sheet.
pub data Place { x: Int, y: Int } where 0 <= x <= 1200, 0 <= y <= 900

pub fn Place.near(target: Point) -> Place {
  Place { x: target.x.round().to_int_clamped(0, 1200), y: target.y.round().to_int_clamped(0, 900) }
}

pub fn Place.point(self) -> Point { point(F64(@x), F64(@y)) }

pub table Pattern | title: Str {
  grid            | "Grid"
  circle          | "Circle"
}

pub type Degrees = Int where 0 <= it <= most_degrees
pub type Reach = Int where least_reach <= it <= most_reach

// A marker's quarter of the town spreads for `reach` metres round it. `angle` is clockwise from
// east, and turns a grid or a circle's spokes.
pub data Marker { pattern: Pattern, at: Place, reach: Reach = 200, angle: Degrees = 0 }

// The places that a shoreline or a river curves through. It's empty if there isn't one.
pub type Course = List<Place> where it.size != 1 and it.size <= most_bends

pub type Name = Text where it.char_count() <= longest_name
pub type Markers = List<Marker> where it.size <= most_markers
pub type BlockSize = Int where least_block_size <= it <= most_block_size
pub type Percent = Int where 0 <= it <= most_percent
pub type RiverWidth = Int where least_river_width <= it <= most_river_width
pub type BridgeCount = Int where least_bridges <= it <= most_bridges

pub data Design {
  name: Name = "",  // If it's blank, the seed chooses one.
  markers: Markers = [],
  shore: Course = [],  // The sea is on its right.
  river: Course = [],
  river_width: RiverWidth = 40,
  bridges: BridgeCount = 4,
  block_size: BlockSize = 48,  // The metres between streets, across a block's narrower side.
  crookedness: Percent = 15,
  seed: u32 = 1,
  own: Flat<OwnNames> = Flat(OwnNames {}),
  chosen: Flat<Choices> = Flat(Choices {}),
}

pub fn Design.own_names(self) -> read OwnNames { @own.value }

pub fn Design.with_names(self, take names: OwnNames) -> Design {
  Design { ..self, own: Flat(names) }
}

pub fn Design.choices(self) -> [Choice] { @chosen.value.choices }

pub fn Design.with_choices(self, take choices: Choices) -> Design {
  Design { ..self, chosen: Flat(choices) }
}

// Each depends on more of a design than the one before it:
// - `streets`, with the blocks as the page makes them, depend on no choice and no name.
// - `blocks`, as parks or lots, depend on the choices too.
// - `plan`, as it's drawn and indexed, depends on the person's names too.
// None depends on the town's title, which is printed over the finished plan.
pub type Outcome = streets | blocks | plan

// Leaves out all that doesn't bear on the outcome, so that two designs can be compared for it.
pub fn Design.bearing_on(self, outcome: Outcome) -> Design {
  var part = Design { ..self, name: "" }
  if outcome is :streets | :blocks { part.own = Flat(OwnNames {}) }
  if outcome is :streets { part.chosen = Flat(Choices {}) }
  part
}

pub Design is Json
pub Marker is Json
pub Pattern is Json
pub Place is Json

expect Place.near(point(-3.0, 9000.0)) == Place { x: 0, y: 900 }
expect json.try_decode<Design>(`{"river": [{"x": 1, "y": 2}]}`) is none
expect json.try_decode<Design>(`{"block_size": 1}`) is none
