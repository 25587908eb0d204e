// Ways to write roads, shapes and markers briefly, in whole metres, and to measure them.
import ./design { Degrees, Design, Marker, Place, Reach }
import ./geometry/point { Point, distance_to_segment, point }
import ./naming/own_names { Anchor, OwnName, OwnNames, Sort, Spelling }
import ./parks/choices { Choice, Choices, Wish }
import ./rules/road { Kind, Road, Street }
import ./rules/sheet { Spot }

pub fn points(pairs: [(Int, Int)]) -> List<Point> { pairs.map(((x, y)) => point(F64(x), F64(y))) }

// The roads of a street that runs through these places.
pub fn street(name: Str, stops: [(Int, Int)], kind: Kind = :side_street) -> List<Road> {
  spots = points(stops).map(Spot.near)
  List.filled_by(spots.size - 1, i => {
    Road { from: spots[i], to: spots[i + 1], street: Street { name, kind } }
  })
}

pub fn places(pairs: [(Int, Int)]) -> List<Place> { points(pairs).map(Place.near) }

// For a message.
pub fn place(at: Point) -> Text { "{at.x.to_fixed(0)},{at.y.to_fixed(0)}" }

// From the middle of the road.
pub fn gap_to(road: Road, at: Point) -> F64 {
  distance_to_segment(at, road.from.point(), road.to.point())
}

pub fn grid(x: Int, y: Int, reach: Reach = 200, angle: Degrees = 0) -> Marker {
  Marker { pattern: :grid, at: Place { x, y }, reach, angle }
}

pub fn circle(x: Int, y: Int, reach: Reach = 200) -> Marker {
  Marker { pattern: :circle, at: Place { x, y }, reach }
}

pub fn own(text: Spelling, x: Int, y: Int, sort: Sort) -> OwnName {
  OwnName { text, anchor: Anchor { at: Spot { x: 100 * x, y: 100 * y }, sort } }
}

pub fn named(design: Design, take names: List<OwnName>) -> Design {
  design.with_names(OwnNames { names })
}

pub fn choice(wish: Wish, x: Int, y: Int) -> Choice {
  Choice { at: Spot { x: 100 * x, y: 100 * y }, wish }
}

pub fn choosing(design: Design, take choices: List<Choice>) -> Design {
  design.with_choices(Choices { choices })
}
