// Ways to write roads, shapes and markers briefly, in whole metres.
import ./design { Degrees, Marker, Place, Reach }
import ./geometry/point { Point, point }
import ./rules/road { Kind, Road, Street }
import ./rules/sheet { Spot }

pub fn points(pairs: [(Int, Int)]) -> List<Point> { pairs.map(((x, y)) => point(F64(x), F64(y))) }

// The roads of a street that runs through these places.
pub fn street(name: Str, stops: [(Int, Int)], kind: Kind = :side_street) -> List<Road> {
  spots = points(stops).map(Spot.near)
  List.filled_by(spots.size - 1, i => {
    Road { from: spots[i], to: spots[i + 1], street: Street { name, kind } }
  })
}

pub fn places(pairs: [(Int, Int)]) -> List<Place> { points(pairs).map(Place.near) }

pub fn grid(x: Int, y: Int, reach: Reach = 200, angle: Degrees = 0) -> Marker {
  Marker { pattern: :grid, at: Place { x, y }, reach, angle }
}

pub fn circle(x: Int, y: Int, reach: Reach = 200) -> Marker {
  Marker { pattern: :circle, at: Place { x, y }, reach }
}
