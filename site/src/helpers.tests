// Ways to write roads and shapes briefly, in whole metres.
import ./geometry/point { Point, point }
import ./rules/road { Kind, Road, Street }
import ./rules/sheet { Spot }

pub fn points(pairs: [(Int, Int)]) -> List<Point> { pairs.map(((x, y)) => point(F64(x), F64(y))) }

// The roads of a street that runs through these places.
pub fn street(name: Str, stops: [(Int, Int)], kind: Kind = :side_street) -> List<Road> {
  spots = points(stops).map(Spot.near)
  List.filled_by(spots.size - 1, i => {
    Road { from: spots[i], to: spots[i + 1], street: Street { name, kind } }
  })
}
