// Ways to write points and roads briefly, in whole metres, and to measure them.
import ../../design { Place }
import ../../geometry/point { Point, distance, distance_to_segment, point }
import ../../geometry/polyline
import ../../rules/road { Kind, Road, Street }
import ../../rules/sheet { Spot }

pub fn points(pairs: [(Int, Int)]) -> List<Point> { pairs.map(((x, y)) => point(F64(x), F64(y))) }

// The roads of a street that runs through these places.
pub fn street(name: Str, stops: [(Int, Int)], kind: Kind = :side_street) -> List<Road> {
  spots = points(stops).map(Spot.near)
  List.filled_by(spots.size - 1, i => {
    Road { from: spots[i], to: spots[i + 1], street: Street { name, kind } }
  })
}

// For a message.
pub fn place(at: Point) -> Text { "{at.x.to_fixed(0)},{at.y.to_fixed(0)}" }

// From the middle of the road.
pub fn gap_to(road: Road, at: Point) -> F64 {
  distance_to_segment(at, road.from.point(), road.to.point())
}

// Whether each of these lines can be reached from the first.
pub fn are_joined(streets: [List<Point>]) -> Bool {
  var reached: List<List<Point>> = [streets[0]]
  while streets.first_where(
    it => not reached.has(it) and reached.any(other => other.any(at => it.has(at)))
  ) is some(next) {
    reached.push(next)
  }

  reached.size == streets.size
}

// A pixel is more than a metre, so the pointer can't be more exact than this.
pub fn is_at(place: Place, x: Int, y: Int) -> Bool {
  (place.x - x).abs() <= 2 and (place.y - y).abs() <= 2
}

pub fn gap_to_line(at: Point, line: [Point]) -> F64 { distance(at, polyline.nearest(line, at)) }
