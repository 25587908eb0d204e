// The rule that a park has some ground that isn't paved.
import ../geometry/point { Point, distance, point }
import ../geometry/polygon
import ./road { Road }

// Roads are placed to the centimetre, so a search needn't go much finer than that.
const finest_radius = 0.002

const diagonals = [point(-1.0, -1.0), point(1.0, -1.0), point(1.0, 1.0), point(-1.0, 1.0)]

// Whether the point is within the outline, and more than `margin` beyond every kerb.
pub fn is_ground(at: Point, outline: [Point], roads: [Road], margin: F64 = 0.0) -> Bool {
  polygon.contains(outline, at) and roads.all(road => road.beyond_kerb(at) > margin)
}

// Looks for such a point at the centre, and then in smaller and smaller squares.
pub fn find_ground(outline: [Point], roads: [Road], margin: F64 = 0.0) -> Point? {
  claim if result is some(at) { is_ground(at, outline, roads, margin) }

  if outline.is_empty() { return none }

  centre = polygon.centre(outline)
  if is_ground(centre, outline, roads, margin) { return centre }

  // A square is known by its middle, and its corners are `radius` from there.
  var squares: List<Point> = [centre], radius = 0.0
  for corner in outline { radius = max(radius, 1.5 * distance(centre, corner)) }
  near = roads.filter(road => road.beyond_kerb(centre) < radius + margin)
  while radius > finest_radius {
    squares.retain(at => {
      if near.any(road => road.beyond_kerb(at) + radius <= margin) { return false }
      polygon.contains(outline, at) or distance(at, polygon.nearest_on_edge(outline, at)) < radius
    })

    radius /= 2.0
    squares = squares.flat_map(at => diagonals.map(way => at + way.normalize_or_zero() * radius))
    for at in squares {
      // The roads nearby rule out most points, and are far fewer.
      if is_ground(at, outline, near, margin) and is_ground(at, outline, roads, margin) {
        return at
      }
    }
  }

  none
}
