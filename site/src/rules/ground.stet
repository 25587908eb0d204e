// The rule that a park has some ground that isn't paved.
import ../geometry/point { Point }
import ../geometry/polygon
import ./road { Road }

// Whether the point is within the outline, and more than `margin` beyond every kerb.
pub fn is_ground(at: Point, outline: [Point], roads: [Road], margin: F64 = 0.0) -> Bool {
  polygon.contains(outline, at) and roads.all(road => road.beyond_kerb(at) > margin)
}
