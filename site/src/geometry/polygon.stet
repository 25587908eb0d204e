// Closed shapes, each a list of corners. Side i runs from corner i to the next.
import ./point { Point, crossing, distance, point }

pub fn side(corners: [Point], i: Int) -> (Point, Point) {
  (corners[i], corners[(i + 1) % corners.size])
}

// The area is positive if the corners go clockwise, and negative if they don't.
pub fn area(corners: [Point]) -> F64 {
  var twice = 0.0
  for i in 0..corners.size {
    (from, to) = side(corners, i)
    twice += from.cross(to)
  }

  twice / 2.0
}

// The area divided by the longest span. That's close to the width of a long strip, and half the
// height of a wedge.
pub fn breadth(corners: [Point]) -> F64 {
  var span = 0.0
  for i, corner in corners {
    for other in corners[..i] { span = max(span, distance(corner, other)) }
  }

  if span == 0.0 { 0.0 } else { area(corners) / span }
}

// The centre of gravity.
pub fn centre(corners: [Point]) -> Point {
  require corners.size > 0

  total = area(corners)
  if total.abs() < 1e-6 { return corners[0] }

  var sum = point(0.0, 0.0)
  for i in 0..corners.size {
    (from, to) = side(corners, i)
    sum += (from + to) * from.cross(to)
  }

  sum / (6.0 * total)
}

pub fn contains(corners: [Point], target: Point) -> Bool {
  var is_inside = false
  for i in 0..corners.size {
    (from, to) = side(corners, i)
    if (from.y > target.y) == (to.y > target.y) { continue }
    x = from.x + (to.x - from.x) * (target.y - from.y) / (to.y - from.y)
    if x > target.x { is_inside = not is_inside }
  }

  is_inside
}

// Whether no side meets any but its two neighbours.
pub fn is_simple(corners: [Point]) -> Bool {
  for later in 2..corners.size {
    (a, b) = side(corners, later)
    first = if later == corners.size - 1 { 1 } else { 0 }
    for earlier in first..later - 1 {
      if crossing(a, b, corners[earlier], corners[earlier + 1]) is not none { return false }
    }
  }

  true
}

// The part of the shape that's on the side of a line through `origin` that `inward` points to.
pub fn clip(corners: [Point], origin: Point, inward: Point) -> List<Point> {
  var kept = List<Point>()
  for i in 0..corners.size {
    (from, to) = side(corners, i)
    (from_depth, to_depth) = ((from - origin).dot(inward), (to - origin).dot(inward))
    if from_depth >= 0.0 { kept.push(from) }
    if from_depth * to_depth < 0.0 {
      kept.push(from.mix(to, from_depth / (from_depth - to_depth)))
    }
  }

  kept
}
