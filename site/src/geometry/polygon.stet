// Closed shapes, each a list of corners. Side i runs from corner i to the next.
import ./point { Point, crossing, distance, distance_to_segment, point }
import ./polyline

pub fn side(corners: [Point], i: Int) -> (Point, Point) {
  (corners[i], corners[(i + 1) % corners.size])
}

// The area is positive if the corners go clockwise, and negative if they don't.
pub fn area(corners: [Point]) -> F64 {
  var twice = 0.0
  for i in 0..corners.size {
    (from, to) = side(corners, i)
    twice += from.cross(to)
  }

  twice / 2.0
}

// The area divided by the longest span. That's close to the width of a long strip, and half the
// height of a wedge.
pub fn breadth(corners: [Point]) -> F64 {
  var span = 0.0
  for i, corner in corners {
    for other in corners[..i] { span = max(span, distance(corner, other)) }
  }

  if span == 0.0 { 0.0 } else { area(corners) / span }
}

// The centre of gravity.
pub fn centre(corners: [Point]) -> Point {
  require corners.size > 0

  total = area(corners)
  if total.abs() < 1e-6 { return corners[0] }

  var sum = point(0.0, 0.0)
  for i in 0..corners.size {
    (from, to) = side(corners, i)
    sum += (from + to) * from.cross(to)
  }

  sum / (6.0 * total)
}

pub fn contains(corners: [Point], target: Point) -> Bool {
  var is_inside = false
  for i in 0..corners.size {
    (from, to) = side(corners, i)
    if (from.y > target.y) == (to.y > target.y) { continue }
    x = from.x + (to.x - from.x) * (target.y - from.y) / (to.y - from.y)
    if x > target.x { is_inside = not is_inside }
  }

  is_inside
}

pub fn nearest_on_edge(corners: [Point], target: Point) -> Point {
  require corners.size > 0

  polyline.nearest(corners + [corners[0]], target)
}

// How far the point is from the shape, which is nothing if it's inside.
pub fn distance_to(corners: [Point], target: Point) -> F64 {
  if contains(corners, target) { return 0.0 }

  var least = F64.infinity()
  for i in 0..corners.size {
    (from, to) = side(corners, i)
    least = min(least, distance_to_segment(target, from, to))
  }

  least
}

// Whether no side meets any but its two neighbours.
pub fn is_simple(corners: [Point]) -> Bool {
  for later in 2..corners.size {
    (a, b) = side(corners, later)
    first = if later == corners.size - 1 { 1 } else { 0 }
    for earlier in first..later - 1 {
      if crossing(a, b, corners[earlier], corners[earlier + 1]) is not none { return false }
    }
  }

  true
}

// The part of the shape that's on the side of a line through `origin` that `inward` points to.
pub fn clip(corners: [Point], origin: Point, inward: Point) -> List<Point> {
  var kept = List<Point>()
  for i in 0..corners.size {
    (from, to) = side(corners, i)
    (from_depth, to_depth) = ((from - origin).dot(inward), (to - origin).dot(inward))
    if from_depth >= 0.0 { kept.push(from) }
    if from_depth * to_depth < 0.0 {
      kept.push(from.mix(to, from_depth / (from_depth - to_depth)))
    }
  }

  kept
}

// Like `clip`, but where the line cuts a hollow shape into several pieces, they're given apart, and
// aren't joined along the line.
pub fn pieces(corners: [Point], origin: Point, inward: Point) -> List<List<Point>> {
  start = corners.find_where(it => (it - origin).dot(inward) <= 0.0) else return [copy corners]

  // A run is a stretch of the outline, from where it comes over the line to where it goes back.
  var runs = List<List<Point>>()
  for step in 0..corners.size {
    (from, to) = side(corners, (start + step) % corners.size)
    (from_depth, to_depth) = ((from - origin).dot(inward), (to - origin).dot(inward))
    if from_depth > 0.0 { runs[runs.size - 1].push(from) }
    if (from_depth > 0.0) == (to_depth > 0.0) { continue }

    at = from.mix(to, from_depth / (from_depth - to_depth))
    if from_depth > 0.0 { runs[runs.size - 1].push(at) } else { runs.push([at]) }
  }

  // In order along the line, each run's end is joined to the start that's next to it.
  along = inward.perpendicular()
  numbers = List.filled_by(runs.size, i => i)
  by_start = numbers.sorted_by(i => runs[i][0].dot(along).ordered_bits())
  by_end = numbers.sorted_by(i => runs[i][runs[i].size - 1].dot(along).ordered_bits())
  var next_run = Map.of(numbers, i => (by_end[i], by_start[i]))
  var found = List<List<Point>>()
  for first in numbers {
    var piece = List<Point>(), run = first
    while next_run.swap_remove(run) is some(next) {
      piece.extend(runs[run])
      run = next
    }

    if not piece.is_empty() { found.push(piece) }
  }

  found
}
