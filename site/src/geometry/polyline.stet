// Lines that run through a list of points.
import ./point { Point, distance, distance_to_segment, nearest_on_segment }

pub fn length(line: [Point]) -> F64 {
  var total = 0.0
  for i in 1..line.size { total += distance(line[i - 1], line[i]) }
  total
}

// The point that's this far along the line, or the end that it would be past.
pub fn point_along(line: [Point], how_far: F64) -> Point {
  require line.size > 0

  var left = max(how_far, 0.0)
  for i in 1..line.size {
    step = distance(line[i - 1], line[i])
    if left < step { return line[i - 1].mix(line[i], left / step) }
    left -= step
  }

  line[line.size - 1]
}

pub fn nearest(line: [Point], target: Point) -> Point {
  require line.size > 0

  var best = line[0]
  for i in 1..line.size {
    candidate = nearest_on_segment(target, line[i - 1], line[i])
    if (candidate - target).length_squared() < (best - target).length_squared() { best = candidate }
  }

  best
}

// Evenly spaced points along the line, about `gap` apart, including both its ends.
pub fn resample(line: [Point], gap: F64) -> List<Point> {
  require line.size > 0

  total = length(line)
  steps = (total / gap).round().to_int_clamped(1, 10_000)
  var points = List.filled_by(steps, i => point_along(line, total * F64(i) / F64(steps)))
  points.push(line[line.size - 1])
  points
}

// Leaves out every point that the line can do without, while it strays by at most `tolerance`. This
// is the algorithm of Douglas and Peucker.
pub fn simplify(line: [Point], tolerance: F64) -> List<Point> {
  if line.size <= 2 { return line }

  last = line.size - 1
  var furthest = 0, widest_gap = tolerance
  for i in 1..last {
    gap = distance_to_segment(line[i], line[0], line[last])
    if gap > widest_gap { (furthest, widest_gap) = (i, gap) }
  }

  if furthest == 0 { return [line[0], line[last]] }
  simplify(line[..furthest + 1], tolerance) + simplify(line[furthest..], tolerance)[1..]
}

// A Catmull–Rom curve that passes through each of the points.
pub fn curve_through(points: [Point]) -> List<Point> {
  if points.size <= 2 { return points }

  steps = 8
  last = points.size - 1
  var curve: List<Point> = [points[0]]
  for i in 0..last {
    (from, to) = (points[i], points[i + 1])
    leaving = from + (to - points[max(i - 1, 0)]) / 6.0
    arriving = to - (points[min(i + 2, last)] - from) / 6.0
    for step in 1..steps {
      curve.push(bezier(from, leaving, arriving, to, F64(step) / F64(steps)))
    }

    curve.push(to)
  }

  curve
}

fn bezier(a: Point, b: Point, c: Point, d: Point, t: F64) -> Point {
  s = 1.0 - t
  a * (s * s * s) + b * (3.0 * s * s * t) + c * (3.0 * s * t * t) + d * (t * t * t)
}
