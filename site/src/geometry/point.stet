// Points and straight lines, in metres. As on the screen, x runs east and y runs south, so a
// vector's `perpendicular` points to its right, and `a.cross(b)` is positive if b is right of a.
import vectors { Vec2 }

pub type Point = Vec2<F64>

pub const full_turn = 360.0.to_radians()

pub fn point(x: F64, y: F64) -> Point { Point { x, y } }

// The unit vector at this many radians clockwise from east.
pub fn heading(angle: F64) -> Point { point(angle.cos(), angle.sin()) }

pub fn angle_of(vector: Point) -> F64 { vector.y.atan2(vector.x) }

pub fn distance(a: Point, b: Point) -> F64 { (b - a).length() }

pub fn direction(from: Point, to: Point) -> Point { (to - from).normalize_or_zero() }

pub fn nearest_on_segment(target: Point, from: Point, to: Point) -> Point {
  span = to - from
  if span.length_squared() == 0.0 { return from }
  from + span * ((target - from).dot(span) / span.length_squared()).clamp(0.0, 1.0)
}

pub fn distance_to_segment(target: Point, from: Point, to: Point) -> F64 {
  distance(target, nearest_on_segment(target, from, to))
}

// Where the segments a–b and c–d meet, as the share of the way along each. An end that just touches
// counts, in spite of rounding. Parallel segments never meet.
pub fn crossing(a: Point, b: Point, c: Point, d: Point) -> (F64, F64)? {
  slack = 1e-9
  turn = (b - a).cross(d - c)
  if turn.abs() < slack { return none }

  first = (c - a).cross(d - c) / turn
  second = (c - a).cross(b - a) / turn
  if -slack <= first <= 1.0 + slack and -slack <= second <= 1.0 + slack {
    (first, second)
  } else {
    none
  }
}

expect point(1.0, 0.0).perpendicular() == point(0.0, 1.0)
expect distance_to_segment(point(5.0, 3.0), point(0.0, 0.0), point(9.0, 0.0)) == 3.0
expect distance_to_segment(point(12.0, 4.0), point(0.0, 0.0), point(9.0, 0.0)) == 5.0
expect distance_to_segment(point(3.0, 4.0), point(0.0, 0.0), point(0.0, 0.0)) == 5.0

test "segments meet where they cross or touch, and nowhere else" {
  (a, b) = (point(0.0, 0.0), point(8.0, 0.0))
  expect crossing(a, b, point(2.0, -1.0), point(2.0, 1.0)) == (0.25, 0.5)
  expect crossing(a, b, point(8.0, 0.0), point(8.0, 4.0)) == (1.0, 0.0)
  expect crossing(a, b, point(9.0, -1.0), point(9.0, 1.0)) is none
  expect crossing(a, b, point(0.0, 1.0), point(8.0, 1.0)) is none
}
