// Untangles a closed line that crosses itself.
import ./point { Point, direction, distance, heading }
import ./polygon
import ./polyline

// Each corner is moved this far in its own direction, so that no side ends on another or lies along
// it. That's well above the rounding of floats, and well below anything that's drawn.
const nudge = 1e-7

// A loop that's thinner than this is only the nudges' doing.
const least_breadth = 10.0 * nudge

// The outlines of the pieces that the line goes round clockwise, once more than it goes round them
// the other way. It mustn't go round anything twice.
pub fn clockwise_pieces(line: [Point]) -> List<List<Point>> {
  corners = List.filled_by(line.size, i => line[i] + heading(F64(i)) * nudge)
  loops_of(corners)
    .filter(it => polygon.breadth(it) > least_breadth)
    .filter(it => turns_round(corners, just_inside(it)) == 1)
    .map(it => polyline.simplify(it + [it[0]], 0.001)[1..])
}

// Side number `side` crosses side number `other` at this share of its way.
data Crossing { side: Int, other: Int, share: F64 }

// Follows the line, and changes to the other side at every crossing. The loops that this makes
// touch, but don't cross.
fn loops_of(corners: [Point]) -> List<List<Point>> {
  numbers = List.filled_by(corners.size, i => i)
  stops = numbers.flat_map(side => {
    crossings = numbers.filter_map(other => crossing_of(corners, side, other))
    [Crossing { side, other: side, share: 0.0 }]
      + crossings.sorted_by(it => it.share.ordered_bits())
  })

  var unvisited = Map<(Int, Int), Int>()
  for i, stop in stops { unvisited[(stop.side, stop.other)] = i }

  var loops = List<List<Point>>()
  for first in stops {
    var found = List<Point>(), stop = first
    while unvisited.swap_remove((stop.other, stop.side)) is some(twin) {
      (from, to) = polygon.side(corners, stop.side)
      found.push(from.mix(to, stop.share))
      stop = stops[(twin + 1) % stops.size]
    }

    if not found.is_empty() { loops.push(found) }
  }

  loops
}

// Both sides get the same answer as to whether they cross, whichever is asked about.
fn crossing_of(corners: [Point], side: Int, other: Int) -> Crossing? {
  ((a, b), (c, d)) = (polygon.side(corners, side), polygon.side(corners, other))
  (before, after) = ((d - c).cross(a - c), (d - c).cross(b - c))
  if not (before * after < 0.0 and (b - a).cross(c - a) * (b - a).cross(d - a) < 0.0) {
    return none
  }

  Crossing { side, other, share: before / (before - after) }
}

// A point beside the middle of a clockwise loop's longest side.
fn just_inside(corners: [Point]) -> Point {
  sides = List.filled_by(corners.size, i => polygon.side(corners, i))
  (from, to) = sides.max_by(it => distance(it.0, it.1).ordered_bits()) else panic("it has area")
  from.mix(to, 0.5) + direction(from, to).perpendicular() * nudge / 10.0
}

// How many more times the line goes round the point clockwise than the other way.
fn turns_round(corners: [Point], target: Point) -> Int {
  var turns = 0
  for i in 0..corners.size {
    (from, to) = polygon.side(corners, i)
    is_on_right = (to - from).cross(target - from) > 0.0
    if from.y <= target.y < to.y and is_on_right { turns += 1 }
    if to.y <= target.y < from.y and not is_on_right { turns -= 1 }
  }

  turns
}
