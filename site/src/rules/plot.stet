// A piece of ground, on its way from being a block to being a lot.
import ../geometry/point { Point, direction, distance }

// `road` is the number of the road whose kerb runs from this corner to the next, if there is one.
pub data Corner { at: Point, road: Int? }

// The corners go clockwise, so the ground is on the right of each side.
pub data Plot { corners: List<Corner> }

pub fn Plot.outline(self) -> List<Point> { @corners.map(corner => corner.at) }

pub fn Plot.side(self, i: Int) -> (Point, Point) {
  (@corners[i].at, @corners[(i + 1) % @corners.size].at)
}

// How far the plot reaches each way along a unit vector.
pub fn Plot.extent(self, axis: Point) -> (F64, F64) {
  var low = F64.infinity(), high = -F64.infinity()
  for corner in @corners {
    low = min(low, corner.at.dot(axis))
    high = max(high, corner.at.dot(axis))
  }

  (low, high)
}

// Cuts the plot in two, this share of the way along the axis. The cut leaves a kerb at right angles
// if it can, so that lots fan out round a bend.
pub fn Plot.cut(self, axis: Point, share: F64) -> (Plot, Plot)? {
  (low, high) = @extent(axis)
  level = low + (high - low) * share
  spanning = range_of(@corners.size).filter(i => {
    (from, to) = @side(i)
    (from.dot(axis) < level) != (to.dot(axis) < level)
  })

  first = try (spanning.first_where(i => @corners[i].road is not none) else spanning.first())

  (from, to) = @side(first)
  start = from.mix(to, (level - from.dot(axis)) / (to - from).dot(axis))
  along = direction(from, to)
  is_square_on = @corners[first].road is not none and along.dot(axis).abs() > 0.85
  inward = (if is_square_on { along } else { axis * along.dot(axis).sign() }).perpendicular()

  (second, end) = try @first_hit(start, inward, first)
  (@part(first, start, second, end), @part(second, end, first, start))
}

fn range_of(size: Size) -> List<Int> { List.filled_by(size, i => i) }

// Where a ray from one side first reaches another, and that side's number.
fn Plot.first_hit(self, start: Point, inward: Point, own_side: Int) -> (Int, Point)? {
  var hit: (Int, Point)? = none, nearest = F64.infinity()
  for i in 0..@corners.size {
    (from, to) = @side(i)
    (before, after) = (inward.cross(from - start), inward.cross(to - start))
    if i == own_side or (before < 0.0) == (after < 0.0) { continue }

    at = from.mix(to, before / (before - after))
    if (at - start).dot(inward) > 0.0 and distance(start, at) < nearest {
      (hit, nearest) = ((i, at), distance(start, at))
    }
  }

  hit
}

// What's enclosed by going round from `start` on the first side to `end` on the last.
fn Plot.part(self, first: Int, start: Point, last: Int, end: Point) -> Plot {
  var corners: List<Corner> = [Corner { at: start, road: @corners[first].road }]
  for step in 1..=(last - first).floor_mod(@corners.size) {
    corners.push(@corners[(first + step) % @corners.size])
  }

  corners.push(Corner { at: end, road: none })
  Plot { corners }
}
