// Where the water is, and how far the town spreads.
import extra/perlin { Noise }
import ../design { Design, Marker, Place }
import ../geometry/point { Point, angle_of, direction, distance, full_turn, heading, point }
import ../geometry/polygon
import ../geometry/polyline
import ../geometry/relief { Relief }
import ../rules/sheet

// From the water's edge to the middle of a quay.
pub const quay_setback = 11.0

// A rim may stray this much further from the water, and still be a quay.
pub const quay_slack = 9.0

// A quarter spreads this much further beside water, so that it comes down to a shore that's near.
const waterside_spread = 55.0
const sheet_margin = 34.0
const far_away = 4000.0

pub data Terrain {
  dryness: Relief,  // The distance from water, which is negative in it.
  townness: Relief,  // The distance inside the town's edge, which is negative outside.
  river: List<Point>,  // The middle of the river, from beyond one edge of the sheet to another.
  water: List<List<Point>>,  // Its outlines as they're drawn, along with those of its islands.
}

pub fn Terrain.new(design: Design) -> Terrain {
  (shore, river) = (course_of(design.shore), course_of(design.river))
  sea = sea_beside(shore)
  dryness = Relief(sheet.width, sheet.height, at => {
    from_sea = distance_from(shore, at) * (if polygon.contains(sea, at) { -1.0 } else { 1.0 })
    smooth_min(from_sea, distance_from(river, at) - F64(design.river_width) / 2.0, 36.0)
  })

  wobble = Noise { grid_spacing: 330.0, seed: design.seed }
  townness = Relief(sheet.width, sheet.height, at => {
    waterside = waterside_spread * (-(dryness.at(at) / 150.0).powi(2)).exp()
    settled = depth_in_quarters(design.markers, at) + waterside + 12.0 * wobble.sample(at.x, at.y)
    inland = smooth_min(settled, depth_in_margins(at), 70.0)
    smooth_min(inland, dryness.at(at) - quay_setback, 24.0)
  })

  water = Relief(sheet.width, sheet.height, at => -dryness.at(at)).contours(0.0)
  Terrain { dryness, townness, river, water }
}

// The curve through these places, carried straight on from both ends until it's far off the sheet.
pub fn course_of(places: [Place]) -> List<Point> {
  curve = polyline.simplify(polyline.curve_through(places.map(it => it.point())), 0.25)
  if polyline.length(curve) == 0.0 { return [] }
  [beyond_start(curve)] + curve + [beyond_start(curve.reversed())]
}

fn beyond_start(curve: [Point]) -> Point {
  curve[0] + direction(curve.first_where(it => it != curve[0]) else curve[0], curve[0]) * far_away
}

// The shore is closed into a shape by going clockwise round the sheet, well away from it.
pub fn sea_beside(shore: [Point]) -> List<Point> {
  [first, .., last] = shore else return []
  middle = point(sheet.width, sheet.height) / 2.0
  from = angle_of(last - middle)
  sweep = (angle_of(first - middle) - from).floor_mod(full_turn)
  shore + List.filled_by(7, i => middle + heading(from + sweep * F64(i) / 6.0) * far_away)
}

fn distance_from(course: [Point], at: Point) -> F64 {
  if course.is_empty() { far_away } else { distance(at, polyline.nearest(course, at)) }
}

// A circle's quarter is round, and a grid's is a square with rounded corners. Neighbours merge.
fn depth_in_quarters(markers: [Marker], at: Point) -> F64 {
  var depth = -far_away
  for marker in markers {
    offset = (at - marker.at.point()).rotate(heading(-F64(marker.angle).to_radians()))
    from_centre = match marker.pattern {
      :circle => offset.length()
      :grid => (offset * offset).length().sqrt()
    }

    depth = -smooth_min(-depth, from_centre - F64(marker.reach), 90.0)
  }

  depth
}

fn depth_in_margins(at: Point) -> F64 {
  smooth_min(min(at.x, sheet.width - at.x), min(at.y, sheet.height - at.y), 140.0) - sheet_margin
}

// Like `min`, but it rounds off the corner where the two are within `blend` of each other.
fn smooth_min(a: F64, b: F64, blend: F64) -> F64 {
  overlap = max(blend - (a - b).abs(), 0.0)
  min(a, b) - overlap * overlap / (4.0 * blend)
}
