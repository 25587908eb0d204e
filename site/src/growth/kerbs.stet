// Steps back from the middle of the roads round a face, to the ground within their kerbs.
import ../geometry/loops
import ../geometry/point { Point, direction, distance, distance_to_segment, heading }
import ../geometry/polygon
import ../rules/plot { Corner, Plot }
import ../rules/road { Road }
import ./junctions { Leg }

// A road's edge, before it's been trimmed to meet its neighbours.
data Kerb { from: Point, to: Point, road: Int }

fn Kerb.along(self) -> Point { direction(@from, @to) }

// Gives none if the roads leave no ground, or pinch it into several pieces.
pub fn plot_within(face: [Leg], roads: [Road]) -> Plot? {
  var kerbs = face.map(leg => kerb_of(leg, roads))
  while kerbs.size >= 3 {
    joints = List.filled_by(kerbs.size, i => joint(kerbs[(i - 1).floor_mod(kerbs.size)], kerbs[i]))
    if most_swallowed(kerbs, joints) is some(i) {
      _ = kerbs.remove(i)
      continue
    }

    plot = Plot { corners: corners_of(kerbs, joints) }
    return if is_clear_of_roads(plot.outline(), face, roads) { plot } else { none }
  }

  none
}

// The outline of each piece of ground within a face's kerbs, however they pinch it. This is slower
// than `plot_within`, and doesn't say which road a side is on.
pub fn ground_within(face: [Leg], roads: [Road]) -> List<List<Point>> {
  var line = List<Point>()
  for i, leg in face {
    (before, after) = (kerb_of(leg, roads), kerb_of(face[(i + 1) % face.size], roads))
    line.extend([before.from, before.to])
    line.extend(way_between(before, leg.end(roads).point(), after))
  }

  loops.clockwise_pieces(line)
}

// The radians between the points of a kerb that curves round the outside of a bend.
const arc_step = 0.25

// Inside a bend, going back by the junction makes a loop that runs the wrong way, and so is cut
// off. Outside one, the kerb curves round at the narrower road's width.
fn way_between(before: Kerb, junction: Point, after: Kerb) -> List<Point> {
  turn = before.along().cross(after.along())
  if turn > 1e-5 { return [junction] }

  angle = turn.abs().atan2(before.along().dot(after.along()))
  radius = min(distance(junction, before.to), distance(junction, after.from))
  spoke = direction(junction, before.to) * radius
  steps = (angle / arc_step).ceil().to_int_clamped(1, 100)
  List.filled_by(steps + 1, i => junction + spoke.rotate(heading(-angle * F64(i) / F64(steps))))
}

fn kerb_of(leg: Leg, roads: [Road]) -> Kerb {
  (from, to) = (leg.start(roads).point(), leg.end(roads).point())
  inward = direction(from, to).perpendicular() * roads[leg.road].street.kind.half_width
  Kerb { from: from + inward, to: to + inward, road: leg.road }
}

// Where one kerb ends, and where the next starts.
data Joint { end: Point, start: Point }

// Kerbs meet where their lines cross. If they run nearly straight on, that may be far away, and
// there's a step from one to the other instead.
fn joint(before: Kerb, after: Kerb) -> Joint {
  turn = before.along().cross(after.along())
  step = Joint { end: before.to, start: after.from }
  if turn.abs() < 0.001 { return step }

  mitre = before.to + before.along() * ((after.from - before.to).cross(after.along()) / turn)
  is_far = distance(mitre, before.to) > 2.0 * distance(before.to, after.from) + 1.0
  is_straight_on = before.along().dot(after.along()) > 0.9
  if is_far and is_straight_on { step } else { Joint { end: mitre, start: mitre } }
}

// A short kerb near a corner is swallowed by its neighbours, and would then run backward.
fn most_swallowed(kerbs: [Kerb], joints: [Joint]) -> Int? {
  var worst: Int? = none, least_share = 0.001
  for i, kerb in kerbs {
    trimmed = joints[(i + 1) % kerbs.size].end - joints[i].start
    share = trimmed.dot(kerb.along()) / distance(kerb.from, kerb.to)
    if share < least_share { (worst, least_share) = (i, share) }
  }

  worst
}

fn corners_of(kerbs: [Kerb], joints: [Joint]) -> List<Corner> {
  var corners = List<Corner>()
  for i, it in joints {
    if distance(it.end, it.start) > 0.1 { corners.push(Corner { at: it.end, road: none }) }
    corners.push(Corner { at: it.start, road: kerbs[i].road })
  }

  corners
}

fn is_clear_of_roads(outline: [Point], face: [Leg], roads: [Road]) -> Bool {
  if not (polygon.area(outline) > 0.0 and polygon.is_simple(outline)) { return false }

  face.all(leg => {
    (from, to) = roads[leg.road].ends()

    // A wide road's rounded end may overlap the ground a little, where a narrow one carries on.
    clearance = roads[leg.road].street.kind.half_width - 3.0
    not polygon.contains(outline, from)
      and outline.all(corner => distance_to_segment(corner, from, to) > clearance)
  })
}
