// An avenue is drawn with square ends, so that it can stop against a narrower street. This finishes
// off each end whose corners that street wouldn't hide.
import ../geometry/point { Point, angle_of, crossing, direction, distance, full_turn }
import ../growth/junctions { Junctions, junctions_of, legs_from }
import ../growth/routes { Route }
import ../rules/road { Kind, Road, Street }
import ../rules/sheet { Spot }

const half_width = Kind.avenue.half_width

// No road that's further than this from an avenue's end bears on how it's finished.
const junction_reach = 40.0

// The lines to draw for these routes.
pub fn with_corners(routes: [Route], roads: [Road]) -> List<Route> {
  junctions = junctions_of(roads)
  var lines: List<Route> = routes, spurs = List<Route>()
  for edit line in lines {
    if line.street.kind != :avenue or line.points.first() == line.points.last() { continue }

    for _ in 0..2 {
      others = roads.filter(
        it => it.street != line.street and it.beyond_kerb(line.points[0]) < junction_reach
      )
      finish_start(edit line, arms_at_start(line, junctions, roads), others, edit spurs)
      line.points.reverse()
    }
  }

  lines + spurs
}

// Another street's road, which leaves the avenue's end for `far_end`.
data Arm { road: Road, far_end: Point }

fn arms_at_start(avenue: Route, junctions: Junctions, roads: [Road]) -> List<Arm> {
  legs_from(junctions, Spot.near(avenue.points[0]))
    .filter(leg => roads[leg.road].street != avenue.street)
    .map(leg => Arm { road: roads[leg.road], far_end: leg.end(roads).point() })
}

// One side of an avenue's start: `hand` is 1 for its right, and -1 for its left. Going round that
// way, `next` is the first arm that one comes to, after `angle` radians. `is_hidden` says whether
// the corner on this side is under an arm's paving.
data Flank { hand: F64, next: Arm, angle: F64, is_hidden: Bool }

fn Flank.slants_back(self) -> Bool { @angle < full_turn / 4.0 }

// The point that's this far to the right of a line's start.
fn beside_start(line: [Point], offset: F64) -> Point {
  line[0] + direction(line[0], line[1]).perpendicular() * offset
}

// Where a corner is: under another street, across one, or on the avenue's own side of them all.
// An arm's direction doesn't settle that, since its street may turn within a metre.
type Footing = covered | across | open

// Another avenue can't be counted on for cover, since it may be drawn back too.
fn footing_of(avenue: [Point], hand: F64, others: [Road]) -> Footing {
  corner = beside_start(avenue, hand * half_width)
  if others.any(it => it.street.kind != :avenue and it.beyond_kerb(corner) <= 0.0) {
    return :covered
  }

  inside = avenue[0] + direction(avenue[0], avenue[1]) * 0.1
  crossed =
    others.filter(it => crossing(inside, corner, it.from.point(), it.to.point()) is not none)
  is_across = crossed.any(road => crossed.count(it => it.street == road.street) % 2 == 1)
  if is_across { :across } else { :open }
}

fn flank_of(avenue: [Point], hand: F64, arms: [Arm]) -> Flank? {
  (start, corner) = (avenue[0], beside_start(avenue, hand * half_width))
  is_hidden = arms.any(arm => {
    is_alongside = 0.0 < (corner - start).dot(direction(start, arm.far_end)) < arm.road.length()
    is_alongside and arm.road.beyond_kerb(corner) <= 0.0
  })

  choices = arms.map(next => {
    turn = angle_of(next.far_end - start) - angle_of(avenue[1] - start)
    Flank { hand, next, angle: (hand * turn + full_turn) % full_turn, is_hidden }
  })

  choices.min_by(it => it.angle.ordered_bits())
}

fn finish_start(edit avenue: Route, arms: [Arm], others: [Road], edit spurs: List<Route>) {
  whole = copy avenue.points
  start = whole[0]
  flanks = [1.0, -1.0].filter_map(hand => flank_of(whole, hand, arms))

  // Where it turns into another avenue, its line goes on a little way round the corner.
  for flank in flanks {
    if flank.next.road.street.kind == :avenue and flank.angle >= full_turn / 2.0 {
      onward = direction(start, flank.next.far_end) * min(2.0, flank.next.road.length())
      avenue.points.insert(0, start + onward)
      return
    }
  }

  for flank in flanks {
    if flank.slants_back() and not flank.is_hidden {
      stop_short(edit avenue.points, flank, start, others)
    }
  }

  // A corner that may still show is wrapped by a spur of side street, which is flush with its kerb.
  for flank in flanks {
    if flank.is_hidden and avenue.points[0] == start { continue }

    is_open = footing_of(avenue.points, flank.hand, others) == :open
    offset = half_width - Kind.side_street.half_width
    points: List<Point> = if flank.slants_back() and not is_open {
      [start, start + direction(start, flank.next.far_end) * offset]
    } else {
      shift = flank.hand * offset
      [start, beside_start(whole, shift), beside_start(avenue.points, shift)]
    }

    spurs.push(Route { street: Street { ..avenue.street, kind: :side_street }, points })
  }
}

// Draws the avenue back from the junction, until its corner no longer pokes out beyond the arm.
fn stop_short(edit avenue: List<Point>, flank: Flank, junction: Point, others: [Road]) {
  across = direction(junction, flank.next.far_end).perpendicular() * flank.hand
  far_kerb = flank.next.road.street.kind.half_width
  while (beside_start(avenue, flank.hand * half_width) - junction).dot(across) > far_kerb
      and footing_of(avenue, flank.hand, others) == :across {
    // A shorter stretch than a metre would lose its direction when it's rounded to be drawn.
    if distance(avenue[0], avenue[1]) > 1.25 {
      avenue[0] += direction(avenue[0], avenue[1]) * 0.25
    } else if avenue.size > 2 {
      _ = avenue.remove(0)
    } else {
      return
    }
  }
}
