// Finds room for a straight line of lettering.
import ../geometry/point { Point, point }
import ../geometry/polyline

// The middle line of some lettering keeps this far from an obstacle's edge.
pub const half_height = 4.0

const row_pitch = 2.0

pub data Obstacle { at: Point, radius: F64 }

pub fn obstacles_along(line: [Point], radius: F64) -> List<Obstacle> {
  polyline.resample(line, 4.0).map(at => Obstacle { at, radius })
}

// The lettering runs along the unit vector `axis`. Its middle may be up to `reach` to either side
// of the line through the target.
pub data Request { target: Point, axis: Point, width: F64, reach: F64 }

// The middle of the nearest clear place that's wanted.
pub fn nearest_room(
  request: Request,
  obstacles: [Obstacle],
  is_wanted: fn(Point) -> Bool,
) -> Point? {
  Request { target, axis, width, reach } = request
  across = axis.perpendicular()
  turned = obstacles.map(it => {
    Obstacle { ..it, at: point((it.at - target).dot(axis), (it.at - target).dot(across)) }
  })

  var best: Point? = none, least = F64.infinity(), offset = 0.0
  while offset.abs() <= min(reach, least) {
    for x in clear_places(turned, offset, width / 2.0 + 1.5) {
      at = target + axis * x + across * offset

      // Of those whose nearest letter is as near, the one that's most nearly centred is best.
      cost = point(max(x.abs() - width / 2.0, 0.0), offset).length() + x.abs() / 8.0
      if cost < least and is_wanted(at) { (best, least) = (at, cost) }
    }

    offset = if offset < 0.0 { -offset } else { -offset - row_pitch }
  }

  best
}

// In the row at `y`, each x where lettering would just touch an obstacle, and 0 if that's clear.
fn clear_places(obstacles: [Obstacle], y: F64, half_width: F64) -> List<F64> {
  var spans = List<(F64, F64)>()
  for it in obstacles {
    if (it.at.y - y).abs() < half_height + it.radius {
      spans.push((it.at.x - it.radius - half_width, it.at.x + it.radius + half_width))
    }
  }

  var places: List<F64> = if spans.any(it => it.0 < 0.0 < it.1) { [] } else { [0.0] }
  spans.sort_by(it => it.0.ordered_bits())
  var blocked_to = -F64.infinity()
  for i, (from, to) in spans {
    if from >= blocked_to {
      places.extend(if i == 0 { [from][..] } else { [blocked_to, from][..] })
    }

    blocked_to = max(blocked_to, to)
  }

  if not spans.is_empty() { places.push(blocked_to) }
  places
}
