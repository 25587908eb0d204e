// The streets that everything else fits between: those round the town's edge, and roundabouts.
import ../design { Marker }
import ../geometry/point { Point, distance, full_turn, heading }
import ../geometry/polygon
import ../geometry/polyline
import ../rules/road { Kind }
import ./terrain { Terrain, quay_setback, quay_slack }
import ./trace { Trace }

pub const roundabout_radius = 26.0
pub const spokes = 6

const least_district_area = 4000.0
const rim_road_length = 12.0
const least_roads_in_street = 4
const most_roads_in_street = 44

// The outline of each separate part of the town, largest first. They go clockwise. A hollow in the
// middle of one gets no outline. It ends up as a common, unless enclaves.stet finds a marker in it.
pub fn districts(terrain: Terrain) -> List<List<Point>> {
  outlines = terrain.townness.contours(0.0).filter(it => polygon.area(it) >= least_district_area)
  outlines
    .filter(it => not outlines.any(other => other != it and polygon.contains(other, it[0])))
    .sorted_by(it => -polygon.area(it).to_int_clamped())
}

// The streets round a district, which are quays beside water and boulevards elsewhere.
pub fn rim_of(district: [Point], terrain: Terrain) -> List<Trace> {
  ring = polyline.resample(district + [district[0]], rim_road_length)
  count = ring.size - 1
  kinds = List.filled_by(count, i => kind_at(ring[i].mix(ring[i + 1], 0.5), terrain))

  // Starting where the kind changes saves a street from being cut in two where the ring closes.
  first = kinds.find_where(kind => kind != kinds[count - 1]) else 0
  var runs = List<Trace>()
  for step in 0..count {
    i = (first + step) % count
    if runs.last() is some(run) and (run.kind == kinds[i] or count - step < least_roads_in_street) {
      runs[runs.size - 1].points.push(ring[i + 1])
    } else if runs.last() is some(run) and run.points.size <= least_roads_in_street {
      runs[runs.size - 1].kind = kinds[i]
      runs[runs.size - 1].points.push(ring[i + 1])
    } else {
      runs.push(Trace { kind: kinds[i], points: [ring[i], ring[i + 1]] })
    }
  }

  runs.flat_map(shortened)
}

fn kind_at(at: Point, terrain: Terrain) -> Kind {
  if terrain.dryness.at(at) < quay_setback + quay_slack { :quay } else { :boulevard }
}

// A long run is shared equally among several streets.
fn shortened(run: Trace) -> List<Trace> {
  roads = run.points.size - 1
  parts = roads.ceil_div(most_roads_in_street)
  List.filled_by(parts, i => {
    Trace { kind: run.kind, points: run.points[roads * i / parts..roads * (i + 1) / parts + 1] }
  })
}

// The circles that have room for a roundabout at their centre.
pub fn roundabouts(markers: [Marker], terrain: Terrain) -> List<Marker> {
  var found = List<Marker>()
  for marker in markers {
    centre = marker.at.point()
    is_inland = terrain.townness.at(centre) > roundabout_radius + 18.0
    is_alone = found.all(other => distance(other.at.point(), centre) > 3.5 * roundabout_radius)
    if marker.pattern == :circle and is_inland and is_alone { found.push(marker) }
  }

  found
}

// Every spoke leaves from a corner of this ring.
pub fn ring_of(marker: Marker) -> Trace {
  sides = 4 * spokes
  ring = List.filled_by(sides + 1, i => {
    marker.at.point() + outward(marker, F64(i % sides) / F64(sides)) * roundabout_radius
  })

  Trace { kind: :roundabout, points: ring }
}

// The unit vector that's this share of a turn from the marker's own angle.
pub fn outward(marker: Marker, share: F64) -> Point {
  heading(F64(marker.angle).to_radians() + full_turn * share)
}
