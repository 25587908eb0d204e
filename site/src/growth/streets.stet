// Decides where avenues and side streets start. Each street drops seeds along its length for those
// that will cross it, so the pattern spreads out from the markers.
import ../design { Design, Marker }
import ../geometry/point { point }
import ../geometry/polyline
import ../rules/road { Kind }
import ../rules/sheet
import ./rim { roundabout_radius, spokes }
import ./surveyor { Surveyor }
import ./terrain { Terrain }
import ./trace { Pose, Trace, stride }

// How clear of parallel streets a seed has to be, as a share of the usual gap between them.
const room_for_avenue = 0.45
const room_to_branch = 0.78
const room_to_fill = 0.68

// The metres between the places that are tried when nothing is left to branch from.
const fill_spacing = 14.0

// The streets within these rims. Their ends overshoot a little, or stop short of any junction.
pub fn trace_streets(design: Design, terrain: Terrain, rims: [Trace]) -> List<Trace> {
  circles = rim.roundabouts(design.markers, terrain)
  rings = circles.map(rim.ring_of)
  var surveyor = Surveyor(design, terrain, circles.map(it => it.at.point()), rims + rings)

  var avenues = List<Halves>()
  for seed in circles.flat_map(spoke_seeds) + design.markers.flat_map(grid_seeds) {
    start = surveyor.aligned(seed.at, seed.forward)
    if surveyor.draw(:avenue, start, F64(design.block_size)) is some(halves) {
      avenues.push(halves)
    }
  }

  every_avenue = branch(edit surveyor, :avenue, avenues)
  _ = branch(edit surveyor, :side_street, every_avenue)
  fill_gaps(edit surveyor)
  surveyor.finish_ends()
  rings + surveyor.traces.map(it => Trace { ..it, points: polyline.simplify(it.points, 0.25) })
}

// A street's poses ahead of its seed, and those behind it.
type Halves = (List<Pose>, List<Pose>)

fn spoke_seeds(circle: Marker) -> List<Pose> {
  List.filled_by(spokes, i => {
    forward = rim.outward(circle, F64(i) / F64(spokes))
    Pose { at: circle.at.point() + forward * (roundabout_radius + 0.5), forward }
  })
}

fn grid_seeds(marker: Marker) -> List<Pose> {
  if marker.pattern != :grid { return [] }
  [0.0, 0.25].map(share => Pose { at: marker.at.point(), forward: rim.outward(marker, share) })
}

// Draws streets across these, and more across those, until there's no room. Returns them all.
fn branch(edit surveyor: Surveyor, kind: Kind, take streets: List<Halves>) -> List<Halves> {
  share = if kind == :avenue { room_for_avenue } else { room_to_branch }
  var next = 0
  while next < streets.size {
    (ahead, behind) = streets[next]
    for seed in seeds_across(surveyor, kind, ahead) + seeds_across(surveyor, kind, behind) {
      room = share * spacing(surveyor, kind, seed)
      if surveyor.draw(kind, seed, room) is some(halves) { streets.push(halves) }
    }

    next += 1
  }

  streets
}

fn seeds_across(surveyor: Surveyor, kind: Kind, poses: [Pose]) -> List<Pose> {
  var seeds = List<Pose>(), travelled = 0.0
  for pose in poses[1..] {
    travelled += stride
    across = Pose { at: pose.at, forward: pose.forward.perpendicular() }
    if travelled >= spacing(surveyor, kind, across) {
      seeds.push(across)
      travelled = 0.0
    }
  }

  seeds
}

// Avenues are a whole number of blocks apart, so that side streets fit evenly between them.
fn spacing(surveyor: Surveyor, kind: Kind, pose: Pose) -> F64 {
  side_streets = (surveyor.gap(pose) / stride).round() * stride
  if kind != :avenue { return side_streets }
  side_streets * (if surveyor.is_lengthwise(pose) { 4.0 } else { 3.0 })
}

fn fill_gaps(edit surveyor: Surveyor) {
  for row in 1..(sheet.height / fill_spacing).to_int_clamped() {
    for column in 1..(sheet.width / fill_spacing).to_int_clamped() {
      at = point(F64(column), F64(row)) * fill_spacing
      if not surveyor.is_open(at) { continue }

      first = surveyor.aligned(at, point(1.0, 0.0))
      for seed in [first, Pose { at, forward: first.forward.perpendicular() }] {
        halves = surveyor.draw(:side_street, seed, room_to_fill * surveyor.gap(seed)) else continue
        _ = branch(edit surveyor, :side_street, [halves])
      }
    }
  }
}
