// Checks that parks follow the kerbs, from nothing but where the roads are and how wide.
import ./geometry/point { Point, distance }
import ./geometry/polygon
import ./geometry/polyline
import ./helpers { gap_to, place, points, street }
import ./rules/block { Block }
import ./rules/road { Road }

pub fn kerb_faults(block: Block, roads: [Road]) -> List<Text> {
  if block.use is :built(_) { return [] }

  near = roads_near(block.outline, roads)
  var found = List<Text>()
  if not polygon.is_simple(block.outline) {
    found.push("the park at {place(block.outline[0])} is twisted")
  }

  if point_on_paving(block.outline, near) is some(at) {
    found.push("a park is on the paving at {place(at)}")
  }

  if along(block.outline).first_where(at => near.all(road => depth_in(road, at) < -3.0))
      is some(at) {
    found.push("a park stops short of the kerb at {place(at)}")
  }

  found
}

// How far a point is inside a road's kerb.
fn depth_in(road: Road, at: Point) -> F64 { road.street.kind.half_width - gap_to(road, at) }

fn along(outline: [Point]) -> List<Point> {
  outline + polyline.resample(outline + [outline[0]], 1.0)
}

fn roads_near(outline: [Point], roads: [Road]) -> List<Road> {
  var reach = 0.0
  for corner in outline { reach = max(reach, distance(outline[0], corner)) }
  roads.filter(road => gap_to(road, outline[0]) < reach + junction_reach)
}

// A point of the outline that's further onto some road than it may be.
fn point_on_paving(outline: [Point], roads: [Road]) -> Point? {
  near = roads_near(outline, roads)
  along(outline).first_where(at => {
    near.any(road => depth_in(road, at) > 0.5 and depth_in(road, at) > 0.5 + jut(road, at, near))
  })
}

const junction_reach = 15.0

// Beside a junction with a narrower street, an outline may follow that one's kerb, and the wider
// street then juts over it by the difference.
fn jut(wide: Road, at: Point, roads: [Road]) -> F64 {
  var most = 0.0
  for road in roads.filter(it => it.street == wide.street) {
    for other in roads {
      is_joined_here = [road.from, road.to].any(end => {
        (end == other.from or end == other.to) and distance(end.point(), at) < junction_reach
      })

      if is_joined_here {
        most = max(most, wide.street.kind.half_width - other.street.kind.half_width)
      }
    }
  }

  most
}

const square = street("Round", [(10, 10), (60, 10), (60, 60), (10, 60), (10, 10)])

fn park_faults(corners: [(Int, Int)]) -> List<Text> {
  kerb_faults(Block { outline: points(corners), use: :park(:set_aside) }, square)
}

test "the audit notices a park that's too large or too small for its kerbs" {
  expect park_faults([(14, 14), (56, 14), (56, 56), (14, 56)]) == []
  expect park_faults([(14, 14), (57, 14), (56, 56), (14, 56)])
    == ["a park is on the paving at 57,14"]
  expect park_faults([(14, 14), (56, 14), (52, 52), (14, 56)])
    == ["a park stops short of the kerb at 52,52"]
}
