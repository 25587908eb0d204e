// Checks that parks follow the kerbs and lots keep within them, from nothing but where the roads
// are and how wide.
import ../../geometry/point { Point, distance }
import ../../geometry/polygon
import ../../geometry/polyline
import ../../rules/block { Block }
import ../../rules/lot { Lot }
import ../../rules/road { Road }
import ../helpers/shapes { gap_to, place, points, street }

pub fn kerb_faults(block: Block, roads: [Road]) -> List<Text> {
  near = roads_near(block.outline, roads)
  if block.use is :built(lots) {
    return lots
      .filter_map(lot => point_on_paving(lot.outline, near))
      .map(at => "a lot is on the paving at {place(at)}")
  }

  var found = List<Text>()
  if not polygon.is_simple(block.outline) {
    found.push("the park at {place(block.outline[0])} is twisted")
  }

  if point_on_paving(block.outline, near) is some(at) {
    found.push("a park is on the paving at {place(at)}")
  }

  if along(block.outline).first_where(at => near.all(road => depth_in(road, at) < -3.0))
      is some(at) {
    found.push("a park stops short of the kerb at {place(at)}")
  }

  found
}

// How far a point is inside a road's kerb.
fn depth_in(road: Road, at: Point) -> F64 { road.street.kind.half_width - gap_to(road, at) }

fn along(outline: [Point]) -> List<Point> {
  outline + polyline.resample(outline + [outline[0]], 1.0)
}

fn roads_near(outline: [Point], roads: [Road]) -> List<Road> {
  var reach = 0.0
  for corner in outline { reach = max(reach, distance(outline[0], corner)) }
  roads.filter(road => gap_to(road, outline[0]) < reach + junction_reach)
}

// A point of the outline that's further onto some road than it may be. Where a street changes
// width, an outline follows one kerb or the other, and so may cut the corner of the paving.
fn point_on_paving(outline: [Point], roads: [Road]) -> Point? {
  near = roads_near(outline, roads)
  along(outline).first_where(at => {
    near.any(road => depth_in(road, at) > 3.0)
      or (near.any(road => depth_in(road, at) > 0.5) and not is_by_change_of_width(at, near))
  })
}

const junction_reach = 15.0

fn is_by_change_of_width(at: Point, roads: [Road]) -> Bool {
  roads.flat_map(road => [road.from, road.to]).any(end => {
    if distance(end.point(), at) > junction_reach { return false }

    met = roads.filter(road => road.from == end or road.to == end)
    met.any(road => road.street.kind.half_width != met[0].street.kind.half_width)
  })
}

const square = street("Round", [(10, 10), (60, 10), (60, 60), (10, 60), (10, 10)])

fn park_faults(corners: [(Int, Int)]) -> List<Text> {
  kerb_faults(Block { outline: points(corners), use: :park(:set_aside) }, square)
}

test "the audit notices a park that's too large or too small for its kerbs" {
  expect park_faults([(14, 14), (56, 14), (56, 56), (14, 56)]) == []
  expect park_faults([(14, 14), (57, 14), (56, 56), (14, 56)])
    == ["a park is on the paving at 57,14"]
  expect park_faults([(14, 14), (56, 14), (52, 52), (14, 56)])
    == ["a park stops short of the kerb at 52,52"]
}

fn lot_faults(corners: [(Int, Int)], other: [Road]) -> List<Text> {
  outline = points(corners)
  kerb_faults(Block { outline, use: :built([Lot { outline, front: 0, road: 0 }]) }, square + other)
}

test "the audit notices a lot on another street's paving, even if its corners are clear" {
  lot = [(14, 14), (34, 14), (34, 54), (14, 54)]
  expect lot_faults(lot, street("Spur", [(60, 35), (38, 35)])) == []
  expect lot_faults(lot, street("Spur", [(60, 35), (37, 35)]))
    == ["a lot is on the paving at 34,34"]
}

test "a wider street may only jut over a lot a little, and beside where it meets a narrower one" {
  lot = [(14, 14), (56, 14), (56, 34), (14, 34)]
  expect lot_faults(lot, street("Wide", [(0, 8), (90, 8)], kind: :avenue)).size == 0
  expect lot_faults(lot, street("Wide", [(0, 9), (90, 9)], kind: :avenue)).size == 1
  expect lot_faults(lot, street("Wide", [(10, 10), (20, 9)], kind: :avenue)).size == 0
  expect lot_faults(lot, street("Wide", [(10, 10), (20, 11)], kind: :avenue)).size == 1
  expect lot_faults(lot, street("Wide", [(10, 10), (60, 9)], kind: :avenue)).size == 1
}
