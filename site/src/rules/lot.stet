// The rule that every building lot fronts a street.
import random { Rng }
import ../geometry/point { Point, direction, distance, distance_to_segment }
import ../geometry/polygon
import ./plot { Plot }
import ./road { Road }

// The least that a lot may have, in metres.
pub const least_frontage = 4.0
pub const least_area = 80.0
pub const least_breadth = 5.0

// Kerbs are mitred at a bend, so they can be a little off where the road's width would put them.
const kerb_slack = 0.5

// The lot's front runs from its corner number `front` to the next, along road number `road`.
pub data Lot { outline: List<Point>, front: Int, road: Int }

pub fn Lot.front_side(self) -> (Point, Point) { polygon.side(@outline, @front) }

fn Lot.frontage(self) -> F64 {
  (from, to) = @front_side()
  distance(from, to)
}

// Whether the lot has a long enough side with both its ends on the same kerb of its road.
pub fn Lot.fronts_street(self, roads: [Road]) -> Bool {
  if not (0 <= @road < roads.size and 0 <= @front < @outline.size) { return false }

  (from, to) = @front_side()
  (from_offset, to_offset) = (kerb_side(from, roads[@road]), kerb_side(to, roads[@road]))
  @frontage() >= least_frontage and from_offset is not none and from_offset == to_offset
}

type Hand = left | right

// Which of the road's kerbs the point is on, if either.
fn kerb_side(target: Point, road: Road) -> Hand? {
  (from, to) = road.ends()
  half_width = road.street.kind.half_width
  offset = direction(from, to).cross(target - from)
  is_beside = distance_to_segment(target, from, to) <= half_width + kerb_slack
  if not (is_beside and offset.abs() >= half_width - kerb_slack) { return none }
  if offset > 0.0 { :right } else { :left }
}

pub fn has_room_for_lot(outline: [Point]) -> Bool {
  polygon.area(outline) >= least_area and polygon.breadth(outline) >= least_breadth
}

pub fn Lot.is_sound(self, roads: [Road]) -> Bool {
  @fronts_street(roads) and has_room_for_lot(@outline)
}

// The whole plot as one lot, which faces the longest of its kerbs. There's none only if the plot
// has no room, or if none of its sides fronts a street.
pub fn Lot.of(plot: Plot, roads: [Road]) -> Lot? {
  claim if result is some(lot) {
    lot.is_sound(roads) and identical(lot.outline, plot.outline())
  }

  claim if result is none {
    every front, corner in plot.corners {
      if corner.road is some(road) {
        not Lot { outline: plot.outline(), front, road }.is_sound(roads)
      }
    }
  }

  outline = plot.outline()
  if not has_room_for_lot(outline) { return none }

  var best: Lot? = none
  for front, corner in plot.corners {
    lot = Lot { outline, front, road: corner.road else continue }
    if best is some(rival) and rival.frontage() >= lot.frontage() { continue }
    if lot.fronts_street(roads) { best = lot }
  }

  best
}

// Divides a plot into lots that are about `frontage` wide. A cut is only made if both its halves
// would do as lots, so no ground is left over and none is shut in. `whole` is the plot as one lot.
pub fn divide(plot: Plot, whole: Lot, roads: [Road], frontage: F64, edit rng: Rng) -> List<Lot> {
  proved require whole.is_sound(roads)
  claim not result.is_empty()
  claim every lot in result { lot.is_sound(roads) }

  for (axis, share) in cuts_to_try(plot, whole, frontage, edit rng) {
    (first, second) = plot.cut(axis, share) else continue
    first_lot = Lot.of(first, roads) else continue
    second_lot = Lot.of(second, roads) else continue
    first_lots = divide(first, first_lot, roads, frontage, edit rng)
    return first_lots + divide(second, second_lot, roads, frontage, edit rng)
  }

  [whole]
}

// A deep plot is cut into two rows, back to back, and a wide one into neighbours. One that's both
// is shortened first, so that the line between the rows can follow a bend.
fn cuts_to_try(plot: Plot, whole: Lot, frontage: F64, edit rng: Rng) -> List<(Point, F64)> {
  (from, to) = whole.front_side()
  along = direction(from, to)
  (left, right) = plot.extent(along)
  (near, far) = plot.extent(along.perpendicular())
  (width, depth) = (right - left, far - near)

  // Shallow lots are made wider, which also saves one on a corner from being cut from both streets.
  neighbours = (width / frontage * min(1.0, depth / (1.6 * frontage))).round()
  var cuts = List<(Point, F64)>()
  if neighbours >= 2.0 {
    share = ((neighbours / 2.0).floor() + 0.3 * (rng.float() - 0.5)) / neighbours
    cuts.push((along, share))
  }

  if depth > 2.4 * frontage {
    rows = (along.perpendicular(), 0.46 + 0.08 * rng.float())
    cuts.insert(if width > 1.3 * depth { cuts.size } else { 0 }, rows)
  }

  cuts
}
