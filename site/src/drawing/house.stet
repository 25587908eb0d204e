// The shape of the house on a lot.
import random { Rng }
import ../geometry/point { Point, direction, distance, distance_to_segment }
import ../geometry/polygon
import ../rules/lot { Lot, least_area }
import ./ink

const smallest_area = 25.0
const largest_area = 500.0
const furthest_setback = 5.0

// A house stands at the front of its lot, and leaves the back for a garden.
pub fn house_on(lot: Lot, is_detached: Bool, edit rng: Rng) -> List<Point> {
  (from, to) = lot.front_side()
  (gate, inward) = (from.mix(to, 0.5), direction(from, to).perpendicular())
  var lot_depth = 0.0
  for corner in lot.outline { lot_depth = max(lot_depth, (corner - from).dot(inward)) }

  depth = min(8.0 + 5.0 * rng.float(), 0.75 * lot_depth)
  if not is_detached { return terraced(lot, gate, inward, depth) }

  var house = polygon.clip(lot.outline, from + inward * (depth + 1.0), -inward)
  gap = 1.6 + 0.9 * rng.float()
  for i in 0..lot.outline.size {
    (start, end) = polygon.side(lot.outline, i)
    away = direction(start, end).perpendicular()
    house = polygon.clip(house, start + away * gap, away)
  }

  will_do = is_fair_size(house)
    and distance_to_segment(polygon.nearest_on_edge(house, gate), from, to) <= furthest_setback
  if will_do { house } else { terraced(lot, gate, inward, depth) }
}

// A house that goes right up to the lot's sides. The gate is the middle of the lot's front.
fn terraced(lot: Lot, gate: Point, inward: Point, depth: F64) -> List<Point> {
  var house = cut_back(lot.outline, gate, inward, depth)

  // Two wings that only just join along the back wall would look like two houses.
  if polygon.pieces(house, gate + inward * (0.85 * depth), -inward).size > 1 {
    house = cut_back(house, gate, inward, 0.85 * depth)
  }

  if is_fair_size(house) { house } else { built_round(gate, lot, inward, depth) }
}

// Takes the ground within 10 m of the gate, to each side and toward the street. Since `depth` is at
// most 13 m, that's at most 460 m². While it's cramped, it's enlarged by a metre all round.
fn built_round(gate: Point, lot: Lot, inward: Point, depth: F64) -> List<Point> {
  var house = List<Point>(), extra = 0.0
  while polygon.area(house) < 0.75 * least_area {
    var larger = cut_back(lot.outline, gate, inward, depth + extra)
    for way in [inward.perpendicular(), -inward.perpendicular(), -inward] {
      larger = cut_back(larger, gate, way, 10.0 + extra)
    }

    if area_drawn(larger) > largest_area { break }
    (house, extra) = (larger, extra + 1.0)
  }

  house
}

fn is_fair_size(house: [Point]) -> Bool { smallest_area < area_drawn(house) <= largest_area }

fn area_drawn(house: [Point]) -> F64 { polygon.area(house.map(ink.as_drawn)) }

// Cuts the shape off at `reach` from the gate, going this way, and keeps the piece with the gate.
fn cut_back(outline: [Point], gate: Point, way: Point, reach: F64) -> List<Point> {
  var pieces = polygon.pieces(outline, gate + way * reach, -way)
  pieces.sort_by(it => distance(gate, polygon.nearest_on_edge(it, gate)).ordered_bits())
  pieces.remove(0)
}
