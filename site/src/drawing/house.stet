// The shape of the house on a lot.
import random { Rng }
import ../geometry/point { Point, direction, distance, distance_to_segment }
import ../geometry/polygon
import ../rules/lot { Lot }
import ./ink

const largest_area = 500.0
const furthest_setback = 5.0

// A house stands at the front of its lot, and leaves the back for a garden.
pub fn house_on(lot: Lot, is_detached: Bool, edit rng: Rng) -> List<Point> {
  (from, to) = lot.front_side()
  (gate, inward) = (from.mix(to, 0.5), direction(from, to).perpendicular())
  var lot_depth = 0.0
  for corner in lot.outline { lot_depth = max(lot_depth, (corner - from).dot(inward)) }

  depth = min(8.0 + 5.0 * rng.float(), 0.75 * lot_depth)
  if not is_detached { return terraced(lot, gate, inward, depth) }

  var house = polygon.clip(lot.outline, from + inward * (depth + 1.0), -inward)
  gap = 1.6 + 0.9 * rng.float()
  for i in 0..lot.outline.size {
    (start, end) = polygon.side(lot.outline, i)
    away = direction(start, end).perpendicular()
    house = polygon.clip(house, start + away * gap, away)
  }

  will_do = polygon.area(house) > 25.0
    and not is_too_large(house)
    and distance_to_segment(polygon.nearest_on_edge(house, gate), from, to) <= furthest_setback
  if will_do { house } else { terraced(lot, gate, inward, depth) }
}

// A house that goes right up to the lot's sides. The gate is the middle of the lot's front.
fn terraced(lot: Lot, gate: Point, inward: Point, depth: F64) -> List<Point> {
  var house = cut_back(lot.outline, gate, inward, depth)

  // Two wings that only just join along the back wall would look like two houses.
  if polygon.pieces(house, gate + inward * (0.85 * depth), -inward).size > 1 {
    house = cut_back(house, gate, inward, 0.85 * depth)
  }

  if is_too_large(house) { cut_to_size(house, gate, inward) } else { house }
}

// Keeps what's within 10 m of the gate to each side and toward the street. Since no house is over
// 13 m deep, that's at most 460 m². If it's cramped, a little more is kept, and so on.
fn cut_to_size(house: [Point], gate: Point, inward: Point) -> List<Point> {
  var kept = List<Point>(), reach = 10.0
  while polygon.area(kept) < 100.0 {
    var part: List<Point> = house
    for way in [inward.perpendicular(), -inward.perpendicular(), -inward] {
      part = cut_back(part, gate, way, reach)
    }

    if is_too_large(part) { break }
    (kept, reach) = (part, reach + 1.0)
  }

  kept
}

fn is_too_large(house: [Point]) -> Bool { polygon.area(house.map(ink.as_drawn)) > largest_area }

// Cuts the shape off at `reach` from the gate, going this way, and keeps the piece with the gate.
fn cut_back(outline: [Point], gate: Point, way: Point, reach: F64) -> List<Point> {
  var pieces = polygon.pieces(outline, gate + way * reach, -way)
  pieces.sort_by(it => distance(gate, polygon.nearest_on_edge(it, gate)).ordered_bits())
  pieces.remove(0)
}
