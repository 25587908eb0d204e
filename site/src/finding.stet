// Says what's at a point on the plan.
import ./atlas { Atlas }
import ./geometry/point { Point }
import ./geometry/polygon
import ./rules/block { Block, Reason }

// `outline` is the lot or the park, and `street` is the street itself or the one that a lot fronts.
pub data Finding { title: Text, detail: Text, outline: List<Point> = [], street: Text? = none }

pub fn find(town: Atlas, at: Point) -> Finding? {
  if town.roads.any(road => road.beyond_kerb(at) <= 0.0) { return about_street(town, at) }

  block = try town.blocks.first_where(it => polygon.contains(it.outline, at))
  if block.use is :park(reason) { return about_park(block, reason) }

  lot = try block.lots().first_where(it => polygon.contains(it.outline, at))
  street = town.roads[lot.road].street.name
  Finding { title: "A lot on {street}", detail: area_of(lot.outline), outline: lot.outline, street }
}

// The paving may belong to a street that's only part of a junction, so this tells of the nearest
// one that's in the index.
fn about_street(town: Atlas, at: Point) -> Finding? {
  entries = Map.of(town.index, it => (it.name, it))
  named = town.roads.filter(road => entries.has(road.street.name))
  name = try named.min_by(road => road.beyond_kerb(at).ordered_bits())?.street.name
  entry = try entries.get(name)
  length = town.roads.filter(road => road.street.name == name).sum(road => road.length())
  Finding {
    title: name,
    detail: "{whole(length)} m long, indexed at {entry.square.label()}",
    street: name,
  }
}

fn about_park(block: Block, reason: Reason) -> Finding {
  Finding {
    title: "A park",
    detail: "{area_of(block.outline)}, {explanation(reason)}",
    outline: block.outline,
  }
}

table explanation(reason: Reason) -> Str {
  :too_small => "too small to build on"
  :too_thin  => "too thin to build on"
  :awkward   => "too awkward to build on"
  :set_aside => "set aside for the town"
}

fn area_of(outline: [Point]) -> Text { "{whole(polygon.area(outline))} m²" }

fn whole(amount: F64) -> Text { amount.round().to_int_clamped().with_commas() }
