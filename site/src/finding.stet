// Says what's at a point on the plan.
import ./atlas { Atlas }
import ./geometry/point { Point }
import ./geometry/polygon
import ./naming/things { Thing }
import ./rules/block { Reason }

// `outline` is the lot or the park, and `street` is the street itself or the one that a lot fronts,
// by the name that it grew with.
pub data Finding {
  thing: Thing,
  title: Text,
  detail: Text,
  outline: List<Point> = [],
  street: Text? = none,
}

pub fn find(town: Atlas, at: Point) -> Finding? { about(town, try thing_at(town, at)) }

fn thing_at(town: Atlas, at: Point) -> Thing? {
  if town.roads.any(road => road.beyond_kerb(at) <= 0.0) { return street_at(town, at) }

  block = try town.blocks.find_where(it => polygon.contains(it.outline, at))
  if town.blocks[block].is_park() { return :park(block) }
  :lot(block, try town.blocks[block].lots().find_where(it => polygon.contains(it.outline, at)))
}

// The paving may belong to a street that's only part of a junction, so this gives the nearest one
// that's in the index.
fn street_at(town: Atlas, at: Point) -> Thing? {
  indexed = Set.of(town.index.map(it => it.name))
  named = town.roads.filter(road => indexed.has(road.street.name))
  :street(try named.min_by(road => road.beyond_kerb(at).ordered_bits())?.street.name)
}

pub fn about(town: Atlas, thing: Thing) -> Finding {
  scape = town.townscape()
  outline = scape.outline_of(thing)
  match thing {
    :street(street) => {
      length = scape.roads_of(street).sum(road => road.length())
      detail = "{whole(length)} m long, indexed at {scape.square_of(thing).label()}"
      Finding { thing, title: town.gazetteer.street_name(street), detail, street }
    }
    :park(block) => {
      :park(reason) = town.blocks[block].use else panic("it's a park")
      detail = "{area_of(outline)}, {explanation(reason)}"
      with_own_name(town, Finding { thing, title: "A park", detail, outline })
    }
    :lot(block, number) => {
      street = town.roads[town.blocks[block].lots()[number].road].street.name
      title = "A lot on {town.gazetteer.street_name(street)}"
      with_own_name(town, Finding { thing, title, detail: area_of(outline), outline, street })
    }
  }
}

fn with_own_name(town: Atlas, plain: Finding) -> Finding {
  listing = town.gazetteer.listing_of(plain.thing) else return plain
  Finding { ..plain, title: listing.name, detail: "{plain.title}, {plain.detail}" }
}

pub table explanation(reason: Reason) -> Str {
  :too_small => "too small to build on"
  :too_thin  => "too thin to build on"
  :awkward   => "too awkward to build on"
  :set_aside => "set aside for the town"
  :chosen    => "chosen by you"
}

fn area_of(outline: [Point]) -> Text { "{whole(polygon.area(outline))} m²" }

fn whole(amount: F64) -> Text { amount.round().to_int_clamped().with_commas() }
