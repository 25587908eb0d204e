// The streets, parks and lots of a town, and which of them a name may take.
import ../geometry/point { Point, direction, distance_to_segment }
import ../geometry/polygon
import ../rules/block { Block }
import ../rules/ground { find_ground }
import ../rules/index { Entry }
import ../rules/lot { Lot }
import ../rules/road { Road }
import ../rules/sheet { Square }
import ../rules/town { Town }
import ./own_names { Anchor, Sort, Way }

pub const least_named_park = 400.0

// A street is known by the name that it grew with, whatever it's called now.
pub type Thing = street(Text) | park(block: Int) | lot(block: Int, number: Int)

// A town as it grew, without any of the person's names.
pub data Townscape { roads: [Road], blocks: [Block], index: [Entry] }

pub fn townscape_of(town: Town) -> Townscape {
  Townscape { roads: town.network.roads, blocks: town.blocks, index: town.index }
}

pub fn Townscape.roads_of(self, street: Str) -> List<Road> {
  @roads.filter(road => road.street.name == street)
}

pub fn Townscape.lot_of(self, thing: Thing) -> Lot? {
  if thing is :lot(block, number) { @blocks[block].lots()[number] } else { none }
}

// A street has none.
pub fn Townscape.outline_of(self, thing: Thing) -> List<Point> {
  match thing {
    :street(_) => []
    :park(block) => @blocks[block].outline
    :lot(block, number) => @blocks[block].lots()[number].outline
  }
}

pub fn Townscape.square_of(self, thing: Thing) -> Square {
  claim if thing is :street(name) { @index.has(Entry { name, square: result }) }

  if thing is :street(name) { @listed_square(name) } else { Square.holding(@heart_of(thing)) }
}

// A street is always listed under the square that it grew with.
fn Townscape.listed_square(self, street: Str) -> Square {
  @index.first_where(entry => entry.name == street)?.square else panic("the street is indexed")
}

// The roads whose middles are in the street's listed square, longest first. There's at least one.
pub fn Townscape.listed_roads(self, street: Str) -> List<Road> {
  square = @listed_square(street)
  @roads_of(street)
    .filter(road => square.holds_middle(road.from, road.to))
    .sorted_by(road => (-road.length()).ordered_bits())
}

// A point of the thing, in its listed square. A lot's is at the front, where its house is.
pub fn Townscape.heart_of(self, thing: Thing) -> Point {
  if thing is :street(name) { return @listed_roads(name)[0].middle() }

  outline = @outline_of(thing)
  if @lot_of(thing) is some(lot) {
    (from, to) = lot.front_side()
    doorstep = from.mix(to, 0.5) + direction(from, to).perpendicular() * 5.0
    if polygon.contains(outline, doorstep) { return doorstep }
  }

  find_ground(outline, []) else panic("every park and lot has ground")
}

pub fn is_nameable_park(block: Block) -> Bool {
  block.is_park() and polygon.area(block.outline) >= least_named_park
}

// How far a name may go from its anchor, in millimetres.
table reach_of(sort: Sort) -> Int {
  :street(_) or :lot => 40_000
  :bridge or :park   => 150_000
}

// Each thing that the anchor's name may take, and how far off it is. That's in whole millimetres,
// so that the rounding of floats doesn't break a tie.
pub fn Townscape.within_reach(self, anchor: Anchor) -> Map<Thing, Int> {
  (at, reach) = (anchor.at.point(), reach_of(anchor.sort))
  var gaps = Map<Thing, Int>()
  match anchor.sort {
    :street(_) | :bridge => for road in @roads {
      if not suits(road, anchor.sort) { continue }

      gap = millimetres(distance_to_segment(at, road.from.point(), road.to.point()))
      if gap <= reach and @index.any(entry => entry.name == road.street.name) {
        edit least = gaps.get_or_insert(:street(road.street.name), gap)
        least = min(least, gap)
      }
    }
    :park => for i, block in @blocks {
      if is_nameable_park(block) and gap_within(reach, at, block.outline) is some(gap) {
        gaps[:park(i)] = gap
      }
    }
    :lot => for i, block in @blocks {
      for number, lot in block.lots() {
        if gap_within(reach, at, lot.outline) is some(gap) { gaps[:lot(i, number)] = gap }
      }
    }
  }

  gaps
}

pub fn way_of(road: Road) -> Way {
  Way { x: i32(road.to.x - road.from.x), y: i32(road.to.y - road.from.y) }
}

fn suits(road: Road, sort: Sort) -> Bool {
  :street(way) = sort else return road.street.kind == :bridge
  (x, y) = (F64(road.to.x - road.from.x), F64(road.to.y - road.from.y))
  (along, across) = (x * F64(way.x) + y * F64(way.y), x * F64(way.y) - y * F64(way.x))

  // That's within 45°, whichever end either is seen from.
  road.street.kind != :bridge and along.abs() >= across.abs()
}

fn gap_within(reach: Int, at: Point, outline: [Point]) -> Int? {
  gap = millimetres(polygon.distance_to(outline, at))
  if gap <= reach { gap } else { none }
}

fn millimetres(metres: F64) -> Int { (1000.0 * metres).round().to_int_clamped() }
