import random
import ../geometry/point { Point, angle_of, distance, point }
import ../geometry/polygon
import ../growth/plan { grow }
import ../growth/terrain { Terrain }
import ../rules/block { Block }
import ../rules/index { index_of }
import ../rules/lot { Lot }
import ../samples { Sample }
import ../tests/helpers/designs { own }
import ../tests/helpers/shapes { gap_to, points, street }
import ./own_names { Sort, Way }
import ./things { townscape_of }

const east = Sort.street(Way { x: 1, y: 0 })

fn plot(x: Int, y: Int, width: Int, height: Int) -> List<Point> {
  points([(x, y), (x + width, y), (x + width, y + height), (x, y + height)])
}

fn homes(names: [OwnName]) -> List<Thing?> {
  indexed = street("High Street", [(100, 100), (300, 100)])
    + street("Low Street", [(100, 130), (300, 130)])
    + street("Bent Lane", [(500, 100), (500, 200), (600, 200)])
    + street("Eel Bridge", [(800, 100), (850, 100)], kind: :bridge)
  roads = indexed + street("Hidden Row", [(100, 300), (110, 300)])
  lots = [100, 110].map(x => Lot { outline: plot(x, 600, 10, 20), front: 0, road: 0 })
  blocks = [
    Block { outline: plot(100, 600, 20, 20), use: :built(lots) },
    Block { outline: plot(500, 600, 20, 20), use: :park(:set_aside) },
    Block { outline: plot(900, 600, 21, 19), use: :park(:too_small) },
  ]
  index = index_of(indexed, Map())
  found = homes_of(names, Townscape { roads, blocks, index })
  List.filled_by(names.size, i => copy found.get(i))
}

fn home(x: Int, y: Int, sort: Sort) -> Thing? { homes([own("Mine", x, y, sort)])[0] }

test "a name goes as far as its sort may, and no further" {
  expect home(200, 60, east) == :street("High Street") and home(200, 59, east) is none
  expect home(820, 250, :bridge) == :street("Eel Bridge") and home(820, 251, :bridge) is none
  expect home(670, 610, :park) == :park(1) and home(671, 610, :park) is none
  expect home(160, 610, :lot) == :lot(0, 1) and home(161, 610, :lot) is none
}

test "a name takes no other sort of thing, no small park and no street that isn't indexed" {
  expect home(820, 100, east) is none and home(200, 100, :bridge) is none
  expect home(110, 610, :park) is none and home(510, 610, :lot) is none
  expect home(910, 610, :park) is none and home(105, 300, east) is none
}

test "a street needs a stretch that's both near and within 45 degrees" {
  expect home(200, 100, :street(Way { x: -100, y: 100 })) == :street("High Street")
  expect home(200, 100, :street(Way { x: -100, y: 101 })) is none
  expect home(500, 160, east) == :street("Bent Lane") and home(500, 159, east) is none
}

test "the closest pair is settled first, and a tie goes to the older name" {
  (high, low) = (Thing.street("High Street"), Thing.street("Low Street"))
  expect homes([own("A", 200, 110, east), own("B", 200, 95, east)]) == [low, high]
  expect homes([own("A", 200, 80, east), own("B", 200, 110, east)]) == [none, high]
  expect homes([own("A", 250, 90, east), own("B", 150, 110, east)]) == [high, low]
  expect homes([own("A", 501, 601, :park), own("B", 510, 610, :park)]) == [:park(1), none]
}

// A plain model of what a name may take, in metres and degrees.
fn plain_gap(name: OwnName, thing: Thing, town: Townscape) -> F64? {
  at = name.anchor.at.point()
  if thing is :street(called) {
    roads = town.roads.filter(it => it.street.name == called)
    is_bridge = roads[0].street.kind == :bridge
    gaps = match name.anchor.sort {
      :bridge if is_bridge => roads.map(it => gap_to(it, at)).filter(gap => gap <= 150.0)
      :street(way) if not is_bridge => {
        alike = roads.filter(it => {
          turn = angle_of(it.to.point() - it.from.point()) - angle_of(point(F64(way.x), F64(way.y)))
          not 45.0 < turn.to_degrees().abs() % 180.0 < 135.0
        })

        alike.map(it => gap_to(it, at)).filter(gap => gap <= 40.0)
      }
      else => []
    }

    return gaps.min_by(it => it.ordered_bits())
  }

  outline = town.outline_of(thing)
  is_inside = polygon.contains(outline, at)
  gap = if is_inside { 0.0 } else { distance(at, polygon.nearest_on_edge(outline, at)) }
  may_take = match (name.anchor.sort, thing) {
    (:park, :park(_)) => gap <= 150.0 and polygon.area(outline) >= 400.0
    (:lot, :lot(_, _)) => gap <= 40.0
    else => false
  }

  if may_take { gap } else { none }
}

fn plain_homes(names: [OwnName], town: Townscape) -> Map<Int, Thing> {
  var all = town.index.map(it => Thing.street(it.name))
  for i, block in town.blocks {
    if block.use is :park(_) { all.push(:park(i)) }
    for number, _ in block.lots() { all.push(:lot(i, number)) }
  }

  var left = List<(F64, Int, Thing)>(), found = Map<Int, Thing>()
  for i, name in names {
    for thing in all {
      left.push((plain_gap(name, thing, town) else continue, i, thing))
    }
  }

  while copy left.min_by(it => (it.0.round_to(3).ordered_bits(), it.1)) is some((_, name, thing)) {
    found[name] = thing
    left.retain(it => it.1 != name and it.2 != thing)
  }

  found
}

test "a crowd of names goes where a plain reading of the rule puts it" {
  design = each(Sample.all).design()
  grown = grow(design, Terrain(design)).town
  town = townscape_of(grown)
  var rng = random.new(u64(design.seed))
  names = List.filled_by(100, i => {
    way = Way { x: i32(rng.below(2001) - 1000), y: i32(1 + rng.below(1000)) }
    sorts: List<Sort> = [:street(way), :street(way), :bridge, :park, :lot]
    own("Name {i}", 500 + rng.below(300), 300 + rng.below(300), sorts[i % 5])
  })

  found = homes_of(names, town)
  expect 10 < found.size < 100 and found == plain_homes(names, town)
}
