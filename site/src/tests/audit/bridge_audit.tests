// Checks a town's bridges, without the code that finds crossings or measures detours.
import ../../design { Design }
import ../../geometry/point { crossing, direction, distance }
import ../../geometry/polyline
import ../../growth/bridges { Bridge }
import ../../growth/plan { Plan, grow }
import ../../growth/terrain { Terrain }
import ../../rules/road { Road }
import ../../rules/sheet { Spot }
import ../helpers/designs { grid, places }
import ../helpers/shapes { place }

// Takes the bridges away, and asks of each in turn whether it was the one to build.
pub fn bridge_faults(plan: Plan, design: Design, terrain: Terrain) -> List<Text> {
  all_roads = plan.town.network.roads
  spans = all_roads.filter(road => road.street.kind == :bridge)
  if spans.size != plan.bridges.size { return ["the bridges that are listed aren't those built"] }

  var roads = all_roads.filter(road => road.street.kind != :bridge)
  facings = facings_of(roads, design, terrain)
  var found = List<Text>(), built = 0
  for name, bridge in plan.bridges {
    span = spans.first_where(
      it => (it.street.name, it.from, it.to) == (name, bridge.from, bridge.to)
    ) else return ["{name} isn't where it's said to be"]

    if not is_truly_measured(bridge, roads) { found.push("{name} has the wrong detour") }
    if bridge.detour is some(metres) {
      if metres < 200 or built >= design.bridges { found.push("{name} isn't needed") }
      found.extend(passed_over(facings, roads, F64(metres)))
    }

    roads.push(span)
    built += 1
  }

  if built < design.bridges { found.extend(passed_over(facings, roads, 200.0)) }
  found
}

fn is_truly_measured(bridge: Bridge, roads: [Road]) -> Bool {
  way_round = metres_from(bridge.from, roads).get(bridge.to) else return bridge.detour is none
  bridge.detour is some(metres) and way_round.is_near(F64(metres), 1.0)
}

// A street's end on one quay, and every spot on the other where its bridge might land.
data Facing { from: Spot, landings: List<Spot> }

// Only those places where the other quay is squarely opposite, so that there's no doubt.
fn facings_of(roads: [Road], design: Design, terrain: Terrain) -> List<Facing> {
  if terrain.river.is_empty() { return [] }

  streets = roads.filter(road => road.street.kind != :country_road)
  quays = streets.filter(road => road.street.kind == :quay)
  spots = Set.of(quays.flat_map(road => [road.from, road.to])).into_list()
  half_span = F64(design.river_width) / 2.0 + 11.0
  spots.filter_map(from => {
    if streets.count(road => road.from == from or road.to == from) < 3 { return none }

    at = from.point()
    midstream = polyline.nearest(terrain.river, at)
    opposite = at + direction(at, midstream) * 2.0 * half_span
    is_square = spots.any(to => distance(to.point(), opposite) < 7.9)
    if not (is_square and distance(at, midstream) < half_span + 8.9) { return none }
    Facing { from, landings: spots.filter(to => distance(to.point(), opposite) < 20.1) }
  })
}

// The places with a longer way round than this, wherever their bridge would land.
fn passed_over(facings: [Facing], roads: [Road], metres: F64) -> List<Text> {
  facings.filter_map(it => {
    known = metres_from(it.from, roads)
    is_better = it.landings.all(to => {
      (known.get(to) else F64.infinity()) > metres + 1.0 and is_open(it.from, to, roads)
    })

    if is_better { "a crossing at {place(it.from.point())} is passed over" } else { none }
  })
}

fn is_open(from: Spot, to: Spot, roads: [Road]) -> Bool {
  roads.all(road => {
    [from, to].any(end => road.from == end or road.to == end)
      or crossing(from.point(), to.point(), road.from.point(), road.to.point()) is none
  })
}

// How far it is to each spot that can be reached, by trying every road until no way gets shorter.
fn metres_from(start: Spot, roads: [Road]) -> Map<Spot, F64> {
  var known = Map<Spot, F64>(), is_settled = false
  known[start] = 0.0
  steps = roads.map(it => (it.from, it.to)) + roads.reversed().map(it => (it.to, it.from))
  while not is_settled {
    is_settled = true
    for (from, to) in steps {
      total = (known.get(from) else continue) + distance(from.point(), to.point())
      if total < (known.get(to) else F64.infinity()) { (known[to], is_settled) = (total, false) }
    }
  }

  known
}

const river_town = Design {
  markers: [grid(600, 450, reach: 300)],
  river: places([(600, 0), (600, 900)]),
  bridges: 2,
}

// Judges the town of one design as if it were that of another.
fn faults_as(design: Design) -> List<Text> {
  bridge_faults(grow(river_town, Terrain(river_town)), design, Terrain(design))
}

test "the audit notices too few bridges, and too many" {
  expect faults_as(river_town) == []
  expect faults_as(Design { ..river_town, bridges: 3 }).any(it => it.ends_with("is passed over"))
  expect faults_as(Design { ..river_town, bridges: 1 }).count(it => it.ends_with("needed")) == 1
}
