// Roads through the countryside, which join districts that lie apart, or leave the sheet.
import extra/perlin { Noise }
import ../geometry/point { Point, crossing, direction, distance, heading }
import ../geometry/polygon
import ../geometry/polyline
import ../rules/network { Network }
import ../rules/road { Kind, Road }
import ../rules/sheet { Spot, is_on_sheet }
import ./bridges { is_clear }
import ./junctions { junctions_of }
import ./terrain { Terrain, quay_setback }

// The shortest straight way from the network's rims to a district that it doesn't reach yet.
pub fn next_link(roads: [Road]) -> (Spot, Spot)? {
  link_from(rim_spots(Network(roads).roads), roads)
}

// A hollow has no rim, so the way to a district in one may start from any street.
pub fn next_inner_link(roads: [Road]) -> (Spot, Spot)? {
  link_from(junctions_of(Network(roads).roads).keys(), roads)
}

fn link_from(reached: [Spot], roads: [Road]) -> (Spot, Spot)? {
  links = rim_spots(roads).filter(spot => not reached.has(spot)).filter_map(to => {
    reached.min_by(from => gap(from, to)).map(from => (from, to))
  })

  links
    .sorted_by(((from, to)) => gap(from, to))
    .first_where(((from, to)) => is_clear(from, to, roads))
}

fn rim_spots(roads: [Road]) -> List<Spot> {
  roads.filter(road => road.street.kind is :quay | :boulevard).map(road => road.from)
}

// The square of the distance, which sorts in the same order.
fn gap(a: Spot, b: Spot) -> Int { (a.x - b.x).pow(2) + (a.y - b.y).pow(2) }

pub data Stretch { kind: Kind, from: Spot, to: Spot }

// A link is drafted as a bridge from the first water that it nears to the last, and a country road
// elsewhere. `pieces_of` then has the last word on that bridge.
pub fn stretches_of(from: Spot, to: Spot, terrain: Terrain) -> List<Stretch> {
  way = polyline.resample([from.point(), to.point()], 4.0)
  if way.all(at => terrain.dryness.at(at) > Kind.country_road.half_width) {
    return [Stretch { kind: :country_road, from, to }]
  }

  banks = way.filter(at => terrain.dryness.at(at) < quay_setback)
  start = landing(banks[0], from)
  end = landing(banks[banks.size - 1], to)
  [
    Stretch { kind: :country_road, from, to: start },
    Stretch { kind: :bridge, from: start, to: end },
    Stretch { kind: :country_road, from: end, to },
  ].filter(it => it.from != it.to)
}

// A bridge goes all the way to the town, if that's too near to need a road between.
fn landing(bank: Point, town: Spot) -> Spot {
  if distance(bank, town.point()) < 25.0 { town } else { Spot.near(bank) }
}

// The metres that a bridge may run at a stretch with no water under it.
const longest_dry_run = 60.0

// What to build where a bridge was drafted. That's the same bridge, unless it's dry for too long or
// all the way. It then lands as far from the water as a quay does, and a country road goes on.
pub fn pieces_of(from: Spot, to: Spot, terrain: Terrain) -> List<Stretch> {
  length = distance(from.point(), to.point())
  along = direction(from.point(), to.point())
  var pieces = List<Stretch>(), reached = from
  for (first, last) in wet_runs(from.point(), along, length, terrain) {
    var (start, end) = (from, to)
    if first > longest_dry_run {
      start = Spot.near(from.point() + along * (first - quay_setback))
    }

    if length - last > longest_dry_run {
      end = Spot.near(from.point() + along * (last + quay_setback))
    }

    pieces.push(Stretch { kind: :country_road, from: reached, to: start })
    pieces.push(Stretch { kind: :bridge, from: start, to: end })
    reached = end
  }

  pieces.push(Stretch { kind: :country_road, from: reached, to })
  pieces.filter(it => it.from != it.to)
}

// How far along a bridge the water under its paving starts and ends, without the short dry runs.
fn wet_runs(start: Point, along: Point, length: F64, terrain: Terrain) -> List<(F64, F64)> {
  across = along.perpendicular() * Kind.bridge.half_width

  // It's far quicker to look at just a strip of the water, twice as wide as the bridge.
  strip = terrain.water.map(outline => {
    polygon.clip(polygon.clip(outline, start - across * 2.0, across), start + across * 2.0, -across)
  })

  var runs = List<(F64, F64)>()
  for tenths in 0..=(length * 10.0).to_int_clamped() {
    metres = F64(tenths) / 10.0
    middle = start + along * metres
    if not touches(strip, middle - across, middle + across) { continue }

    if runs.last() is some((_, last)) and metres - last <= longest_dry_run {
      runs[runs.size - 1].1 = metres
    } else {
      runs.push((metres, metres))
    }
  }

  runs
}

fn touches(water: [List<Point>], from: Point, to: Point) -> Bool {
  for outline in water {
    for i in 0..outline.size {
      (a, b) = polygon.side(outline, i)
      if crossing(from, to, a, b) is not none { return true }
    }
  }

  water.count(outline => polygon.contains(outline, from)) % 2 == 1
}

// The metres that roads out of town keep between them.
const exit_spacing = 230.0
const exit_stride = 14.0

// Some of the avenues that end at a boulevard carry on to the edge of the sheet.
pub fn ways_out(roads: [Road], terrain: Terrain, seed: u32) -> List<List<Spot>> {
  var ways = List<List<Spot>>()
  for gate, legs in junctions_of(roads) {
    avenue = legs.first_where(leg => roads[leg.road].street.kind == :avenue) else continue
    if not legs.any(leg => roads[leg.road].street.kind == :boulevard) { continue }

    forward = -avenue.span(roads).normalize_or_zero()
    way = way_out(gate, forward, roads, terrain, seed) else continue
    if ways.all(other => are_apart(way, other)) { ways.push(way) }
  }

  ways
}

fn are_apart(a: [Spot], b: [Spot]) -> Bool {
  a.all(one => b.all(other => distance(one.point(), other.point()) > exit_spacing))
}

// The road winds away from the town, and is given up if it turns back, or meets water or a road.
fn way_out(gate: Spot, start: Point, roads: [Road], terrain: Terrain, seed: u32) -> List<Spot>? {
  winding = Noise { grid_spacing: 150.0, seed: u64(seed) + 4 }
  var way: List<Spot> = [gate]
  var at = gate.point(), forward = start
  while is_on_sheet(at) {
    at += forward * exit_stride
    (last, next) = (way[way.size - 1], Spot.near(at))
    is_in_country = terrain.townness.at(at) < -6.0 and terrain.dryness.at(at) > 16.0
    if way.size > 60
        or forward.dot(start) <= 0.0
        or not (is_in_country and is_clear(last, next, roads)) {
      return none
    }

    if next != last { way.push(next) }
    turned = forward.rotate(heading(0.17 * winding.sample(at.x, at.y)))
    forward = (turned - terrain.townness.slope(at) * 0.14).normalize_or_zero()
  }

  way
}
