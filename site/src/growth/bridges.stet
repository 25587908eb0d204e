// Bridges the river where the detours are longest.
import graph
import ../design { Design }
import ../geometry/point { Point, crossing, direction, distance }
import ../geometry/polyline
import ../rules/road { Road }
import ../rules/sheet { Spot }
import ./junctions { junctions_of }
import ./terrain { Terrain, quay_setback, quay_slack }

// A bridge isn't worth building for a shorter detour than this, in metres.
pub const least_detour = 200

// `detour` is the metres by road between its ends before it was built, or none if there was no way.
pub data Bridge { from: Spot, to: Spot, detour: Int? }

// A place where a bridge could go.
pub data Crossing { from: Spot, to: Spot }

// Wherever a street comes down to a quay, and there's another quay straight across the river. Those
// nearest the middle of the town come first.
pub fn crossings_of(roads: [Road], design: Design, terrain: Terrain) -> List<Crossing> {
  if terrain.river.is_empty() { return [] }

  junctions = junctions_of(roads)
  quay = junctions.filter((_, legs) => legs.any(leg => roads[leg.road].street.kind == :quay))
  usual_span = F64(design.river_width) + 2.0 * quay_setback
  var crossings = List<Crossing>()
  for from, legs in quay {
    midstream = polyline.nearest(terrain.river, from.point())
    if legs.size < 3 or distance(from.point(), midstream) > usual_span / 2.0 + quay_slack {
      continue
    }

    // A bridge may be a little askew, if it then lands at the end of another street.
    opposite = from.point() + direction(from.point(), midstream) * usual_span
    to = quay.keys().min_by(spot => {
      bonus = if junctions.get(spot) is some([_, _, _, ..]) { 12.0 } else { 0.0 }
      (distance(spot.point(), opposite) - bonus).ordered_bits()
    }) else continue

    if distance(to.point(), opposite) < 20.0 and is_clear(from, to, roads) {
      crossings.push(Crossing { from, to })
    }
  }

  var middle = Point.zero()
  for place in crossings { middle += place.from.point() / F64(crossings.size) }
  crossings.sorted_by(place => distance(place.from.point(), middle).ordered_bits())
}

// Whether a straight road between these spots would meet no other, except at its ends.
pub fn is_clear(from: Spot, to: Spot, roads: [Road]) -> Bool {
  roads.all(road => {
    shares_end = road.from == from or road.from == to or road.to == from or road.to == to
    shares_end or crossing(from.point(), to.point(), road.from.point(), road.to.point()) is none
  })
}

// The bridge that would save the longest detour, if any is worth building.
pub fn next_bridge(crossings: [Crossing], roads: [Road]) -> Bridge? {
  candidates = measured(crossings.filter(place => is_clear(place.from, place.to, roads)), roads)
  most_needed(candidates)
}

// Having no way round at all is the longest detour of any. A tie goes to the first.
fn most_needed(candidates: [Bridge]) -> Bridge? {
  claim (result is none)
    == (every it in candidates { it.detour is some(metres) and metres < least_detour })
  claim if result is some(best) {
    candidates.has(best) and (every it in candidates { not is_longer(it.detour, best.detour) })
  }

  var best: Bridge? = none
  for candidate in candidates {
    if is_longer(candidate.detour, if best is some(it) { it.detour } else { least_detour - 1 }) {
      best = candidate
    }
  }

  best
}

table is_longer(detour: Int?, other: Int?) -> Bool {
  _       | none    => false
  none    | some(_) => true
  some(a) | some(b) => a > b
}

fn measured(crossings: [Crossing], roads: [Road]) -> List<Bridge> {
  var numbers = Map<Spot, Int>()
  for spot, _ in junctions_of(roads) { numbers[spot] = numbers.size }

  pairs = roads.map(road => (number_of(numbers, road.from), number_of(numbers, road.to)))
  network = graph.Network.undirected(numbers.size, pairs) else panic("every end was numbered")
  centimetres = roads.map(road => u32((road.length() * 100.0).round().to_int_clamped(1, 200_000)))
  crossings.map(place => {
    way_round = network.shortest_path(
      number_of(numbers, place.from),
      number_of(numbers, place.to),
      centimetres,
    )
    Bridge { from: place.from, to: place.to, detour: way_round.map(path => (path.cost + 50) / 100) }
  })
}

fn number_of(numbers: Map<Spot, Int>, spot: Spot) -> Int {
  numbers.get(spot) else panic("no road ends at this spot")
}
