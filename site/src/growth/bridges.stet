// Bridges the river where the detours are longest.
import graph
import ../design { Design }
import ../geometry/point { Point, crossing, direction, distance }
import ../geometry/polyline
import ../rules/road { Road }
import ../rules/sheet { Spot }
import ./junctions { ends_at, junctions_of }
import ./terrain { Terrain, quay_setback, quay_slack }

// A bridge isn't worth building for a shorter detour than this, in metres.
pub const least_detour = 200

// `detour` is the metres by road between its ends before it was built, or none if there was no way.
pub data Bridge { from: Spot, to: Spot, detour: Int? }

// A place where a bridge could go.
pub data Crossing { from: Spot, to: Spot }

// Wherever a street comes down to a quay, and there's another quay straight across the river. Those
// nearest the middle of the town come first.
pub fn crossings_of(roads: [Road], design: Design, terrain: Terrain) -> List<Crossing> {
  // Every street's end on a quay is tried, and nowhere else is.
  claim if not terrain.river.is_empty() and quay_of(roads) returns spots {
    every from: Spot {
      if is_street_end_on_quay(from, roads)
          and landing(from, spots, design, terrain) returns some(to)
          and is_clear(from, to, roads) {
        result.has(Crossing { from, to })
      }
    }
  }

  claim every it in result {
    is_street_end_on_quay(it.from, roads) and is_on_quay(it.to, roads)
  }

  if terrain.river.is_empty() { return [] }

  quay = quay_of(roads)
  var crossings = List<Crossing>()
  for from, legs in quay {
    invariant every spot, count in quay {
      if not _rest.has(spot)
          and count >= 3
          and landing(spot, quay, design, terrain) returns some(end)
          and is_clear(spot, end, roads) {
        crossings.has(Crossing { from: spot, to: end })
      }
    }

    if legs < 3 { continue }

    to = landing(from, quay, design, terrain) else continue
    if is_clear(from, to, roads) { crossings.push(Crossing { from, to }) }
  }

  var middle = Point.zero()
  for place in crossings { middle += place.from.point() / F64(crossings.size) }
  crossings.sorted_by(place => distance(place.from.point(), middle).ordered_bits())
}

spec fn is_on_quay(spot: Spot, roads: [Road]) -> Bool {
  any road in roads {
    road.street.kind == :quay and (road.from == spot or road.to == spot)
  }
}

spec fn is_street_end_on_quay(spot: Spot, roads: [Road]) -> Bool {
  is_on_quay(spot, roads) and ends_at(spot, roads) >= 3
}

// How many roads meet at each spot on a quay.
fn quay_of(roads: [Road]) -> Map<Spot, Int> {
  claim every spot: Spot {
    result.get(spot) == if is_on_quay(spot, roads) { some(ends_at(spot, roads)) } else { none }
  }

  var quay = Map<Spot, Int>()
  for spot, legs in junctions_of(roads) {
    if legs.any(leg => roads[leg.road].street.kind == :quay) { quay[spot] = legs.size }
  }

  quay
}

// The spot on a quay that's straight across the river, if this one is on its bank.
fn landing(from: Spot, quay: Map<Spot, Int>, design: Design, terrain: Terrain) -> Spot? {
  claim if result is some(to) { quay.has(to) }

  usual_span = F64(design.river_width) + 2.0 * quay_setback
  midstream = polyline.nearest(terrain.river, from.point())
  if distance(from.point(), midstream) > usual_span / 2.0 + quay_slack { return none }

  // A bridge may be a little askew, if it then lands at the end of another street.
  opposite = from.point() + direction(from.point(), midstream) * usual_span
  to = try quay.keys().min_by(spot => {
    bonus = if quay.get(spot) is some(legs) and legs >= 3 { 12.0 } else { 0.0 }
    (distance(spot.point(), opposite) - bonus).ordered_bits()
  })

  if distance(to.point(), opposite) < 20.0 { to } else { none }
}

// Whether a straight road between these spots would meet no other, except at its ends.
pub fn is_clear(from: Spot, to: Spot, roads: [Road]) -> Bool {
  roads.all(road => {
    shares_end = road.from == from or road.from == to or road.to == from or road.to == to
    shares_end or crossing(from.point(), to.point(), road.from.point(), road.to.point()) is none
  })
}

// The bridge that would save the longest detour, if any is worth building.
pub fn next_bridge(crossings: [Crossing], roads: [Road]) -> Bridge? {
  longest_way_round(crossings, roads, Ways(roads))
}

fn longest_way_round(crossings: [Crossing], roads: [Road], ways: Ways) -> Bridge? {
  claim if result is some(best) {
    crossings.has(Crossing { from: best.from, to: best.to })
      and is_clear(best.from, best.to, roads)
      and best.detour == ways.between(best.from, best.to)
      and not is_under(best.detour, least_detour)
  }

  // No place that's still clear is passed over for one with a shorter way round.
  claim every place in crossings {
    if is_clear(place.from, place.to, roads) and ways.between(place.from, place.to) returns detour {
      match result {
        none => is_under(detour, least_detour)
        some(best) => if best.detour is some(metres) { is_under(detour, metres + 1) }
      }
    }
  }

  most_needed(measured(crossings, roads, ways))
}

// A bridge for each crossing that no road is in the way of.
fn measured(crossings: [Crossing], roads: [Road], ways: Ways) -> List<Bridge> {
  claim every it in result {
    crossings.has(Crossing { from: it.from, to: it.to })
      and is_clear(it.from, it.to, roads)
      and it.detour == ways.between(it.from, it.to)
  }

  claim every place in crossings {
    if is_clear(place.from, place.to, roads) and ways.between(place.from, place.to) returns detour {
      result.has(Bridge { from: place.from, to: place.to, detour })
    }
  }

  var bridges = List<Bridge>()
  for place in crossings {
    (from, to) = (place.from, place.to)
    if is_clear(from, to, roads) {
      bridges.push(Bridge { from, to, detour: ways.between(from, to) })
    }
  }

  bridges
}

spec fn is_under(detour: Int?, metres: Int) -> Bool { detour is some(it) and it < metres }

// Having no way round at all is the longest detour of any. A tie goes to the first.
fn most_needed(candidates: [Bridge]) -> Bridge? {
  claim (result is none)
    == (every it in candidates { it.detour is some(metres) and metres < least_detour })
  claim if result is some(best) {
    candidates.has(best) and (every it in candidates { not is_longer(it.detour, best.detour) })
  }

  claim if result is some(best) { not is_under(best.detour, least_detour) }

  var best: Bridge? = none
  for candidate in candidates {
    if is_longer(candidate.detour, if best is some(it) { it.detour } else { least_detour - 1 }) {
      best = candidate
    }
  }

  best
}

table is_longer(detour: Int?, other: Int?) -> Bool {
  _       | none    => false
  none    | some(_) => true
  some(a) | some(b) => a > b
}

// The roads as a graph, whose nodes are numbered spots.
type Ways { numbers: Map<Spot, Int>, network: graph.Network, centimetres: List<u32> }

fn Ways.new(roads: [Road]) -> Ways {
  var numbers = Map<Spot, Int>()
  for spot, _ in junctions_of(roads) { numbers[spot] = numbers.size }

  pairs = roads.map(road => (number_of(numbers, road.from), number_of(numbers, road.to)))
  network = graph.Network.undirected(numbers.size, pairs) else panic("every end was numbered")
  centimetres = roads.map(road => u32((road.length() * 100.0).round().to_int_clamped(1, 200_000)))
  Ways { numbers, network, centimetres }
}

// The metres by the shortest way, if there is one.
fn Ways.between(self, from: Spot, to: Spot) -> Int? {
  way = @network.shortest_path(number_of(@numbers, from), number_of(@numbers, to), @centimetres)
  way.map(path => (path.cost + 50) / 100)
}

fn number_of(numbers: Map<Spot, Int>, spot: Spot) -> Int {
  numbers.get(spot) else panic("no road ends at this spot")
}
