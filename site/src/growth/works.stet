// Builds a town's streets, bridges and country roads.
import ../design { Design }
import ../geometry/point { Point }
import ../rules/network { Network }
import ../rules/road { Kind, Road, Street }
import ../rules/sheet { Spot }
import ./bridges { Bridge, Crossing, crossings_of, next_bridge }
import ./country { Stretch }
import ./enclaves { Enclaves, enclaves_in }
import ./junctions { without_dead_ends }
import ./names { Namer }
import ./rim
import ./routes { Route }
import ./streets { trace_streets }
import ./terrain { Terrain }
import ./trace { Trace }
import ./weave { weave }

// `network` is the `draft` once it has been mended. Its bridges are by their names, in the order
// that they were built.
pub data Roadworks { draft: Network, network: Network, bridges: Map<Text, Bridge> }

type Works { namer: Namer, roads: List<Road> = [], bridges: Map<Text, Bridge> = Map() }
  // The namer knows every name that's in use, so it never gives one to a second street.
  claim every road in @roads { @namer.given.has(road.street.name) }
  claim every name, _ in @bridges { @namer.given.has(name) }

// The names, squares and lots of saved towns follow from the order in which the draft is made. So
// its faults are mended afterwards, without disturbing the rest.
pub fn build_roads(design: Design, terrain: Terrain) -> Roadworks {
  var works = Works { namer: Namer(design.seed) }
  districts = rim.districts(terrain)
  works.lay_streets(districts, design, terrain)
  crossings = crossings_of(works.roads, design, terrain)
  works.join_districts(crossings, terrain)
  works.add_bridges(crossings, design.bridges)
  for way in country.ways_out(works.roads, terrain, design.seed) {
    _ = works.build(:country_road, way)
  }

  draft = Network(works.roads)
  if works.mend_bridges(design.bridges, terrain) { works.add_bridges(crossings, design.bridges) }
  if enclaves_in(districts, draft.roads, design) is some(it) { works.build_enclaves(it, design) }
  Roadworks { draft, network: Network(works.roads), bridges: works.bridges }
}

fn Works.lay_streets(edit self, districts: [List<Point>], design: Design, terrain: Terrain) {
  rims = districts.flat_map(district => rim.rim_of(district, terrain))
  routes = named(rims + trace_streets(design, terrain, rims), edit @namer)
  @roads.extend(without_dead_ends(weave(routes)))
}

// Makes each trace a street, with a name that no other has.
fn named(traces: [Trace], edit namer: Namer) -> List<Route> {
  claim result.size == traces.size
  claim every later in 0..result.size {
    every earlier in 0..later { result[earlier].street.name != result[later].street.name }
  }

  claim every route in result { namer.given.has(route.street.name) }
  claim every name in old namer.given { namer.given.has(name) }

  var routes = List<Route>()
  for trace in traces {
    routes.push(Route { street: namer.name(trace), points: trace.points })
  }

  routes
}

// The bridges that hold the town together are built however few were asked for.
fn Works.join_districts(edit self, crossings: [Crossing], terrain: Terrain) {
  while next_bridge(crossings, @roads) is some(bridge) and bridge.detour is none {
    @build_bridge(bridge)
  }

  while country.next_link(@roads) is some((from, to)) { @build_link(from, to, terrain) }
}

// Any streets that were drafted there met no others, and had no rim, so they're traced afresh.
fn Works.build_enclaves(edit self, enclaves: Enclaves, design: Design) {
  @roads = Network(@roads).roads
  @lay_streets(enclaves.districts, design, enclaves.terrain)
  while country.next_inner_link(@roads) is some((from, to)) {
    @build_link(from, to, enclaves.terrain)
  }
}

fn Works.add_bridges(edit self, crossings: [Crossing], wanted: Int) {
  while @bridges.size < wanted and next_bridge(crossings, @roads) is some(bridge) {
    @build_bridge(bridge)
  }
}

// Makes country roads of the bridges' dry parts. If that leaves more bridges than were wanted, the
// last of those that only save a detour are taken down. Returns whether anything has changed.
fn Works.mend_bridges(edit self, wanted: Int, terrain: Terrain) -> Bool {
  drafted = replace(edit @bridges, Map())
  for name, bridge in drafted {
    pieces = country.pieces_of(bridge.from, bridge.to, terrain)
    if bridge.detour is not none and @bridges.size >= wanted {
      @roads.retain(road => road.street.name != name)
    } else if pieces is [only] and only.kind == :bridge {
      @bridges[name] = bridge
    } else {
      @rebuild_bridge(name, pieces)
    }
  }

  @bridges != drafted
}

// The first piece that's a bridge keeps the name.
fn Works.rebuild_bridge(edit self, name: Text, pieces: [Stretch]) {
  proved require @namer.given.has(name)
  claim every earlier in old @namer.given { @namer.given.has(earlier) }

  @roads.retain(road => road.street.name != name)
  for piece in pieces {
    if piece.kind == :bridge and not @bridges.has(name) {
      @roads.push(Road { from: piece.from, to: piece.to, street: Street { name, kind: :bridge } })
      @bridges[name] = Bridge { from: piece.from, to: piece.to, detour: none }
    } else {
      @build_stretch(piece)
    }
  }
}

fn Works.build_link(edit self, from: Spot, to: Spot, terrain: Terrain) {
  for stretch in country.stretches_of(from, to, terrain) { @build_stretch(stretch) }
}

fn Works.build_stretch(edit self, stretch: Stretch) {
  claim every name in old @namer.given { @namer.given.has(name) }

  if stretch.kind == :bridge {
    @build_bridge(Bridge { from: stretch.from, to: stretch.to, detour: none })
  } else {
    _ = @build(stretch.kind, [stretch.from, stretch.to])
  }
}

fn Works.build_bridge(edit self, bridge: Bridge) {
  claim @bridges.size == (old @bridges).size + 1
  claim every earlier in old @namer.given { @namer.given.has(earlier) }

  name = @build(:bridge, [bridge.from, bridge.to])
  @bridges[name] = bridge
}

// Adds a street that meets no other on its way, and returns its name.
fn Works.build(edit self, kind: Kind, stops: [Spot]) -> Text {
  // The new roads have this name, and none of the others has.
  claim @roads.starts_with(old @roads)
  claim every i, road in @roads { (road.street.name == result) == (i >= (old @roads).size) }
  claim @namer.given.has(result) and not @bridges.has(result) and identical(@bridges, old @bridges)
  claim every name in old @namer.given { @namer.given.has(name) }

  street = @namer.name(Trace { kind, points: stops.map(stop => stop.point()) })
  for i in 1..stops.size {
    @roads.push(Road { from: stops[i - 1], to: stops[i], street })
  }

  street.name
}
