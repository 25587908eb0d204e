// Grows a town from a design, one stage after another.
import ../design { Design }
import ../geometry/point { Point }
import ../rules/network { Network }
import ../rules/road { Kind, Road }
import ../rules/sheet { Spot }
import ../rules/town { Town }
import ./bridges { Bridge, crossings_of, next_bridge }
import ./country
import ./junctions { without_dead_ends }
import ./labels { Label, labels_of, routes_of }
import ./names { Namer }
import ./rim
import ./streets { trace_streets }
import ./terrain { Terrain }
import ./trace { Trace }
import ./weave { Route, weave }
import ./zoning { sites_of }

// Labels and bridges are by their streets' names, and bridges are in the order that they were
// built.
pub data Plan { town: Town, labels: Map<Text, Label>, bridges: Map<Text, Bridge> }

type Works { namer: Namer, roads: List<Road> = [], bridges: Map<Text, Bridge> = Map() }
  // The namer knows every name that's in use, so it never gives one to a second street.
  claim every road in @roads { @namer.given.has(road.street.name) }
  claim every name, _ in @bridges { @namer.given.has(name) }

pub fn grow(design: Design, terrain: Terrain) -> Plan {
  var works = Works { namer: Namer(design.seed) }
  works.lay_streets(design, terrain)
  works.join_districts(design, terrain)
  for way in country.ways_out(works.roads, terrain, design.seed) {
    _ = works.build(:country_road, way)
  }

  network = Network(works.roads)
  sites = sites_of(network.roads, design)
  var labels = labels_of(routes_of(network.roads))
  var middles = Map<Text, Point>()
  for name, label in labels { middles[name] = label.middle() }
  town = Town(network, sites, middles, design.seed)
  labels.retain((name, _) => town.index.any(entry => entry.name == name))
  Plan { town, labels, bridges: works.bridges }
}

fn Works.lay_streets(edit self, design: Design, terrain: Terrain) {
  rims = rim.districts(terrain).flat_map(district => rim.rim_of(district, terrain))
  routes = named(rims + trace_streets(design, terrain, rims), edit @namer)
  @roads = without_dead_ends(weave(routes))
}

// Makes each trace a street, with a name that no other has.
fn named(traces: [Trace], edit namer: Namer) -> List<Route> {
  claim result.size == traces.size
  claim every later in 0..result.size {
    every earlier in 0..later { result[earlier].street.name != result[later].street.name }
  }

  claim every route in result { namer.given.has(route.street.name) }
  claim every name in old namer.given { namer.given.has(name) }

  var routes = List<Route>()
  for trace in traces {
    routes.push(Route { street: namer.name(trace), points: trace.points })
  }

  routes
}

// The bridges that hold the town together are built however few were asked for.
fn Works.join_districts(edit self, design: Design, terrain: Terrain) {
  crossings = crossings_of(@roads, design, terrain)
  while next_bridge(crossings, @roads) is some(bridge) and bridge.detour is none {
    @build_bridge(bridge)
  }

  while country.next_link(@roads) is some((from, to)) { @build_link(from, to, terrain) }
  while @bridges.size < design.bridges and next_bridge(crossings, @roads) is some(bridge) {
    @build_bridge(bridge)
  }
}

fn Works.build_link(edit self, from: Spot, to: Spot, terrain: Terrain) {
  for stretch in country.stretches_of(from, to, terrain) {
    if stretch.kind == :bridge {
      @build_bridge(Bridge { from: stretch.from, to: stretch.to, detour: none })
    } else {
      _ = @build(stretch.kind, [stretch.from, stretch.to])
    }
  }
}

fn Works.build_bridge(edit self, bridge: Bridge) {
  claim @bridges.size == (old @bridges).size + 1

  name = @build(:bridge, [bridge.from, bridge.to])
  @bridges[name] = bridge
}

// Adds a street that meets no other on its way, and returns its name.
fn Works.build(edit self, kind: Kind, stops: [Spot]) -> Text {
  // The new roads have this name, and none of the others has.
  claim @roads.starts_with(old @roads)
  claim every i, road in @roads { (road.street.name == result) == (i >= (old @roads).size) }
  claim @namer.given.has(result) and not @bridges.has(result) and identical(@bridges, old @bridges)

  street = @namer.name(Trace { kind, points: stops.map(stop => stop.point()) })
  for i in 1..stops.size {
    @roads.push(Road { from: stops[i - 1], to: stops[i], street })
  }

  street.name
}
