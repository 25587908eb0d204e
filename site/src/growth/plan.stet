// Grows a town from a design, one stage after another.
import ../design { Design }
import ../rules/network { Network }
import ../rules/town { Town }
import ./junctions { without_dead_ends }
import ./names { Namer }
import ./rim
import ./streets { trace_streets }
import ./terrain { Terrain }
import ./weave { Route, weave }
import ./zoning { sites_of }

pub data Plan { town: Town }

pub fn grow(design: Design, terrain: Terrain) -> Plan {
  var namer = Namer(design.seed)
  rims = rim.districts(terrain).flat_map(district => rim.rim_of(district, terrain))
  traces = rims + trace_streets(design, terrain, rims)
  routes = traces.map(trace => Route { street: namer.name(trace), points: trace.points })
  network = Network(without_dead_ends(weave(routes)))
  sites = sites_of(network.roads, design)
  Plan { town: Town(network, sites, Map(), design.seed) }
}
