// Grows the page's own town from a design, without the person's choices or names.
import ../design { Design }
import ../geometry/point { Point }
import ../rules/index { road_for_each_name }
import ../rules/road { Road }
import ../rules/town { Town }
import ./bridges { Bridge }
import ./labels { Label, labels_of }
import ./routes { routes_of }
import ./terrain { Terrain }
import ./works { Roadworks, build_roads }
import ./zoning { sites_of }

// Labels and bridges are by their streets' names, and bridges are in the order that they were
// built. A street that isn't in the index may have a label too, since a choice can bring it in.
pub data Plan { town: Town, labels: Map<Text, Label>, bridges: Map<Text, Bridge> }

pub fn grow(design: Design, terrain: Terrain) -> Plan {
  Roadworks { draft, network, bridges } = take build_roads(design, terrain)
  sites = sites_of(network.roads, draft.roads, design)
  (kept, added) = kept_and_added(network.roads, draft.roads)
  labels = place_labels(draft.roads, kept, added)
  town = Town(network, sites, index_points(kept + added, labels), design.seed)
  Plan { town, labels, bridges }
}

// The roads that mending left alone, in the draft's order, and those that it built.
fn kept_and_added(roads: [Road], draft: [Road]) -> (List<Road>, List<Road>) {
  (standing, drafted) = (Set.of(roads), Set.of(draft))
  (draft.filter(it => standing.has(it)), roads.filter(it => not drafted.has(it)))
}

// The draft's streets are labelled first, so that mending moves none of their labels.
fn place_labels(draft: [Road], kept: [Road], added: [Road]) -> Map<Text, Label> {
  placed = labels_of(routes_of(draft)).filter((name, _) => kept.any(it => it.street.name == name))
  labels_of(routes_of(added), placed: placed)
}

// Where the index should list each street, which is the middle of its road that's nearest to its
// label. The order of the roads decides between those that are equally near.
fn index_points(roads: [Road], labels: Map<Text, Label>) -> Map<Text, Point> {
  var middles = Map<Text, Point>(), points = Map<Text, Point>()
  for name, label in labels { middles[name] = label.middle() }
  for name, road in road_for_each_name(roads, middles) { points[name] = road.middle() }
  points
}
