// The finished plan, as layers of ink from the bottom up.
import ../growth/plan { Plan }
import ../growth/terrain { Terrain }
import ../rules/road { Kind, Road }
import ./buildings
import ./ink { Ink, Layer }
import ./landscape

pub data Drawing { layers: List<Layer> }

pub fn draw(plan: Plan, terrain: Terrain, seed: u32) -> Drawing {
  ground =
    [landscape.hills(terrain, seed), landscape.woods(terrain, seed)] + landscape.water(terrain)
  town = buildings.blocks(plan.town.blocks, seed) + streets(plan.town.network.roads)
  Drawing { layers: ground + town }
}

// Every street's edge is drawn before any paving, which then opens up the junctions.
fn streets(roads: [Road]) -> List<Layer> {
  var casings = List<Layer>(), pavings = List<Layer>()
  for kind in Kind.all {
    path = path_of(roads.filter(road => road.street.kind == kind))
    casings.push(Layer { ink: :casing, path, width: 2.0 * kind.half_width + 0.7 })
    pavings.push(Layer { ink: paving_of(kind), path, width: 2.0 * kind.half_width - 0.5 })
  }

  casings + pavings.sorted_by(layer => layer.ink != :paving)
}

table paving_of(kind: Kind) -> Ink {
  :side_street or :quay or :boulevard => :paving
  _                                   => :avenue_paving
}

pub fn path_of(roads: [Road]) -> Text {
  roads.map(road => ink.line([road.from.point(), road.to.point()])).join("")
}
