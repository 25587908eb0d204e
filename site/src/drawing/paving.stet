// The streets.
import ../geometry/point { direction }
import ../growth/labels { routes_of }
import ../growth/weave { Route }
import ../rules/road { Kind, Road }
import ./ink { Ink, Layer }

// From the bottom up. The rim goes over the avenues, to hide their ends.
const order: List<Kind> = [
  :side_street, :country_road, :avenue, :bridge, :quay, :boulevard, :roundabout,
]

// Every street's edge is drawn before any paving, which then opens up the junctions.
pub fn streets(roads: [Road]) -> List<Layer> {
  routes = routes_of(roads)
  var casings = List<Layer>(), pavings = List<Layer>()
  for kind in order {
    path = path_of(routes.filter(route => route.street.kind == kind))
    casings.push(Layer { ink: casing_of(kind), path, width: 2.0 * kind.half_width + 0.7 })
    pavings.push(Layer { ink: paving_of(kind), path, width: 2.0 * kind.half_width - 0.5 })
  }

  parapets = routes.filter(route => route.street.kind == :bridge).map(parapets_of).join("")
  [Layer { ink: :parapet, path: parapets }] + casings + pavings
}

expect Kind.all.all(kind => order.has(kind))

// An avenue may end at a narrower street, so its ends are square where the rest are round.
table casing_of(kind: Kind) -> Ink {
  :avenue => :avenue_casing
  _       => :casing
}

table paving_of(kind: Kind) -> Ink {
  :avenue                      => :avenue_paving
  :roundabout or :country_road => :road_paving
  _                            => :paving
}

pub fn path_of(routes: [Route]) -> Text {
  routes
    .map(route => {
      is_ring = route.points.first() == route.points.last()
      if is_ring { ink.shape(route.points) } else { ink.line(route.points) }
    })
    .join("")
}

// A heavy line along each side of a bridge, which splays out at the banks.
fn parapets_of(bridge: Route) -> Text {
  [from, .., to] = bridge.points else return ""
  along = direction(from, to)
  [1.0, -1.0]
    .map(side => {
      out = along.perpendicular() * side
      (start, end) = (from + along * 11.0 + out * 6.5, to - along * 11.0 + out * 6.5)
      ink.line([start + (out - along) * 3.5, start, end, end + (out + along) * 3.5])
    })
    .join("")
}
