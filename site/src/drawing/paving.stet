// The streets.
import ../geometry/point { Point, direction }
import ../growth/routes { Route, routes_of }
import ../rules/road { Kind, Road }
import ./corners { with_corners }
import ./ink { Layer }

// From the bottom up. The rim goes over the avenues, to hide their ends.
const order: List<Kind> = [
  :side_street, :country_road, :avenue, :bridge, :quay, :boulevard, :roundabout,
]

// Every street's edge is drawn before any paving, which then opens up the junctions.
pub fn streets(roads: [Road]) -> List<Layer> {
  routes = with_corners(routes_of(roads), roads)
  var casings = List<Layer>(), pavings = List<Layer>()
  for kind in order {
    path = path_of(routes.filter(route => route.street.kind == kind))
    casings.push(Layer { ink: :casing, path, street: kind, width: 2.0 * kind.half_width + 0.7 })
    pavings.push(Layer { ink: :paving, path, street: kind, width: 2.0 * kind.half_width - 0.5 })
  }

  parapets = routes.filter(route => route.street.kind == :bridge).map(parapets_of).join("")
  [Layer { ink: :parapet, path: parapets }] + casings + pavings
}

expect Kind.all.all(kind => order.has(kind))

pub fn path_of(routes: [Route]) -> Text { routes.map(it => line_or_ring(it.points)).join("") }

fn line_or_ring(points: [Point]) -> Text {
  if points.first() == points.last() { ink.shape(points) } else { ink.line(points) }
}

// A heavy line along each side of a bridge, which splays out at the banks.
fn parapets_of(bridge: Route) -> Text {
  [from, .., to] = bridge.points else return ""
  parapet(from, to) + parapet(to, from)
}

fn parapet(from: Point, to: Point) -> Text {
  along = direction(from, to)
  out = along.perpendicular()
  (start, end) = (from + along * 11.0 + out * 6.5, to - along * 11.0 + out * 6.5)
  ink.line([start + (out - along) * 3.5, start, end, end + (out + along) * 3.5])
}
