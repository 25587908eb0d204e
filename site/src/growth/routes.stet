// A whole street as one line, which is how it's traced, labelled and paved.
import ../geometry/point { Point }
import ../rules/road { Road, Street }
import ../rules/sheet { Spot }
import ./junctions { junctions_of, legs_from }

// A street from end to end.
pub data Route { street: Street, points: List<Point> }

// Joins roads back into streets. One that's in several pieces has a route for each.
pub fn routes_of(roads: [Road]) -> List<Route> {
  junctions = junctions_of(roads)
  var is_taken = List.filled(roads.size, false)
  var routes = List<Route>()
  for first, road in roads {
    if is_taken[first] { continue }

    is_taken[first] = true
    var stops: List<Spot> = [road.to, road.from]
    for _ in 0..2 {
      while legs_from(junctions, stops[stops.size - 1])
            .first_where(leg => not is_taken[leg.road] and roads[leg.road].street == road.street)
          is some(leg) {
        is_taken[leg.road] = true
        stops.push(leg.end(roads))
      }

      stops.reverse()
    }

    routes.push(Route { street: road.street, points: stops.reversed().map(stop => stop.point()) })
  }

  routes
}
