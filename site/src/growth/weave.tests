import ../rules/road { Street }
import ../tests/helpers/shapes { points, street }
import ./junctions { without_dead_ends }

fn route(name: Str, stops: [(Int, Int)]) -> Route {
  Route { street: Street { name, kind: :side_street }, points: points(stops) }
}

test "three streets through one point share a junction" {
  roads = weave([
    route("A", [(0, 50), (100, 50)]),
    route("B", [(50, 0), (50, 50), (50, 100)]),
    route("C", [(100, 100), (0, 0)]),
  ])
  expect roads
    == street("A", [(0, 50), (50, 50), (100, 50)])
      + street("B", [(50, 0), (50, 50), (50, 100)])
      + street("C", [(100, 100), (50, 50), (0, 0)])
}

test "dead ends are cut back, however they branch" {
  roads = weave([
    route("North", [(0, 10), (90, 10)]),
    route("South", [(0, 50), (90, 50)]),
    route("West", [(10, 0), (10, 90)]),
    route("East", [(50, 0), (50, 60)]),
    route("Stub", [(0, 80), (30, 80)]),
  ])
  expect without_dead_ends(roads)
    == street("North", [(10, 10), (50, 10)])
      + street("South", [(10, 50), (50, 50)])
      + street("West", [(10, 10), (10, 50)])
      + street("East", [(50, 10), (50, 50)])
}
