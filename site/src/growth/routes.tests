import ../tests/helpers/shapes { points, street }

test "roads in any order are joined back into their street" {
  [a, b, c] = street("Elm Street", [(0, 0), (10, 0), (20, 5), (30, 5)]) else panic("three roads")
  routes = routes_of([b, c] + street("Oak Row", [(10, 0), (10, 40)]) + [a])
  expect routes.map(it => it.points)
    == [points([(0, 0), (10, 0), (20, 5), (30, 5)]), points([(10, 0), (10, 40)])]
}
