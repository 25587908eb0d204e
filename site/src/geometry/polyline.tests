import ./point { point }

const elbow = [point(0.0, 0.0), point(30.0, 0.0), point(30.0, 10.0)]

expect length(elbow) == 40.0
expect point_along(elbow, 35.0) == point(30.0, 5.0)
expect point_along(elbow, -1.0) == elbow[0] and point_along(elbow, 99.0) == elbow[2]
expect nearest(elbow, point(40.0, 5.0)) == point(30.0, 5.0)
expect resample(elbow, 19.0) == [elbow[0], point(20.0, 0.0), elbow[2]]
expect simplify(resample(elbow, 5.0), 0.1) == elbow

test "a simplified line passes near every point of the original" (steps: List<(i8, i8)>) {
  line = steps.map(((x, y)) => point(F64(x), F64(y)))
  simple = simplify(line, 10.0)
  expect line.all(it => distance(it, nearest(simple, it)) <= 10.001)
}

test "a curve passes through its points, and bends between them" {
  curve = curve_through(elbow)
  expect elbow.all(it => curve.has(it))
  expect curve.any(it => distance(it, nearest(elbow, it)) > 0.5)
}
