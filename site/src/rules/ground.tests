import ../tests/helpers/shapes { points, street }

// Whether there's ground within side streets through these places. Those are 8 m wide.
fn has_ground(stops: [(Int, Int)], margin: F64 = 0.0) -> Bool {
  find_ground(points(stops), street("Round", stops + [stops[0]]), margin: margin) is not none
}

// The widest circles in these triangles have radii of 3.95, 4 and 4.03 m.
expect not has_ground([(0, 0), (13, 0), (0, 14)])
expect not has_ground([(0, 0), (12, 0), (0, 16)])
expect has_ground([(0, 0), (11, 0), (0, 19)])
expect not has_ground([(0, 0), (11, 0), (0, 19)], margin: 0.1)
expect not has_ground([(0, 0), (900, 0), (900, 8), (0, 8)])
expect find_ground([], []) is none

test "ground is found at the far end of a strip that's otherwise paved" {
  expect has_ground([(0, 0), (200, 0), (200, 9), (190, 9), (190, 6), (0, 6)])
}

test "paving counts even if its road isn't round the edge" {
  stops = [(10, 10), (21, 10), (10, 29)]
  roads = street("Round", stops + [stops[0]]) + street("Wide", [(0, 8), (40, 8)], kind: :avenue)
  expect find_ground(points(stops), roads) is none
}
