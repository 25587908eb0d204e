import ./point { distance }
import ./polygon

const middle = point(101.0, 99.0)

test "a ramp reads back between the corners of the mesh" {
  ramp = Relief(200.0, 200.0, at => 2.0 * at.x - at.y)
  expect ramp.at(point(13.0, 5.0)).is_near(21.0, 1e-9)
  expect distance(ramp.slope(point(13.0, 5.0)), point(2.0, -1.0)) < 1e-9
}

test "a ring of high ground has a clockwise contour outside it, and the opposite inside" {
  ring = Relief(200.0, 200.0, at => 20.0 - (distance(at, middle) - 60.0).abs())
  [outer, inner] = ring.contours(0.0) else panic("expected two contours")
  expect outer.all(it => distance(it, middle).is_near(80.0, 0.3)) and polygon.area(outer) > 0.0
  expect inner.all(it => distance(it, middle).is_near(40.0, 0.3)) and polygon.area(inner) < 0.0
}

test "high ground that runs off the edge is still enclosed" {
  [outline] = Relief(200.0, 200.0, at => at.x).contours(150.0) else panic("expected one contour")
  expect polygon.contains(outline, point(199.0, 1.0))
  expect not polygon.contains(outline, point(149.0, 100.0))
}
