import ../geometry/point { distance }
import ../tests/helpers/designs { circle, grid }

fn traced(marker: Marker) -> List<Trace> {
  design = Design { markers: [marker], crookedness: 0 }
  terrain = Terrain(design)
  trace_streets(design, terrain, rim.districts(terrain).flat_map(it => rim.rim_of(it, terrain)))
}

test "a grid alone has straight streets a block apart, and every fourth is an avenue" {
  streets = traced(grid(600, 450, reach: 300))
  expect streets.all(it => it.points.size == 2)

  // Whether there's room for one more street beside the rim depends on how that wobbles.
  inner = streets.filter(it => 200.0 < it.points[0].y < 700.0)
  level = inner.filter(it => it.points[0].y.is_near(it.points[1].y, 0.01))
  rows = level.map(it => (it.points[0].y.round().to_int_clamped(), it.kind)).sorted_by(it => it.0)
  expect rows.map(it => it.0) == List.filled_by(11, i => 210 + 48 * i)
  expect rows.filter(it => it.1 == :avenue).map(it => it.0) == [258, 450, 642]
}

test "a circle alone has a roundabout, six spokes, and rings that close" {
  streets = traced(circle(600, 450, reach: 200))
  centre = point(600.0, 450.0)
  expect streets.count(it => it.kind == :roundabout) == 1
  leaving =
    streets.filter(it => it.points.any(at => distance(at, centre) < roundabout_radius - 1.0))
  expect leaving.map(it => it.kind) == List.filled(6, Kind.avenue)

  rings = streets.filter(it => it.kind != :roundabout and it.points.first() == it.points.last())
  expect rings.size == 2
  for ring in rings {
    radius = distance(ring.points[0], centre)
    expect ring.points.all(it => distance(it, centre).is_near(radius, 0.5))
  }
}

test "rings close even when another marker pulls them out of true" {
  design = Design { markers: [circle(400, 450, reach: 300), grid(850, 300, angle: 20)] }
  streets = trace_streets(design, Terrain(design), [])
  expect streets.count(it => it.kind != :roundabout and it.points.first() == it.points.last()) >= 3
}
