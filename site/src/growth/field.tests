import ../tests/helpers/designs { circle, grid, places }
import ./terrain { Terrain }

// The bearing of the way that's nearest to east, in whole degrees.
fn degrees(design: Design, x: F64, y: F64) -> F64 {
  field = Field(Design { ..design, crookedness: 0 }, Terrain(design).dryness)
  angle_of(field.way(point(x, y), point(1.0, 0.0))).to_degrees().round()
}

expect degrees(Design { markers: [grid(300, 300, angle: 20)] }, 700.0, 500.0) == 20.0
expect degrees(Design { markers: [grid(300, 300, angle: 110)] }, 700.0, 500.0) == 20.0
expect degrees(Design { markers: [circle(300, 300)] }, 400.0, 350.0) == 27.0

test "streets bend from one grid to the next" {
  design = Design { markers: [grid(300, 450), grid(900, 450, angle: 30)] }
  expect degrees(design, 310.0, 450.0) == 0.0
  expect degrees(design, 600.0, 450.0) == 15.0
  expect degrees(design, 890.0, 450.0) == 30.0
}

test "streets follow the shore when they're near it" {
  design = Design { markers: [grid(600, 200, angle: 30)], shore: places([(0, 700), (1200, 700)]) }
  expect degrees(design, 600.0, 685.0) == 0.0
  expect degrees(design, 600.0, 210.0) == 30.0
}
