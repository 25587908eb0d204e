import ../design { Design }
import ../tests/helpers/designs { circle, grid, places }

test "a river parts a town into two districts, each with a quay and a closed rim" {
  design = Design { markers: [circle(640, 450)], river: places([(600, 0), (600, 900)]) }
  terrain = Terrain(design)
  [east, west] = districts(terrain) else panic("expected two districts")
  expect east.all(it => it.x > 630.0) and west.all(it => it.x < 570.0)

  rim = rim_of(west, terrain)
  expect rim.count(it => it.kind == :quay) == 1
  for i, street in rim {
    expect street.points.last() == rim[(i + 1) % rim.size].points.first()
  }
}

test "a roundabout needs a circle, dry land and room" {
  markers = [grid(200, 200), circle(300, 450), circle(340, 450), circle(610, 450)]
  terrain = Terrain(Design { markers, river: places([(600, 0), (600, 900)]) })
  expect roundabouts(markers, terrain) == [markers[1]]
}

expect districts(Terrain(Design {})).is_empty()
