import ../tests/helpers/designs { circle, grid, places }

test "the sea is on the right of the shoreline, right across the sheet" {
  shore = places([(500, 600), (700, 600)])
  southern = Terrain(Design { shore })
  expect southern.dryness.at(point(20.0, 650.0)).is_near(-50.0, 0.01)
  expect southern.dryness.at(point(1180.0, 500.0)).is_near(100.0, 0.01)
  northern = Terrain(Design { shore: shore.reversed() })
  expect northern.dryness.at(point(20.0, 650.0)).is_near(50.0, 0.01)
}

test "the town stands back from the river, and ends at its markers' reach" {
  design = Design { markers: [circle(600, 450)], river: places([(600, 0), (600, 900)]) }
  terrain = Terrain(design)
  expect terrain.dryness.at(point(620.0, 450.0)).is_near(0.0, 0.01)
  expect terrain.townness.at(point(631.0, 450.0)).is_near(0.0, 0.01)
  expect terrain.townness.at(point(780.0, 450.0)) > 0.0
  expect terrain.townness.at(point(820.0, 450.0)) < 0.0
}

test "the town keeps off the edge of the sheet" {
  terrain = Terrain(Design { markers: [grid(0, 0, reach: 480)] })
  expect terrain.townness.at(point(30.0, 300.0)) < 0.0 < terrain.townness.at(point(40.0, 300.0))
}

expect course_of(places([(5, 5), (5, 5)])).is_empty()

test "a quarter comes down to a shore that's just out of its reach" {
  terrain = Terrain(Design { markers: [circle(600, 300)], shore: places([(0, 550), (1200, 550)]) })
  expect terrain.townness.at(point(600.0, 535.0)) > 0.0
}
