import test_tabs
import ./design { Design }
import ./geometry/polygon
import ./tests/helpers/designs { circle, grid, places }
import ./tests/helpers/menus { open_by_link }
import ./tests/helpers/reading { figure, houses_drawn, said_at }

with test_tabs

// This town has a lot that's 200 m long, and wraps round two other streets.
const long_lot_town = Design {
  markers: [grid(387, 464, reach: 200, angle: 6), circle(479, 234, reach: 164, angle: 87)],
  river: places([(462, 149), (410, 337), (530, 503), (491, 689), (592, 859)]),
  bridges: 1,
  block_size: 64,
  seed: 1_922_276_338,
}

test "a very large lot has one ordinary house" {
  tab = open_by_link(long_lot_town)
  houses = houses_drawn(tab)
  expect (figure(tab, "Streets"), figure(tab, "Lots"), houses.size) == (45, 534, 534)
  expect houses.map(it => polygon.area(it)).filter(area => area > 500.0) == []

  expect said_at(tab, 540, 200) == ["A lot on Linnet Lane", "8,731 m²"]
}
