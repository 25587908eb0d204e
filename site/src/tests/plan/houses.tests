// Every lot has one house, of an ordinary size.
import test_tabs
import ../../design { Design }
import ../../geometry/point { point }
import ../../geometry/polygon
import ../helpers/designs { circle, grid, places, two_bridges }
import ../helpers/driving { open_with }
import ../helpers/menus { open_by_link }
import ../helpers/reading { drawn, figure, houses_drawn, said_at, streets_drawn }
import ../helpers/shapes { gap_to_line }

with test_tabs

test "each lot has one house, at its front, and a roundabout's island is a park" {
  tab = open_with(two_bridges)
  streets = streets_drawn(tab)
  lots = drawn(tab, "path.lot")
  houses = houses_drawn(tab)
  owners =
    houses.filter_map(house => lots.find_where(lot => polygon.contains(lot, polygon.centre(house))))
  expect Set.of(owners).size == houses.size == lots.size
  expect houses.all(
    house => house.any(corner => streets.any(street => gap_to_line(corner, street) < 10.0))
  )
  expect drawn(tab, "path.park").any(park => polygon.contains(park, point(720.0, 300.0)))
}

// This town has a lot that's 200 m long, and wraps round two other streets.
const long_lot_town = Design {
  markers: [grid(387, 464, reach: 200, angle: 6), circle(479, 234, reach: 164, angle: 87)],
  river: places([(462, 149), (410, 337), (530, 503), (491, 689), (592, 859)]),
  bridges: 1,
  block_size: 64,
  seed: 1_922_276_338,
}

test "a very large lot has one ordinary house" {
  tab = open_by_link(long_lot_town)
  houses = houses_drawn(tab)
  expect (figure(tab, "Streets"), figure(tab, "Lots"), houses.size) == (45, 534, 534)
  expect houses.map(it => polygon.area(it)).filter(area => area > 500.0) == []

  expect said_at(tab, 540, 200) == ["A lot on Linnet Lane", "8,731 m²"]
}
