import test_tabs { BrowserTab }
import ./design { Design }
import ./geometry/point { distance, point }
import ./geometry/polyline
import ./tests/helpers/designs { grid, places }
import ./tests/helpers/menus { open_by_link }
import ./tests/helpers/reading { drawn, figure, index_shown, said_at, streets_drawn }
import ./tests/helpers/shapes { are_joined }

with test_tabs

// The road between two villages crosses both arms of a river, which are 400 m apart.
const two_arms = Design {
  markers: [grid(150, 450, reach: 100), grid(1050, 450, reach: 100)],
  river: places([(400, 10), (400, 600), (600, 780), (800, 600), (800, 10)]),
}

// A road between two districts passes between the tips of two seas.
const near_miss = Design {
  markers: [grid(638, 205, reach: 160, angle: 7)],
  shore: places([(180, 79), (789, 229), (846, 75), (954, 58), (298, 312), (459, 260), (568, 260)]),
}

fn is_country_road_at(tab: BrowserTab, x: Int, y: Int) -> Bool {
  at = point(F64(x), F64(y))
  roads = drawn(tab, ".paving[data-street=country_road]")
  said_at(tab, x, y)[0].ends_with(" Road")
    and roads.any(it => distance(at, polyline.nearest(it, at)) < 2.0)
}

test "each arm of a river has its own bridge, with a country road between them" {
  tab = open_by_link(two_arms)
  expect (figure(tab, "Bridges"), figure(tab, "Lots")) == (2, 274)
  names = [said_at(tab, 400, 521)[0], said_at(tab, 800, 513)[0]]
  expect names.has("Bosun Bridge") and names[0] != names[1]
  expect names.all(it => it.ends_with(" Bridge")) and drawn(tab, "path.parapet").size == 4
  expect is_country_road_at(tab, 600, 517)

  entries = index_shown(tab)
  expect ["Acorn Road A2", "Anvil Road C4", "Hemp Road H2", "Slate Road F4"].all(
    it => entries.has(it)
  )
  expect said_at(tab, 326, 522) == ["Anvil Road", "64 m long, indexed at C4"]
  expect said_at(tab, 877, 511) == ["Slate Road", "72 m long, indexed at F4"]
}

test "a road that only passes near water isn't a bridge" {
  tab = open_by_link(near_miss)
  expect (figure(tab, "Bridges"), figure(tab, "Lots")) == (0, 134)
  expect is_country_road_at(tab, 602, 195) and drawn(tab, "path.parapet") == []
  expect are_joined(streets_drawn(tab))
}
