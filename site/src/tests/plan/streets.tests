// The streets form one network, even where one district encloses another.
import test_tabs { css }
import ../../design { Design }
import ../../geometry/point { distance, point }
import ../../geometry/polygon
import ../helpers/designs { circle, grid, two_bridges }
import ../helpers/driving { open_with }
import ../helpers/fingerprints { print_of }
import ../helpers/menus { open_by_link }
import ../helpers/reading { drawn, index_shown, path_of, said_at, streets_drawn }
import ../helpers/shapes { are_joined, gap_to_line }

with test_tabs

test "the streets that are drawn are all joined, and each lot that's drawn is beside one" {
  tab = open_with(two_bridges)
  streets = streets_drawn(tab)
  expect are_joined(streets)
  for lot in drawn(tab, "path.lot") {
    expect streets.any(
      street => lot[1..].count(corner => 3.3 < gap_to_line(corner, street) < 7.2) >= 2
    )
  }
}

// Ten grids go round the sheet's edge, and there's a circle in the open ground in the middle.
const enclosed_village = Design {
  markers: [
    grid(100, 100), grid(430, 80), grid(770, 80), grid(1100, 100), grid(1120, 450),
    grid(1100, 800), grid(770, 820), grid(430, 820), grid(100, 800), grid(80, 450),
    circle(600, 450, reach: 100),
  ],
}

const middle = point(600.0, 450.0)

test "a marker that others enclose grows a village, which a country road joins to the town" {
  tab = open_by_link(enclosed_village)
  expect drawn(tab, "path.lot").count(lot => distance(lot[0], middle) < 110.0) > 50
  expect are_joined(streets_drawn(tab))
  expect drawn(tab, ".paving[data-street=country_road]")
    .any(road => road.any(at => distance(at, middle) < 110.0))

  // The only park here is the roundabout's island.
  parks = drawn(tab, "path.park").filter(park => polygon.contains(park, middle))
  expect parks is [island] and polygon.area(island).is_near(1170.0, 20.0)

  tab.click("Index")
  roundabout = said_at(tab, 600, 424)[0]
  expect roundabout.ends_with(" Circus") and tab.texts(css(".index .name")).has(roundabout)
}

// The fingerprints leave the village out.
test "the town round an enclosed village keeps its index and its lots" {
  tab = open_by_link(enclosed_village)
  entries = index_shown(tab)
  expect ["Admiral Way E2", "Castle Avenue B2", "Cathedral Way C5"].all(it => entries.has(it))
  outer =
    entries.filter(it => not [" Road ", "D3", "E3", "D4", "E4"].any(part => it.contains(part)))
  expect print_of(outer) == "83:32e311a5"
  expect print_of(path_of(tab, "path.lot").split('M').list()[1..2106].map(it => { "{it}" }))
    == "2105:5eb7effc"
}
