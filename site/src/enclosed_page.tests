import test_tabs { css }
import ./geometry/point { distance, point }
import ./geometry/polygon
import ./tests/helpers/driving { open_link }
import ./tests/helpers/fingerprints { print_of }
import ./tests/helpers/reading { drawn, index_shown, path_of, said_at, streets_drawn }
import ./tests/helpers/shapes { are_joined }

with test_tabs

// Ten grids go round the sheet's edge, and there's a circle in the open ground in the middle.
const link = "/#town=eyJtYXJrZXJzIjpbeyJwYXR0ZXJuIjoiZ3JpZCIsImF0Ijp7IngiOjEwMCwieSI6MTAwfX0seyJwYXR0ZXJuIjoiZ3JpZCIsImF0Ijp7IngiOjQzMCwieSI6ODB9fSx7InBhdHRlcm4iOiJncmlkIiwiYXQiOnsieCI6NzcwLCJ5Ijo4MH19LHsicGF0dGVybiI6ImdyaWQiLCJhdCI6eyJ4IjoxMTAwLCJ5IjoxMDB9fSx7InBhdHRlcm4iOiJncmlkIiwiYXQiOnsieCI6MTEyMCwieSI6NDUwfX0seyJwYXR0ZXJuIjoiZ3JpZCIsImF0Ijp7IngiOjExMDAsInkiOjgwMH19LHsicGF0dGVybiI6ImdyaWQiLCJhdCI6eyJ4Ijo3NzAsInkiOjgyMH19LHsicGF0dGVybiI6ImdyaWQiLCJhdCI6eyJ4Ijo0MzAsInkiOjgyMH19LHsicGF0dGVybiI6ImdyaWQiLCJhdCI6eyJ4IjoxMDAsInkiOjgwMH19LHsicGF0dGVybiI6ImdyaWQiLCJhdCI6eyJ4Ijo4MCwieSI6NDUwfX0seyJwYXR0ZXJuIjoiY2lyY2xlIiwiYXQiOnsieCI6NjAwLCJ5Ijo0NTB9LCJyZWFjaCI6MTAwfV19"
const middle = point(600.0, 450.0)

test "a marker that others enclose grows a village, which a country road joins to the town" {
  tab = open_link(link)
  expect drawn(tab, "path.lot").count(lot => distance(lot[0], middle) < 110.0) > 50
  expect are_joined(streets_drawn(tab))
  expect drawn(tab, ".paving[data-street=country_road]")
    .any(road => road.any(at => distance(at, middle) < 110.0))

  // The only park here is the roundabout's island.
  parks = drawn(tab, "path.park").filter(park => polygon.contains(park, middle))
  expect parks is [island] and polygon.area(island).is_near(1170.0, 20.0)

  tab.click("Index")
  roundabout = said_at(tab, 600, 424)[0]
  expect roundabout.ends_with(" Circus") and tab.texts(css(".index .name")).has(roundabout)
}

// The fingerprints are of the town as it was without its village.
test "the town round it keeps its index and its lots" {
  tab = open_link(link)
  entries = index_shown(tab)
  expect ["Admiral Way E2", "Castle Avenue B2", "Cathedral Way C5"].all(it => entries.has(it))
  outer =
    entries.filter(it => not [" Road ", "D3", "E3", "D4", "E4"].any(part => it.contains(part)))
  expect print_of(outer) == "83:32e311a5"
  expect print_of(path_of(tab, "path.lot").split('M').list()[1..2106].map(it => { "{it}" }))
    == "2105:5eb7effc"
}
