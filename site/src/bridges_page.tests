import test_tabs { BrowserTab }
import ./geometry/point { distance, point }
import ./geometry/polyline
import ./tests/helpers/driving { open_link }
import ./tests/helpers/reading { drawn, figure, index_shown, said_at, streets_drawn }
import ./tests/helpers/shapes { are_joined }

with test_tabs

// The road between two villages crosses both arms of a river, which are 400 m apart.
const two_arms = "/#town=eyJtYXJrZXJzIjpbeyJwYXR0ZXJuIjoiZ3JpZCIsImF0Ijp7IngiOjE1MCwieSI6NDUwfSwicmVhY2giOjEwMH0seyJwYXR0ZXJuIjoiZ3JpZCIsImF0Ijp7IngiOjEwNTAsInkiOjQ1MH0sInJlYWNoIjoxMDB9XSwicml2ZXIiOlt7IngiOjQwMCwieSI6MTB9LHsieCI6NDAwLCJ5Ijo2MDB9LHsieCI6NjAwLCJ5Ijo3ODB9LHsieCI6ODAwLCJ5Ijo2MDB9LHsieCI6ODAwLCJ5IjoxMH1dfQ"

// A road between two districts passes between the tips of two seas.
const near_miss = "/#town=eyJtYXJrZXJzIjpbeyJwYXR0ZXJuIjoiZ3JpZCIsImF0Ijp7IngiOjYzOCwieSI6MjA1fSwicmVhY2giOjE2MCwiYW5nbGUiOjd9XSwic2hvcmUiOlt7IngiOjE4MCwieSI6Nzl9LHsieCI6Nzg5LCJ5IjoyMjl9LHsieCI6ODQ2LCJ5Ijo3NX0seyJ4Ijo5NTQsInkiOjU4fSx7IngiOjI5OCwieSI6MzEyfSx7IngiOjQ1OSwieSI6MjYwfSx7IngiOjU2OCwieSI6MjYwfV19"

fn is_country_road_at(tab: BrowserTab, x: Int, y: Int) -> Bool {
  at = point(F64(x), F64(y))
  roads = drawn(tab, ".paving[data-street=country_road]")
  said_at(tab, x, y)[0].ends_with(" Road")
    and roads.any(it => distance(at, polyline.nearest(it, at)) < 2.0)
}

test "each arm of a river has its own bridge, with a country road between them" {
  tab = open_link(two_arms)
  expect (figure(tab, "Bridges"), figure(tab, "Lots")) == (2, 274)
  names = [said_at(tab, 400, 521)[0], said_at(tab, 800, 513)[0]]
  expect names.has("Bosun Bridge") and names[0] != names[1]
  expect names.all(it => it.ends_with(" Bridge")) and drawn(tab, "path.parapet").size == 4
  expect is_country_road_at(tab, 600, 517)

  entries = index_shown(tab)
  expect ["Acorn Road A2", "Anvil Road C4", "Hemp Road H2", "Slate Road F4"].all(
    it => entries.has(it)
  )
  expect said_at(tab, 326, 522) == ["Anvil Road", "64 m long, indexed at C4"]
  expect said_at(tab, 877, 511) == ["Slate Road", "72 m long, indexed at F4"]
}

test "a road that only passes near water isn't a bridge" {
  tab = open_link(near_miss)
  expect (figure(tab, "Bridges"), figure(tab, "Lots")) == (0, 134)
  expect is_country_road_at(tab, 602, 195) and drawn(tab, "path.parapet") == []
  expect are_joined(streets_drawn(tab))
}
