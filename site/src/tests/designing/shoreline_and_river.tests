// Drawing the shoreline and the river, and changing their bends.
import test_tabs { css }
import ../../design { Design, most_bends }
import ../../editing { Water, course }
import ../../geometry/point { point }
import ../../geometry/polygon
import ../helpers/designs { grid, places, town_beside_river, west_circle }
import ../helpers/driving { open_with, settle, start_drag, stroke }
import ../helpers/reading { drawn, figure, saved }
import ../helpers/shapes { is_at }

with test_tabs

test "a river that's drawn through the town is bridged" {
  tab = open_with(Design { markers: [grid(500, 450, reach: 200)] })
  tab.click("River")
  stroke(tab, [(600, 100)])
  expect saved(tab).river.is_empty()
  expect tab.is_visible("Hold the pointer down, and drag it along where the river should run.")

  stroke(tab, [(600, 100), (560, 450), (600, 800)])
  expect saved(tab).river.size == 3
  bridges = drawn(tab, ".paving[data-street=bridge]")
  expect bridges.size == figure(tab, "Bridges") == tab.count(css(".bridges li"))
  expect bridges.size > 1

  start_drag(tab, "River bend 2", 450, 450)
  tab.pointer_up()
  expect is_at(saved(tab).river[1], 450, 450)
}

test "a shoreline puts the sea on the side away from the town, until they're swapped" {
  tab = open_with(west_circle)
  tab.click("Shoreline")
  stroke(tab, [(1100, 700), (100, 700)])
  expect polygon.contains(drawn(tab, "path.water")[0], point(600.0, 800.0))
  tab.click("Swap land and sea")
  settle()
  expect polygon.contains(drawn(tab, "path.water")[0], point(400.0, 400.0))
  expect tab.is_visible(
    "There's too little land. Drag a marker away from the water or the sheet's edge."
  )
}

test "Delete takes out one bend, or the whole river once only two are left" {
  tab = open_with(town_beside_river)
  tab.press_in("River bend 2", "delete")
  expect saved(tab).river == places([(900, 0), (900, 900)])
  tab.press_in("River bend 1", "delete")
  expect saved(tab).river.is_empty()
}

test "a river can be given a fifth bend with no pointer" {
  tab = open_with(Design {})
  tab.press("r")
  tab.press_in("Place it for me", "enter")
  tab.press_in("Add a bend", "enter")
  expect saved(tab).river.size == 5
}

test "either water can have any number of bends that a stroke can, and keeps those that it had" {
  water = each(Water.all)
  ends = places([(0, 700), (1200, 800)])
  tab = open_with(Design { shore: ends, river: ends })
  tab.press_in("Select {water.title}", "enter")
  for count in 3..=most_bends {
    before = saved(tab)
    tab.press_in("Add a bend", "enter")
    after = saved(tab)
    (had, has) = (course(before, water), course(after, water))
    expect has.size == count and has.filter(it => had.has(it)) == had
  }

  expect tab.is_disabled("Add a bend")
}
