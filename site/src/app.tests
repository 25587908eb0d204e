import test_tabs { css, open_tab }
import ./design { Design }
import ./geometry/point { angle_of }
import ./tests/helpers/designs { circle, grid, grid_and_circle }
import ./tests/helpers/driving { open_with, settle }
import ./tests/helpers/reading { drawn, figure, path_of, saved }

with test_tabs

test "a first visit shows a whole town, and its figures count what's drawn" {
  tab = open_tab("/")
  settle()
  expect figure(tab, "Lots") > 1000
  expect figure(tab, "Lots") == drawn(tab, "path.lot").size
  expect figure(tab, "Parks") == drawn(tab, "path.park").size
  expect figure(tab, "Bridges") == 4 and drawn(tab, "path.parapet").size == 8
}

test "Regrow keeps the markers, and Undo and Redo bring back the very same towns" {
  tab = open_with(grid_and_circle)
  expect tab.is_disabled("Undo")
  first = path_of(tab, "path.lot")
  tab.click("Regrow")
  settle()
  second = path_of(tab, "path.lot")
  expect second != first and saved(tab).markers == grid_and_circle.markers

  tab.click("Undo")
  settle()
  expect path_of(tab, "path.lot") == first and tab.is_disabled("Undo")
  tab.click("Redo")
  tab.reload()
  settle()
  expect path_of(tab, "path.lot") == second
}

test "the plan catches up with changes that come faster than it can grow" {
  tab = open_with(grid_and_circle)
  for _ in 0..3 { tab.click("Regrow") }
  settle()
  shown = path_of(tab, "path.lot")
  tab.reload()
  settle()
  expect path_of(tab, "path.lot") == shown
}

test "smaller blocks make more streets" {
  tab = open_with(grid_and_circle)
  before = figure(tab, "Streets")
  tab.type("Block size", "36")
  settle()
  expect figure(tab, "Streets") > before and saved(tab).block_size == 36
}

test "the blend of directions can be shown, and follows a lone grid everywhere" {
  tab = open_with(Design { markers: [grid(600, 450, reach: 100, angle: 30)], crookedness: 0 })
  expect tab.count(css(".flow-crosses")) == 0
  tab.click("Show how their directions blend")
  arms = drawn(tab, ".flow-crosses").map(it => angle_of(it[1] - it[0]).to_degrees())
  expect arms.size == 2 * 48 * 36
  for i, angle in arms {
    expect angle.is_near(if i % 2 == 0 { 30.0 } else { 120.0 }, 1.0)
  }
}

test "the page fits a phone, with the whole plan in view" {
  tab = open_with(grid_and_circle)
  tab.resize(360, 740)
  expect not tab.overflows_horizontally(css("html"))
  sheet = tab.bounding_box(css(".sheet"))
  expect sheet.width > 340.0 and not sheet.overlaps(tab.bounding_box(css("aside")))
}

test "nothing that's done at random breaks the page" {
  set_time_limit(2m)
  open_with(grid_and_circle).run_random_steps(60)
}

test "a marker that's too near the sheet's corner to grow isn't said to be in the water" {
  tab = open_with(Design { markers: [circle(20, 20, reach: 80)] })
  expect figure(tab, "Streets") == 0 and tab.has_text(css(".prompt"), "the sheet's edge")
}
