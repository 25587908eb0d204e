import test_tabs { css, open_tab }
import ./design { Design }
import ./geometry/point { angle_of }
import ./samples { Sample }
import ./tests/helpers/designs { circle, grid }
import ./tests/helpers/driving { open_with, settle }
import ./tests/helpers/reading { drawn, figure, path_of, saved }

with test_tabs

const grid_and_circle = Design {
  markers: [grid(400, 450, reach: 120), circle(600, 450, reach: 120)],
}

test "a first visit shows a whole town, and its figures count what's drawn" {
  tab = open_tab("/")
  settle()
  expect figure(tab, "Lots") > 1000
  expect figure(tab, "Lots") == drawn(tab, "path.lot").size
  expect figure(tab, "Parks") == drawn(tab, "path.park").size
  expect figure(tab, "Bridges") == 4 and drawn(tab, "path.parapet").size == 8
}

test "Regrow keeps the markers, and Undo and Redo bring back the very same towns" {
  tab = open_with(grid_and_circle)
  expect tab.is_disabled("Undo")
  first = path_of(tab, "path.lot")
  tab.click("Regrow")
  settle()
  second = path_of(tab, "path.lot")
  expect second != first and saved(tab).markers == grid_and_circle.markers

  tab.click("Undo")
  settle()
  expect path_of(tab, "path.lot") == first and tab.is_disabled("Undo")
  tab.click("Redo")
  tab.reload()
  settle()
  expect path_of(tab, "path.lot") == second
}

test "the plan catches up with changes that come faster than it can grow" {
  tab = open_with(grid_and_circle)
  for _ in 0..3 { tab.click("Regrow") }
  settle()
  shown = path_of(tab, "path.lot")
  tab.reload()
  settle()
  expect path_of(tab, "path.lot") == shown
}

test "smaller blocks make more streets" {
  tab = open_with(grid_and_circle)
  before = figure(tab, "Streets")
  tab.type("Block size", "36")
  settle()
  expect figure(tab, "Streets") > before and saved(tab).block_size == 36
}

test "a name goes on the plan as it's typed, and a blank one gives way to the seed's" {
  tab = open_with(grid_and_circle)
  chosen = tab.texts(css(".town_title"))
  tab.type("Name", "Much Binding")
  expect tab.texts(css(".town_title")) == ["Much Binding"]
  tab.click("Regrow")
  expect saved(tab).name == "Much Binding"
  tab.click("Undo")
  tab.type("Name", "  ")
  expect tab.texts(css(".town_title")) == chosen
}

test "a new town replaces the old, and can be undone" {
  tab = open_with(grid_and_circle)
  tab.click("New town")
  tab.click("River bend")
  expect saved(tab) == Sample.meander.design()
  tab.click("New town")
  tab.click("Blank sheet")
  settle()
  expect tab.texts(css(".figures dd")) == ["0", "0", "0", "0"]
  tab.click("Undo")
  tab.click("Undo")
  expect saved(tab) == grid_and_circle
}

test "two tabs share one town, and neither can undo over the other's work" {
  first = open_with(grid_and_circle)
  first.click("Regrow")
  second = open_tab("/")
  second.type("Block size", "60")
  settle()
  expect first.value("Block size") == "60" and first.is_disabled("Undo")
}

test "a saved design that makes no sense gives way to the first sample" {
  tab = open_with(grid_and_circle)
  tab.store(:local, "design", `{"block_size": 0}`)
  tab.reload()
  settle()
  expect figure(tab, "Bridges") == 4
}

test "the town can still be changed when the browser won't save it" {
  tab = open_with(grid_and_circle)
  tab.set_storage_full(true)
  before = path_of(tab, "path.lot")
  tab.click("Regrow")
  settle()
  expect path_of(tab, "path.lot") != before
}

test "the blend of directions can be shown, and follows a lone grid everywhere" {
  tab = open_with(Design { markers: [grid(600, 450, reach: 100, angle: 30)], crookedness: 0 })
  expect tab.count(css(".flow-crosses")) == 0
  tab.click("Show how their directions blend")
  arms = drawn(tab, ".flow-crosses").map(it => angle_of(it[1] - it[0]).to_degrees())
  expect arms.size == 2 * 48 * 36
  for i, angle in arms {
    expect angle.is_near(if i % 2 == 0 { 30.0 } else { 120.0 }, 1.0)
  }
}

test "the page fits a phone, with the whole plan in view" {
  tab = open_with(grid_and_circle)
  tab.resize(360, 740)
  expect not tab.overflows_horizontally(css("html"))
  sheet = tab.bounding_box(css(".sheet"))
  expect sheet.width > 340.0 and not sheet.overlaps(tab.bounding_box(css("aside")))
}

test "a name is kept even if its field is never left" {
  tab = open_with(grid_and_circle)
  tab.type("Name", "Much Binding")
  test_tabs.wait(1s)
  tab.reload()
  expect tab.value("Name") == "Much Binding"
}

test "nothing that's done at random breaks the page" {
  set_time_limit(2m)
  open_with(grid_and_circle).run_random_steps(60)
}

test "a marker that's too near the sheet's corner to grow isn't said to be in the water" {
  tab = open_with(Design { markers: [circle(20, 20, reach: 80)] })
  expect figure(tab, "Streets") == 0 and tab.has_text(css(".prompt"), "the sheet's edge")
}
