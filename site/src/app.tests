// The page as a whole. The tests of each of its rules are in tests/.
import test_tabs { open_tab }
import ./tests/helpers/designs { grid_and_circle }
import ./tests/helpers/driving { open_with, settle }
import ./tests/helpers/reading { drawn, figure, path_of }

with test_tabs

test "a first visit shows a whole town, and its figures count what's drawn" {
  tab = open_tab("/")
  settle()
  expect figure(tab, "Lots") > 1000
  expect figure(tab, "Lots") == drawn(tab, "path.lot").size
  expect figure(tab, "Parks") == drawn(tab, "path.park").size
  expect figure(tab, "Bridges") == 4 and drawn(tab, "path.parapet").size == 8
}

test "the plan catches up with changes that come faster than it can grow" {
  tab = open_with(grid_and_circle)
  for _ in 0..3 { tab.click("Regrow") }
  settle()
  shown = path_of(tab, "path.lot")
  tab.reload()
  settle()
  expect path_of(tab, "path.lot") == shown
}

test "nothing that's done at random breaks the page" {
  set_time_limit(2m)
  open_with(grid_and_circle).run_random_steps(60)
}
