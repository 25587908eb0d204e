// Regrow, Undo and Redo.
import test_tabs
import ../helpers/designs { grid_and_circle }
import ../helpers/driving { open_with, settle }
import ../helpers/reading { path_of, saved }

with test_tabs

test "Regrow keeps the markers, and Undo and Redo bring back the very same towns" {
  tab = open_with(grid_and_circle)
  expect tab.is_disabled("Undo")
  first = path_of(tab, "path.lot")
  tab.click("Regrow")
  settle()
  second = path_of(tab, "path.lot")
  expect second != first and saved(tab).markers == grid_and_circle.markers

  tab.click("Undo")
  settle()
  expect path_of(tab, "path.lot") == first and tab.is_disabled("Undo")
  tab.click("Redo")
  tab.reload()
  settle()
  expect path_of(tab, "path.lot") == second
}
