// Regrow, Undo and Redo.
import test_tabs
import ../../design { Place }
import ../helpers/designs { grid_and_circle, harbour_town }
import ../helpers/driving { open_with, settle }
import ../helpers/reading { figure, path_of, saved }

with test_tabs

test "Regrow keeps the markers, and Undo and Redo bring back the very same towns" {
  tab = open_with(grid_and_circle)
  expect tab.is_disabled("Undo")
  first = path_of(tab, "path.lot")
  tab.click("Regrow")
  settle()
  second = path_of(tab, "path.lot")
  expect second != first and saved(tab).markers == grid_and_circle.markers

  tab.click("Undo")
  settle()
  expect path_of(tab, "path.lot") == first and tab.is_disabled("Undo")
  tab.click("Redo")
  tab.reload()
  settle()
  expect path_of(tab, "path.lot") == second
}

test "the last 200 changes can be undone, and no more" {
  set_time_limit(5m)
  tab = open_with(harbour_town)
  tab.focus("Circle 1 marker")
  for i in 0..201 {
    tab.press(if i % 2 == 0 { "right" } else { "left" })
  }

  for _ in 0..200 {
    expect not tab.is_disabled("Undo")
    tab.click("Undo")
  }

  settle()
  expect tab.is_disabled("Undo") and saved(tab).markers[0].at == Place { x: 360, y: 390 }
  expect (figure(tab, "Streets"), figure(tab, "Lots")) == (103, 1696)
}
