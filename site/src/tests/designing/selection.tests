// The selection never comes to mean another marker.
import test_tabs { BrowserTab, css, open_tab }
import ../../design { Design }
import ../helpers/designs { circle, grid }
import ../helpers/driving { open_with, settle }
import ../helpers/reading { saved }

with test_tabs

// Each has its own reach, which shows whose controls are open.
const three = Design {
  markers: [grid(400, 450, reach: 80), circle(500, 450, reach: 81), grid(600, 450, reach: 82)],
}

test "Delete after an Undo doesn't remove a marker that was never selected" {
  tab = open_with(three)
  tab.press_in("Grid 1 marker", "delete")
  tab.click("Select Circle 1")
  tab.click("Undo")
  tab.press("delete")
  expect saved(tab).markers.has(three.markers[0])
}

fn select(tab: BrowserTab, number: Int) { tab.click(css(".chips button:nth-child({number + 1})")) }

fn remove(tab: BrowserTab, number: Int) {
  select(tab, number)
  tab.click("Remove")
}

test "whatever adds or removes a marker, the selection stays on the same one or is dropped" {
  (way, removed, selected) = (each("Undo", "Redo", "another tab"), each(0..3), each(0..2))
  tab = open_with(three)
  remove(tab, removed)
  if way != "Undo" { tab.click("Undo") }
  select(tab, selected)
  reach = tab.value("Reach")
  if way == "another tab" { remove(open_tab("/"), removed) } else { tab.click(way) }
  settle()
  expect not tab.is_visible("Remove") or tab.value("Reach") == reach
}

test "undoing a change to the selected marker leaves it selected" {
  tab = open_with(three)
  select(tab, 1)
  tab.type("Reach", "90")
  tab.click("Undo")
  expect tab.value("Reach") == "81"
}
