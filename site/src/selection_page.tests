import test_tabs
import ./design { Design }
import ./driving { open_with, saved }
import ./helpers { circle, grid }

with test_tabs

// Each has its own reach, which shows whose controls are open.
const three = Design {
  markers: [grid(400, 450, reach: 80), circle(500, 450, reach: 81), grid(600, 450, reach: 82)],
}

test "Delete after an Undo doesn't remove a marker that was never selected" {
  tab = open_with(three)
  tab.press_in("Grid 1 marker", "delete")
  tab.click("Select Circle 1")
  tab.click("Undo")
  tab.press("delete")
  expect saved(tab).markers.has(three.markers[0])
}
