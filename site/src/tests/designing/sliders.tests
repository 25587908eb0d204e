// The sliders for the town, and for what's selected.
import test_tabs
import ../../design { Design }
import ../helpers/designs { grid, grid_and_circle, town_beside_river }
import ../helpers/driving { open_with, settle }
import ../helpers/reading { figure, saved }

with test_tabs

test "the controls change the influence that's selected" {
  tab = open_with(town_beside_river)
  tab.click("Select Grid 1")
  tab.type("Reach", "150")
  tab.type("Angle", "30")
  tab.click("Select River")
  tab.type("Width", "60")
  tab.type("Bridges wanted", "2")
  markers = [town_beside_river.markers[0], grid(600, 400, reach: 150, angle: 30)]
  expect saved(tab) == Design { ..town_beside_river, markers, river_width: 60, bridges: 2 }
  settle()
  expect tab.is_visible("No other place between the quays needs a bridge.")
  tab.click("Remove")
  expect saved(tab).river.is_empty() and saved(tab).markers == markers
}

test "smaller blocks make more streets" {
  tab = open_with(grid_and_circle)
  before = figure(tab, "Streets")
  tab.type("Block size", "36")
  settle()
  expect figure(tab, "Streets") > before and saved(tab).block_size == 36
}
