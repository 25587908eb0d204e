// The sliders for the town, and for what's selected.
import test_tabs
import ../../design { Design }
import ../helpers/designs {
  circle, grid, grid_and_circle, harbour_town, roundabout_town, town_beside_river,
}
import ../helpers/driving { open_with, settle }
import ../helpers/reading { figure, saved }

with test_tabs

test "the controls change the influence that's selected" {
  tab = open_with(town_beside_river)
  tab.click("Select Grid 1")
  tab.type("Reach", "150")
  tab.type("Angle", "30")
  tab.click("Select River")
  tab.type("Width", "60")
  tab.type("Bridges wanted", "2")
  markers = [town_beside_river.markers[0], grid(600, 400, reach: 150, angle: 30)]
  expect saved(tab) == Design { ..town_beside_river, markers, river_width: 60, bridges: 2 }
  settle()
  expect tab.is_visible("No other place between the quays needs a bridge.")
  tab.click("Remove")
  expect saved(tab).river.is_empty() and saved(tab).markers == markers
}

test "smaller blocks make more streets" {
  tab = open_with(grid_and_circle)
  before = figure(tab, "Streets")
  tab.type("Block size", "36")
  settle()
  expect figure(tab, "Streets") > before and saved(tab).block_size == 36
}

test "Home and End take a slider to its limits" {
  set_time_limit(2m)
  (slider, counted, least, most) = each(
    ("Block size", "Lots", ("36", 1542), ("72", 1461)),
    ("Crookedness", "Lots", ("0", 1652), ("100", 1666)),
    ("Width", "Lots", ("24", 1706), ("80", 1633)),
    ("Bridges wanted", "Bridges", ("1", 1), ("8", 6)),
  )

  tab = open_with(harbour_town)
  tab.click("Select River")
  for (key, expected) in [("home", least), ("end", most)] {
    tab.press_in(slider, key)
    settle()
    expect tab.value(slider) == expected.0 and figure(tab, counted) == expected.1
  }
}

test "they take a marker's reach and angle to their limits too" {
  tab = open_with(roundabout_town)
  tab.click("Select Circle 1")
  for (key, reach, angle) in [("end", 480, 359), ("home", 80, 0)] {
    for slider in ["Reach", "Angle"] { tab.press_in(slider, key) }
    expect saved(tab).markers == [circle(600, 470, reach: reach, angle: angle)]
  }
}
