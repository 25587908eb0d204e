// Placing, moving and removing grids and circles.
import test_tabs { BrowserTab, css }
import ../../design { Design }
import ../../geometry/point { angle_of, distance, point }
import ../../geometry/polygon
import ../helpers/designs { circle, grid, town_beside_river, west_circle }
import ../helpers/driving { open_with, point_to, settle, start_drag, stroke }
import ../helpers/reading { drawn, figure, path_of, saved }
import ../helpers/shapes { is_at }

with test_tabs

fn has_roundabout_at(tab: BrowserTab, x: F64, y: F64) -> Bool {
  rings = drawn(tab, ".paving[data-street=roundabout]")
  rings.any(ring => distance(polygon.centre(ring), point(x, y)) < 3.0)
}

test "a click places a circle, and a roundabout grows there" {
  tab = open_with(Design {})
  expect tab.is_visible("Add a grid or a circle, and a town will grow round it.")
  tab.click("Circle")
  stroke(tab, [(300, 500), (306, 503)])
  expect has_roundabout_at(tab, 300.0, 500.0) and figure(tab, "Lots") > 100
  expect tab.value("Reach") == "160"

  // The tool has been put down, so a second click places nothing.
  stroke(tab, [(900, 300)])
  expect saved(tab).markers.size == 1
}

test "a drag places a grid, sizes it and turns it, as one step to undo" {
  tab = open_with(west_circle)
  tab.click("Grid")
  stroke(tab, [(800, 400), (850, 450), (900, 500)])
  placed = saved(tab).markers[1]
  expect placed.pattern == :grid and is_at(placed.at, 800, 400)
  expect 139 <= placed.reach <= 143 and 44 <= placed.angle <= 46
  tab.click("Undo")
  expect saved(tab) == west_circle and tab.is_disabled("Undo") and not tab.is_visible("Reach")
}

test "the town follows a marker while it's dragged, and is saved when it's let go" {
  tab = open_with(west_circle)
  start_drag(tab, "Circle 1 marker", 700, 300)
  expect has_roundabout_at(tab, 700.0, 300.0) and saved(tab) == west_circle
  tab.pointer_up()
  expect is_at(saved(tab).markers[0].at, 700, 300)
}

test "a marker stays under the pointer when the plan is enlarged" {
  tab = open_with(Design { markers: [circle(560, 450, reach: 120)] })
  tab.click("Zoom in")
  test_tabs.wait(1s)
  start_drag(tab, "Circle 1 marker", 700, 400)
  tab.pointer_up()
  expect is_at(saved(tab).markers[0].at, 700, 400)
}

test "Escape or Undo in the middle of a drag puts the marker back" {
  tab = open_with(west_circle)
  before = path_of(tab, "path.lot")
  for key in ["escape", "ctrl+z"] {
    start_drag(tab, "Circle 1 marker", 700, 300)
    tab.press("delete")
    tab.press(key)
    point_to(tab, 800, 300)
    tab.pointer_up()
    settle()
    expect saved(tab) == west_circle
      and path_of(tab, "path.lot") == before
      and tab.is_disabled("Undo")
  }
}

test "a drag that's interrupted is undone" {
  tab = open_with(west_circle)
  tab.finger_down("Circle 1 marker", 16.0, 16.0)
  tab.finger_move(css(".printed"), 600.0, 400.0)
  settle()
  expect has_roundabout_at(tab, 600.0, 400.0) and saved(tab) == west_circle
  tab.cancel_touch()
  settle()
  expect has_roundabout_at(tab, 400.0, 400.0) and saved(tab) == west_circle
}

test "a town can be made with no pointer" {
  tab = open_with(Design {})
  for key in ["g", "r", "s"] {
    tab.press(key)
    tab.press_in("Place it for me", "enter")
  }

  settle()
  expect tab.texts(css(".chips button")) == ["Grid 1", "Shoreline", "River"]
  expect figure(tab, "Bridges") > 0
}

test "the arrows move a marker, and Delete removes it" {
  tab = open_with(town_beside_river)
  tab.press_in("Grid 1 marker", "right")
  tab.press_in("Grid 1 marker", "shift+up")
  expect saved(tab).markers[1] == grid(610, 350, reach: 100)
  tab.press_in("Circle 1 marker", "delete")
  expect saved(tab).markers == [grid(610, 350, reach: 100)]
}

test "a thirteenth marker is refused, with the reason" {
  tab = open_with(Design { markers: List.filled(12, grid(600, 400, reach: 80)) })
  tab.click("Circle")
  tab.click("Place it for me")
  expect tab.is_visible("A town has room for 12 markers. Remove one to place another.")
  expect saved(tab).markers.size == 12 and tab.is_disabled("Undo")
}

test "a marker that's too near the sheet's corner to grow isn't said to be in the water" {
  tab = open_with(Design { markers: [circle(20, 20, reach: 80)] })
  expect figure(tab, "Streets") == 0 and tab.has_text(css(".prompt"), "the sheet's edge")
}

test "the blend of directions can be shown, and follows a lone grid everywhere" {
  tab = open_with(Design { markers: [grid(600, 450, reach: 100, angle: 30)], crookedness: 0 })
  expect tab.count(css(".flow-crosses")) == 0
  tab.click("Show how their directions blend")
  arms = drawn(tab, ".flow-crosses").map(it => angle_of(it[1] - it[0]).to_degrees())
  expect arms.size == 2 * 48 * 36
  for i, angle in arms {
    expect angle.is_near(if i % 2 == 0 { 30.0 } else { 120.0 }, 1.0)
  }
}
