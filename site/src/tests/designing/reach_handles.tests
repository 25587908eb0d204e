// The handle on a marker's rim, which sets its reach and its angle.
import test_tabs { BrowserTab, css }
import ../../design { Design }
import ../../geometry/point { Point, distance, point }
import ../helpers/designs { grid, west_circle }
import ../helpers/driving { open_with, point_to, start_drag }
import ../helpers/reading { saved }

with test_tabs

test "clicking a marker selects it without moving it, and its rim then sets its reach" {
  tab = open_with(west_circle)
  tab.click("Circle 1 marker")
  expect tab.is_disabled("Undo")
  start_drag(tab, "Circle 1 reach and angle", 400, 600)
  tab.pointer_up()
  expect 198 <= saved(tab).markers[0].reach <= 202 and tab.value("Angle") == "90"
}

// Its rim is 200 m off the sheet, so the handle is pinned at (1200, 450).
const by_the_edge = Design { markers: [grid(1100, 450, reach: 300)] }
const handle = "Grid 1 reach and angle"

test "a pinned handle stays as it is when it's pressed, and goes where it's dragged" {
  tab = open_with(by_the_edge)
  tab.click("Select Grid 1")
  tab.click(handle)
  expect saved(tab) == by_the_edge and tab.is_disabled("Undo")

  start_drag(tab, handle, 1150, 550)
  tab.pointer_up()
  expect (tab.value("Reach"), tab.value("Angle")) == ("112", "63")
  tab.click("Undo")
  expect saved(tab) == by_the_edge and tab.is_disabled("Undo")
}

// Where the middle of the handle is shown, in metres. The paper starts 32 m before the sheet.
fn handle_at(tab: BrowserTab) -> Point {
  (paper, box) = (tab.bounding_box(css(".printed")), tab.bounding_box(handle))
  middle = point(box.x + box.width / 2.0 - paper.x, box.y + box.height / 2.0 - paper.y)
  middle * (1264.0 / paper.width) - 32.0
}

test "wherever a handle is shown, it's then under the pointer, as far as a reach may go" {
  set_time_limit(2m)
  (x, y, angle) =
    each((1100, 450, 10), (100, 450, 180), (600, 100, 270), (100, 800, 135), (600, 450, 0))
  town = Design { markers: [grid(x, y, reach: 300, angle: angle)] }
  tab = open_with(town)
  tab.click("Select Grid 1")
  tab.hover(handle)
  tab.pointer_down()

  // A pen or a finger may report a move that goes nowhere.
  tab.hover(handle)
  expect tab.value("Reach") == "300"

  // Some of these are in the margin, and some are too near the marker or too far from it.
  centre = point(F64(x), F64(y))
  for (to_x, to_y) in [(x + 50, y + 90), (x - 120, y - 40), (x + 30, y), (1220, 300), (300, 915)] {
    point_to(tab, to_x, to_y)
    way = point(F64(to_x), F64(to_y)) - centre
    reach = way.length().clamp(80.0, 480.0)

    // An angle is in whole degrees, and the pointer is at a whole pixel.
    expect distance(handle_at(tab), centre + way.normalize_or_zero() * reach) < 2.0 + reach / 100.0
  }

  tab.pointer_up()
  expect handle_at(tab).y < 901.0
}
