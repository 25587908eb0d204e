import test_tabs { BrowserTab, css }
import ./design { Design }
import ./geometry/point { Point, distance, point }
import ./geometry/polygon
import ./geometry/polyline
import ./tests/helpers/designs { circle, grid }
import ./tests/helpers/driving { open_with, point_to, settle, stroke }
import ./tests/helpers/reading { drawn, figure, path_of, saved }
import ./tests/helpers/shapes { is_at }

with test_tabs

const west_circle = Design { markers: [circle(400, 400, reach: 120)] }

fn hold(tab: BrowserTab, grip: Str, x: Int, y: Int) {
  tab.hover(grip)
  tab.pointer_down()
  point_to(tab, x, y)
  settle()
}

fn has_roundabout_at(tab: BrowserTab, x: F64, y: F64) -> Bool {
  rings = drawn(tab, ".paving[data-street=roundabout]")
  rings.any(ring => distance(polygon.centre(ring), point(x, y)) < 3.0)
}

test "a click places a circle, and a roundabout grows there" {
  tab = open_with(Design {})
  expect tab.is_visible("Add a grid or a circle, and a town will grow round it.")
  tab.click("Circle")
  stroke(tab, [(300, 500), (306, 503)])
  expect has_roundabout_at(tab, 300.0, 500.0) and figure(tab, "Lots") > 100
  expect tab.value("Reach") == "160"

  // The tool has been put down, so a second click places nothing.
  stroke(tab, [(900, 300)])
  expect saved(tab).markers.size == 1
}

test "a drag places a grid, sizes it and turns it, as one step to undo" {
  tab = open_with(west_circle)
  tab.click("Grid")
  stroke(tab, [(800, 400), (850, 450), (900, 500)])
  placed = saved(tab).markers[1]
  expect placed.pattern == :grid and is_at(placed.at, 800, 400)
  expect 139 <= placed.reach <= 143 and 44 <= placed.angle <= 46
  tab.click("Undo")
  expect saved(tab) == west_circle and tab.is_disabled("Undo") and not tab.is_visible("Reach")
}

test "the town follows a marker while it's dragged, and is saved when it's let go" {
  tab = open_with(west_circle)
  hold(tab, "Circle 1 marker", 700, 300)
  expect has_roundabout_at(tab, 700.0, 300.0) and saved(tab) == west_circle
  tab.pointer_up()
  expect is_at(saved(tab).markers[0].at, 700, 300)
}

test "a marker stays under the pointer when the plan is enlarged" {
  tab = open_with(Design { markers: [circle(560, 450, reach: 120)] })
  tab.click("Zoom in")
  test_tabs.wait(1s)
  hold(tab, "Circle 1 marker", 700, 400)
  tab.pointer_up()
  expect is_at(saved(tab).markers[0].at, 700, 400)
}

test "clicking a marker selects it without moving it, and its rim then sets its reach" {
  tab = open_with(west_circle)
  tab.click("Circle 1 marker")
  expect tab.is_disabled("Undo")
  hold(tab, "Circle 1 reach and angle", 400, 600)
  tab.pointer_up()
  expect 198 <= saved(tab).markers[0].reach <= 202 and tab.value("Angle") == "90"
}

test "Escape or Undo in the middle of a drag puts the marker back" {
  tab = open_with(west_circle)
  before = path_of(tab, "path.lot")
  for key in ["escape", "ctrl+z"] {
    hold(tab, "Circle 1 marker", 700, 300)
    tab.press("delete")
    tab.press(key)
    point_to(tab, 800, 300)
    tab.pointer_up()
    settle()
    expect saved(tab) == west_circle
      and path_of(tab, "path.lot") == before
      and tab.is_disabled("Undo")
  }
}

test "a drag that's interrupted is undone" {
  tab = open_with(west_circle)
  tab.finger_down("Circle 1 marker", 16.0, 16.0)
  tab.finger_move(css(".printed"), 600.0, 400.0)
  settle()
  expect has_roundabout_at(tab, 600.0, 400.0) and saved(tab) == west_circle
  tab.cancel_touch()
  settle()
  expect has_roundabout_at(tab, 400.0, 400.0) and saved(tab) == west_circle
}

test "a river that's drawn through the town is bridged" {
  tab = open_with(Design { markers: [grid(500, 450, reach: 200)] })
  tab.click("River")
  stroke(tab, [(600, 100)])
  expect saved(tab).river.is_empty()
  expect tab.is_visible("Hold the pointer down, and drag it along where the river should run.")

  stroke(tab, [(600, 100), (560, 450), (600, 800)])
  expect saved(tab).river.size == 3
  bridges = drawn(tab, ".paving[data-street=bridge]")
  expect bridges.size == figure(tab, "Bridges") == tab.count(css(".bridges li"))
  expect bridges.size > 1

  hold(tab, "River bend 2", 450, 450)
  tab.pointer_up()
  expect is_at(saved(tab).river[1], 450, 450)
}

test "a shoreline puts the sea on the side away from the town, until they're swapped" {
  tab = open_with(west_circle)
  tab.click("Shoreline")
  stroke(tab, [(1100, 700), (100, 700)])
  expect polygon.contains(drawn(tab, "path.water")[0], point(600.0, 800.0))
  tab.click("Swap land and sea")
  settle()
  expect polygon.contains(drawn(tab, "path.water")[0], point(400.0, 400.0))
  expect tab.is_visible(
    "There's too little land. Drag a marker away from the water or the sheet's edge."
  )
}

test "pointing at a lot tells its area, and picks out the street that it fronts" {
  tab = open_with(west_circle)
  lot = drawn(tab, "path.lot").max_by(it => polygon.area(it).to_int_clamped()) else panic("no lots")
  middle = polygon.centre(lot)
  tab.point_at(css(".printed"), middle.x, middle.y)
  expect drawn(tab, ".pointed-ground") == [lot]
  expect tab.texts(css(".finding b"))[0].starts_with("A lot on ")
  area = tab.texts(css(".finding span"))[0].replace(" m²", "").to_float() else panic("no area")
  expect area.is_near(polygon.area(lot), 4.0)
  street = drawn(tab, ".pointed-street")[0]
  expect lot.count(corner => distance(corner, polyline.nearest(street, corner)) < 7.0) >= 2

  tab.hover("Regrow")
  expect tab.count(css(".finding")) == 0
}

// Its rim is 200 m off the sheet, so the handle is pinned at (1200, 450).
const by_the_edge = Design { markers: [grid(1100, 450, reach: 300)] }
const handle = "Grid 1 reach and angle"

test "a pinned handle stays as it is when it's pressed, and goes where it's dragged" {
  tab = open_with(by_the_edge)
  tab.click("Select Grid 1")
  tab.click(handle)
  expect saved(tab) == by_the_edge and tab.is_disabled("Undo")

  hold(tab, handle, 1150, 550)
  tab.pointer_up()
  expect (tab.value("Reach"), tab.value("Angle")) == ("112", "63")
  tab.click("Undo")
  expect saved(tab) == by_the_edge and tab.is_disabled("Undo")
}

// Where the middle of the handle is shown, in metres. The paper starts 32 m before the sheet.
fn handle_at(tab: BrowserTab) -> Point {
  (paper, box) = (tab.bounding_box(css(".printed")), tab.bounding_box(handle))
  middle = point(box.x + box.width / 2.0 - paper.x, box.y + box.height / 2.0 - paper.y)
  middle * (1264.0 / paper.width) - 32.0
}

test "wherever a handle is shown, it's then under the pointer, as far as a reach may go" {
  set_time_limit(2m)
  (x, y, angle) =
    each((1100, 450, 10), (100, 450, 180), (600, 100, 270), (100, 800, 135), (600, 450, 0))
  town = Design { markers: [grid(x, y, reach: 300, angle: angle)] }
  tab = open_with(town)
  tab.click("Select Grid 1")
  tab.hover(handle)
  tab.pointer_down()

  // A pen or a finger may report a move that goes nowhere.
  tab.hover(handle)
  expect tab.value("Reach") == "300"

  // Some of these are in the margin, and some are too near the marker or too far from it.
  centre = point(F64(x), F64(y))
  for (to_x, to_y) in [(x + 50, y + 90), (x - 120, y - 40), (x + 30, y), (1220, 300), (300, 915)] {
    point_to(tab, to_x, to_y)
    way = point(F64(to_x), F64(to_y)) - centre
    reach = way.length().clamp(80.0, 480.0)

    // An angle is in whole degrees, and the pointer is at a whole pixel.
    expect distance(handle_at(tab), centre + way.normalize_or_zero() * reach) < 2.0 + reach / 100.0
  }

  tab.pointer_up()
  expect handle_at(tab).y < 901.0
}
