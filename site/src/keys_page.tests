import test_tabs { BrowserTab, css, wait }
import ./design { Design, most_bends }
import ./editing { Water, course }
import ./tests/helpers/designs { circle, grid, places }
import ./tests/helpers/driving { open_with, settle }
import ./tests/helpers/reading { figure, saved }

with test_tabs

const town_beside_river = Design {
  markers: [circle(400, 400, reach: 100), grid(600, 400, reach: 100)],
  river: places([(900, 0), (850, 450), (900, 900)]),
}

test "a town can be made with no pointer" {
  tab = open_with(Design {})
  for key in ["g", "r", "s"] {
    tab.press(key)
    tab.press_in("Place it for me", "enter")
  }

  settle()
  expect tab.texts(css(".chips button")) == ["Grid 1", "Shoreline", "River"]
  expect figure(tab, "Bridges") > 0
}

test "the arrows move a marker, and Delete removes it" {
  tab = open_with(town_beside_river)
  tab.press_in("Grid 1 marker", "right")
  tab.press_in("Grid 1 marker", "shift+up")
  expect saved(tab).markers[1] == grid(610, 350, reach: 100)
  tab.press_in("Circle 1 marker", "delete")
  expect saved(tab).markers == [grid(610, 350, reach: 100)]
}

test "Delete takes out one bend, or the whole river once only two are left" {
  tab = open_with(town_beside_river)
  tab.press_in("River bend 2", "delete")
  expect saved(tab).river == places([(900, 0), (900, 900)])
  tab.press_in("River bend 1", "delete")
  expect saved(tab).river.is_empty()
}

test "the controls change the influence that's selected" {
  tab = open_with(town_beside_river)
  tab.click("Select Grid 1")
  tab.type("Reach", "150")
  tab.type("Angle", "30")
  tab.click("Select River")
  tab.type("Width", "60")
  tab.type("Bridges wanted", "2")
  markers = [town_beside_river.markers[0], grid(600, 400, reach: 150, angle: 30)]
  expect saved(tab) == Design { ..town_beside_river, markers, river_width: 60, bridges: 2 }
  settle()
  expect tab.is_visible("No other place between the quays needs a bridge.")
  tab.click("Remove")
  expect saved(tab).river.is_empty() and saved(tab).markers == markers
}

test "typing a name doesn't work the shortcuts" {
  tab = open_with(town_beside_river)
  tab.click("Select Grid 1")
  tab.type("Name", "grns")
  tab.press("backspace")
  tab.press("enter")
  expect saved(tab).markers == town_beside_river.markers
    and saved(tab).seed == town_beside_river.seed
  expect not tab.is_visible("Place it for me")
}

test "a tool is put down by Escape, by its own button, or by opening the index" {
  tab = open_with(town_beside_river)
  for way in ["escape", "Grid", "Index"] {
    tab.press("g")
    expect tab.is_visible("Place it for me")
    if way == "escape" { tab.press(way) } else { tab.click(way) }
    expect not tab.is_visible("Place it for me")
  }
}

test "a thirteenth marker is refused, with the reason" {
  tab = open_with(Design { markers: List.filled(12, grid(600, 400, reach: 80)) })
  tab.click("Circle")
  tab.click("Place it for me")
  expect tab.is_visible("A town has room for 12 markers. Remove one to place another.")
  expect saved(tab).markers.size == 12 and tab.is_disabled("Undo")
}

test "a river can be given a fifth bend with no pointer" {
  tab = open_with(Design {})
  tab.press("r")
  tab.press_in("Place it for me", "enter")
  tab.press_in("Add a bend", "enter")
  expect saved(tab).river.size == 5
}

test "either water can have any number of bends that a stroke can, and keeps those that it had" {
  water = each(Water.all)
  ends = places([(0, 700), (1200, 800)])
  tab = open_with(Design { shore: ends, river: ends })
  tab.press_in("Select {water.title}", "enter")
  for count in 3..=most_bends {
    before = saved(tab)
    tab.press_in("Add a bend", "enter")
    after = saved(tab)
    (had, has) = (course(before, water), course(after, water))
    expect has.size == count and has.filter(it => had.has(it)) == had
  }

  expect tab.is_disabled("Add a bend")
}

fn zoom_in(tab: BrowserTab) {
  for _ in 0..2 { tab.press_in("Zoom in", "enter") }
}

fn is_in_view(tab: BrowserTab, label: Str) -> Bool {
  wait(500ms)
  tab.bounding_box(label).overlaps(tab.bounding_box(css("main")))
}

test "a bend that's reached by Tab comes into view on an enlarged plan" {
  tab = open_with(town_beside_river)
  zoom_in(tab)
  tab.press_in("River bend 2", "tab")
  expect tab.is_focused("River bend 3") and is_in_view(tab, "River bend 3")
}

test "whichever grip has the focus stays in view, as it's reached and as it's moved" {
  set_time_limit(2m)
  tab = open_with(town_beside_river)
  zoom_in(tab)
  tab.focus("River bend 1")
  for label in ["River bend 2", "River bend 3", "Circle 1 marker", "Circle 1 reach and angle"] {
    tab.press("tab")
    expect tab.is_focused(label) and is_in_view(tab, label)
    for _ in 0..5 { tab.press("shift+up") }
    expect is_in_view(tab, label)
  }
}
