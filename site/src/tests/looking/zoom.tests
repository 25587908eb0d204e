// Enlarging the plan, and keeping what has the focus in view.
import test_tabs { BrowserTab, css, wait }
import ../helpers/designs { harbour_town, town_beside_river }
import ../helpers/driving { open_with, point_to }
import ../helpers/reading { figures, saved, sheet_width }

with test_tabs

fn zoom_in(tab: BrowserTab) {
  for _ in 0..2 { tab.press_in("Zoom in", "enter") }
}

fn is_in_view(tab: BrowserTab, label: Str) -> Bool {
  wait(500ms)
  tab.bounding_box(label).overlaps(tab.bounding_box(css("main")))
}

test "a bend that's reached by Tab comes into view on an enlarged plan" {
  tab = open_with(town_beside_river)
  zoom_in(tab)
  tab.press_in("River bend 2", "tab")
  expect tab.is_focused("River bend 3") and is_in_view(tab, "River bend 3")
}

test "whichever grip has the focus stays in view, as it's reached and as it's moved" {
  set_time_limit(2m)
  tab = open_with(town_beside_river)
  zoom_in(tab)
  tab.focus("River bend 1")
  for label in ["River bend 2", "River bend 3", "Circle 1 marker", "Circle 1 reach and angle"] {
    tab.press("tab")
    expect tab.is_focused(label) and is_in_view(tab, label)
    for _ in 0..5 { tab.press("shift+up") }
    expect is_in_view(tab, label)
  }
}

test "with no tool in hand, a double click enlarges the plan twofold, and changes nothing" {
  tab = open_with(harbour_town)
  width = sheet_width(tab)
  point_to(tab, 520, 635)
  for _ in 0..2 {
    tab.pointer_down()
    tab.pointer_up()
  }

  wait(1s)
  expect (sheet_width(tab) / width).is_near(2.0, 0.01)
  expect saved(tab) == harbour_town and figures(tab) == "99 1,700 9 4" and tab.is_disabled("Undo")
}
