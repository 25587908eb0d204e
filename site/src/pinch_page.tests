// Two fingers zoom, and never change the town.
import test_tabs { BrowserTab, css }
import ./design { Design, Place }
import ./driving { figures, land, middle_of, open_on_phone, saved, settle, slide }
import ./geometry/point { Point, point }
import ./samples { Sample }

with test_tabs

const harbour = Sample.harbour.design()
const bend = "River bend 3"

fn sheet_width(tab: BrowserTab) -> F64 { tab.bounding_box(css(".sheet")).width }

// The tool that's in hand, or else what's selected.
fn in_hand(tab: BrowserTab) -> List<Text> { tab.texts(css(".panel [aria-pressed=true]")) }

fn right(pixels: F64) -> Point { point(pixels, 0.0) }

test "a pinch beside a bend enlarges the plan, whichever finger is first and whatever is in hand" {
  set_time_limit(2m)
  tool = each("", "Grid", "Circle", "Shoreline", "River")
  tab = open_on_phone(harbour, 390, 800)
  if tool != "" { tab.tap(css(".tools button", text: tool)) }
  (at, width, held) = (middle_of(tab, bend), sheet_width(tab), in_hand(tab))
  fingers = [(-50.0, -110.0), (8.0, 68.0)]
  for order in [[0, 1], [1, 0]] {
    for i in order { land(tab, i + 1, at + right(fingers[i].0)) }
    for i in order { slide(tab, i + 1, at + right(fingers[i].1)) }
    for i in order { tab.finger_up(finger: i + 1) }
    settle()
    expect saved(tab) == harbour and figures(tab) == "99 1,700 9 4"
    expect (sheet_width(tab) / width).is_near(178.0 / 58.0, 0.1)
    expect tab.is_disabled("Undo") and in_hand(tab) == held
    tab.tap("Show all")
  }
}

test "one finger drags a bend, unless a second lands before it lifts" {
  set_time_limit(2m)
  tab = open_on_phone(harbour, 390, 800)
  at = middle_of(tab, bend)
  land(tab, 1, at)
  slide(tab, 1, at + right(60.0))
  settle()
  expect figures(tab).starts_with("115 1,635 ")
  land(tab, 2, at + right(-80.0))
  settle()
  expect middle_of(tab, bend) == at and figures(tab) == "99 1,700 9 4"
  tab.finger_up(finger: 2)
  slide(tab, 1, at + right(100.0))
  tab.finger_up()
  settle()
  expect middle_of(tab, bend) == at and saved(tab) == harbour and tab.is_disabled("Undo")

  land(tab, 1, at)
  slide(tab, 1, at + right(60.0))
  tab.finger_up()
  settle()
  expect saved(tab).river[2] == Place { x: 849, y: 400 } and figures(tab).starts_with("115 1,635 ")
}
