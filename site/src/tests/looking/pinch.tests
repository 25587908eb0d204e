// Two fingers zoom, and never change the town.
import random { Rng }
import test_tabs { BrowserTab, css, open_blank_tab }
import ../../design { Design, Place }
import ../../geometry/point { Point, distance, heading, point }
import ../helpers/designs { circle, grid, harbour_town, places }
import ../helpers/driving { land, open_on_phone, settle, slide }
import ../helpers/reading { figures, in_hand, middle_of, saved, sheet_width }

with test_tabs

const bend = "River bend 3"

fn right(pixels: F64) -> Point { point(pixels, 0.0) }

test "a pinch beside a bend enlarges the plan, whichever finger is first and whatever is in hand" {
  set_time_limit(2m)
  tool = each("", "Grid", "Circle", "Shoreline", "River")
  tab = open_on_phone(harbour_town, 390, 800)
  if tool != "" { tab.tap(css(".tools button", text: tool)) }
  (at, width, held) = (middle_of(tab, bend), sheet_width(tab), in_hand(tab))
  fingers = [(-50.0, -110.0), (8.0, 68.0)]
  for order in [[0, 1], [1, 0]] {
    for i in order { land(tab, i + 1, at + right(fingers[i].0)) }
    for i in order { slide(tab, i + 1, at + right(fingers[i].1)) }
    for i in order { tab.finger_up(finger: i + 1) }
    settle()
    expect saved(tab) == harbour_town and figures(tab) == "99 1,700 9 4"
    expect (sheet_width(tab) / width).is_near(178.0 / 58.0, 0.1)
    expect tab.is_disabled("Undo") and in_hand(tab) == held
    tab.tap("Show all")
  }
}

test "one finger drags a bend, unless a second lands before it lifts" {
  set_time_limit(2m)
  tab = open_on_phone(harbour_town, 390, 800)
  at = middle_of(tab, bend)
  land(tab, 1, at)
  slide(tab, 1, at + right(60.0))
  settle()
  expect figures(tab).starts_with("115 1,635 ")
  land(tab, 2, at + right(-80.0))
  settle()
  expect middle_of(tab, bend) == at and figures(tab) == "99 1,700 9 4"
  tab.finger_up(finger: 2)
  slide(tab, 1, at + right(100.0))
  tab.finger_up()
  settle()
  expect middle_of(tab, bend) == at and saved(tab) == harbour_town and tab.is_disabled("Undo")

  land(tab, 1, at)
  slide(tab, 1, at + right(60.0))
  tab.finger_up()
  settle()
  expect saved(tab).river[2] == Place { x: 849, y: 400 } and figures(tab).starts_with("115 1,635 ")
}

// No handle is near another, or near an edge of the sheet.
const handles_apart = Design {
  markers: [circle(400, 400, reach: 100), grid(600, 300, reach: 80)],
  river: places([(900, 100), (850, 450), (900, 800)]),
}

// Every handle and button that can be pressed on the board, the bare sheet, and the desk beside it.
fn spots_on_board(tab: BrowserTab) -> List<Point> {
  sheet = tab.bounding_box(css(".sheet"))
  tab.bounding_boxes(css(".sheet:not(.armed) .grip, .zoomable-buttons button, .prompt button"))
      .map(it => point(it.x + it.width / 2.0, it.y + it.height / 2.0))
    + [middle_of(tab, css(".sheet")), point(sheet.x - 30.0, sheet.y + 200.0)]
}

// Each spot takes a turn under the first finger, and under the second. Chance decides the rest.
test "no pinch changes the town or what's in hand, and each one on the board zooms" {
  set_time_limit(3m)
  (seed, choice) = each(
    (1, "Select Circle 1"),
    (2, "Grid"),
    (3, "Circle"),
    (4, "Shoreline"),
    (5, "River"),
    (6, "Name tool"),
    (7, "Park"),
  )
  var rng = random.new(seed)
  tab = open_on_phone(handles_apart, 800, 1000)
  tab.tap(choice)
  var spots = spots_on_board(tab)
  rng.shuffle(edit spots)
  (held, grips) = (in_hand(tab), tab.bounding_boxes(css(".grip")))
  for i, first in spots {
    pinch(tab, first, spots[(i + 1) % spots.size], edit rng)
    expect saved(tab) == handles_apart and tab.is_disabled("Undo") and tab.count(css("dialog")) == 0
    tab.press_in("Show all", "enter")
    expect in_hand(tab) == held and tab.bounding_boxes(css(".grip")) == grips
  }
}

// The first finger may have set off before the second lands. Either may stay down, and wander.
fn pinch(tab: BrowserTab, start: Point, second: Point, edit rng: Rng) {
  first = if rng.below(2) == 0 { start } else { start + point(-15.0, 20.0) }
  away = (first - second).normalize_or_zero()
  land(tab, 1, start)
  if first != start { slide(tab, 1, first) }
  land(tab, 2, second)

  (width, gap) = (sheet_width(tab), distance(first, second))
  slide(tab, 1, first + away * 20.0)
  slide(tab, 2, second - away * 20.0)
  expect (sheet_width(tab) / width).is_near((gap + 40.0) / gap, 0.02)

  stays = 1 + rng.below(2)
  tab.finger_up(finger: 3 - stays)
  if rng.below(2) == 0 {
    slide(tab, stays, point(400.0, 300.0) + heading(rng.float() * 6.0) * 99.0)
  }

  tab.finger_up(finger: stays)
  settle()
}

test "a pinch with a finger on a slider, or on a handle and off the board, changes nothing" {
  set_time_limit(2m)
  tab = open_on_phone(handles_apart, 1000, 1100)
  tab.tap("Select Circle 1")
  for target in ["Reach", "Angle", "Block size", "Crookedness", "Grid 1 marker"] {
    (at, other) = (middle_of(tab, target), middle_of(tab, css(".figures")))
    for is_first in [true, false] {
      if not is_first { land(tab, 2, other) }
      land(tab, 1, at)
      slide(tab, 1, at + right(40.0))
      if is_first { land(tab, 2, other) }
      slide(tab, 1, at + right(80.0))
      tab.finger_up(finger: 2)
      slide(tab, 1, at + right(120.0))
      tab.finger_up()
      expect saved(tab) == handles_apart and tab.is_disabled("Undo")
      expect ["Reach", "Angle", "Block size", "Crookedness"].map(it => tab.value(it))
        == ["100", "0", "48", "15"]
    }
  }

  tab.press_in("Block size", "right")
  expect saved(tab).block_size == 49
}

test "nor does one whose first finger has begun to scroll the panel" {
  tab = open_on_phone(handles_apart, 390, 800)
  tab.focus("Block size")
  other = middle_of(tab, "Block size") + point(-170.0, -100.0)
  land(tab, 1, other)
  slide(tab, 1, other + point(0.0, 25.0))
  at = middle_of(tab, "Block size")
  land(tab, 2, at)
  slide(tab, 2, at + right(80.0))
  for finger in [1, 2] { tab.finger_up(finger: finger) }
  expect saved(tab) == handles_apart and tab.value("Block size") == "48"
}

// Two fingers land to either side of a point, move from one gap to another, and lift.
fn spread(tab: BrowserTab, at: Point, from: F64, to: F64) {
  for (finger, way) in [(1, -0.5), (2, 0.5)] { land(tab, finger, at + right(from * way)) }
  for (finger, way) in [(1, -0.5), (2, 0.5)] { slide(tab, finger, at + right(to * way)) }
  for finger in [1, 2] { tab.finger_up(finger: finger) }
}

test "a pinch keeps its place on the plan, and quick ones aren't taken for a double tap" {
  tab = open_on_phone(handles_apart, 390, 800)
  (at, width) = (middle_of(tab, "Circle 1 marker"), sheet_width(tab))
  for scale in [1.5, 2.25, 3.375] {
    spread(tab, at, 100.0, 150.0)
    expect (sheet_width(tab) / width).is_near(scale, 0.02)
    expect (middle_of(tab, "Circle 1 marker").x - at.x).abs() < 8.0
  }
}

test "pinches enlarge the plan up to eight times, and save nothing" {
  set_time_limit(2m)
  tab = open_blank_tab()
  tab.add_touch_screen()
  tab.resize(390, 800)
  tab.visit("/")
  settle()
  (at, width) = (middle_of(tab, css(".sheet")), sheet_width(tab))
  for scale in [4.0, 8.0, 8.0] {
    spread(tab, at, 60.0, 240.0)
    expect (sheet_width(tab) / width).is_near(scale, 0.02)
  }

  expect tab.stored_keys(:local) == [] and figures(tab) == "99 1,700 9 4"
}
