// The page on a phone, whether that's upright or sideways.
import test_tabs { BoundingBox, BrowserTab, css, wait }
import ../../design { Design }
import ../../geometry/point { point }
import ../helpers/designs { grid_and_circle, harbour_town, roundabout_town }
import ../helpers/driving { land, open_on_phone, open_with, settle, slide }
import ../helpers/menus { store_earlier_towns }
import ../helpers/naming { choose_at, enter_name, name_at }
import ../helpers/reading { saved }

with test_tabs

test "the page fits a phone, with the whole plan in view" {
  tab = open_with(grid_and_circle)
  tab.resize(360, 740)
  expect not tab.overflows_horizontally(css("html"))
  sheet = tab.bounding_box(css(".sheet"))
  expect sheet.width > 340.0 and not sheet.overlaps(tab.bounding_box(css("aside")))
}

fn is_within(inner: BoundingBox, outer: BoundingBox) -> Bool {
  outer.x - 1.0 <= inner.x <= outer.x + outer.width + 1.0 - inner.width
    and outer.y - 1.0 <= inner.y <= outer.y + outer.height + 1.0 - inner.height
}

// Scrolls the panel with a finger until the target is all in view. The finger is in the margin, but
// not so near the board that the browser would take it to mean that.
fn swipe_to(tab: BrowserTab, target: Str) {
  panel = tab.bounding_box(css(".panel"))
  expect panel.height >= 100.0
  start = point(panel.x + 14.0, panel.y + panel.height - 4.0)
  for _ in 0..12 {
    box = tab.bounding_box(target)
    if is_within(box, panel) { return }
    land(tab, 1, start)
    slide(tab, 1, point(start.x, max(start.y - (box.y - panel.y), 1.0)))
    tab.finger_up()
  }

  expect is_within(tab.bounding_box(target), panel)
}

// Unlike `tap`, this scrolls nothing into view.
fn touch(tab: BrowserTab, target: Str) {
  box = tab.bounding_box(target)
  tab.finger_down(target, box.width / 2.0, box.height / 2.0)
  tab.finger_up()
  settle()
}

test "by touch alone, I add a grid, change the block size, and rename the index's last street" {
  set_time_limit(3m)
  (width, height) = each((800, 304), (667, 331), (640, 300))
  tab = open_on_phone(harbour_town, width, height)
  swipe_to(tab, "Grid")
  touch(tab, "Grid")
  tab.finger_down(css(".printed"), 150.0, 150.0)
  tab.finger_up()
  expect saved(tab).markers.size == 5

  swipe_to(tab, "Block size")
  touch(tab, "Block size")
  expect saved(tab).block_size == 54

  touch(tab, "Index")
  last = css(".index li:last-child .plain")
  swipe_to(tab, last)
  touch(tab, last)
  wait(1s)
  board = tab.bounding_box(css("main"))
  expect is_within(board, BoundingBox { x: 0.0, y: 0.0, width: F64(width), height: F64(height) })
  expect is_within(tab.bounding_box(css(".found-square")), board)

  touch(tab, css(".rename"))
  tab.type(css(".name-box input"), "Zig Zag")
  touch(tab, "Confirm")
  expect saved(tab).own_names().texts() == ["Zig Zag"]
}

test "every sideways screen has room for the plan, the panel, and whatever opens over them" {
  set_time_limit(3m)
  width = each(640, 667, 740, 832, 833, 932, 1180)
  tab = open_on_phone(roundabout_town, width, 300)
  store_earlier_towns(tab, [Design { name: "Old" }])
  heights = List.filled_by(17, i => 300 + 20 * i + i % 2)

  tab.press("p")
  for height in heights {
    window = resized(tab, width, height)
    [sheet, panel, prompt] = [".sheet", ".panel", ".prompt p"].map(it => tab.bounding_box(css(it)))
      else panic("there are three")
    expect panel.height >= 100.0 and sheet.height >= 200.0
    expect [sheet, panel, prompt].all(it => is_within(it, window))
    expect not sheet.overlaps(panel) and not prompt.overlaps(panel)
    expect not tab.overflows_horizontally(css("html"))
  }

  // With a name to remove and a complaint, the box is at its tallest.
  name_at(tab, 600, 470, "The Green")
  choose_at(tab, 600, 470)
  enter_name(tab, "")
  for height in heights {
    window = resized(tab, width, height)
    for part in [css(".name-box input"), "Cancel", "Confirm"] {
      box = tab.bounding_box(part)
      expect is_within(box, window) and is_within(box, tab.bounding_box(css(".name-box")))
    }
  }

  tab.press("escape")
  window = resized(tab, width, 300)
  tab.tap("New town")
  for label in ["Earlier towns", "Delete Old", "Cancel"] {
    tab.focus(label)
    expect is_within(tab.bounding_box(label), window)
    touch(tab, label)
  }
}

fn resized(tab: BrowserTab, width: Int, height: Int) -> BoundingBox {
  tab.resize(width, height)
  BoundingBox { x: 0.0, y: 0.0, width: F64(width), height: F64(height) }
}
