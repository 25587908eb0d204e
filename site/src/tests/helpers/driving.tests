// Ways to open the page and to work it.
import json
import test_tabs { BrowserTab, css, open_blank_tab, wait }
import ../../design { Design }
import ../../geometry/point { Point }

pub fn open_with(design: Design) -> BrowserTab {
  tab = open_blank_tab()
  tab.resize(1440, 900)
  tab.visit("/")
  tab.store(:local, "design", json.encode(design))
  tab.reload()
  settle()
  tab
}

pub fn open_on_phone(design: Design, width: Int, height: Int) -> BrowserTab {
  tab = open_blank_tab()
  tab.add_touch_screen()
  tab.resize(width, height)
  tab.store(:local, "design", json.encode(design))
  tab.visit("/")
  settle()
  tab
}

// Lets the town grow.
pub fn settle() { wait(100ms) }

// Its label also says how many names are waiting.
pub fn open_index(tab: BrowserTab) { tab.click(css("[role=tab]:last-child")) }

// These two go by the window's pixels, whatever is there.
pub fn land(tab: BrowserTab, finger: Int, at: Point) {
  tab.finger_down(css(".app"), at.x, at.y, finger: finger)
}

pub fn slide(tab: BrowserTab, finger: Int, to: Point) {
  tab.finger_move(css(".app"), to.x, to.y, finger: finger)
}

// Moves the pointer to a place on the plan, in metres.
pub fn point_to(tab: BrowserTab, x: Int, y: Int) { tab.point_at(css(".printed"), F64(x), F64(y)) }

// Picks up the Park tool, unless it's in hand, and clicks the plan.
pub fn park_at(tab: BrowserTab, x: Int, y: Int) {
  if tab.count(css(".armed")) == 0 { tab.press("p") }
  stroke(tab, [(x, y)])
}

// Presses at the first place, and lets go at the last.
pub fn stroke(tab: BrowserTab, stops: [(Int, Int)]) {
  point_to(tab, stops[0].0, stops[0].1)
  tab.pointer_down()
  for (x, y) in stops[1..] { point_to(tab, x, y) }
  tab.pointer_up()
  settle()
}

pub const probe = "Read the plan with the arrow keys"

// The probe starts in the middle of the paper, and goes 2 m at a time, or 20 m with Shift.
pub fn probe_at(tab: BrowserTab, x: Int, y: Int) {
  tab.focus(probe)
  for (metres, back, forward) in [(x - 600, "left", "right"), (y - 470, "up", "down")] {
    key = if metres < 0 { back } else { forward }
    for _ in 0..metres.abs() / 20 { tab.press("shift+{key}") }
    for _ in 0..metres.abs() % 20 / 2 { tab.press(key) }
  }
}

pub fn set_block_size(tab: BrowserTab, metres: Int) {
  tab.type("Block size", "{metres}")
  settle()
}

// Presses on a handle and moves it, without letting go.
pub fn start_drag(tab: BrowserTab, grip: Str, x: Int, y: Int) {
  tab.hover(grip)
  tab.pointer_down()
  point_to(tab, x, y)
  settle()
}
