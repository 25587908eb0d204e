// Ways to read back what the page shows, and what it has saved.
import json
import test_tabs { BrowserTab, css }
import ../../design { Design }
import ../../geometry/point { Point, point }
import ../../rules/road { Kind }
import ./driving { open_index, point_to }
import ./svg { lines_in }

pub fn saved(tab: BrowserTab) -> Design {
  text = tab.stored(:local, "design") else panic("nothing is saved")
  json.try_decode<Design>(text) else panic("what's saved isn't a design")
}

pub fn path_of(tab: BrowserTab, selector: Str) -> Text {
  tab.attribute(css(selector), "d") else panic("it isn't a path")
}

pub fn drawn(tab: BrowserTab, selector: Str) -> List<List<Point>> {
  lines_in(path_of(tab, selector))
}

// Each kind of street has a layer of paving.
pub fn streets_drawn(tab: BrowserTab) -> List<List<Point>> {
  Kind.all.flat_map(kind => drawn(tab, ".paving[data-street={kind.name}]"))
}

pub fn figure(tab: BrowserTab, label: Str) -> Int {
  place = tab.texts(css(".figures dt")).find(label) else panic("there's no such figure")
  tab.texts(css(".figures dd"))[place].replace(",", "").to_int() else panic("it isn't a number")
}

// The streets, lots, parks and bridges.
pub fn figures(tab: BrowserTab) -> Text { tab.texts(css(".figures dd")).join(" ") }

// Each entry, as in "Mill Lane C1".
pub fn index_shown(tab: BrowserTab) -> List<Text> {
  open_index(tab)
  (names, squares) = (tab.texts(css(".index .name")), tab.texts(css(".index .square")))
  List.filled_by(names.size, i => "{names[i]} {squares[i]}")
}

// The title and the detail of what the pointer or the probe is on.
pub fn said(tab: BrowserTab) -> List<Text> { tab.texts(css(".finding b, .finding span")) }

pub fn said_at(tab: BrowserTab, x: Int, y: Int) -> List<Text> {
  point_to(tab, x, y)
  said(tab)
}

pub fn choices_shown(tab: BrowserTab) -> Text {
  tab.texts(css(".choices p"))[0].replace("Parks and houses: ", "")
}

// Where the middle of an element is in the window.
pub fn middle_of(tab: BrowserTab, target: Str) -> Point {
  box = tab.bounding_box(target)
  point(box.x + box.width / 2.0, box.y + box.height / 2.0)
}

pub fn houses_drawn(tab: BrowserTab) -> List<List<Point>> {
  [".house", ".pale_house", ".dark_house"].flat_map(it => drawn(tab, it))
}

// The tool that's in hand, or else what's selected.
pub fn in_hand(tab: BrowserTab) -> List<Text> { tab.texts(css(".panel [aria-pressed=true]")) }

pub fn sheet_width(tab: BrowserTab) -> F64 { tab.bounding_box(css(".sheet")).width }

pub fn lots_and_parks(tab: BrowserTab) -> (Int, Int) { (figure(tab, "Lots"), figure(tab, "Parks")) }

pub fn position_of(tab: BrowserTab, selector: Str) -> Point {
  (some(x), some(y)) =
    (number_in(tab, selector, "x"), number_in(tab, selector, "y")) else panic("it has no position")
  point(x, y)
}

fn number_in(tab: BrowserTab, selector: Str, name: Str) -> F64? {
  tab.attribute(css(selector), name)?.to_float()
}
