// Ways to work the page, and to read back what it has drawn and saved.
import json
import test_tabs { BrowserTab, css, open_blank_tab, wait }
import ./design { Design }
import ./geometry/point { Point, point }
import ./rules/road { Kind }

pub fn open_with(design: Design) -> BrowserTab {
  tab = open_blank_tab()
  tab.resize(1440, 900)
  tab.visit("/")
  tab.store(:local, "design", json.encode(design))
  tab.reload()
  settle()
  tab
}

// Lets the town grow.
pub fn settle() { wait(100ms) }

pub fn saved(tab: BrowserTab) -> Design {
  text = tab.stored(:local, "design") else panic("nothing is saved")
  json.try_decode<Design>(text) else panic("what's saved isn't a design")
}

pub fn path_of(tab: BrowserTab, selector: Str) -> Text {
  tab.attribute(css(selector), "d") else panic("it isn't a path")
}

// The points of each line or shape in a path. A shape ends with its first point again.
pub fn drawn(tab: BrowserTab, selector: Str) -> List<List<Point>> {
  path_of(tab, selector).split('M').list()[1..].map(part => {
    line = part.replace("Z", "").split('L').list().map(parse_point)
    if part.ends_with("Z") { line + [line[0]] } else { line }
  })
}

fn parse_point(text: Str) -> Point {
  [some(x), some(y)] = text.split(' ').list().map(it => it.to_float()) else panic("not a point")
  point(x, y)
}

pub fn figure(tab: BrowserTab, label: Str) -> Int {
  place = tab.texts(css(".figures dt")).find(label) else panic("there's no such figure")
  tab.texts(css(".figures dd"))[place].replace(",", "").to_int() else panic("it isn't a number")
}

// Each kind of street has a layer of paving.
pub fn streets_drawn(tab: BrowserTab) -> List<List<Point>> {
  Kind.all.flat_map(kind => drawn(tab, ".paving[data-street={kind.name}]"))
}
