// Ways to work the page, and to read back what it has drawn and saved.
import json
import test_tabs { BrowserTab, css, open_blank_tab, wait }
import ./design { Design, Place }
import ./geometry/point { Point, point }
import ./rules/road { Kind }

pub fn open_with(design: Design) -> BrowserTab {
  tab = open_blank_tab()
  tab.resize(1440, 900)
  tab.visit("/")
  tab.store(:local, "design", json.encode(design))
  tab.reload()
  settle()
  tab
}

pub fn open_on_phone(design: Design, width: Int, height: Int) -> BrowserTab {
  tab = open_blank_tab()
  tab.add_touch_screen()
  tab.resize(width, height)
  tab.store(:local, "design", json.encode(design))
  tab.visit("/")
  settle()
  tab
}

pub fn open_link(link: Str) -> BrowserTab {
  tab = open_with(Design {})
  tab.visit(link)
  settle()
  tab
}

// Lets the town grow.
pub fn settle() { wait(100ms) }

pub fn saved(tab: BrowserTab) -> Design {
  text = tab.stored(:local, "design") else panic("nothing is saved")
  json.try_decode<Design>(text) else panic("what's saved isn't a design")
}

pub fn path_of(tab: BrowserTab, selector: Str) -> Text {
  tab.attribute(css(selector), "d") else panic("it isn't a path")
}

pub fn drawn(tab: BrowserTab, selector: Str) -> List<List<Point>> {
  lines_in(path_of(tab, selector))
}

// The points of each line or shape in a path. A shape ends with its first point again.
pub fn lines_in(path: Str) -> List<List<Point>> {
  path.split('M').list()[1..].map(part => {
    line = part.replace("Z", "").split('L').list().map(parse_point)
    if part.ends_with("Z") { line + [line[0]] } else { line }
  })
}

pub fn centres_of_discs(path: Str) -> List<Point> {
  path.split('M').list()[1..].map(part => parse_point(part.cut('m').0))
}

fn parse_point(text: Str) -> Point {
  [some(x), some(y)] = text.split(' ').list().map(it => it.to_float()) else panic("not a point")
  point(x, y)
}

pub fn download(tab: BrowserTab) -> Text {
  tab.click("Share")
  tab.click("Download the plan and index")
  settle()
  [file] = tab.downloads() else panic("expected one file")
  file.text()
}

// The texts that have this class.
pub fn lettered(svg: Str, class: Str) -> List<Text> {
  svg.split_text("<text ")
    .list()[1..]
    .filter(it => it.cut('>').0.contains(class))
    .map(it => unescaped((it.cut('>').1 else "").cut('<').0))
}

fn unescaped(xml: Str) -> Text {
  var text: Text = xml
  for (code, plain) in [("lt", "<"), ("gt", ">"), ("quot", `"`), ("#39", "'"), ("amp", "&")] {
    text = text.replace("&{code};", plain)
  }

  text
}

// The texts that are set along a path, and have this class.
pub fn captioned(svg: Str, class: Str) -> List<Text> {
  svg.split_text("<text class=\"{class}")
    .list()[1..]
    .map(it => unescaped(it.cut_text("</textPath>").0.cut_last('>').1 else ""))
}

// Its label also says how many names are waiting.
pub fn open_index(tab: BrowserTab) { tab.click(css("[role=tab]:last-child")) }

// Each entry, as in "Mill Lane C1".
pub fn index_shown(tab: BrowserTab) -> List<Text> {
  open_index(tab)
  (names, squares) = (tab.texts(css(".index .name")), tab.texts(css(".index .square")))
  List.filled_by(names.size, i => "{names[i]} {squares[i]}")
}

pub fn figure(tab: BrowserTab, label: Str) -> Int {
  place = tab.texts(css(".figures dt")).find(label) else panic("there's no such figure")
  tab.texts(css(".figures dd"))[place].replace(",", "").to_int() else panic("it isn't a number")
}

// The streets, lots, parks and bridges.
pub fn figures(tab: BrowserTab) -> Text { tab.texts(css(".figures dd")).join(" ") }

// Where the middle of an element is in the window.
pub fn middle_of(tab: BrowserTab, target: Str) -> Point {
  box = tab.bounding_box(target)
  point(box.x + box.width / 2.0, box.y + box.height / 2.0)
}

// These two go by the window's pixels, whatever is there.
pub fn land(tab: BrowserTab, finger: Int, at: Point) {
  tab.finger_down(css(".app"), at.x, at.y, finger: finger)
}

pub fn slide(tab: BrowserTab, finger: Int, to: Point) {
  tab.finger_move(css(".app"), to.x, to.y, finger: finger)
}

// Each kind of street has a layer of paving.
pub fn streets_drawn(tab: BrowserTab) -> List<List<Point>> {
  Kind.all.flat_map(kind => drawn(tab, ".paving[data-street={kind.name}]"))
}

// Whether each of these lines can be reached from the first.
pub fn are_joined(streets: [List<Point>]) -> Bool {
  var reached: List<List<Point>> = [streets[0]]
  while streets.first_where(
    it => not reached.has(it) and reached.any(other => other.any(at => it.has(at)))
  ) is some(next) {
    reached.push(next)
  }

  reached.size == streets.size
}

// Moves the pointer to a place on the plan, in metres.
pub fn point_to(tab: BrowserTab, x: Int, y: Int) { tab.point_at(css(".printed"), F64(x), F64(y)) }

pub fn said_at(tab: BrowserTab, x: Int, y: Int) -> List<Text> {
  point_to(tab, x, y)
  tab.texts(css(".finding b, .finding span"))
}

// Picks up the Name tool, and clicks the plan.
pub fn choose_at(tab: BrowserTab, x: Int, y: Int) {
  tab.press("t")
  stroke(tab, [(x, y)])
}

// Picks up the Park tool, unless it's in hand, and clicks the plan.
pub fn park_at(tab: BrowserTab, x: Int, y: Int) {
  if tab.count(css(".armed")) == 0 { tab.press("p") }
  stroke(tab, [(x, y)])
}

pub fn choices_shown(tab: BrowserTab) -> Text {
  tab.texts(css(".choices p"))[0].replace("Parks and houses: ", "")
}

// Types into the name box, and confirms.
pub fn enter_name(tab: BrowserTab, text: Str) {
  tab.type(css(".name-box input"), text)
  tab.press("enter")
  settle()
}

pub fn name_at(tab: BrowserTab, x: Int, y: Int, text: Str) {
  choose_at(tab, x, y)
  enter_name(tab, text)
}

pub fn complaint(tab: BrowserTab) -> List<Text> { tab.texts(css(".name-box [role=alert]")) }

// Presses at the first place, and lets go at the last.
pub fn stroke(tab: BrowserTab, stops: [(Int, Int)]) {
  point_to(tab, stops[0].0, stops[0].1)
  tab.pointer_down()
  for (x, y) in stops[1..] { point_to(tab, x, y) }
  tab.pointer_up()
  settle()
}

// A pixel is more than a metre, so the pointer can't be more exact than this.
pub fn is_at(place: Place, x: Int, y: Int) -> Bool {
  (place.x - x).abs() <= 2 and (place.y - y).abs() <= 2
}
