// Reads the plan back from the page, as someone with a ruler would.
import test_tabs { BrowserTab, css }
import ./design { Design }
import ./geometry/point { Point, distance, point }
import ./geometry/polygon
import ./geometry/polyline
import ./tests/audit/audit
import ./tests/helpers/designs { circle, grid, places }
import ./tests/helpers/driving { open_with }
import ./tests/helpers/reading { drawn, houses_drawn, streets_drawn }
import ./tests/helpers/shapes { are_joined }

with test_tabs

const two_bridges = Design {
  markers: [grid(430, 300, reach: 130, angle: 20), circle(720, 300, reach: 130)],
  river: places([(560, 0), (600, 900)]),
  bridges: 2,
}

fn gap(at: Point, line: [Point]) -> F64 { distance(at, polyline.nearest(line, at)) }

fn position_of(tab: BrowserTab, selector: Str) -> Point {
  (some(x), some(y)) =
    (number(tab, selector, "x"), number(tab, selector, "y")) else panic("it has no position")
  point(x, y)
}

fn number(tab: BrowserTab, selector: Str, name: Str) -> F64? {
  tab.attribute(css(selector), name)?.to_float()
}

// The text and the position of each piece of lettering in this style.
fn lettering(tab: BrowserTab, style: Str) -> List<(Text, Point)> {
  texts = tab.texts(css("text.{style}"))
  List.filled_by(
    texts.size,
    i => (texts[i], position_of(tab, "text:nth-child({i + 1} of .{style})")),
  )
}

test "the margin's letters and numbers agree with the index's squares, and the scale is true" {
  tab = open_with(Design {})
  references = lettering(tab, "reference").filter(it => it.0 != "N")
  expect references.size == 2 * (8 + 6)
  for (text, at) in references {
    expect audit.reference(at.max(point(1.0, 1.0)).min(point(1199.0, 899.0))).contains(text)
  }

  lines = drawn(tab, ".grid_line")
  expect lines[..7].map(it => it[0].x) == [150.0, 300.0, 450.0, 600.0, 750.0, 900.0, 1050.0]
  expect lines[7..].map(it => it[0].y) == [150.0, 300.0, 450.0, 600.0, 750.0]

  marks = lettering(tab, "scale")
  expect marks.map(it => (it.0, it.1.x - marks[0].1.x))
    == [("0", 0.0), ("50", 50.0), ("100", 100.0), ("150", 150.0), ("200 m", 200.0)]
  bar = drawn(tab, ".solid")[0]
  expect (bar[0].x, bar[1].x) == (marks[0].1.x, marks[1].1.x)
}

test "the streets that are drawn are all joined, and each lot that's drawn is beside one" {
  tab = open_with(two_bridges)
  streets = streets_drawn(tab)
  expect are_joined(streets)
  for lot in drawn(tab, "path.lot") {
    expect streets.any(street => lot[1..].count(corner => 3.3 < gap(corner, street) < 7.2) >= 2)
  }
}

test "each lot has one house, at its front, and a roundabout's island is a park" {
  tab = open_with(two_bridges)
  streets = streets_drawn(tab)
  lots = drawn(tab, "path.lot")
  houses = houses_drawn(tab)
  owners =
    houses.filter_map(house => lots.find_where(lot => polygon.contains(lot, polygon.centre(house))))
  expect Set.of(owners).size == houses.size == lots.size
  expect houses.all(house => house.any(corner => streets.any(street => gap(corner, street) < 10.0)))
  expect drawn(tab, "path.park").any(park => polygon.contains(park, point(720.0, 300.0)))
}

test "each name is printed on its own street, in or beside the square that the index gives" {
  tab = open_with(two_bridges)
  tab.click("Index")
  names = tab.texts(css(".index .name"))
  for i, caption in tab.texts(css(".caption")) {
    first_word = caption.cut(' ').0.lower_ascii()
    name =
      names.first_where(it => it.cut(' ').0.lower_ascii() == first_word) else panic("not listed")
    tab.click(css(".index .name", text: name))

    link =
      tab.attribute(css("text:nth-child({i + 1} of .caption) > *"), "href") else panic("no path")
    baseline = drawn(tab, link)[0]
    middle = polyline.point_along(baseline, polyline.length(baseline) / 2.0)
    expect gap(middle, drawn(tab, ".found-street")[0]) < 3.0
    from_square = middle - position_of(tab, ".found-square") - 75.0
    expect from_square.max_abs_component() < 75.0 + 40.0
  }
}

test "the square that's looked up is brought into view" {
  tab = open_with(Design { markers: [circle(1000, 200, reach: 100)] })
  tab.click("Index")
  tab.type("Find a street", "circus")
  tab.click(css(".index button"))
  test_tabs.wait(1s)
  (board, square) = (tab.bounding_box(css("main")), tab.bounding_box(css(".found-square")))
  expect square.width > 250.0
  expect board.x <= square.x and square.x + square.width <= board.x + board.width
  expect board.y <= square.y and square.y + square.height <= board.y + board.height
}

test "the detour that a bridge is said to save is the one along the streets that are drawn" {
  tab = open_with(two_bridges)
  tab.click("Select River")
  [first, second] = tab.texts(css(".bridges small")) else panic("expected two bridges")
  expect first == "had no way round"
  said = second.split(' ').list()[1].to_float() else panic("it gives no distance")

  // The way round the second bridge is over the first, whichever of these that is.
  bridges = drawn(tab, ".paving[data-street=bridge]")
  streets = streets_drawn(tab)
  detours =
    bridges.map(bridge => shortest(streets.filter(it => it != bridge), bridge[0], bridge[1]))
  expect detours.any(metres => metres.is_near(said, 2.0))
}

// The shortest way between two points of these lines, by relaxing every step until nothing changes.
fn shortest(lines: [List<Point>], from: Point, to: Point) -> F64 {
  var known = Map<Text, F64>(), is_settled = false
  known[key_of(from)] = 0.0
  while not is_settled {
    is_settled = true
    for line in lines + lines.map(it => it.reversed()) {
      for i in 1..line.size {
        so_far = known.get(key_of(line[i - 1])) else continue
        total = so_far + distance(line[i - 1], line[i])
        if total < (known.get(key_of(line[i])) else 1e9) - 1e-6 {
          (known[key_of(line[i])], is_settled) = (total, false)
        }
      }
    }
  }

  known.get(key_of(to)) else 1e9
}

fn key_of(at: Point) -> Text { "{at.x} {at.y}" }
