// Bridges cross water, and save the detours that they are said to.
import test_tabs { BrowserTab, css }
import ../../design { Design }
import ../../geometry/point { Point, distance, point }
import ../../geometry/polyline
import ../helpers/designs { grid, harbour_town, places, two_bridges }
import ../helpers/driving { open_with, settle }
import ../helpers/menus { choose_new_town, open_by_link }
import ../helpers/reading { drawn, figure, index_shown, said_at, streets_drawn }
import ../helpers/shapes { are_joined }

with test_tabs

// The road between two villages crosses both arms of a river, which are 400 m apart.
const two_arms = Design {
  markers: [grid(150, 450, reach: 100), grid(1050, 450, reach: 100)],
  river: places([(400, 10), (400, 600), (600, 780), (800, 600), (800, 10)]),
}

// A road between two districts passes between the tips of two seas.
const near_miss = Design {
  markers: [grid(638, 205, reach: 160, angle: 7)],
  shore: places([(180, 79), (789, 229), (846, 75), (954, 58), (298, 312), (459, 260), (568, 260)]),
}

fn is_country_road_at(tab: BrowserTab, x: Int, y: Int) -> Bool {
  at = point(F64(x), F64(y))
  roads = drawn(tab, ".paving[data-street=country_road]")
  said_at(tab, x, y)[0].ends_with(" Road")
    and roads.any(it => distance(at, polyline.nearest(it, at)) < 2.0)
}

test "each arm of a river has its own bridge, with a country road between them" {
  tab = open_by_link(two_arms)
  expect (figure(tab, "Bridges"), figure(tab, "Lots")) == (2, 274)
  names = [said_at(tab, 400, 521)[0], said_at(tab, 800, 513)[0]]
  expect names.has("Bosun Bridge") and names[0] != names[1]
  expect names.all(it => it.ends_with(" Bridge")) and drawn(tab, "path.parapet").size == 4
  expect is_country_road_at(tab, 600, 517)

  entries = index_shown(tab)
  expect ["Acorn Road A2", "Anvil Road C4", "Hemp Road H2", "Slate Road F4"].all(
    it => entries.has(it)
  )
  expect said_at(tab, 326, 522) == ["Anvil Road", "64 m long, indexed at C4"]
  expect said_at(tab, 877, 511) == ["Slate Road", "72 m long, indexed at F4"]
}

test "a road that only passes near water isn't a bridge" {
  tab = open_by_link(near_miss)
  expect (figure(tab, "Bridges"), figure(tab, "Lots")) == (0, 134)
  expect is_country_road_at(tab, 602, 195) and drawn(tab, "path.parapet") == []
  expect are_joined(streets_drawn(tab))
}

test "the detour that a bridge is said to save is the one along the streets that are drawn" {
  tab = open_with(two_bridges)
  tab.click("Select River")
  [first, second] = tab.texts(css(".bridges small")) else panic("expected two bridges")
  expect first == "had no way round"
  said = second.split(' ').list()[1].to_float() else panic("it gives no distance")

  // The way round the second bridge is over the first, whichever of these that is.
  bridges = drawn(tab, ".paving[data-street=bridge]")
  streets = streets_drawn(tab)
  detours =
    bridges.map(bridge => shortest(streets.filter(it => it != bridge), bridge[0], bridge[1]))
  expect detours.any(metres => metres.is_near(said, 2.0))
}

// The shortest way between two points of these lines, by relaxing every step until nothing changes.
fn shortest(lines: [List<Point>], from: Point, to: Point) -> F64 {
  var known = Map<Text, F64>(), is_settled = false
  known[key_of(from)] = 0.0
  while not is_settled {
    is_settled = true
    for line in lines + lines.map(it => it.reversed()) {
      for i in 1..line.size {
        so_far = known.get(key_of(line[i - 1])) else continue
        total = so_far + distance(line[i - 1], line[i])
        if total < (known.get(key_of(line[i])) else 1e9) - 1e-6 {
          (known[key_of(line[i])], is_settled) = (total, false)
        }
      }
    }
  }

  known.get(key_of(to)) else 1e9
}

fn key_of(at: Point) -> Text { "{at.x} {at.y}" }

test "the bridges that hold a town together are built even if fewer are wanted" {
  tab = open_with(harbour_town)
  choose_new_town(tab, "Villages")
  tab.click("Select River")
  tab.type("Bridges wanted", "1")
  settle()
  expect tab.texts(css(".bridges span")) == ["Dolphin Bridge", "Salt Bridge"]
  expect tab.texts(css(".bridges small")) == ["had no way round", "had no way round"]
  expect tab.is_visible("It takes this many to hold the town together.")
}
