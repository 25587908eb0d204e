import ../design { Design }
import ../tests/helpers/designs { circle, grid, places }
import ../tests/helpers/shapes { place, points }
import ./plan { Plan, grow }

fn has_lots_near(plan: Plan, x: F64, y: F64) -> Bool {
  plan.town.blocks.any(it => it.lots().any(lot => distance(lot.outline[0], Point { x, y }) < 70.0))
}

test "villages that lie apart are all kept, and joined by roads" {
  design = Design {
    markers: [grid(200, 200, reach: 100), circle(950, 250, reach: 120), grid(600, 700, reach: 90)],
  }

  plan = grow(design, Terrain(design))
  expect has_lots_near(plan, 200.0, 200.0)
  expect has_lots_near(plan, 950.0, 250.0)
  expect has_lots_near(plan, 600.0, 700.0)
  expect plan.bridges.is_empty()
}

test "a road between villages crosses the river by a bridge" {
  markers = [grid(200, 450, reach: 100), grid(1000, 450, reach: 100)]
  design = Design { markers, river: places([(600, 0), (600, 900)]) }
  [bridge] = grow(design, Terrain(design)).bridges.values() else panic("expected one bridge")
  ends = [bridge.from.x / 100, bridge.to.x / 100].sorted()
  expect 565 < ends[0] < 580 and 620 < ends[1] < 635
}

test "roads leave the town for the edge of the sheet" {
  design = Design { markers: [circle(600, 450, reach: 300)] }
  roads = grow(design, Terrain(design)).town.network.roads
  expect roads.count(
    road => not is_on_sheet(road.to.point() - 1.0) or not is_on_sheet(road.to.point() + 1.0)
  ) >= 3
}

// What's built on a bridge's course, near a river that runs south from 580 to 620 m east.
fn pieces(from: (Int, Int), to: (Int, Int)) -> List<Text> {
  terrain = Terrain(Design { river: places([(600, 0), (600, 900)]) })
  [start, end] = points([from, to]).map(Spot.near) else panic("there are two")
  pieces_of(start, end, terrain).map(it => "{it.kind.name} to {place(it.to.point())}")
}

test "a bridge stays whole with under 60 m of land at a stretch, and lands by the bank with more" {
  expect pieces((521, 450), (679, 450)) == ["bridge to 679,450"]
  expect pieces((519, 450), (679, 450)) == ["country_road to 569,450", "bridge to 679,450"]
  expect pieces((521, 450), (681, 450)) == ["bridge to 631,450", "country_road to 681,450"]
}

test "water under the edge of its paving makes a bridge, and water beside it doesn't" {
  expect pieces((575, 100), (575, 300)) == ["bridge to 575,300"]
  expect pieces((574, 100), (574, 300)) == ["country_road to 574,300"]
}
