import ../tests/helpers/designs { grid, places }
import ../tests/helpers/shapes { street }
import ./plan { grow }

fn across(y: Int) -> Crossing {
  Crossing { from: Spot { x: 10_000, y: y * 100 }, to: Spot { x: 16_000, y: y * 100 } }
}

// Two quays 60 m apart, with a stop at each of the crossings.
const banks = street("West", [(100, 0), (100, 50), (100, 300), (100, 700)], kind: :quay)
  + street("East", [(160, 0), (160, 50), (160, 300), (160, 700)], kind: :quay)

const crossings = [across(300), across(0), across(50), across(700)]

fn bridge_at(y: Int) -> List<Road> { street("Span {y}", [(100, y), (160, y)], kind: :bridge) }

fn next(roads: [Road]) -> (Int, Int?)? {
  next_bridge(crossings, roads).map(it => (it.from.y / 100, it.detour))
}

test "each bridge goes where the way round is longest, until none is worth building" {
  expect next(banks) == some((300, none))
  expect next(banks + bridge_at(300)) == some((700, some(860)))
  expect next(banks + bridge_at(300) + bridge_at(700)) == some((0, some(660)))
  expect next(banks + bridge_at(300) + bridge_at(700) + bridge_at(0)) is none
}

test "a river through a town gets the bridges that were asked for, each saving less" {
  river = places([(600, 0), (600, 900)])
  design = Design { markers: [grid(600, 450, reach: 400)], river, bridges: 4 }
  built = grow(design, Terrain(design)).bridges.values()
  expect built.size == 4 and built[0].detour is none
  for i in 1..4 { expect not is_longer(built[i].detour, built[i - 1].detour) }
  expect built.all(it => (it.from.point().x < 570.0) == (it.to.point().x > 630.0))
}
