import random
import ../tests/helpers/shapes { points, street }
import ./plot { Corner }

// An oblong block of this size, with side streets all round it. Those are 4 m from middle to kerb.
pub fn oblong(width: Int, depth: Int) -> (Plot, List<Road>) {
  (right, bottom) = (100 + width, 100 + depth)
  stops = [(96, 96), (right + 4, 96), (right + 4, bottom + 4), (96, bottom + 4), (96, 96)]
  kerb = points([(100, 100), (right, 100), (right, bottom), (100, bottom)])
  (
    Plot { corners: List.filled_by(4, i => Corner { at: kerb[i], road: i }) },
    street("Round", stops),
  )
}

fn developed(width: Int, depth: Int) -> Block {
  (plot, roads) = oblong(width, depth)
  var rng = random.new(1)
  develop(plot, roads, 10.0, edit rng)
}

expect developed(19, 21).use == :park(:too_small)
expect developed(200, 11).use == :park(:too_thin)
expect developed(200, 12).use == :park(:too_thin)  // Its longest span is the diagonal.
expect developed(200, 13).use is :built(_)
expect developed(20, 20).lots().size == 2
expect 14 <= developed(80, 40).lots().size <= 18

test "a block's lots fill it, and each touches its edge" (width: u8, depth: u8) {
  (across, down) = (Int(width) + 20, Int(depth) + 20)
  lots = developed(across, down).lots()
  expect lots.sum(lot => polygon.area(lot.outline)).is_near(F64(across * down), 0.001)
  for lot in lots {
    (from, to) = lot.front_side()
    middle = from.mix(to, 0.5) - 100.0
    gaps = [middle.x, middle.y, F64(across) - middle.x, F64(down) - middle.y]
    expect gaps.any(gap => gap.abs() < 0.001)
  }
}

test "a plot whose sides aren't really on a kerb isn't built on" {
  (plot, _) = oblong(40, 40)
  var rng = random.new(1)
  elsewhere = street("Far", [(90, 90), (150, 90), (150, 150), (90, 150), (90, 90)])
  expect develop(plot, elsewhere, 10.0, edit rng).use == :park(:awkward)
}

test "a front has to be long enough, and lie along one kerb" {
  roads = street("High", [(100, 96), (200, 96)])
  expect lot_with_front((110, 100), (114, 100)).fronts_street(roads)
  expect not lot_with_front((110, 100), (113, 100)).fronts_street(roads)
  expect not lot_with_front((110, 101), (120, 101)).fronts_street(roads)
  expect not lot_with_front((110, 99), (120, 99)).fronts_street(roads)
  expect not lot_with_front((110, 100), (110, 92)).fronts_street(roads)
  expect not lot_with_front((195, 100), (205, 100)).fronts_street(roads)
}

fn lot_with_front(from: (Int, Int), to: (Int, Int)) -> Lot {
  Lot { outline: points([from, to, (110, 130)]), front: 0, road: 0 }
}
