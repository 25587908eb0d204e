import ./geometry/point { point }
import ./tests/helpers/designs { circle, grid, places }
import ./tests/helpers/shapes { points }

const town = Design {
  markers: [grid(200, 200), circle(600, 200), grid(900, 200)],
  river: places([(0, 500), (600, 550), (1200, 500)]),
}

expect influences(town).map(it => title(town, it)) == ["Grid 1", "Circle 1", "Grid 2", "River"]
expect moved(town, :centre(1), point(-50.0, 300.4)).markers[1] == circle(0, 300)
expect moved(town, :rim(0), point(200.0, 50.0)).markers[0] == grid(200, 200, reach: 150, angle: 270)
expect moved(town, :rim(0), point(201.0, 200.0)).markers[0].reach == least_reach
expect moved(Design {}, :rim(0), point(5.0, 5.0)) == Design {}
expect without(town, :marker(1)).markers == [town.markers[0], town.markers[2]]
expect without_bend(town, :river, 1).river == places([(0, 500), (1200, 500)])
expect without_bend(without_bend(town, :river, 1), :river, 0).river.size == 2
expect roomiest_point(Design {}) == point(600.0, 450.0)

test "no grip or stroke can break a design" (
  design: Design,
  grip: Grip,
  to: (i16, i16),
  stroke: List<(i16, i16)>,
) {
  changed = moved(design, grip, point(F64(to.0), F64(to.1)))
  expect influences(changed) == influences(design)
  if position(design, grip) is none { expect changed == design }

  line = stroke.map(((x, y)) => point(F64(x), F64(y)))
  if drawing_water(design, :river, line) is some(drawn) { expect drawn.river.size >= 2 }
}

test "a design takes twelve markers, and no more" {
  var design = Design {}
  for _ in 0..12 {
    design = adding_marker(design, :grid, roomiest_point(design)) else panic("there's room")
  }

  expect Set.of(design.markers.map(it => it.at)).size == 12
  expect adding_marker(design, :grid, point(5.0, 5.0)) is none
}

test "the sea goes on the side away from the town, whichever way the shore is drawn" {
  eastward = points([(0, 300), (600, 301), (1200, 300)])
  for stroke in [eastward, eastward.reversed()] {
    expect drawing_water(town, :shore, stroke)?.shore == places([(0, 300), (1200, 300)])
    expect drawing_water(Design {}, :shore, stroke)?.shore == places([(1200, 300), (0, 300)])
  }
}

test "a scribble is tamed, and a tap is ignored" {
  scribble = points(List.filled_by(200, i => (i * 6, 300 + (i * i * 37) % 200)))
  expect drawing_water(Design {}, :river, scribble) is some(it) and 2 <= it.river.size <= most_bends
  expect drawing_water(town, :river, points([(300, 300), (310, 305)])) is none
  expect drawing_water(town, :river, []) is none
}
