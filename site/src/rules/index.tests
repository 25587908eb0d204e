import ../geometry/point { point }
import ../tests/helpers/shapes { street }

fn printed(entries: [Entry]) -> List<Text> { entries.map(it => "{it.name} {it.square.label()}") }

fn target_at(name: Str, place: Point) -> Map<Text, Point> {
  var targets = Map<Text, Point>()
  targets[name] = place
  targets
}

expect index_of([], Map()).is_empty()

test "each street is listed once, in order, under the square where its target is" {
  roads = street("Mill Lane", [(10, 10), (140, 10), (290, 10), (440, 10)])
    + street("Ash Row", [(1100, 700), (1100, 740), (1100, 890)])
  targets = target_at("Mill Lane", point(400.0, 10.0))
  expect printed(index_of(roads, targets)) == ["Ash Row H6", "Mill Lane C1"]
}

test "a target that's far from its street doesn't lead the index astray" {
  targets = target_at("Mill Lane", point(900.0, 800.0))
  expect printed(index_of(street("Mill Lane", [(160, 10), (200, 10)]), targets)) == ["Mill Lane B1"]
}
