import ../geometry/point { point }
import ../tests/helpers/shapes { street }

fn printed(entries: [Entry]) -> List<Text> { entries.map(it => "{it.name} {it.square.label()}") }

fn label_at(name: Str, place: Point) -> Map<Text, Point> {
  var labels = Map<Text, Point>()
  labels[name] = place
  labels
}

expect index_of([], Map()).is_empty()

test "each street is listed once, in order, under the square where its label is" {
  roads = street("Mill Lane", [(10, 10), (140, 10), (290, 10), (440, 10)])
    + street("Ash Row", [(1100, 700), (1100, 740), (1100, 890)])
  labels = label_at("Mill Lane", point(400.0, 10.0))
  expect printed(index_of(roads, labels)) == ["Ash Row H6", "Mill Lane C1"]
}

test "a label that's far from its street doesn't lead the index astray" {
  labels = label_at("Mill Lane", point(900.0, 800.0))
  expect printed(index_of(street("Mill Lane", [(160, 10), (200, 10)]), labels)) == ["Mill Lane B1"]
}
