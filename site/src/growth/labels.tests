import ../rules/road { Street }
import ../tests/helpers/designs { circle }
import ../tests/helpers/shapes { street }
import ./rim
import ./routes { routes_of }

fn label_on(stops: [(Int, Int)]) -> Label? {
  labels_of(routes_of(street("Elm Street", stops))).get("Elm Street")
}

test "a name is centred and upright, and is shortened or left out where there's no room" {
  long = label_on([(300, 50), (100, 50)]) else panic("there's room")
  expect long.text == "Elm Street" and long.middle().x.is_near(200.0, 3.0)
  expect long.baseline[0].x < long.baseline[1].x
  expect label_on([(100, 50), (132, 50)])?.text == "Elm St"
  expect label_on([(100, 50), (115, 50)]) is none
}

test "a name keeps off a sharp corner" {
  label = label_on([(100, 50), (200, 50), (200, 150)]) else panic("there's room")
  expect label.baseline.all(it => it.y < 54.0) or label.baseline.all(it => it.x > 196.0)
}

test "names keep out of each other's way where their streets cross" {
  roads =
    street("Elm Street", [(100, 200), (300, 200)]) + street("Oak Lane", [(200, 100), (200, 300)])
  [first, second] = labels_of(routes_of(roads)).values() else panic("there's room for both")
  expect first.baseline.all(it => distance(it, polyline.nearest(second.baseline, it)) > 7.0)
}

test "a roundabout's name arches over its top, wherever its ring starts" {
  ring = rim.ring_of(circle(300, 300, angle: each(0, 90, 270)))
  route = Route { street: Street { name: "Crown Circus", kind: :roundabout }, points: ring.points }
  [label] = labels_of([route]).values() else panic("there's room")
  expect label.middle().y < 275.0 and label.middle().x.is_near(300.0, 3.0)
}
