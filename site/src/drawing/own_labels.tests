import random
import ../atlas { atlas_of }
import ../growth/plan { Plan, grow }
import ../growth/terrain { Terrain }
import ../naming/gazetteer { gazetteer_of }
import ../naming/own_names { Anchor, OwnName, OwnNames, Sort, Way }
import ../naming/things { townscape_of, way_of }
import ../samples { Sample }
import ../tests/helpers/designs { harbour_town, named, own }
import ../tests/helpers/shapes { gap_to }

fn harbour_plan() -> Plan { grow(harbour_town, Terrain(harbour_town)) }

fn labels_with(plan: Plan, take names: List<OwnName>) -> Labels {
  town = townscape_of(plan.town)
  labels_for(plan.labels, town, gazetteer_of(OwnNames { names }, town))
}

fn on(plan: Plan, street: Str, text: Text) -> OwnName {
  road = townscape_of(plan.town).listed_roads(street)[0]
  at = sheet.Spot.near(road.middle())
  OwnName { text, anchor: Anchor { at, sort: :street(way_of(road)) } }
}

test "a name that fits is on its street, in its listed square, and the other labels stay" {
  plan = harbour_plan()
  found = labels_with(plan, [on(plan, "Regent Avenue", "Lamplighters Way")])
  [label] = found.own else panic("there's one")
  roads = townscape_of(plan.town).roads_of("Regent Avenue")
  expect label.baseline.all(at => roads.any(road => gap_to(road, at) < 0.1))
  expect sheet.Square.holding(label.middle()).label() == "C2" and found.leaders == []
  expect plan.labels.values().filter(it => not found.page.has(it)).map(it => it.text)
    == ["Regent Avenue"]
}

test "a name is inside a park that has room, and otherwise beside its thing, with a line to it" {
  plan = harbour_plan()
  inside = labels_with(plan, [own("The Green", 365, 574, :park)])
  park = plan.town.blocks.first_where(it => polygon.contains(it.outline, point(365.0, 574.0)))
  expect inside.own[0].baseline.all(at => polygon.contains(park?.outline else [], at))
  expect inside.leaders == []

  long = "The Street of a Thousand Lamps"
  for name in [own(long, 365, 574, :park), own(long, 520, 635, :lot), on(plan, "Briar Row", long)] {
    found = labels_with(plan, [name])
    [[from, to]] = found.leaders else panic("there's one line")
    expect found.own[0].text == long and distance(from, name.anchor.at.point()) < 15.0
    expect distance(from, to) < 25.0
      and distance(to, polyline.nearest(found.own[0].baseline, to)) < 4.1
  }
}

test "a street with a spare name is lettered with that" {
  plan = harbour_plan()
  texts = labels_with(plan, [own("regent avenue", 0, 0, :bridge)]).page.map(it => it.text)
  [spare] =
    texts.filter(it => not plan.labels.any((_, label) => label.text == it)) else panic("one")
  expect spare.ends_with(" Avenue") and not texts.has("Regent Avenue")
}

test "however names are crowded, each is lettered in full on the sheet, and touches no other" {
  set_time_limit(2m)
  (sample, x, y, spread) = each((Sample.harbour, 250, 300, 600), (Sample.villages, 130, 120, 120))
  filler = each("Inn", "WWWWWWWWWWWWWWWWWWWWWWWWWWW")
  design = sample.design()
  plan = grow(design, Terrain(design))
  var rng = random.new(1)
  sorts: List<Sort> = [:street(Way { x: 1, y: 0 }), :street(Way { x: 0, y: 1 }), :park, :lot, :lot]
  names = List.filled_by(100, i => {
    own("{filler} {i}", x + rng.below(spread), y + rng.below(spread), sorts[i % 5])
  })

  gazetteer = gazetteer_of(OwnNames { names }, townscape_of(plan.town))
  found = labels_for(plan.labels, townscape_of(plan.town), gazetteer)
  placed = gazetteer.listings.filter(it => it.is_own).map(it => it.name)
  expect placed.size > 40 and found.own.map(it => it.text).sorted() == placed.sorted()
  for label in found.own {
    expect polyline.length(label.baseline) > 0.98 * label.size * width_of(label.text)
    expect label.baseline.all(is_on_sheet)
    for other in (found.own + found.page).filter(it => it != label) {
      expect label.baseline.all(at => distance(at, polyline.nearest(other.baseline, at)) > 5.0)
    }
  }
}

test "a named lot's house gets its own ink, and no other ink changes" {
  design = harbour_town
  before = atlas_of(design).drawing.layers
  after = atlas_of(named(design, [own("Inn", 520, 635, :lot)])).drawing.layers
  house = after.first_where(it => it.ink == :named_house)?.path else panic("there's such a layer")
  expect house.count("M") == 1 and before.count(it => it.path.contains(house)) == 1
  for i, layer in after {
    if layer.ink is not (:named_house | :leader) {
      expect layer.path == before[i].path.replace(house, "")
    }
  }
}
