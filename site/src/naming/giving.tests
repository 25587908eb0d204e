import random
import ../atlas { Atlas, atlas_of }
import ../finding { find }
import ../geometry/point { heading, point }
import ../rules/sheet { Square }
import ../samples { Sample }
import ../tests/helpers/designs { harbour_town, own }
import ../tests/helpers/shapes { gap_to }
import ./gazetteer { gazetteer_of }
import ./settling { homes_of }
import ./things { is_nameable_park }

fn give(town: Atlas, had: OwnNames, at: Point, typed: Str) -> OwnNames {
  thing = find(town, at)?.thing else panic("nothing is there")
  giving(had, gazetteer_of(had, town.townscape()), town.townscape(), thing, at, typed)
}

const avenue = point(315.0, 248.0)
const inn = point(520.0, 635.0)
const green = point(365.0, 574.0)

test "a name is tidied, and refused if it's blank, too long or on something else" {
  town = atlas_of(harbour_town)
  first = give(town, OwnNames {}, avenue, "  Lamplighters   Way ")
  expect first.texts() == ["Lamplighters Way"] and first.names[0].anchor.at == Spot.near(avenue)
  expect give(town, first, inn, " \t ") fails Refusal.blank
  expect give(town, first, inn, "é".repeat(31)) fails Refusal.too_long(31)
  expect give(town, first, inn, " {"é".repeat(30)} ") succeeds
  expect give(town, first, inn, "LÂMPLIGHTERS way") fails Refusal.in_use("Lamplighters Way")
}

test "a park of under 400 m² is refused" {
  (town, scrap) = (atlas_of(harbour_town), point(1134.0, 350.0))
  expect give(town, OwnNames {}, scrap, "The Patch") fails Refusal.too_small
}

test "whatever is typed is refused, or kept as a name that can be read back" (typed: Text) {
  tidy = tidied(typed)
  expect (Spelling.of(tidy) is not none) == (1 <= own_names.length_of(tidy) <= 30)
}

test "respelling keeps a name's place and age, wherever on its thing I point" {
  town = atlas_of(harbour_town)
  before = give(town, give(town, OwnNames {}, green, "The Green"), inn, "Inn")
  after = give(town, before, point(380.0, 570.0), "the green")
  expect after.names == [OwnName { ..before.names[0], text: "the green" }, before.names[1]]
}

test "a full town can still respell a name, or move one that's waiting" {
  town = atlas_of(harbour_town)
  lost = OwnNames { names: List.filled_by(99, i => own("Lost {i}", 0, 0, :bridge)) }
  full = give(town, lost, inn, "Inn")
  expect give(town, full, green, "The Green") fails Refusal.too_many
  expect give(town, full, inn, "Tavern").texts() == lost.texts() + ["Tavern"]
  expect give(town, full, green, "LOST 0").names
    == [own("LOST 0", 365, 574, :park)] + full.names[1..]
  expect give(town, full, inn, "Lost 0").names == lost.names[1..] + [own("Lost 0", 520, 635, :lot)]
}

test "a name lands on what was pointed at, even at a junction or a boundary, and moves no other" {
  set_time_limit(2m)
  design = each(Sample.all).design()
  town = atlas_of(design)
  lots = town.blocks.flat_map(block => block.lots().flat_map(lot => copy lot.outline))
  ends = town.roads.map(road => road.from.point())
  junctions = ends.filter(at => ends.count(it => it == at) > 1)
  var rng = random.new(1), shifted = 0

  // These were given in some other town, so they're near their things, and many are waiting.
  had = OwnNames {
    names: List.filled_by(40, i => {
      at = Spot.near(junctions[rng.below(junctions.size)] + heading(F64(i)) * 3.0)
      anchor = if i % 2 == 0 {
        along(town.roads[rng.below(99)], at)
      } else {
        Anchor { at, sort: :lot }
      }

      OwnName { text: "Old {i}", anchor }
    }),
  }

  (names, homes) = (gazetteer_of(had, town.townscape()), homes_of(had.names, town.townscape()))
  for i in 0..300 {
    near = if i % 3 == 0 {
      lots[rng.below(lots.size)]
    } else {
      junctions[rng.below(junctions.size)]
    }

    at = near + heading(F64(i)) * (if i % 2 == 0 { 0.0 } else { 6.0 * rng.float() })
    thing = find(town, at)?.thing else continue
    if thing is :park(block) and not is_nameable_park(town.blocks[block]) { continue }

    after = giving(had, names, town.townscape(), thing, at, "New")
    number = after.texts().find("New") else panic("it's given")
    var expected = copy homes
    expected[number] = thing
    expect homes_of(after.names, town.townscape()) == expected
    if number == 40 {
      expect distance(after.names[40].anchor.at.point(), at) < 13.0
      if after.names[40].anchor.at != Spot.near(at) { shifted += 1 }
    }
  }

  expect 0 < shifted < 100
}

test "from the index, every street can be named, at a point of it in its listed square" {
  town = atlas_of(each(Sample.all).design())
  for entry in town.index {
    thing = Thing.street(entry.name)
    after = giving(OwnNames {}, town.gazetteer, town.townscape(), thing, none, "Mine")
    at = after.names[0].anchor.at.point()
    expect homes_of(after.names, town.townscape()).get(0) == thing
    expect Square.holding(at) == entry.square
    expect town.townscape().roads_of(entry.name).any(road => gap_to(road, at) < 0.01)
  }
}
