import ../design { Design }
import ../geometry/polygon
import ../growth/plan { grow }
import ../growth/terrain { Terrain }
import ../rules/town { Town }
import ../samples { Sample }
import ../tests/audit/audit
import ../tests/helpers/designs { grid, harbour_town, own }
import ./own_names { OwnName }
import ./things { is_nameable_park, townscape_of }

fn town_of(design: Design) -> Town { grow(design, Terrain(design)).town }

fn with_names(town: Town, take names: List<OwnName>) -> Gazetteer {
  gazetteer_of(OwnNames { names }, townscape_of(town))
}

// No town here has a bridge near this corner.
fn waiting(text: Text) -> OwnName { own(text, 0, 0, :bridge) }

const city = Design {
  markers: [grid(300, 450, reach: 480), grid(900, 450, 480, 40)],
  block_size: 36,
}

test "without any names of the person's, the index is the one that grew" {
  town = town_of(each(Sample.all.map(it => it.design()) + [city]))
  expect with_names(town, []).listings.map(it => Entry { name: it.name, square: it.square })
    == town.index
}

test "each name that's taken from a street changes that street's name, and no other's" {
  town = town_of(each(harbour_town, city))
  var names = List<OwnName>(), before = with_names(town, [])
  for i in 0..100 {
    // Some streets are picked again, and lose their spare names too.
    loser = before.listing_of(:street(town.index[i * i % 37].name)) else panic("it's listed")
    names.push(waiting(loser.name.upper_ascii()))
    after = with_names(town, names)
    [changed] = after.listings.filter(it => not before.listings.has(it)) else panic("not just one")
    expect changed.thing == loser.thing and changed.square == loser.square and not changed.is_own
    expect changed.name.cut_last(' ').1 == loser.name.cut_last(' ').1

    all = after.listings.map(it => it.name.lower_ascii())
      + after.waiting.map(it => it.lower_ascii())
    expect Set.of(all).size == town.index.size + names.size
    before = after
  }
}

test "every park and lot would be listed under a square that holds part of it" {
  grown = town_of(each(Sample.all).design())
  town = townscape_of(grown)
  for i, block in town.blocks {
    things = List.filled_by(block.lots().size, number => Thing.lot(i, number))
    for thing in if is_nameable_park(block) { [Thing.park(i)] } else { things } {
      heart = town.heart_of(thing)
      expect polygon.contains(town.outline_of(thing), heart)
      expect town.square_of(thing).label() == audit.reference(heart)
    }
  }
}

test "names are in order whatever their capitals and accents" {
  names = [own("église", 520, 635, :lot), own("Zoo", 365, 574, :park), own("Elm", 530, 635, :lot)]
  found = with_names(town_of(harbour_town), names + ["Ode", "Île", "oak"].map(waiting))
  expect found.places().map(it => it.name) == ["église", "Elm", "Zoo"]
  expect found.waiting == ["Île", "oak", "Ode"] and found.streets().size == 99
}
