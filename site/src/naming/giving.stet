// Gives a name to the thing that the person chose, or says why it can't.
import ../geometry/point { Point, distance, nearest_on_segment }
import ../rules/road { Road }
import ../rules/sheet { Spot }
import ./gazetteer { Gazetteer }
import ./own_names { Anchor, OwnName, OwnNames, Spelling, key_of, most_own_names, tidied }
import ./things { Thing, Townscape, is_nameable_park, way_of }

pub type Refusal = blank | too_long(Int) | in_use(Text) | too_small | cramped | too_many

// `names` says where the person's `own` names are now. `pointed` is none for a choice in the index.
pub fn giving(
  own: OwnNames,
  names: Gazetteer,
  town: Townscape,
  thing: Thing,
  pointed: Point?,
  typed: Str,
) -> OwnNames {
  tidy = tidied(typed)
  if tidy.is_empty() { fail Refusal.blank }

  text = Spelling.of(tidy) else fail Refusal.too_long(own_names.length_of(tidy))
  holder = names.listings.first_where(it => it.is_own and key_of(it.name) == key_of(text))
  if holder is some(it) and it.thing != thing { fail Refusal.in_use(it.name) }

  match opening_on(own, names, town, thing, pointed) {
    :in_place_of(present) => respelling(own, present, text)
    :at(anchor) => placing(own, OwnName { text, anchor })
  }
}

// Whether there's any name that it could be given.
pub fn can_be_named(
  own: OwnNames,
  names: Gazetteer,
  town: Townscape,
  thing: Thing,
  pointed: Point,
) -> Bool {
  _ = opening_on(own, names, town, thing, pointed) catch _ { return false }
  true
}

// Where a name for a thing would go: over the person's present name for it, or at a new anchor.
type Opening = in_place_of(Text) | at(Anchor)

// This has every refusal that doesn't depend on what's typed.
fn opening_on(
  own: OwnNames,
  names: Gazetteer,
  town: Townscape,
  thing: Thing,
  pointed: Point?,
) -> Opening {
  check_size(town, thing)
  if names.listing_of(thing) is some(present) and present.is_own {
    return :in_place_of(present.name)
  }

  anchor = anchor_on(thing, town, pointed) else fail Refusal.cramped

  // With no room for another name, a waiting one can still move.
  if own.names.size == most_own_names and names.waiting.is_empty() { fail Refusal.too_many }
  :at(anchor)
}

// The name box asks this before it opens, and gives the other refusals once a name is confirmed.
pub fn check_size(town: Townscape, thing: Thing) {
  if thing is :park(block) and not is_nameable_park(town.blocks[block]) { fail Refusal.too_small }
}

// If the new spelling is that of a waiting name, this one takes over from it.
fn respelling(own: OwnNames, present: Str, text: Spelling) -> OwnNames {
  claim every it in own.names {
    if it.text == present {
      result.names.has(OwnName { text, anchor: it.anchor })
    } else {
      key_of(it.text) == key_of(text) or result.names.has(it)
    }
  }

  kept = own.names.filter(it => it.text == present or key_of(it.text) != key_of(text))
  OwnNames { names: kept.map(it => if it.text == present { OwnName { ..it, text } } else { it }) }
}

// Adds the name, or moves the waiting one that's spelled like it.
fn placing(own: OwnNames, name: OwnName) -> OwnNames {
  claim fails
    == (own.names.size == most_own_names
      and own.names.all(it => key_of(it.text) != key_of(name.text)))
  claim if succeeds { result.names.has(name) }
  claim if succeeds {
    every i, it in own.names {
      key_of(it.text) == key_of(name.text) or result.names[i] == it
    }
  }

  var names = own.names
  if names.find_where(it => key_of(it.text) == key_of(name.text)) is some(i) {
    names[i] = name
  } else if names.size < most_own_names {
    names.push(name)
  } else {
    fail Refusal.too_many
  }

  OwnNames { names }
}

// An anchor that's nearer to the thing than to any other that it may take. So if the thing has no
// name, it gets this one, and no other name moves. Where the person pointed nearly always does, but
// at a junction or a boundary, a point nearby may be needed.
fn anchor_on(thing: Thing, town: Townscape, pointed: Point?) -> Anchor? {
  anchors_to_try(thing, town, pointed).first_where(anchor => {
    gaps = town.within_reach(anchor)
    gaps.get(thing) is some(least) and gaps.all((other, gap) => other == thing or gap > least)
  })
}

fn anchors_to_try(thing: Thing, town: Townscape, pointed: Point?) -> List<Anchor> {
  :street(name) = thing else {
    heart = town.heart_of(thing)
    at = pointed else heart
    return [at, at.mix(heart, 0.02), heart].map(it => {
      Anchor { at: Spot.near(it), sort: if thing is :park(_) { :park } else { :lot } }
    })
  }

  at = pointed else return town.listed_roads(name).map(road => along(road, middle_of(road)))
  var tries = List<(Point, Road)>()
  for road in town.roads_of(name) {
    nearest = nearest_on_segment(at, road.from.point(), road.to.point())
    for share in [0.0, 0.2, 1.0] { tries.push((nearest.mix(road.middle(), share), road)) }
  }

  tries.sort_by(it => distance(it.0, at).ordered_bits())
  [along(tries[0].1, Spot.near(at))] + tries.map(it => along(it.1, Spot.near(it.0)))
}

// Rounding down keeps it in the same square.
fn middle_of(road: Road) -> Spot {
  Spot { x: (road.from.x + road.to.x) / 2, y: (road.from.y + road.to.y) / 2 }
}

fn along(road: Road, at: Spot) -> Anchor {
  Anchor { at, sort: if road.street.kind == :bridge { :bridge } else { :street(way_of(road)) } }
}
