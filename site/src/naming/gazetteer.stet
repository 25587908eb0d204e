// What everything is called, once the person's names have been settled.
import ../growth/names { homely_word }
import ../rules/index { Entry }
import ../rules/sheet { Square }
import ./own_names { OwnNames, key_of }
import ./settling { homes_of }
import ./things { Thing, Townscape }

// An entry in the index. `is_own` says whether the name is the person's, and not the page's.
pub data Listing { thing: Thing, name: Text, square: Square, is_own: Bool }

pub fn Listing.is_street(self) -> Bool { @thing is :street(_) }

// Both lists are in alphabetical order.
pub data Gazetteer { listings: List<Listing> = [], waiting: List<Text> = [] }

pub fn Gazetteer.listing_of(self, thing: Thing) -> Listing? {
  @listings.first_where(it => it.thing == thing)
}

pub fn Gazetteer.listing_called(self, name: Str) -> Listing? {
  @listings.first_where(it => it.name == name)
}

// What the street that grew with this name is called now.
pub fn Gazetteer.street_name(self, grown: Str) -> Text {
  @listing_of(:street(grown))?.name else grown
}

pub fn Gazetteer.streets(self) -> List<Listing> { @listings.filter(it => it.is_street()) }

pub fn Gazetteer.places(self) -> List<Listing> { @listings.filter(it => not it.is_street()) }

pub fn gazetteer_of(own: OwnNames, town: Townscape) -> Gazetteer {
  // Each of the person's names is either waiting, or in the index once.
  claim every name in own.names {
    result.listings.count(it => it.is_own and it.name == name.text)
        + result.waiting.count(it => it == name.text)
      == 1
  }

  // It's listed for the thing that it was settled on.
  claim every number, name in own.names {
    if homes_of(own.names, town).get(number) is some(thing) {
      any it in result.listings { it.thing == thing and it.name == name.text and it.is_own }
    }
  }

  // No two things share a name, and nothing has two.
  claim are_all_different(result.listings)

  // The page uses none of the person's names, even one that's waiting.
  claim every it in result.listings { leaves_own_names(it, own) }

  // Every street of the town's index is listed, and no other, under the square that it has there.
  claim every entry in town.index {
    any it in result.listings { it.thing == :street(entry.name) }
  }

  claim every it in result.listings { keeps_its_square(it, town.index) }

  claim every it in result.listings { is_renamed_for_cause(it, own, result.listings) }

  claim every i in 1..result.listings.size {
    key_of(result.listings[i - 1].name) <= key_of(result.listings[i].name)
  }

  var (listings, waiting) = own_listings(own, homes_of(own.names, town), town)
  add_streets(edit listings, own, town.index)
  spec unsorted = listings
  listings.sort_by(it => key_of(it.name))

  // Sorting adds no listing, and loses none of those that make a name taken.
  prove every it in listings { unsorted.has(it) }
  prove every it in unsorted { listings.has(it) }
  prove every it in listings { leaves_own_names(it, own) }
  prove every it in listings { is_renamed_for_cause(it, own, unsorted) }
  waiting.sort_by(it => key_of(it))
  Gazetteer { listings, waiting }
}

spec fn are_all_different(listings: [Listing]) -> Bool {
  every listing in listings {
    listings.count(it => key_of(it.name) == key_of(listing.name)) == 1
      and listings.count(it => it.thing == listing.thing) == 1
  }
}

spec fn keeps_its_square(listing: Listing, index: [Entry]) -> Bool {
  if listing.thing is :street(name) { index.has(Entry { name, square: listing.square }) }
}

spec fn leaves_own_names(listing: Listing, own: OwnNames) -> Bool {
  listing.is_own or (every name in own.names { key_of(name.text) != key_of(listing.name) })
}

// The page only gives a street a spare name if the one that it grew with is taken.
spec fn is_renamed_for_cause(listing: Listing, own: OwnNames, all: [Listing]) -> Bool {
  if listing.thing is :street(grown) and not listing.is_own and listing.name != grown {
    (any name in own.names { key_of(name.text) == key_of(grown) })
      or (any other in all { key_of(other.name) == key_of(grown) })
  }
}

// The listings of the names that have homes, and the names that haven't.
fn own_listings(
  own: OwnNames,
  homes: Map<Int, Thing>,
  town: Townscape,
) -> (List<Listing>, List<Text>) {
  proved require every one, thing in homes {
    every other, its in homes { one == other or thing != its }
  }

  claim are_all_different(result.0)
  claim every name in own.names {
    result.0.count(it => it.is_own and it.name == name.text) + result.1.count(it => it == name.text)
      == 1
  }

  claim every number, name in own.names {
    if homes.get(number) is some(thing) {
      any it in result.0 { it.thing == thing and it.name == name.text and it.is_own }
    }
  }

  claim every it in result.0 {
    it.is_own
      and keeps_its_square(it, town.index)
      and (any name in own.names { name.text == it.name })
  }

  var listings = List<Listing>(), waiting = List<Text>()
  for number, name in own.names {
    invariant every it in listings {
      any i in 0..number { own.names[i].text == it.name and homes.get(i) == it.thing }
    }

    invariant every i, other in own.names {
      listings.count(it => it.is_own and it.name == other.text)
          + waiting.count(it => it == other.text)
        == if i < number { 1 } else { 0 }
    }

    if homes.get(number) is some(thing) {
      listings.push(Listing { thing, name: name.text, square: town.square_of(thing), is_own: true })
    } else {
      waiting.push(name.text)
    }
  }

  (listings, waiting)
}

// Lists the streets that the person hasn't named.
fn add_streets(edit listings: List<Listing>, own: OwnNames, index: [Entry]) {
  proved require are_all_different(listings)
  proved require every it in listings {
    it.is_own and keeps_its_square(it, index) and (any name in own.names { name.text == it.name })
  }

  claim are_all_different(listings)
  claim every it in old listings { listings.has(it) }
  claim every it in listings { is_renamed_for_cause(it, own, listings) }
  claim every name in own.names {
    listings.count(it => it.is_own and it.name == name.text)
      == (old listings).count(it => it.is_own and it.name == name.text)
  }

  claim every entry in index {
    any it in listings { it.thing == :street(entry.name) }
  }

  claim every it in listings { keeps_its_square(it, index) and leaves_own_names(it, own) }

  var taken = Set<Text>()
  for name in own.names { taken.add(key_of(name.text)) }
  for number, entry in index {
    invariant every name in own.names { taken.has(key_of(name.text)) }
    invariant every it in listings { taken.has(key_of(it.name)) }
    invariant every key in taken {
      (any name in own.names { key_of(name.text) == key })
        or (any it in listings { key_of(it.name) == key })
    }

    thing = Thing.street(entry.name)
    if listings.any(it => it.thing == thing) { continue }

    name = if taken.has(key_of(entry.name)) { spare_name(number, index, taken) } else { entry.name }
    taken.add(key_of(name))
    listings.push(Listing { thing, name, square: entry.square, is_own: false })
  }
}

// A new name for the street that has this number in the index. It keeps its last word, and gets a
// first that no other street has. Each street tries words of its own, so that renaming one never
// changes what another gets.
fn spare_name(number: Int, index: [Entry], taken: Set<Text>) -> Text {
  claim not taken.has(key_of(result))

  ending = index[number].name.cut_last(' ').1 else panic("the page's names have two words or more")
  var turn = number
  loop {
    word = homely_word(turn)
    name = "{word} {ending}"
    is_used = index.any(entry => entry.name.cut_last(' ').0 == word)
    if not is_used and not taken.has(key_of(name)) { return name }
    turn += index.size
  }
}
