// What everything is called, once the person's names have been settled.
import ../growth/names { homely_word }
import ../rules/index { Entry }
import ../rules/sheet { Square }
import ./own_names { OwnNames, key_of }
import ./settling { homes_of }
import ./things { Thing, Townscape }

// An entry in the index. `is_own` says whether the name is the person's, and not the page's.
pub data Listing { thing: Thing, name: Text, square: Square, is_own: Bool }

pub fn Listing.is_street(self) -> Bool { @thing is :street(_) }

// Both lists are in alphabetical order.
pub data Gazetteer { listings: List<Listing> = [], waiting: List<Text> = [] }

pub fn Gazetteer.listing_of(self, thing: Thing) -> Listing? {
  @listings.first_where(it => it.thing == thing)
}

pub fn Gazetteer.listing_called(self, name: Str) -> Listing? {
  @listings.first_where(it => it.name == name)
}

// What the street that grew with this name is called now.
pub fn Gazetteer.street_name(self, grown: Str) -> Text {
  @listing_of(:street(grown))?.name else grown
}

pub fn Gazetteer.streets(self) -> List<Listing> { @listings.filter(it => it.is_street()) }

pub fn Gazetteer.places(self) -> List<Listing> { @listings.filter(it => not it.is_street()) }

pub fn gazetteer_of(own: OwnNames, town: Townscape) -> Gazetteer {
  homes = homes_of(own.names, town)
  var listings = List<Listing>(), waiting = List<Text>(), taken = Set<Text>()
  for number, name in own.names {
    taken.add(key_of(name.text))
    if homes.get(number) is some(thing) {
      listings.push(Listing { thing, name: name.text, square: town.square_of(thing), is_own: true })
    } else {
      waiting.push(name.text)
    }
  }

  for number, entry in town.index {
    thing = Thing.street(entry.name)
    if listings.any(it => it.thing == thing) { continue }

    name = if taken.has(key_of(entry.name)) {
      spare_name(number, town.index, taken)
    } else {
      entry.name
    }

    taken.add(key_of(name))
    listings.push(Listing { thing, name, square: entry.square, is_own: false })
  }

  Gazetteer {
    listings: listings.sorted_by(it => key_of(it.name)),
    waiting: waiting.sorted_by(it => key_of(it)),
  }
}

// A new name for the street that has this number in the index. It keeps its last word, and gets a
// first that no other street has. Each street tries words of its own, so that renaming one never
// changes what another gets.
fn spare_name(number: Int, index: [Entry], taken: Set<Text>) -> Text {
  claim not taken.has(key_of(result))

  ending = index[number].name.cut_last(' ').1 else panic("the page's names have two words or more")
  var turn = number
  loop {
    word = homely_word(turn)
    name = "{word} {ending}"
    is_used = index.any(entry => entry.name.cut_last(' ').0 == word)
    if not is_used and not taken.has(key_of(name)) { return name }
    turn += index.size
  }
}
