// The towns that others have replaced. Undo can't be relied on to bring one back, since a reload or
// another tab clears it.
import json { Json }
import ./design { Design }
import ./samples { Sample, surprise }

// The latest is first.
pub data Shelf { towns: List<Design> = [] }

pub Shelf is Json

pub fn Shelf.add(edit self, town: Design) {
  claim @towns.first() == town
  claim every earlier in old @towns { @towns.has(earlier) }

  @towns = [town] + @towns.filter(it => it != town)
}

pub fn Shelf.remove(edit self, town: Design) {
  claim not @towns.has(town)
  claim every earlier in old @towns { earlier == town or @towns.has(earlier) }

  @towns.retain(it => it != town)
}

// What to list towns by, given their names, latest first. From the oldest, which has none, those
// that share a name get a number. One is skipped if another town is really called that.
pub fn titles_of(names: [Text]) -> List<Text> {
  claim result.size == names.size
  claim every later in 0..result.size {
    every earlier in 0..later { result[earlier] != result[later] }
  }

  var titles = List<Text>(), taken = Set.of(names), numbers = Map<Text, Int>()
  for name in reverse names {
    invariant every it in names { taken.has(it) }
    invariant every it in titles { taken.has(it) and (numbers.has(it) or not names.has(it)) }

    var title = name, number = (numbers.get(name) else 0) + 1
    if numbers.has(name) {
      while taken.has("{name} ({number})") { number += 1 }
      title = "{name} ({number})"
    }

    numbers[name] = number
    taken.add(title)
    titles.push(title)
  }

  titles.reversed()
}

// Where the town that replaces another comes from.
pub type Source = menu | link

// The menu can give a sample or a blank sheet again. Someone who is leafing through its surprises
// doesn't want them all, but a link may arrive when they've settled on one.
pub fn is_worth_keeping(town: Design, successor: Source) -> Bool {
  is_in_menu = town == Design { seed: town.seed } or Sample.all.any(it => it.design() == town)
  is_passed_over = successor == :menu and town == surprise(town.seed)
  not (is_in_menu or is_passed_over)
}
