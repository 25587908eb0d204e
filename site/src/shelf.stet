// The towns that others have replaced. Undo can't be relied on to bring one back, since a reload or
// another tab clears it.
import json { Json }
import ./design { Design }
import ./samples { Sample, surprise }

// The latest is first.
pub data Shelf { towns: List<Design> = [] }

pub Shelf is Json

pub fn Shelf.add(edit self, town: Design) {
  claim @towns.first() == town
  claim every earlier in old @towns { @towns.has(earlier) }

  @towns = [town] + @towns.filter(it => it != town)
}

// Where the town that replaces another comes from.
pub type Source = menu | link

// The menu can give a sample or a blank sheet again. Someone who is leafing through its surprises
// doesn't want them all, but a link may arrive when they've settled on one.
pub fn is_worth_keeping(town: Design, successor: Source) -> Bool {
  is_in_menu = town == Design { seed: town.seed } or Sample.all.any(it => it.design() == town)
  is_passed_over = successor == :menu and town == surprise(town.seed)
  not (is_in_menu or is_passed_over)
}
