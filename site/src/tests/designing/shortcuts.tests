// Shortcuts work on the town, but not from a field, a menu or a question.
import test_tabs { BrowserTab, css }
import ../../design { Design }
import ../../samples { Sample }
import ../helpers/designs { circle, harbour_town, town_beside_river }
import ../helpers/driving { open_with, park_at, settle }
import ../helpers/menus { choose_new_town, earlier_towns, store_earlier_towns }
import ../helpers/reading { figure, in_hand, saved }

with test_tabs

test "a tool is put down by Escape, by its own button, or by opening the index" {
  tab = open_with(town_beside_river)
  for way in ["escape", "Grid", "Index"] {
    tab.press("g")
    expect tab.is_visible("Place it for me")
    if way == "escape" { tab.press(way) } else { tab.click(way) }
    expect not tab.is_visible("Place it for me")
  }
}

test "typing a name doesn't work the shortcuts" {
  tab = open_with(town_beside_river)
  tab.click("Select Grid 1")
  tab.type("Name", "grns")
  tab.press("backspace")
  tab.press("enter")
  expect saved(tab).markers == town_beside_river.markers
    and saved(tab).seed == town_beside_river.seed
  expect not tab.is_visible("Place it for me")
}

test "Delete or Backspace on a bin asks about that town, and leaves the selected marker alone" {
  set_time_limit(2m)
  key = each("delete", "backspace")
  tab = open_with(harbour_town)
  park_at(tab, 520, 635)
  choose_new_town(tab, "River bend")
  settle()
  tab.click("Grid 1 marker")
  tab.click("New town")
  for arrow in ["end", "right", "down"] { tab.press(arrow) }
  expect tab.is_focused("Delete Pencombe")
  tab.press(key)
  expect saved(tab) == Sample.meander.design()
  expect tab.is_visible("Delete “Pencombe” from the earlier towns?")
  tab.click("Cancel")
  expect tab.count(css("[role=menu]")) == 0

  tab.click("New town")
  tab.press_in("Blank sheet", key)
  settle()
  expect saved(tab) == Sample.meander.design() and figure(tab, "Lots") == 1396
  expect tab.count(css("dialog")) == 0

  tab.press("escape")
  tab.press(key)
  settle()
  expect saved(tab).markers.size == 3 and figure(tab, "Lots") == 1002
  expect earlier_towns(tab) == ["Pencombe"]
}

// What's clicked to open each menu and each question.
const covers: List<List<Text>> = [
  ["New town"],
  ["New town", "Earlier towns"],
  ["Share"],
  ["New town", "Earlier towns", "Delete Old"],
  ["New town", "Blank sheet"],
]

fn is_covered(tab: BrowserTab) -> Bool { tab.count(css("[role=menu], dialog")) > 0 }

// Every letter is tried, so that this covers shortcuts that are added later.
test "no key in a menu or a question changes the town, or what's in hand" {
  set_time_limit(3m)
  clicks = each(covers)
  tab = open_with(Design { markers: [circle(600, 450, reach: 80)] })
  store_earlier_towns(tab, [Design { name: "Old" }])
  for size in ["50", "60"] { tab.type("Block size", size) }
  tab.click("Undo")
  tab.click("Select Circle 1")
  tab.set_storage_full(true)
  for label in clicks { tab.click(label) }
  settle()
  tab.set_storage_full(false)

  before = saved(tab)
  keys = "a b c d e f g h i j k l m n o p q r s t u v w x y z delete backspace".words().list()
  for key in keys {
    for modifiers in ["", "shift+", "ctrl+", "ctrl+shift+"] {
      tab.press("{modifiers}{key}")
      expect saved(tab) == before
    }
  }

  expect is_covered(tab)
  while is_covered(tab) { tab.press("escape") }
  expect in_hand(tab) == ["Circle 1"]
  tab.press("ctrl+shift+z")
  expect saved(tab).block_size == 60
}

test "nor does the browser's own Redo of what was typed in the town's name" {
  tab = open_with(Design {})
  tab.type("Name", "Upton")
  tab.press("ctrl+z")
  before = saved(tab)
  expect before.name != "Upton"
  tab.click("New town")
  tab.press("ctrl+y")
  expect saved(tab) == before and not tab.is_focused("Name")
}
